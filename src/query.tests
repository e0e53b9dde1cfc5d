import ./schema { Refused }

fn bare(column: Str) -> Name { Name { table_name: none, column } }

test "a query with every part" {
  parsed = parse("""
    SELECT name, m.läge FROM h JOIN m ON h.id = harbor and a=b
    where depth>=-2.5 and 'Ann''s' != name
    skyline of fee min, max MAX
    """)
  expect parsed.selected == [bare("name"), Name { table_name: "m", column: "läge" }]
  expect parsed.table_name == "h"
  expect parsed.join == Join {
    table_name: "m",
    keys: [(Name { table_name: "h", column: "id" }, bare("harbor")), (bare("a"), bare("b"))],
  }

  expect parsed.conditions == [
    Condition {
      first: :column(bare("depth")),
      comparison: :at_least,
      second: :number("-2.5"),
      written: "depth>=-2.5",
    },
    Condition {
      first: :text("Ann's"),
      comparison: :unequal,
      second: :column(bare("name")),
      written: "'Ann''s' != name",
    },
  ]
  expect parsed.measures
    == [Measure { name: bare("fee"), goal: :min }, Measure { name: bare("max"), goal: :max }]
}

test "each comparison is read" {
  comparison = each(Comparison.all)
  parsed = parse("select * from h where a {comparison.symbol} 1 skyline of a min")
  expect parsed.selected is none and parsed.conditions[0].comparison == comparison
}

fn complaint(text: Str) -> Text {
  _ = parse(text) catch Refused(refused) { return refused.message }
  "accepted"
}

test complaint {
  ""                                   => "line 1, column 1: expected select"
  "select * fromage"                   => "line 1, column 10: expected from"
  "select a, * from h"                 => "line 1, column 11: expected a column"
  "select * from h"                    => "line 1, column 16: expected skyline"
  "select * from h\nskyline of fee"    => "line 2, column 15: expected min or max"
  "select * from h skyline of a min b" => "line 1, column 34: expected the end"
  "select * from h where a is 1"       => "line 1, column 25: expected =, !=, <, <=, > or >="
  "select * from h where a = 'x"       => "line 1, column 27: a quote isn't closed"
}
