import printf
import server/scenarios
import ./helpers { output, with_tables }
import ./number
import ./samples { tied_moorings }
import ./schema { Refused }

fn bare(column: Str) -> Name { Name { table_name: none, column } }

test "a query with every part is read" {
  parsed = parse("""
    SELECT name, m.läge FROM h JOIN m ON h.id = harbor and a=b
    where depth>=-2.5 and 'Ann''s' != name
    skyline of fee min, max MAX
    """)
  expect parsed.selected == [bare("name"), Name { table_name: "m", column: "läge" }]
  expect parsed.table_name == "h"
  expect parsed.join == Join {
    table_name: "m",
    keys: [(Name { table_name: "h", column: "id" }, bare("harbor")), (bare("a"), bare("b"))],
  }

  expect parsed.conditions == [
    Condition {
      first: :column(bare("depth")),
      comparison: :at_least,
      second: :number("-2.5"),
      written: "depth>=-2.5",
    },
    Condition {
      first: :text("Ann's"),
      comparison: :unequal,
      second: :column(bare("name")),
      written: "'Ann''s' != name",
    },
  ]
  expect parsed.measures
    == [Measure { name: bare("fee"), goal: :min }, Measure { name: bare("max"), goal: :max }]
}

test "each comparison is read" {
  comparison = each(Comparison.all)
  parsed = parse("select * from h where a {comparison.symbol} 1 skyline of a min")
  expect parsed.selected is none and parsed.conditions[0].comparison == comparison
}

test "with maybes ignores case, and reserves neither word" {
  start = "select with from maybes let maybes = with where with < maybes skyline of with min"
  expect not parse(start).with_maybes
  expect parse("{start}, maybes max {each("with maybes", "WITH\n Maybes ")}").with_maybes
}

fn complaint(text: Str) -> Text {
  _ = parse(text) catch Refused(refused) { return refused.message }
  "accepted"
}

test complaint {
  ""                                        => "line 1, column 1: expected select"
  "select * fromage"                        => "line 1, column 10: expected from"
  "select a, * from h"                      => "line 1, column 11: expected a column"
  "select * from h"                         => "line 1, column 16: expected skyline"
  "select * from h\nskyline of fee"         => "line 2, column 15: expected min or max"
  "select * from h skyline of a min b"      => "line 1, column 34: expected the end"
  "select * from h skyline of a min with"   => "line 1, column 38: expected maybes"
  "select * from h skyline of a min with maybe" => "line 1, column 39: expected maybes"
  "select * from h skyline of a min maybes" => "line 1, column 34: expected the end"
  "select * from h skyline of a min with maybes, b max" => "line 1, column 45: expected the end"
  "select * from h where a is 1"            => "line 1, column 25: expected =, !=, <, <=, > or >="
  "select * from h where a = 'x"            => "line 1, column 27: a quote isn't closed"
}

fn parse_formula(text: Str) -> Formula {
  parse_whole(text, (edit scanner) => read_formula(edit scanner))
}

// Every column is blank here. A formula that's refused gives its message.
fn worked_out(text: Str) -> Text {
  parsed = parse_formula(text) catch Refused(refused) { return refused.message }
  operands = parsed.operands.map(each => if each is :number(written) {
    number.ordinal(written)
  } else {
    none
  })

  formula.evaluate(parsed.steps, operands).map(value => number.text(value)) else "unknown"
}

test worked_out {
  "1 + 2 * 3"                              => "7"
  "(1 + 2) * 3"                            => "9"
  "10-4-3+1"                               => "4"
  "24 / 4 / 2 * 3"                         => "9"
  "1 / 3 * 3"                              => "0.99999999999999999"
  "2e-1-1E+1+.5"                           => "-9.3"
  "-2 + 3"                                 => "1"
  "2 * -(1 - 4) - - -1 + +2"               => "7"
  "-0"                                     => "0"
  "LEAST(3, 1, 2) + Greatest (10, 20, 30)" => "31"
  "abs(1 - 3) * abs(2)"                    => "4"
  "round(2 / 3, 2 )"                       => "0.67"
  "distance(59.3, 18.85, 59.48, 18.815)"   => "10.85"
  "0 * distance"                           => "unknown"
  "least(1, h.depth)"                      => "unknown"
  "greatest(1 / 0, 1)"                     => "unknown"
  "4e50 * 3 / 1e48"                        => "unknown"
  "1 +"                                    => "line 1, column 4: expected a number, a name or ("
  "1 + sqrt(2)"                            => "line 1, column 5: there's no function called sqrt"
  "h.abs(2)"                               => "line 1, column 1: there's no function called h.abs"
  "least(1)"                               => "line 1, column 1: least takes two or more values"
  "greatest()"                             => "line 1, column 1: greatest takes two or more values"
  "abs(1, 2)"                              => "line 1, column 1: abs takes one value"
}

test "round and distance take just their own arguments" {
  places = each("", ", 18", ", -1", ", 1.5", ", 1 + 1", ", fee", ", 1, 2", ", 99999999999999999999")
  expect worked_out("round(1{places})")
    == "line 1, column 1: round takes a value, and its places as a whole number from 0 to 17"
  expect worked_out("distance(1, 2, 3{each("", ", 4, 5")})")
    == "line 1, column 1: distance takes four values: lat1, lon1, lat2, lon2"
}

test "a formula has to be whole" {
  expect parse_formula(each("", "(1", "abs(1", "1)", "1 2", "least(1, 2,)")) fails Refused { .. }
}

test "a formula nests 100 deep, and no deeper" {
  opening = each("(", "-(", "abs(", "least(1, ")
  expect worked_out("{opening.repeat(100)}1{")".repeat(100)}") == "1"
  depth = each(101, 50_000)
  expect worked_out("{opening.repeat(depth)}1{")".repeat(depth)}")
    .ends_with("a formula can't be nested more than 100 deep")
}

test "a long formula isn't a deep one" {
  expect worked_out("0{"+(1)".repeat(50_000)}") == "50000"
  expect worked_out("{"-".repeat(50_001)}1") == "-1"
}

test "a condition that's split over lines is shown on one" with scenarios {
  text = "select id, kind from moorings\n where depth\n       >= 2\n skyline of fee min, shelter max with maybes"
  with_tables([tied_moorings], () => {
    expect output("db why '{text}' 'id >= 1'") == """
      1, jetty [moorings 1]: ruled out by depth >= 2
      2, rock [moorings 2]: unbeaten, but check depth >= 2
      3, buoy [moorings 3]: unbeaten
      4, anchor [moorings 4]: unbeaten
      5, jetty [moorings 5]: unbeaten
      6,  [moorings 6]: unbeaten
      7, buoy [moorings 7]: beaten by 5, jetty [moorings 5] on fee 100 vs 200, shelter 4 vs 3
      8, rock [moorings 8]: unbeaten, but check depth >= 2
      9, buoy [moorings 9]: beaten by 3, buoy [moorings 3] on fee 0 vs 50

      """
    expect output("db query '{text}'")
      == "id,kind,check\n2,rock,depth >= 2\n3,buoy,\n4,anchor,\n5,jetty,\n6,,\n8,rock,depth >= 2\n"
  })
}

test "a condition keeps its plain spaces, and all that's in its quotes" with scenarios {
  with_tables([tied_moorings], () => {
    quoted = "select id from moorings where depth\t>= \r\n 2 and kind  !=  'a\tb' and fee<=150 skyline of depth min, shelter max with maybes"
    expect output("db query \"{quoted}\"")
      == "id,check\n2,depth >= 2\n5,\n6,kind  !=  'a\tb'\n8,depth >= 2\n9,\n"

    spaced =
      "select id from moorings where depth\t>=\t2.5 and fee  <  50 and shelter>2 skyline of fee min"
    expect output("db why '{spaced}' 'id = 9'")
      == "9 [moorings 9]: ruled out by depth >= 2.5 and fee  <  50 and shelter>2\n"
  })
}

table Blank | text: Str {
  space     | " "
  tab       | "\t"
  line_feed | "\n"
  carriage  | "\r"
  form_feed | "\u{c}"
}

type Gap = List<Blank> where it.size <= 3

fn written(gap: [Blank]) -> Text { gap.map(blank => blank.text).join("") }

fn shown(gap: [Blank]) -> Text {
  if gap.all(blank => blank is :space) { written(gap) } else { " " }
}

// A gap goes in every place that can have one, and the last two are inside the quotes.
test "however a condition is laid out, check and why show it alike" (
  gaps: [Gap; 7],
  is_text_first: Bool,
) with scenarios {
  quoted = "'{written(gaps[5])}it''s{written(gaps[6])}'"
  (text, expected) = if is_text_first {
    (
      "{quoted}{written(gaps[0])}={written(gaps[1])}moorings.{written(gaps[2])}kind",
      "{quoted}{shown(gaps[0])}={shown(gaps[1])}moorings.{shown(gaps[2])}kind",
    )
  } else {
    (
      "moorings.{written(gaps[0])}kind{written(gaps[1])}={written(gaps[2])}{quoted}",
      "moorings.{shown(gaps[0])}kind{shown(gaps[1])}={shown(gaps[2])}{quoted}",
    )
  }

  conditions = "{written(gaps[3])}{text}{written(gaps[4])}"
  query = "\"select id from moorings where {conditions} skyline of fee min with maybes\""
  with_tables([tied_moorings], () => {
    cell = if expected.has('\n') or expected.has('\r') { "\"{expected}\"" } else { expected }
    expect output("db query {query}") == "id,check\n6,{cell}\n"

    // What's in the quotes can't add a line to what why prints, any more than a cell can.
    on_one_line = printf.replace_control_chars(expected)
    expect output("db why {query} 'id >= 5 and id <= 6'") == """
      5 [moorings 5]: ruled out by {on_one_line}
      6 [moorings 6]: unbeaten, but check {on_one_line}

      """
  })
}
