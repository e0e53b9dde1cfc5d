import ./query
import ./row_file { Extent }
import ./schema { Refused }
import ./store { Table }

fn declared(name: Str, columns: [Text]) -> Table {
  Table { name, columns: schema.parse_columns(columns), file_number: 1, extent: Extent {} }
}

pub fn joined_plan(selected: Str, rest: Str) -> Plan {
  tables = [
    declared("h", ["id:number", "name:text", "fee:number"]),
    declared("m", ["harbor:number", "name:text", "depth:number"]),
  ]
  make(query.parse("select {selected} from h join m on {rest}"), tables)
}

test "a label has its table only where it's needed, and keys go from left to right" {
  made = joined_plan("*", "m.harbor = id skyline of fee min")
  expect made.selected.map(field => field.label)
    == ["id", "h.name", "fee", "harbor", "m.name", "depth"]
  expect made.keys.map(pair => (pair.0.label, pair.1.label)) == [("id", "harbor")]
}

fn complaint(selected: Str, rest: Str) -> Text {
  _ = joined_plan(selected, rest) catch Refused(refused) { return refused.message }
  "accepted"
}

test complaint {
  "m.fee", "id = harbor skyline of fee min"               => "there's no column called m.fee"
  "name", "id = harbor skyline of fee min"                => "say which you mean: h.name or m.name"
  "*", "id = fee skyline of fee min"                      => "id = fee needs a column from each table"
  "*", "id = m.name skyline of fee min"                   => "id = m.name compares text with a number"
  "*", "id = harbor skyline of h.name min"                => "h.name is text, so it can't be a measure"
  "*", "id = harbor where fee < '3' skyline of fee min"   => "fee < '3' compares text with a number"
  "*", "id = harbor where fee < 1.2.3 skyline of fee min" => "1.2.3 isn't a number of up to 17 digits, such as 2.5"
}
