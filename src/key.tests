import ./choice { Choice }
import ./field { Field }
import ./schema { Kind }

fn encoded(kind: Kind, cells: [Text]) -> List<u8> {
  fields = List.filled_by(cells.size, position => Field { side: :left, position, kind, label: "" })
  encode(fields, Choice { costs: [], origin: (1, 0), cells: (cells, []) })
}

test "in a key, a blank differs from every value, and keeps its place" {
  (kind, value) = (each(Kind.all), each("0", "9.9999999999999999e50", "-9.9999999999999999e50"))
  expect encoded(kind, [""]) != encoded(kind, [value])
  expect encoded(kind, ["", value]) != encoded(kind, [value, ""])
}
