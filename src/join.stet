// A merge join of two files that are sorted by key.
import bytes { Bytes }
import io
import ./choice { Capacity, Choice }
import ./row_file { Reader, RowFile }

// One table's row, ready to be joined. Halves sort by these fields in turn, which puts each after
// any that it could be pruned for.
pub data Half {
  key: List<u8>,
  compared: List<u8>,  // The values that conditions compare with the other table's.
  row: Choice,
}

pub Half is Ordered
pub Half is Bytes

// The right table's rows with one key. Those that don't fit in memory are in a file.
data Partners { held: List<Choice>, spilled: RowFile<Choice>? }

pub fn combine(left: Choice, right: Choice) -> Choice {
  claim result.cells.0 == left.cells.0 and result.cells.1 == right.cells.1
  claim result.costs == left.costs + right.costs
  claim result.is_maybe == (left.is_maybe or right.is_maybe)

  Choice {
    costs: left.costs + right.costs,
    is_maybe: left.is_maybe or right.is_maybe,
    origin: (left.origin.0, right.origin.1),
    cells: (left.cells.0, right.cells.1),
  }
}

pub fn each_pair<E>(
  left: RowFile<Half>,
  right: RowFile<Half>,
  scratch_folder: io.Folder,
  capacity: Capacity,
  visit: fn(take Choice) fails E,
) {
  var reader = right.reader()
  var next_right = reader.next()
  var key: List<u8>? = none, partners = Partners { held: [], spilled: none }
  left.each(half => {
    if key != half.key {
      while next_right is some(other) and other.key < half.key { next_right = reader.next() }
      partners = read_partners(edit reader, edit next_right, half.key, scratch_folder, capacity)
      key = half.key
    }

    for partner in partners.held { visit(combine(half.row, partner)) }
    if partners.spilled is some(file) { file.each(partner => visit(combine(half.row, partner))) }
  })
}

// `next` is the row that was last read, and ends as the first one with another key.
fn read_partners(
  edit reader: Reader<Half>,
  edit next: Half?,
  key: [u8],
  scratch_folder: io.Folder,
  capacity: Capacity,
) -> Partners {
  var held = List<Choice>(), spill: row_file.Writer<Choice>? = none
  while next is some(half) and half.key == key {
    if held.size == capacity and spill is none { spill = row_file.scratch<Choice>(scratch_folder) }
    if edit spill is some(writer) { writer.add(half.row) } else { held.push(half.row) }
    next = reader.next()
  }

  Partners { held, spilled: if take spill is some(writer) { writer.finish() } else { none } }
}
