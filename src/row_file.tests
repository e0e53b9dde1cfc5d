import system { FakeDisk }
import ./damage { each_damage_at }
import ./helpers { here }

with Fs, Disk, FileInfo, FileControl = FakeDisk.new()

fn add_all(extent: Extent, rows: [Text]) -> Extent {
  var writer = extend<Text>(here(), "rows", extent)
  for row in rows { writer.add(row) }
  writer.finish().extent
}

fn read_all(extent: Extent) -> List<Text> {
  var rows = List<Text>()
  open<Text>(here(), "rows", extent).each(row => rows.push(row))
  rows
}

test "rows read back, and unfinished work is ignored and then replaced" (
  first: List<Text>,
  abandoned: List<Text>,
  second: List<Text>,
) {
  extent = add_all(Extent {}, first)
  _ = add_all(extent, abandoned)
  expect read_all(extent) == first
  expect read_all(add_all(extent, second)) == first + second
}

test "rows read back across blocks, and a row may be larger than a block" {
  rows = List.filled_by(9, i => "{i}".repeat(i * 10_000))
  expect read_all(add_all(Extent {}, rows)) == rows
}

test "any changed byte or cut in a file of rows is noticed, and so is a file of zeros" {
  extent = add_all(add_all(Extent {}, ["ab"]), ["cd"])
  each_damage_at(each(0..extent.bytes)).apply(edit Fs.files["rows"])
  expect read_all(extent) fails Damaged { .. }
}

test "a sound file with other rows is noticed" {
  extent = add_all(Extent {}, ["ab"])
  _ = add_all(Extent {}, ["cd"])
  expect read_all(extent) fails Damaged { .. }
}

// Each list of rows is one load, and so one block.
fn file_of(loads: [List<Text>]) -> (List<u8>, Extent) {
  var extent = add_all(Extent {}, [])
  for rows in loads { extent = add_all(extent, rows) }
  (Fs.files["rows"], extent)
}

// The other file may begin with the same loads, and may be copied over this one only in part.
test "only a file's own rows are passed on, whatever is copied over it, and whenever" (
  shared_loads: List<List<Text>>,
  own_loads: List<List<Text>>,
  other_loads: List<List<Text>>,
  copied_bytes: u8?,
  rows_before_copy: u8,
) {
  (other, _) = file_of(shared_loads + other_loads)
  (own, extent) = file_of(shared_loads + own_loads)
  expected = (shared_loads + own_loads).flat_map(rows => rows)
  mixed = if copied_bytes is some(size) {
    start = other.first_items(size)
    concat([start, own[min(start.size, own.size)..]])
  } else {
    other
  }

  moment = Int(rows_before_copy) % (expected.size + 1)
  if moment == 0 { Fs.files["rows"] = mixed }
  var count = 0
  open<Text>(here(), "rows", extent).each(row => {
    expect expected.get(count) == row
    count += 1
    if count == moment { Fs.files["rows"] = mixed }
  }) catch Damaged(_) {
    expect not mixed.starts_with(own)
    return
  }

  expect count == expected.size
}

test "a file that was cut isn't added to" {
  extent = add_all(Extent {}, ["ab"])
  Fs.files["rows"].truncate(3)
  expect add_all(extent, ["cd"]) fails Damaged { .. }
}

test "a scratch file is still made if clean takes it for a leftover" {
  FileControl.remove_in.answer_next(:failed(:missing))
  var writer = scratch<Text>(here())
  writer.add("ab")
  rows = writer.finish()
  var reader = rows.reader()
  expect reader.next() == "ab"
}

test "a scratch file reads back across blocks, as often as it's read" {
  rows = List.filled_by(9, i => "{i}".repeat(i * 10_000))
  var writer = scratch<Text>(here())
  for row in rows { writer.add(row) }
  file = writer.finish()
  for _ in 0..2 {
    var found = List<Text>()
    file.each(row => found.push(row))
    expect found == rows
  }
}
