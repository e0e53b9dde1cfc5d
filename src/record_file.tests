import system { FakeDisk }
import ./store { Row }

with Fs, Disk, FileInfo, FileControl = FakeDisk.new()

test "a value reads back, and a missing file is none" (row: Row) {
  expect load<Row>("record") is none
  save("record", row)
  expect load<Row>("record") == row
}

test "any changed byte or cut is noticed, and so is a file of zeros" {
  save("record", Row { cells: ["Grinda", "400"] })
  at = each(0..Fs.files["record"].size)
  match each(0, 1, 2) {
    0 => Fs.files["record"][at] ^= 1
    1 => Fs.files["record"].truncate(at)
    else => Fs.files["record"] = List.filled(at + 1, u8(0))
  }

  expect load<Row>("record") fails Damaged { .. }
}
