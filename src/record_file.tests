import io
import system { FakeDisk }
import ./store { Row }

with Fs, Disk, FileInfo, FileControl = FakeDisk.new()

fn here() -> io.Folder { io.Folder.open_to_edit(".") }

test "a value reads back, and a missing file is none" (row: Row) {
  expect load<Row>(here(), "record") is none
  save(here(), "record", row)
  expect load<Row>(here(), "record") == row
}

test "any changed byte or cut is noticed, and so is a file of zeros" {
  save(here(), "record", Row { cells: ["Grinda", "400"] })
  at = each(0..Fs.files["record"].size)
  match each(0, 1, 2) {
    0 => Fs.files["record"][at] ^= 1
    1 => Fs.files["record"].truncate(at)
    else => Fs.files["record"] = List.filled(at + 1, u8(0))
  }

  expect load<Row>(here(), "record") fails Damaged { .. }
}
