import system { FakeDisk }
import ./damage { each_damage_at }
import ./helpers { here }
import ./store { Row }

with Fs, Disk, FileInfo, FileControl = FakeDisk.new()

test "a record reads back, and a missing one is none" (row: Row) {
  expect load<Row>(here(), "record") is none
  save(here(), "record", row)
  expect load<Row>(here(), "record") == row
}

test "any changed byte or cut in a record is noticed, and so is a file of zeros" {
  save(here(), "record", Row { cells: ["Grinda", "400"] })
  each_damage_at(each(0..Fs.files["record"].size)).apply(edit Fs.files["record"])
  expect load<Row>(here(), "record") fails Damaged { .. }
}
