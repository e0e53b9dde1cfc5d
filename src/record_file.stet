// Small files that hold one value behind a checksum, and are replaced whole.
import bytes { Anywhere, Bytes }
import crc
import io
import ./row_file { Damaged }

pub fn save<T: Bytes<Anywhere>>(folder: io.Folder, name: Str, value: T) {
  encoded = bytes.encode(value)
  folder.save(name, concat([crc.crc64(0, encoded).le_bytes(), encoded]))
}

// Returns none if there's no such file.
pub fn load<T: Bytes<Anywhere> + Owned>(folder: io.Folder, name: Str) -> T? {
  file = folder.open(name) catch io.Error { reason: :missing, .. } { return none }
  contents = file.read_all()
  damaged = Damaged { file_name: file.name }
  checksum = contents.le64(0) else fail damaged
  if checksum != crc.crc64(0, contents[8..]) { fail damaged }

  value = bytes.try_decode<T>(contents[8..]) else fail damaged
  value
}
