// Files of rows, for tables, spills and sorted runs alike.
//
// A file is a series of blocks, each a size, a checksum and some encoded rows. Every checksum
// continues the one before it, so the last one vouches for the whole file. A file is only ever
// added to, and whoever keeps it also keeps its Extent. Anything past that is left from unfinished
// work, unless the file has a hard link in another folder, whose own extent may be longer. So a
// file that's shared is never opened for writing.
import bytes { Anywhere, Bytes }
import crc
import file_details
import io

const header_bytes = 16
const block_bytes = 1 << 16  // A block ends with the first row that takes it past this size.

pub data Extent { rows: Size = 0, bytes: Size = 0, checksum: u64 = 0 }

pub data Damaged { file_name: Text }

// A block of some other file is sound too, so a reader has to know each block's checksum
// beforehand.
type Checksums =
  | to_be_checked  // A file with a name may have been overwritten, so it's first checked whole.
  | as_written(Deque<u64>)  // A scratch file has no name, so its writer's will do.

pub type RowFile<T> {
  file: io.File,
  checksums: Checksums = :to_be_checked,
  pub readonly extent: Extent,
  pub readonly added: ProofOnly<List<T>> = proof_only([]),  // What its Writer put at its end.
}

pub fn open<T>(folder: io.Folder, name: Str, extent: Extent) -> RowFile<T> {
  RowFile<T> { file: folder.open(name), extent }
}

pub fn RowFile.sync(self) { @file.sync() }

// Only the extent's own rows are passed on, even if the file is overwritten while it's being read.
pub fn RowFile.each<T: Bytes<Anywhere> + Owned, E>(self, visit: fn(take T) fails E) {
  var reader = @reader()
  while reader.next() is some(row) { visit(row) }
}

// Fails if the file is damaged or missing. It decodes no rows, so it's much quicker than `each`.
pub fn verify(folder: io.Folder, name: Str, extent: Extent) {
  if not folder.exists(name) { fail Damaged { file_name: folder.name_of(name) } }
  _ = check_whole(folder.open(name), extent)
}

// Returns each block's checksum. None can be trusted until the last is seen to be the extent's.
fn check_whole(file: io.File, extent: Extent) -> Deque<u64> {
  var done = Extent {}, found = Deque<u64>()
  while done.bytes < extent.bytes {
    _ = read_block(file, extent, edit done)
    found.push_back(done.checksum)
  }

  if done.checksum != extent.checksum { fail Damaged { file_name: file.name } }
  found
}

pub fn RowFile.reader(self) -> Reader<T> {
  expected = match @checksums {
    :to_be_checked => check_whole(@file, @extent)
    :as_written(written) => written
  }

  Reader<T> { file: @file, extent: @extent, expected }
}

pub type Reader<T> {
  file: read io.File,
  pub readonly extent: Extent,
  expected: Deque<u64>,  // The checksums of the blocks that are still to come.
  done: Extent = Extent {},
  block: List<u8> = [],
  at: Int = 0,
}

pub fn Reader.next<T: Bytes<Anywhere> + Owned>(edit self) -> T? {
  if @at == @block.size {
    if @done == @extent { return none }
    block = read_block(@file, @extent, edit @done)
    if @expected.pop_front() != @done.checksum { fail Damaged { file_name: @file.name } }
    (@block, @at) = (block, 0)
  }

  row = bytes.try_decode_at<T>(@block, edit @at) else fail Damaged { file_name: @file.name }
  @done.rows += 1
  row
}

// Returns the encoded rows of the block after `done`, and moves its bytes and checksum past them.
fn read_block(file: io.File, extent: Extent, edit done: Extent) -> List<u8> {
  damaged = Damaged { file_name: file.name }
  header = file.read_exact(done.bytes, header_bytes) else fail damaged
  size = Size.of(header.load_le64(0)) else fail damaged
  if not (0 < size <= extent.bytes - done.bytes - header_bytes) { fail damaged }

  block = file.read_exact(done.bytes + header_bytes, size) else fail damaged
  checksum = crc.crc64(done.checksum, block)
  if checksum != header.load_le64(8) { fail damaged }

  done.bytes += header_bytes + size
  done.checksum = checksum
  block
}

pub type Writer<T> {
  file: io.File,
  checksums: Checksums = :to_be_checked,
  start: Size = 0,
  pub readonly extent: Extent,
  block: List<u8> = [],
  pub readonly added: ProofOnly<List<T>> = proof_only([]),
}

// Starts a file, in place of any that has this name.
pub fn start<T>(folder: io.Folder, name: Str) -> Writer<T> {
  claim if succeeds { result.extent == Extent {} and result.added.size == 0 }

  extend<T>(folder, name, Extent {})
}

// Continues a file from the end of its extent. One that's shared is copied first, which needs room.
// It doesn't `verify` the rows that are there, since a query extends the same file in every pass.
pub fn extend<T>(folder: io.Folder, name: Str, extent: Extent) -> Writer<T> {
  claim if succeeds { result.extent == extent and result.added.size == 0 }

  if is_shared(folder, name) { replace_with_copy(folder, name, extent) }
  Writer<T> { file: open_and_cut(folder, name, extent), start: extent.bytes, extent }
}

// The other folder keeps the original, and this one gets a file of its own with just its extent.
fn replace_with_copy(folder: io.Folder, name: Str, extent: Extent) {
  original = folder.open(name)
  folder.save_with(name, fill: add => original.read_with(max_bytes: extent.bytes, f: add))
}

// Frees what's past the extent, unless the file is shared. Unlike `extend`, it needs no space.
pub fn trim(folder: io.Folder, name: Str, extent: Extent) {
  verify(folder, name, extent)  // What's cut from a damaged file may be all that could be rescued.
  if not is_shared(folder, name) { _ = open_and_cut(folder, name, extent) }
}

fn is_shared(folder: io.Folder, name: Str) -> Bool {
  file_details.metadata_in(folder, name) is some(found) and found.links > 1
}

fn open_and_cut(folder: io.Folder, name: Str, extent: Extent) -> io.File {
  file = folder.open_to_write(name, durable: false)
  if file.size() < extent.bytes { fail Damaged { file_name: file.name } }
  file.resize(extent.bytes)
  file
}

// Starts a file with no name, which is gone once it's dropped or the program ends.
pub fn scratch<T>(folder: io.Folder) -> Writer<T> {
  // It has a name for a moment, and it does no harm if `clean` is the first to remove that.
  name = "tmp-{List.filled_by(4, _ => "{Random.below(1 << 32)}").join("-")}"
  file = folder.create_new(name, replacing: none, mode: 0o600)
  folder.remove(name, durable: false)
  Writer<T> { file, checksums: :as_written(Deque()), extent: Extent {} }
}

// It's what `scratch` leaves if it's killed while its file has a name.
pub fn is_scratch(entry: io.Entry) -> Bool {
  numbers = entry.name.strip_prefix("tmp-") else return false
  entry.stat.size == 0
    and numbers.count("-") == 3
    and numbers.split('-').all(number => number.parse_digits(10) is not none)
}

pub fn Writer.add<T: Bytes<Anywhere>>(edit self, row: T) {
  claim if succeeds {
    identical(@added, old @added + [row]) and @extent.rows == old @extent.rows + 1
  }

  @added = proof_only(@added + [row])
  bytes.encode_to(row, edit @block)
  @extent.rows += 1
  if @block.size >= block_bytes { @write_block() }
}

// The rows can then be read, but they don't survive a power cut until the file is synced.
pub fn Writer.finish(take self) -> RowFile<T> {
  claim if succeeds {
    identical(result.added, old @added) and result.extent.rows == old @extent.rows
  }

  if not @block.is_empty() { @write_block() }
  RowFile<T> { file: take @file, checksums: take @checksums, extent: @extent, added: @added }
}

// Gives back the space that this writer has used.
pub fn Writer.abandon(take self) { @file.resize(@start) }

fn Writer.write_block(edit self) {
  checksum = crc.crc64(@extent.checksum, @block)
  framed = concat([u64(@block.size).le_bytes(), checksum.le_bytes(), @block])
  @file.write_at(@extent.bytes, framed)
  @extent.bytes += framed.size
  @extent.checksum = checksum
  if edit @checksums is :as_written(written) { written.push_back(checksum) }
  @block.clear()
}
