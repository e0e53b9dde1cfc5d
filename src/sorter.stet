// An external merge sort, which holds a limited number of rows in memory.
import bytes { Anywhere, Bytes }
import io
import ./choice { Capacity }
import ./row_file { RowFile }

const runs_per_merge = 16

pub type Sorter<T> {
  scratch_folder: read io.Folder,
  capacity: Capacity,
  held: List<T> = [],

  // A full level is merged into one run of the next, which keeps the number of open files small.
  levels: List<List<RowFile<T>>> = [],
}

pub fn new<T>(scratch_folder: io.Folder, capacity: Capacity) -> Sorter<T> {
  Sorter<T> { scratch_folder, capacity }
}

pub fn Sorter.add<T: Bytes<Anywhere> + Ordered + Owned>(edit self, take row: T) {
  if @held.size == @capacity { @spill() }
  @held.push(row)
}

// Passes on every row, in ascending order.
pub fn Sorter.drain<T: Bytes<Anywhere> + Ordered + Owned, E>(take self, visit: fn(take T) fails E) {
  if @levels.is_empty() {
    @held.sort()
    for row in take @held { visit(row) }
    return
  }

  @spill()
  var runs = List<RowFile<T>>()
  for level in take @levels { runs.append(level) }
  merge(runs, visit)
}

fn Sorter.spill<T: Bytes<Anywhere> + Ordered + Owned>(edit self) {
  @held.sort()
  var writer = row_file.scratch<T>(@scratch_folder)
  for row in @held { writer.add(row) }
  @held.clear()

  var run = writer.finish()
  for edit level in @levels {
    level.push(run)
    if level.size < runs_per_merge { return }

    var merged = row_file.scratch<T>(@scratch_folder)
    merge(level.take(), row => merged.add(row))
    run = merged.finish()
  }

  @levels.push([run])
}

fn merge<T: Bytes<Anywhere> + Ordered + Owned, E>(runs: [RowFile<T>], visit: fn(take T) fails E) {
  var readers = runs.map(run => run.reader()), heads = Heap<(T, Int)>()
  for source in 0..readers.size {
    if readers[source].next() is some(row) { heads.push((row, source), (a, b) => a.0 < b.0) }
  }

  while heads.pop((a, b) => a.0 < b.0) is some((least, source)) {
    visit(least)
    if readers[source].next() is some(row) { heads.push((row, source), (a, b) => a.0 < b.0) }
  }
}
