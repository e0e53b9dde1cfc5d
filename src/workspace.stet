// The folder where a query keeps its passes' files and its checkpoint.
//
// It's named for the query's text, so that running the same query again finds it. A run holds its
// lock throughout. The folder is only made, locked or removed under a brief lock on its parent, so
// no run can be left holding a folder that another has removed.
import bytes { Bytes }
import codec
import io
import sha256
import tasks
import ./choice { Choice }
import ./pass { Input, Method, Output }
import ./record_file
import ./row_file { Damaged, Extent, RowFile }
import ./store { Table }

// All that a pass hands on. The answer is the settled rows, and the unbeaten ones among the carried
// and spilled rows. That doesn't depend on any setting, so a query can resume with other ones.
pub data Checkpoint {
  tables: List<Table>,  // These include checksums of all the rows that the query read.
  passes: Int,
  method: Method,
  judged: Int,
  settled: Extent,
  spilled: Extent,
  carried: List<Choice>,
}

Checkpoint is Bytes

pub fn Checkpoint.left(self) -> Int { @carried.size + @spilled.rows }

pub type Workspace { parent: Path, folder: Path, lock: io.Lock }

// Waits for any other run of the same query to end.
pub fn enter(database: Path, query_text: Str) -> Workspace {
  parent: Path = "{database}/checkpoints"
  folder: Path = "{parent}/{codec.hex(sha256.sha256(query_text))}"
  io.make_folders(parent)
  loop {
    if try_lock(parent, folder) is some(lock) { return Workspace { parent, folder, lock } }
    if tasks.sleep(50ms) is not :woke { fail io.error(folder, :canceled) }
  }
}

fn try_lock(parent: Path, folder: Path) -> io.Lock? {
  _parent_lock = io.lock("{parent}/")
  io.make_folders(folder)
  lock_if_idle(folder)
}

fn lock_if_idle(folder: Path) -> io.Lock? {
  io.lock("{folder}/", 0s) catch io.Error { reason: :busy, .. } { return none }
}

pub fn Workspace.discard(take self) {
  _parent_lock = io.lock("{@parent}/")
  @remove()
}

// Discards the work of every query that isn't running, and returns how many there were.
pub fn discard_idle(database: Path) -> Int {
  parent: Path = "{database}/checkpoints"
  if not io.exists(parent) { return 0 }

  _parent_lock = io.lock("{parent}/")
  var count = 0
  for name in io.list_names(parent) {
    if codec.from_hex(name)?.size != 32 { continue }  // It isn't a query's.
    folder: Path = "{parent}/{name}"
    lock = lock_if_idle(folder) else continue
    Workspace { parent, folder, lock }.remove()
    count += 1
  }

  count
}

fn Workspace.remove(take self) {
  @clear()
  io.remove(@folder)
}

// The checkpoint goes first, so that it never outlasts the files that it refers to.
pub fn Workspace.clear(self) {
  io.remove("{@folder}/checkpoint")
  @remove_all_but([])
}

fn Workspace.remove_all_but(self, kept: [Text]) {
  for name in io.list_names(@folder) {
    if not kept.has(name) { io.remove("{@folder}/{name}", durable: false) }
  }
}

// Returns none unless there's a checkpoint that was made from just these tables.
pub fn Workspace.checkpoint(self, tables: [Table]) -> Checkpoint? {
  claim if succeeds and result is some(found) { found.tables == tables }

  saved = try record_file.load<Checkpoint>("{@folder}/checkpoint")
  if saved.tables == tables { saved } else { none }
}

fn spill_name(pass_number: Int) -> Text { "spill-{pass_number}" }

pub spec fn is_left_by(input: Input, latest: Checkpoint?) -> Bool {
  match input {
    :tables => latest is none
    :left_over(carried, file) =>
      latest is some(saved) and carried == saved.carried and file.extent == saved.spilled
  }
}

pub fn Workspace.input_after(self, latest: Checkpoint?) -> Input {
  claim if succeeds { is_left_by(result, latest) }

  saved = latest else return :tables
  spilled = row_file.open<Choice>("{@folder}/{spill_name(saved.passes)}", saved.spilled) catch e {
    if e.reason is :missing { fail Damaged { file_name: e.path } }
    fail e
  }

  :left_over(saved.carried, spilled)
}

pub fn Workspace.output_after(self, latest: Checkpoint?) -> Output {
  claim if succeeds {
    result.is_new()
      and result.settled.extent == (latest?.settled else Extent {})
      and result.spill.extent == Extent {}
  }

  Output {
    settled: row_file.extend<Choice>("{@folder}/settled", latest?.settled else Extent {}),
    spill: row_file.extend<Choice>(
      "{@folder}/{spill_name((latest?.passes else 0) + 1)}",
      Extent {},
    ),
  }
}

pub fn Workspace.save(
  self,
  checkpoint: Checkpoint,
  settled: RowFile<Choice>,
  spilled: RowFile<Choice>,
) {
  settled.sync()
  spilled.sync()
  io.sync(@folder)
  record_file.save("{@folder}/checkpoint", checkpoint)
  @remove_all_but(["checkpoint", "settled", spill_name(checkpoint.passes)])
}
