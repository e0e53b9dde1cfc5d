// The folder where a query keeps its passes' files and its checkpoint.
//
// It's named for the query's text, so that running the same query again finds it. A run holds its
// lock throughout. The folder is only made, locked or removed under a brief lock on its parent, so
// no run can be left holding a folder that another has removed.
import bytes { Bytes }
import codec
import io
import sha256
import tasks
import ./choice { Choice }
import ./pass { Input, Method, Output }
import ./record_file
import ./row_file { Damaged, Extent, RowFile }
import ./store { Table }

// All that a pass hands on. The answer is the settled rows, and the unbeaten ones among the carried
// and spilled rows. That doesn't depend on any setting, so a query can resume with other ones.
pub data Checkpoint {
  tables: List<Table>,  // These include checksums of all the rows that the query read.
  passes: Int,
  method: Method,
  judged: Int,
  settled: Extent,
  spilled: Extent,
  carried: List<Choice>,
}

Checkpoint is Bytes

pub fn Checkpoint.left(self) -> Int { @carried.size + @spilled.rows }

pub type Workspace { name: Text, folder: io.Folder, lock: io.Lock }

// Waits for any other run of the same query to end.
pub fn enter(database: io.Folder, query_text: Str) -> Workspace {
  name = codec.hex(sha256.sha256(query_text))
  database.make_folders("checkpoints")
  parent = database.subfolder("checkpoints")
  loop {
    if take try_enter(parent, name) is some(work) { return work }
    if tasks.sleep(50ms) is not :woke { fail parent.error(name, :canceled) }
  }
}

fn try_enter(parent: io.Folder, name: Str) -> Workspace? {
  _parent_lock = parent.lock()
  parent.make_folders(name)
  lock_if_idle(parent, name)
}

fn lock_if_idle(parent: io.Folder, name: Str) -> Workspace? {
  folder = parent.subfolder(name)
  lock = folder.lock(0s) catch io.Error { reason: :busy, .. } { return none }
  Workspace { name, folder, lock }
}

pub fn Workspace.discard(take self, database: io.Folder) {
  parent = database.subfolder("checkpoints")
  _parent_lock = parent.lock()
  @remove(parent)
}

// Discards the work of every query that isn't running, and returns how many there were.
pub fn discard_idle(database: io.Folder) -> Int {
  if not database.exists("checkpoints") { return 0 }

  parent = database.subfolder("checkpoints")
  _parent_lock = parent.lock()
  var count = 0
  for name in parent.list_names() {
    if codec.from_hex(name)?.size != 32 { continue }  // It isn't a query's.
    work = lock_if_idle(parent, name) else continue
    work.remove(parent)
    count += 1
  }

  count
}

fn Workspace.remove(take self, parent: io.Folder) {
  @clear()
  parent.remove(@name)
}

// The checkpoint goes first, so that it never outlasts the files that it refers to.
pub fn Workspace.clear(self) {
  @folder.remove("checkpoint")
  @remove_all_but([])
}

fn Workspace.remove_all_but(self, kept: [Text]) {
  for name in @folder.list_names() {
    if not kept.has(name) { @folder.remove(name, durable: false) }
  }
}

// Returns none unless there's a checkpoint that was made from just these tables.
pub fn Workspace.checkpoint(self, tables: [Table]) -> Checkpoint? {
  claim if succeeds and result is some(found) { found.tables == tables }

  saved = try record_file.load<Checkpoint>(@folder, "checkpoint")
  if saved.tables == tables { saved } else { none }
}

fn spill_name(pass_number: Int) -> Text { "spill-{pass_number}" }

pub spec fn is_left_by(input: Input, latest: Checkpoint?) -> Bool {
  match input {
    :tables => latest is none
    :left_over(carried, file) =>
      latest is some(saved) and carried == saved.carried and file.extent == saved.spilled
  }
}

pub fn Workspace.input_after(self, latest: Checkpoint?) -> Input {
  claim if succeeds { is_left_by(result, latest) }

  saved = latest else return :tables
  spilled = row_file.open<Choice>(@folder, spill_name(saved.passes), saved.spilled) catch e {
    if e.reason is :missing { fail Damaged { file_name: e.path } }
    fail e
  }

  :left_over(saved.carried, spilled)
}

pub fn Workspace.output_after(self, latest: Checkpoint?) -> Output {
  claim if succeeds {
    result.is_new()
      and result.settled.extent == (latest?.settled else Extent {})
      and result.spill.extent == Extent {}
  }

  Output {
    settled: if latest is some(saved) {
      row_file.extend<Choice>(@folder, "settled", saved.settled)
    } else {
      row_file.start<Choice>(@folder, "settled")
    },
    spill: row_file.start<Choice>(@folder, spill_name((latest?.passes else 0) + 1)),
  }
}

pub fn Workspace.save(
  self,
  checkpoint: Checkpoint,
  settled: RowFile<Choice>,
  spilled: RowFile<Choice>,
) {
  settled.sync()
  spilled.sync()
  @folder.sync()
  record_file.save(@folder, "checkpoint", checkpoint)
  @remove_all_but(["checkpoint", "settled", spill_name(checkpoint.passes)])
}
