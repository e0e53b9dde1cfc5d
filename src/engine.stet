// Runs passes until every candidate is either settled as unbeaten or dropped as beaten, and saves a
// checkpoint between them.
part proofs/engine

import ./choice { Choice, count_in_answer, is_unbeaten, keeps_the_answer }
import ./pass { Method, Output }
import ./row_file { Damaged, RowFile }
import ./search { Search, Settings }
import ./sorter
import ./store { Table }
import ./workspace { Checkpoint, Workspace }

// The run has made as many passes as it was allowed, and the same query will resume from there.
pub data Paused { passes: Int, left: Int }

// Returns the unbeaten choices, in the order that their rows were loaded.
pub fn answer(search: Search) -> RowFile<Choice> {
  // No pass builds on work that was done on other tables, and new work is marked with these.
  claim before Workspace.input_after(_, latest) { is_from(latest, search.plan.tables) }
  claim before Workspace.output_after(_, latest) { is_from(latest, search.plan.tables) }
  claim before Workspace.save(_, checkpoint, _, _) { checkpoint.tables == search.plan.tables }

  work = workspace.enter(search.database, search.text)
  resumed = resume(search, work) catch Damaged(damaged) {
    // A checkpoint only saves time, and the tables still have all that went into it.
    Log.line("skyline: starting over, since {damaged.file_name} is damaged")
    none
  }

  rows = if take resumed is some(finished) {
    finished
  } else {
    work.clear()
    run_passes(search, work, none)
  }

  work.discard(search.database)
  rows
}

spec fn is_from(latest: Checkpoint?, tables: [Table]) -> Bool {
  if latest is some(saved) { saved.tables == tables } else { true }
}

// Returns none if there's nothing to resume.
fn resume(search: Search, work: Workspace) -> RowFile<Choice>? {
  saved = try work.checkpoint(search.plan.tables)
  search.note("resuming after pass {saved.passes}")
  run_passes(search, work, saved)
}

fn run_passes(search: Search, work: Workspace, take start: Checkpoint?) -> RowFile<Choice> {
  // A pass only ever starts from what another handed on, whether in this run or in a later one.
  claim before run_pass(_, _, from) {
    from == old start or any run_pass returned done { from == done.checkpoint }
  }

  claim before Workspace.save(_, checkpoint, _, _) {
    any run_pass returned done { checkpoint == done.checkpoint }
  }

  // The answer is the settled rows, and it's only given once nothing is left to judge.
  claim if succeeds {
    any in_table_order returned rows { rows.extent == result.extent }
  }

  claim before in_table_order(_, rows) {
    any run_pass returned done {
      done.left().size == 0 and rows.extent == done.checkpoint.settled
    }
  }

  var latest = start, passes_in_run = 0
  loop {
    done = run_pass(search, work, latest)
    Finished { checkpoint: next, settled, spilled, .. } = take done
    search.note(describe(next))
    if next.left() == 0 { return in_table_order(search, settled) }

    work.save(next, settled, spilled)
    passes_in_run += 1
    if search.settings.max_passes == passes_in_run {
      fail Paused { passes: next.passes, left: next.left() }
    }

    latest = next
  }
}

// A pass that has ended, and whose checkpoint is yet to be saved.
type Finished {
  checkpoint: Checkpoint,
  settled: RowFile<Choice>,
  spilled: RowFile<Choice>,
  given: ProofOnly<List<Choice>>,
}

spec fn Finished.left(self) -> [Choice] { @checkpoint.carried + @spilled.added }

fn run_pass(search: Search, work: Workspace, latest: Checkpoint?) -> Finished {
  claim before pass.run(_, _, rows, _) { workspace.is_left_by(rows, latest) }
  claim if succeeds {
    keeps_the_answer(result.given, result.settled.added, result.left())
  }

  // The checkpoint accounts for every row that's settled so far, and every row that's left.
  claim if succeeds {
    result.checkpoint.settled == result.settled.extent
      and result.checkpoint.spilled == result.spilled.extent
      and result.settled.extent.rows == (latest?.settled.rows else 0) + result.settled.added.size
      and result.spilled.extent.rows == result.spilled.added.size
  }

  // It's given as many rows as were left, which is checked on every pass, and it leaves fewer.
  claim if succeeds and latest is some(saved) { result.given.size == saved.left() }
  claim if succeeds {
    result.left().size == 0 or result.left().size < result.given.size
  }

  method = next_method(search.settings, latest)
  input = work.input_after(latest)
  var output = work.output_after(latest)
  judged = pass.run(search, method, input, edit output) catch e {
    output.abandon()  // The pass may have failed by filling the disk.
    fail e
  }

  if latest is some(saved) and judged.count != saved.left() {
    panic("a pass is given all that the last one left")
  }

  Output { settled, spill, carried } = take output
  (settled_rows, spilled_rows) = (settled.finish(), spill.finish())
  checkpoint = Checkpoint {
    tables: search.plan.tables,
    passes: (latest?.passes else 0) + 1,
    method,
    judged: judged.count,
    settled: settled_rows.extent,
    spilled: spilled_rows.extent,
    carried,
  }

  Finished { checkpoint, settled: settled_rows, spilled: spilled_rows, given: judged.rows }
}

// A window pass is the cheapest way to drop many rows, so `auto` goes on with them while each drops
// at least half. Otherwise the answer is probably large, and it pays to sort what's left.
fn next_method(settings: Settings, latest: Checkpoint?) -> Method {
  if latest is some(saved) and saved.method is not :window { return :sorted }
  match settings.strategy {
    :passes => :window
    :presort => :presort
    :auto => {
      saved = latest else return :window
      if saved.left() > max(saved.judged / 2, settings.window) { :presort } else { :window }
    }
  }
}

fn describe(saved: Checkpoint) -> Text {
  counts = "{saved.judged} judged, {saved.left()} left, {saved.settled.rows} unbeaten so far"
  "pass {saved.passes} ({saved.method.name}): {counts}"
}

pub fn in_table_order(search: Search, rows: RowFile<Choice>) -> RowFile<Choice> {
  var sorting = sorter.new<((Int, Int), Choice)>(search.database, search.settings.buffer)
  rows.each(row => sorting.add((row.origin, row)))

  var sorted = row_file.scratch<Choice>(search.database)
  sorting.drain(entry => sorted.add(entry.1))
  sorted.finish()
}
