// One pass over the rows that are still to be judged, by any of the three methods.
import ./candidates
import ./choice { Choice, keeps_the_answer }
import ./definition { hides_no_unknown }
import ./join
import ./plan { Plan }
import ./ranking { Sampler }
import ./row_file { RowFile, Writer }
import ./screen { costs_on, is_let_in_together }
import ./search { Search }
import ./sieve { Sieve, a_sieve_keeps_every_copy }
import ./sorter { Sorter }
import ./suitability { is_let_in, meets_all }
import ./window { Window, a_window_keeps_every_copy }

pub type Input = tables | left_over(carried: List<Choice>, spilled: RowFile<Choice>)

pub type Method = window | presort | sorted  // The last is for what a sorted pass has spilled.

// Each row is dropped as beaten, or else goes to exactly one of these.
pub data Output { settled: Writer<Choice>, spill: Writer<Choice>, carried: List<Choice> = [] }

pub fn Output.abandon(take self) {
  (take @spill).abandon()
  (take @settled).abandon()
}

pub spec fn Output.is_new(self) -> Bool {
  @settled.added.size == 0 and @spill.added.size == 0 and @carried.size == 0
}

pub spec fn Output.left(self) -> [Choice] { @carried + @spill.added }

// The rows that a pass was given.
pub type Judged { pub readonly count: Int, pub readonly rows: ProofOnly<List<Choice>> }
  claim @count == @rows.size

pub fn run(search: Search, method: Method, input: Input, edit output: Output) -> Judged {
  proved require output.is_new()
  claim if succeeds { is_handed_on(result, old output, output) }

  match method {
    :window => through_window(search, input, edit output)
    :presort | :sorted => through_sieve(search, method, input, edit output)
  }
}

pub spec fn is_handed_on(judged: Judged, start: Output, end: Output) -> Bool {
  keeps_the_answer(judged.rows, end.settled.added, end.left())
    and (end.left().size == 0 or end.left().size < judged.count)
    and end.settled.extent.rows == start.settled.extent.rows + end.settled.added.size
    and end.spill.extent.rows == start.spill.extent.rows + end.spill.added.size
}

fn through_window(search: Search, input: Input, edit output: Output) -> Judged {
  proved require output.is_new()
  claim if succeeds { is_handed_on(result, old output, output) }
  claim if succeeds and input is :tables { are_the_candidates(result.rows) }

  var window = Window.new(search.settings.window), count = 0
  each_row(search, input, row => {
    invariant count == window.offered.size and output.spill.added == window.spilled
    invariant output.spill.extent.rows == old output.spill.extent.rows + output.spill.added.size

    count += 1
    if window.offer(row) is some(overflow) { output.spill.add(overflow) }
  })

  for at, row in window.early {
    invariant output.settled.added == window.early[..at]
    invariant output.settled.extent.rows == old output.settled.extent.rows + at

    output.settled.add(row)
  }

  proof a_window_keeps_every_copy(window)
  output.carried = window.late
  Judged { count, rows: window.offered }
}

fn through_sieve(search: Search, method: Method, input: Input, edit output: Output) -> Judged {
  proved require output.is_new()
  claim if succeeds { is_handed_on(result, old output, output) }

  var sieve = Sieve.new(search.settings.window), count = 0
  each_row_sorted(search, method, input, row => {
    invariant count == sieve.offered.size
    invariant output.settled.added == sieve.settled and output.spill.added == sieve.spilled
    invariant output.settled.extent.rows
      == old output.settled.extent.rows + output.settled.added.size
    invariant output.spill.extent.rows == old output.spill.extent.rows + output.spill.added.size

    count += 1
    match sieve.offer(row) {
      :beaten => {}
      :settled => output.settled.add(row)
      :spill => output.spill.add(row)
      :out_of_order => panic("a sorted pass is given its rows in presorted order")
    }
  })

  proof a_sieve_keeps_every_copy(sieve)
  Judged { count, rows: sieve.offered }
}

fn each_row<E>(search: Search, input: Input, visit: fn(take Choice) fails E) {
  match input {
    :tables => each_candidate(search, visit)
    :left_over(carried, spilled) => {
      // The carried rows go first, since they haven't yet had their chance to beat the others.
      for row in carried { visit(row) }
      spilled.each(visit)
    }
  }
}

fn each_row_sorted<E>(
  search: Search,
  method: Method,
  input: Input,
  visit: fn(take Choice) fails E,
) {
  if method is :sorted { return each_row(search, input, visit) }
  presorted(search, input).drain(entry => visit(entry.1))
}

fn presorted(search: Search, input: Input) -> Sorter<(Int, Choice)> {
  // No row can be scored until the sample is complete, so they wait in a file.
  var sampler = Sampler.new(), waiting = row_file.scratch<Choice>(search.database)
  each_row(search, input, row => {
    sampler.add(row.costs)
    waiting.add(row)
  })

  ranking = sampler.ranking(search.plan.measures.size)
  var sorting = sorter.new<(Int, Choice)>(search.database, search.settings.buffer)
  waiting.finish().each(row => sorting.add(ranking.sort_entry(row)))
  sorting
}

fn each_candidate<E>(search: Search, visit: fn(take Choice) fails E) {
  claim before enter_candidate(row, _) {
    if search.plan.is_join() {
      is_screened_pair(row, search.plan)
    } else {
      is_screened_row(row, search.plan)
    }
  }

  claim if succeeds and not search.plan.is_join() { every_row_let_in_has_entered() }

  candidates.for_each(search, row => enter_candidate(row, visit))
}

// This only gives claims a call to name.
fn enter_candidate<E>(take row: Choice, visit: fn(take Choice) fails E) { visit(row) }

// No condition rules it out, and it's marked as a maybe just when it fails one. It's judged on the
// query's own measures, and nothing that's worked out from an unknown passes for known.
spec fn is_screened_row(row: Choice, plan: Plan) -> Bool {
  is_let_in(row, plan.conditions, plan.with_maybes)
    and row.is_maybe == not meets_all(row, plan.conditions)
    and row.costs == costs_on(row, plan, :left)
    and hides_no_unknown(row, plan.definitions, :left)
}

// The same goes for all that reads both tables. `sorted_halves` claims the rest of each half.
spec fn is_screened_pair(row: Choice, plan: Plan) -> Bool {
  is_let_in_together(row, plan, plan.with_maybes)
    and last join.combine returned pair
    and row.is_maybe == (pair.is_maybe or not is_let_in_together(row, plan, with_maybes: false))
    and row.costs == pair.costs + costs_on(row, plan, :both)
    and hides_no_unknown(row, plan.definitions, :both)
}

spec fn every_row_let_in_has_entered() -> Bool {
  after screen.Screen.fit(_, row) returned fit {
    fit is :ruled_out or any enter_candidate(entered, _) returned _ {
      entered.origin == row.origin and entered.cells == row.cells
    }
  }
}

// These are all the candidates that have been found, and no others.
spec fn are_the_candidates(rows: [Choice]) -> Bool {
  rows.size == enter_candidate.calls.size
    and every enter_candidate(row, _) returned _ { rows.has(row) }
}
