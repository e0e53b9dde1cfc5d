// Runs passes until every candidate is either settled as unbeaten or dropped as beaten.
import ./candidates
import ./choice { Choice }
import ./row_file { RowFile, Writer }
import ./search { Search }
import ./sorter
import ./window { Window }

// The rows that the next pass has to judge.
type Pending = tables | left_over(carried: List<Choice>, spilled: RowFile<Choice>)

// Returns the unbeaten choices, in the order that their rows were loaded.
pub fn answer(search: Search) -> RowFile<Choice> {
  var settled = row_file.scratch<Choice>(search.database), pending: Pending = :tables, passes = 0
  loop {
    var spill = row_file.scratch<Choice>(search.database)
    carried = window_pass(search, pending, edit settled, edit spill)
    spilled = spill.finish()
    left = carried.size + spilled.extent.rows
    passes += 1
    search.note("pass {passes}: {settled.extent.rows} unbeaten so far, {left} left")
    if left == 0 { return in_table_order(search, settled.finish()) }
    pending = :left_over(carried, spilled)
  }
}

fn each_pending<E>(search: Search, pending: Pending, visit: fn(take Choice) fails E) {
  match pending {
    :tables => candidates.for_each(search, visit)
    :left_over(carried, spilled) => {
      // The carried rows go first, since they haven't yet had their chance to beat the others.
      for row in carried { visit(row) }
      spilled.each(visit)
    }
  }
}

// Returns the rows that entered the window too late to be settled.
fn window_pass(
  search: Search,
  pending: Pending,
  edit settled: Writer<Choice>,
  edit spill: Writer<Choice>,
) -> List<Choice> {
  var window = Window.new(search.settings.window)
  each_pending(search, pending, row => {
    if window.offer(row) is some(overflow) { spill.add(overflow) }
  })

  for row in window.early { settled.add(row) }
  window.late
}

fn in_table_order(search: Search, rows: RowFile<Choice>) -> RowFile<Choice> {
  var sorting = sorter.new<((Int, Int), Choice)>(search.database, search.settings.buffer)
  rows.each(row => sorting.add((row.origin, row)))

  var sorted = row_file.scratch<Choice>(search.database)
  sorting.drain(entry => sorted.add(entry.1))
  sorted.finish()
}
