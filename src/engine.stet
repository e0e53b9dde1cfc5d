// Runs passes until every candidate is either settled as unbeaten or dropped as beaten.
import ./choice { Choice }
import ./pass { Input, Method, Output }
import ./row_file { RowFile }
import ./search { Search, Settings }
import ./sorter

// What the latest pass did.
data Summary { method: Method, judged: Int, left: Int }

// A window pass is the cheapest way to drop many rows, so `auto` goes on with them while each drops
// at least half. Otherwise the answer is probably large, and it pays to sort what's left.
fn next_method(settings: Settings, latest: Summary?) -> Method {
  if latest is some(summary) and summary.method is not :window { return :sorted }
  match settings.strategy {
    :passes => :window
    :presort => :presort
    :auto => {
      summary = latest else return :window
      if summary.left > max(summary.judged / 2, settings.window) { :presort } else { :window }
    }
  }
}

// Returns the unbeaten choices, in the order that their rows were loaded.
pub fn answer(search: Search) -> RowFile<Choice> {
  var settled = row_file.scratch<Choice>(search.database), input: Input = :tables
  var latest: Summary? = none, passes = 0
  loop {
    method = next_method(search.settings, latest)
    var output = Output { settled, spill: row_file.scratch<Choice>(search.database) }
    judged = pass.run(search, method, input, edit output)
    left = output.carried.size + output.spill.extent.rows
    settled = take output.settled
    passes += 1
    search.note(
      "pass {passes} ({method.name}): {judged} judged, {left} left, {settled.extent.rows} unbeaten so far"
    )
    if left == 0 { return in_table_order(search, settled.finish()) }

    latest = Summary { method, judged, left }
    input = :left_over(take output.carried, (take output.spill).finish())
  }
}

fn in_table_order(search: Search, rows: RowFile<Choice>) -> RowFile<Choice> {
  var sorting = sorter.new<((Int, Int), Choice)>(search.database, search.settings.buffer)
  rows.each(row => sorting.add((row.origin, row)))

  var sorted = row_file.scratch<Choice>(search.database)
  sorting.drain(entry => sorted.add(entry.1))
  sorted.finish()
}
