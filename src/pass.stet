// One pass over the rows that are still to be judged, by any of the three methods.
import ./candidates
import ./choice { Choice }
import ./ranking { Sampler }
import ./row_file { RowFile, Writer }
import ./screen { suits_together }
import ./search { Search }
import ./sieve { Sieve }
import ./sorter { Sorter }
import ./suitability { meets_all }
import ./window { Window }

pub type Input = tables | left_over(carried: List<Choice>, spilled: RowFile<Choice>)

pub type Method = window | presort | sorted  // The last is for what a sorted pass has spilled.

// Each row is dropped as beaten, or else goes to exactly one of these.
pub data Output { settled: Writer<Choice>, spill: Writer<Choice>, carried: List<Choice> = [] }

pub fn Output.abandon(take self) {
  (take @spill).abandon()
  (take @settled).abandon()
}

// Returns the number of rows that it was given.
pub fn run(search: Search, method: Method, input: Input, edit output: Output) -> Int {
  var judged = 0
  if method is :window {
    var window = Window.new(search.settings.window)
    each_row(search, input, row => {
      judged += 1
      if window.offer(row) is some(overflow) { output.spill.add(overflow) }
    })

    for row in window.early { output.settled.add(row) }
    output.carried = window.late
  } else {
    var sieve = Sieve.new(search.settings.window)
    each_row_sorted(search, method, input, row => {
      judged += 1
      match sieve.offer(row) {
        :beaten => {}
        :settled => output.settled.add(row)
        :spill => output.spill.add(row)
        :out_of_order => panic("a sorted pass is given its rows in presorted order")
      }
    })
  }

  judged
}

fn each_row<E>(search: Search, input: Input, visit: fn(take Choice) fails E) {
  // A choice that fails a condition never gets into a pass. In a join, each half was screened by
  // its own table's conditions before it was sorted.
  claim before enter_candidate(row, _) {
    if search.files.size == 1 {
      meets_all(row, search.plan.conditions)
    } else {
      suits_together(row, search.plan)
    }
  }

  match input {
    :tables => candidates.for_each(search, row => enter_candidate(row, visit))
    :left_over(carried, spilled) => {
      // The carried rows go first, since they haven't yet had their chance to beat the others.
      for row in carried { visit(row) }
      spilled.each(visit)
    }
  }
}

// This only gives the claim above a call to name.
fn enter_candidate<E>(take row: Choice, visit: fn(take Choice) fails E) { visit(row) }

fn each_row_sorted<E>(
  search: Search,
  method: Method,
  input: Input,
  visit: fn(take Choice) fails E,
) {
  if method is :sorted { return each_row(search, input, visit) }
  presorted(search, input).drain(entry => visit(entry.1))
}

fn presorted(search: Search, input: Input) -> Sorter<(Int, Choice)> {
  // No row can be scored until the sample is complete, so they wait in a file.
  var sampler = Sampler.new(), waiting = row_file.scratch<Choice>(search.database)
  each_row(search, input, row => {
    sampler.add(row.costs)
    waiting.add(row)
  })

  ranking = sampler.ranking(search.plan.measures.size)
  var sorting = sorter.new<(Int, Choice)>(search.database, search.settings.buffer)
  waiting.finish().each(row => sorting.add(ranking.sort_entry(row)))
  sorting
}
