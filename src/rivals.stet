// Finds the rows of an answer that beat the choices that were left out.
//
// Rows that tie beat the same choices, so only the first of them is ever named as a winner. Those
// first rows are the rivals.
import ./choice { Choice, Standing }
import ./finder { Finder, was_read }
import ./row_file { RowFile }
import ./search { Search }
import ./sorter

// Both files are in table order.
pub fn first_of_each_tie(search: Search, answer: RowFile<Choice>) -> RowFile<Choice> {
  // The sorts only say which rows to pick. Each is copied from the answer itself.
  claim if succeeds {
    result.extent.rows == result.added.size and every row in result.added { was_read(row, answer) }
  }

  origins = origins_of_firsts(search, answer)
  var wanted = origins.reader(), listed = Finder.new(answer)
  var firsts = row_file.scratch<Choice>(search.database)
  while wanted.next() is some(origin) {
    invariant listed.is_in(answer) and firsts.extent.rows == firsts.added.size
    invariant every row in firsts.added { was_read(row, answer) }

    firsts.add(listed.find(origin) else panic("each origin came from the answer"))
  }

  firsts.finish()
}

fn origins_of_firsts(search: Search, answer: RowFile<Choice>) -> RowFile<(Int, Int)> {
  var by_standing = sorter.new<(Standing, (Int, Int))>(search.database, search.settings.buffer)
  answer.each(row => by_standing.add((row.standing(), row.origin)))

  var origins = sorter.new<(Int, Int)>(search.database, search.settings.buffer)
  var previous: Standing? = none
  by_standing.drain(((standing, origin)) => {
    if previous != standing { origins.add(origin) }
    previous = standing
  })

  var sorted = row_file.scratch<(Int, Int)>(search.database)
  origins.drain(origin => sorted.add(origin))
  sorted.finish()
}
