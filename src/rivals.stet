// Finds the rows of an answer that beat the choices that were left out.
//
// Rows that tie beat the same choices, so only the first of them is ever named as a winner. Those
// first rows are the rivals.
import ./choice { Choice, Standing, is_unbeaten, knocks_out }
import ./finder { Finder, was_read }
import ./row_file { Reader, RowFile }
import ./search { Search }
import ./sorter

// Both files are in table order.
pub fn first_of_each_tie(search: Search, answer: RowFile<Choice>) -> RowFile<Choice> {
  // The sorts only say which rows to pick. Each is copied from the answer itself.
  claim if succeeds {
    result.extent.rows == result.added.size and every row in result.added { was_read(row, answer) }
  }

  origins = origins_of_firsts(search, answer)
  var wanted = origins.reader(), listed = Finder.new(answer)
  var firsts = row_file.scratch<Choice>(search.database)
  while wanted.next() is some(origin) {
    invariant listed.is_in(answer) and firsts.extent.rows == firsts.added.size
    invariant every row in firsts.added { was_read(row, answer) }

    firsts.add(listed.find(origin) else panic("each origin came from the answer"))
  }

  firsts.finish()
}

fn origins_of_firsts(search: Search, answer: RowFile<Choice>) -> RowFile<(Int, Int)> {
  // Choices sort by their standing, and then in table order. Their cells would only slow that down.
  var by_standing = sorter.new<Choice>(search.database, search.settings.buffer)
  answer.each(row => by_standing.add(Choice { ..row, cells: ([], []) }))

  var origins = sorter.new<(Int, Int)>(search.database, search.settings.buffer)
  var previous: Standing? = none
  by_standing.drain(row => {
    if previous is some(standing) and standing.is_of(row) { return }
    origins.add(row.origin)
    previous = row.standing()
  })

  var sorted = row_file.scratch<(Int, Int)>(search.database)
  origins.drain(origin => sorted.add(origin))
  sorted.finish()
}

// Returns the first rival that beats each of these standings. Choices that tie share one search.
pub fn winners_over(losers: Set<Standing>, rivals: RowFile<Choice>) -> Map<Standing, Choice> {
  claim if succeeds {
    every loser, winner in result { is_winner(winner, loser, rivals) }
  }

  // No winner is overlooked.
  claim if succeeds {
    every loser in losers { result.has(loser) or has_met_no_winner(loser) }
  }

  var winners = Map<Standing, Choice>(), waiting = losers.keys(), reader = rivals.reader()
  while not waiting.is_empty() and reader.next() is some(rival) {
    invariant every loser, winner in winners { is_winner(winner, loser, rivals) }
    invariant every loser in losers { winners.has(loser) or waiting.has(loser) }
    invariant every loser in waiting { has_met_no_winner(loser) }

    for loser in remove_beaten(edit waiting, rival) { winners[loser] = rival }
  }

  winners
}

fn remove_beaten(edit standings: List<Standing>, rival: Choice) -> List<Standing> {
  claim every each in result { knocks_out(rival, each.as_choice()) }
  claim every each in standings {
    (old standings).has(each) and not knocks_out(rival, each.as_choice())
  }

  claim every each in old standings { result.has(each) or standings.has(each) }

  var beaten = List<Standing>()
  for at in reverse 0..standings.size {
    invariant at <= standings.size
    invariant every i in at..standings.size { not knocks_out(rival, standings[i].as_choice()) }
    invariant is_permutation(beaten + standings, old standings)

    if standings[at].loses_to(rival) { beaten.push(standings.swap_remove(at)) }
  }

  beaten
}

spec fn is_winner(winner: Choice, loser: Standing, rivals: RowFile<Choice>) -> Bool {
  was_read(winner, rivals) and knocks_out(winner, loser.as_choice())
}

spec fn has_met_no_winner(loser: Standing) -> Bool {
  every Reader<Choice>.next returned row {
    if row is some(rival) { not knocks_out(rival, loser.as_choice()) }
  }
}

// So a choice that's let in and left out has a winner to be found, if the answer is right.
pub proof fn a_beaten_row_has_a_winner_in_the_answer(row: Choice, rows: [Choice]) {
  claim is_unbeaten(row, rows)
    or any winner in rows { is_unbeaten(winner, rows) and knocks_out(winner, row) }

  decreases rows.count(other => knocks_out(other, row))

  if rows.first_where(other => knocks_out(other, row)) is some(better) {
    // Fewer rows beat the better one, so this comes to an end.
    prove rows.count(other => knocks_out(other, better))
      < rows.count(other => knocks_out(other, row))
    a_beaten_row_has_a_winner_in_the_answer(better, rows)
  }
}
