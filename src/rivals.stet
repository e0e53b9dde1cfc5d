// Finds the rows of an answer that beat the choices that were left out.
//
// Rows that tie beat the same choices, so only the first of them is ever named as a winner. Those
// first rows are the rivals.
import ./choice { Choice, Standing, is_unbeaten, knocks_out }
import ./finder { Finder, was_read }
import ./row_file { Reader, RowFile }
import ./search { Search }
import ./sorter

// Both files are in table order.
pub fn first_of_each_tie(search: Search, answer: RowFile<Choice>) -> RowFile<Choice> {
  // The sorts only say which rows to pick. Each is copied from the answer itself.
  claim if succeeds {
    result.extent.rows == result.added.size and every row in result.added { was_read(row, answer) }
  }

  origins = origins_of_firsts(search, answer)
  var wanted = origins.reader(), listed = Finder.new(answer)
  var firsts = row_file.scratch<Choice>(search.database)
  while wanted.next() is some(origin) {
    invariant listed.is_in(answer) and firsts.extent.rows == firsts.added.size
    invariant every row in firsts.added { was_read(row, answer) }

    firsts.add(listed.find(origin) else panic("each origin came from the answer"))
  }

  firsts.finish()
}

fn origins_of_firsts(search: Search, answer: RowFile<Choice>) -> RowFile<(Int, Int)> {
  // Choices sort by their standing, and then in table order. Their cells would only slow that down.
  var by_standing = sorter.new<Choice>(search.database, search.settings.buffer)
  answer.each(row => by_standing.add(Choice { ..row, cells: ([], []) }))

  var origins = sorter.new<(Int, Int)>(search.database, search.settings.buffer)
  var previous: Standing? = none
  by_standing.drain(row => {
    if previous is some(standing) and standing.is_of(row) { return }
    origins.add(row.origin)
    previous = row.standing()
  })

  var sorted = row_file.scratch<(Int, Int)>(search.database)
  origins.drain(origin => sorted.add(origin))
  sorted.finish()
}

// The first rival that beats each of some standings, so choices that tie share one search. A map
// from one to the other would be slower, since each standing would go into a second hash table.
pub type Winners { pub readonly losers: Set<Standing>, pub readonly found: List<Choice?> }
  claim @found.size == @losers.size

pub fn Winners.over(self, row: Choice) -> read Choice? {
  from self
  claim if result is some(winner) {
    any at, found in @found { found == winner and @losers.key_at(at) == row.standing() }
  }

  if @found[try @losers.position(row.standing())] is some(winner) { winner } else { none }
}

pub fn find_winners(take losers: Set<Standing>, rivals: RowFile<Choice>) -> Winners {
  claim if succeeds { result.losers == old losers }

  // Each winner is a true one, and none is overlooked.
  claim if succeeds {
    every at, found in result.found {
      loser = result.losers.key_at(at)
      if found is some(winner) {
        is_winner(winner, loser, rivals)
      } else {
        has_met_no_winner(loser)
      }
    }
  }

  var found = List<Choice?>.filled(losers.size, none), reader = rivals.reader()
  var waiting = List.filled_by(losers.size, at => at)
  while not waiting.is_empty() and reader.next() is some(rival) {
    invariant found.size == losers.size and every at in waiting { 0 <= at < losers.size }
    invariant every at, each in found {
      if each is some(winner) {
        is_winner(winner, losers.key_at(at), rivals)
      } else {
        waiting.has(at)
      }
    }

    invariant every at in waiting { has_met_no_winner(losers.key_at(at)) }

    beaten = remove_beaten(edit waiting, losers, rival)
    record(edit found, beaten, rival)
  }

  Winners { losers, found }
}

fn record(edit found: List<Choice?>, beaten: [Int], winner: Choice) {
  claim found.size == (old found).size
  claim every at, each in found {
    if beaten.has(at) { each == winner } else { each == (old found)[at] }
  }

  for at in beaten { found[at] = winner }
}

// Returns the positions of the losers that this rival beats.
fn remove_beaten(edit waiting: List<Int>, losers: Set<Standing>, rival: Choice) -> List<Int> {
  proved require every at in waiting { 0 <= at < losers.size }

  claim every at in result {
    (old waiting).has(at) and knocks_out(rival, losers.key_at(at).as_choice())
  }

  claim every at in waiting {
    (old waiting).has(at) and not knocks_out(rival, losers.key_at(at).as_choice())
  }

  claim every at in old waiting { result.has(at) or waiting.has(at) }

  var beaten = List<Int>()
  for i in reverse 0..waiting.size {
    // It goes backward, so the item that fills a gap has already been looked at.
    invariant every j in i..waiting.size {
      not knocks_out(rival, losers.key_at(waiting[j]).as_choice())
    }

    invariant is_permutation(beaten + waiting, old waiting)

    if losers.key_at(waiting[i]).loses_to(rival) { beaten.push(waiting.swap_remove(i)) }
  }

  beaten
}

spec fn is_winner(winner: Choice, loser: Standing, rivals: RowFile<Choice>) -> Bool {
  was_read(winner, rivals) and knocks_out(winner, loser.as_choice())
}

spec fn has_met_no_winner(loser: Standing) -> Bool {
  every Reader<Choice>.next returned row {
    if row is some(rival) { not knocks_out(rival, loser.as_choice()) }
  }
}

// So a choice that's let in and left out has a winner to be found, if the answer is right.
pub proof fn a_beaten_row_has_a_winner_in_the_answer(row: Choice, rows: [Choice]) {
  claim is_unbeaten(row, rows)
    or any winner in rows { is_unbeaten(winner, rows) and knocks_out(winner, row) }

  decreases rows.count(other => knocks_out(other, row))

  if rows.first_where(other => knocks_out(other, row)) is some(better) {
    // Fewer rows beat the better one, so this comes to an end.
    prove rows.count(other => knocks_out(other, better))
      < rows.count(other => knocks_out(other, row))
    a_beaten_row_has_a_winner_in_the_answer(better, rows)
  }
}
