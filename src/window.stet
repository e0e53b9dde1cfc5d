// One pass over rows in any order, with room for only a few of them in memory.
//
// A row that enters the window before anything has been spilled is compared with every other row
// that matters, so if it's still there at the end, it's settled as unbeaten. A row that enters
// later has missed some spilled rows, and has to go into the next pass along with them.
import ./choice {
  Choice, Capacity, count_in_answer, is_covered, is_unbeaten, keeps_the_answer, knocks_out,
}

pub type Window {
  pub readonly capacity: Capacity,
  pub readonly early: List<Choice> = [],
  pub readonly late: List<Choice> = [],
  has_spilled: Bool = false,
  pub readonly offered: ProofOnly<List<Choice>> = proof_only([]),
  pub readonly spilled: ProofOnly<List<Choice>> = proof_only([]),
}
  claim @early.size + @late.size <= @capacity
  claim if not @has_spilled { @spilled.size == 0 and @late.size == 0 }

  // A pass leaves at least a full window less than it was given, so the passes come to an end.
  claim @early.size <= @offered.size
  claim if @has_spilled { @late.size + @spilled.size + @capacity <= @offered.size }

  // No row is invented or repeated, and no unbeaten one is lost, however many tie with it.
  claim every row: Choice {
    @early.count_of(row) + @late.count_of(row) + @spilled.count_of(row) <= @offered.count_of(row)
  }
  claim every row in @offered {
    if is_unbeaten(row, @offered) {
      @early.count_of(row) + @late.count_of(row) + @spilled.count_of(row) == @offered.count_of(row)
    }
  }

  claim every row in @early { is_unbeaten(row, @offered) }

  // The next pass needs neither the settled rows nor the dropped ones to judge what's left.
  claim every row in @late { is_unbeaten(row, @early) }
  claim every row in @spilled { is_unbeaten(row, @early) }
  claim every row in @offered {
    is_covered(row, @early) or is_covered(row, @late) or is_covered(row, @spilled)
  }

pub fn Window.new(capacity: Capacity) -> Window {
  claim result.capacity == capacity and result.offered.size == 0

  Window { capacity }
}

// Returns the row if there's no room for it, and the caller then has to spill it.
pub fn Window.offer(edit self, take row: Choice) -> Choice? {
  claim @offered == old @offered + [old row]
  claim if result is some(back) { back == old row }
  claim @spilled == if result is some(back) { old @spilled + [back] } else { old @spilled }

  @offered = proof_only(@offered + [row])
  prove every other in @offered {
    if is_unbeaten(other, @offered) { is_unbeaten(other, old @offered) }
  }

  if @early.any(held => held.beats(row)) or @late.any(held => held.beats(row)) {
    prove not is_unbeaten(row, @offered)
    return none
  }

  @early.retain(held => not row.beats(held))
  @late.retain(held => not row.beats(held))
  if @early.size + @late.size == @capacity {
    @has_spilled = true
    @spilled = proof_only(@spilled + [row])
    return row
  }

  if @has_spilled { @late.push(row) } else { @early.push(row) }
  none
}

// The unbeaten rows of a pass's input are its settled rows and the unbeaten rows of what it leaves.
pub proof fn a_pass_keeps_the_answer(window: Window, row: Choice) {
  claim (window.offered.has(row) and is_unbeaten(row, window.offered))
    == (window.early.has(row)
      or ((window.late + window.spilled).has(row)
        and is_unbeaten(row, window.late + window.spilled)))

  spec left = window.late + window.spilled
  prove every other in left {
    window.offered.has(other) and is_unbeaten(other, window.early)
  }

  if window.offered.first_where(other => knocks_out(other, row)) is some(winner) {
    // The winner may have been dropped, but then something as good was kept.
    prove is_covered(winner, window.early) or is_covered(winner, left)
    prove not is_unbeaten(row, window.early) or not is_unbeaten(row, left)
  }
}

// The same goes for the number of copies of each row.
pub proof fn a_window_keeps_every_copy(window: Window) {
  claim keeps_the_answer(window.offered, window.early, window.late + window.spilled)

  prove every row: Choice {
    count_in_answer(row, window.offered)
      == window.early.count_of(row) + count_in_answer(row, window.late + window.spilled)
  } by {
    a_pass_keeps_the_answer(window, row)
  }
}
