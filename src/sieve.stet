// One pass over presorted rows, where no row comes before one that beats it.
//
// A row that nothing has beaten on arrival is settled at once, and the window only has to remember
// its standing. Exact ties share a place in the window, so any number of them take a single pass.
//
// The order isn't taken on trust. A row that beats one that's already settled is reported.
import ./choice {
  Capacity, Choice, Standing, count_in_answer, is_covered, is_unbeaten, keeps_the_answer,
  knocks_out,
}
import ./dominance { dominates, either_has_better_costs }

pub type Verdict = beaten | settled | spill | out_of_order

pub type Sieve {
  pub readonly capacity: Capacity,
  held: List<Standing> = [],
  pub readonly offered: ProofOnly<List<Choice>> = proof_only([]),
  pub readonly settled: ProofOnly<List<Choice>> = proof_only([]),
  pub readonly spilled: ProofOnly<List<Choice>> = proof_only([]),
}
  claim @held.size <= @capacity and @held.size <= @settled.size
  claim @settled.size + @spilled.size <= @offered.size
  claim if @spilled.size > 0 { @held.size == @capacity }
  claim every standing in @held {
    any row in @settled { standing.is_of(row) }
  }
  claim every row in @settled {
    any standing in @held { standing.is_of(row) }
  }

  // No row is invented or repeated, and no unbeaten one is lost, however many tie with it.
  claim every row: Choice {
    @settled.count_of(row) + @spilled.count_of(row) <= @offered.count_of(row)
  }
  claim every row in @offered {
    if is_unbeaten(row, @offered) {
      @settled.count_of(row) + @spilled.count_of(row) == @offered.count_of(row)
    }
  }

  claim every row in @settled { is_unbeaten(row, @offered) }

  // What's spilled needs no second sort.
  claim if is_presorted(@offered) { is_presorted(@spilled) }

  // The next pass needs neither the settled rows nor the dropped ones to judge what's left.
  claim every row in @spilled { is_unbeaten(row, @settled) }
  claim every row in @offered { is_covered(row, @settled) or is_covered(row, @spilled) }

pub spec fn is_presorted(rows: [Choice]) -> Bool {
  every later in 0..rows.size {
    every earlier in 0..later { not dominates(rows[later].costs, rows[earlier].costs) }
  }
}

pub fn Sieve.new(capacity: Capacity) -> Sieve {
  claim result.capacity == capacity and result.offered.size == 0

  Sieve { capacity }
}

pub fn Sieve.offer(edit self, row: Choice) -> Verdict {
  claim @offered == if result is :out_of_order { old @offered } else { old @offered + [row] }
  claim if is_presorted(old @offered + [row]) { result is not :out_of_order }
  claim @settled == if result is :settled { old @settled + [row] } else { old @settled }
  claim @spilled == if result is :spill { old @spilled + [row] } else { old @spilled }

  rival = @held.find_where(held => {
    either_has_better_costs(held.costs, row.costs) and (held.beats(row) or held.loses_to(row))
  })

  if rival is some(at) and @held[at].loses_to(row) {
    // The row that it beats was settled, and so was offered before it.
    prove any other in @settled { other.costs == @held[at].costs }
    prove every other in @settled { @offered.has(other) }
    return :out_of_order
  }

  @offered = proof_only(@offered + [row])
  prove every other in @offered {
    if is_unbeaten(other, @offered) { is_unbeaten(other, old @offered) }
  }

  prove if is_presorted(@offered) {
    is_presorted(old @offered)
      and every earlier in @spilled { not dominates(row.costs, earlier.costs) }
  }

  if rival is some(at) {
    prove @held[at].beats(row)
    prove not is_unbeaten(row, @settled)
    prove every other in @settled { @offered.has(other) }
    prove not is_unbeaten(row, @offered)

    // If it beat a settled row, so would its winner.
    prove every other in @settled {
      not (dominates(@held[at].costs, other.costs) and (other.is_maybe or not @held[at].is_maybe))
    }

    prove every other in @settled { not knocks_out(row, other) }
    return :beaten
  }

  // Nothing settled beats it or is beaten by it.
  prove every other in @settled { not knocks_out(other, row) and not knocks_out(row, other) }

  is_tie = @held.last() is some(last) and last.is_of(row)
  if not is_tie and @held.size == @capacity {
    @spilled = proof_only(@spilled + [row])
    return :spill
  }

  // Nor does an earlier row beat it, since that would be covered by a settled or a spilled one.
  prove is_unbeaten(row, @spilled)
  prove is_unbeaten(row, old @offered)
  if not is_tie { @held.push(row.standing()) }
  @settled = proof_only(@settled + [row])
  :settled
}

// The unbeaten rows of a pass's input are its settled rows and the unbeaten rows of what it spills.
pub proof fn a_pass_keeps_the_answer(sieve: Sieve, row: Choice) {
  claim (sieve.offered.has(row) and is_unbeaten(row, sieve.offered))
    == (sieve.settled.has(row) or (sieve.spilled.has(row) and is_unbeaten(row, sieve.spilled)))

  prove every other in sieve.spilled { sieve.offered.has(other) }

  if sieve.offered.first_where(other => knocks_out(other, row)) is some(winner) {
    // The winner may have been dropped, but then something as good was kept.
    prove is_covered(winner, sieve.settled) or is_covered(winner, sieve.spilled)
    prove not is_unbeaten(row, sieve.settled) or not is_unbeaten(row, sieve.spilled)
  }
}

// The same goes for the number of copies of each row.
pub proof fn a_sieve_keeps_every_copy(sieve: Sieve) {
  claim keeps_the_answer(sieve.offered, sieve.settled, sieve.spilled)

  prove every row: Choice {
    count_in_answer(row, sieve.offered)
      == sieve.settled.count_of(row) + count_in_answer(row, sieve.spilled)
  } by {
    a_pass_keeps_the_answer(sieve, row)
  }
}
