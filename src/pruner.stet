// Drops rows before a join that can't be part of any unbeaten pair.
//
// A row may only be dropped for a better one that can take its place in every pair. That takes the
// same join key, and the same values in any column that a condition compares with the other table.
// A maybe can only take the place of another maybe.
import ./choice { Capacity, Choice, Standing, knocks_out }
import ./join { Half, combine }

// It's safe for rows in any order, and drops the most if they're sorted. Rows that it has no room
// for are kept, since the passes after the join will judge them anyway.
pub type Pruner {
  capacity: Capacity,
  key: List<u8> = [],
  compared: List<u8> = [],
  rivals: List<Standing> = [],
  pub readonly kept: ProofOnly<List<Half>> = proof_only([]),
}
  claim @rivals.size <= @capacity
  claim every standing in @rivals {
    any half in @kept {
      half.key == @key and half.compared == @compared and standing.is_of(half.row)
    }
  }

pub fn Pruner.new(capacity: Capacity) -> Pruner { Pruner { capacity } }

pub fn Pruner.keeps(edit self, half: Half) -> Bool {
  claim @kept == if result { old @kept + [half] } else { old @kept }
  claim result or any rival in @kept {
    rival.key == half.key and rival.compared == half.compared and knocks_out(rival.row, half.row)
  }

  if half.key != @key or half.compared != @compared {
    @rivals.clear()
    (@key, @compared) = (half.key, half.compared)
  }

  if @rivals.any(rival => rival.beats(half.row)) { return false }

  @kept = proof_only(@kept + [half])
  is_tie = @rivals.last() is some(last) and last.is_of(half.row)
  if @rivals.size < @capacity and not is_tie { @rivals.push(half.row.standing()) }
  true
}

// Whatever partner a dropped row would have had, its rival makes a better pair with that partner.
pub proof fn a_rival_makes_a_better_pair(rival: Choice, dropped: Choice, partner: Choice) {
  require knocks_out(rival, dropped)

  claim knocks_out(combine(rival, partner), combine(dropped, partner))
  claim knocks_out(combine(partner, rival), combine(partner, dropped))
}
