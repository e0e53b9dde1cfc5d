// Drops rows before a join that can't be part of any unbeaten pair.
//
// A row may only be dropped for a better one that can take its place in every pair. That takes the
// same join key, and the same values in any column that a condition compares with the other table.
import ./choice { Capacity, Choice }
import ./dominance { beats, dominates }
import ./join { Half, combine }

// It's safe for rows in any order, and drops the most if they're sorted. Rows that it has no room
// for are kept, since the passes after the join will judge them anyway.
pub type Pruner {
  capacity: Capacity,
  key: List<u8> = [],
  compared: List<u8> = [],
  rivals: List<List<Int>> = [],
  pub readonly kept: ProofOnly<List<Half>> = proof_only([]),
}
  claim @rivals.size <= @capacity
  claim every costs in @rivals {
    any half in @kept {
      half.key == @key and half.compared == @compared and half.row.costs == costs
    }
  }

pub fn Pruner.new(capacity: Capacity) -> Pruner { Pruner { capacity } }

pub fn Pruner.keeps(edit self, half: Half) -> Bool {
  claim @kept == if result { old @kept + [half] } else { old @kept }
  claim result or any rival in @kept {
    rival.key == half.key
      and rival.compared == half.compared
      and dominates(rival.row.costs, half.row.costs)
  }

  if half.key != @key or half.compared != @compared {
    @rivals.clear()
    (@key, @compared) = (half.key, half.compared)
  }

  if @rivals.any(costs => beats(costs, half.row.costs)) { return false }

  @kept = proof_only(@kept + [half])
  if @rivals.size < @capacity and @rivals.last() != half.row.costs { @rivals.push(half.row.costs) }
  true
}

// Whatever partner a dropped row would have had, its rival makes a better pair with that partner.
pub proof fn a_rival_makes_a_better_pair(rival: Choice, dropped: Choice, partner: Choice) {
  require dominates(rival.costs, dropped.costs)

  claim dominates(combine(rival, partner).costs, combine(dropped, partner).costs)
  claim dominates(combine(partner, rival).costs, combine(partner, dropped).costs)
}
