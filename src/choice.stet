// A row that could be in the answer: a row of one table, or a joined pair of rows.
import bytes { Bytes }
import ./dominance { dominates, has_better_costs, is_no_worse }

// A choice has a row from the query's left table, its right table or both. Each pair below has 0 or
// [] for a table that it has no row from. Choices sort by their costs.
//
// A row's stored cells are followed by those that the query works out from it. `Side.keeper` says
// which row has those that are worked out from both.
pub data Choice {
  costs: List<Int>,        // The left table's measures, then the right's, and then the pair's.
  is_maybe: Bool = false,  // It fails a condition, but only for want of a value.
  origin: (Int, Int),      // Each row's number in its table, from 1.
  cells: (List<Text>, List<Text>),
}

pub Choice is Ordered
pub Choice is Bytes

// A number of rows to hold in memory.
pub type Capacity = Int where it >= 1

// A maybe can turn out to be unsuitable, so it only ever knocks out other maybes. This can't be one
// more cost, since a maybe is kept when it ties with a suitable choice.
pub spec fn knocks_out(winner: Choice, loser: Choice) -> Bool {
  dominates(winner.costs, loser.costs) and (loser.is_maybe or not winner.is_maybe)
}

pub inline fn Choice.beats(self, other: Choice) -> Bool {
  claim result == knocks_out(self, other)

  has_better_costs(@costs, other.costs) and may_beat(@is_maybe, other.is_maybe)
}

// A maybe only beats maybes.
inline fn may_beat(is_winner_maybe: Bool, is_loser_maybe: Bool) -> Bool {
  is_loser_maybe or not is_winner_maybe
}

// All that has to be remembered of a choice to compare others with it.
pub data Standing { costs: List<Int>, is_maybe: Bool }

pub fn Choice.standing(self) -> Standing { Standing { costs: @costs, is_maybe: @is_maybe } }

pub fn Standing.is_of(self, row: Choice) -> Bool {
  @costs == row.costs and @is_maybe == row.is_maybe
}

// Only its standing decides what a choice beats, so this can stand for any choice that has it.
pub spec fn Standing.as_choice(self) -> Choice {
  Choice { costs: @costs, is_maybe: @is_maybe, origin: (0, 0), cells: ([], []) }
}

pub inline fn Standing.beats(self, row: Choice) -> Bool {
  claim result == knocks_out(@as_choice(), row)

  has_better_costs(@costs, row.costs) and may_beat(@is_maybe, row.is_maybe)
}

pub inline fn Standing.loses_to(self, row: Choice) -> Bool {
  claim result == knocks_out(row, @as_choice())

  has_better_costs(row.costs, @costs) and may_beat(row.is_maybe, @is_maybe)
}

pub spec fn is_unbeaten(row: Choice, rows: [Choice]) -> Bool {
  every other in rows { not knocks_out(other, row) }
}

// Asking for maybes neither hides a suitable choice nor adds one, and a maybe is listed just when
// nothing at all is better.
pub proof fn maybes_only_add_to_the_answer(row: Choice, rows: [Choice]) {
  claim if not row.is_maybe {
    is_unbeaten(row, rows) == every other in rows.filter(each => not each.is_maybe) {
      not dominates(other.costs, row.costs)
    }
  }

  claim if row.is_maybe {
    is_unbeaten(row, rows) == every other in rows { not dominates(other.costs, row.costs) }
  }
}

// One of the rows is as good as this one in every way, and so knocks out whatever this one does.
pub spec fn is_covered(row: Choice, rows: [Choice]) -> Bool {
  any other in rows {
    is_no_worse(other.costs, row.costs) and (row.is_maybe or not other.is_maybe)
  }
}

// How many times this row is in the answer for these rows. Every copy of an unbeaten row is.
pub spec fn count_in_answer(row: Choice, rows: [Choice]) -> Int {
  if is_unbeaten(row, rows) { rows.count_of(row) } else { 0 }
}

// The answer for the rows that a pass is given is what it settles, plus the answer for what's left.
pub spec fn keeps_the_answer(given: [Choice], settled: [Choice], left: [Choice]) -> Bool {
  every row: Choice {
    count_in_answer(row, given) == settled.count_of(row) + count_in_answer(row, left)
  }
}
