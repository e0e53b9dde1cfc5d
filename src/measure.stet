// What a row costs on one of a query's measures.
import ./choice { Choice }
import ./field { Field }
import ./number { Ordinal }
import ./query { Goal }
import ./suitability { cost_in }

pub data Measure { field: Field, goal: Goal }

pub fn Measure.cost(self, row: Choice) -> Int {
  claim result == cost_in(row, self)

  cost_of(@field.ordinal(row), @goal)
}

fn cost_of(value: Ordinal?, goal: Goal) -> Int {
  known = value else return Int.max_value()
  if goal is :min { known } else { -known }
}

// Whichever way a measure points, its better value costs less, and an unknown one costs most.
pub proof fn better_costs_less(low: Ordinal, high: Ordinal, goal: Goal) {
  claim (cost_of(low, :min) < cost_of(high, :min)) == (low < high)
  claim (cost_of(high, :max) < cost_of(low, :max)) == (low < high)
  claim cost_of(low, goal) < cost_of(none, goal)
}
