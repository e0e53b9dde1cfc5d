// What a query asks of one table's rows before any join, and of a pair of rows after it.
part proofs/screen

import ./choice { Choice }
import ./condition { Condition, Fit, Term, fit_of }
import ./field { Field, Side, TableSide }
import ./join { Half }
import ./key
import ./measure { Measure }
import ./plan { Plan }
import ./suitability {
  cost_in, filled_cell, gets_past, is_alike, is_candidate, is_joined, is_let_in, is_same_value,
  mentions, mentions_side,
}

pub type Screen {
  pub readonly plan: ProofOnly<Plan>,
  pub readonly side: TableSide,
  conditions: List<Condition>,
  with_maybes: Bool,
  measures: List<Measure>,
  key_fields: List<Field>,
  compared_fields: List<Field>,
}
  claim every condition: Condition {
    @conditions.has(condition)
      == (@plan.conditions.has(condition) and not mentions_side(condition, other_side(@side)))
  }
  claim @with_maybes == @plan.with_maybes
  claim @measures == @plan.measures.filter(measure => measure.field.side == @side)
  claim @key_fields == @plan.keys.map(pair => if @side is :left { pair.0 } else { pair.1 })

  // These are all of this table's columns that any condition compares with the other table.
  claim every field: Field {
    @compared_fields.has(field) == (field.side == @side and is_compared(@plan, field))
  }

spec fn other_side(side: Side) -> Side {
  if side is :left { :right } else { :left }
}

spec fn crosses(condition: Condition) -> Bool {
  mentions_side(condition, :left) and mentions_side(condition, :right)
}

spec fn is_compared(plan: Plan, field: Field) -> Bool {
  any condition in plan.conditions { crosses(condition) and mentions(condition, field) }
}

// The row gets past every condition that can be tested without the other table.
pub spec fn is_let_in_alone(row: Choice, plan: Plan, side: Side, with_maybes: Bool) -> Bool {
  every condition in plan.conditions {
    mentions_side(condition, other_side(side)) or gets_past(row, condition, with_maybes)
  }
}

// The pair gets past every condition that compares one table with the other.
pub spec fn is_let_in_together(pair: Choice, plan: Plan, with_maybes: Bool) -> Bool {
  every condition in plan.conditions {
    not crosses(condition) or gets_past(pair, condition, with_maybes)
  }
}

// The row's cost on each of the query's measures that comes from this side.
pub spec fn costs_on(row: Choice, plan: Plan, side: Side) -> [Int] {
  plan.measures.filter(measure => measure.field.side == side).map(measure => cost_in(row, measure))
}

pub fn Screen.new(plan: Plan, side: TableSide) -> Screen {
  claim result.plan == plan and result.side == side

  Screen {
    plan: proof_only(plan),
    side,
    conditions: plan.conditions.filter(condition => not condition.reads(side.other())),
    with_maybes: plan.with_maybes,
    measures: plan.measures.filter(measure => measure.field.side == side),
    key_fields: plan.keys.map(pair => if side is :left { pair.0 } else { pair.1 }),
    compared_fields: pair_conditions(plan).flat_map(condition => condition.fields_on(side)),
  }
}

// These can only be tested after the join.
fn pair_conditions(plan: Plan) -> List<Condition> {
  claim every condition: Condition {
    result.has(condition) == (plan.conditions.has(condition) and crosses(condition))
  }

  plan.conditions.filter(condition => condition.reads(:left) and condition.reads(:right))
}

// A formula of both tables can favor any row, however that does on its own table's measures.
pub spec fn is_prunable(plan: Plan) -> Bool {
  (every measure in plan.measures { measure.field.side is not :both })
    and every condition in plan.conditions { not mentions_side(condition, :both) }
}

pub fn can_prune(plan: Plan) -> Bool {
  claim result == is_prunable(plan)

  plan.measures.all(measure => measure.field.side is not :both)
    and plan.conditions.all(condition => condition.fields_on(:both).is_empty())
}

pub fn Screen.fit(self, row: Choice) -> Fit {
  claim (result is :suitable) == is_let_in_alone(row, @plan, @side, with_maybes: false)
  claim (result is not :ruled_out) == is_let_in_alone(row, @plan, @side, @plan.with_maybes)

  fit_of(row, @conditions, @with_maybes)
}

pub fn Screen.costs(self, row: Choice) -> List<Int> {
  claim result == costs_on(row, @plan, @side)

  @measures.map(measure => measure.cost(row))
}

// Returns none if a blank keeps the row out of every pair that's let in.
pub fn Screen.half(self, take row: Choice) -> Half? {
  claim (result is not none) == @has_values(old row)
  claim if result is some(half) { half.row == old row and @describes(half) }

  if key.has_blank(@key_fields, row) { return none }
  if not @with_maybes and key.has_blank(@compared_fields, row) { return none }
  Half { key: key.encode(@key_fields, row), compared: key.encode(@compared_fields, row), row }
}

pub spec fn Screen.has_values(self, row: Choice) -> Bool {
  key.has_values(row, @key_fields) and (@with_maybes or key.has_values(row, @compared_fields))
}

pub spec fn Screen.describes(self, half: Half) -> Bool {
  @has_values(half.row)
    and half.key == key.encoding(@key_fields, half.row)
    and half.compared == key.encoding(@compared_fields, half.row)
}

pub type PairScreen {
  pub readonly plan: ProofOnly<Plan>,
  conditions: List<Condition>,
  with_maybes: Bool,
  measures: List<Measure>,
}
  claim every condition: Condition {
    @conditions.has(condition) == (@plan.conditions.has(condition) and crosses(condition))
  }
  claim @with_maybes == @plan.with_maybes
  claim @measures == @plan.measures.filter(measure => measure.field.side == :both)

pub fn PairScreen.new(plan: Plan) -> PairScreen {
  claim result.plan == plan

  PairScreen {
    plan: proof_only(plan),
    conditions: pair_conditions(plan),
    with_maybes: plan.with_maybes,
    measures: plan.measures.filter(measure => measure.field.side == :both),
  }
}

// Returns false if the pair is ruled out. Otherwise it adds what neither half could tell alone.
pub fn PairScreen.admit(self, edit pair: Choice) -> Bool {
  claim pair.cells == old pair.cells and pair.origin == old pair.origin
  claim result == is_let_in_together(pair, @plan, @plan.with_maybes)
  claim if result { pair.costs == old pair.costs + costs_on(pair, @plan, :both) }
  claim if result {
    pair.is_maybe == (old pair.is_maybe or not is_let_in_together(pair, @plan, with_maybes: false))
  }

  fit = fit_of(pair, @conditions, @with_maybes)
  if fit is :ruled_out { return false }
  if fit is :maybe { pair.is_maybe = true }
  pair.costs += @measures.map(measure => measure.cost(pair))
  true
}
