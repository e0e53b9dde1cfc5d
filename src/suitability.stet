// What it means for a choice to meet a hard condition, and what it costs on a measure. Only claims
// use this, and it shares nothing with the code that works those out but `number.ordinal`.
import ./choice { Choice }
import ./condition { Condition, Term }
import ./field { Field, Side }
import ./measure { Measure }
import ./number
import ./plan { Plan }
import ./query { Comparison }

// A pair of rows can be in the answer to a join just when this is true.
pub spec fn is_candidate(pair: Choice, plan: Plan, with_maybes: Bool) -> Bool {
  is_joined(pair, plan) and is_let_in(pair, plan.conditions, with_maybes)
}

pub spec fn is_joined(pair: Choice, plan: Plan) -> Bool {
  every key in plan.keys { is_same_value(pair, key.0, pair, key.1) }
}

pub spec fn meets_all(row: Choice, conditions: [Condition]) -> Bool {
  every condition in conditions { meets(row, condition) }
}

// Without maybes, this is `meets_all`.
pub spec fn is_let_in(row: Choice, conditions: [Condition], with_maybes: Bool) -> Bool {
  every condition in conditions { gets_past(row, condition, with_maybes) }
}

pub spec fn gets_past(row: Choice, condition: Condition, with_maybes: Bool) -> Bool {
  meets(row, condition) or (with_maybes and not has_both_sides(row, condition))
}

pub spec fn has_both_sides(row: Choice, condition: Condition) -> Bool {
  if condition.first is :number(_) | :field(Field { kind: :number, .. }) {
    number_in(row, condition.first) is not none and number_in(row, condition.second) is not none
  } else {
    text_in(row, condition.first) is not none and text_in(row, condition.second) is not none
  }
}

// Both sides have to be known, so a blank cell fails even `!=`.
pub spec fn meets(row: Choice, condition: Condition) -> Bool {
  if condition.first is :number(_) | :field(Field { kind: :number, .. }) {
    number_in(row, condition.first) is some(a)
      and number_in(row, condition.second) is some(b)
      and allows(condition.comparison, a < b, a == b)
  } else {
    text_in(row, condition.first) is some(a)
      and text_in(row, condition.second) is some(b)
      and allows(condition.comparison, a < b, a == b)
  }
}

spec fn allows(comparison: Comparison, is_less: Bool, is_equal: Bool) -> Bool {
  if is_equal {
    comparison is :equal | :at_most | :at_least
  } else if is_less {
    comparison is :unequal | :at_most | :less
  } else {
    comparison is :unequal | :at_least | :greater
  }
}

// Both cells are known, and hold the same number or the same text.
pub spec fn is_same_value(a: Choice, a_field: Field, b: Choice, b_field: Field) -> Bool {
  match a_field.kind {
    :number =>
      number_in(a, :field(a_field)) is some(value) and number_in(b, :field(b_field)) == value
    :text => filled_cell(a, a_field) is some(value) and filled_cell(b, b_field) == value
  }
}

// The cells hold the same value, or both are blank.
pub spec fn is_alike(a: Choice, a_field: Field, b: Choice, b_field: Field) -> Bool {
  match a_field.kind {
    :number => number_in(a, :field(a_field)) == number_in(b, :field(b_field))
    :text => filled_cell(a, a_field) == filled_cell(b, b_field)
  }
}

pub spec fn cost_in(row: Choice, measure: Measure) -> Int {
  match number_in(row, :field(measure.field)) {
    some(value) => if measure.goal is :min { value } else { -value }
    none => Int.max_value()
  }
}

pub spec fn number_in(row: Choice, term: Term) -> Int? {
  match term {
    :field(field) => try number.ordinal(try filled_cell(row, field))
    :number(ordinal) => try ordinal
    :text(_) => none
  }
}

pub spec fn text_in(row: Choice, term: Term) -> Text? {
  match term {
    :field(field) => filled_cell(row, field)
    :number(_) => none
    :text(text) => text
  }
}

pub spec fn filled_cell(row: Choice, field: Field) -> Text? {
  cell = try cells_on(row, field.side).get(field.position)
  if cell.size == 0 { none } else { cell }
}

pub spec fn cells_on(row: Choice, side: Side) -> [Text] {
  if side is :left { row.cells.0 } else { row.cells.1 }
}

pub spec fn mentions(condition: Condition, field: Field) -> Bool {
  condition.first == :field(field) or condition.second == :field(field)
}

pub spec fn mentions_side(condition: Condition, side: Side) -> Bool {
  (condition.first is :field(first) and (first.side == side or first.side is :both))
    or (condition.second is :field(second) and (second.side == side or second.side is :both))
}
