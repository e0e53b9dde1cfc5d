// The names that a query defines by `let`.
//
// Each value is added to its choice as a cell, in the form that's printed. From then on nothing can
// tell it from a cell that was loaded, so a choice is judged on just what the user sees.
import ./choice { Choice }
import ./condition { Term }
import ./field { Field, Side, cells_for }
import ./formula { Step }
import ./number { Ordinal }
import ./suitability { filled_cell, number_in }

pub type Definition { pub readonly field: Field, value: Value }

type Value = constant(Ordinal?) | formula(operands: List<Term>, steps: List<Step>)

pub fn Definition.new(field: Field, operands: [Term], steps: [Step]) -> Definition {
  var constants = List<Ordinal?>()
  for operand in operands {
    :number(constant) = operand else return Definition { field, value: :formula(operands, steps) }
    constants.push(constant)
  }

  Definition { field, value: :constant(formula.evaluate(steps, constants)) }
}

// Says which table a formula reads. A constant is put with the left one, which every query has.
pub fn side_of(operands: [Term]) -> Side {
  sides = operands.filter_map(term => if term is :field(field) { field.side } else { none })
  first = sides.first() else return :left
  if sides.all(side => side == first) { first } else { :both }
}

// What the name stands for in a condition or a later formula. A constant reads no table, so using
// one never gets in the way of pruning.
pub fn Definition.term(self) -> Term {
  if @value is :constant(constant) { :number(constant) } else { :field(@field) }
}

// The formula reads this number or cell.
spec fn Definition.needs(self, term: Term) -> Bool {
  @value is :formula(operands, steps)
    and any step in steps { step is :operand(index) and operands.get(index) == term }
}

spec fn is_kept_with(a: Field, b: Field) -> Bool { (a.side is :left) == (b.side is :left) }

spec fn is_before(a: Field, b: Field) -> Bool { not is_kept_with(a, b) or a.position < b.position }

pub spec fn Definition.looks_back(self) -> Bool {
  :formula(operands, _) = @value else return true
  every term in operands {
    if term is :field(field) { is_before(field, @field) }
  }
}

// Each value has a cell of its own, after all those that it's worked out from.
pub spec fn are_in_order(definitions: [Definition]) -> Bool {
  every at, each in definitions {
    each.looks_back()
      and every earlier in 0..at { is_before(definitions[earlier].field, each.field) }
  }
}

// If the row has a value for this name, then it has all that went into it.
spec fn Definition.is_founded(self, row: Choice) -> Bool {
  filled_cell(row, @field) is none or every term: Term {
    if @needs(term) { number_in(row, term) is not none }
  }
}

pub spec fn hides_no_unknown(row: Choice, definitions: [Definition], side: Side) -> Bool {
  not are_in_order(definitions) or every each in definitions {
    if each.field.side == side { each.is_founded(row) }
  }
}

// Fills in the cells that are worked out from this side.
pub inline fn work_out(definitions: [Definition], side: Side, edit row: Choice) {
  // No other cell changes.
  claim every field: Field {
    filled_cell(row, field) == filled_cell(old row, field) or any each in definitions {
      each.field.side == side
        and is_kept_with(each.field, field)
        and each.field.position == field.position
    }
  }

  claim hides_no_unknown(row, definitions, side)

  for at, definition in definitions {
    invariant if are_in_order(definitions) {
      every each in definitions[..at] {
        if each.field.side == side { each.is_founded(row) }
      }
    }

    if definition.field.side == side { put(definition.field, definition.cell(row), edit row) }
  }
}

// Any gap that this leaves is for cells that have to wait for the join.
fn put(field: Field, take cell: Text, edit row: Choice) {
  claim every other: Field {
    if not is_kept_with(other, field) or other.position != field.position {
      filled_cell(row, other) == filled_cell(old row, other)
    }
  }

  claim (filled_cell(row, field) else "") == old cell

  edit cells = cells_for(edit row, field.side)
  cells.grow_to(field.position + 1, "")
  cells[field.position] = cell
}

fn Definition.cell(self, row: Choice) -> Text {
  claim result.is_empty() or every term: Term {
    if @needs(term) { number_in(row, term) is not none }
  }

  value = match @value {
    :constant(constant) => constant
    :formula(operands, steps) =>
      formula.evaluate(steps, operands.map(term => term.known_ordinal(row)))
  }

  if value is some(known) { number.text(known) } else { "" }
}
