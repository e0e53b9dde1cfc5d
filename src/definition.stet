// The names that a query defines by `let`.
//
// Each value is added to its choice as a cell, in the form that's printed. From then on nothing can
// tell it from a cell that was loaded, so a choice is judged on just what the user sees.
import ./choice { Choice }
import ./formula { Step }
import ./number { Ordinal }
import ./plan { Field, Side, Term }

pub type Definition { pub readonly field: Field, value: Value }

type Value = constant(Ordinal?) | formula(operands: List<Term>, steps: List<Step>)

pub fn Definition.new(field: Field, operands: [Term], steps: [Step]) -> Definition {
  var constants = List<Ordinal?>()
  for operand in operands {
    :number(constant) = operand else return Definition { field, value: :formula(operands, steps) }
    constants.push(constant)
  }

  Definition { field, value: :constant(formula.evaluate(steps, constants)) }
}

// Says which table a formula reads. A constant is put with the left one, which every query has.
pub fn side_of(operands: [Term]) -> Side {
  sides = operands.filter_map(term => if term is :field(field) { field.side } else { none })
  first = sides.first() else return :left
  if sides.all(side => side == first) { first } else { :both }
}

// What the name stands for in a condition or a later formula. A constant reads no table, so using
// one never gets in the way of pruning.
pub fn Definition.term(self) -> Term {
  if @value is :constant(constant) { :number(constant) } else { :field(@field) }
}

// Fills in the cells that are worked out from this side.
pub inline fn work_out(definitions: [Definition], side: Side, edit row: Choice) {
  for definition in definitions {
    if definition.field.side == side { put(definition.field, definition.cell(row), edit row) }
  }
}

// Any gap that this leaves is for cells that have to wait for the join.
fn put(field: Field, take cell: Text, edit row: Choice) {
  edit cells = if field.side is :left { row.cells.0 } else { row.cells.1 }
  cells.grow_to(field.position + 1, "")
  cells[field.position] = cell
}

fn Definition.cell(self, row: Choice) -> Text {
  value = match @value {
    :constant(constant) => constant
    :formula(operands, steps) =>
      formula.evaluate(steps, operands.map(term => term.known_ordinal(row)))
  }

  if value is some(known) { number.text(known) } else { "" }
}
