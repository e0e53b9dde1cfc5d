// Works out a formula. Its steps are in postfix order, so however long it is, nothing recurses.
import ./arithmetic { Places }
import ./great_circle { Position }
import ./number { Ordinal }

// Each step takes its inputs off a stack, and puts its result there.
pub type Step = operand(Size) | negate | abs | round(Places) | binary(Operator) | distance

pub type Operator = add | subtract | multiply | divide | least | greatest

// Returns none if any operand, or the result of any step, is unknown.
pub fn evaluate(steps: [Step], operands: [Ordinal?]) -> Ordinal? {
  claim every step in steps {
    if step is :operand(index) and index < operands.size and operands[index] is none {
      result is none
    }
  }

  var stack = List<Ordinal>()
  for step in steps {
    value = try match step {
      :operand(index) => operands[index]
      :negate => -pop(edit stack)
      :abs => pop(edit stack).abs()
      :round(places) => arithmetic.round(pop(edit stack), places)
      :binary(operator) => {
        second = pop(edit stack)
        operator.apply(pop(edit stack), second)
      }
      :distance => {
        to = pop_position(edit stack)
        great_circle.distance(pop_position(edit stack), to)
      }
    }

    stack.push(value)
  }

  pop(edit stack)
}

fn Operator.apply(self, first: Ordinal, second: Ordinal) -> Ordinal? {
  match self {
    :add => arithmetic.add(first, second)
    :subtract => arithmetic.add(first, -second)
    :multiply => arithmetic.multiply(first, second)
    :divide => arithmetic.divide(first, second)
    :least => min(first, second)
    :greatest => max(first, second)
  }
}

fn pop(edit stack: List<Ordinal>) -> Ordinal {
  stack.pop() else panic("a step comes after its inputs")
}

fn pop_position(edit stack: List<Ordinal>) -> Position {
  longitude = pop(edit stack)
  Position { latitude: pop(edit stack), longitude }
}
