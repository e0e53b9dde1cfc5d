// The formulas of a query's `let`, as they're written.
part of query

// The steps refer to the operands by their positions.
pub data Formula { operands: List<Operand> = [], steps: List<Step> = [] }

const max_nesting = 100

table Function | takes: Str {
  least        | "two or more values"
  greatest     | "two or more values"
  abs          | "one value"
  round        | "a value, and its places as a whole number from 0 to 17"
  distance     | "four values: lat1, lon1, lat2, lon2"
}

fn read_formula(edit scanner: Scanner) -> Formula {
  var formula = Formula {}
  read_sum(edit scanner, edit formula) catch TooDeep(_) {
    fail scanner.error("a formula can't be nested more than {max_nesting} deep")
  }

  formula
}

fn read_sum(edit scanner: Scanner, edit formula: Formula) {
  max_depth max_nesting + 1

  read_product(edit scanner, edit formula)
  while eat_operator(edit scanner, [("+", :add), ("-", :subtract)]) is some(operator) {
    read_product(edit scanner, edit formula)
    formula.steps.push(:binary(operator))
  }
}

fn read_product(edit scanner: Scanner, edit formula: Formula) {
  read_signed(edit scanner, edit formula)
  while eat_operator(edit scanner, [("*", :multiply), ("/", :divide)]) is some(operator) {
    read_signed(edit scanner, edit formula)
    formula.steps.push(:binary(operator))
  }
}

fn eat_operator(edit scanner: Scanner, symbols: [(Str, Operator)]) -> Operator? {
  for (symbol, operator) in symbols {
    if scanner.eat_token(symbol) { return operator }
  }

  none
}

fn read_signed(edit scanner: Scanner, edit formula: Formula) {
  var is_negated = false
  while scanner.eat_token("-") { is_negated = not is_negated }
  read_value(edit scanner, edit formula)
  if is_negated { formula.steps.push(:negate) }
}

fn read_value(edit scanner: Scanner, edit formula: Formula) {
  if scanner.eat_token("(") {
    read_sum(edit scanner, edit formula)
    return scanner.expect_token(")")
  }

  _ = scanner.skip_to_token()
  start = scanner.offset()
  operand: Operand = match scanner.peek() {
    some('\'') => :text(read_quoted(edit scanner))
    some('0'..='9' | '+' | '.') => :number(eat_number(edit scanner))
    some(first) if schema.is_name_char(first) => :column(read_name(edit scanner))
    else => fail scanner.error("expected a number, a name or (")
  }

  if operand is :column(name) and scanner.eat_token("(") {
    function = Function.from_name(name.text().lower_ascii())
      else fail scanner.error_at(start, "there's no function called {name.text()}")
    if not read_arguments(edit scanner, edit formula, function) {
      fail scanner.error_at(start, "{function.name} takes {function.takes}")
    }

    return scanner.expect_token(")")
  }

  formula.steps.push(:operand(formula.operands.size))
  formula.operands.push(operand)
}

// Returns false if they aren't what the function takes.
fn read_arguments(edit scanner: Scanner, edit formula: Formula, function: Function) -> Bool {
  if scanner.skip_to_token() == ')' { return false }
  read_sum(edit scanner, edit formula)
  match function {
    :least | :greatest => {
      others = read_other_values(edit scanner, edit formula)
      if others == 0 { return false }
      formula.steps.grow_by(others, :binary(if function is :least { :least } else { :greatest }))
    }
    :abs => {
      if read_other_values(edit scanner, edit formula) != 0 { return false }
      formula.steps.push(:abs)
    }
    :round => formula.steps.push(:round(eat_places(edit scanner) else return false))
    :distance => {
      if read_other_values(edit scanner, edit formula) != 3 { return false }
      formula.steps.push(:distance)
    }
  }

  true
}

// Returns how many there were.
fn read_other_values(edit scanner: Scanner, edit formula: Formula) -> Size {
  var count = 0
  while scanner.eat_token(",") {
    read_sum(edit scanner, edit formula)
    count += 1
  }

  count
}

const digits = ascii_set("0123456789")
const digits_and_point = ascii_set("0123456789.")

// The places have to be the whole of the last argument.
fn eat_places(edit scanner: Scanner) -> Places? {
  if not scanner.eat_token(",") { return none }
  places = try scanner.eat_word(digits).to_int()
  if scanner.skip_to_token() == ')' { Places.of(places) } else { none }
}

// Unlike in a condition, a later sign ends the number, unless it's the exponent's.
fn eat_number(edit scanner: Scanner) -> Text {
  start = scanner.offset()
  _ = scanner.eat("+")
  scanner.skip_while(digits_and_point)
  if scanner.eat("e") or scanner.eat("E") {
    _ = scanner.eat("+") or scanner.eat("-")
    scanner.skip_while(digits_and_point)
  }

  scanner.text_since(start)
}
