// A query whose names have been looked up and whose types have been checked.
import ./choice { Choice }
import ./number
import ./query { Comparison, Goal, Name, Query }
import ./schema { Kind, Refused }
import ./store { Table }
import ./suitability { cost_in, meets, mentions, mentions_side }

pub type Side = left | right

pub fn Side.other(self) -> Side {
  if self is :left { :right } else { :left }
}

pub data Field { side: Side, position: Int, kind: Kind, label: Text }
pub data Measure { field: Field, goal: Goal }

pub data Condition { first: Term, comparison: Comparison, second: Term, written: Text }
  where first.kind() == second.kind()

pub type Term = field(Field) | number(Int) | text(Text)

pub data Plan {
  tables: List<Table>,  // The left table, and then the right one if there's a join.
  selected: List<Field>,
  keys: List<(Field, Field)>,  // Each pair is a left field and the right one that it has to equal.
  conditions: List<Condition>,
  measures: List<Measure>,
}
  where every pair in keys {
    pair.0.side is :left and pair.1.side is :right and pair.0.kind == pair.1.kind
  }

// `tables` are the ones that the query names, in its order.
pub fn make(asked: Query, tables: [Table]) -> Plan {
  if tables.size == 2 and tables[0].name == tables[1].name {
    fail Refused { message: "a table can't be joined to itself" }
  }

  Plan {
    tables,
    selected: if asked.selected is some(names) {
      names.map(name => find_field(tables, name))
    } else {
      all_fields(tables)
    },
    keys: if asked.join is some(join) { join.keys.map(pair => bind_key(tables, pair)) } else { [] },
    conditions: asked.conditions.map(condition => bind_condition(tables, condition)),
    measures: asked.measures.map(measure => bind_measure(tables, measure)),
  }
}

// A field's label has its table's name only if both tables have such a column.
fn all_fields(tables: [Table]) -> List<Field> {
  var fields = List<Field>()
  for index, owner in tables {
    for position, column in owner.columns {
      is_shared = tables.count(each => each.columns.any(other => other.name == column.name)) > 1
      label = if is_shared { "{owner.name}.{column.name}" } else { column.name }
      fields.push(Field { side: Side.all[index], position, kind: column.kind, label })
    }
  }

  fields
}

fn find_field(tables: [Table], name: Name) -> Field {
  matches = all_fields(tables).filter(field => {
    owner = tables[Int(field.side)]
    is_in_table = name.table_name is none or name.table_name == owner.name
    is_in_table and owner.columns[field.position].name == name.column
  })

  match matches {
    [field] => field
    [] => fail Refused { message: "there's no column called {name.text()}" }
    else => fail Refused {
      message: "say which you mean: {matches.map(each => each.label).join(" or ")}",
    }
  }
}

fn bind_key(tables: [Table], names: (Name, Name)) -> (Field, Field) {
  (first, second) = (find_field(tables, names.0), find_field(tables, names.1))
  written = "{names.0.text()} = {names.1.text()}"
  if first.side == second.side {
    fail Refused { message: "{written} needs a column from each table" }
  }

  if first.kind != second.kind { fail mixed_kinds(written) }
  if first.side is :left { (first, second) } else { (second, first) }
}

fn bind_measure(tables: [Table], measure: query.Measure) -> Measure {
  field = find_field(tables, measure.name)
  if field.kind is :text {
    fail Refused { message: "{field.label} is text, so it can't be a measure" }
  }

  Measure { field, goal: measure.goal }
}

pub fn bind_condition(tables: [Table], condition: query.Condition) -> Condition {
  (first, second) = (bind_term(tables, condition.first), bind_term(tables, condition.second))
  if first.kind() != second.kind() { fail mixed_kinds(condition.written) }
  Condition { first, comparison: condition.comparison, second, written: condition.written }
}

fn bind_term(tables: [Table], operand: query.Operand) -> Term {
  match operand {
    :column(name) => :field(find_field(tables, name))
    :text(text) => :text(text)
    :number(text) => :number(number.ordinal(text)
      else fail Refused { message: "{text} isn't {number.description}" })
  }
}

fn mixed_kinds(written: Str) -> Refused {
  Refused { message: "{written} compares text with a number" }
}

pub fn Term.kind(self) -> Kind {
  match self {
    :field(field) => field.kind
    :number(_) => :number
    :text(_) => :text
  }
}

pub fn Field.cell(self, row: Choice) -> Str {
  from row

  if @side is :left { row.cells.0[@position] } else { row.cells.1[@position] }
}

// Returns none if the cell is blank.
pub fn Field.ordinal(self, row: Choice) -> number.Ordinal? {
  cell = @cell(row)
  if cell.is_empty() { return none }
  number.ordinal(cell) else panic("numbers are checked when they're loaded")
}

pub fn Measure.cost(self, row: Choice) -> Int {
  claim result == cost_in(row, self)

  cost_of(@field.ordinal(row), @goal)
}

fn cost_of(value: number.Ordinal?, goal: Goal) -> Int {
  known = value else return Int.max_value()
  if goal is :min { known } else { -known }
}

// Whichever way a measure points, its better value costs less, and an unknown one costs most.
pub proof fn better_costs_less(low: number.Ordinal, high: number.Ordinal, goal: Goal) {
  claim (cost_of(low, :min) < cost_of(high, :min)) == (low < high)
  claim (cost_of(high, :max) < cost_of(low, :max)) == (low < high)
  claim cost_of(low, goal) < cost_of(none, goal)
}

pub fn Condition.fields_on(self, side: Side) -> List<Field> {
  claim every field: Field {
    result.has(field) == (field.side == side and mentions(self, field))
  }

  [@first, @second].filter_map(term => if term is :field(field) and field.side == side {
    field
  } else {
    none
  })
}

pub fn Condition.reads(self, side: Side) -> Bool {
  claim result == mentions_side(self, side)

  not @fields_on(side).is_empty()
}

// A blank cell fails every condition.
pub fn Condition.holds(self, row: Choice) -> Bool {
  claim result == meets(row, self)

  if @first.kind() is :number {
    compare(
      @first.known_ordinal(row) else return false,
      @comparison,
      @second.known_ordinal(row) else return false,
    )
  } else {
    compare(
      @first.known_text(row) else return false,
      @comparison,
      @second.known_text(row) else return false,
    )
  }
}

fn Term.known_ordinal(self, row: Choice) -> Int? {
  match self {
    :field(field) => try field.ordinal(row)
    :number(ordinal) => ordinal
    :text(_) => panic("both sides of a condition are of one kind")
  }
}

fn Term.known_text(self, row: Choice) -> Str? {
  match self {
    :field(field) => if field.cell(row).is_empty() { none } else { field.cell(row) }
    :text(text) => text
    :number(_) => panic("both sides of a condition are of one kind")
  }
}

fn compare<T: Ordered + Equal>(first: T, comparison: Comparison, second: T) -> Bool {
  match comparison {
    :equal => first == second
    :unequal => first != second
    :at_most => first <= second
    :at_least => first >= second
    :less => first < second
    :greater => first > second
  }
}
