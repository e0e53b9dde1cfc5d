// A query whose names have been looked up and whose types have been checked.
import ./condition { Condition, Term }
import ./definition { Definition, are_in_order }
import ./field { Field, Side, TableSide }
import ./measure { Measure }
import ./query { Name, Query }
import ./schema { Refused }
import ./store { Table }
import ./number

pub data Plan {
  tables: List<Table>,  // The left table, and then the right one if there's a join.
  definitions: List<Definition>,
  selected: List<Field>,
  keys: List<(Field, Field)>,  // Each pair is a left field and the right one that it has to equal.
  conditions: List<Condition>,
  measures: List<Measure>,
  with_maybes: Bool,
}
  where every pair in keys {
    pair.0.side is :left and pair.1.side is :right and pair.0.kind == pair.1.kind
  }

pub fn Plan.is_join(self) -> Bool { @tables.size == 2 }

// What a name can refer to.
data Scope { tables: [Table], definitions: [Definition] }

// `tables` are the ones that the query names, in its order.
pub fn make(asked: Query, tables: [Table]) -> Plan {
  claim if succeeds { are_in_order(result.definitions) }

  if tables.size == 2 and tables[0].name == tables[1].name {
    fail Refused { message: "a table can't be joined to itself" }
  }

  check_new_names(asked, tables)
  definitions = bind_definitions(tables, asked.definitions)
  scope = Scope { tables, definitions }
  Plan {
    tables,
    definitions,
    selected: if asked.selected is some(names) {
      names.map(name => scope.find_field(name))
    } else {
      all_fields(tables) + definitions.map(each => each.field)
    },
    keys: if asked.join is some(join) { join.keys.map(pair => bind_key(tables, pair)) } else { [] },
    conditions: asked.conditions.map(condition => bind_condition(scope, condition)),
    measures: asked.measures.map(measure => bind_measure(scope, measure)),
    with_maybes: asked.with_maybes,
  }
}

// A field's label has its table's name only if both tables have such a column.
fn all_fields(tables: [Table]) -> List<Field> {
  claim every field in result { field.position < width(tables, [], field.side) }

  var fields = List<Field>()
  for index, owner in tables {
    side: TableSide = Side.all[index]
    for position, column in owner.columns {
      is_shared = tables.count(each => each.columns.any(other => other.name == column.name)) > 1
      label = if is_shared { "{owner.name}.{column.name}" } else { column.name }
      fields.push(Field { side, position, kind: column.kind, label })
    }
  }

  fields
}

fn Scope.find_definition(self, name: Name) -> read Definition? {
  @definitions.first_where(each => name.is_just(each.field.label))
}

fn Scope.find_field(self, name: Name) -> Field {
  if @find_definition(name) is some(found) { found.field } else { find_column(@tables, name) }
}

fn find_column(tables: [Table], name: Name) -> Field {
  matches = all_fields(tables).filter(field => {
    owner = tables[Int(field.side)]
    is_in_table = name.table_name is none or name.table_name == owner.name
    is_in_table and owner.columns[field.position].name == name.column
  })

  match matches {
    [field] => field
    [] => fail Refused { message: "there's no column called {name.text()}" }
    else => fail Refused {
      message: "say which you mean: {matches.map(each => each.label).join(" or ")}",
    }
  }
}

fn check_new_names(asked: Query, tables: [Table]) {
  for at, written in asked.definitions {
    name = written.name
    schema.check_name(name)
    if tables.first_where(each => each.columns.any(column => column.name == name)) is some(owner) {
      fail Refused { message: "{name} is already a column of {owner.name}" }
    }

    if asked.definitions[..at].any(earlier => earlier.name == name) {
      fail Refused { message: "{name} is already defined" }
    }

    if asked.join is some(join) and join.keys.any(((a, b)) => a.is_just(name) or b.is_just(name)) {
      fail Refused { message: "{name} is defined by let, so it can't be used in on" }
    }
  }
}

fn bind_definitions(tables: [Table], asked: [query.Definition]) -> List<Definition> {
  claim if succeeds { are_in_order(result) }

  var definitions = List<Definition>()
  for at, written in asked {
    // Each name takes the next free cell of its row, so it comes after any that it can read.
    invariant are_in_order(definitions) and have_cells(tables, definitions)

    refuse_early_use(written, asked[at..])
    bound = bind_definition(Scope { tables, definitions }, written)
    definitions.push(bound)
  }

  definitions
}

// How many cells there are in the row that keeps this side's values.
spec fn width(tables: [Table], definitions: [Definition], side: Side) -> Int {
  (tables.get(Int(side.keeper()))?.columns.size else 0)
    + definitions.count(each => each.field.side.keeper() == side.keeper())
}

spec fn have_cells(tables: [Table], definitions: [Definition]) -> Bool {
  every each in definitions {
    each.field.position < width(tables, definitions, each.field.side)
  }
}

spec fn Scope.has_cell(self, field: Field) -> Bool {
  field.position < width(@tables, @definitions, field.side)
}

fn refuse_early_use(written: query.Definition, undefined: [query.Definition]) {
  for operand in written.formula.operands {
    if operand is :column(name) and undefined.any(each => name.is_just(each.name)) {
      fail Refused { message: "{name.text()} is used before it's defined" }
    }
  }
}

fn bind_definition(scope: Scope, written: query.Definition) -> Definition {
  proved require have_cells(scope.tables, scope.definitions)
  claim if succeeds {
    result.looks_back()
      and result.field.position == width(scope.tables, scope.definitions, result.field.side)
  }

  operands = written.formula.operands.map(operand => bind_number(scope, operand))
  side = definition.side_of(operands)
  position = scope.tables[Int(side.keeper())].columns.size
    + scope.definitions.count(earlier => earlier.field.side.keeper() == side.keeper())
  field = Field { side, position, kind: :number, label: written.name }
  Definition.new(field, operands, written.formula.steps)
}

fn bind_number(scope: Scope, operand: query.Operand) -> Term {
  proved require have_cells(scope.tables, scope.definitions)
  claim if succeeds and result is :field(field) { scope.has_cell(field) }

  term = bind_term(scope, operand)
  written = match term {
    :field(field) if field.kind is :text => field.label
    :text(text) => "'{text}'"
    else => return term
  }

  fail Refused { message: "{written} is text, so it can't be in a formula" }
}

fn bind_key(tables: [Table], names: (Name, Name)) -> (Field, Field) {
  (first, second) = (find_column(tables, names.0), find_column(tables, names.1))
  written = "{names.0.text()} = {names.1.text()}"
  if first.side == second.side {
    fail Refused { message: "{written} needs a column from each table" }
  }

  if first.kind != second.kind { fail mixed_kinds(written) }
  if first.side is :left { (first, second) } else { (second, first) }
}

fn bind_measure(scope: Scope, measure: query.Measure) -> Measure {
  field = scope.find_field(measure.name)
  if field.kind is :text {
    fail Refused { message: "{field.label} is text, so it can't be a measure" }
  }

  Measure { field, goal: measure.goal }
}

// Looks up other conditions than the query's own.
pub fn Plan.bind_conditions(self, conditions: [query.Condition]) -> List<Condition> {
  scope = Scope { tables: @tables, definitions: @definitions }
  conditions.map(condition => bind_condition(scope, condition))
}

fn bind_condition(scope: Scope, condition: query.Condition) -> Condition {
  (first, second) = (bind_term(scope, condition.first), bind_term(scope, condition.second))
  if first.kind() != second.kind() { fail mixed_kinds(condition.written) }
  Condition { first, comparison: condition.comparison, second, shown: condition.shown() }
}

fn bind_term(scope: Scope, operand: query.Operand) -> Term {
  match operand {
    :column(name) => if scope.find_definition(name) is some(found) {
      found.term()
    } else {
      :field(find_column(scope.tables, name))
    }
    :text(text) => :text(text)
    :number(text) => :number(number.ordinal(text)
      else fail Refused { message: "{text} isn't {number.description}" })
  }
}

fn mixed_kinds(written: Str) -> Refused {
  Refused { message: "{written} compares text with a number" }
}
