// The query language, as it's written:
//
//     select * | COLUMN, ...
//     from TABLE [join TABLE on COLUMN = COLUMN and ...]
//     [let NAME = FORMULA, ...]
//     [where CONDITION and ...]
//     skyline of COLUMN min | max, ...
//     [with maybes]
//
// A word's position says whether it's a keyword, so no name is reserved.
part query_formula

import scan { Scanner }
import ./arithmetic { Places }
import ./formula { Operator, Step }
import ./schema { Refused }

pub data Query {
  selected: List<Name>?,  // This is none for `*`.
  table_name: Text,
  join: Join?,
  definitions: List<Definition>,
  conditions: List<Condition>,
  measures: List<Measure>,
  with_maybes: Bool,
}

pub data Name { table_name: Text?, column: Text }
pub data Join { table_name: Text, keys: List<(Name, Name)> }
pub data Definition { name: Text, formula: Formula }
pub data Measure { name: Name, goal: Goal }
pub type Goal = min | max

pub data Condition { first: Operand, comparison: Comparison, second: Operand, written: Text }
pub type Operand = column(Name) | number(Text) | text(Text)

// A symbol comes before any that it starts with, since they're tried in this order.
pub table Comparison | symbol: Str {
  equal              | "="
  unequal            | "!="
  at_most            | "<="
  at_least           | ">="
  less               | "<"
  greater            | ">"
}

pub fn Name.text(self) -> Text {
  if @table_name is some(qualifier) { "{qualifier}.{@column}" } else { @column }
}

// It's this word, with no table before it.
pub fn Name.is_just(self, word: Str) -> Bool { @table_name is none and @column == word }

// It's as written, but a run of white space outside quotes is one space, unless it's only spaces.
pub fn Condition.shown(self) -> Text {
  var shown = "", gap = "", is_quoted = false
  for c in @written.chars {
    if c.is_space() and not is_quoted {
      gap.push_char(c)
      continue
    }

    shown.add(if gap.bytes.all(byte => byte == ' ') { gap } else { " " })
    gap.clear()
    shown.push_char(c)
    if c == '\'' { is_quoted = not is_quoted }
  }

  shown
}

pub fn parse(text: Str) -> Query {
  parse_whole(text, (edit scanner) => read_query(edit scanner))
}

// Reads what could follow `where`.
pub fn parse_conditions(text: Str) -> List<Condition> {
  parse_whole(text, (edit scanner) => read_conditions(edit scanner))
}

fn parse_whole<T: Owned>(text: Str, read_part: fn(edit Scanner) -> T fails scan.ParseError) -> T {
  var scanner = scan.new(text)
  {
    parsed = read_part(edit scanner)
    if scanner.skip_to_token() is not none { fail scanner.error("expected the end") }
    parsed
  } catch e {
    fail Refused { message: "line {e.line}, column {e.column}: {e.message}" }
  }
}

fn read_query(edit scanner: Scanner) -> Query {
  expect_keyword(edit scanner, "select")
  selected = if scanner.eat_token("*") { none } else { some(read_names(edit scanner)) }
  expect_keyword(edit scanner, "from")
  table_name = read_word(edit scanner, "a table")
  join = if eat_keyword(edit scanner, "join") { some(read_join(edit scanner)) } else { none }
  definitions = if eat_keyword(edit scanner, "let") { read_definitions(edit scanner) } else { [] }
  conditions = if eat_keyword(edit scanner, "where") { read_conditions(edit scanner) } else { [] }
  expect_keyword(edit scanner, "skyline")
  expect_keyword(edit scanner, "of")
  measures = read_measures(edit scanner)
  with_maybes = eat_keyword(edit scanner, "with")
  if with_maybes { expect_keyword(edit scanner, "maybes") }
  Query { selected, table_name, join, definitions, conditions, measures, with_maybes }
}

fn read_names(edit scanner: Scanner) -> List<Name> {
  var names: List<Name> = [read_name(edit scanner)]
  while scanner.eat_token(",") { names.push(read_name(edit scanner)) }
  names
}

fn read_join(edit scanner: Scanner) -> Join {
  var join = Join { table_name: read_word(edit scanner, "a table"), keys: [] }
  expect_keyword(edit scanner, "on")
  loop {
    first = read_name(edit scanner)
    scanner.expect_token("=")
    join.keys.push((first, read_name(edit scanner)))
    if not eat_keyword(edit scanner, "and") { return join }
  }
}

fn read_definitions(edit scanner: Scanner) -> List<Definition> {
  var definitions = List<Definition>()
  loop {
    name = read_word(edit scanner, "a name")
    scanner.expect_token("=")
    definitions.push(Definition { name, formula: read_formula(edit scanner) })
    if not scanner.eat_token(",") { return definitions }
  }
}

fn read_measures(edit scanner: Scanner) -> List<Measure> {
  var measures = List<Measure>()
  loop {
    name = read_name(edit scanner)
    goal = Goal.all.first_where(goal => eat_keyword(edit scanner, goal.name))
      else fail scanner.error("expected min or max")
    measures.push(Measure { name, goal })
    if not scanner.eat_token(",") { return measures }
  }
}

fn read_conditions(edit scanner: Scanner) -> List<Condition> {
  var conditions: List<Condition> = [read_condition(edit scanner)]
  while eat_keyword(edit scanner, "and") { conditions.push(read_condition(edit scanner)) }
  conditions
}

fn read_condition(edit scanner: Scanner) -> Condition {
  start = scanner.offset()
  first = read_operand(edit scanner)
  comparison = Comparison.all.first_where(each => scanner.eat_token(each.symbol))
    else fail scanner.error("expected =, !=, <, <=, > or >=")
  second = read_operand(edit scanner)
  Condition { first, comparison, second, written: scanner.text_since(start).trim() }
}

const number_chars = ascii_set("0123456789+-.eE")

fn read_operand(edit scanner: Scanner) -> Operand {
  match scanner.skip_to_token() {
    some('\'') => :text(read_quoted(edit scanner))
    some('0'..='9' | '+' | '-' | '.') => :number(scanner.eat_while(number_chars))
    else => :column(read_name(edit scanner))
  }
}

// As in SQL, a quote inside the text is written twice.
fn read_quoted(edit scanner: Scanner) -> Text {
  start = scanner.offset()
  var pieces = List<Text>()
  while scanner.eat("'") {
    pieces.push(scanner.eat_until('\''))
    if not scanner.eat("'") { fail scanner.error_at(start, "a quote isn't closed") }
  }

  pieces.join("'")
}

fn read_name(edit scanner: Scanner) -> Name {
  first = read_word(edit scanner, "a column")
  if not scanner.eat(".") { return Name { table_name: none, column: first } }
  Name { table_name: first, column: read_word(edit scanner, "a column") }
}

fn read_word(edit scanner: Scanner, what: Str) -> Text {
  word = eat_word(edit scanner)
  if word.is_empty() { fail scanner.error("expected {what}") }
  word
}

fn eat_word(edit scanner: Scanner) -> Text {
  _ = scanner.skip_to_token()
  scanner.eat_chars_while(c => schema.is_name_char(c))
}

fn eat_keyword(edit scanner: Scanner, keyword: Str) -> Bool {
  _ = scanner.skip_to_token()
  var ahead = copy scanner
  if not eat_word(edit ahead).equals_no_case_ascii(keyword) { return false }
  scanner = ahead
  true
}

fn expect_keyword(edit scanner: Scanner, keyword: Str) {
  if not eat_keyword(edit scanner, keyword) { fail scanner.error("expected {keyword}") }
}
