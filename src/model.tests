// A plain model of the spec, which calls nothing of the engine's, and generated trips to try on it.
// Values come from a small range, so that ties, shared keys and blanks are all common.
import random
import ./helpers { output }

// In a text column, a value stands for one of `words`, which are in the order of their bytes.
pub type Value = Int where -1 <= it <= 2

const words: List<Text> = ["South", "no", "north", "öst"]

// Each table has three number columns and then two text columns. The first of each can be a key.
pub type Cells = [Value?; 5]

const harbor_columns: List<Text> = ["id", "fee", "channel", "bay", "open"]
const mooring_columns: List<Text> = ["harbor", "depth", "shelter", "cove", "side"]
const first_text = 3

table Kind | first: Int | count: Int {
  number   | 0          | 3
  text     | 3          | 2
}

type Place = Int where 0 <= it <= 2

// A column is given by its place among those of the kind that's being compared.
type Term = harbor(Place) | mooring(Place) | constant(Value) | named(Place)

// A harbor's column stands in for a name that isn't defined yet, or where text is needed.
fn Term.usable(self, kind: Kind, defined: Int) -> Term {
  if self is :named(place) and (kind is :text or place >= defined) { :harbor(place) } else { self }
}

table Operation | pattern: Str {
  sum           | "A + B"
  gap           | "abs(A - B)"
  product       | "-A * B"
  quotient      | "round(A / B, 0)"
  least         | "least(A, B)"
  greatest      | "greatest(A, 0, B)"
}

data Formula { operation: Operation, first: Term, second: Term }

table Sign | symbol: Str {
  at_most  | "<="
  at_least | ">="
  unequal  | "!="
  less     | "<"
  greater  | ">"
  equal    | "="
}

data Rule { kind: Kind, first: Term, sign: Sign, second: Term }
data Measure { is_of_harbor: Bool, place: Place, is_max: Bool, is_named: Bool = false }

table Source | text: Str                              | keys: List<Int> {
  by_number  | "harbors join moorings on id = harbor" | [0]
  by_text    | "harbors join moorings on cove = bay"  | [3]
  by_both    | "harbors join moorings on bay = cove and id = harbor" | [0, 3]
  one_table  | "berths"                               | [0]
}

type Formulas = List<Formula> where it.size <= 3
type Rules = List<Rule> where it.size <= 3
type Measures = List<Measure> where 1 <= it.size <= 4

pub data Trip {
  harbors: List<Cells>,
  moorings: List<Cells>,
  source: Source,
  formulas: Formulas = [],
  rules: Rules,
  measures: Measures,
  with_maybes: Bool = false,
}

// A joined pair of rows, with their numbers from 1, and the value of each formula.
pub data Berth { numbers: (Int, Int), harbor: Cells, mooring: Cells, named: List<Int?> = [] }

pub fn Trip.is_joined(self) -> Bool { @source is not :one_table }

pub fn Trip.berths(self) -> List<Berth> {
  var berths = List<Berth>()
  for i, harbor in @harbors {
    for j, mooring in @moorings {
      if @source.keys.all(key => harbor[key] is not none and harbor[key] == mooring[key]) {
        var berth = Berth { numbers: (i + 1, j + 1), harbor, mooring }
        for formula in @formulas { berth.named.push(formula.value(berth)) }
        berths.push(berth)
      }
    }
  }

  berths
}

fn Kind.position(self, place: Place) -> Int { @first + place % @count }

fn Term.value(self, kind: Kind, berth: Berth) -> Int? {
  match @usable(kind, berth.named.size) {
    :harbor(place) => try berth.harbor[kind.position(place)]
    :mooring(place) => try berth.mooring[kind.position(place)]
    :constant(value) => value
    :named(place) => berth.named[place]
  }
}

fn Formula.value(self, berth: Berth) -> Int? {
  (a, b) = (try @first.value(:number, berth), try @second.value(:number, berth))
  match @operation {
    :sum => a + b
    :gap => (a - b).abs()
    :product => -a * b
    :quotient => a.mul_div(1, b, :half_up)
    :least => min(a, b)
    :greatest => max(max(a, 0), b)
  }
}

fn Rule.allows(self, berth: Berth) -> Bool {
  first = @first.value(@kind, berth) else return false
  second = @second.value(@kind, berth) else return false
  match @sign {
    :at_most => first <= second
    :at_least => first >= second
    :unequal => first != second
    :less => first < second
    :greater => first > second
    :equal => first == second
  }
}

// Returns the rules that it breaks, as they're written.
pub fn Trip.broken_rules(self, berth: Berth) -> List<Text> {
  @rules.filter(rule => not rule.allows(berth)).map(rule => rule.text(@formulas.size))
}

pub fn Trip.is_maybe(self, berth: Berth) -> Bool {
  broken = @rules.filter(rule => not rule.allows(berth))
  @with_maybes and not broken.is_empty() and broken.all(rule => {
    rule.first.value(rule.kind, berth) is none or rule.second.value(rule.kind, berth) is none
  })
}

fn Measure.term(self) -> Term {
  if @is_named { return :named(@place) }
  if @is_of_harbor { :harbor(@place) } else { :mooring(@place) }
}

// Higher is better.
fn Measure.merit(self, berth: Berth) -> Int {
  value = @term().value(:number, berth) else return Int.min_value()
  if @is_max { value } else { -value }
}

pub fn Trip.prefers(self, winner: Berth, loser: Berth) -> Bool {
  @measures.all(measure => measure.merit(winner) >= measure.merit(loser))
    and @measures.any(measure => measure.merit(winner) > measure.merit(loser))
}

pub fn Trip.unbeaten(self) -> List<Berth> {
  suitable = @berths().filter(berth => @rules.all(rule => rule.allows(berth)))
  maybes = @berths().filter(berth => @is_maybe(berth))
  best = suitable.filter(berth => not suitable.any(other => @prefers(other, berth)))
  let_in = suitable + maybes
  best_maybes = maybes.filter(berth => not let_in.any(other => @prefers(other, berth)))
  (best + best_maybes).sorted_by(berth => berth.numbers)
}

pub fn Trip.expected_csv(self) -> Text {
  var csv = if @with_maybes { "h,m,check\n" } else { "h,m\n" }
  for berth in @unbeaten() {
    check = if @with_maybes { ",{@broken_rules(berth).join(" and ")}" } else { "" }
    csv.add("{berth.numbers.0},{berth.numbers.1}{check}\n")
  }

  csv
}

fn Term.text(self, kind: Kind, defined: Int) -> Text {
  match @usable(kind, defined) {
    :named(place) => "n{place}"
    :harbor(place) => harbor_columns[kind.position(place)]
    :mooring(place) => mooring_columns[kind.position(place)]
    :constant(value) => if kind is :text { "'{words[value + 1]}'" } else { "{value}" }
  }
}

fn Formula.text(self, defined: Int) -> Text {
  (a, b) = (@first.text(:number, defined), @second.text(:number, defined))
  "n{defined} = {@operation.pattern.replace("A", a).replace("B", b)}"
}

fn Rule.text(self, defined: Int) -> Text {
  "{@first.text(@kind, defined)} {@sign.symbol} {@second.text(@kind, defined)}"
}

fn Measure.text(self, defined: Int) -> Text {
  "{@term().text(:number, defined)} {if @is_max { "max" } else { "min" }}"
}

// This is quoted for a command line.
pub fn Trip.query(self) -> Text {
  conditions = if @rules.is_empty() {
    ""
  } else {
    "where {@rules.map(rule => rule.text(@formulas.size)).join(" and ")}"
  }

  formulas = List.filled_by(@formulas.size, i => @formulas[i].text(i))
  definitions = if formulas.is_empty() { "" } else { "let {formulas.join(", ")}" }
  measures = @measures.map(measure => measure.text(@formulas.size)).join(", ")
  ending = if @with_maybes { " with maybes" } else { "" }
  "\"select h, m from {@source.text} {definitions} {conditions} skyline of {measures}{ending}\""
}

// Every third row spells its numbers another way.
fn csv_cells(row_number: Int, cells: Cells) -> Text {
  var line = "{row_number}"
  for position, cell in cells {
    line.add(",")
    value = cell else continue
    line.add(
      if position >= first_text {
        words[value + 1]
      } else if row_number % 3 == 0 {
        "{value}.0"
      } else {
        "{value}"
      }
    )
  }

  line
}

fn declarations(row_column: Str, columns: [Text]) -> List<Text> {
  var declared: List<Text> = ["{row_column}:number"]
  for position, name in columns {
    declared.push("{name}:{if position >= first_text { "text" } else { "number" }}")
  }

  declared
}

fn load_table(name: Str, declared: [Text], lines: [Text]) {
  header = declared.map(each => Text(each.cut(':').0)).join(",")
  _ = output("db create {name} {declared.join(" ")}")
  _ = output("db load {name} -", "{header}\n{lines.map(line => "{line}\n").join("")}")
}

// For a query of one table, this loads the pairs that a join would have made.
pub fn Trip.load(self) {
  (left, right) = (declarations("h", harbor_columns), declarations("m", mooring_columns))
  if @is_joined() {
    load_table("harbors", left, List.filled_by(@harbors.size, i => csv_cells(i + 1, @harbors[i])))
    load_table(
      "moorings",
      right,
      List.filled_by(@moorings.size, i => csv_cells(i + 1, @moorings[i])),
    )
  } else {
    load_table("berths", left + right, @berths().map(berth => {
      "{csv_cells(berth.numbers.0, berth.harbor)},{csv_cells(berth.numbers.1, berth.mooring)}"
    }))
  }
}

// Generated lists are mostly short, so this makes a trip with enough rows to need several passes.
// Most of its rules compare one table with the other, since those are the hardest on pruning.
pub fn crowded_trip(seed: u64) -> Trip {
  var rng = random.new(seed)
  Trip {
    harbors: List.filled_by(12, _ => draw_cells(edit rng)),
    moorings: List.filled_by(20, _ => draw_cells(edit rng)),
    source: Source.all[rng.below(4)],
    rules: List.filled_by(rng.below(4), _ => draw_rule(edit rng)),
    measures: List.filled_by(1 + rng.below(4), _ => Measure {
      is_of_harbor: rng.below(2) == 0,
      place: rng.below(3),
      is_max: rng.below(2) == 0,
    }),
  }
}

// Its formulas read either table, both or neither, and its rules and measures often use them.
pub fn crowded_trip_with_formulas(seed: u64) -> Trip {
  var trip = crowded_trip(seed), rng = random.new(~seed)
  trip.formulas = List.filled_by(3, defined => Formula {
    operation: Operation.all[rng.below(6)],
    first: if defined > 0 and rng.below(2) == 0 {
      :named(rng.below(defined))
    } else {
      draw_term(edit rng)
    },
    second: draw_term(edit rng),
  })

  for edit rule in trip.rules {
    if rng.below(2) == 0 { (rule.kind, rule.first) = (:number, :named(rng.below(3))) }
  }

  for edit measure in trip.measures { measure.is_named = rng.below(2) == 0 }
  trip
}

// It always has a rule, and more blanks outside the keys, so that maybes are common.
pub fn crowded_trip_with_maybes(seed: u64) -> Trip {
  var rng = random.new(seed ^ 1)
  var trip = if rng.below(2) == 0 { crowded_trip(seed) } else { crowded_trip_with_formulas(seed) }
  trip.with_maybes = true
  if trip.rules.is_empty() { trip.rules = [draw_rule(edit rng)] }
  for edit cells in trip.harbors { forget_some(edit cells, edit rng) }
  for edit cells in trip.moorings { forget_some(edit cells, edit rng) }
  trip
}

fn forget_some(edit cells: Cells, edit rng: random.Rng) {
  for position in [1, 2, 4] {
    if rng.below(6) == 0 { cells[position] = none }
  }
}

fn draw_cells(edit rng: random.Rng) -> Cells {
  var cells: Cells = [none; 5]
  for edit cell in cells {
    if rng.below(8) != 0 { cell = rng.below(4) - 1 }
  }

  cells
}

fn draw_rule(edit rng: random.Rng) -> Rule {
  (first, second) = match rng.below(3) {
    0 => (Term.harbor(rng.below(3)), Term.mooring(rng.below(3)))
    1 => (Term.mooring(rng.below(3)), Term.harbor(rng.below(3)))
    else => (draw_term(edit rng), draw_term(edit rng))
  }

  Rule { kind: Kind.all[rng.below(2)], first, sign: Sign.all[rng.below(6)], second }
}

fn draw_term(edit rng: random.Rng) -> Term {
  match rng.below(3) {
    0 => :harbor(rng.below(3))
    1 => :mooring(rng.below(3))
    else => :constant(rng.below(4) - 1)
  }
}
