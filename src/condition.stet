// Whether a row meets a query's conditions, may yet meet them, or is ruled out.
import ./choice { Choice }
import ./field { Field, Side }
import ./number { Ordinal }
import ./query { Comparison }
import ./schema { Kind }
import ./suitability { has_both_sides, is_let_in, meets, meets_all, mentions, mentions_side }

pub data Condition { first: Term, comparison: Comparison, second: Term, shown: Text }
  where first.kind() == second.kind()

// A number is unknown if it's the name of a formula such as `1 / 0`.
pub type Term = field(Field) | number(Ordinal?) | text(Text)

pub fn Term.kind(self) -> Kind {
  match self {
    :field(field) => field.kind
    :number(_) => :number
    :text(_) => :text
  }
}

pub fn Condition.fields_on(self, side: Side) -> List<Field> {
  claim every field: Field {
    result.has(field) == (field.side == side and mentions(self, field))
  }

  [@first, @second].filter_map(term => if term is :field(field) and field.side == side {
    field
  } else {
    none
  })
}

pub fn Condition.reads(self, side: Side) -> Bool {
  claim result == mentions_side(self, side)

  not @fields_on(side).is_empty() or not @fields_on(:both).is_empty()
}

// A blank cell fails every condition.
pub fn Condition.holds(self, row: Choice) -> Bool {
  claim result == meets(row, self)

  if @first.kind() is :number {
    compare(
      @first.known_ordinal(row) else return false,
      @comparison,
      @second.known_ordinal(row) else return false,
    )
  } else {
    compare(
      @first.known_text(row) else return false,
      @comparison,
      @second.known_text(row) else return false,
    )
  }
}

fn Condition.has_unknown(self, row: Choice) -> Bool {
  claim result == not has_both_sides(row, self)

  if @first.kind() is :number {
    @first.known_ordinal(row) is none or @second.known_ordinal(row) is none
  } else {
    @first.known_text(row) is none or @second.known_text(row) is none
  }
}

pub type Fit = suitable | maybe | ruled_out

pub inline fn fit_of(row: Choice, conditions: [Condition], with_maybes: Bool) -> Fit {
  claim (result is :suitable) == meets_all(row, conditions)
  claim (result is not :ruled_out) == is_let_in(row, conditions, with_maybes)

  // No maybe comes unasked, and none is already known to be unsuitable.
  claim if result is :maybe {
    with_maybes and every condition in conditions {
      if has_both_sides(row, condition) { meets(row, condition) }
    }
  }

  var fit = Fit.suitable
  for condition in conditions {
    if condition.holds(row) { continue }
    if not (with_maybes and condition.has_unknown(row)) { return :ruled_out }
    fit = :maybe
  }

  fit
}

// The conditions that the row fails, as `check` and `why` show them.
pub fn failed_conditions(row: Choice, conditions: [Condition]) -> List<Text> {
  claim result.is_empty() == meets_all(row, conditions)
  claim result == conditions.filter(each => not meets(row, each)).map(each => each.shown)

  conditions.filter(each => not each.holds(row)).map(each => each.shown)
}

pub fn Term.known_ordinal(self, row: Choice) -> Ordinal? {
  match self {
    :field(field) => try field.ordinal(row)
    :number(ordinal) => ordinal
    :text(_) => panic("text is refused wherever a number is needed")
  }
}

fn Term.known_text(self, row: Choice) -> Str? {
  match self {
    :field(field) => if field.cell(row).is_empty() { none } else { field.cell(row) }
    :text(text) => text
    :number(_) => panic("both sides of a condition are of one kind")
  }
}

fn compare<T: Ordered + Equal>(first: T, comparison: Comparison, second: T) -> Bool {
  match comparison {
    :equal => first == second
    :unequal => first != second
    :at_most => first <= second
    :at_least => first >= second
    :less => first < second
    :greater => first > second
  }
}
