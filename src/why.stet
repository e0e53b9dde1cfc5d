// Says why each of some choices is in a query's answer, or isn't.
//
// Nothing is recorded as the query runs. Whatever beats a choice is itself unbeaten or beaten by
// something that is, so a suitable choice that was left out always has a winner in the answer.
import printf
import ./candidates
import ./choice { Choice }
import ./dominance { beats, dominates }
import ./engine
import ./plan { Measure, Plan }
import ./query
import ./row_file { RowFile }
import ./schema { Refused }
import ./search { Search }

type Inquiry { row: Choice, winner: Choice? = none }
  claim if @winner is some(winner) { dominates(winner.costs, @row.costs) }

// Returns true if this row is the winner.
fn Inquiry.consider(edit self, unbeaten: Choice) -> Bool {
  claim result == dominates(unbeaten.costs, @row.costs) and @row == old @row
  claim @winner == if result { some(unbeaten) } else { old @winner }

  if not beats(unbeaten.costs, @row.costs) { return false }
  @winner = unbeaten
  true
}

// Prints a line for each choice that meets the conditions in `about`.
pub fn explain<E>(search: Search, about: Str, print: fn(Str) fails E) {
  asked = matching_choices(search, about)
  answer = engine.answer(search)

  var batch = List<Choice>()
  asked.each(row => {
    if batch.size == search.settings.buffer {
      explain_batch(search.plan, batch.take(), answer, print)
    }

    batch.push(row)
  })

  explain_batch(search.plan, batch, answer, print)
}

fn matching_choices(search: Search, about: Str) -> RowFile<Choice> {
  written = query.parse_conditions(about) catch Refused(refused) {
    fail Refused { message: "in the choice, {refused.message}" }
  }

  conditions = written.map(condition => plan.bind_condition(search.plan.tables, condition))

  // The query's own conditions and pruning would hide the very rows that are being asked about.
  var unsorted = row_file.scratch<Choice>(search.database)
  candidates.for_each(search.unpruned_with(conditions), row => unsorted.add(row))
  found = engine.in_table_order(search, unsorted.finish())
  if found.extent.rows == 0 {
    hint = if search.plan.keys.is_empty() {
      ""
    } else {
      " (a row with no partner in the join isn't a choice)"
    }

    fail Refused { message: "no choice has {about}{hint}" }
  }

  found
}

fn explain_batch<E>(plan: Plan, rows: [Choice], answer: RowFile<Choice>, print: fn(Str) fails E) {
  var inquiries = rows.map(row => Inquiry { row })
  var open =
    List.filled_by(rows.size, i => i).filter(i => failed_conditions(plan, rows[i]).is_empty())
  answer.each(unbeaten => open.retain(i => not inquiries[i].consider(unbeaten)))

  for inquiry in inquiries {
    print(printf.replace_control_chars("{describe(plan, inquiry.row)}: {verdict(plan, inquiry)}"))
  }
}

fn failed_conditions(plan: Plan, row: Choice) -> List<Text> {
  plan.conditions.filter_map(each => if each.holds(row) { none } else { each.written })
}

fn verdict(plan: Plan, inquiry: Inquiry) -> Text {
  failed = failed_conditions(plan, inquiry.row)
  if not failed.is_empty() { return "ruled out by {failed.join(" and ")}" }

  winner = inquiry.winner else return "unbeaten"
  margins = plan.measures.filter_map(measure => margin(measure, winner, inquiry.row))
  "beaten by {describe(plan, winner)} on {margins.join(", ")}"
}

// Returns none if the two are level on this measure.
fn margin(measure: Measure, winner: Choice, loser: Choice) -> Text? {
  if measure.cost(winner) == measure.cost(loser) { return none }
  worse = measure.field.cell(loser)
  "{measure.field.label} {measure.field.cell(winner)} vs {if worse.is_empty() { "unknown" } else { worse }}"
}

// The row numbers tell apart choices whose selected columns are the same.
fn describe(plan: Plan, row: Choice) -> Text {
  var places = "{plan.tables[0].name} {row.origin.0}"
  if plan.tables.get(1) is some(right) { places.add(", {right.name} {row.origin.1}") }
  "{plan.selected.map(field => field.cell(row)).join(", ")} [{places}]"
}
