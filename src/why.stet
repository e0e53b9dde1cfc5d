// Says why each of some choices is in a query's answer, or isn't.
//
// Nothing is recorded as the query runs. Whatever beats a choice is itself unbeaten or beaten by
// something that is, so a choice that was let in and left out always has a winner in the answer.
import printf
import ./candidates
import ./choice { Choice, Standing, knocks_out }
import ./condition { failed_conditions, fit_of }
import ./engine
import ./finder { Finder, was_read }
import ./measure { Measure }
import ./plan { Plan }
import ./query
import ./rivals { Winners, find_winners, first_of_each_tie }
import ./row_file { Reader, RowFile }
import ./schema { Refused }
import ./search { Search }
import ./suitability { is_let_in, meets_all }

// A choice that was asked about, and what the query did with it.
data Inquiry { row: Choice, outcome: Outcome }

type Outcome = ruled_out | in_answer | beaten

// Prints a line for each choice that meets the conditions in `about`.
pub fn explain<E>(search: Search, about: Str, print: fn(Str) fails E) {
  claim before explain_each(used, _, _, _, _) { used.plan == search.plan }
  claim before explain_each(_, _, listed, rivals, _) {
    any engine.answer returned rows {
      rows.extent == listed.extent and any first_of_each_tie(_, given) returned firsts {
        given.extent == rows.extent and firsts.extent == rivals.extent
      }
    }
  }

  asked = matching_choices(search, about)
  answer = engine.answer(search)
  explain_each(search, asked, answer, first_of_each_tie(search, answer), print)
}

fn matching_choices(search: Search, about: Str) -> RowFile<Choice> {
  written = query.parse_conditions(about) catch Refused(refused) {
    fail Refused { message: "in the choice, {refused.message}" }
  }

  conditions = search.plan.bind_conditions(written)

  // The query's own conditions and pruning would hide the very rows that are being asked about.
  var unsorted = row_file.scratch<Choice>(search.database)
  candidates.for_each(search.unpruned_with(conditions), row => unsorted.add(row))
  found = engine.in_table_order(search, unsorted.finish())
  if found.extent.rows == 0 {
    hint = if search.plan.is_join() {
      " (a row with no partner in the join isn't a choice)"
    } else {
      ""
    }

    fail Refused { message: "no choice has {about}{hint}" }
  }

  found
}

// All three files are in table order. Each batch of choices takes one search of the rivals.
fn explain_each<E>(
  search: Search,
  asked: RowFile<Choice>,
  answer: RowFile<Choice>,
  rivals: RowFile<Choice>,
  print: fn(Str) fails E,
) {
  claim before explain_batch(used, batch, file, _) {
    used == search.plan
      and file.extent == rivals.extent
      and every each in batch { is_borne_out(each, answer) }
  }

  var rows = asked.reader(), listed = Finder.new(answer), batch = List<Inquiry>()
  while rows.next() is some(row) {
    invariant listed.is_in(answer)
    invariant every each in batch { is_judged(each, search.plan) and is_borne_out(each, answer) }

    if batch.size == search.settings.buffer {
      explain_batch(search.plan, batch.take(), rivals, print)
    }

    is_listed = listed.find(row.origin) is not none
    batch.push(Inquiry.new(search.plan, row, is_listed))
  }

  explain_batch(search.plan, batch, rivals, print)
}

// A choice is known by its origin.
spec fn is_borne_out(inquiry: Inquiry, answer: RowFile<Choice>) -> Bool {
  inquiry.outcome is not :in_answer
    or any Reader<Choice>.next(reader) returned some(found) {
      reader.extent == answer.extent and found.origin == inquiry.row.origin
    }
}

fn Inquiry.new(plan: Plan, take row: Choice, is_listed: Bool) -> Inquiry {
  claim result.row == Choice { ..old row, is_maybe: result.row.is_maybe }
  claim is_judged(result, plan)
  claim result.outcome is :ruled_out or (result.outcome is :in_answer) == is_listed

  // The row was found by other conditions than the query's, so a maybe isn't marked yet.
  fit = fit_of(row, plan.conditions, plan.with_maybes)
  row.is_maybe = fit is :maybe
  Inquiry {
    row,
    outcome: if fit is :ruled_out { :ruled_out } else if is_listed { :in_answer } else { :beaten },
  }
}

// It's ruled out, or marked as a maybe, just when the query's conditions say so.
spec fn is_judged(inquiry: Inquiry, plan: Plan) -> Bool {
  let_in = is_let_in(inquiry.row, plan.conditions, plan.with_maybes)
  (inquiry.outcome is not :ruled_out) == let_in
    and inquiry.row.is_maybe == (let_in and not meets_all(inquiry.row, plan.conditions))
}

fn explain_batch<E>(plan: Plan, batch: [Inquiry], rivals: RowFile<Choice>, print: fn(Str) fails E) {
  proved require every each in batch { is_judged(each, plan) }

  claim before verdict(_, inquiry, _) { batch.has(inquiry) }
  claim before beaten_by(_, winner, loser) {
    was_read(winner, rivals) and knocks_out(winner, loser)
  }

  var losers = Set<Standing>()
  for inquiry in batch {
    if inquiry.outcome is :beaten { losers.put(inquiry.row.standing()) }
  }

  winners = find_winners(losers, rivals)
  for inquiry in batch {
    line = "{describe(plan, inquiry.row)}: {verdict(plan, inquiry, winners)}"
    print(printf.replace_control_chars(line))
  }
}

fn verdict(plan: Plan, inquiry: Inquiry, winners: Winners) -> Text {
  proved require is_judged(inquiry, plan)

  claim (result == "unbeaten")
    == (meets_all(inquiry.row, plan.conditions) and inquiry.outcome is :in_answer)
  claim before beaten_by(_, _, loser) { loser == inquiry.row }

  row = inquiry.row
  match inquiry.outcome {
    :ruled_out => "ruled out by {failed_conditions(row, plan.conditions).join(" and ")}"
    :in_answer if row.is_maybe =>
      "unbeaten, but check {failed_conditions(row, plan.conditions).join(" and ")}"
    :in_answer => "unbeaten"
    :beaten => {
      winner = winners.over(row)
        else panic("a choice that's let in is in the answer, or is beaten by one that is")
      beaten_by(plan, winner, row)
    }
  }
}

fn beaten_by(plan: Plan, winner: Choice, loser: Choice) -> Text {
  claim before describe(_, named) { named == winner }

  margins = plan.measures.filter_map(measure => margin(measure, winner, loser))
  "beaten by {describe(plan, winner)} on {margins.join(", ")}"
}

// Returns none if the two are level on this measure.
fn margin(measure: Measure, winner: Choice, loser: Choice) -> Text? {
  if measure.cost(winner) == measure.cost(loser) { return none }
  worse = measure.field.cell(loser)
  "{measure.field.label} {measure.field.cell(winner)} vs {if worse.is_empty() { "unknown" } else { worse }}"
}

// The row numbers tell apart choices whose selected columns are the same.
fn describe(plan: Plan, row: Choice) -> Text {
  var places = "{plan.tables[0].name} {row.origin.0}"
  if plan.is_join() { places.add(", {plan.tables[1].name} {row.origin.1}") }
  "{plan.selected.map(field => field.cell(row)).join(", ")} [{places}]"
}
