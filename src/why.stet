// Says why each of some choices is in a query's answer, or isn't.
//
// Nothing is recorded as the query runs. Whatever beats a choice is itself unbeaten or beaten by
// something that is, so a choice that was let in and left out always has a winner in the answer.
import printf
import ./candidates
import ./choice { Choice, Standing, is_unbeaten, knocks_out }
import ./engine
import ./finder { was_read }
import ./plan { Measure, Plan, fit_of }
import ./query
import ./rivals { first_of_each_tie }
import ./row_file { RowFile }
import ./schema { Refused }
import ./search { Search }
import ./suitability { is_let_in, meets_all }

type Finding = open | in_answer | beaten(Choice)

// What the rows of the answer have shown about one choice. A choice is known by its origin.
type Inquiry {
  row: Choice,
  finding: Finding = :open,
  shown: ProofOnly<List<Choice>> = proof_only([]),
}
  claim match @finding {
    :beaten(winner) => @shown.has(winner) and knocks_out(winner, @row)
    :in_answer => any other in @shown { other.origin == @row.origin }
    :open => is_unbeaten(@row, @shown) and every other in @shown { other.origin != @row.origin }
  }

// Returns true if this row of the answer settles it.
fn Inquiry.consider(edit self, unbeaten: Choice) -> Bool {
  claim @row == old @row and @shown == old @shown + [unbeaten]
  claim result == (unbeaten.origin == @row.origin or knocks_out(unbeaten, @row))
  claim if result { @finding is not :open } else { @finding == old @finding }

  @shown = proof_only(@shown + [unbeaten])
  if unbeaten.beats(@row) {
    @finding = :beaten(unbeaten)
  } else if unbeaten.origin == @row.origin {
    @finding = :in_answer
  } else {
    return false
  }

  true
}

// So the inquiry into a choice that's let in doesn't stay open, if the answer is right.
pub proof fn a_beaten_row_has_a_winner_in_the_answer(row: Choice, rows: [Choice]) {
  claim is_unbeaten(row, rows)
    or any winner in rows { is_unbeaten(winner, rows) and knocks_out(winner, row) }

  decreases rows.count(other => knocks_out(other, row))

  if rows.first_where(other => knocks_out(other, row)) is some(better) {
    // Fewer rows beat the better one, so this comes to an end.
    prove rows.count(other => knocks_out(other, better))
      < rows.count(other => knocks_out(other, row))
    a_beaten_row_has_a_winner_in_the_answer(better, rows)
  }
}

// Prints a line for each choice that meets the conditions in `about`.
pub fn explain<E>(search: Search, about: Str, print: fn(Str) fails E) {
  claim before explain_each(used, _, _, _, _) { used.plan == search.plan }
  claim before explain_each(_, _, listed, rivals, _) {
    any engine.answer returned rows {
      rows.extent == listed.extent and any first_of_each_tie(_, given) returned firsts {
        given.extent == rows.extent and firsts.extent == rivals.extent
      }
    }
  }

  asked = matching_choices(search, about)
  answer = engine.answer(search)
  explain_each(search, asked, answer, first_of_each_tie(search, answer), print)
}

fn matching_choices(search: Search, about: Str) -> RowFile<Choice> {
  written = query.parse_conditions(about) catch Refused(refused) {
    fail Refused { message: "in the choice, {refused.message}" }
  }

  conditions = search.plan.bind_conditions(written)

  // The query's own conditions and pruning would hide the very rows that are being asked about.
  var unsorted = row_file.scratch<Choice>(search.database)
  candidates.for_each(search.unpruned_with(conditions), row => unsorted.add(row))
  found = engine.in_table_order(search, unsorted.finish())
  if found.extent.rows == 0 {
    hint = if search.plan.keys.is_empty() {
      ""
    } else {
      " (a row with no partner in the join isn't a choice)"
    }

    fail Refused { message: "no choice has {about}{hint}" }
  }

  found
}

// Inquiries that are waiting to be printed. Those that need a winner share one search if they tie.
data Batch { inquiries: List<Inquiry> = [], open: Map<Standing, List<Int>> = Map() }

// All three files are in table order.
fn explain_each<E>(
  search: Search,
  asked: RowFile<Choice>,
  answer: RowFile<Choice>,
  rivals: RowFile<Choice>,
  print: fn(Str) fails E,
) {
  claim before explain_batch(used, _, file, _) {
    used == search.plan and file.extent == rivals.extent
  }

  claim before Inquiry.consider(_, unbeaten) {
    was_read(unbeaten, answer) or was_read(unbeaten, rivals)
  }

  plan = search.plan
  var rows = asked.reader(), listed = answer.reader(), batch = Batch {}
  var next = listed.next()
  while rows.next() is some(row) {
    invariant every each in batch.inquiries { is_marked(each.row, plan) }
    invariant if next is some(unbeaten) { was_read(unbeaten, answer) }

    if batch.inquiries.size == search.settings.buffer {
      explain_batch(plan, replace(edit batch, Batch {}), rivals, print)
    }

    // The row was found by other conditions than the query's, so a maybe isn't marked yet.
    fit = fit_of(row, plan.conditions, plan.with_maybes)
    var inquiry = Inquiry { row: Choice { ..row, is_maybe: fit is :maybe } }

    while next is some(unbeaten) and unbeaten.origin < row.origin { next = listed.next() }
    if next is some(unbeaten) and unbeaten.origin == row.origin {
      _ = inquiry.consider(unbeaten)
    } else if fit is not :ruled_out {
      batch.open.get_or_insert(inquiry.row.standing(), []).push(batch.inquiries.size)
    }

    batch.inquiries.push(inquiry)
  }

  explain_batch(plan, batch, rivals, print)
}

fn explain_batch<E>(
  plan: Plan,
  take batch: Batch,
  rivals: RowFile<Choice>,
  print: fn(Str) fails E,
) {
  proved require every each in batch.inquiries { is_marked(each.row, plan) }

  claim before Inquiry.consider(_, unbeaten) { was_read(unbeaten, rivals) }
  claim before verdict(_, inquiry) { is_marked(inquiry.row, plan) }

  var open = batch.open.entry_list(), reader = rivals.reader()
  while not open.is_empty() and reader.next() is some(unbeaten) {
    open.retain(ties => {
      if not ties.key.loses_to(unbeaten) { return true }
      for i in ties.value { _ = batch.inquiries[i].consider(unbeaten) }
      false
    })
  }

  for inquiry in batch.inquiries {
    print(printf.replace_control_chars("{describe(plan, inquiry.row)}: {verdict(plan, inquiry)}"))
  }
}

spec fn is_marked(row: Choice, plan: Plan) -> Bool {
  row.is_maybe
    == (is_let_in(row, plan.conditions, plan.with_maybes) and not meets_all(row, plan.conditions))
}

fn verdict(plan: Plan, inquiry: Inquiry) -> Text {
  claim (result == "unbeaten")
    == (meets_all(inquiry.row, plan.conditions) and inquiry.finding is :in_answer)

  failed = plan.failed_conditions(inquiry.row)
  if not failed.is_empty() and not inquiry.row.is_maybe {
    return "ruled out by {failed.join(" and ")}"
  }

  match inquiry.finding {
    :open => panic("a choice that's let in is in the answer, or is beaten by one that is")
    :in_answer if failed.is_empty() => "unbeaten"
    :in_answer => "unbeaten, but check {failed.join(" and ")}"
    :beaten(winner) => {
      margins = plan.measures.filter_map(measure => margin(measure, winner, inquiry.row))
      "beaten by {describe(plan, winner)} on {margins.join(", ")}"
    }
  }
}

// Returns none if the two are level on this measure.
fn margin(measure: Measure, winner: Choice, loser: Choice) -> Text? {
  if measure.cost(winner) == measure.cost(loser) { return none }
  worse = measure.field.cell(loser)
  "{measure.field.label} {measure.field.cell(winner)} vs {if worse.is_empty() { "unknown" } else { worse }}"
}

// The row numbers tell apart choices whose selected columns are the same.
fn describe(plan: Plan, row: Choice) -> Text {
  var places = "{plan.tables[0].name} {row.origin.0}"
  if plan.tables.get(1) is some(right) { places.add(", {right.name} {row.origin.1}") }
  "{plan.selected.map(field => field.cell(row)).join(", ")} [{places}]"
}
