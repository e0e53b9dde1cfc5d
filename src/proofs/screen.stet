// Why it's safe to screen, and to prune, one table at a time.
part of screen

// A pair has this row of one table, as far as the keys and conditions can tell. It may also have
// cells that were worked out after the join.
spec fn has_row(plan: Plan, pair: Choice, side: Side, row: Choice) -> Bool {
  (every key in plan.keys {
    agree(pair, side, row, :field(key.0)) and agree(pair, side, row, :field(key.1))
  })
    and every each in plan.conditions {
      agree(pair, side, row, each.first) and agree(pair, side, row, each.second)
    }
}

spec fn agree(pair: Choice, side: Side, row: Choice, term: Term) -> Bool {
  :field(field) = term else return true
  field.side != side or filled_cell(pair, field) == filled_cell(row, field)
}

// Between them, the two screens and the test after the join apply every condition, and no other.
// So a pair is let in just when all three let it in, and is a maybe just when one of them says so.
pub proof fn every_condition_is_applied(
  plan: Plan,
  left: Choice,
  right: Choice,
  pair: Choice,
  with_maybes: Bool,
) {
  require has_row(plan, pair, :left, left), has_row(plan, pair, :right, right)

  claim is_let_in(pair, plan.conditions, with_maybes)
    == (is_let_in_alone(left, plan, :left, with_maybes)
      and is_let_in_alone(right, plan, :right, with_maybes)
      and is_let_in_together(pair, plan, with_maybes))
}

// Two halves have the same key just when the query joins their rows.
pub proof fn equal_keys_are_the_join(
  lefts: Screen,
  left: Half,
  rights: Screen,
  right: Half,
  pair: Choice,
) {
  require lefts.side is :left, rights.side is :right, lefts.plan == rights.plan
  require lefts.describes(left), rights.describes(right)
  require has_row(lefts.plan, pair, :left, left.row), has_row(lefts.plan, pair, :right, right.row)

  claim (left.key == right.key) == is_joined(pair, lefts.plan)

  key.same_bytes_mean_same_values(left.row, lefts.key_fields, right.row, rights.key_fields)
}

// A row that's left out for a blank couldn't have been in the answer.
pub proof fn a_blank_costs_no_candidate(screen: Screen, row: Choice, pair: Choice) {
  require has_row(screen.plan, pair, screen.side, row),
    is_candidate(pair, screen.plan, screen.plan.with_maybes)

  claim screen.has_values(row)
}

// Pruning never trades a pair that's let in for one that isn't. Wherever the dropped row would
// have made a candidate, the rival that it was dropped for makes one with the same partner.
// That holds whether or not maybes count, so a suitable pair is never traded for a maybe.
pub proof fn a_rival_makes_a_candidate(
  screen: Screen,
  rival: Half,
  dropped: Half,
  lost: Choice,
  swapped: Choice,
  with_maybes: Bool,
) {
  require screen.describes(rival),
    screen.describes(dropped),
    is_let_in_alone(rival.row, screen.plan, screen.side, with_maybes)
  require is_prunable(screen.plan), rival.key == dropped.key, rival.compared == dropped.compared
  require has_row(screen.plan, lost, screen.side, dropped.row)
  require has_row(screen.plan, swapped, screen.side, rival.row)
  require has_row(screen.plan, swapped, other_side(screen.side), lost)

  claim if is_candidate(lost, screen.plan, with_maybes) {
    is_candidate(swapped, screen.plan, with_maybes)
  }

  key.same_bytes_mean_same_values(rival.row, screen.key_fields, dropped.row, screen.key_fields)
  key.same_bytes_mean_same_values(
    rival.row, screen.compared_fields, dropped.row, screen.compared_fields,
  )
  prove every i in 0..screen.plan.keys.size {
    is_same_value(swapped, screen.key_fields[i], lost, screen.key_fields[i])
  }

  // A condition across the join can't tell the two rows apart.
  prove every field in screen.compared_fields { is_alike(swapped, field, lost, field) }
  prove every condition in screen.plan.conditions {
    if crosses(condition) {
      gets_past(swapped, condition, with_maybes) == gets_past(lost, condition, with_maybes)
    }
  }
}
