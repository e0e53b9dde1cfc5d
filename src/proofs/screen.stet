// Why it's safe to screen, and to prune, one table at a time.
part of screen

// A pair has this row of one table.
spec fn has_row(pair: Choice, side: Side, row: Choice) -> Bool {
  cells_on(pair, side) == cells_on(row, side)
}

// Between them, the two screens and the test after the join apply every condition, and no other.
pub proof fn every_condition_is_applied(plan: Plan, left: Choice, right: Choice, pair: Choice) {
  require has_row(pair, :left, left), has_row(pair, :right, right)

  claim meets_all(pair, plan.conditions)
    == (suits_alone(left, plan, :left)
      and suits_alone(right, plan, :right)
      and suits_together(pair, plan))
}

proof fn own_conditions_carry_over(plan: Plan, side: Side, row: Choice, pair: Choice) {
  require has_row(pair, side, row)

  claim suits_alone(row, plan, side) == suits_alone(pair, plan, side)
}

// Two halves have the same key just when the query joins their rows.
pub proof fn equal_keys_are_the_join(
  lefts: Screen,
  left: Half,
  rights: Screen,
  right: Half,
  pair: Choice,
) {
  require lefts.side is :left, rights.side is :right, lefts.plan == rights.plan
  require lefts.describes(left), rights.describes(right)
  require has_row(pair, :left, left.row), has_row(pair, :right, right.row)

  claim (left.key == right.key) == is_joined(pair, lefts.plan)

  key.same_bytes_mean_same_values(left.row, lefts.key_fields, right.row, rights.key_fields)
  prove every i, fields in lefts.plan.keys {
    is_same_value(pair, fields.0, pair, fields.1)
      == is_same_value(left.row, lefts.key_fields[i], right.row, rights.key_fields[i])
  }
}

// A row that's left out for a blank couldn't have been in the answer.
pub proof fn a_blank_costs_no_candidate(screen: Screen, row: Choice, pair: Choice) {
  require has_row(pair, screen.side, row), is_candidate(pair, screen.plan)

  claim screen.has_values(row)
}

// No unsuitable pair knocks out a suitable one by way of pruning. Wherever the dropped row would
// have made a candidate, the rival that it was dropped for makes one with the same partner.
pub proof fn a_rival_makes_a_suitable_pair(
  screen: Screen,
  rival: Half,
  dropped: Half,
  lost: Choice,
  swapped: Choice,
) {
  require screen.describes(rival),
    screen.describes(dropped),
    suits_alone(rival.row, screen.plan, screen.side)
  require rival.key == dropped.key, rival.compared == dropped.compared
  require has_row(lost, screen.side, dropped.row), has_row(swapped, screen.side, rival.row)
  require has_row(swapped, other_side(screen.side), lost)

  claim if is_candidate(lost, screen.plan) { is_candidate(swapped, screen.plan) }

  key.same_bytes_mean_same_values(rival.row, screen.key_fields, dropped.row, screen.key_fields)
  key.same_bytes_mean_same_values(
    rival.row, screen.compared_fields, dropped.row, screen.compared_fields,
  )
  own_conditions_carry_over(screen.plan, screen.side, rival.row, swapped)
  prove every i in 0..screen.plan.keys.size {
    is_same_value(swapped, screen.key_fields[i], lost, screen.key_fields[i])
  }

  // A condition across the join can't tell the two rows apart.
  prove every field in screen.compared_fields { is_same_value(swapped, field, lost, field) }
  prove every condition in screen.plan.conditions {
    if crosses(condition) { meets(swapped, condition) == meets(lost, condition) }
  }
}
