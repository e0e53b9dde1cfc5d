// Finds the choices that are let in: the suitable ones, which meet a query's hard conditions, and
// its maybes if it asks for them. Only these are ever compared. `-v` calls them all suitable.
import ./choice { Choice }
import ./definition { hides_no_unknown }
import ./join { Half }
import ./pruner { Pruner }
import ./row_file { RowFile }
import ./screen { PairScreen, Screen, can_prune, costs_on, is_prunable, is_let_in_alone }
import ./search { Search }
import ./sorter

pub fn for_each<E>(search: Search, visit: fn(take Choice) fails E) {
  claim before sorted_halves(_, screen) { screen.plan == search.plan }

  if not search.plan.is_join() {
    return each_let_in(search, Screen.new(search.plan, :left), visit)
  }

  left = sorted_halves(search, Screen.new(search.plan, :left))
  right = sorted_halves(search, Screen.new(search.plan, :right))
  pairs = PairScreen.new(search.plan)
  var joined_count = 0, let_in_count = 0
  join.each_pair(left, right, search.database, search.settings.buffer, pair => {
    joined_count += 1
    var row = pair
    definition.work_out(search.plan.definitions, :both, edit row)
    if pairs.admit(edit row) {
      let_in_count += 1
      visit(row)
    }
  })

  search.note("join: {joined_count} paired, {let_in_count} suitable")
}

// Passes on one table's rows that aren't ruled out by the conditions on that table alone.
fn each_let_in<E>(search: Search, screen: Screen, visit: fn(take Choice) fails E) {
  side = screen.side
  var read_count = 0, let_in_count = 0
  search.files[Int(side)].each(stored => {
    read_count += 1
    var row = if side is :left {
      Choice { costs: [], origin: (read_count, 0), cells: (stored.cells, []) }
    } else {
      Choice { costs: [], origin: (0, read_count), cells: ([], stored.cells) }
    }

    definition.work_out(search.plan.definitions, side, edit row)
    fit = screen.fit(row)
    if fit is not :ruled_out {
      row.is_maybe = fit is :maybe
      row.costs = screen.costs(row)
      let_in_count += 1
      visit(row)
    }
  })

  search.note("{search.plan.tables[Int(side)].name}: {read_count} read, {let_in_count} suitable")
}

// Returns one table's rows that are let in, sorted for the join, without those that can be pruned.
fn sorted_halves(search: Search, screen: Screen) -> RowFile<Half> {
  // Conditions come first, so only a row that's let in can be a rival. Its key and compared values
  // are the screen's, as `a_rival_makes_a_candidate` needs.
  claim before sorter.Sorter<Half>.add(_, half) {
    is_let_in_alone(half.row, screen.plan, screen.side, screen.plan.with_maybes)
      and screen.describes(half)
  }

  claim before sorter.Sorter<Half>.add(_, half) {
    half.row.is_maybe == not is_let_in_alone(half.row, screen.plan, screen.side, with_maybes: false)
  }

  claim before sorter.Sorter<Half>.add(_, half) {
    half.row.costs == costs_on(half.row, screen.plan, screen.side)
  }

  claim before sorter.Sorter<Half>.add(_, half) {
    hides_no_unknown(half.row, search.plan.definitions, screen.side)
  }

  claim before Pruner.keeps(_, _) { is_prunable(search.plan) }

  // Every row that the pruner keeps goes on to the join.
  claim if succeeds {
    every Pruner.keeps(_, half) returned is_kept { not is_kept or result.added.has(half) }
  }

  var sorting = sorter.new<Half>(search.database, search.settings.buffer)
  each_let_in(search, screen, row => {
    if screen.half(row) is some(half) { sorting.add(half) }
  })

  prunes = search.settings.prunes and can_prune(search.plan)
  var sorted = row_file.scratch<Half>(search.database)
  var pruner = Pruner.new(search.settings.window), pruned_count = 0
  sorting.drain(half => {
    if not prunes or pruner.keeps(half) { sorted.add(half) } else { pruned_count += 1 }
  })

  search.note("{search.plan.tables[Int(screen.side)].name}: {pruned_count} pruned before the join")
  sorted.finish()
}
