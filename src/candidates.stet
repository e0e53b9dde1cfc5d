// Finds the choices that meet a query's hard conditions. Only these are ever compared.
import bytes
import ./choice { Choice }
import ./join { Half }
import ./plan { Condition, Field, Plan, Side }
import ./pruner { Pruner }
import ./row_file { RowFile }
import ./search { Search }
import ./sorter

pub fn for_each<E>(search: Search, visit: fn(take Choice) fails E) {
  if search.files.size == 1 { return each_suitable(search, :left, visit) }

  (left, right) = (sorted_halves(search, :left), sorted_halves(search, :right))
  conditions = pair_conditions(search.plan)
  var joined_count = 0, suitable_count = 0
  join.each_pair(left, right, search.database, search.settings.buffer, row => {
    joined_count += 1
    if conditions.all(condition => condition.holds(row)) {
      suitable_count += 1
      visit(row)
    }
  })

  search.note("join: {joined_count} paired, {suitable_count} suitable")
}

// Passes on one table's rows that meet the conditions on that table alone.
fn each_suitable<E>(search: Search, side: Side, visit: fn(take Choice) fails E) {
  conditions = search.plan.conditions.filter(condition => not condition.reads(side.other()))
  measures = search.plan.measures.filter(measure => measure.field.side == side)
  var read_count = 0, suitable_count = 0
  search.files[Int(side)].each(stored => {
    read_count += 1
    var row = match side {
      :left => Choice { costs: [], origin: (read_count, 0), cells: (stored.cells, []) }
      :right => Choice { costs: [], origin: (0, read_count), cells: ([], stored.cells) }
    }

    if conditions.all(condition => condition.holds(row)) {
      row.costs = measures.map(measure => measure.cost(row))
      suitable_count += 1
      visit(row)
    }
  })

  search.note("{search.plan.tables[Int(side)].name}: {read_count} read, {suitable_count} suitable")
}

// Returns one table's suitable rows, sorted for the join, without those that can be pruned.
fn sorted_halves(search: Search, side: Side) -> RowFile<Half> {
  key_fields = search.plan.keys.map(pair => if side is :left { pair.0 } else { pair.1 })
  compared_fields = pair_conditions(search.plan).flat_map(condition => condition.fields_on(side))
  var sorting = sorter.new<Half>(search.database, search.settings.buffer)
  each_suitable(search, side, row => {
    // With a blank in either place, the row can't be in any suitable pair.
    key = encode_values(key_fields, row) else return
    compared = encode_values(compared_fields, row) else return
    sorting.add(Half { key, compared, row })
  })

  var sorted = row_file.scratch<Half>(search.database)
  var pruner = Pruner.new(search.settings.window), pruned_count = 0
  sorting.drain(half => {
    if not search.settings.prunes or pruner.keeps(half) {
      sorted.add(half)
    } else {
      pruned_count += 1
    }
  })

  search.note("{search.plan.tables[Int(side)].name}: {pruned_count} pruned before the join")
  sorted.finish()
}

// These can only be tested after the join.
fn pair_conditions(plan: Plan) -> List<Condition> {
  plan.conditions.filter(condition => condition.reads(:left) and condition.reads(:right))
}

// Returns the same bytes for equal values, however they're spelled, or none if one is blank.
fn encode_values(fields: [Field], row: Choice) -> List<u8>? {
  var encoded = List<u8>()
  for field in fields {
    if field.cell(row).is_empty() { return none }
    match field.kind {
      :text => bytes.encode_to(field.cell(row), edit encoded)
      :number => bytes.encode_to(try field.ordinal(row), edit encoded)
    }
  }

  encoded
}
