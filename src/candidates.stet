// Finds the choices that meet a query's hard conditions. Only these are ever compared.
import bytes
import ./choice { Choice }
import ./join { Half }
import ./plan { Field, Side }
import ./row_file { RowFile }
import ./search { Search }
import ./sorter

pub fn for_each<E>(search: Search, visit: fn(take Choice) fails E) {
  if search.files.size == 1 { return each_suitable(search, :left, visit) }

  (left, right) = (sorted_halves(search, :left), sorted_halves(search, :right))
  conditions = search.plan.conditions.filter(each => each.reads(:left) and each.reads(:right))
  var joined_count = 0, suitable_count = 0
  join.each_pair(left, right, search.database, search.settings.buffer, row => {
    joined_count += 1
    if conditions.all(condition => condition.holds(row)) {
      suitable_count += 1
      visit(row)
    }
  })

  search.note("join: {joined_count} paired, {suitable_count} suitable")
}

// Passes on one table's rows that meet the conditions on that table alone.
fn each_suitable<E>(search: Search, side: Side, visit: fn(take Choice) fails E) {
  conditions = search.plan.conditions.filter(condition => not condition.reads(side.other()))
  measures = search.plan.measures.filter(measure => measure.field.side == side)
  var read_count = 0, suitable_count = 0
  search.files[Int(side)].each(stored => {
    read_count += 1
    var row = match side {
      :left => Choice { costs: [], origin: (read_count, 0), cells: (stored.cells, []) }
      :right => Choice { costs: [], origin: (0, read_count), cells: ([], stored.cells) }
    }

    if conditions.all(condition => condition.holds(row)) {
      row.costs = measures.map(measure => measure.cost(row))
      suitable_count += 1
      visit(row)
    }
  })

  search.note("{search.plan.tables[Int(side)].name}: {read_count} read, {suitable_count} suitable")
}

fn sorted_halves(search: Search, side: Side) -> RowFile<Half> {
  key_fields = search.plan.keys.map(pair => if side is :left { pair.0 } else { pair.1 })
  var sorting = sorter.new<Half>(search.database, search.settings.buffer)
  each_suitable(search, side, row => {
    if encode_values(key_fields, row) is some(key) { sorting.add(Half { key, row }) }
  })

  var sorted = row_file.scratch<Half>(search.database)
  sorting.drain(half => sorted.add(half))
  sorted.finish()
}

// Returns the same bytes for equal values, however they're spelled, or none if one is blank.
fn encode_values(fields: [Field], row: Choice) -> List<u8>? {
  var encoded = List<u8>()
  for field in fields {
    if field.cell(row).is_empty() { return none }
    match field.kind {
      :text => bytes.encode_to(field.cell(row), edit encoded)
      :number => bytes.encode_to(try field.ordinal(row), edit encoded)
    }
  }

  encoded
}
