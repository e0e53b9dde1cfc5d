// Finds the choices that meet a query's hard conditions. Only these are ever compared.
import ./choice { Choice }
import ./schema { Refused }
import ./search { Search }

pub fn for_each<E>(search: Search, visit: fn(take Choice) fails E) {
  if search.files.size > 1 { fail Refused { message: "joins aren't supported yet" } }

  var read_count = 0, suitable_count = 0
  search.files[0].each(stored => {
    read_count += 1
    var row = Choice { origin: (read_count, 0), costs: [], cells: (stored.cells, []) }
    if search.plan.conditions.all(condition => condition.holds(row)) {
      row.costs = search.plan.measures.map(measure => measure.cost(row))
      suitable_count += 1
      visit(row)
    }
  })

  search.note("{search.plan.tables[0].name}: {read_count} read, {suitable_count} suitable")
}
