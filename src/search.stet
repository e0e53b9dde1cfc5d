// One query over one moment's tables, and how it's to be run. No setting changes the answer.
import io
import system
import ./choice { Capacity }
import ./condition { Condition }
import ./plan { Plan }
import ./query
import ./row_file { RowFile }
import ./store

pub type Strategy = auto | presort | passes

pub data Settings {
  strategy: Strategy,
  window: Capacity,  // how many rows a pass compares each row with
  buffer: Capacity,  // how many rows a sort or a join holds in memory
  prunes: Bool,
  max_passes: Int?,
  is_verbose: Bool,
}

pub data Search {
  database: read io.Folder,
  text: Text,
  plan: Plan,
  files: [RowFile<store.Row>],  // There's one for each of the plan's tables.
  settings: Settings,
}
  where files.size == plan.tables.size,
    plan.is_join()
      or (files.size == 1 and plan.conditions.all(condition => not condition.reads(:right)))

pub fn with_open<E>(path: Path, text: Str, settings: Settings, use: fn(Search) fails E) {
  // Opening them one at a time could mix tables from before and after a change.
  claim store.open_tables.calls.size <= 1

  asked = query.parse(text)
  var names: List<Text> = [asked.table_name]
  if asked.join is some(join) { names.push(join.table_name) }

  database = store.open(path)
  (tables, files) = store.open_tables(database, names)
  use(Search { database, text, plan: plan.make(asked, tables), files, settings })
}

// Returns a search of the same open tables for all the choices that meet other conditions.
pub fn Search.unpruned_with(self, conditions: [Condition]) -> Search {
  Search {
    ..self,
    plan: Plan { ..@plan, conditions, with_maybes: false },
    settings: Settings { ..@settings, prunes: false, is_verbose: false },
  }
}

pub fn Search.note(self, message: Str) {
  if @settings.is_verbose { Log.line("{system.unquoted_line(message)}") }
}
