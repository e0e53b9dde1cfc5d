// One query over one moment's tables, and how it's to be run. No setting changes the answer.
import system
import ./choice { Capacity }
import ./plan { Plan }
import ./query
import ./row_file { RowFile }
import ./store

pub type Strategy = auto | presort | passes

pub data Settings {
  strategy: Strategy,
  window: Capacity,  // how many rows a pass compares each row with
  buffer: Capacity,  // how many rows a sort or a join holds in memory
  prunes: Bool,
  max_passes: Int?,
  is_verbose: Bool,
}

pub data Search {
  database: Path,
  text: Text,
  plan: Plan,
  files: List<RowFile<store.Row>>,  // There's one for each of the plan's tables.
  settings: Settings,
}

pub fn open(database: Path, text: Str, settings: Settings) -> Search {
  asked = query.parse(text)
  var names: List<Text> = [asked.table_name]
  if asked.join is some(join) { names.push(join.table_name) }

  (tables, files) = store.open_tables(database, names)
  Search { database, text, plan: plan.make(asked, tables), files, settings }
}

pub fn Search.note(self, message: Str) {
  if @settings.is_verbose { Log.line("{system.unquoted_line(message)}") }
}
