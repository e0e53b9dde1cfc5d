// The command line: it reads the arguments, calls the engine, and turns failures into exit codes.
import cli
import csv
import io
import system
import ./choice { Capacity }
import ./condition { failed_conditions }
import ./csv_input
import ./engine
import ./row_file { Damaged }
import ./schema { Refused }
import ./search { Search }
import ./store
import ./why
import ./workspace

// Keeps tables in a folder, and finds the rows that nothing else beats.
data Options { database: cli.File, command: Command }

Options is cli.Cli { database as "DIR", command as "COMMAND" }

type Command =
  | create(name: Text, columns: Declarations)  // make a table, with columns such as fee:number
  | load(name: Text, file: cli.FileOrDash, Load)  // add rows from a CSV file, or from - for stdin
  | drop(name: Text)  // remove a table
  | tables  // list the tables
  | query(text: Text, Tuning)  // print the rows that nothing beats, as CSV
  | why(text: Text, choice: Text, Tuning)  // say what beat the choices that meet some conditions
  | clean  // discard what unfinished queries and loads have left

type Declarations = List<Text> where it.size > 0

data Load {
  replace: Bool,  // discard the rows that the table has
}

data Tuning {
  strategy: search.Strategy = :auto,  // sort the rows first, or only make repeated passes
  window: Capacity = 1000,            // how many rows a pass compares each row with
  buffer: Capacity = 100_000,         // how many rows a sort or a join holds in memory
  no_prune: Bool,                     // join every suitable row, without pruning first
  max_passes: PassCount?,             // pause at a checkpoint after this many passes
  verbose: Bool,                      // describe each step on standard error
}

type PassCount = Int where it >= 1

Tuning is cli.Cli { strategy as "--strategy", verbose as "-v --verbose" }

fn Tuning.settings(self) -> search.Settings {
  search.Settings {
    strategy: @strategy,
    window: @window,
    buffer: @buffer,
    prunes: not @no_prune,
    max_passes: @max_passes,
    is_verbose: @verbose,
  }
}

table Exit       | code: u8 {
  done           | 0
  refused        | 1
  storage_failed | 3
  paused         | 4
}

fn run(database: Path, command: Command) -> Exit {
  // The path may come to name another database, so a command opens it once, and then only changes
  // files through that open folder.
  claim io.Folder.open_to_edit.calls.size <= 1
  claim before io.make_folders { not io.Folder.open_to_edit called }
  claim never uses files except [
    files.read,
    io.make_folders,
    io.Folder.open_to_edit,
    io.Folder.create_new,
    io.Folder.lock,
    io.Folder.make_folders,
    io.Folder.open_to_write,
    io.Folder.remove,
    io.Folder.save,
    io.Folder.save_with,
    io.Folder.sync,
    io.File.resize,
    io.File.sync,
    io.File.write_at,
  ]

  match command {
    :create(name, columns) => store.create_table(database, name, schema.parse_columns(columns))
    :load(name, file, options) => load(database, name, file.path(), options)
    :drop(name) => store.drop_table(store.open(database), name)
    :tables => list_tables(store.open(database))
    :query(text, tuning) => {
      search.with_open(database, text, tuning.settings(), opened => print_answer(opened))
    }
    :why(text, about, tuning) => {
      search.with_open(database, text, tuning.settings(), opened => print_reasons(opened, about))
    }
    :clean => clean(store.open(database))
  }

  :done
}

fn load(database: Path, name: Str, file: Path?, options: Load) {
  var input = io.reader_or_stdin(file)
  store.load(store.open(database), name, options.replace, (columns, edit writer) => {
    csv_input.each_row(edit input, columns, row => writer.add(row))
  })
}

fn list_tables(database: io.Folder) {
  for each in store.tables(database) {
    columns = each.columns.map(column => "{column.name}:{column.kind.name}").join(" ")
    print_line("{each.name} ({each.extent.rows.with_noun("row", "rows")}) {columns}")
  }
}

fn print_answer(opened: Search) {
  plan = opened.plan
  answer = engine.answer(opened)
  var writer = csv.Writer.for_programs(',', line_ending: :lf)
  io.with_stdout(add => {
    for field in plan.selected { writer.write_cell(field.label) }
    if plan.with_maybes { writer.write_cell("check") }
    add(writer.take_text())
    answer.each(row => {
      for field in plan.selected { writer.write_cell(field.cell(row)) }
      if plan.with_maybes {
        writer.write_cell(failed_conditions(row, plan.conditions).join(" and "))
      }

      add(writer.take_text())
    })
  })
}

fn print_reasons(opened: Search, about: Str) {
  io.with_stdout(add => why.explain(opened, about, line => add("{line}\n")))
}

fn clean(database: io.Folder) {
  // It has to work on a full disk, so it only removes files and cuts them.
  claim never uses files except [
    files.read,
    io.Folder.lock,
    io.Folder.sync,
    io.Folder.remove,
    row_file.open_and_cut,
  ]

  _ = store.tables(database)  // Nothing is removed from a folder that isn't a database.
  count = workspace.discard_idle(database)
  store.tidy(database)
  print_line("discarded {count.with_noun("unfinished query", "unfinished queries")}")
}

// Unlike `Console.print`, this fails if the line can't be written.
fn print_line(line: Str) { io.with_stdout(add => add("{line}\n")) }

fn report(exit: Exit, message: Str) -> u8 {
  io.report(exit.code, "skyline: {system.unquoted_line(message)}")
}

fn main() -> u8 {
  options = cli.read<Options>("skyline") catch e { return cli.report(e) }
  exit = run(options.database.path(), options.command) catch e {
    return match e {
      Refused(refused) => report(:refused, refused.message)
      Damaged(damaged) => report(:storage_failed, "{damaged.file_name} is damaged")
      engine.Paused(paused) => report(
        :paused,
        "paused after pass {paused.passes}, with {paused.left} left to judge. Run it again to resume",
      )
      io.Error(error) => report(:storage_failed, error.unquoted())
    }
  }

  exit.code
}
