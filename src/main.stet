// The command line: it reads the arguments, calls the engine, and turns failures into exit codes.
import cli
import io
import system
import ./csv_input
import ./row_file { Damaged }
import ./schema { Refused }
import ./store

// Keeps tables in a folder, and finds the rows that nothing else beats.
data Options { database: cli.File, command: Command }

Options is cli.Cli { database as "DIR", command as "COMMAND" }

type Command =
  | create(name: Text, columns: Declarations)    // make a table, with columns such as fee:number
  | load(name: Text, csv: cli.FileOrDash, Load)  // add rows from a CSV file, or from - for stdin
  | drop(name: Text)                             // remove a table
  | tables                                       // list the tables

type Declarations = List<Text> where it.size > 0

data Load {
  replace: Bool,  // discard the rows that the table has
}

table Exit       | code: u8 {
  done           | 0
  refused        | 1
  storage_failed | 3
}

fn run(database: Path, command: Command) -> Exit {
  match command {
    :create(name, columns) => store.create_table(database, name, schema.parse_columns(columns))
    :load(name, csv, options) => load(database, name, csv.path(), options)
    :drop(name) => store.drop_table(database, name)
    :tables => list_tables(database)
  }

  :done
}

fn load(database: Path, name: Str, csv: Path?, options: Load) {
  var input = io.reader_or_stdin(csv)
  store.load(database, name, options.replace, (columns, edit writer) => {
    csv_input.each_row(edit input, columns, row => writer.add(row))
  })
}

fn list_tables(database: Path) {
  for each in store.tables(database) {
    columns = each.columns.map(column => "{column.name}:{column.kind.name}").join(" ")
    Console.print("{each.name} ({each.extent.rows.with_noun("row", "rows")}) {columns}")
  }
}

fn report(exit: Exit, message: Str) -> u8 {
  io.report(exit.code, "skyline: {system.unquoted_line(message)}")
}

fn main() -> u8 {
  options = cli.read<Options>("skyline") catch e { return cli.report(e) }
  exit = run(options.database.path(), options.command) catch e {
    return match e {
      Refused(refused) => report(:refused, refused.message)
      Damaged(damaged) => report(:storage_failed, "{damaged.file_name} is damaged")
      io.Error(error) => report(:storage_failed, error.unquoted())
    }
  }

  exit.code
}
