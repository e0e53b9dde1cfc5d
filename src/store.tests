import file_details
import server/scenarios {
  check_all_or_nothing, check_concurrent, main_host, read_file, read_file_bytes, run_command,
  write_file,
}
import ./helpers { Sample, files_in, output, refusal, with_tables }

// Runs a test's commands on a machine that has a database with one table.
fn with_table(scene: fn()) {
  with_tables([Sample { name: "harbors", columns: "name:text fee:number" }], () => {
    write_file("two.csv", "fee,name\n300,Grinda\n,Möja\n")
    scene()
  })
}

test "tables are made, listed and dropped" with scenarios {
  with_table(() => {
    expect output("db create öar läge:text") == ""
    expect output("db tables") == "harbors (0 rows) name:text fee:number\nöar (0 rows) läge:text\n"
    expect output("db drop harbors") == ""
    expect output("db tables") == "öar (0 rows) läge:text\n"
    expect files_in("db") == ["2.rows", "catalog"]
  })
}

test "a file's number isn't used again, since a query may be about to open it" with scenarios {
  with_table(() => {
    expect output("db drop harbors") == ""
    expect output("db create harbors name:text fee:number") == ""
    expect files_in("db") == ["2.rows", "catalog"]
  })
}

test "a bad request for a table is refused" with scenarios {
  with_table(() => {
    expect run_command("db create harbors a:text")
      == refusal("there's already a table called harbors")
    expect run_command("db create t a:text a:number") == refusal("there are two columns called a")
    expect run_command("db create t a") == refusal("expected NAME:text or NAME:number, not 'a'")
    expect run_command("db create ../t a:text")
      == refusal("'../t' isn't a name: use letters, digits and _, and no digit first")
    expect run_command("db drop t") == refusal("there's no table called t")
    expect run_command("elsewhere drop t") == refusal("there's no database in that folder")
    expect run_command("db create t").exit_code == 2
  })
}

test "a folder with other files isn't taken over" with scenarios {
  with_table(() => {
    write_file("mine/7.rows", "precious")
    expect run_command("mine create t a:text") == refusal("a new database needs an empty folder")

    lookalike = "checkpoints/{"0".repeat(64)}/notes"
    write_file("mine/{lookalike}", "precious")
    expect run_command("mine clean") == refusal("there's no database in that folder")
    expect files_in("mine") == ["7.rows", lookalike]
  })
}

test "the tables of a folder that can't be written are still listed" with scenarios {
  with_table(() => {
    main_host().run_function(() => file_details.chmod("db", 0o555))
    expect output("db tables") == "harbors (0 rows) name:text fee:number\n"
    expect run_command("db drop harbors").exit_code == 3
  })
}

test "a refused load doesn't remove the file that it was given" with scenarios {
  with_table(() => {
    write_file("db/2026.rows", "name,price\nUtö,400\n")
    expect run_command("db load harbors db/2026.rows") == refusal(header_message)
    expect files_in("db") == ["1.rows", "2026.rows", "catalog"]
  })
}

test "a load adds rows, or replaces them" with scenarios {
  with_table(() => {
    expect output("db load harbors two.csv") == ""
    expect output("db load harbors -", "\u{feff}name,fee\r\n\"Utö,\nnorra\",1.5") == ""
    expect output("db tables") == "harbors (3 rows) name:text fee:number\n"
    expect output("db load harbors two.csv --replace") == ""
    expect output("db tables") == "harbors (2 rows) name:text fee:number\n"
    expect files_in("db") == ["2.rows", "catalog"]
  })
}

test "an empty line isn't a row, even in a table of one column" with scenarios {
  with_table(() => {
    expect output("db create fees fee:number") == ""
    expect output("db load fees -", "fee\n\n\"\"\n\n") == ""
    expect output("db query 'select * from fees skyline of fee min'") == "fee\n\"\"\n"
  })
}

const header_message = "the first line has to name the table's columns, in any order: name,fee"

test "one bad line refuses the whole load" with scenarios {
  (input, message) = each(
    ("", header_message),
    ("name\n", header_message),
    ("name,name\n", header_message),
    ("name,fee,depth\n", header_message),
    ("name,fee\na,1\nb\n", "line 3: expected 2 cells, but found 1"),
    ("name,fee\na,1\nb,2,5\n", "line 3: expected 2 cells, but found 3"),
    (
      "name,fee\na,1\nb,free\n",
      "line 3: fee has to be a number of up to 17 digits, such as 2.5, not 'free'",
    ),
    ("name,fee\na,1\n\"b,2\n", "line 3: a quote isn't closed"),
  )
  with_table(() => {
    expect output("db load harbors two.csv") == ""
    expect run_command("db load harbors - {each("", "--replace")}", input: input)
      == refusal(message)
    expect output("db tables") == "harbors (2 rows) name:text fee:number\n"
  })
}

test "a refused load gives back its space" with scenarios {
  with_table(() => {
    expect run_command(
      "db load harbors -",
      input: "name,fee\n{"x".repeat(70_000)},1\nbad",
    ).exit_code == 1
    expect read_file_bytes("db/1.rows")?.size == 0
  })
}

table Change   | arguments: Str {
  create_first | "new create t a:text"
  create       | "db create t a:text"
  add          | "db load harbors two.csv"
  replace      | "db load harbors two.csv --replace"
  drop         | "db drop harbors"
}

// Opposite measures keep every row that has a fee.
const list_harbors = "db query 'select * from harbors skyline of fee min, fee max'"
const reads: List<Text> = ["db tables", "new tables", list_harbors]

test "whatever fails, a change is whole or absent" with scenarios {
  set_time_limit(120s)
  change = each(Change.all)
  with_table(() => {
    expect output("db load harbors -", "name,fee\nUtö,400\n") == ""
    check_all_or_nothing(change.arguments, reads: reads)
  })
}

test "no command removes a file that the database can't have made" (number: u16, is_padded: Bool)
    with scenarios {
  // Its own files can only have reached number 3, and are never padded.
  name = if is_padded { "0{number}.rows" } else { "{Int(number) + 4}.rows" }
  command = each("db clean", "db drop nothing", Change.replace.arguments, Change.drop.arguments)
  with_table(() => {
    for mine in [name, "0.rows"] { write_file("db/{mine}", "precious") }
    _ = run_command(command)
    for mine in [name, "0.rows"] { expect read_file("db/{mine}") == "precious" }
  })
}

test "two changes at once act as if one ran after the other" (first: Change, second: Change)
    with scenarios {
  set_time_limit(120s)
  with_table(() => check_concurrent(first.arguments, second.arguments, reads: reads))
}

test "a query sees a table as it was before a change, or after it" with scenarios {
  set_time_limit(120s)
  change = each(Change.add, :replace, :drop)
  is_query_paused = each(true, false)
  with_table(() => {
    expect output("db load harbors -", "name,fee\nUtö,400\n") == ""
    if is_query_paused {
      check_concurrent(list_harbors, change.arguments, reads: reads)
    } else {
      check_concurrent(change.arguments, list_harbors, reads: reads)
    }
  })
}
