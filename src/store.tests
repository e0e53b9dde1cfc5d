import server/scenarios {
  CommandResult, check_all_or_nothing, check_concurrent, read_file_bytes, run_command, write_file,
}
import ./helpers { files_in, output, refusal }
import ./main

// Runs a test's commands on a machine that has a database with one table.
fn with_table(scene: fn()) {
  scenarios.run(main.main, autostart: false, () => {
    expect output("db create harbors name:text fee:number") == ""
    scene()
  })
}

test "tables are made, listed and dropped" with scenarios {
  with_table(() => {
    expect output("db create öar läge:text") == ""
    expect output("db tables") == "harbors (0 rows) name:text fee:number\nöar (0 rows) läge:text\n"
    expect output("db drop harbors") == ""
    expect output("db tables") == "öar (0 rows) läge:text\n"
    expect files_in("db") == ["2.rows", "catalog"]
  })
}

test "a bad request for a table is refused" with scenarios {
  with_table(() => {
    expect run_command("db create harbors a:text")
      == refusal("there's already a table called harbors")
    expect run_command("db create t a:text a:number") == refusal("there are two columns called a")
    expect run_command("db create t a") == refusal("expected NAME:text or NAME:number, not 'a'")
    expect run_command("db create ../t a:text")
      == refusal("'../t' isn't a name: use letters, digits and _, and no digit first")
    expect run_command("db drop t") == refusal("there's no table called t")
    expect run_command("elsewhere drop t") == refusal("there's no database in that folder")
    expect run_command("db create t").exit_code == 2
  })
}

test "a folder with other files isn't taken over" with scenarios {
  with_table(() => {
    write_file("mine/7.rows", "precious")
    expect run_command("mine create t a:text") == refusal("there's no database in that folder")
    expect files_in("mine") == ["7.rows"]
  })
}

test "a damaged catalog is reported, and not replaced" with scenarios {
  with_table(() => {
    var catalog = read_file_bytes("db/catalog") else panic("it was just saved")
    catalog[catalog.size - 1] ^= 1
    write_file("db/catalog", catalog)
    expect run_command("db create t a:text")
      == CommandResult { exit_code: 3, stderr: "skyline: db/catalog is damaged\n" }
  })
}

table Change   | arguments: Str {
  create_first | "new create t a:text"
  create       | "db create t a:text"
  drop         | "db drop harbors"
}

const reads: List<Text> = ["db tables", "new tables"]

test "whatever fails, a change is whole or absent" with scenarios {
  change = each(Change.all)
  with_table(() => check_all_or_nothing(change.arguments, reads: reads))
}

test "two changes at once act as if one ran after the other" (first: Change, second: Change)
    with scenarios {
  with_table(() => check_concurrent(first.arguments, second.arguments, reads: reads))
}
