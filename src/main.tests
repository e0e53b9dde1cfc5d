// Worked examples, run through the real main on a simulated machine.
import server/scenarios { CommandResult, read_file_bytes, run_command, write_file }
import ./helpers { bytes_of, files_in, output, refusal, with_tables }
import ./samples { archipelago, best_berths, cheap_and_near, harbors }

test "the unbeaten rows are printed as they were loaded, with their ties" with scenarios {
  with_tables(archipelago, () => {
    expect output("db query {cheap_and_near} --window {each(1, 2, 1000)}")
      == "name,fee\nGrinda,400\nMöja,250\n\"Utö, norra\",250.0\nVaxholm,450\n"
    expect files_in("db") == ["1.rows", "2.rows", "catalog"]
  })
}

test "an unsuitable row beats nothing" with scenarios {
  with_tables(archipelago, () => {
    expect output("db query 'select name from harbors where distance > 26 skyline of fee min'")
      == "name\nFinnhamn\n"
    expect output("db query 'select * from harbors where fee < 0 skyline of fee min'")
      == "id,name,fee,distance\n"
  })
}

test "an unknown value is the worst on its measure, but the row can win on another" with scenarios {
  with_tables(archipelago, () => {
    expect output("db query 'select name from harbors skyline of fee max'") == "name\nSandhamn\n"
    expect output("db query 'select name from harbors skyline of fee max, distance max'")
      == "name\nSandhamn\nRödlöga\n"
  })
}

test "a small window spills, and takes more passes" with scenarios {
  with_tables(archipelago, () => {
    expect run_command("db query {cheap_and_near} --window 2 -v").stderr == """
      harbors: 7 read, 7 suitable
      pass 1 (window): 7 judged, 2 left, 2 unbeaten so far
      pass 2 (window): 2 judged, 0 left, 4 unbeaten so far

      """
  })
}

test "a bad query is refused" with scenarios {
  with_tables(archipelago, () => {
    expect run_command("db query 'select *'") == refusal("line 1, column 9: expected from")
    expect run_command("db query 'select * from h skyline of a min'")
      == refusal("there's no table called h")
    expect run_command(
      "db query 'select * from harbors join harbors on id = id skyline of fee min'"
    ) == refusal("a table can't be joined to itself")
    expect run_command("db query {cheap_and_near} --window 0").exit_code == 2
  })
}

test "a join gives no answer and no reason if either table is damaged or cut short" with scenarios {
  with_tables(archipelago, () => {
    path = each("db/1.rows", "db/2.rows")
    var rows = bytes_of(path)
    match each(0, 1, 2) {
      0 => rows[rows.size / 2] ^= 1
      1 => rows.clear()
      else => rows = List.filled(rows.size, u8(0))
    }

    write_file(path, rows)
    expect run_command(each("db query {best_berths("")}", "db why {best_berths("")} 'id = 1'"))
      == CommandResult { exit_code: 3, stderr: "skyline: {path} is damaged\n" }
  })
}

test "a damaged table gives no answer" with scenarios {
  with_tables(archipelago, () => {
    var rows = bytes_of("db/1.rows")
    rows[rows.size - 1] ^= 1
    write_file("db/1.rows", rows)
    expect run_command("db query {cheap_and_near}")
      == CommandResult { exit_code: 3, stderr: "skyline: db/1.rows is damaged\n" }
  })
}

test "a table's file from another database is reported as damaged" with scenarios {
  (columns, rows) = each(
    ("id:number fee:number distance:number name:text", harbors.csv else ""),
    ("id:number", "id\n1\n"),
  )
  with_tables(archipelago, () => {
    _ = output("other create harbors {columns}")
    _ = output("other load harbors -", rows)
    write_file("db/1.rows", bytes_of("other/1.rows"))
    expect run_command(each("db query {cheap_and_near}", "db why {cheap_and_near} 'fee > 0'"))
      == CommandResult { exit_code: 3, stderr: "skyline: db/1.rows is damaged\n" }
  })
}
