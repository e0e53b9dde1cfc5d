// Worked examples, run through the real main on a simulated machine.
import server/scenarios { CommandResult, read_file_bytes, run_command, write_file }
import ./helpers { bytes_of, files_in, output, refusal, with_tables }
import ./samples { archipelago, best_berths, cheap_and_near, harbors }

test "the unbeaten rows are printed as they were loaded, with their ties" with scenarios {
  with_tables(archipelago, () => {
    expect output("db query {cheap_and_near} --window {each(1, 2, 1000)}")
      == "name,fee\nGrinda,400\nMöja,250\n\"Utö, norra\",250.0\nVaxholm,450\n"
    expect files_in("db") == ["1.rows", "2.rows", "catalog"]
  })
}

test "an unsuitable row beats nothing" with scenarios {
  with_tables(archipelago, () => {
    expect output("db query 'select name from harbors where distance > 26 skyline of fee min'")
      == "name\nFinnhamn\n"
    expect output("db query 'select * from harbors where fee < 0 skyline of fee min'")
      == "id,name,fee,distance\n"
  })
}

test "an unknown value is the worst on its measure, but the row can win on another" with scenarios {
  with_tables(archipelago, () => {
    expect output("db query 'select name from harbors skyline of fee max'") == "name\nSandhamn\n"
    expect output("db query 'select name from harbors skyline of fee max, distance max'")
      == "name\nSandhamn\nRödlöga\n"
  })
}

test "a small window spills, and takes more passes" with scenarios {
  with_tables(archipelago, () => {
    expect run_command("db query {cheap_and_near} --window 2 -v").stderr == """
      harbors: 7 read, 7 suitable
      pass 1 (window): 7 judged, 2 left, 2 unbeaten so far
      pass 2 (window): 2 judged, 0 left, 4 unbeaten so far

      """
  })
}

test "a bad query is refused" with scenarios {
  with_tables(archipelago, () => {
    expect run_command("db query 'select *'") == refusal("line 1, column 9: expected from")
    expect run_command("db query 'select * from h skyline of a min'")
      == refusal("there's no table called h")
    expect run_command(
      "db query 'select * from harbors join harbors on id = id skyline of fee min'"
    ) == refusal("a table can't be joined to itself")
    expect run_command("db query {cheap_and_near} --window 0").exit_code == 2
  })
}
