// Worked examples, run through the real main on a simulated machine.
import server/scenarios { run_command, write_file }
import ./helpers { Sample, files_in, output, refusal, with_tables }
import ./samples { archipelago, cheap_and_near }

test "the unbeaten rows are printed as they were loaded, with their ties" with scenarios {
  with_tables(archipelago, () => {
    expect output("db query {cheap_and_near} --window {each(1, 2, 1000)}")
      == "name,fee\nGrinda,400\nMöja,250\n\"Utö, norra\",250.0\nVaxholm,450\n"
    expect files_in("db") == ["1.rows", "2.rows", "catalog"]
  })
}

test "an unsuitable row beats nothing" with scenarios {
  with_tables(archipelago, () => {
    expect output("db query 'select name from harbors where distance > 26 skyline of fee min'")
      == "name\nFinnhamn\n"
    expect output("db query 'select * from harbors where fee < 0 skyline of fee min'")
      == "id,name,fee,distance\n"
  })
}

test "an unknown value is the worst on its measure, but the row can win on another" with scenarios {
  with_tables(archipelago, () => {
    expect output("db query 'select name from harbors skyline of fee max'") == "name\nSandhamn\n"
    expect output("db query 'select name from harbors skyline of fee max, distance max'")
      == "name\nSandhamn\nRödlöga\n"
  })
}

test "a small window spills, and takes more passes" with scenarios {
  with_tables(archipelago, () => {
    expect run_command("db query {cheap_and_near} --window 2 -v").stderr == """
      harbors: 7 read, 7 suitable
      pass 1 (window): 7 judged, 2 left, 2 unbeaten so far
      pass 2 (window): 2 judged, 0 left, 4 unbeaten so far

      """
  })
}

test "a bad query is refused" with scenarios {
  with_tables(archipelago, () => {
    expect run_command("db query 'select *'") == refusal("line 1, column 9: expected from")
    expect run_command("db query 'select * from h skyline of a min'")
      == refusal("there's no table called h")
    expect run_command(
      "db query 'select * from harbors join harbors on id = id skyline of fee min'"
    ) == refusal("a table can't be joined to itself")
    expect run_command("db query {cheap_and_near} --window 0").exit_code == 2
  })
}

test "a table is loaded, kept through a refused load, queried in two runs, and dropped"
    with scenarios {
  query = "db query 'select * from harbors skyline of fee min, distance min'"
  with_tables([Sample { name: "harbors", columns: "name:text fee:number distance:number" }], () => {
    write_file(
      "harbors.csv",
      """
        distance,name,fee
        14,Grinda,400
        26,Möja,250
        30,Sandhamn,550
        26,"Utö, norra",250.0
        9,Vaxholm,450
        5,Rödlöga,

        """,
    )
    expect output("db load harbors harbors.csv") == ""
    expect run_command(
      "db load harbors - --replace",
      input: "name,fee,distance\nNämdö,100,1\nFinnhamn,free,25\n",
    ) == refusal("line 3: fee has to be a number of up to 17 digits, such as 2.5, not 'free'")
    expect output("db tables") == "harbors (6 rows) name:text fee:number distance:number\n"

    paused = run_command("{query} --window 1 --max-passes 1")
    expect paused.exit_code == 4 and paused.stdout == "" and paused.stderr.contains("paused")

    resumed = run_command("{query} --strategy presort -v")
    expect resumed.exit_code == 0 and resumed.stderr.starts_with("resuming after pass 1\n")
    expect resumed.stdout == """
      name,fee,distance
      Grinda,400,14
      Möja,250,26
      "Utö, norra",250.0,26
      Vaxholm,450,9
      Rödlöga,,5

      """

    expect output("db drop harbors") == ""
    expect run_command(query) == refusal("there's no table called harbors")
  })
}
