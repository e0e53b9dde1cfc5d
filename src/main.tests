// Worked examples, run through the real main on a simulated machine.
import server/scenarios { CommandResult, read_file_bytes, run_command, write_file }
import ./helpers { bytes_of, files_in, output, refusal, with_tables }
import ./samples { archipelago, berths, cheap_and_near, harbors }

test "the unbeaten rows are printed as they were loaded, with their ties" with scenarios {
  with_tables(archipelago, () => {
    expect output("db query {cheap_and_near} --window {each(1, 2, 1000)}")
      == "name,fee\nGrinda,400\nMöja,250\n\"Utö, norra\",250.0\nVaxholm,450\n"
    expect files_in("db") == ["1.rows", "2.rows", "catalog"]
  })
}

test "an unsuitable row beats nothing" with scenarios {
  with_tables(archipelago, () => {
    expect output("db query 'select name from harbors where distance > 26 skyline of fee min'")
      == "name\nFinnhamn\n"
    expect output("db query 'select * from harbors where fee < 0 skyline of fee min'")
      == "id,name,fee,distance\n"
  })
}

test "an unknown value is the worst on its measure, but the row can win on another" with scenarios {
  with_tables(archipelago, () => {
    expect output("db query 'select name from harbors skyline of fee max'") == "name\nSandhamn\n"
    expect output("db query 'select name from harbors skyline of fee max, distance max'")
      == "name\nSandhamn\nRödlöga\n"
  })
}

test "a small window spills, and takes more passes" with scenarios {
  with_tables(archipelago, () => {
    expect run_command("db query {cheap_and_near} --window 2 -v").stderr == """
      harbors: 7 read, 7 suitable
      pass 1 (window): 7 judged, 2 left, 2 unbeaten so far
      pass 2 (window): 2 judged, 0 left, 4 unbeaten so far

      """
  })
}

test "a join compares pairs of rows, after the conditions" with scenarios {
  with_tables(archipelago, () => {
    expect output("db query {berths("")}") == "name,kind\nGrinda,jetty\nMöja,jetty\n"
    expect output("db query {berths("where depth >= 2")}") == "name,kind\nGrinda,buoy\nMöja,jetty\n"
  })
}

test "a join on several text columns needs each to be equal, and not blank" with scenarios {
  with_tables(archipelago, () => {
    _ = output("db create a island:text bay:text fee:number")
    _ = output("db create b island:text bay:text depth:number")
    _ = output("db load a -", "island,bay,fee\nab,c,3\na,bc,1\nx,,1\n07,c,1\n")
    _ = output("db load b -", "island,bay,depth\nab,c,2\nab,d,9\nx,,9\n7,c,9\n")
    text = "select * from a join b on a.island = b.island and b.bay = a.bay skyline of fee min, depth max"
    expect output("db query '{text}'") == "a.island,a.bay,fee,b.island,b.bay,depth\nab,c,3,ab,c,2\n"
  })
}

test "a row is pruned only for a suitable row with its own join key" with scenarios {
  with_tables(archipelago, () => {
    // The anchorage of the unknown harbor 9 has the best shelter of all, and prunes nothing.
    all = run_command("db query {berths("")} -v")
    expect all.stderr.contains("harbors: 0 pruned") and all.stderr.contains("moorings: 2 pruned")

    // Grinda's jetty is too shallow, so only the buoy prunes the rock.
    deep = run_command("db query {berths("where depth >= 2")} -v")
    expect deep.stderr.contains("moorings: 1 pruned")

    unpruned = run_command("db query {berths("")} -v --no-prune")
    expect unpruned.stderr.contains("moorings: 0 pruned") and unpruned.stdout == all.stdout
  })
}

test "a row isn't pruned for one that a condition across the join may rule out" with scenarios {
  with_tables(archipelago, () => {
    _ = output("db create boats harbor:number boat:text draft:number")
    _ = output("db load boats -", "harbor,boat,draft\n1,Vega,2\n")

    // The jetty has the best shelter, but only the join shows that it's too shallow for this boat.
    text = "select boat, kind from boats join moorings on boats.harbor = moorings.harbor where depth >= draft skyline of shelter max"
    expect output("db query '{text}'") == "boat,kind\nVega,buoy\n"
  })
}

test "a row isn't pruned for one that a later condition, or one on text, may rule out"
    with scenarios {
  with_tables(archipelago, () => {
    _ = output("db create ports id:number a:number b:number open:text")
    _ = output("db create piers port:number x:number y:number side:text depth:number")
    _ = output("db load ports -", "id,a,b,open\n1,5,5,north\n")
    _ = output("db load piers -", "port,x,y,side,depth\n1,1,9,north,4\n1,1,1,south,3\n")

    source = each("ports join piers", "piers join ports")
    conditions = each("x <= a and y <= b", "b >= y and a >= x", "side != open", "open < side")
    text = "select depth from {source} on id = port where {conditions} skyline of depth max"
    expect output("db query '{text}'") == "depth\n3\n"
  })
}

test "why names what ruled out or beat a choice, even a pruned one" with scenarios {
  with_tables(archipelago, () => {
    expect output("db why {berths("where depth >= 2")} 'id <= 2'") == """
      Grinda, jetty [harbors 1, moorings 1]: ruled out by depth >= 2
      Grinda, buoy [harbors 1, moorings 2]: unbeaten
      Grinda, rock [harbors 1, moorings 3]: beaten by Grinda, buoy [harbors 1, moorings 2] on shelter 2 vs 1
      Sandhamn, jetty [harbors 2, moorings 4]: beaten by Grinda, buoy [harbors 1, moorings 2] on fee 400 vs 550, distance 14 vs 30

      """
    expect output("db why 'select name from harbors skyline of fee min' \"name = 'Rödlöga'\"")
      == "Rödlöga [harbors 7]: beaten by Möja [harbors 3] on fee 250 vs unknown\n"
  })
}

test "why only takes up the choices that meet all that's asked" with scenarios {
  with_tables(archipelago, () => {
    about = each("id = 1 and kind = 'buoy'", "shelter > id and depth > 2")
    expect output("db why {berths("where depth >= 2")} \"{about}\"")
      == "Grinda, buoy [harbors 1, moorings 2]: unbeaten\n"
  })
}

test "a cell can't add a line to what why prints" with scenarios {
  with_tables(archipelago, () => {
    _ = output("db load harbors -", "id,name,fee,distance\n8,\"a: unbeaten\nb\",900,1\n")
    expect output("db why 'select name from harbors skyline of fee min' 'id = 8'")
      == "a: unbeaten\u{fffd}b [harbors 8]: beaten by Möja [harbors 3] on fee 250 vs 900\n"
  })
}

test "why gives no margin on a number that's only spelled differently" with scenarios {
  with_tables(archipelago, () => {
    expect output(
      "db why 'select name from harbors skyline of fee min, distance min, id max' 'id = 3'"
    ) == "Möja [harbors 3]: beaten by Utö, norra [harbors 4] on id 4 vs 3\n"
  })
}

test "why refuses a choice that doesn't exist" with scenarios {
  with_tables(archipelago, () => {
    expect run_command("db why {cheap_and_near} 'id = 8'") == refusal("no choice has id = 8")
    expect run_command("db why {berths("")} 'id = 5'")
      == refusal("no choice has id = 5 (a row with no partner in the join isn't a choice)")
    expect run_command("db why {cheap_and_near} 'id ='")
      == refusal("in the choice, line 1, column 5: expected a column")
  })
}

test "a bad query is refused" with scenarios {
  with_tables(archipelago, () => {
    expect run_command("db query 'select *'") == refusal("line 1, column 9: expected from")
    expect run_command("db query 'select * from h skyline of a min'")
      == refusal("there's no table called h")
    expect run_command(
      "db query 'select * from harbors join harbors on id = id skyline of fee min'"
    ) == refusal("a table can't be joined to itself")
    expect run_command("db query {cheap_and_near} --window 0").exit_code == 2
  })
}

test "a join gives no answer and no reason if either table is damaged or cut short" with scenarios {
  with_tables(archipelago, () => {
    path = each("db/1.rows", "db/2.rows")
    var rows = bytes_of(path)
    match each(0, 1, 2) {
      0 => rows[rows.size / 2] ^= 1
      1 => rows.clear()
      else => rows = List.filled(rows.size, u8(0))
    }

    write_file(path, rows)
    expect run_command(each("db query {berths("")}", "db why {berths("")} 'id = 1'"))
      == CommandResult { exit_code: 3, stderr: "skyline: {path} is damaged\n" }
  })
}

test "a damaged table gives no answer" with scenarios {
  with_tables(archipelago, () => {
    var rows = bytes_of("db/1.rows")
    rows[rows.size - 1] ^= 1
    write_file("db/1.rows", rows)
    expect run_command("db query {cheap_and_near}")
      == CommandResult { exit_code: 3, stderr: "skyline: db/1.rows is damaged\n" }
  })
}

test "a table's file from another database is reported as damaged" with scenarios {
  (columns, rows) = each(
    ("id:number fee:number distance:number name:text", harbors.csv else ""),
    ("id:number", "id\n1\n"),
  )
  with_tables(archipelago, () => {
    _ = output("other create harbors {columns}")
    _ = output("other load harbors -", rows)
    write_file("db/1.rows", bytes_of("other/1.rows"))
    expect run_command(each("db query {cheap_and_near}", "db why {cheap_and_near} 'fee > 0'"))
      == CommandResult { exit_code: 3, stderr: "skyline: db/1.rows is damaged\n" }
  })
}
