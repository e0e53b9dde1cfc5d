// Queries that end in `with maybes`, run through the real main on a simulated machine.
import server/scenarios { run_command }
import ./helpers { Sample, output, refusal, with_tables }

const harbors = Sample {
  name: "harbors",
  columns: "id:number name:text fee:number distance:number",
  csv: """
    id,name,fee,distance
    1,Vaxholm,450,9
    2,Grinda,400,16
    3,Finnhamn,300,25
    4,Sandhamn,550,30
    5,Rödlöga,,42
    6,Möja,250,33
    """,
}

const moorings = Sample {
  name: "moorings",
  columns: "harbor:number kind:text depth:number shelter:number",
  csv: """
    harbor,kind,depth,shelter
    1,jetty,3.5,3
    2,jetty,1.6,5
    2,buoy,4,3
    2,rock,,2
    3,jetty,3,4
    3,rock,,4
    4,jetty,,5
    5,anchor,,5
    6,anchor,,2
    6,rock,,3
    ,buoy,9,5
    """,
}

const uncharted: List<Sample> = [harbors, moorings]

const berths = "select name, kind from harbors join moorings on id = harbor"

const tonight =
  "{berths} where depth >= 2 and fee <= 500 skyline of fee min, distance min, shelter max"

fn each_way() -> Text {
  each("", "--window 1 --buffer 1", "--strategy presort --window 1", "--no-prune")
}

test "maybes are listed with what to check, and only if they're asked for" with scenarios {
  with_tables(uncharted, () => {
    expect output("db query '{tonight} with maybes' {each_way()}") == """
      name,kind,check
      Vaxholm,jetty,
      Grinda,buoy,
      Finnhamn,jetty,
      Finnhamn,rock,depth >= 2
      Rödlöga,anchor,depth >= 2 and fee <= 500
      Möja,rock,depth >= 2

      """
    expect output("db query '{tonight}'")
      == "name,kind\nVaxholm,jetty\nGrinda,buoy\nFinnhamn,jetty\n"
    expect run_command("db query '{tonight} with doubts'")
      == refusal("line 1, column 144: expected maybes")
  })
}

test "an unknown from let makes a maybe, even if it reads no table" with scenarios {
  with_tables(uncharted, () => {
    text = "select name, nights from harbors let nights = fee * 2 where nights <= 800 skyline of nights min, distance max WITH Maybes"
    expect output("db query '{text}' --window 1")
      == "name,nights,check\nRödlöga,,nights <= 800\nMöja,500,\n"
    expect output(
      "db query '{berths} let x = 1 / 0 where x > 1 skyline of distance min with maybes'"
    ) == "name,kind,check\nVaxholm,jetty,x > 1\n"
  })
}

// The reef is a maybe, and has better shelter than any other mooring in its harbor.
const reef = "harbor,kind,depth,shelter\n2,reef,,9\n2,pier,3,1\n"

test "a maybe never knocks out a choice that meets the conditions, nor prunes it" with scenarios {
  with_tables(uncharted, () => {
    _ = output("db load moorings -", reef)
    rule = each("depth >= 2", "depth >= id")
    text = "{berths} where id = 2 and {rule} skyline of shelter max with maybes"
    expect output("db query '{text}' {each_way()}")
      == "name,kind,check\nGrinda,buoy,\nGrinda,reef,{rule}\n"
  })
}

test "maybes are pruned before the join too" with scenarios {
  with_tables(uncharted, () => {
    // Grinda's rock goes for its buoy, and Möja's anchorage for its rock.
    expect run_command("db query '{tonight} with maybes' -v").stderr.contains("moorings: 2 pruned")
  })
}

test "blank text makes a maybe, and its conditions are quoted as they're written" with scenarios {
  with_tables(uncharted, () => {
    _ = output("db load harbors -", "id,name,fee,distance\n7,,100,50\n")
    text =
      "select id from harbors where name!='a,b' AND  ''  !=  name skyline of fee min with maybes"
    expect output("db query \"{text}\"") == "id,check\n6,\n7,\"name!='a,b' and ''  !=  name\"\n"
    expect output(
      "db query \"select id from harbors where name = '' skyline of id min with maybes\""
    ) == "id,check\n7,name = ''\n"
  })
}

test "with maybes, the last column is always headed check" with scenarios {
  with_tables(uncharted, () => {
    expect output("db query 'select * from harbors let check = 1 skyline of fee min with maybes'")
      == "id,name,fee,distance,check,check\n6,Möja,250,33,1,\n"
    expect output("db query 'select id from harbors where id < 0 skyline of fee min with maybes'")
      == "id,check\n"
  })
}

test "why says what to check, what beat a maybe, and all that ruled out a choice" with scenarios {
  with_tables(uncharted, () => {
    expect output("db why '{tonight} with maybes' 'id >= 2' {each_way()}") == """
      Grinda, jetty [harbors 2, moorings 2]: ruled out by depth >= 2
      Grinda, buoy [harbors 2, moorings 3]: unbeaten
      Grinda, rock [harbors 2, moorings 4]: beaten by Grinda, buoy [harbors 2, moorings 3] on shelter 3 vs 2
      Finnhamn, jetty [harbors 3, moorings 5]: unbeaten
      Finnhamn, rock [harbors 3, moorings 6]: unbeaten, but check depth >= 2
      Sandhamn, jetty [harbors 4, moorings 7]: ruled out by depth >= 2 and fee <= 500
      Rödlöga, anchor [harbors 5, moorings 8]: unbeaten, but check depth >= 2 and fee <= 500
      Möja, anchor [harbors 6, moorings 9]: beaten by Möja, rock [harbors 6, moorings 10] on shelter 3 vs 2
      Möja, rock [harbors 6, moorings 10]: unbeaten, but check depth >= 2

      """
  })
}

test "a blank still fails the conditions that pick what why explains" with scenarios {
  with_tables(uncharted, () => {
    about = each("id = 3 and depth > 0", "id = 3 and depth >= id")
    expect output("db why '{tonight} with maybes' '{about}'")
      == "Finnhamn, jetty [harbors 3, moorings 5]: unbeaten\n"
    expect run_command("db why '{tonight} with maybes' 'with maybes'").exit_code == 1
  })
}

test "why never says that a maybe beat a choice that meets the conditions" with scenarios {
  with_tables(uncharted, () => {
    _ = output("db load moorings - --replace", "{reef}2,buoy,4,3\n")
    expect output("db why '{berths} where depth >= 2 skyline of shelter max with maybes' 'id = 2'")
      == """
        Grinda, reef [harbors 2, moorings 1]: unbeaten, but check depth >= 2
        Grinda, pier [harbors 2, moorings 2]: beaten by Grinda, buoy [harbors 2, moorings 3] on shelter 3 vs 1
        Grinda, buoy [harbors 2, moorings 3]: unbeaten

        """
  })
}
