import server/scenarios {
  CommandResult, check_concurrent, main_host, power_loss, read_file_bytes, run_command, write_file,
}
import ./helpers { TightWindow, bytes_of, files_in, output, with_tables }
import ./model { Trip, crowded_trip, crowded_trip_with_formulas, crowded_trip_with_maybes }
import ./samples { best_points, pause_points, points, points_csv, query_points }
import ./search { Strategy }

test "a paused query prints no rows, and resumes after a power cut without reading its tables"
    with scenarios {
  with_tables([points], () => {
    expect run_command("{query_points} --max-passes 1") == CommandResult {
      exit_code: 4,
      stderr: "skyline: paused after pass 1, with 5 left to judge. Run it again to resume\n",
    }

    power_loss()
    write_file("db/1.rows", "unreadable")
    resumed = run_command("{query_points} -v")
    expect resumed.stdout == best_points
      and resumed.stderr.starts_with("resuming after pass 1\npass 2 ")
    expect files_in("db") == ["1.rows", "catalog"]
  })
}

type Change = added_to | replaced | restored

test "a checkpoint isn't used once its table has changed" with scenarios {
  with_tables([points], () => {
    pause_points()
    match each(Change.all) {
      :added_to => _ = output("db load points -", "x,y\n0,0\n")
      :replaced => _ = output("db load points - --replace", points_csv.replace("9,9", "0,0"))
      :restored => {
        // Other files are restored over these, and only their checksum differs.
        _ = output("other create points x:number y:number")
        _ = output("other load points -", points_csv.replace("9,9", "0,0"))
        for name in ["catalog", "1.rows"] { write_file("db/{name}", bytes_of("other/{name}")) }
      }
    }

    expect output(query_points) == "x,y\n0,0\n"
  })
}

test "a paused join starts again once either of its tables has changed" with scenarios {
  joined = "db query 'select x, y, z from points join heights on x = at skyline of x min, y min, z min' --window 2"
  with_tables([points], () => {
    _ = output("db create heights at:number z:number")
    _ = output("db load heights -", "at,z\n1,1\n2,1\n4,1\n")
    expect run_command("{joined} --max-passes 1").exit_code == 4

    (change, rows, expected) = each(
      ("points -", "x,y\n1,0\n", "1,0,1\n"),
      ("heights -", "at,z\n1,0\n", "1,5,0\n2,4,1\n4,2,1\n"),
      ("heights - --replace", "at,z\n1,0\n2,1\n4,1\n", "1,5,0\n2,4,1\n4,2,1\n"),
    )
    _ = output("db load {change}", rows)
    expect output(joined) == "x,y,z\n{expected}"
  })
}

test "a paused query's work isn't used by another query of the same table" with scenarios {
  with_tables([points], () => {
    pause_points()
    expect output("db query 'select * from points skyline of x max, y max'") == "x,y\n9,9\n"
    expect output(query_points) == best_points
  })
}

test "a paused query's work isn't used by one that differs only inside its quotes" with scenarios {
  with_tables([points], () => {
    _ = output("db create bays name:text x:number")
    _ = output("db load bays -", "name,x\na b,1\na b,2\nA b,3\na  b,3\n")
    start = "db query \"select x from bays where name ="
    end = "skyline of x min, x max\" --window 1"
    expect run_command("{start} 'a b' {end} --max-passes 1").exit_code == 4
    expect output("{start} '{each("A b", "a  b")}' {end}") == "x\n3\n"
  })
}

test "whatever fails, no wrong answer is given, and the next run finishes" with scenarios {
  set_time_limit(120s)
  command = "{query_points} --strategy {each("auto", "passes")} --buffer 4"
  with_tables([points], () => {
    first = simulate(() => run_command(command))
    expect if first.exit_code == 0 {
      first.stdout == best_points
    } else {
      best_points.starts_with(first.stdout)
    }

    // With no message, this also shows that no fault leaves a checkpoint without its files.
    expect output(command) == best_points
    expect files_in("db/checkpoints").is_empty()
  })
}

test "two runs of one query both get the answer" with scenarios {
  set_time_limit(120s)
  with_tables([points], () => check_concurrent(query_points, query_points, reads: [query_points]))
}

test "clean frees what unfinished work has left, and nothing else" with scenarios {
  with_tables([points], () => {
    expect output("db clean") == "discarded 0 unfinished queries\n"
    pause_points()
    rows = bytes_of("db/1.rows")
    write_file("db/1.rows", concat([rows, "from a killed load"]))
    write_file("db/2.rows", "from a killed load --replace")
    write_file("db/checkpoints/notes.txt", "mine")

    expect output("db clean") == "discarded 1 unfinished query\n"
    expect files_in("db") == ["1.rows", "catalog", "checkpoints/notes.txt"]
    expect read_file_bytes("db/1.rows") == rows and output(query_points) == best_points
  })
}

test "clean leaves a running query alone" with scenarios {
  set_time_limit(120s)
  with_tables([points], () => check_concurrent(query_points, "db clean", reads: [query_points]))
}

type Runs = List<(Strategy, TightWindow)> where it.size <= 5

fn check_with_pauses(trip: Trip, runs: Runs) {
  with_tables([], () => {
    trip.load()
    for (strategy, window) in runs {
      run = run_command(
        "db query {trip.query()} --max-passes 1 --strategy {strategy.name} --window {window}"
      )
      expect (run.exit_code, run.stdout) == (4, "")
        or run == CommandResult { stdout: trip.expected_csv() }
    }

    expect output("db query {trip.query()}") == trip.expected_csv()
  })
}

test "a query can change its settings at every checkpoint" (seed: u64, runs: Runs) with scenarios {
  check_with_pauses(crowded_trip(seed), runs)
}

test "a query with formulas can change its settings at every checkpoint" (seed: u64, runs: Runs)
    with scenarios {
  check_with_pauses(crowded_trip_with_formulas(seed), runs)
}

test "a query with maybes can change its settings at every checkpoint" (seed: u64, runs: Runs)
    with scenarios {
  check_with_pauses(crowded_trip_with_maybes(seed), runs)
}

test "a query gets its answer, whichever of its new files clean is looking at" with scenarios {
  set_time_limit(120s)
  with_tables([points], () => check_concurrent("{query_points} --buffer 4", "db clean", reads: [
    query_points,
  ]))
}

test "clean removes the temporary files of a killed command, and no others" with scenarios {
  with_tables([points], () => {
    mine: List<Text> = ["tmp-1-2-3", "tmp-1-2-3-x", "tmp-notes"]
    for name in mine { write_file("db/{name}", "") }
    write_file("db/tmp-2027-01-08-1", "precious")
    before = files_in("db")

    command = each("db drop points", "{query_points} --buffer 4")
    _ = simulate(only: [:crash], () => run_command(command))
    _ = output("db clean")
    expect files_in("db").filter(name => name != "1.rows") == before[1..]
  })
}

test "clean frees a paused query's space on a full disk" with scenarios {
  with_tables([points], () => {
    pause_points()
    main_host().edit_disk((edit disk) => { disk.free_bytes = 0 })
    expect output("db clean") == "discarded 1 unfinished query\n"
    expect files_in("db") == ["1.rows", "catalog"]
  })
}
