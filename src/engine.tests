import server/scenarios { run_command }
import ./helpers { Room, output, with_tables }
import ./model { Trip, crowded_trip, crowded_trip_with_formulas, crowded_trip_with_maybes }
import ./search { Strategy }

data Tuning { strategy: Strategy, window: Room, buffer: Room, no_prune: Bool }

fn Tuning.options(self) -> Text {
  "--strategy {@strategy.name} --window {@window} --buffer {@buffer}"
    + if @no_prune { " --no-prune" } else { "" }
}

fn check_against_model(trip: Trip, tuning: Tuning) {
  with_tables([], () => {
    trip.load()
    expect output("db query {trip.query()} {tuning.options()}") == trip.expected_csv()
  })
}

test "the answer is the model's" (trip: Trip, tuning: Tuning) with scenarios {
  check_against_model(trip, tuning)
}

test "the answer is the model's on crowded tables" (seed: u64, tuning: Tuning) with scenarios {
  check_against_model(crowded_trip(seed), tuning)
}

test "the answer is the model's with formulas" (seed: u64, tuning: Tuning) with scenarios {
  check_against_model(crowded_trip_with_formulas(seed), tuning)
}

test "the answer is the model's with maybes" (seed: u64, tuning: Tuning) with scenarios {
  check_against_model(crowded_trip_with_maybes(seed), tuning)
}

// Returns the method of each pass, for rows in which x and y pull against each other, or don't.
fn methods(options: Str, is_trade_off: Bool) -> List<Text> {
  rows = List.filled_by(9, i => "{i},{if is_trade_off { -i } else { -(i % 3) }}\n").join("")
  _ = output("db load points - --replace", "x,y\n{rows}")
  log = run_command("db query 'select * from points skyline of x min, y min' -v {options}").stderr
  log.lines().filter_map(line => line.cut('(').1.map(rest => Text(rest.cut(')').0)))
}

test "a query presorts only when a pass leaves most of its rows, unless it's given a strategy"
    with scenarios {
  with_tables([], () => {
    _ = output("db create points x:number y:number")
    expect methods("--window 3", is_trade_off: true) == ["window", "presort", "sorted"]
    expect methods("--window 2", is_trade_off: false) == ["window", "window"]
    expect methods("--window 3 --strategy passes", is_trade_off: true)
      == ["window", "window", "window"]
    expect methods("--window 3 --strategy presort", is_trade_off: false) == ["presort"]
  })
}
