import server/scenarios
import ./helpers { output }
import ./main
import ./model { Measures, Rule, Trip, crowded_trip }

type Room = Int where 1 <= it <= 5

data Tuning { window: Room, buffer: Room, no_prune: Bool }

fn Tuning.options(self) -> Text {
  "--window {@window} --buffer {@buffer}" + if @no_prune { " --no-prune" } else { "" }
}

fn check_against_model(trip: Trip, tuning: Tuning) {
  scenarios.run(main.main, autostart: false, () => {
    trip.load()
    expect output("db query {trip.query()} {tuning.options()}") == trip.expected_csv()
  })
}

test "the answer is the model's" (trip: Trip, tuning: Tuning) with scenarios {
  check_against_model(trip, tuning)
}

test "the answer is the model's on crowded tables" (
  seed: u64,
  rule: Rule,
  measures: Measures,
  tuning: Tuning,
) with scenarios {
  check_against_model(crowded_trip(seed, rule, measures), tuning)
}
