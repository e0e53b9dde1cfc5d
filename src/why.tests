import server/scenarios
import ./helpers { output }
import ./main
import ./model { Berth, Measures, Rule, Trip, crowded_trip }

fn described(berth: Berth) -> Text {
  (harbor, mooring) = berth.numbers
  "{harbor}, {mooring} [harbors {harbor}, moorings {mooring}]"
}

fn expected_start(trip: Trip, unbeaten: [Berth], berth: Berth) -> Text {
  if not trip.suits(berth) { return "{described(berth)}: ruled out by " }
  if unbeaten.has(berth) { return "{described(berth)}: unbeaten" }
  winner = unbeaten.first_where(other => trip.prefers(other, berth)) else panic("it has a winner")
  "{described(berth)}: beaten by {described(winner)} on "
}

type Room = Int where 1 <= it <= 8

test "every choice gets the model's reason" (seed: u64, rule: Rule, measures: Measures, room: Room)
    with scenarios {
  trip = crowded_trip(seed, rule, measures)
  (berths, unbeaten) = (trip.berths(), trip.unbeaten())
  scenarios.run(main.main, autostart: false, () => {
    trip.load()
    printed = output("db why {trip.query()} 'h > 0' --window {room} --buffer {room}")
    lines = printed.lines()
    expect lines.size == berths.size
    for i, berth in berths {
      expect lines[i].starts_with(expected_start(trip, unbeaten, berth))
    }
  })
}
