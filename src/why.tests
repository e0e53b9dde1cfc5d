import sim
import tasks
import server/scenarios { run_command }
import ./choice { Choice }
import ./helpers { output, refusal }
import ./main
import ./model { Berth, Trip, crowded_trip, crowded_trip_with_formulas, crowded_trip_with_maybes }
import ./plan { Plan }

fn described(trip: Trip, berths: [Berth], berth: Berth) -> Text {
  (harbor, mooring) = berth.numbers
  if trip.is_joined() {
    return "{harbor}, {mooring} [harbors {harbor}, moorings {mooring}]"
  }

  position = berths.find(berth) else panic("it's one of them")
  "{harbor}, {mooring} [berths {position + 1}]"
}

// The margins that a choice is beaten by are left out.
fn expected_reason(trip: Trip, berths: [Berth], unbeaten: [Berth], berth: Berth) -> Text {
  broken = trip.broken_rules(berth)
  is_maybe = trip.is_maybe(berth)
  if not broken.is_empty() and not is_maybe { return "ruled out by {broken.join(" and ")}" }
  if unbeaten.has(berth) {
    return if is_maybe { "unbeaten, but check {broken.join(" and ")}" } else { "unbeaten" }
  }

  rivals = unbeaten.filter(other => is_maybe or not trip.is_maybe(other))
  winner = rivals.first_where(other => trip.prefers(other, berth)) else panic("it has a winner")
  "beaten by {described(trip, berths, winner)}"
}

type Room = Int where 1 <= it <= 8

fn check_against_model(trip: Trip, room: Room) {
  (berths, unbeaten) = (trip.berths(), trip.unbeaten())
  scenarios.run(main.main, autostart: false, () => {
    trip.load()
    command = "db why {trip.query()} 'h > 0' --window {room} --buffer {room}"
    if berths.is_empty() {
      hint = if trip.is_joined() {
        " (a row with no partner in the join isn't a choice)"
      } else {
        ""
      }

      expect run_command(command) == refusal("no choice has h > 0{hint}")
      return
    }

    printed = output(command)
    lines = printed.lines()
    expect lines.size == berths.size
    for i, berth in berths {
      expect lines[i].cut_text(" on ").0
        == "{described(trip, berths, berth)}: {expected_reason(trip, berths, unbeaten, berth)}"
    }
  })
}

test "every choice gets the model's reason" (seed: u64, room: Room) with scenarios {
  check_against_model(crowded_trip(seed), room)
}

test "every choice gets the model's reason with formulas" (seed: u64, room: Room) with scenarios {
  check_against_model(crowded_trip_with_formulas(seed), room)
}

test "every choice gets the model's reason with maybes" (seed: u64, room: Room) with scenarios {
  check_against_model(crowded_trip_with_maybes(seed), room)
}

test "with no moorings, there's no choice to ask about" with scenarios {
  check_against_model(Trip { ..crowded_trip(each(u64(1), 2, 3, 4)), moorings: [] }, 1)
}

fn tied_row(number: Int) -> Choice { Choice { costs: [1], origin: (number, 0), cells: ([], []) } }

test "a choice that the answer has lost isn't called unbeaten, even if its twin is there" {
  sim.allow_panics(1)
  anything = Plan {
    tables: [],
    definitions: [],
    selected: [],
    keys: [],
    conditions: [],
    measures: [],
    with_maybes: false,
  }

  var inquiry = Inquiry { row: tied_row(2) }
  expect not inquiry.consider(tied_row(1))
  expect tasks.isolated(() => verdict(anything, inquiry)) fails tasks.StopReport { .. }

  expect inquiry.consider(tied_row(2))
  expect verdict(anything, inquiry) == "unbeaten"
}
