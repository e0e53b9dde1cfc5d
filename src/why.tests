import sim
import system { FakeDisk }
import tasks
import server/scenarios { run_command }
import ./choice { Choice }
import ./helpers { output, refusal, with_tables }
import ./model { Berth, Trip, crowded_trip, crowded_trip_with_formulas, crowded_trip_with_maybes }
import ./store

fn described(trip: Trip, berths: [Berth], berth: Berth) -> Text {
  (harbor, mooring) = berth.numbers
  if trip.is_joined() {
    return "{harbor}, {mooring} [harbors {harbor}, moorings {mooring}]"
  }

  position = berths.find(berth) else panic("it's one of them")
  "{harbor}, {mooring} [berths {position + 1}]"
}

// The margins that a choice is beaten by are left out.
fn expected_reason(trip: Trip, berths: [Berth], unbeaten: [Berth], berth: Berth) -> Text {
  broken = trip.broken_rules(berth)
  is_maybe = trip.is_maybe(berth)
  if not broken.is_empty() and not is_maybe { return "ruled out by {broken.join(" and ")}" }
  if unbeaten.has(berth) {
    return if is_maybe { "unbeaten, but check {broken.join(" and ")}" } else { "unbeaten" }
  }

  rivals = unbeaten.filter(other => is_maybe or not trip.is_maybe(other))
  winner = rivals.first_where(other => trip.prefers(other, berth)) else panic("it has a winner")
  "beaten by {described(trip, berths, winner)}"
}

type Room = Int where 1 <= it <= 8

fn check_against_model(trip: Trip, room: Room) {
  (berths, unbeaten) = (trip.berths(), trip.unbeaten())
  with_tables([], () => {
    trip.load()
    command = "db why {trip.query()} 'h > 0' --window {room} --buffer {room}"
    if berths.is_empty() {
      hint = if trip.is_joined() {
        " (a row with no partner in the join isn't a choice)"
      } else {
        ""
      }

      expect run_command(command) == refusal("no choice has h > 0{hint}")
      return
    }

    printed = output(command)
    lines = printed.lines()
    expect lines.size == berths.size
    for i, berth in berths {
      expect lines[i].cut_text(" on ").0
        == "{described(trip, berths, berth)}: {expected_reason(trip, berths, unbeaten, berth)}"
    }
  })
}

test "every choice gets the model's reason" (seed: u64, room: Room) with scenarios {
  check_against_model(crowded_trip(seed), room)
}

test "every choice gets the model's reason with formulas" (seed: u64, room: Room) with scenarios {
  check_against_model(crowded_trip_with_formulas(seed), room)
}

test "every choice gets the model's reason with maybes" (seed: u64, room: Room) with scenarios {
  check_against_model(crowded_trip_with_maybes(seed), room)
}

test "with no moorings, there's no choice to ask about" with scenarios {
  check_against_model(Trip { ..crowded_trip(each(u64(1), 2, 3, 4)), moorings: [] }, 1)
}

fn free_harbor(number: Int) -> Choice {
  Choice { costs: [0], origin: (number, 0), cells: (["0"], []) }
}

fn file_of(rows: [Choice], opened: Search) -> RowFile<Choice> {
  var writer = row_file.scratch<Choice>(opened.database)
  for row in rows { writer.add(row) }
  writer.finish()
}

// Returns what why says of a choice if it's given this answer, which may be a wrong one.
fn reasons(row: Choice, answer: [Choice]) -> List<Text> {
  settings = search.Settings {
    strategy: :auto,
    window: 1,
    buffer: 1,
    prunes: true,
    max_passes: none,
    is_verbose: false,
  }

  var lines = List<Text>()
  search.with_open("db", "select fee from harbors skyline of fee min", settings, opened => {
    (asked, listed) = (file_of([row], opened), file_of(answer, opened))
    explain_each(opened, asked, listed, first_of_each_tie(opened, listed), line => lines.push(line))
  })

  lines
}

test "a choice that the answer has lost isn't called unbeaten, even if its twin is there"
    with Fs, Disk, FileInfo, FileControl = FakeDisk.new() {
  sim.allow_panics(1)
  store.create_table("db", "harbors", schema.parse_columns(["fee:number"]))
  (row, twin) = (free_harbor(2), free_harbor(each(1, 3)))
  expect tasks.isolated(() => reasons(row, [twin])) fails tasks.StopReport { .. }
  expect reasons(row, [row, twin].sorted()) == ["0 [harbors 2]: unbeaten"]
}
