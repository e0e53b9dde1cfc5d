import sim
import system { FakeDisk }
import tasks
import server/scenarios { run_command }
import ./choice { Choice }
import ./helpers { Room, output, refusal, with_tables }
import ./model { Berth, Trip, crowded_trip, crowded_trip_with_formulas, crowded_trip_with_maybes }
import ./samples { archipelago, best_berths, cheap_and_near, tied_moorings }
import ./store

test "why names what ruled out or beat a choice, even a pruned one" with scenarios {
  with_tables(archipelago, () => {
    expect output("db why {best_berths("where depth >= 2")} 'id <= 2'") == """
      Grinda, jetty [harbors 1, moorings 1]: ruled out by depth >= 2
      Grinda, buoy [harbors 1, moorings 2]: unbeaten
      Grinda, rock [harbors 1, moorings 3]: beaten by Grinda, buoy [harbors 1, moorings 2] on shelter 2 vs 1
      Sandhamn, jetty [harbors 2, moorings 4]: beaten by Grinda, buoy [harbors 1, moorings 2] on fee 400 vs 550, distance 14 vs 30

      """
    expect output("db why 'select name from harbors skyline of fee min' \"name = 'Rödlöga'\"")
      == "Rödlöga [harbors 7]: beaten by Möja [harbors 3] on fee 250 vs unknown\n"
  })
}

test "why only takes up the choices that meet all that's asked" with scenarios {
  with_tables(archipelago, () => {
    about = each("id = 1 and kind = 'buoy'", "shelter > id and depth > 2")
    expect output("db why {best_berths("where depth >= 2")} \"{about}\"")
      == "Grinda, buoy [harbors 1, moorings 2]: unbeaten\n"
  })
}

test "a cell can't add a line to what why prints" with scenarios {
  with_tables(archipelago, () => {
    _ = output("db load harbors -", "id,name,fee,distance\n8,\"a: unbeaten\nb\",900,1\n")
    expect output("db why 'select name from harbors skyline of fee min' 'id = 8'")
      == "a: unbeaten\u{fffd}b [harbors 8]: beaten by Möja [harbors 3] on fee 250 vs 900\n"
  })
}

test "why gives no margin on a number that's only spelled differently" with scenarios {
  with_tables(archipelago, () => {
    expect output(
      "db why 'select name from harbors skyline of fee min, distance min, id max' 'id = 3'"
    ) == "Möja [harbors 3]: beaten by Utö, norra [harbors 4] on id 4 vs 3\n"
  })
}

test "why refuses a choice that doesn't exist" with scenarios {
  with_tables(archipelago, () => {
    expect run_command("db why {cheap_and_near} 'id = 8'") == refusal("no choice has id = 8")
    expect run_command("db why {best_berths("")} 'id = 5'")
      == refusal("no choice has id = 5 (a row with no partner in the join isn't a choice)")
    expect run_command("db why {cheap_and_near} 'id ='")
      == refusal("in the choice, line 1, column 5: expected a column")
  })
}

test "ties and their winners are explained across batches" with scenarios {
  with_tables([tied_moorings], () => {
    text = "select id from moorings where id != 1 skyline of fee min"
    expect output("db why '{text}' 'id >= 1' --buffer 2") == """
      1 [moorings 1]: ruled out by id != 1
      2 [moorings 2]: unbeaten
      3 [moorings 3]: unbeaten
      4 [moorings 4]: unbeaten
      5 [moorings 5]: beaten by 2 [moorings 2] on fee 0 vs 100
      6 [moorings 6]: beaten by 2 [moorings 2] on fee 0 vs 100
      7 [moorings 7]: beaten by 2 [moorings 2] on fee 0 vs 200
      8 [moorings 8]: unbeaten
      9 [moorings 9]: beaten by 2 [moorings 2] on fee 0 vs 50

      """
  })
}

fn described(trip: Trip, berths: [Berth], berth: Berth) -> Text {
  (harbor, mooring) = berth.numbers
  if trip.is_joined() {
    return "{harbor}, {mooring} [harbors {harbor}, moorings {mooring}]"
  }

  position = berths.find(berth) else panic("it's one of them")
  "{harbor}, {mooring} [berths {position + 1}]"
}

// The margins that a choice is beaten by are left out.
fn expected_reason(trip: Trip, berths: [Berth], unbeaten: [Berth], berth: Berth) -> Text {
  broken = trip.broken_rules(berth)
  is_maybe = trip.is_maybe(berth)
  if not broken.is_empty() and not is_maybe { return "ruled out by {broken.join(" and ")}" }
  if unbeaten.has(berth) {
    return if is_maybe { "unbeaten, but check {broken.join(" and ")}" } else { "unbeaten" }
  }

  rivals = unbeaten.filter(other => is_maybe or not trip.is_maybe(other))
  winner = rivals.first_where(other => trip.prefers(other, berth)) else panic("it has a winner")
  "beaten by {described(trip, berths, winner)}"
}

fn check_against_model(trip: Trip, room: Room) {
  (berths, unbeaten) = (trip.berths(), trip.unbeaten())
  with_tables([], () => {
    trip.load()
    command = "db why {trip.query()} 'h > 0' --window {room} --buffer {room}"
    if berths.is_empty() {
      hint = if trip.is_joined() {
        " (a row with no partner in the join isn't a choice)"
      } else {
        ""
      }

      expect run_command(command) == refusal("no choice has h > 0{hint}")
      return
    }

    printed = output(command)
    lines = printed.lines()
    expect lines.size == berths.size
    for i, berth in berths {
      expect lines[i].cut_text(" on ").0
        == "{described(trip, berths, berth)}: {expected_reason(trip, berths, unbeaten, berth)}"
    }
  })
}

test "every choice gets the model's reason" (seed: u64, room: Room) with scenarios {
  check_against_model(crowded_trip(seed), room)
}

test "every choice gets the model's reason with formulas" (seed: u64, room: Room) with scenarios {
  check_against_model(crowded_trip_with_formulas(seed), room)
}

test "every choice gets the model's reason with maybes" (seed: u64, room: Room) with scenarios {
  check_against_model(crowded_trip_with_maybes(seed), room)
}

test "with no moorings, there's no choice to ask about" with scenarios {
  check_against_model(Trip { ..crowded_trip(each(u64(1), 2, 3, 4)), moorings: [] }, 1)
}

fn free_harbor(number: Int) -> Choice {
  Choice { costs: [0], origin: (number, 0), cells: (["0"], []) }
}

fn file_of(rows: [Choice], opened: Search) -> RowFile<Choice> {
  var writer = row_file.scratch<Choice>(opened.database)
  for row in rows { writer.add(row) }
  writer.finish()
}

// Returns what why says of a choice if it's given this answer, which may be a wrong one.
fn reasons(row: Choice, answer: [Choice]) -> List<Text> {
  settings = search.Settings {
    strategy: :auto,
    window: 1,
    buffer: 1,
    prunes: true,
    max_passes: none,
    is_verbose: false,
  }

  var lines = List<Text>()
  search.with_open("db", "select fee from harbors skyline of fee min", settings, opened => {
    (asked, listed) = (file_of([row], opened), file_of(answer, opened))
    explain_each(opened, asked, listed, first_of_each_tie(opened, listed), line => lines.push(line))
  })

  lines
}

test "a choice that the answer has lost isn't called unbeaten, even if its twin is there"
    with Fs, Disk, FileInfo, FileControl = FakeDisk.new() {
  sim.allow_panics(1)
  store.create_table("db", "harbors", schema.parse_columns(["fee:number"]))
  (row, twin) = (free_harbor(2), free_harbor(each(1, 3)))
  expect tasks.isolated(() => reasons(row, [twin])) fails tasks.StopReport { .. }
  expect reasons(row, [row, twin].sorted()) == ["0 [harbors 2]: unbeaten"]
}
