// The ways to damage a file, and what each command does about a damaged one.
import server/scenarios { CommandResult, read_file_bytes, remove_file, run_command, write_file }
import ./helpers { Sample, bytes_of, files_in, output, with_tables }
import ./samples {
  archipelago, best_berths, best_points, cheap_and_near, harbors, pause_points, points,
  query_points,
}

// A position wraps around, so -1 is the last byte.
pub type Damage =
  | changed(at: Int)
  | cut(at: Int)
  | zeroed(at: Int)  // It's zeros up to and including that byte, and ends there.
  | shifted(by: u8)
  | replaced(by: List<u8>)

// Each kind that happens at one place.
pub fn each_damage_at(at: Int) -> Damage { each(Damage.changed(at), :cut(at), :zeroed(at)) }

pub fn Damage.apply(self, edit contents: List<u8>) {
  size = contents.size
  match self {
    :changed(at) => contents[at.floor_mod(size)] ^= 1
    :cut(at) => contents.truncate(at.floor_mod(size))
    :zeroed(at) => contents = List.filled(at.floor_mod(size) + 1, u8(0))
    :shifted(by) => contents = List.filled(Int(by) + 1, u8(0)) + contents
    :replaced(by) => contents = by
  }
}

fn damage_file(path: Str, damage: Damage = :changed(-1)) {
  var contents = bytes_of(path)
  damage.apply(edit contents)
  write_file(path, contents)
}

// Replaces a file by a sound one from another database.
fn foreign(sample: Sample) -> Damage {
  sample.create("other")
  :replaced(bytes_of("other/1.rows"))
}

fn report_of(path: Str) -> CommandResult {
  CommandResult { exit_code: 3, stderr: "skyline: {path} is damaged\n" }
}

test "a damaged table gives no answer" with scenarios {
  with_tables(archipelago, () => {
    damage_file("db/1.rows")
    expect run_command("db query {cheap_and_near}") == report_of("db/1.rows")
  })
}

test "a join gives no answer and no reason if either table is damaged or cut short" with scenarios {
  with_tables(archipelago, () => {
    path = each("db/1.rows", "db/2.rows")
    damage_file(path, each(Damage.changed(bytes_of(path).size / 2), :cut(0), :zeroed(-1)))
    expect run_command(each("db query {best_berths("")}", "db why {best_berths("")} 'id = 1'"))
      == report_of(path)
  })
}

test "a table's file from another database is reported as damaged" with scenarios {
  other = each(
    Sample { ..harbors, columns: "id:number fee:number distance:number name:text" },
    Sample { ..harbors, columns: "id:number", csv: "id\n1\n" },
  )
  with_tables(archipelago, () => {
    damage_file("db/1.rows", foreign(other))
    expect run_command(each("db query {cheap_and_near}", "db why {cheap_and_near} 'fee > 0'"))
      == report_of("db/1.rows")
  })
}

const two_fees = "fee,name\n300,Grinda\n,Möja\n"
const fees = Sample { name: "harbors", columns: "name:text fee:number", csv: two_fees }

test "a damaged catalog is reported, and not replaced" with scenarios {
  with_tables([fees], () => {
    damage_file("db/catalog")
    expect run_command("db create t a:text") == report_of("db/catalog")
  })
}

test "a load onto a damaged table fails, and one that replaces it mends it" with scenarios {
  with_tables([fees], () => {
    write_file("two.csv", two_fees)
    damage_file("db/1.rows")
    expect run_command("db load harbors two.csv") == report_of("db/1.rows")
    expect output("db load harbors two.csv --replace") == ""
    expect output("db query 'select * from harbors skyline of fee min, fee max'")
      == "name,fee\nGrinda,300\n"
  })
}

// The table has two blocks when `spoil` damages or removes its file.
fn check_left_as_it_is(spoil: fn(Str)) {
  with_tables([fees], () => {
    write_file("two.csv", two_fees)
    expect output("db load harbors two.csv") == ""
    spoil("db/1.rows")
    before = read_file_bytes("db/1.rows")
    for command in ["db clean", "db load harbors two.csv"] {
      outcome = run_command(command)
      expect read_file_bytes("db/1.rows") == before
      expect outcome == report_of("db/1.rows")
    }

    expect output("db tables") == "harbors (4 rows) name:text fee:number\n"
  })
}

test "a damaged file is never added to or cut" (damage: Damage) with scenarios {
  check_left_as_it_is(path => damage_file(path, damage))
}

test "a longer file from another database is never added to or cut" with scenarios {
  longer = Sample { ..fees, csv: "name,fee\n{"Utö,400\n".repeat(20)}" }
  check_left_as_it_is(path => damage_file(path, foreign(longer)))
}

test "a table's missing file is never made again by a load or by clean" with scenarios {
  check_left_as_it_is(path => remove_file(path))
}

test "a damaged or missing work file only costs the work" with scenarios {
  with_tables([points], () => {
    pause_points()
    names = files_in("db/checkpoints")
    expect names.size == 3
    path = "db/checkpoints/{names[each(0..3)]}"
    if each(true, false) { damage_file(path) } else { remove_file(path) }

    resumed = run_command(query_points)
    expect resumed.exit_code == 0 and resumed.stdout == best_points
  })
}

test "a paused query doesn't resume if its table's file is missing" with scenarios {
  with_tables([points], () => {
    pause_points()
    remove_file("db/1.rows")
    expect run_command(query_points)
      == CommandResult { exit_code: 3, stderr: "skyline: db/1.rows: no such file or folder\n" }
  })
}

test "clean reports a damaged table, and frees all else" with scenarios {
  with_tables([points], () => {
    pause_points()
    _ = output("db create heights z:number")
    write_file("db/2.rows", "from a killed load")
    damage_file("db/1.rows", :cut(3))

    expect run_command("db clean") == report_of("db/1.rows")
    expect files_in("db") == ["1.rows", "2.rows", "catalog"]
    expect bytes_of("db/2.rows").is_empty()
  })
}
