// A command on one database never changes or damages another.
import file_details
import io
import sim
import server/scenarios {
  check_all_or_nothing, check_concurrent, main_host, read_file_bytes, run_command, start_command,
  write_file,
}
import ./helpers { output, with_tables }

// The ways to make `db` name the database in `new`. Its own database is then in `old`.
type Switch = moved | relinked

// Returns where the database from `new` is now.
fn Switch.apply(self) -> Text {
  main_host().run_function(() => match self {
    :moved => {
      io.rename("db", "old")
      io.rename("new", "db")
      "db"
    }
    :relinked => {
      file_details.make_symlink("new", "link")
      io.rename("link", "db")
      "new"
    }
  })
}

fn Switch.prepare(self) {
  if self is :relinked {
    main_host().run_function(() => {
      io.make_folders("old")
      file_details.make_symlink("old", "db")
    })
  }
}

// Every name below the folder, with its bytes if it's a file.
fn contents(folder: Str) -> List<(Text, List<u8>)> {
  main_host().run_function(() => {
    top = io.Folder.open_to_read("./{folder}")
    top.walk(enter: _ => true).map(entry => {
      (entry.name, if entry.stat.kind is :file { top.read(entry.name) } else { [] })
    })
  })
}

// Opposite measures keep every row.
fn harbors_in(folder: Str) -> Text {
  output("{folder} query 'select * from harbors skyline of id min, id max'")
}

test "a load finishes in its own database when another takes the folder's place" with scenarios {
  switch = each(Switch.all)
  with_tables([], () => {
    switch.prepare()
    _ = output("db create harbors id:number fee:number")
    _ = output("new create harbors id:number fee:number")
    _ = output("new create moorings harbor:number depth:number")
    _ = output("new load harbors -", "id,fee\n7,700\n")
    _ = output("new load moorings -", "harbor,depth\n7,3\n")
    before = contents("new")

    load = start_command("db load harbors - {each("", "--replace")}")
    load.type_text("id,fee\n")
    scenarios.wait(1s)
    newcomer = switch.apply()
    load.type_text("2,200\n")
    load.close_input()

    expect load.wait_for_exit(1m) == 0
    expect contents(newcomer) == before
    expect harbors_in("old") == "id,fee\n2,200\n"
  })
}

// Here the folder stays, and the backup may even be of the very same tables.
test "a load fails if another database's files are put in its folder" with scenarios {
  with_tables([], () => {
    for folder in ["db", "backup"] { _ = output("{folder} create harbors id:number fee:number") }
    if each(true, false) { _ = output("backup create moorings harbor:number") }
    (restored, is_kept) = (contents("backup"), each(true, false))

    load = start_command("db load harbors - {each("", "--replace")}")
    load.type_text("id,fee\n2,200\n")
    scenarios.wait(1s)
    main_host().run_function(() => {
      io.make_folders("old")
      for name in io.list_names("db") {
        if is_kept { io.rename("db/{name}", "old/{name}") } else { io.remove("db/{name}") }
      }

      for name in io.list_names("backup") { file_details.copy_new("backup/{name}", "db/{name}") }
    })

    load.close_input()
    expect load.wait_for_exit(1m) == 3
    expect contents("db") == restored
  })
}

test "a change fails if its database is deleted while it waits for its turn" with scenarios {
  with_tables([], () => {
    for folder in ["db", "new"] { _ = output("{folder} create harbors id:number fee:number") }
    before = contents("new")

    load = start_command("db load harbors -")
    load.type_text("id,fee\n2,200\n")
    scenarios.wait(1s)
    waiting = start_command(each("db drop harbors", "db create piers id:number", "db clean"))
    scenarios.wait(1s)
    main_host().run_function(() => {
      io.remove_tree("db")
      io.rename("new", "db")
    })

    load.close_input()
    expect (load.wait_for_exit(1m), waiting.wait_for_exit(1m)) == (some(3), some(3))
    expect contents("db") == before
  })
}

const small_window = "'select * from harbors skyline of id min, id max' --window 1 --buffer 2"

table Command | arguments: Text {
  create      | "create piers id:number"
  add         | "load harbors more.csv"
  replace     | "load harbors more.csv --replace"
  refused     | "load harbors bad.csv"
  drop        | "drop harbors"
  clean       | "clean"
  query       | "query {small_window}"
  pause       | "query {small_window} --max-passes 1"
  why         | "why {small_window} 'id > 0'"
}

// It has a paused query and a killed load's file, so that every command has something to remove.
fn fill(folder: Str, fee: Int) {
  write_file("more.csv", "id,fee\n9,900\n")
  write_file("bad.csv", "id,fee\n9,free\n")
  _ = output("{folder} create harbors id:number fee:number")
  _ = output("{folder} load harbors -", "id,fee\n1,{fee}\n2,{fee}\n3,{fee}\n")
  expect run_command("{folder} {Command.pause.arguments}").exit_code == 4
  main_host().run_function(() => io.save("./{folder}/2.rows", "from a killed load"))
}

test "whenever the folder is switched, a command keeps to one database" with scenarios {
  set_time_limit(120s)
  (command, switch) = (each(Command.all), each(Switch.all))
  with_tables([], () => {
    switch.prepare()
    for folder in ["db", "old_twin"] { fill(folder, 100) }
    for folder in ["new", "new_twin"] { fill(folder, 2000) }
    (old_before, new_before) = (contents("old_twin"), contents("new_twin"))

    last = if command is :query | :pause | :why { 240 } else { 70 }
    operation = each(1..=last)
    (outcome, switched) = sim.pause_at_file_operation(
      operation,
      1m,
      () => run_command("db {command.arguments}"),
      _ => switch.apply(),
    )

    if operation == last { expect switched is none }  // So no operation was left out.
    newcomer = switched else return

    // The switch may have come before the command began.
    (used, twin) = if contents(newcomer) == new_before {
      ("old", "old_twin")
    } else {
      expect contents("old") == old_before
      (newcomer[..], "new_twin")
    }

    expect outcome == run_command("{twin} {command.arguments}")
    expect contents(used) == contents(twin)
  })
}

// It's what `cp -al` does.
fn link_copy(from: Str, to: Str) {
  main_host().run_function(() => {
    here = io.Folder.open_to_edit(".")
    here.make_folders(to)
    for entry in here.subfolder(from).walk(enter: _ => true) {
      if entry.stat.kind is :folder {
        here.make_folders("{to}/{entry.name}")
      } else {
        file_details.make_hard_link_in(here, "{from}/{entry.name}", "{to}/{entry.name}")
      }
    }
  })
}

test "a copy made with hard links is a separate database" with scenarios {
  with_tables([], () => {
    _ = output("db create harbors id:number fee:number")
    _ = output("db load harbors -", "id,fee\n1,100\n")
    link_copy("db", "copy")
    _ = output("db load harbors -", "id,fee\n2,200\n")

    if each(true, false) { _ = output("copy clean") }
    _ = output("copy load harbors -", "id,fee\n3,300\n")
    expect harbors_in("db") == "id,fee\n1,100\n2,200\n"
    expect harbors_in("copy") == "id,fee\n1,100\n3,300\n"
  })
}

const folders: List<Text> = ["a", "b", "c"]

type Place = Int where 0 <= it <= 2
type Steps = List<(Place, Command)> where it.size <= 6
type Operation = Int where 1 <= it <= 120

// The copies are made while the first command runs, or else after it, and so may share what it
// hasn't finished.
test "whatever is done in linked copies, each keeps to itself" (
  first: Command,
  operation: Operation,
  steps: Steps,
) with scenarios {
  with_tables([], () => {
    fill("a", 100)
    (_, copied) = sim.pause_at_file_operation(
      operation,
      1m,
      () => run_command("a {first.arguments}"),
      _ => link_copy("a", "b"),
    )

    if copied is none { link_copy("a", "b") }
    link_copy("b", "c")

    // Each has a twin that shares no file.
    for folder in folders {
      for (name, bytes) in contents(folder) {
        if not main_host().edit_disk(disk => disk.is_folder("{folder}/{name}")) {
          write_file("{folder}_twin/{name}", bytes)
        }
      }
    }

    for (place, command) in steps {
      folder = folders[place]
      others = folders.filter(other => other != folder)
      before = others.map(other => contents(other))
      outcome = run_command("{folder} {command.arguments}")
      expect others.map(other => contents(other)) == before

      expected = run_command("{folder}_twin {command.arguments}")
      expect (outcome.exit_code, outcome.stderr) == (expected.exit_code, expected.stderr)
      expect command is :clean or outcome.stdout == expected.stdout
    }

    for folder in folders {
      read = Command.query.arguments
      expect run_command("{folder} {read}") == run_command("{folder}_twin {read}")
    }
  })
}

test "a copy that's made and used during a load takes nothing from it" with scenarios {
  with_tables([], () => {
    _ = output("db create harbors id:number fee:number")
    load = start_command("db load harbors -")
    rows = "id,fee\n{"1,100\n".repeat(10_000)}"
    load.type_text(rows)
    scenarios.wait(1s)
    expect read_file_bytes("db/1.rows")?.size != 0  // It has written a block.

    link_copy("db", "copy")
    _ = output(each("copy clean", "copy load harbors -"), "id,fee\n2,200\n")
    load.close_input()
    expect load.wait_for_exit(1m) == 0
    expect harbors_in("db") == rows
  })
}

// Here `db` and `copy` share their files, and a killed load has left its rows at the end of one.
fn with_linked_copy(scene: fn()) {
  with_tables([], () => {
    fill("db", 100)
    write_file("db/1.rows", concat([read_file_bytes("db/1.rows") else [], "from a killed load"]))
    link_copy("db", "copy")
    scene()
  })
}

test "no command changes a linked copy" with scenarios {
  with_linked_copy(() => {
    before = contents("copy")
    _ = run_command("db {each(Command.all).arguments}")
    expect contents("copy") == before
  })
}

const read_both: List<Text> = [
  "db query 'select id from harbors skyline of id min, id max'",
  "copy query 'select id from harbors skyline of id min, id max'",
]

test "linked copies can be used at the same time" with scenarios {
  set_time_limit(120s)
  (first, second) = (each(Command.add, :query), each(Command.add, :clean, :query))
  with_linked_copy(() => {
    write_file("other.csv", "id,fee\n8,800\n")
    other = second.arguments.replace("more.csv", "other.csv")
    check_concurrent("db {first.arguments}", "copy {other}", reads: read_both)
  })
}

test "whatever fails, a load into a linked copy is whole or absent" with scenarios {
  set_time_limit(120s)
  with_linked_copy(() => check_all_or_nothing("copy {Command.add.arguments}", reads: read_both))
}

test "clean works in a linked copy on a full disk" with scenarios {
  with_linked_copy(() => {
    main_host().edit_disk((edit disk) => { disk.free_bytes = 0 })
    expect output("copy clean") == "discarded 1 unfinished query\n"
  })
}

fn inode_of(path: Path) -> Int? { main_host().run_function(() => io.stat(path)?.inode) }

test "a load only copies a file that's still shared" with scenarios {
  with_linked_copy(() => {
    _ = output("copy {Command.add.arguments}")
    before = (inode_of("db/1.rows"), inode_of("copy/1.rows"))
    for folder in ["db", "copy"] { _ = output("{folder} {Command.add.arguments}") }
    expect (inode_of("db/1.rows"), inode_of("copy/1.rows")) == before
  })
}
