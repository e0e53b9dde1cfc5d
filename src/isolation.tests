// A command on one database never changes or damages another.
import file_details
import io
import server/scenarios { main_host, start_command }
import ./helpers { output }
import ./main

// The ways to make `db` name the database in `new`. Its own database is then in `old`.
type Switch = moved | relinked

// Returns where the database from `new` is now.
fn Switch.apply(self) -> Text {
  main_host().run_function(() => match self {
    :moved => {
      io.rename("db", "old")
      io.rename("new", "db")
      "db"
    }
    :relinked => {
      file_details.make_symlink("new", "link")
      io.rename("link", "db")
      "new"
    }
  })
}

fn Switch.prepare(self) {
  if self is :relinked {
    main_host().run_function(() => {
      io.make_folders("old")
      file_details.make_symlink("old", "db")
    })
  }
}

// Every name below the folder, with its bytes if it's a file.
fn contents(folder: Str) -> List<(Text, List<u8>)> {
  main_host().run_function(() => {
    top = io.Folder.open_to_read("./{folder}")
    top.walk(enter: _ => true).map(entry => {
      (entry.name, if entry.stat.kind is :file { top.read(entry.name) } else { [] })
    })
  })
}

// Opposite measures keep every row.
fn harbors_in(folder: Str) -> Text {
  output("{folder} query 'select * from harbors skyline of id min, id max'")
}

test "a load finishes in its own database when another takes the folder's place" with scenarios {
  switch = each(Switch.all)
  scenarios.run(main.main, autostart: false, () => {
    switch.prepare()
    _ = output("db create harbors id:number fee:number")
    _ = output("new create harbors id:number fee:number")
    _ = output("new create moorings harbor:number depth:number")
    _ = output("new load harbors -", "id,fee\n7,700\n")
    _ = output("new load moorings -", "harbor,depth\n7,3\n")
    before = contents("new")

    load = start_command("db load harbors - {each("", "--replace")}")
    load.type_text("id,fee\n")
    scenarios.wait(1s)
    newcomer = switch.apply()
    load.type_text("2,200\n")
    load.close_input()

    expect load.wait_for_exit(1m) == 0
    expect contents(newcomer) == before
    expect harbors_in("old") == "id,fee\n2,200\n"
  })
}
