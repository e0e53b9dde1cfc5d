// Helpers for the tests, most of which run the real main on a simulated machine.
import io
import server/scenarios { CommandResult, main_host, read_file_bytes, run_command }
import ./main

// A generated window or buffer, which is small enough that a test's few rows overflow it.
pub type Room = Int where 1 <= it <= 8

// This is for tests that show nothing unless a pass leaves rows, so the answer has to overflow it.
pub type TightWindow = Int where 1 <= it <= 4

// A table, and the CSV that's loaded into it, if any.
pub data Sample { name: Text, columns: Text, csv: Text? = none }

pub fn Sample.create(self, folder: Str = "db") {
  expect output("{folder} create {@name} {@columns}") == ""
  if @csv is some(rows) { expect output("{folder} load {@name} -", rows) == "" }
}

// Runs a test's commands on a new machine, where the database `db` has these tables.
pub fn with_tables(samples: [Sample], scene: fn()) {
  scenarios.run(main.main, autostart: false, () => {
    for sample in samples { sample.create() }
    scene()
  })
}

// Returns what a command prints, which has to succeed without a message.
pub fn output(arguments: Str, input: Str = "") -> Text {
  outcome = run_command(arguments, input: input)
  expect outcome.stderr == "" and outcome.exit_code == 0
  outcome.stdout
}

pub fn refusal(message: Str) -> CommandResult {
  CommandResult { exit_code: 1, stderr: "skyline: {message}\n" }
}

pub fn files_in(folder: Str) -> List<Text> {
  paths = main_host().edit_disk(disk => disk.files.keys())
  paths.filter_map(path => path.strip_prefix("{folder}/").map(name => Text(name))).sorted()
}

pub fn bytes_of(path: Str) -> List<u8> {
  read_file_bytes(path) else panic("the test has just made it")
}

// It's for tests that use a fake disk directly.
pub fn here() -> io.Folder { io.Folder.open_to_edit(".") }
