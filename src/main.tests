// Helpers that run the real main on a simulated machine. The tests are in scenes/, by subject.
import json
import server/scenarios { CommandResult, main_host, read_file, read_file_bytes, run_command }
import ./journal

// Runs the scene on a new machine, whose only file is mission.json.
pub fn with_mission(source: Str, scene: fn()) {
  scenarios.run(main, autostart: false, files: [("mission.json", source)], scene)
}

pub fn expect_output(arguments: Str, stdout: Str) {
  expect run_command(arguments) == CommandResult { stdout }
}

pub fn expect_timeline(mission: Str, stdout: Str) {
  with_mission(mission, () => expect_output("mission.json out --timeline", stdout))
}

pub fn expect_refusal(arguments: Str, reason: Str) {
  before = files_in(".")
  refusal = run_command(arguments)
  expect refusal.exit_code == 2 and refusal.stdout == "" and refusal.stderr.contains(reason)
  expect files_in(".") == before
}

pub fn events_in(stdout: Str) -> List<Text> {
  stdout.lines().filter(line => line.contains("  period ")).map(line => copy line)
}

// Reads or changes the files as another program would.
pub fn from_outside<T: Copy + Owned>(action: fn() -> T fails io.Error) -> T {
  main_host().run_function(() => action() catch e { panic("{e}") })
}

// Returns every file below the folder, by its path there. The folder may be named by a link.
pub fn files_in(folder: Path) -> Map<Text, List<u8>> {
  from_outside(() => {
    found = io.walk(folder, _ => true).filter(entry => entry.stat.kind is :file)
    opened = io.Folder.open_to_read(folder)
    Map.of(found, entry => (copy entry.name, opened.read(entry.name)))
  })
}

// Returns the two files that have to be the same however a playback was stopped and resumed.
pub fn results_in(folder: Path) -> List<List<u8>?> {
  files = files_in(folder)
  ["packets.bin", "catalog.json"].map(name => copy files.get(name))
}

pub fn contents_of(path: Str) -> List<u8> { read_file_bytes(path) else panic("{path} is missing") }

pub fn saved_entries() -> List<journal.Entry> { journal.parse(contents_of("out/journal")) }

pub fn saved_catalog() -> Catalog? { json.try_decode<Catalog>(try read_file("out/catalog.json")) }
