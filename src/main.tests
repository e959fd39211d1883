// These tests run the real main on a simulated machine.
import file_details
import json
import sim
import tasks
import server/scenarios {
  CommandResult, main_host, power_loss, read_file, read_file_bytes, remove_file, run_command,
  set_disk_fault, start_command, wait, wait_for, write_file,
}
import ./audit
import ./catalog { Catalog, Gap }
import ./journal
import ./packets
import ./spacecraft

// The second period's requests leave before the first one's are answered.
const small_mission = `
  {
    "light_time": "2h",
    "recorder": {"packets": 60, "packets_per_block": 10, "packet_bytes": 8},
    "calibrations": [{"name": "dark", "first": 0, "last": 4}],
    "observations": [
      {"name": "map", "first": 5, "last": 24, "priority": 1, "calibrations": ["dark"]},
      {"name": "dust", "first": 25, "last": 59, "priority": 9}
    ],
    "periods": [
      {"start": "4h", "end": "5h", "capacity": 15, "commands": 2},
      {"start": "6h", "end": "7h", "capacity": 15, "commands": 2}
    ]
  }
  `

const small_summary = """
  OBSERVATION  STATUS    PACKETS  LACKS CALIBRATION
  map          complete    20/20
  dust         partial      5/35

  1 complete, 1 partial, 0 unretrieved

  """

// A whole run of small_mission archives 30 packets, and a frame adds 8 bytes to the 8 of each.
const small_frame_size = 16
const small_archive_size = 30 * small_frame_size

// Runs the scene on a new machine, whose only file is mission.json.
fn with_mission(source: Str, scene: fn()) {
  scenarios.run(main, autostart: false, files: [("mission.json", source)], scene)
}

// Starts small_mission at an hour a second, and returns at 5h30m. Its first period is then over,
// and its second has yet to be answered.
fn start_and_wait_for_first_period() -> scenarios.HostProcess {
  process = start_command("mission.json out --speed 3600")
  wait(5500ms)
  process
}

fn expect_output(arguments: Str, stdout: Str) {
  expect run_command(arguments) == CommandResult { stdout }
}

fn expect_timeline(mission: Str, stdout: Str) {
  with_mission(mission, () => expect_output("mission.json out --timeline", stdout))
}

fn expect_refusal(arguments: Str, reason: Str) {
  before = files_in(".")
  refusal = run_command(arguments)
  expect refusal.exit_code == 2 and refusal.stdout == "" and refusal.stderr.contains(reason)
  expect files_in(".") == before
}

// Returns every file below the folder, by its path there. The folder may be named by a link.
fn files_in(folder: Path) -> Map<Text, List<u8>> {
  from_outside(() => {
    found = io.walk(folder, _ => true).filter(entry => entry.stat.kind is :file)
    opened = io.Folder.open_to_read(folder)
    Map.of(found, entry => (copy entry.name, opened.read(entry.name)))
  })
}

// Returns the two files that have to be the same however a playback was stopped and resumed.
fn results_in(folder: Path) -> List<List<u8>?> {
  files = files_in(folder)
  ["packets.bin", "catalog.json"].map(name => copy files.get(name))
}

fn contents_of(path: Str) -> List<u8> { read_file_bytes(path) else panic("{path} is missing") }

fn saved_entries() -> List<journal.Entry> { journal.parse(contents_of("out/journal")) }

fn saved_catalog() -> Catalog? { json.try_decode<Catalog>(try read_file("out/catalog.json")) }

test "a playback archives what it can, and ends with a catalog" with scenarios {
  with_mission(small_mission, () => {
    expect run_command("mission.json out") == CommandResult { stdout: small_summary }
    expect read_file_bytes("out/packets.bin")?.size == small_archive_size
    expect files_in("out").keys() == ["catalog.json", "journal", "packets.bin"]
    expect saved_catalog() is some(saved)
      and saved.observations[1].missing == [Gap { first: 30, last: 59 }]
  })
}

test "a pause comes after all that happens at its time" with scenarios {
  with_mission(small_mission, () => {
    expect run_command("mission.json out --timeline --until 5h") == CommandResult {
      stdout: """
          0h00m00s  period 1  requested 0-14, due 5h00m00s
          2h00m00s  period 2  requested 15-29, due 7h00m00s
          5h00m00s  period 1  archived 0-14 (0 damaged, 0 not needed)
          5h00m00s  period 1  ordered erasure of blocks 0
        OBSERVATION  STATUS       PACKETS  LACKS CALIBRATION
        map          partial        10/20
        dust         unretrieved     0/35

        0 complete, 1 partial, 1 unretrieved
        paused at 5h00m00s

        """,
    }

    expect saved_catalog() is some(saved) and saved.observations[0].archived == 10
  })
}

test "a playback is paused only if a period is unfinished" with scenarios {
  with_mission(small_mission, () => {
    expect run_command("mission.json a --until 6h59m59s").stdout.ends_with("paused at 6h59m59s\n")
    expect run_command("mission.json b --until 7h") == CommandResult { stdout: small_summary }
    expect run_command("mission.json c --until 2d") == CommandResult { stdout: small_summary }
  })
}

test "a pause's time is written as in the mission file" with scenarios {
  time = each("soon", "1.5s", "-1h")
  with_mission(small_mission, () => {
    refusal = run_command("mission.json out --until={time}")
    expect refusal.exit_code == 2 and refusal.stderr.contains("such as 4h30m")
  })
}

test "a mission that's missing or invalid is refused" with scenarios {
  with_mission(small_mission, () => {
    expect run_command("x out")
      == CommandResult { exit_code: 2, stderr: "flyby: \"x\": no such file or folder\n" }
    write_file("empty.json", "\{}")
    expect run_command("empty.json out").exit_code == 2
    expect read_file_bytes("out/packets.bin") is none
  })
}

test "of two playbacks into one folder, one is refused" with scenarios {
  with_mission(small_mission, () => {
    results = simulate(only: [], () => tasks.map_index(2, _ => run_command("mission.json out")))
    expect results.map(one => one.exit_code).sorted() == [0, 2]
    expect read_file_bytes("out/packets.bin")?.size == small_archive_size
  })
}

test "a playback that's interrupted catalogs what it has" with scenarios {
  with_mission(small_mission, () => {
    process = start_and_wait_for_first_period()
    process.signal(:int)
    expect process.wait_for_exit(1s) == 130
    expect process.stderr() == "flyby: the playback was interrupted\n"
    expect process.stdout().ends_with("0 complete, 1 partial, 1 unretrieved\n")
    expect saved_catalog() is some(saved) and saved.observations[0].archived == 10
  })
}

test "a full disk stops the playback before it erases what it couldn't save" with scenarios {
  with_mission(small_mission, () => {
    process = start_command("mission.json out --speed 3600 --timeline")
    wait(3s)
    set_disk_fault(:full)
    expect process.wait_for_exit(1m) == 1
    expect process.stderr().contains("the playback stopped")
      and not process.stdout().contains("erasure")
    expect process.stdout().ends_with("0 complete, 0 partial, 2 unretrieved\n")
  })
}

test "whatever fails, the packets of every block that was ordered erased are on disk"
    with scenarios {
  mission = mission_file.parse(small_mission)
  with_mission(small_mission, () => {
    timeline = simulate(() => run_command("mission.json out --timeline")).stdout
    power_loss()

    archived = audit.check_timeline(mission, timeline).archived
    frames =
      archived.flat_map(number => spacecraft.recorded_packet(mission.recorder, u32(number)).frame())
    expect (read_file_bytes("out/packets.bin") else []).starts_with(frames)
  })
}

test "whatever fails, a catalog that's saved or printed counts only packets that are on disk"
    with scenarios {
  with_mission(small_mission, () => {
    printed = simulate(() => run_command("mission.json out")).stdout
    power_loss()

    frames = read_file_bytes("out/packets.bin") else []
    on_disk =
      frames.chunks(small_frame_size).filter_map(frame => packets.intact_packet(frame)?.number)
    has_map = List.filled_by(25, number => u32(number)).all(number => on_disk.has(number))
    expect has_map or not printed.contains("1 complete")
    if saved_catalog() is some(saved) {
      expect has_map or saved.observations[0].status is not :complete
      expect (saved.observations + saved.calibrations).sum(entry => entry.archived) <= on_disk.size
    }
  })
}

test "a timeline that can't be written stops the playback" with scenarios {
  with_mission(small_mission, () => {
    process = start_command("mission.json out --timeline")
    process.close_output()
    expect process.wait_for_exit(1m) == 1
    expect process.stderr().contains("the playback stopped") and saved_catalog() is not none
  })
}

test "the blocks between two observations are kept" with scenarios {
  mission = `
    {
      "light_time": "1h",
      "recorder": {"packets": 40, "packets_per_block": 10},
      "observations": [
        {"name": "a", "first": 0, "last": 9},
        {"name": "b", "first": 30, "last": 39}
      ],
      "periods": [{"start": "2h", "end": "3h", "capacity": 20, "commands": 2}]
    }
    `

  expect_timeline(mission, """
      0h00m00s  period 1  requested 0-9, due 2h30m00s
      0h00m00s  period 1  requested 30-39, due 3h00m00s
      2h30m00s  period 1  archived 0-9 (0 damaged, 0 not needed)
      3h00m00s  period 1  archived 30-39 (0 damaged, 0 not needed)
      3h00m00s  period 1  ordered erasure of blocks 0,3
    OBSERVATION  STATUS    PACKETS  LACKS CALIBRATION
    a            complete    10/10
    b            complete    10/10

    2 complete, 0 partial, 0 unretrieved

    """)
}

test "unlisted packets go with the wanted ones that share their block" with scenarios {
  mission = `
    {
      "light_time": "1h",
      "recorder": {"packets": 30, "packets_per_block": 10},
      "observations": [{"name": "a", "first": 12, "last": 14}],
      "periods": [{"start": "2h", "end": "3h", "capacity": 3, "commands": 1}]
    }
    `

  expect_timeline(mission, """
      0h00m00s  period 1  requested 12-14, due 3h00m00s
      3h00m00s  period 1  archived 12-14 (0 damaged, 0 not needed)
      3h00m00s  period 1  ordered erasure of blocks 1
    OBSERVATION  STATUS    PACKETS  LACKS CALIBRATION
    a            complete      3/3

    1 complete, 0 partial, 0 unretrieved

    """)
}

test "there's no erase order if nothing has arrived" with scenarios {
  mission = `
    {
      "light_time": "1h",
      "recorder": {"packets": 30, "packets_per_block": 10},
      "observations": [{"name": "a", "first": 0, "last": 9}],
      "periods": [{"start": "2h", "end": "3h", "capacity": 10, "commands": 1}],
      "simulation": {"seed": 1, "packet_loss": 1}
    }
    `

  expect_timeline(mission, """
      0h00m00s  period 1  requested 0-9, due 3h00m00s
      3h00m00s  period 1  archived none (0 damaged, 0 not needed)
    OBSERVATION  STATUS       PACKETS  LACKS CALIBRATION
    a            unretrieved     0/10

    0 complete, 0 partial, 1 unretrieved

    """)
}

test "a block that was requested only as a bridge is kept" with scenarios {
  mission = `
    {
      "light_time": "1h",
      "recorder": {"packets": 30, "packets_per_block": 10},
      "calibrations": [{"name": "dark", "first": 5, "last": 9}],
      "observations": [{"name": "a", "first": 20, "last": 24, "calibrations": ["dark"]}],
      "periods": [{"start": "2h", "end": "3h", "capacity": 20, "commands": 1}]
    }
    `

  expect_timeline(mission, """
      0h00m00s  period 1  requested 5-24, due 3h00m00s
      3h00m00s  period 1  archived 5-9,20-24 (0 damaged, 10 not needed)
      3h00m00s  period 1  ordered erasure of blocks 0,2
    OBSERVATION  STATUS    PACKETS  LACKS CALIBRATION
    a            complete      5/5

    1 complete, 0 partial, 0 unretrieved

    """)
}

test "each order names every erasable block, even one of an unused calibration" with scenarios {
  mission = `
    {
      "light_time": "1h",
      "recorder": {"packets": 25, "packets_per_block": 10},
      "calibrations": [{"name": "spare", "first": 22, "last": 24}],
      "observations": [{"name": "a", "first": 0, "last": 9}],
      "periods": [
        {"start": "2h", "end": "3h", "capacity": 5, "commands": 1},
        {"start": "6h", "end": "7h", "capacity": 5, "commands": 1},
        {"start": "10h", "end": "11h", "capacity": 3, "commands": 1}
      ]
    }
    `

  expect_timeline(mission, """
      0h00m00s  period 1  requested 0-4, due 3h00m00s
      3h00m00s  period 1  archived 0-4 (0 damaged, 0 not needed)
      4h00m00s  period 2  requested 5-9, due 7h00m00s
      7h00m00s  period 2  archived 5-9 (0 damaged, 0 not needed)
      7h00m00s  period 2  ordered erasure of blocks 0
      8h00m00s  period 3  requested 22-24, due 11h00m00s
     11h00m00s  period 3  archived 22-24 (0 damaged, 0 not needed)
     11h00m00s  period 3  ordered erasure of blocks 0,2
    OBSERVATION  STATUS    PACKETS  LACKS CALIBRATION
    a            complete    10/10

    1 complete, 0 partial, 0 unretrieved

    """)
}

test "a mission that lists nothing erases nothing" with scenarios {
  mission = `
    {
      "light_time": "1h",
      "recorder": {"packets": 20, "packets_per_block": 10},
      "observations": [],
      "periods": [{"start": "2h", "end": "3h", "capacity": 10, "commands": 1}]
    }
    `

  expect_timeline(mission, """
    OBSERVATION  STATUS  PACKETS  LACKS CALIBRATION

    0 complete, 0 partial, 0 unretrieved

    """)
}

test "an observation that can be finished isn't passed over for a less important one"
    with scenarios {
  mission = `
    {
      "light_time": "1h",
      "recorder": {"packets": 50, "packets_per_block": 10},
      "observations": [
        {"name": "big", "first": 0, "last": 19, "priority": 9},
        {"name": "a", "first": 20, "last": 23, "priority": 5},
        {"name": "b", "first": 30, "last": 35, "priority": 4},
        {"name": "c", "first": 40, "last": 44, "priority": 3}
      ],
      "periods": [{"start": "2h", "end": "3h", "capacity": 10, "commands": 2}]
    }
    `

  expect_timeline(mission, """
      0h00m00s  period 1  requested 20-23, due 2h24m00s
      0h00m00s  period 1  requested 30-35, due 3h00m00s
      2h24m00s  period 1  archived 20-23 (0 damaged, 0 not needed)
      3h00m00s  period 1  archived 30-35 (0 damaged, 0 not needed)
      3h00m00s  period 1  ordered erasure of blocks 2-3
    OBSERVATION  STATUS       PACKETS  LACKS CALIBRATION
    a            complete         4/4
    b            complete         6/6
    big          unretrieved     0/20
    c            unretrieved      0/5

    2 complete, 0 partial, 2 unretrieved

    """)
}

const first_plan = `
  {
    "light_time": "1h",
    "recorder": {"packets": 50, "packets_per_block": 10},
    "observations": [
      {"name": "a", "first": 0, "last": 14, "priority": 3},
      {"name": "b", "first": 20, "last": 29, "priority": 2},
      {"name": "c", "first": 30, "last": 39, "priority": 1}
    ],
    "periods": [
      {"start": "2h", "end": "3h", "capacity": 15, "commands": 1},
      {"start": "6h", "end": "7h", "capacity": 10, "commands": 1}
    ]
  }
  `

const new_plan = `
  {
    "light_time": "1h",
    "recorder": {"packets": 50, "packets_per_block": 10},
    "observations": [
      {"name": "a", "first": 0, "last": 14, "priority": 3},
      {"name": "b", "first": 20, "last": 29, "priority": 2},
      {"name": "c", "first": 30, "last": 39, "priority": 9},
      {"name": "d", "first": 40, "last": 49, "priority": 5}
    ],
    "periods": [
      {"start": "2h", "end": "3h", "capacity": 15, "commands": 1},
      {"start": "6h", "end": "7h", "capacity": 10, "commands": 1},
      {"start": "10h", "end": "11h", "capacity": 10, "commands": 1}
    ]
  }
  `

test "a playback is paused twice, and resumed with a new plan" with scenarios {
  with_mission(first_plan, () => {
    expect_output(
      "mission.json out --timeline --until 1h",
      """
          0h00m00s  period 1  requested 0-14, due 3h00m00s
        OBSERVATION  STATUS       PACKETS  LACKS CALIBRATION
        a            unretrieved     0/15
        b            unretrieved     0/10
        c            unretrieved     0/10

        0 complete, 0 partial, 3 unretrieved
        paused at 1h00m00s

        """,
    )

    expect_output(
      "mission.json out --timeline --resume --until 3h",
      """
          3h00m00s  period 1  archived 0-14 (0 damaged, 0 not needed)
          3h00m00s  period 1  ordered erasure of blocks 0-1
        OBSERVATION  STATUS       PACKETS  LACKS CALIBRATION
        a            complete       15/15
        b            unretrieved     0/10
        c            unretrieved     0/10

        1 complete, 0 partial, 2 unretrieved
        paused at 3h00m00s

        """,
    )

    write_file("past.json", first_plan.replace(`"capacity": 15`, `"capacity": 20`))
    expect_refusal("past.json out --resume", "period 1")

    forgotten = `"priority": 1}, {"name": "forgotten", "first": 15, "last": 19, "priority": 1}`
    write_file("erased.json", first_plan.replace(`"priority": 1}`, forgotten))
    expect_refusal("erased.json out --resume", "flyby: forgotten: packets 15-19 ")

    expect_refusal("mission.json out --resume --until 2h", "before 3h00m00s")
    expect_refusal("mission.json out", "already exists")

    write_file("new.json", new_plan)
    expect_output(
      "new.json out --timeline --resume",
      """
          4h00m00s  period 2  requested 30-39, due 7h00m00s
          7h00m00s  period 2  archived 30-39 (0 damaged, 0 not needed)
          7h00m00s  period 2  ordered erasure of blocks 0-1,3
          8h00m00s  period 3  requested 40-49, due 11h00m00s
         11h00m00s  period 3  archived 40-49 (0 damaged, 0 not needed)
         11h00m00s  period 3  ordered erasure of blocks 0-1,3-4
        OBSERVATION  STATUS       PACKETS  LACKS CALIBRATION
        a            complete       15/15
        c            complete       10/10
        d            complete       10/10
        b            unretrieved     0/10

        3 complete, 0 partial, 1 unretrieved

        """,
    )
  })
}

test "a packet that's in flight at a pause isn't asked for again too soon" with scenarios {
  mission = `
    {
      "light_time": "1h",
      "recorder": {"packets": 10, "packets_per_block": 10},
      "observations": [{"name": "a", "first": 0, "last": 9, "priority": 0}],
      "periods": [
        {"start": "2h", "end": "3h", "capacity": 10, "commands": 1},
        {"start": "3h", "end": "4h", "capacity": 10, "commands": 1},
        {"start": "5h", "end": "6h", "capacity": 10, "commands": 1}
      ],
      "simulation": {"seed": 1, "packet_loss": 1}
    }
    `

  with_mission(mission, () => {
    expect_output(
      "mission.json out --timeline --until 30m",
      """
          0h00m00s  period 1  requested 0-9, due 3h00m00s
        OBSERVATION  STATUS       PACKETS  LACKS CALIBRATION
        a            unretrieved     0/10

        0 complete, 0 partial, 1 unretrieved
        paused at 0h30m00s

        """,
    )

    expect_output(
      "mission.json out --timeline --resume",
      """
          3h00m00s  period 1  archived none (0 damaged, 0 not needed)
          3h00m00s  period 3  requested 0-9, due 6h00m00s
          6h00m00s  period 3  archived none (0 damaged, 0 not needed)
        OBSERVATION  STATUS       PACKETS  LACKS CALIBRATION
        a            unretrieved     0/10

        0 complete, 0 partial, 1 unretrieved

        """,
    )
  })
}

test "a folder with no playback, or one with no journal, has nothing to resume" with scenarios {
  with_mission(first_plan, () => {
    expect_refusal("mission.json out --resume", "flyby: nothing to resume\n")

    _ = run_command("mission.json out")
    remove_file("out/journal")
    expect_refusal("mission.json out --resume", "flyby: nothing to resume\n")
  })
}

const lossy_mission = small_mission.replace(
  `"periods"`,
  `"simulation": {"seed": 4, "packet_loss": 0.05, "packet_damage": 0.05}, "periods"`,
)

fn events_in(stdout: Str) -> List<Text> {
  stdout.lines().filter(line => line.contains("  period ")).map(line => copy line)
}

// Finishes the playback in out/, which has printed `earlier`, and compares it with the one in
// whole/.
fn expect_same_end(earlier: Str, unbroken: Str) {
  var last = run_command("mission.json out --timeline --resume")
  if last.stderr.contains("nothing to resume") {
    expect earlier == ""
    last = run_command("mission.json out --timeline")
  }

  power_loss()
  expect last.exit_code == 0 and unbroken.ends_with(last.stdout)
  expect results_in("out") == results_in("whole")

  // Nothing that was shown happens a second time.
  shown = events_in(earlier) + events_in(last.stdout)
  expect shown == events_in(unbroken).filter(event => shown.has(event))
}

test "whatever stops a playback, it's resumed to the same end" with scenarios {
  with_mission(lossy_mission, () => {
    unbroken = run_command("mission.json whole --timeline").stdout
    expect unbroken.contains("erasure") and unbroken.contains("1 damaged")
    expect_same_end(simulate(() => run_command("mission.json out --timeline")).stdout, unbroken)
  })
}

test "whatever stops a resume, the next one comes to the same end" with scenarios {
  with_mission(lossy_mission, () => {
    unbroken = run_command("mission.json whole --timeline").stdout
    paused = run_command("mission.json out --timeline --until 5h").stdout

    // The run crashed in place of pausing, and tore both files.
    entries = saved_entries()
    write_file("out/journal", journal.text_of(entries[..entries.size - 1]))
    for path in ["out/packets.bin", "out/journal"] {
      write_file(path, concat([contents_of(path), "torn"]))
    }

    stopped = simulate(() => run_command("mission.json out --timeline --resume")).stdout
    expect_same_end(paused + stopped, unbroken)
  })
}

test "a signal in the middle of a step leaves nothing out of the timelines" with scenarios {
  delay = 70ms * each(0..12)
  with_mission(lossy_mission, () => {
    unbroken = run_command("mission.json whole --timeline").stdout
    set_disk_fault(:slow(100ms))
    process = start_command("mission.json out --timeline")
    wait_for(1m, () => process.stdout() != "")
    wait(delay)
    process.signal(:term)
    expect process.wait_for_exit(1m) is not none
    set_disk_fault(:ok)

    resumed = run_command("mission.json out --timeline --resume").stdout
    expect events_in(process.stdout() + resumed) == events_in(unbroken)
    expect results_in("out") == results_in("whole")
  })
}

test "a playback that a full disk stopped is resumed once there's room" with scenarios {
  with_mission(lossy_mission, () => {
    unbroken = run_command("mission.json whole --timeline").stdout
    process = start_command("mission.json out --speed 3600 --timeline --until 6h")
    wait(3s)
    set_disk_fault(:full)
    expect process.wait_for_exit(1m) == 1 and not process.stdout().contains("paused")
    set_disk_fault(:ok)
    expect_same_end(process.stdout(), unbroken)
  })
}

test "a folder that another run is using is refused" with scenarios {
  with_mission(small_mission, () => {
    process = start_command("mission.json out --speed 3600")
    wait(1s)
    expect_refusal("mission.json out --resume", "flyby: another run is using the folder\n")
    expect process.wait_for_exit(1m) == 0
  })
}

test "two resumes at once store each packet once" with scenarios {
  with_mission(small_mission, () => {
    _ = run_command("mission.json whole")
    _ = run_command("mission.json out --until 1h")
    results =
      simulate(only: [], () => tasks.map_index(2, _ => run_command("mission.json out --resume")))
    expect results.all(one => one.exit_code == 0 or one.stderr.contains("another run"))
    expect results_in("out") == results_in("whole")
  })
}

test "damage to what was saved is refused" with scenarios {
  (name, reason) =
    each(("packets.bin", "flyby: packet 0 was archived"), ("journal", "journal is damaged"))
  with_mission(small_mission, () => {
    _ = run_command("mission.json out --until 5h")
    var contents = contents_of("out/{name}")
    contents[10] ^= 1
    write_file("out/{name}", contents)
    expect_refusal("mission.json out --resume", reason)
  })
}

test "a resume doesn't wait again for time that's past" with scenarios {
  with_mission(small_mission, () => {
    _ = run_command("mission.json out --until 6h")
    process = start_command("mission.json out --resume --speed 60")
    expect process.wait_for_exit(59s) is none
    expect process.wait_for_exit(2s) == 0
  })
}

test "a finished playback stands at its end, and can be given another period" with scenarios {
  longer = small_mission
    .replace(`"2h"`, `"120m"`)
    .replace(`"7h",`, `"7h", "capacity": 15, "commands": 2}, {"start": "START", "end": "12h",`)

  with_mission(small_mission, () => {
    _ = run_command("mission.json out --until 9d")
    expect_output("mission.json out --resume --timeline", small_summary)

    write_file("mission.json", longer.replace("START", "11h"))
    expect_refusal("mission.json out --resume", "period 3")

    write_file("mission.json", longer.replace("START", "11h1s"))
    expect run_command("mission.json out --resume").stdout.contains("20/35")
  })
}

const smeared_mission = `
  {
    "light_time": "1h",
    "recorder": {"packets": 50, "packets_per_block": 10},
    "observations": [
      {"name": "smeared", "first": 20, "last": 39, "priority": 9, "discard": true},
      {"name": "a", "first": 0, "last": 9, "priority": 2},
      {"name": "c", "first": 40, "last": 49, "priority": 1}
    ],
    "periods": [{"start": "2h", "end": "3h", "capacity": 20, "commands": 1}]
  }
  `

test "a discarded observation is erased without being requested" with scenarios {
  expect_timeline(smeared_mission, """
      0h00m00s  period 1  requested 0-9, due 2h30m00s
      2h30m00s  period 1  archived 0-9 (0 damaged, 0 not needed)
      3h00m00s  period 1  ordered erasure of blocks 0,2-3
    OBSERVATION  STATUS       PACKETS  LACKS CALIBRATION
    a            complete       10/10
    c            unretrieved     0/10
    smeared      discarded       0/20

    1 complete, 0 partial, 1 unretrieved, 1 discarded

    """)
}

test "an observation whose `discard` is false is retrieved" with scenarios {
  expect_timeline(smeared_mission.replace("true", "false"), """
      0h00m00s  period 1  requested 20-39, due 3h00m00s
      3h00m00s  period 1  archived 20-39 (0 damaged, 0 not needed)
      3h00m00s  period 1  ordered erasure of blocks 2-3
    OBSERVATION  STATUS       PACKETS  LACKS CALIBRATION
    smeared      complete       20/20
    a            unretrieved     0/10
    c            unretrieved     0/10

    1 complete, 0 partial, 2 unretrieved

    """)
}

test "any other `discard` is refused" with scenarios {
  with_mission(smeared_mission.replace("true", `"yes"`), () => {
    expect_refusal("mission.json out --timeline", "discard")
  })
}

test "a discarded observation's calibration is still retrieved" with scenarios {
  mission = `
    {
      "light_time": "1h",
      "recorder": {"packets": 50, "packets_per_block": 10},
      "calibrations": [{"name": "darks", "first": 0, "last": 4}],
      "observations": [
        {"name": "smeared", "first": 20, "last": 34, "priority": 9, "calibrations": ["darks"],
          "discard": true}
      ],
      "periods": [{"start": "2h", "end": "3h", "capacity": 10, "commands": 1}]
    }
    `

  expect_timeline(mission, """
      0h00m00s  period 1  requested 0-4, due 2h30m00s
      2h30m00s  period 1  archived 0-4 (0 damaged, 0 not needed)
      3h00m00s  period 1  ordered erasure of blocks 0,2-3
    OBSERVATION  STATUS     PACKETS  LACKS CALIBRATION
    smeared      discarded     0/15

    0 complete, 0 partial, 0 unretrieved, 1 discarded

    """)
}

test "a discarded observation's calibration doesn't have its priority" with scenarios {
  mission = `
    {
      "light_time": "1h",
      "recorder": {"packets": 50, "packets_per_block": 10},
      "calibrations": [{"name": "darks", "first": 0, "last": 4}],
      "observations": [
        {"name": "smeared", "first": 20, "last": 24, "priority": 9, "calibrations": ["darks"],
          "discard": true},
        {"name": "c", "first": 40, "last": 49, "priority": 1}
      ],
      "periods": [{"start": "2h", "end": "3h", "capacity": 10, "commands": 1}]
    }
    `

  expect_timeline(mission, """
      0h00m00s  period 1  requested 40-49, due 3h00m00s
      3h00m00s  period 1  archived 40-49 (0 damaged, 0 not needed)
      3h00m00s  period 1  ordered erasure of blocks 2,4
    OBSERVATION  STATUS     PACKETS  LACKS CALIBRATION
    c            complete     10/10
    smeared      discarded      0/5  darks

    1 complete, 0 partial, 0 unretrieved, 1 discarded

    """)
}

const unspoiled_plan = `
  {
    "light_time": "1h",
    "recorder": {"packets": 50, "packets_per_block": 10},
    "observations": [
      {"name": "a", "first": 0, "last": 9, "priority": 1},
      {"name": "smeared", "first": 20, "last": 49, "priority": 9}
    ],
    "periods": [
      {"start": "2h", "end": "3h", "capacity": 10, "commands": 1},
      {"start": "4h", "end": "5h", "capacity": 10, "commands": 1},
      {"start": "8h", "end": "9h", "capacity": 10, "commands": 1}
    ]
  }
  `

const spoiled_plan = unspoiled_plan.replace(`"priority": 9`, `"priority": 9, "discard": true`)

test "an observation is discarded with an answer in flight, and keeps what was archived"
    with scenarios {
  with_mission(unspoiled_plan, () => {
    expect_output(
      "mission.json out --timeline --until 3h",
      """
          0h00m00s  period 1  requested 20-29, due 3h00m00s
          2h00m00s  period 2  requested 30-39, due 5h00m00s
          3h00m00s  period 1  archived 20-29 (0 damaged, 0 not needed)
          3h00m00s  period 1  ordered erasure of blocks 2
        OBSERVATION  STATUS       PACKETS  LACKS CALIBRATION
        smeared      partial        10/30
        a            unretrieved     0/10

        0 complete, 1 partial, 1 unretrieved
        paused at 3h00m00s

        """,
    )

    earlier = contents_of("out/packets.bin")
    write_file("spoiled.json", spoiled_plan)
    expect_output(
      "spoiled.json out --timeline --resume",
      """
          5h00m00s  period 2  archived none (0 damaged, 10 not needed)
          5h00m00s  period 2  ordered erasure of blocks 2-4
          6h00m00s  period 3  requested 0-9, due 9h00m00s
          9h00m00s  period 3  archived 0-9 (0 damaged, 0 not needed)
          9h00m00s  period 3  ordered erasure of blocks 0,2-4
        OBSERVATION  STATUS     PACKETS  LACKS CALIBRATION
        a            complete     10/10
        smeared      discarded    10/30

        1 complete, 0 partial, 0 unretrieved, 1 discarded

        """,
    )

    expect read_file_bytes("out/packets.bin") is some(frames)
      and frames.starts_with(earlier)
      and frames.size == 2 * earlier.size
    expect read_file("out/catalog.json")?.contains(`"status": "discarded"`) == true
    expect_refusal("mission.json out --timeline --resume", "30-49")
  })
}

test "a discard can be taken back until its blocks are ordered erased" with scenarios {
  with_mission(unspoiled_plan, () => {
    _ = run_command("mission.json whole")
    _ = run_command("mission.json out --until 3h")
    write_file("spoiled.json", spoiled_plan)
    expect run_command("spoiled.json out --resume --until 4h59m59s").stdout.contains("1 discarded")
    expect run_command("mission.json out --resume").exit_code == 0
    expect results_in("out") == results_in("whole")
  })
}

test "whatever stops a playback that erases blocks unread, it's resumed to the same end"
    with scenarios {
  with_mission(lossy_mission.replace(`"priority": 9`, `"discard": true`), () => {
    unbroken = run_command("mission.json whole --timeline").stdout
    expect unbroken.contains("3-5\n") and unbroken.contains("1 discarded")
    expect_same_end(simulate(() => run_command("mission.json out --timeline")).stdout, unbroken)
  })
}

const four_observations = `
  {
    "light_time": "1h",
    "recorder": {"packets": 40, "packets_per_block": 10},
    "observations": [
      {"name": "a", "first": 0, "last": 9, "priority": 4},
      {"name": "b", "first": 10, "last": 19, "priority": 3},
      {"name": "c", "first": 20, "last": 24, "priority": 2},
      {"name": "d", "first": 30, "last": 34, "priority": 1}
    ],
    "periods": [
      {"start": "2h", "end": "3h", "capacity": 10, "commands": 1},
      {"start": "6h", "end": "7h", "capacity": 10, "commands": 1},
      {"start": "10h", "end": "11h", "capacity": 10, "commands": 2}
    ]
  }
  `

const four_complete = """
  OBSERVATION  STATUS    PACKETS  LACKS CALIBRATION
  a            complete    10/10
  b            complete    10/10
  c            complete      5/5
  d            complete      5/5

  4 complete, 0 partial, 0 unretrieved

  """

// Flies that mission to its end, and passes on its journal's twelve lines.
fn with_finished_playback(scene: fn([Text])) {
  with_mission(four_observations, () => {
    expect_output("mission.json out", four_complete)
    text = contents_of("out/journal").utf8_lossy()
    lines: List<Text> = text.lines().map(line => "{line}\n")
    expect lines.size == 12
    scene(lines)
  })
}

test "a journal that's damaged from some line to its end is refused" with scenarios {
  (intact, options) = each((1, "--resume --until 1h"), (10, "--resume"))
  with_finished_playback(lines => {
    damaged = lines[intact..].join("").replace(`{"time"`, `{"tame"`)
    write_file("out/journal", lines[..intact].join("") + damaged)
    expect_refusal("mission.json out {options}", "journal")
  })
}

test "a journal that's cut short by more than a crash could is refused" with scenarios {
  (kept, options) = each((0, "--resume"), (4, "--resume --until 3h"), (8, "--resume"))
  with_finished_playback(lines => {
    write_file("out/journal", lines[..kept].join(""))
    expect_refusal("mission.json out {options}", "journal")
  })
}

test "a journal from an earlier pause is refused, even with one answer in flight" with scenarios {
  with_finished_playback(lines => {
    _ = run_command("mission.json older --until 10h45m")
    write_file("out/journal", contents_of("older/journal"))
    expect_refusal("mission.json out --resume", "journal")

    write_file("out/journal", lines.join(""))
    expect_output("mission.json out --resume --timeline", four_complete)
  })
}

test "a journal that lacks only its last answer is resumed, as after a crash" with scenarios {
  with_finished_playback(lines => {
    unbroken = results_in("out")
    write_file("out/journal", lines[..9].join("") + lines[9].first_bytes(20))
    last_events = " 11h00m00s  period 3  archived 30-34 (0 damaged, 0 not needed)\n"
      + " 11h00m00s  period 3  ordered erasure of blocks 0-3\n"
    expect_output("mission.json out --resume --timeline", last_events + four_complete)
    expect results_in("out") == unbroken
  })
}

// Reads or changes the files as another program would.
fn from_outside<T: Copy + Owned>(action: fn() -> T fails io.Error) -> T {
  main_host().run_function(() => action() catch e { panic("{e}") })
}

// The ways for the name out/ to stop leading to a run's folder. Unless it's removed, the folder is
// then at old/.
type Parting = moved | removed | relinked

fn Parting.prepare(self) {
  from_outside(() => if self is :relinked {
    io.make_folders("old")
    file_details.make_symlink("old", "out")
  } else {
    io.make_folders("out")
  })
}

// Gives the name out/ to the folder new/.
fn Parting.happen(self) {
  from_outside(() => match self {
    :moved => {
      io.rename("out", "old")
      io.rename("new", "out")
    }
    :removed => {
      io.remove_tree("out")
      io.rename("new", "out")
    }
    :relinked => {
      io.remove("out")
      file_details.make_symlink("new", "out")
    }
  })
}

test "a run leaves alone the playback that has taken its folder's name" with scenarios {
  parting = each(Parting.all)
  with_mission(small_mission, () => {
    _ = run_command("mission.json whole")
    _ = run_command("mission.json new --until 1h")
    other = files_in("new")

    parting.prepare()
    process = start_and_wait_for_first_period()
    parting.happen()
    exit_code = process.wait_for_exit(1m)

    expect files_in("out") == other
    if parting is :removed {
      expect exit_code == 1
    } else {
      expect exit_code == 0 and results_in("old") == results_in("whole")
    }
  })
}

// More than any run of small_mission makes.
const file_operations = 150

test "whenever its name is given to another folder, a run changes only one of the two"
    with scenarios {
  (parting, is_resume) = (each(Parting.all), each(false, true))
  operation = each(1..=file_operations)
  with_mission(small_mission, () => {
    _ = run_command("mission.json new --until 1h")
    parting.prepare()
    if is_resume { _ = run_command("mission.json out --until 5h") }
    (own, other) = (files_in("out"), files_in("new"))

    (run, parted) = sim.pause_at_file_operation(
      operation,
      1m,
      () => run_command(if is_resume { "mission.json out --resume" } else { "mission.json out" }),
      _ => {
        is_begun = files_in("out") != own
        parting.happen()
        is_begun
      },
    )

    expect parted is none or operation < file_operations
    is_begun = parted else return

    // A resume that has yet to open its folder finds the other playback, and carries that on.
    if files_in("out") != other {
      expect is_resume and not is_begun and run.exit_code == 0
      expect parting is :removed or files_in("old") == own
      expect files_in("out").get("packets.bin")?.size == small_archive_size
    } else if run.exit_code == 0 and parting is not :removed {
      expect read_file("old/catalog.json")?.contains(`"complete"`) == true
    }
  })
}

fn commands_in(stdout: Str) -> List<Text> {
  events_in(stdout).filter(event => event.contains("requested") or event.contains("erasure"))
}

// It must have stopped with a message that names the file, and have a catalog only if its packets
// are whole.
fn expect_stopped_by(name: Str, run: CommandResult) {
  expect run.exit_code == 1 and run.stderr.contains(name) and not run.stdout.contains("paused")
  expect run.stdout.contains("OBSERVATION") == (name == "journal")
  expect (saved_catalog() is not none) == (name == "journal")
}

fn result_of(process: scenarios.HostProcess) -> CommandResult {
  exit_code = process.wait_for_exit(1m) else panic("every run here ends within a minute")
  CommandResult { exit_code, stdout: process.stdout(), stderr: process.stderr() }
}

test "a run stops if packets.bin or the journal is emptied" with scenarios {
  name = each("packets.bin", "journal")
  with_mission(four_observations, () => {
    process = start_command("mission.json out --speed 3600 --timeline")
    wait(5s)
    from_outside(() => io.open_to_write("out/{name}").resize(0))
    earlier = process.stdout()

    run = result_of(process)
    expect_stopped_by(name, run)
    expect events_in(run.stdout) == events_in(earlier)
    expect name != "journal" or run.stdout.ends_with("1 complete, 0 partial, 3 unretrieved\n")
  })
}

type Harm = emptied | shortened | lengthened | removed | moved | replaced

// Returns false if the file isn't there yet, or has nothing to lose.
fn Harm.befall(self, name: Str) -> Bool {
  contents = read_file_bytes("out/{name}") else return false
  if contents.is_empty() { return false }
  path: Path = "out/{name}"

  // None of these waits for the disk, so the run gets no further meanwhile.
  from_outside(() => match self {
    :emptied => io.open_to_write(path, create: false).resize(0)
    :shortened => io.open_to_write(path, create: false).resize(contents.size - 1)
    :lengthened => io.open_to_write(path, create: false).add([0])
    :removed => io.remove(path, durable: false)
    :moved => io.rename(path, "aside", durable: false)
    :replaced => {
      io.rename(path, "aside", durable: false)
      io.save(path, contents, durable: false)
    }
  })

  true
}

test "no command leaves once a file is harmed, even while the run waits for the disk"
    with scenarios {
  (name, harm) = (each("packets.bin", "journal"), each(Harm.all))
  delay = 50ms + 100ms * each(0..12)
  with_mission(four_observations, () => {
    set_disk_fault(:slow(100ms))
    process = start_command("mission.json out --timeline")
    wait_for(1m, () => read_file_bytes("out/packets.bin") is some([_, ..]))
    wait(delay)
    earlier = process.stdout()
    expect harm.befall(name)

    run = result_of(process)
    expect_stopped_by(name, run)
    expect commands_in(run.stdout) == commands_in(earlier)
  })
}

test "harm to a file is noticed between any two file operations" with scenarios {
  set_time_limit(120s)
  (name, harm) = (each("packets.bin", "journal"), each(Harm.all))
  operation = each(1..=file_operations)
  with_mission(small_mission, () => {
    _ = run_command("mission.json whole")
    _ = run_command("mission.json out --until 5h")
    remove_file("out/catalog.json")
    (run, recorded) = sim.pause_at_file_operation(
      operation,
      1m,
      () => run_command("mission.json out --resume --timeline"),
      _ => {
        entries = saved_entries()
        expect harm.befall(name)
        entries
      },
    )

    expect recorded is none or operation < file_operations
    past = History(recorded else return)

    // A run that succeeds leaves a whole playback, unless the harm came after its last step.
    if run.exit_code == 0 and past.ended_periods < 2 {
      expect results_in("out") == results_in("whole")
      expect run_command("mission.json out --resume").stdout == small_summary
    }

    // Until the resume has written and opened its journal, harm to that may pass for a crash's.
    is_under_way = past.entries.last()?.event is not some(:run_ended)
    if not is_under_way or (name == "journal" and past.time() == 5 * 3600) { return }

    // A byte that's added just before the run's own write is written over.
    if harm is :lengthened and run.exit_code == 0 { return }
    expect_stopped_by(name, run)

    // Only an order that was already in the journal can be too far gone to stop.
    expect commands_in(run.stdout).is_empty() or past.ended_periods == 2
  })
}

test "a signal brings no catalog of packets that were lost" with scenarios {
  (name, harm) = (each("packets.bin", "journal"), each(Harm.all))
  with_mission(small_mission, () => {
    process = start_and_wait_for_first_period()
    expect harm.befall(name)
    process.signal(:term)
    expect_stopped_by(name, result_of(process))
  })
}

test "a resume that can't open packets.bin leaves the folder as it was" with scenarios {
  with_mission(small_mission, () => {
    _ = run_command("mission.json out --until 1h")
    from_outside(() => {
      io.remove("out/packets.bin")
      io.make_folders("out/packets.bin")
    })

    expect_refusal("mission.json out --resume", "packets.bin")
  })
}

test "a resume whose disk fails once it has begun to write exits with 1, and catalogs what it has"
    with scenarios {
  with_mission(small_mission, () => {
    _ = run_command("mission.json out --until 5h")
    set_disk_fault(each(scenarios.DiskFault.full, :error, :error_after(1), :error_after(2)))
    run = run_command("mission.json out --resume")
    expect run.exit_code == 1 and run.stdout.ends_with("0 complete, 1 partial, 1 unretrieved\n")
  })
}

type Start = paused | crashed | crashed_without_frames

fn Start.leave(self) {
  _ = run_command("mission.json out --until 5h")
  entries = saved_entries()
  match self {
    :paused => {}
    :crashed => write_file("out/journal", journal.text_of(entries[..3]) + "torn")
    :crashed_without_frames => {
      write_file("out/journal", journal.text_of(entries[..1]))
      remove_file("out/packets.bin")
    }
  }
}

test "whichever file call fails, a resume that exits with 2 has changed nothing" with scenarios {
  (start, call) = (each(Start.all), each(0..file_operations))
  with_mission(small_mission, () => {
    _ = run_command("mission.json whole")
    start.leave()
    before = files_in(".")
    main_host().edit_disk(disk => { disk.failing_calls = [call] })
    run = run_command("mission.json out --resume")
    is_unused = not main_host().edit_disk(disk => replace(edit disk.failing_calls, [])).is_empty()
    expect is_unused or call < file_operations - 1

    expect run.exit_code is 0 | 1 | 2
    expect run.exit_code != 2 or (files_in(".") == before and run.stdout == "")
    expect_output("mission.json out --resume", small_summary)
    expect results_in("out") == results_in("whole")
  })
}
