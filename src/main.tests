// These tests run the real main on a simulated machine.
import json
import tasks
import server/scenarios {
  CommandResult, power_loss, read_file, read_file_bytes, run_command, set_disk_fault, start_command,
  wait,
}
import ./audit
import ./catalog { Catalog, Gap }
import ./packets
import ./spacecraft

// The second period's requests leave before the first one's are answered.
const small_mission = `
  {
    "light_time": "2h",
    "recorder": {"packets": 60, "packets_per_block": 10, "packet_bytes": 8},
    "calibrations": [{"name": "dark", "first": 0, "last": 4}],
    "observations": [
      {"name": "map", "first": 5, "last": 24, "priority": 1, "calibrations": ["dark"]},
      {"name": "dust", "first": 25, "last": 59, "priority": 9}
    ],
    "periods": [
      {"start": "4h", "end": "5h", "capacity": 15, "commands": 2},
      {"start": "6h", "end": "7h", "capacity": 15, "commands": 2}
    ]
  }
  `

const small_summary = """
  OBSERVATION  STATUS    PACKETS  LACKS CALIBRATION
  map          complete    20/20
  dust         partial      5/35

  1 complete, 1 partial, 0 unretrieved

  """

fn with_tool(scene: fn()) {
  scenarios.run(
    main,
    autostart: false,
    files: [("mission.json", small_mission), ("empty.json", "\{}")],
    scene,
  )
}

fn saved_catalog() -> Catalog? { json.try_decode<Catalog>(try read_file("out/catalog.json")) }

test "a playback archives what it can, and ends with a catalog" with scenarios {
  with_tool(() => {
    expect run_command("mission.json out") == CommandResult { stdout: small_summary }
    expect read_file_bytes("out/packets.bin")?.size == 30 * 16
    expect saved_catalog() is some(saved)
      and saved.observations[1].missing == [Gap { first: 30, last: 59 }]
  })
}

test "a mission that's missing or invalid is refused" with scenarios {
  with_tool(() => {
    expect run_command("x out")
      == CommandResult { exit_code: 2, stderr: "flyby: \"x\": no such file or folder\n" }
    expect run_command("empty.json out").exit_code == 2
    expect read_file_bytes("out/packets.bin") is none
  })
}

test "of two playbacks into one folder, one is refused" with scenarios {
  with_tool(() => {
    results = simulate(only: [], () => tasks.map_index(2, _ => run_command("mission.json out")))
    expect results.map(one => one.exit_code).sorted() == [0, 2]
    expect read_file_bytes("out/packets.bin")?.size == 30 * 16
  })
}

test "a playback that's interrupted catalogs what it has" with scenarios {
  with_tool(() => {
    process = start_command("mission.json out --speed 3600")
    wait(5500ms)
    process.signal(:int)
    expect process.wait_for_exit(1s) == 130
    expect process.stderr() == "flyby: the playback was interrupted\n"
    expect process.stdout().ends_with("0 complete, 1 partial, 1 unretrieved\n")
    expect saved_catalog() is some(saved) and saved.observations[0].archived == 10
  })
}

test "a full disk stops the playback before it erases what it couldn't save" with scenarios {
  with_tool(() => {
    process = start_command("mission.json out --speed 3600 --timeline")
    wait(3s)
    set_disk_fault(:full)
    expect process.wait_for_exit(1m) == 1
    expect process.stderr().contains("the playback stopped")
      and not process.stdout().contains("erasure")
    expect process.stdout().ends_with("0 complete, 0 partial, 2 unretrieved\n")
  })
}

test "whatever fails, the packets of every block that was ordered erased are on disk"
    with scenarios {
  mission = mission_file.parse(small_mission)
  with_tool(() => {
    timeline = simulate(() => run_command("mission.json out --timeline")).stdout
    power_loss()

    archived = audit.check_timeline(mission, timeline).archived
    frames =
      archived.flat_map(number => spacecraft.recorded_packet(mission.recorder, u32(number)).frame())
    expect (read_file_bytes("out/packets.bin") else []).starts_with(frames)
  })
}

test "whatever fails, a catalog that's saved or printed counts only packets that are on disk"
    with scenarios {
  with_tool(() => {
    printed = simulate(() => run_command("mission.json out")).stdout
    power_loss()

    frames = read_file_bytes("out/packets.bin") else []
    on_disk = frames.chunks(16).filter_map(frame => packets.intact_packet(frame)?.number)
    has_map = List.filled_by(25, number => u32(number)).all(number => on_disk.has(number))
    expect has_map or not printed.contains("1 complete")
    if saved_catalog() is some(saved) {
      expect has_map or saved.observations[0].status is not :complete
      expect (saved.observations + saved.calibrations).sum(entry => entry.archived) <= on_disk.size
    }
  })
}

test "a timeline that can't be written stops the playback" with scenarios {
  with_tool(() => {
    process = start_command("mission.json out --timeline")
    process.close_output()
    expect process.wait_for_exit(1m) == 1
    expect process.stderr().contains("the playback stopped") and saved_catalog() is not none
  })
}
