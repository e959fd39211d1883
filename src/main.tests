// These tests run the real main on a simulated machine.
import json
import server/scenarios { CommandResult, read_file, read_file_bytes, run_command }
import ./catalog { Catalog, Gap }

// The second period's requests leave before the first one's are answered.
const small_mission = `
  {
    "light_time": "2h",
    "recorder": {"packets": 60, "packets_per_block": 10, "packet_bytes": 8},
    "calibrations": [{"name": "dark", "first": 0, "last": 4}],
    "observations": [
      {"name": "map", "first": 5, "last": 24, "priority": 1, "calibrations": ["dark"]},
      {"name": "dust", "first": 25, "last": 59, "priority": 9}
    ],
    "periods": [
      {"start": "4h", "end": "5h", "capacity": 15, "commands": 2},
      {"start": "6h", "end": "7h", "capacity": 15, "commands": 2}
    ]
  }
  `

const small_summary = """
  OBSERVATION  STATUS    PACKETS  LACKS CALIBRATION
  map          complete    20/20
  dust         partial      5/35

  1 complete, 1 partial, 0 unretrieved

  """

fn with_tool(scene: fn()) {
  scenarios.run(
    main,
    autostart: false,
    files: [("mission.json", small_mission), ("empty.json", "\{}")],
    scene,
  )
}

fn saved_catalog() -> Catalog? { json.try_decode<Catalog>(try read_file("out/catalog.json")) }

test "a playback archives what it can, and ends with a catalog" with scenarios {
  with_tool(() => {
    expect run_command("mission.json out") == CommandResult { stdout: small_summary }
    expect read_file_bytes("out/packets.bin")?.size == 30 * 16
    expect saved_catalog() is some(saved)
      and saved.observations[1].missing == [Gap { first: 30, last: 59 }]
  })
}

test "a mission that's missing or invalid is refused" with scenarios {
  with_tool(() => {
    expect run_command("x out")
      == CommandResult { exit_code: 2, stderr: "flyby: \"x\": no such file or folder\n" }
    expect run_command("empty.json out").exit_code == 2
    expect read_file_bytes("out/packets.bin") is none
  })
}
