// Observations that are marked as discarded.
import server/scenarios { read_file, read_file_bytes, run_command, write_file }
import /src/main {
  contents_of, expect_output, expect_refusal, expect_timeline, results_in, with_mission,
}

const smeared_mission = `
  {
    "light_time": "1h",
    "recorder": {"packets": 50, "packets_per_block": 10},
    "observations": [
      {"name": "smeared", "first": 20, "last": 39, "priority": 9, "discard": true},
      {"name": "a", "first": 0, "last": 9, "priority": 2},
      {"name": "c", "first": 40, "last": 49, "priority": 1}
    ],
    "periods": [{"start": "2h", "end": "3h", "capacity": 20, "commands": 1}]
  }
  `

const unspoiled_plan = `
  {
    "light_time": "1h",
    "recorder": {"packets": 50, "packets_per_block": 10},
    "observations": [
      {"name": "a", "first": 0, "last": 9, "priority": 1},
      {"name": "smeared", "first": 20, "last": 49, "priority": 9}
    ],
    "periods": [
      {"start": "2h", "end": "3h", "capacity": 10, "commands": 1},
      {"start": "4h", "end": "5h", "capacity": 10, "commands": 1},
      {"start": "8h", "end": "9h", "capacity": 10, "commands": 1}
    ]
  }
  `

const spoiled_plan = unspoiled_plan.replace(`"priority": 9`, `"priority": 9, "discard": true`)

test "a discarded observation is erased without being requested" with scenarios {
  expect_timeline(smeared_mission, """
      0h00m00s  period 1  requested 0-9, due 2h30m00s
      2h30m00s  period 1  archived 0-9 (0 damaged, 0 not needed)
      3h00m00s  period 1  ordered erasure of blocks 0,2-3
    OBSERVATION  STATUS       PACKETS  LACKS CALIBRATION
    a            complete       10/10
    c            unretrieved     0/10
    smeared      discarded       0/20

    1 complete, 0 partial, 1 unretrieved, 1 discarded

    """)
}

test "an observation whose `discard` is false is retrieved" with scenarios {
  expect_timeline(smeared_mission.replace("true", "false"), """
      0h00m00s  period 1  requested 20-39, due 3h00m00s
      3h00m00s  period 1  archived 20-39 (0 damaged, 0 not needed)
      3h00m00s  period 1  ordered erasure of blocks 2-3
    OBSERVATION  STATUS       PACKETS  LACKS CALIBRATION
    smeared      complete       20/20
    a            unretrieved     0/10
    c            unretrieved     0/10

    1 complete, 0 partial, 2 unretrieved

    """)
}

test "any other `discard` is refused" with scenarios {
  with_mission(smeared_mission.replace("true", `"yes"`), () => {
    expect_refusal("mission.json out --timeline", "discard")
  })
}

test "a discarded observation's calibration is still retrieved" with scenarios {
  mission = `
    {
      "light_time": "1h",
      "recorder": {"packets": 50, "packets_per_block": 10},
      "calibrations": [{"name": "darks", "first": 0, "last": 4}],
      "observations": [
        {"name": "smeared", "first": 20, "last": 34, "priority": 9, "calibrations": ["darks"],
          "discard": true}
      ],
      "periods": [{"start": "2h", "end": "3h", "capacity": 10, "commands": 1}]
    }
    `

  expect_timeline(mission, """
      0h00m00s  period 1  requested 0-4, due 2h30m00s
      2h30m00s  period 1  archived 0-4 (0 damaged, 0 not needed)
      3h00m00s  period 1  ordered erasure of blocks 0,2-3
    OBSERVATION  STATUS     PACKETS  LACKS CALIBRATION
    smeared      discarded     0/15

    0 complete, 0 partial, 0 unretrieved, 1 discarded

    """)
}

test "a discarded observation's calibration doesn't have its priority" with scenarios {
  mission = `
    {
      "light_time": "1h",
      "recorder": {"packets": 50, "packets_per_block": 10},
      "calibrations": [{"name": "darks", "first": 0, "last": 4}],
      "observations": [
        {"name": "smeared", "first": 20, "last": 24, "priority": 9, "calibrations": ["darks"],
          "discard": true},
        {"name": "c", "first": 40, "last": 49, "priority": 1}
      ],
      "periods": [{"start": "2h", "end": "3h", "capacity": 10, "commands": 1}]
    }
    `

  expect_timeline(mission, """
      0h00m00s  period 1  requested 40-49, due 3h00m00s
      3h00m00s  period 1  archived 40-49 (0 damaged, 0 not needed)
      3h00m00s  period 1  ordered erasure of blocks 2,4
    OBSERVATION  STATUS     PACKETS  LACKS CALIBRATION
    c            complete     10/10
    smeared      discarded      0/5  darks

    1 complete, 0 partial, 0 unretrieved, 1 discarded

    """)
}

test "an observation is discarded with an answer in flight, and keeps what was archived"
    with scenarios {
  with_mission(unspoiled_plan, () => {
    expect_output(
      "mission.json out --timeline --until 3h",
      """
          0h00m00s  period 1  requested 20-29, due 3h00m00s
          2h00m00s  period 2  requested 30-39, due 5h00m00s
          3h00m00s  period 1  archived 20-29 (0 damaged, 0 not needed)
          3h00m00s  period 1  ordered erasure of blocks 2
        OBSERVATION  STATUS       PACKETS  LACKS CALIBRATION
        smeared      partial        10/30
        a            unretrieved     0/10

        0 complete, 1 partial, 1 unretrieved
        paused at 3h00m00s

        """,
    )

    earlier = contents_of("out/packets.bin")
    write_file("spoiled.json", spoiled_plan)
    expect_output(
      "spoiled.json out --timeline --resume",
      """
          5h00m00s  period 2  archived none (0 damaged, 10 not needed)
          5h00m00s  period 2  ordered erasure of blocks 2-4
          6h00m00s  period 3  requested 0-9, due 9h00m00s
          9h00m00s  period 3  archived 0-9 (0 damaged, 0 not needed)
          9h00m00s  period 3  ordered erasure of blocks 0,2-4
        OBSERVATION  STATUS     PACKETS  LACKS CALIBRATION
        a            complete     10/10
        smeared      discarded    10/30

        1 complete, 0 partial, 0 unretrieved, 1 discarded

        """,
    )

    expect read_file_bytes("out/packets.bin") is some(frames)
      and frames.starts_with(earlier)
      and frames.size == 2 * earlier.size
    expect read_file("out/catalog.json")?.contains(`"status": "discarded"`) == true
    expect_refusal("mission.json out --timeline --resume", "30-49")
  })
}

test "a discard can be taken back until its blocks are ordered erased" with scenarios {
  with_mission(unspoiled_plan, () => {
    _ = run_command("mission.json whole")
    _ = run_command("mission.json out --until 3h")
    write_file("spoiled.json", spoiled_plan)
    expect run_command("spoiled.json out --resume --until 4h59m59s").stdout.contains("1 discarded")
    expect run_command("mission.json out --resume").exit_code == 0
    expect results_in("out") == results_in("whole")
  })
}
