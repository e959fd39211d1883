// Pausing a playback, and resuming it with the same mission or an edited one.
import server/scenarios { CommandResult, remove_file, run_command, start_command, write_file }
import /src/main { expect_output, expect_refusal, saved_catalog, with_mission }
import ./missions { small_mission, small_summary }

const first_plan = `
  {
    "light_time": "1h",
    "recorder": {"packets": 50, "packets_per_block": 10},
    "observations": [
      {"name": "a", "first": 0, "last": 14, "priority": 3},
      {"name": "b", "first": 20, "last": 29, "priority": 2},
      {"name": "c", "first": 30, "last": 39, "priority": 1}
    ],
    "periods": [
      {"start": "2h", "end": "3h", "capacity": 15, "commands": 1},
      {"start": "6h", "end": "7h", "capacity": 10, "commands": 1}
    ]
  }
  `

const new_plan = `
  {
    "light_time": "1h",
    "recorder": {"packets": 50, "packets_per_block": 10},
    "observations": [
      {"name": "a", "first": 0, "last": 14, "priority": 3},
      {"name": "b", "first": 20, "last": 29, "priority": 2},
      {"name": "c", "first": 30, "last": 39, "priority": 9},
      {"name": "d", "first": 40, "last": 49, "priority": 5}
    ],
    "periods": [
      {"start": "2h", "end": "3h", "capacity": 15, "commands": 1},
      {"start": "6h", "end": "7h", "capacity": 10, "commands": 1},
      {"start": "10h", "end": "11h", "capacity": 10, "commands": 1}
    ]
  }
  `

test "a pause comes after all that happens at its time" with scenarios {
  with_mission(small_mission, () => {
    expect run_command("mission.json out --timeline --until 5h") == CommandResult {
      stdout: """
          0h00m00s  period 1  requested 0-14, due 5h00m00s
          2h00m00s  period 2  requested 15-29, due 7h00m00s
          5h00m00s  period 1  archived 0-14 (0 damaged, 0 not needed)
          5h00m00s  period 1  ordered erasure of blocks 0
        OBSERVATION  STATUS       PACKETS  LACKS CALIBRATION
        map          partial        10/20
        dust         unretrieved     0/35

        0 complete, 1 partial, 1 unretrieved
        paused at 5h00m00s

        """,
    }

    expect saved_catalog() is some(saved) and saved.observations[0].archived == 10
  })
}

test "a playback is paused only if a period is unfinished" with scenarios {
  with_mission(small_mission, () => {
    expect run_command("mission.json a --until 6h59m59s").stdout.ends_with("paused at 6h59m59s\n")
    expect run_command("mission.json b --until 7h") == CommandResult { stdout: small_summary }
    expect run_command("mission.json c --until 2d") == CommandResult { stdout: small_summary }
  })
}

test "a pause's time is written as in the mission file" with scenarios {
  time = each("soon", "1.5s", "-1h")
  with_mission(small_mission, () => {
    refusal = run_command("mission.json out --until={time}")
    expect refusal.exit_code == 2 and refusal.stderr.contains("such as 4h30m")
  })
}

test "a playback is paused twice, and resumed with a new plan" with scenarios {
  with_mission(first_plan, () => {
    expect_output(
      "mission.json out --timeline --until 1h",
      """
          0h00m00s  period 1  requested 0-14, due 3h00m00s
        OBSERVATION  STATUS       PACKETS  LACKS CALIBRATION
        a            unretrieved     0/15
        b            unretrieved     0/10
        c            unretrieved     0/10

        0 complete, 0 partial, 3 unretrieved
        paused at 1h00m00s

        """,
    )

    expect_output(
      "mission.json out --timeline --resume --until 3h",
      """
          3h00m00s  period 1  archived 0-14 (0 damaged, 0 not needed)
          3h00m00s  period 1  ordered erasure of blocks 0-1
        OBSERVATION  STATUS       PACKETS  LACKS CALIBRATION
        a            complete       15/15
        b            unretrieved     0/10
        c            unretrieved     0/10

        1 complete, 0 partial, 2 unretrieved
        paused at 3h00m00s

        """,
    )

    write_file("past.json", first_plan.replace(`"capacity": 15`, `"capacity": 20`))
    expect_refusal("past.json out --resume", "period 1")

    forgotten = `"priority": 1}, {"name": "forgotten", "first": 15, "last": 19, "priority": 1}`
    write_file("erased.json", first_plan.replace(`"priority": 1}`, forgotten))
    expect_refusal("erased.json out --resume", "flyby: forgotten: packets 15-19 ")

    expect_refusal("mission.json out --resume --until 2h", "before 3h00m00s")
    expect_refusal("mission.json out", "already exists")

    write_file("new.json", new_plan)
    expect_output(
      "new.json out --timeline --resume",
      """
          4h00m00s  period 2  requested 30-39, due 7h00m00s
          7h00m00s  period 2  archived 30-39 (0 damaged, 0 not needed)
          7h00m00s  period 2  ordered erasure of blocks 0-1,3
          8h00m00s  period 3  requested 40-49, due 11h00m00s
         11h00m00s  period 3  archived 40-49 (0 damaged, 0 not needed)
         11h00m00s  period 3  ordered erasure of blocks 0-1,3-4
        OBSERVATION  STATUS       PACKETS  LACKS CALIBRATION
        a            complete       15/15
        c            complete       10/10
        d            complete       10/10
        b            unretrieved     0/10

        3 complete, 0 partial, 1 unretrieved

        """,
    )
  })
}

test "a packet that's in flight at a pause isn't asked for again too soon" with scenarios {
  mission = `
    {
      "light_time": "1h",
      "recorder": {"packets": 10, "packets_per_block": 10},
      "observations": [{"name": "a", "first": 0, "last": 9, "priority": 0}],
      "periods": [
        {"start": "2h", "end": "3h", "capacity": 10, "commands": 1},
        {"start": "3h", "end": "4h", "capacity": 10, "commands": 1},
        {"start": "5h", "end": "6h", "capacity": 10, "commands": 1}
      ],
      "simulation": {"seed": 1, "packet_loss": 1}
    }
    `

  with_mission(mission, () => {
    expect_output(
      "mission.json out --timeline --until 30m",
      """
          0h00m00s  period 1  requested 0-9, due 3h00m00s
        OBSERVATION  STATUS       PACKETS  LACKS CALIBRATION
        a            unretrieved     0/10

        0 complete, 0 partial, 1 unretrieved
        paused at 0h30m00s

        """,
    )

    expect_output(
      "mission.json out --timeline --resume",
      """
          3h00m00s  period 1  archived none (0 damaged, 0 not needed)
          3h00m00s  period 3  requested 0-9, due 6h00m00s
          6h00m00s  period 3  archived none (0 damaged, 0 not needed)
        OBSERVATION  STATUS       PACKETS  LACKS CALIBRATION
        a            unretrieved     0/10

        0 complete, 0 partial, 1 unretrieved

        """,
    )
  })
}

test "a resume doesn't wait again for time that's past" with scenarios {
  with_mission(small_mission, () => {
    _ = run_command("mission.json out --until 6h")
    process = start_command("mission.json out --resume --speed 60")
    expect process.wait_for_exit(59s) is none
    expect process.wait_for_exit(2s) == 0
  })
}

test "a finished playback stands at its end, and can be given another period" with scenarios {
  longer = small_mission
    .replace(`"2h"`, `"120m"`)
    .replace(`"7h",`, `"7h", "capacity": 15, "commands": 2}, {"start": "START", "end": "12h",`)

  with_mission(small_mission, () => {
    _ = run_command("mission.json out --until 9d")
    expect_output("mission.json out --resume --timeline", small_summary)

    write_file("mission.json", longer.replace("START", "11h"))
    expect_refusal("mission.json out --resume", "period 3")

    write_file("mission.json", longer.replace("START", "11h1s"))
    expect run_command("mission.json out --resume").stdout.contains("20/35")
  })
}

test "a folder with no playback, or one with no journal, has nothing to resume" with scenarios {
  with_mission(first_plan, () => {
    expect_refusal("mission.json out --resume", "flyby: nothing to resume\n")

    _ = run_command("mission.json out")
    remove_file("out/journal")
    expect_refusal("mission.json out --resume", "flyby: nothing to resume\n")
  })
}

test "a complete observation that's given calibrations is partial until they arrive"
    with scenarios {
  mission = `
    {
      "light_time": "1h",
      "recorder": {"packets": 30, "packets_per_block": 10},
      "observations": [{"name": "a", "first": 20, "last": 24}],
      "periods": [{"start": "2h", "end": "3h", "capacity": 5, "commands": 1}]
    }
    `

  calibrated = `
    {
      "light_time": "1h",
      "recorder": {"packets": 30, "packets_per_block": 10},
      "observations": [{"name": "a", "first": 20, "last": 24, "calibrations": ["dark", "flat"]}],
      "periods": [{"start": "2h", "end": "3h", "capacity": 5, "commands": 1}],
      "calibrations": [
        {"name": "dark", "first": 0, "last": 4},
        {"name": "flat", "first": 10, "last": 11}
      ]
    }
    `

  complete = """
    OBSERVATION  STATUS    PACKETS  LACKS CALIBRATION
    a            complete      5/5

    1 complete, 0 partial, 0 unretrieved

    """

  with_mission(mission, () => {
    expect_output("mission.json out --until 2d", complete)
    expect_refusal("mission.json out", "already exists")

    write_file("nearer.json", mission.replace(`"1h"`, `"30m"`))
    expect_refusal("nearer.json out --resume", "light_time")

    write_file("calibrated.json", calibrated)
    expect_output(
      "calibrated.json out --resume --timeline",
      """
        OBSERVATION  STATUS   PACKETS  LACKS CALIBRATION
        a            partial      5/5  dark, flat

        0 complete, 1 partial, 0 unretrieved

        """,
    )

    added = `"commands": 1}, {"start": "6h", "end": "7h", "capacity": 7, "commands": 2}`
    write_file("longer.json", calibrated.replace(`"commands": 1}`, added))
    events = """
        4h00m00s  period 2  requested 0-4, due 6h42m52s
        4h00m00s  period 2  requested 10-11, due 7h00m00s
        6h42m52s  period 2  archived 0-4 (0 damaged, 0 not needed)
        7h00m00s  period 2  archived 10-11 (0 damaged, 0 not needed)
        7h00m00s  period 2  ordered erasure of blocks 0-2

      """

    expect_output("longer.json out --resume --timeline", events + complete)
  })
}
