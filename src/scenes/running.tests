// How a run starts and ends.
import server/scenarios { CommandResult, read_file_bytes, run_command, start_command, write_file }
import /src/catalog { Gap }
import /src/main { expect_timeline, files_in, saved_catalog, with_mission }
import ./missions {
  small_archive_size, small_mission, small_summary, start_and_wait_for_first_period,
}

test "a playback archives what it can, and ends with a catalog" with scenarios {
  with_mission(small_mission, () => {
    expect run_command("mission.json out") == CommandResult { stdout: small_summary }
    expect read_file_bytes("out/packets.bin")?.size == small_archive_size
    expect files_in("out").keys() == ["catalog.json", "journal", "packets.bin"]
    expect saved_catalog() is some(saved)
      and saved.observations[1].missing == [Gap { first: 30, last: 59 }]
  })
}

test "an observation that can be finished isn't passed over for a less important one"
    with scenarios {
  mission = `
    {
      "light_time": "1h",
      "recorder": {"packets": 50, "packets_per_block": 10},
      "observations": [
        {"name": "big", "first": 0, "last": 19, "priority": 9},
        {"name": "a", "first": 20, "last": 23, "priority": 5},
        {"name": "b", "first": 30, "last": 35, "priority": 4},
        {"name": "c", "first": 40, "last": 44, "priority": 3}
      ],
      "periods": [{"start": "2h", "end": "3h", "capacity": 10, "commands": 2}]
    }
    `

  expect_timeline(mission, """
      0h00m00s  period 1  requested 20-23, due 2h24m00s
      0h00m00s  period 1  requested 30-35, due 3h00m00s
      2h24m00s  period 1  archived 20-23 (0 damaged, 0 not needed)
      3h00m00s  period 1  archived 30-35 (0 damaged, 0 not needed)
      3h00m00s  period 1  ordered erasure of blocks 2-3
    OBSERVATION  STATUS       PACKETS  LACKS CALIBRATION
    a            complete         4/4
    b            complete         6/6
    big          unretrieved     0/20
    c            unretrieved      0/5

    2 complete, 0 partial, 2 unretrieved

    """)
}

test "a mission that's missing or invalid is refused" with scenarios {
  with_mission(small_mission, () => {
    expect run_command("x out")
      == CommandResult { exit_code: 2, stderr: "flyby: \"x\": no such file or folder\n" }
    write_file("empty.json", "\{}")
    expect run_command("empty.json out").exit_code == 2
    expect read_file_bytes("out/packets.bin") is none
  })
}

test "a playback that's interrupted catalogs what it has" with scenarios {
  with_mission(small_mission, () => {
    process = start_and_wait_for_first_period()
    process.signal(:int)
    expect process.wait_for_exit(1s) == 130
    expect process.stderr() == "flyby: the playback was interrupted\n"
    expect process.stdout().ends_with("0 complete, 1 partial, 1 unretrieved\n")
    expect saved_catalog() is some(saved) and saved.observations[0].archived == 10
  })
}

test "a timeline that can't be written stops the playback" with scenarios {
  with_mission(small_mission, () => {
    process = start_command("mission.json out --timeline")
    process.close_output()
    expect process.wait_for_exit(1m) == 1
    expect process.stderr().contains("the playback stopped") and saved_catalog() is not none
  })
}
