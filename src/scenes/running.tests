// How a run starts and ends.
import io
import server/scenarios {
  CommandResult, read_file_bytes, run_command, set_disk_fault, start_command, write_file,
}
import /src/catalog { Gap }
import /src/main { expect_output, files_in, from_outside, saved_catalog, with_mission }
import ./missions {
  small_archive_size, small_mission, small_summary, start_and_wait_for_first_period,
}

test "a playback archives what it can, and ends with a catalog" with scenarios {
  with_mission(small_mission, () => {
    expect run_command("mission.json out") == CommandResult { stdout: small_summary }
    expect read_file_bytes("out/packets.bin")?.size == small_archive_size
    expect files_in("out").keys() == ["catalog.json", "journal", "packets.bin"]
    expect saved_catalog() is some(saved)
      and saved.observations[1].missing == [Gap { first: 30, last: 59 }]
  })
}

test "a mission that's missing or invalid is refused" with scenarios {
  with_mission(small_mission, () => {
    expect run_command("x out")
      == CommandResult { exit_code: 2, stderr: "flyby: \"x\": no such file or folder\n" }
    write_file("empty.json", "\{}")
    expect run_command("empty.json out").exit_code == 2
    expect read_file_bytes("out/packets.bin") is none
  })
}

test "a playback that's interrupted catalogs what it has" with scenarios {
  with_mission(small_mission, () => {
    process = start_and_wait_for_first_period()
    process.signal(:int)
    expect process.wait_for_exit(1s) == 130
    expect process.stderr() == "flyby: the playback was interrupted\n"
    expect process.stdout().ends_with("0 complete, 1 partial, 1 unretrieved\n")
    expect saved_catalog() is some(saved) and saved.observations[0].archived == 10
  })
}

test "a timeline that can't be written stops the playback" with scenarios {
  with_mission(small_mission, () => {
    process = start_command("mission.json out --timeline")
    process.close_output()
    expect process.wait_for_exit(1m) == 1
    expect process.stderr().contains("the playback stopped") and saved_catalog() is not none
  })
}

test "a new playback that can't make its first writes exits with 2, and has no catalog"
    with scenarios {
  with_mission(small_mission, () => {
    from_outside(() => io.make_folders("out"))
    set_disk_fault(:full)
    run = run_command("mission.json out")
    expect run.exit_code == 2 and run.stderr.contains("journal") and run.stdout == ""

    set_disk_fault(:ok)
    expect_output("mission.json out", small_summary)
  })
}
