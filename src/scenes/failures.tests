// Kills, power cuts, signals and failing disks: what they leave, and how it's resumed.
import server/scenarios {
  main_host, power_loss, read_file_bytes, remove_file, run_command, set_disk_fault, start_command,
  wait, wait_for, write_file,
}
import /src/audit
import /src/journal
import /src/main {
  contents_of, events_in, expect_output, files_in, results_in, saved_catalog, saved_entries,
  with_mission,
}
import /src/mission_file
import /src/packets
import /src/spacecraft
import ./missions { file_operations, small_frame_size, small_mission, small_summary }

const lossy_mission = small_mission.replace(
  `"periods"`,
  `"simulation": {"seed": 4, "packet_loss": 0.05, "packet_damage": 0.05}, "periods"`,
)

// Finishes the playback in out/, which has printed `earlier`, and compares it with the one in
// whole/.
fn expect_same_end(earlier: Str, unbroken: Str) {
  var last = run_command("mission.json out --timeline --resume")
  if last.stderr.contains("nothing to resume") {
    expect earlier == ""
    last = run_command("mission.json out --timeline")
  }

  power_loss()
  expect last.exit_code == 0 and unbroken.ends_with(last.stdout)
  expect results_in("out") == results_in("whole")

  // Nothing that was shown happens a second time.
  shown = events_in(earlier) + events_in(last.stdout)
  expect shown == events_in(unbroken).filter(event => shown.has(event))
}

type Start = paused | crashed | crashed_without_frames

fn Start.leave(self) {
  _ = run_command("mission.json out --until 5h")
  entries = saved_entries()
  match self {
    :paused => {}
    :crashed => write_file("out/journal", journal.text_of(entries[..3]) + "torn")
    :crashed_without_frames => {
      write_file("out/journal", journal.text_of(entries[..1]))
      remove_file("out/packets.bin")
    }
  }
}

test "a full disk stops the playback before it erases what it couldn't save" with scenarios {
  with_mission(small_mission, () => {
    process = start_command("mission.json out --speed 3600 --timeline")
    wait(3s)
    set_disk_fault(:full)
    expect process.wait_for_exit(1m) == 1
    expect process.stderr().contains("the playback stopped")
      and not process.stdout().contains("erasure")
    expect process.stdout().ends_with("0 complete, 0 partial, 2 unretrieved\n")
  })
}

test "whatever fails, the packets of every block that was ordered erased are on disk"
    with scenarios {
  mission = mission_file.parse(small_mission)
  with_mission(small_mission, () => {
    timeline = simulate(() => run_command("mission.json out --timeline")).stdout
    power_loss()

    archived = audit.check_timeline(mission, timeline).archived
    frames =
      archived.flat_map(number => spacecraft.recorded_packet(mission.recorder, u32(number)).frame())
    expect (read_file_bytes("out/packets.bin") else []).starts_with(frames)
  })
}

test "whatever fails, a catalog that's saved or printed counts only packets that are on disk"
    with scenarios {
  with_mission(small_mission, () => {
    printed = simulate(() => run_command("mission.json out")).stdout
    power_loss()

    frames = read_file_bytes("out/packets.bin") else []
    on_disk =
      frames.chunks(small_frame_size).filter_map(frame => packets.intact_packet(frame)?.number)
    has_map = List.filled_by(25, number => u32(number)).all(number => on_disk.has(number))
    expect has_map or not printed.contains("1 complete")
    if saved_catalog() is some(saved) {
      expect has_map or saved.observations[0].status is not :complete
      expect (saved.observations + saved.calibrations).sum(item => item.archived) <= on_disk.size
    }
  })
}

test "whatever stops a playback, it's resumed to the same end" with scenarios {
  with_mission(lossy_mission, () => {
    unbroken = run_command("mission.json whole --timeline").stdout
    expect unbroken.contains("erasure") and unbroken.contains("1 damaged")
    expect_same_end(simulate(() => run_command("mission.json out --timeline")).stdout, unbroken)
  })
}

test "whatever stops a playback that erases blocks unread, it's resumed to the same end"
    with scenarios {
  with_mission(lossy_mission.replace(`"priority": 9`, `"discard": true`), () => {
    unbroken = run_command("mission.json whole --timeline").stdout
    expect unbroken.contains("3-5\n") and unbroken.contains("1 discarded")
    expect_same_end(simulate(() => run_command("mission.json out --timeline")).stdout, unbroken)
  })
}

test "whatever stops a resume, the next one comes to the same end" with scenarios {
  with_mission(lossy_mission, () => {
    unbroken = run_command("mission.json whole --timeline").stdout
    paused = run_command("mission.json out --timeline --until 5h").stdout

    // The run crashed in place of pausing, and tore both files.
    entries = saved_entries()
    write_file("out/journal", journal.text_of(entries[..entries.size - 1]))
    for path in ["out/packets.bin", "out/journal"] {
      write_file(path, concat([contents_of(path), "torn"]))
    }

    stopped = simulate(() => run_command("mission.json out --timeline --resume")).stdout
    expect_same_end(paused + stopped, unbroken)
  })
}

test "a signal in the middle of a step leaves nothing out of the timelines" with scenarios {
  delay = 70ms * each(0..12)
  with_mission(lossy_mission, () => {
    unbroken = run_command("mission.json whole --timeline").stdout
    set_disk_fault(:slow(100ms))
    process = start_command("mission.json out --timeline")
    wait_for(1m, () => process.stdout() != "")
    wait(delay)
    process.signal(:term)
    expect process.wait_for_exit(1m) is not none
    set_disk_fault(:ok)

    resumed = run_command("mission.json out --timeline --resume").stdout
    expect events_in(process.stdout() + resumed) == events_in(unbroken)
    expect results_in("out") == results_in("whole")
  })
}

test "a playback that a full disk stopped is resumed once there's room" with scenarios {
  with_mission(lossy_mission, () => {
    unbroken = run_command("mission.json whole --timeline").stdout
    process = start_command("mission.json out --speed 3600 --timeline --until 6h")
    wait(3s)
    set_disk_fault(:full)
    expect process.wait_for_exit(1m) == 1 and not process.stdout().contains("paused")
    set_disk_fault(:ok)
    expect_same_end(process.stdout(), unbroken)
  })
}

test "a resume whose disk fails once it has begun to write exits with 1, and catalogs what it has"
    with scenarios {
  with_mission(small_mission, () => {
    _ = run_command("mission.json out --until 5h")
    set_disk_fault(each(scenarios.DiskFault.full, :error, :error_after(1), :error_after(2)))
    run = run_command("mission.json out --resume")
    expect run.exit_code == 1 and run.stdout.ends_with("0 complete, 1 partial, 1 unretrieved\n")
  })
}

test "whichever file call fails, a resume that exits with 2 has changed nothing" with scenarios {
  (start, call) = (each(Start.all), each(0..file_operations))
  with_mission(small_mission, () => {
    _ = run_command("mission.json whole")
    start.leave()
    before = files_in(".")
    main_host().edit_disk(disk => { disk.failing_calls = [call] })
    run = run_command("mission.json out --resume")
    is_unused = not main_host().edit_disk(disk => replace(edit disk.failing_calls, [])).is_empty()
    expect is_unused or call < file_operations - 1

    expect run.exit_code is 0 | 1 | 2
    expect run.exit_code != 2 or (files_in(".") == before and run.stdout == "")
    expect_output("mission.json out --resume", small_summary)
    expect results_in("out") == results_in("whole")
  })
}
