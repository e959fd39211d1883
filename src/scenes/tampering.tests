// Harm to packets.bin or the journal while a run is using them.
import io
import sim
import server/scenarios {
  CommandResult, read_file_bytes, remove_file, run_command, set_disk_fault, start_command, wait,
  wait_for,
}
import /src/history { History }
import /src/main { events_in, from_outside, results_in, saved_catalog, saved_entries, with_mission }
import ./missions {
  file_operations, four_observations, small_mission, small_summary, start_and_wait_for_first_period,
}

type Harm = emptied | shortened | lengthened | removed | moved | replaced

// Returns false if the file isn't there yet, or has nothing to lose.
fn Harm.befall(self, name: Str) -> Bool {
  contents = read_file_bytes("out/{name}") else return false
  if contents.is_empty() { return false }
  path: Path = "out/{name}"

  // None of these waits for the disk, so the run gets no further meanwhile.
  from_outside(() => match self {
    :emptied => io.open_to_write(path, create: false).resize(0)
    :shortened => io.open_to_write(path, create: false).resize(contents.size - 1)
    :lengthened => io.open_to_write(path, create: false).add([0])
    :removed => io.remove(path, durable: false)
    :moved => io.rename(path, "aside", durable: false)
    :replaced => {
      io.rename(path, "aside", durable: false)
      io.save(path, contents, durable: false)
    }
  })

  true
}

fn commands_in(stdout: Str) -> List<Text> {
  events_in(stdout).filter(event => event.contains("requested") or event.contains("erasure"))
}

fn result_of(process: scenarios.HostProcess) -> CommandResult {
  exit_code = process.wait_for_exit(1m) else panic("every run here ends within a minute")
  CommandResult { exit_code, stdout: process.stdout(), stderr: process.stderr() }
}

// It must have stopped with a message that names the file, and have a catalog only if its packets
// are whole.
fn expect_stopped_by(name: Str, run: CommandResult) {
  expect run.exit_code == 1 and run.stderr.contains(name) and not run.stdout.contains("paused")
  expect run.stdout.contains("OBSERVATION") == (name == "journal")
  expect (saved_catalog() is not none) == (name == "journal")
}

test "a run stops if packets.bin or the journal is emptied" with scenarios {
  name = each("packets.bin", "journal")
  with_mission(four_observations, () => {
    process = start_command("mission.json out --speed 3600 --timeline")
    wait(5s)
    from_outside(() => io.open_to_write("out/{name}").resize(0))
    earlier = process.stdout()

    run = result_of(process)
    expect_stopped_by(name, run)
    expect events_in(run.stdout) == events_in(earlier)
    expect name != "journal" or run.stdout.ends_with("1 complete, 0 partial, 3 unretrieved\n")
  })
}

test "no command leaves once a file is harmed, even while the run waits for the disk"
    with scenarios {
  (name, harm) = (each("packets.bin", "journal"), each(Harm.all))
  delay = 50ms + 100ms * each(0..12)
  with_mission(four_observations, () => {
    set_disk_fault(:slow(100ms))
    process = start_command("mission.json out --timeline")
    wait_for(1m, () => read_file_bytes("out/packets.bin") is some([_, ..]))
    wait(delay)
    earlier = process.stdout()
    expect harm.befall(name)

    run = result_of(process)
    expect_stopped_by(name, run)
    expect commands_in(run.stdout) == commands_in(earlier)
  })
}

test "harm to a file is noticed between any two file operations" with scenarios {
  set_time_limit(120s)
  (name, harm) = (each("packets.bin", "journal"), each(Harm.all))
  operation = each(1..=file_operations)
  with_mission(small_mission, () => {
    _ = run_command("mission.json whole")
    _ = run_command("mission.json out --until 5h")
    remove_file("out/catalog.json")
    (run, recorded) = sim.pause_at_file_operation(
      operation,
      1m,
      () => run_command("mission.json out --resume --timeline"),
      _ => {
        entries = saved_entries()
        expect harm.befall(name)
        entries
      },
    )

    expect recorded is none or operation < file_operations
    past = History(recorded else return)

    // A run that succeeds leaves a whole playback, unless the harm came after its last step.
    if run.exit_code == 0 and past.ended_periods < 2 {
      expect results_in("out") == results_in("whole")
      expect run_command("mission.json out --resume").stdout == small_summary
    }

    // Until the resume has written and opened its journal, harm to that may pass for a crash's.
    is_under_way = past.entries.last()?.event is not some(:run_ended)
    if not is_under_way or (name == "journal" and past.time() == 5 * 3600) { return }

    // A byte that's added just before the run's own write is written over.
    if harm is :lengthened and run.exit_code == 0 { return }
    expect_stopped_by(name, run)

    // Only an order that was already in the journal can be too far gone to stop.
    expect commands_in(run.stdout).is_empty() or past.ended_periods == 2
  })
}

test "a signal brings no catalog of packets that were lost" with scenarios {
  (name, harm) = (each("packets.bin", "journal"), each(Harm.all))
  with_mission(small_mission, () => {
    process = start_and_wait_for_first_period()
    expect harm.befall(name)
    process.signal(:term)
    expect_stopped_by(name, result_of(process))
  })
}
