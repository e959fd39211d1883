import sim

type Entries { lines: List<Text> = [] }

fn Entries.note(edit self, line: Str) { @lines.push(line) }

fn Entries.text(self) -> Text { @lines.join(" ") }

shared port Diary = Entries { note, text }

// Runs a task for each list of times, and returns who woke when.
fn wakings(times: [List<Seconds>], speed: Speed? = none, end: Seconds = 7200) -> Text {
  with MissionClock = Alarms(times.size, 0), Diary = Entries {} {
    _ = tasks.all(
      () => keep_time(speed, end),
      () => tasks.each_index(times.size, task => {
        for time in times[task] {
          sleep_until(task, time)
          _ = tasks.sleep(1ms)  // Mission time stands still while a task is busy.
          Diary.note("{task}@{MissionClock.now()}")
        }

        MissionClock.fall_asleep(task)
      }),
    )
    Diary.text()
  }
}

test "however the tasks are scheduled, they wake by time and then by number" {
  expect simulate(only: [], () => wakings([[5, 9], [0, 5, 5], [], [7]]))
    == "1@0 0@5 1@5 1@5 3@7 0@9"
}

test "a speed ties mission time to real time" {
  sim.set_max_delay(0ms)
  started = Clock.monotonic()
  _ = wakings([[3600], [7200]], 3600)
  expect Clock.monotonic() - started == 2s + 1ms
}

test "the alarms at the end ring, and later ones don't" {
  with MissionClock = Alarms(1, 0) {
    tasks.cancel_when(
      () => keep_time(none, 5),
      () => for time in [4, 5, 5, 6] {
        sleep_until(0, time) catch Interrupted(_) {}
      },
    )
    expect MissionClock.now() == 5 and MissionClock.next_time() == 6
  }
}

test "a cancel interrupts the sleepers" {
  expect tasks.limit_waits(1s, () => wakings([[3600], [7200]], 1)) fails Interrupted {}
}
