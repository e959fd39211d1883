// A run has its folder to itself, and keeps to it when its name is given to another.
import file_details
import io
import sim
import tasks
import server/scenarios { read_file, read_file_bytes, run_command, start_command, wait }
import /src/main { expect_refusal, files_in, from_outside, results_in, with_mission }
import ./missions {
  file_operations, small_archive_size, small_mission, start_and_wait_for_first_period,
}

// The ways for the name out/ to stop leading to a run's folder. Unless it's removed, the folder is
// then at old/.
type Parting = moved | removed | relinked

fn Parting.prepare(self) {
  from_outside(() => if self is :relinked {
    io.make_folders("old")
    file_details.make_symlink("old", "out")
  } else {
    io.make_folders("out")
  })
}

// Gives the name out/ to the folder new/.
fn Parting.happen(self) {
  from_outside(() => match self {
    :moved => {
      io.rename("out", "old")
      io.rename("new", "out")
    }
    :removed => {
      io.remove_tree("out")
      io.rename("new", "out")
    }
    :relinked => {
      io.remove("out")
      file_details.make_symlink("new", "out")
    }
  })
}

test "of two playbacks into one folder, one is refused" with scenarios {
  with_mission(small_mission, () => {
    results = simulate(only: [], () => tasks.map_index(2, _ => run_command("mission.json out")))
    expect results.map(one => one.exit_code).sorted() == [0, 2]
    expect read_file_bytes("out/packets.bin")?.size == small_archive_size
  })
}

test "a folder that another run is using is refused" with scenarios {
  with_mission(small_mission, () => {
    process = start_command("mission.json out --speed 3600")
    wait(1s)
    expect_refusal("mission.json out --resume", "flyby: another run is using the folder\n")
    expect process.wait_for_exit(1m) == 0
  })
}

test "two resumes at once store each packet once" with scenarios {
  with_mission(small_mission, () => {
    _ = run_command("mission.json whole")
    _ = run_command("mission.json out --until 1h")
    results =
      simulate(only: [], () => tasks.map_index(2, _ => run_command("mission.json out --resume")))
    expect results.all(one => one.exit_code == 0 or one.stderr.contains("another run"))
    expect results_in("out") == results_in("whole")
  })
}

test "a run leaves alone the playback that has taken its folder's name" with scenarios {
  parting = each(Parting.all)
  with_mission(small_mission, () => {
    _ = run_command("mission.json whole")
    _ = run_command("mission.json new --until 1h")
    other = files_in("new")

    parting.prepare()
    process = start_and_wait_for_first_period()
    parting.happen()
    exit_code = process.wait_for_exit(1m)

    expect files_in("out") == other
    if parting is :removed {
      expect exit_code == 1
    } else {
      expect exit_code == 0 and results_in("old") == results_in("whole")
    }
  })
}

test "whenever its name is given to another folder, a run changes only one of the two"
    with scenarios {
  (parting, is_resume) = (each(Parting.all), each(false, true))
  operation = each(1..=file_operations)
  with_mission(small_mission, () => {
    _ = run_command("mission.json new --until 1h")
    parting.prepare()
    if is_resume { _ = run_command("mission.json out --until 5h") }
    (own, other) = (files_in("out"), files_in("new"))

    (run, parted) = sim.pause_at_file_operation(
      operation,
      1m,
      () => run_command(if is_resume { "mission.json out --resume" } else { "mission.json out" }),
      _ => {
        is_begun = files_in("out") != own
        parting.happen()
        is_begun
      },
    )

    expect parted is none or operation < file_operations
    is_begun = parted else return

    // A resume that has yet to open its folder finds the other playback, and carries that on.
    if files_in("out") != other {
      expect is_resume and not is_begun and run.exit_code == 0
      expect parting is :removed or files_in("old") == own
      expect files_in("out").get("packets.bin")?.size == small_archive_size
    } else if run.exit_code == 0 and parting is not :removed {
      expect read_file("old/catalog.json")?.contains(`"complete"`) == true
    }
  })
}
