// Files that were damaged between runs, and which of them a resume refuses.
import io
import server/scenarios { run_command, write_file }
import /src/main {
  contents_of, expect_output, expect_refusal, from_outside, results_in, with_mission,
}
import ./missions { four_complete, four_observations, small_mission }

// Flies four_observations to its end, and passes on its journal's twelve lines.
fn with_finished_playback(scene: fn([Text])) {
  with_mission(four_observations, () => {
    expect_output("mission.json out", four_complete)
    text = contents_of("out/journal").utf8_lossy()
    lines: List<Text> = text.lines().map(line => "{line}\n")
    expect lines.size == 12
    scene(lines)
  })
}

test "damage to what was saved is refused" with scenarios {
  (name, reason) =
    each(("packets.bin", "flyby: packet 0 was archived"), ("journal", "journal is damaged"))
  with_mission(small_mission, () => {
    _ = run_command("mission.json out --until 5h")
    var contents = contents_of("out/{name}")
    contents[10] ^= 1
    write_file("out/{name}", contents)
    expect_refusal("mission.json out --resume", reason)
  })
}

test "a resume that can't open packets.bin leaves the folder as it was" with scenarios {
  with_mission(small_mission, () => {
    _ = run_command("mission.json out --until 1h")
    from_outside(() => {
      io.remove("out/packets.bin")
      io.make_folders("out/packets.bin")
    })

    expect_refusal("mission.json out --resume", "packets.bin")
  })
}

test "a journal that's damaged from some line to its end is refused" with scenarios {
  (intact, options) = each((1, "--resume --until 1h"), (10, "--resume"))
  with_finished_playback(lines => {
    damaged = lines[intact..].join("").replace(`{"time"`, `{"tame"`)
    write_file("out/journal", lines[..intact].join("") + damaged)
    expect_refusal("mission.json out {options}", "journal")
  })
}

test "a journal that's cut short by more than a crash could is refused" with scenarios {
  (kept, options) = each((0, "--resume"), (4, "--resume --until 3h"), (8, "--resume"))
  with_finished_playback(lines => {
    write_file("out/journal", lines[..kept].join(""))
    expect_refusal("mission.json out {options}", "journal")
  })
}

test "a journal from an earlier pause is refused, even with one answer in flight" with scenarios {
  with_finished_playback(lines => {
    _ = run_command("mission.json older --until 10h45m")
    write_file("out/journal", contents_of("older/journal"))
    expect_refusal("mission.json out --resume", "journal")

    write_file("out/journal", lines.join(""))
    expect_output("mission.json out --resume --timeline", four_complete)
  })
}

test "a journal that lacks only its last answer is resumed, as after a crash" with scenarios {
  with_finished_playback(lines => {
    unbroken = results_in("out")
    write_file("out/journal", lines[..9].join("") + lines[9].first_bytes(20))
    last_events = " 11h00m00s  period 3  archived 30-34 (0 damaged, 0 not needed)\n"
      + " 11h00m00s  period 3  ordered erasure of blocks 0-3\n"
    expect_output("mission.json out --resume --timeline", last_events + four_complete)
    expect results_in("out") == unbroken
  })
}
