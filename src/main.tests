// These tests run the real main on a simulated machine.
import server/scenarios { CommandResult, run_command }

test "a mission that's missing or invalid is refused" with scenarios {
  scenarios.run(main, autostart: false, files: [("empty.json", "\{}")], () => {
    expect run_command("x")
      == CommandResult { exit_code: 2, stderr: "flyby: \"x\": no such file or folder\n" }
    expect run_command("empty.json").exit_code == 2
  })
}
