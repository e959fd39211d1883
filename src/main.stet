// flyby MISSION
//
// Reads a mission, and says what's in it.
import cli
import io
import system
import ./mission_file

// Plays back a simulated spacecraft's recorder.
data Options { mission: cli.File }

Options is cli.Cli { mission as "MISSION" }

fn report_error(exit_code: u8, message: Str) -> u8 {
  io.report(exit_code, "flyby: {system.unquoted_line(message)}")
}

fn main() -> u8 {
  options = cli.read<Options>("flyby") catch e { return cli.report(e) }
  source = io.read(options.mission.path()) catch e { return report_error(2, "{e}") }
  mission = mission_file.parse(source) catch e { return report_error(2, e.reason) }
  Console.print("{mission.observations.size} observations, {mission.periods.size} periods")
  0
}
