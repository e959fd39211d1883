// flyby MISSION ARCHIVE [--speed N] [--timeline]
//
// Plays back a simulated spacecraft's recorder into the folder ARCHIVE, and prints a catalog.
import cli
import io
import system
import ./archive { Archive }
import ./ground { Ground, Records }
import ./mission_clock { Speed }
import ./mission_file
import ./playback { Playback }

// Plays back a simulated spacecraft's recorder, and catalogs the observations that were retrieved.
data Options {
  mission: cli.File,  // a JSON file with the observations and the listening periods
  archive: cli.File,  // the folder for packets.bin and catalog.json
  speed: Speed?,      // run N times faster than life, and not as fast as possible
  timeline: Bool,     // print each request, answer and erase order on standard error
}

Options is cli.Cli { mission as "MISSION", archive as "ARCHIVE" }

fn report_error(exit_code: u8, message: Str) -> u8 {
  io.report(exit_code, "flyby: {system.unquoted_line(message)}")
}

fn play_and_catalog(playback: Playback) {
  with Ground = Records(playback.mission) {
    playback.run()
    catalog = Ground.catalog()
    playback.archive.save_catalog(catalog)
    io.write_stdout(catalog.summary())
  }
}

fn main() -> u8 {
  options = cli.read<Options>("flyby") catch e { return cli.report(e) }
  source = io.read(options.mission.path()) catch e { return report_error(2, "{e}") }
  mission = mission_file.parse(source) catch e { return report_error(2, e.reason) }
  archive = Archive.create(options.archive.path()) catch e { return report_error(2, "{e}") }

  playback = Playback { mission, archive, speed: options.speed, shows_timeline: options.timeline }
  play_and_catalog(playback) catch e { return report_error(1, "{e}") }

  0
}
