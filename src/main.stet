// flyby MISSION ARCHIVE [--speed N] [--timeline] [--until TIME] [--resume]
//
// Plays back a simulated spacecraft's recorder into the folder ARCHIVE, and prints a catalog.
import cli
import io
import sockets
import system
import tasks
import ./archive { Archive }
import ./catalog { Catalog }
import ./ground { Ground, Records }
import ./guarded_file { FileStates, StatesByName, Tampered }
import ./history { History }
import ./inventory { Inventory }
import ./link
import ./mission { time_text }
import ./mission_clock { Speed }
import ./mission_file { Time }
import ./playback { Playback }
import ./planner

// Nothing gets around the claims on these functions.
claim never uses link.send except [Playback.send_requests, Playback.end_period]
claim never uses link.Space.send_up except [Playback.send_requests, Playback.end_period]
claim never uses Records.book except [Playback.send_requests]
claim never uses planner.plan except [playback.plan]
claim never uses Playback.send_requests except [Playback.run_period]
claim never uses Playback.end_period except [Playback.run_period]
claim never uses Inventory.mark_archived except [Playback.archive_arrivals]
claim never uses Inventory.mark_all_archived except [Records.new]
claim never uses Archive.begin_run except [Archive.create, play]
claim never uses Archive.record except [Playback.run]
claim never uses Archive.store except [Playback.archive_arrivals]
claim never uses Archive.save_catalog except [play_and_catalog]

claim never uses files except [
  files.read,
  Archive.create,
  Archive.resume,
  Archive.begin_run,
  Archive.record,
  Archive.store,
  Archive.save_catalog,
]

// A path may come to lead elsewhere, so all that's written goes through a folder that's opened
// once.
claim never uses files except [
  files.read,
  io.make_folders,
  io.Folder.open_to_edit,
  io.Folder.lock,
  io.Folder.save,
  io.Folder.open_to_write,
  io.File.write_at,
  io.File.resize,
  io.File.sync,
]

// Plays back a simulated spacecraft's recorder, and catalogs the observations that were retrieved.
data Options {
  mission: cli.File,  // a JSON file with the observations and the listening periods
  archive: cli.File,  // the folder for packets.bin and catalog.json
  speed: Speed?,      // run N times faster than life, and not as fast as possible
  timeline: Bool,     // print each request, answer and erase order as it happens
  until: Time?,       // pause after all that happens by this mission time, such as 4h30m
  resume: Bool,       // carry on the folder's playback from where it stands
}

Options is cli.Cli {
  mission as "MISSION", archive as "ARCHIVE", until as "--until TIME"
}

fn report_error(exit_code: u8, message: Str) -> u8 {
  io.report(exit_code, "flyby: {system.unquoted_line(message)}")
}

fn play(edit playback: Playback, is_resume: Bool) -> u8 {
  claim before Archive.begin_run(_, past, mission) {
    is_resume and identical(past, old playback.past) and identical(mission, old playback.mission)
  }

  {
    if is_resume { playback.archive.begin_run(playback.past, playback.mission) }
    playback.run()
  } catch e {
    if e is Tampered(_) { return 1 }  // The checks before the catalog say which files.

    // A signal also makes file calls fail, which isn't the disk's fault.
    return report_error(
      1,
      if tasks.is_canceled() {
        "the playback was interrupted"
      } else {
        "the playback stopped: {e}"
      },
    )
  }

  0
}

spec fn is_checked_since_cataloging() -> Bool {
  Records.catalog returned _
    and after Records.catalog(_) returned _ { Archive.check_frames returned _ }
}

// A playback that stops early still gets a catalog, unless its packets are in doubt. One that can't
// be saved is still printed.
fn play_and_catalog(take playback: Playback, is_resume: Bool) -> u8 {
  // What's saved and printed is the ground's catalog, as it stands once the playback is over.
  claim before Records.new(mission, past) {
    identical(mission, playback.mission) and identical(past, playback.past)
  }

  claim before Records.catalog(_) { play returned _ }
  claim before Archive.save_catalog(_, saved) {
    last Records.catalog returned made and made == saved
  }

  claim before Catalog.summary(shown) { last Records.catalog returned made and made == shown }

  // There's a catalog just if packets.bin passes a check that comes after it was made.
  claim (Archive.save_catalog called) == is_checked_since_cataloging()
  claim before Archive.save_catalog(_, _) { is_checked_since_cataloging() }
  claim before Catalog.summary(_) { is_checked_since_cataloging() }
  claim not is_checked_since_cataloging()
    or any Catalog.summary(_) returned text { io.write_stdout(text) called }

  with Ground = Records(playback.mission, playback.past) {
    ((played, catalog), received) = sockets.until_signal(
      [:int, :term, :hup],
      30s,
      () => (play(edit playback, is_resume), Ground.catalog()),
    )

    // A file that's in doubt ends the run with 1, even after a signal.
    var exit_code = played, ending_signal = received
    playback.archive.check_journal() catch e {
      (exit_code, ending_signal) = (report_error(1, "{e}"), none)
    }

    playback.archive.check_frames() catch e { return report_error(1, "there's no catalog: {e}") }
    if ending_signal is some(signal) { Signals.exit_with_signal(signal) }

    is_paused = exit_code == 0 and playback.stop_time() < playback.mission.end()
    playback.archive.save_catalog(catalog) catch e { exit_code = report_error(1, "{e}") }
    {
      io.write_stdout(catalog.summary())
      if is_paused {
        io.write_stdout("paused at {time_text(playback.stop_time())}\n")
      }
    } catch e {
      exit_code = report_error(1, "output was lost: {e}")
    }

    exit_code
  }
}

fn main() -> u8 {
  claim io.Folder.open_to_edit.calls.size <= 1

  // A resume writes only once it has passed its checks, and then it doesn't exit with 2.
  claim before play_and_catalog(begun, is_resume) {
    not is_resume
      or any Archive.resume(_, checked, _) returned opened {
        identical(opened.1, begun.past) and identical(checked, begun.mission)
      }
  }

  claim if result == 2 { play_and_catalog never called }

  options = cli.read<Options>("flyby") catch e { return cli.report(e) }
  source = io.read(options.mission.path()) catch e { return report_error(2, "{e}") }
  mission = mission_file.parse(source) catch e { return report_error(2, e.reason) }
  (folder, until) = (options.archive.path(), options.until?.seconds)
  with FileStates = StatesByName() {
    (archive, past) = {
      if options.resume {
        Archive.resume(folder, mission, until)
      } else {
        (Archive.create(folder, mission), History([]))
      }
    } catch e {
      return report_error(if e is Tampered(_) { 1 } else { 2 }, "{e}")
    }

    playback = Playback {
      mission,
      archive,
      past,
      until,
      speed: options.speed,
      shows_timeline: options.timeline,
    }

    play_and_catalog(playback, options.resume)
  }
}
