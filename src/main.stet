// flyby MISSION ARCHIVE [--speed N] [--timeline] [--until TIME] [--resume]
//
// Plays back a simulated spacecraft's recorder into the folder ARCHIVE, and prints a catalog.
import cli
import io
import sockets
import unix
import ./archive { Archive, LockedFolder }
import ./catalog { Catalog }
import ./ending { Ending, attempt, exit_code, report }
import ./ground { Ground, Records }
import ./guarded_file { FileStates, StatesByName, Tampered }
import ./history { History }
import ./inventory { Inventory }
import ./link
import ./mission { Mission, time_text }
import ./mission_clock { Speed }
import ./mission_file { Time }
import ./playback { Playback }
import ./planner

// Nothing gets around the claims on these functions.
claim never uses link.send except [Playback.send_requests, Playback.end_period]
claim never uses link.Space.send_up except [Playback.send_requests, Playback.end_period]
claim never uses Records.book except [Playback.send_requests]
claim never uses planner.plan except [playback.plan, Records.book]
claim never uses Playback.send_requests except [Playback.run_period]
claim never uses Playback.end_period except [Playback.run_period]
claim never uses Inventory.mark_archived except [Playback.archive_arrivals]
claim never uses Inventory.mark_all_archived except [Records.new]
claim never uses LockedFolder.begin_run except [run]
claim never uses Archive.record except [Playback.run]
claim never uses Archive.store except [Playback.archive_arrivals]
claim never uses LockedFolder.save_catalog except [publish]

claim never uses files except [
  files.read,
  LockedFolder.create,
  LockedFolder.resume,
  LockedFolder.begin_run,
  Archive.record,
  Archive.store,
  LockedFolder.save_catalog,
]

// A path may come to lead elsewhere, so all that's written goes through a folder that's opened
// once.
claim never uses files except [
  files.read,
  io.make_folders,
  io.Folder.open_to_edit,
  io.Folder.lock,
  io.Folder.save,
  io.Folder.open_to_write,
  io.File.write_at,
  io.File.resize,
  io.File.sync,
]

// Plays back a simulated spacecraft's recorder, and catalogs the observations that were retrieved.
data Options {
  mission: cli.File,  // a JSON file with the observations and the listening periods
  archive: cli.File,  // the folder for packets.bin and catalog.json
  speed: Speed?,      // run N times faster than life, and not as fast as possible
  timeline: Bool,     // print each request, answer and erase order as it happens
  until: Time?,       // pause after all that happens by this mission time, such as 4h30m
  resume: Bool,       // carry on the folder's playback from where it stands
}

Options is cli.Cli {
  mission as "MISSION", archive as "ARCHIVE", until as "--until TIME"
}

fn main() -> u8 {
  claim io.Folder.open_to_edit.calls.size <= 1

  // A resume doesn't exit with 2 once it has begun to write, and nor does any run that has played.
  claim if result == 2 {
    play_until_signal never called
      and (LockedFolder.resume never called or LockedFolder.begin_run never called)
  }

  options = cli.read<Options>("flyby") catch e { return cli.report(e) }
  with FileStates = StatesByName() { exit_code(attempt(:starting, () => run(options))) }
}

// Fails only if the playback can't start or resume.
fn run(options: Options) -> Ending {
  // Nothing is written until the folder has passed its checks, and the run goes by what was
  // checked.
  claim before LockedFolder.begin_run(_, past, mission) { was_checked(mission, past) }
  claim before Records.new(mission, past) { was_checked(mission, past) }
  claim before Playback.run(playback) {
    last Records.new(flown, past) returned _
      and identical(flown, playback.mission)
      and identical(past, playback.past)
  }

  claim before Playback.run(playback) {
    last LockedFolder.begin_run(_, past, flown) returned _
      and identical(flown, playback.mission)
      and identical(past, playback.past)
  }

  // What's saved and printed is the ground's catalog, as it stands once the playback is over.
  claim before Records.catalog(_) { attempt returned _ }
  claim before LockedFolder.save_catalog(_, saved) {
    last Records.catalog returned made and made == saved
  }

  claim before Catalog.summary(shown) { last Records.catalog returned made and made == shown }

  // There's a catalog just if packets.bin passes a check that comes after it was made.
  claim (LockedFolder.save_catalog called) == is_checked_since_cataloging()
  claim before LockedFolder.save_catalog(_, _) { is_checked_since_cataloging() }
  claim before Catalog.summary(_) { is_checked_since_cataloging() }
  claim not is_checked_since_cataloging()
    or any Catalog.summary(_) returned text { io.write_stdout(text) called }

  mission = mission_file.parse(io.read(options.mission.path()))
  var (folder, past) = if options.resume {
    LockedFolder.resume(options.archive.path(), mission, options.until?.seconds)
  } else {
    (LockedFolder.create(options.archive.path()), History([]))
  }

  // Every run begins, plays and finishes. A new playback doesn't exist until it has begun, so a
  // failure there refuses it. A resume already has a playback to catalog, so it begins as part of
  // playing, where a failure or a signal only cuts it short.
  if not options.resume { folder.begin_run(past, mission) }
  with Ground = Records(mission, past) {
    outcome = play_until_signal(() => {
      if options.resume { folder.begin_run(past, mission) }
      play(folder.archive(), mission, past, options)
    })

    finish(folder, outcome)
  }
}

spec fn was_checked(mission: Mission, past: History) -> Bool {
  LockedFolder.create returned _
    or any LockedFolder.resume(_, checked, _) returned opened {
      identical(opened.1, past) and identical(checked, mission)
    }
}

fn play(archive: Archive, mission: Mission, past: History, options: Options) -> Ending {
  playback = Playback {
    mission,
    archive,
    past,
    until: options.until?.seconds,
    speed: options.speed,
    shows_timeline: options.timeline,
  }

  playback.run()
  if playback.stop_time() < mission.end() { :paused(playback.stop_time()) } else { :finished }
}

data Outcome { ending: Ending, catalog: Catalog, signal: unix.SignalKind? }

// However the playback ends, the ground then catalogs what it has. It's inline as `attempt` is.
inline fn play_until_signal<E: Shown>(work: fn() -> Ending fails Tampered | E) -> Outcome {
  ((ending, catalog), signal) = sockets.until_signal(
    [:int, :term, :hup],
    30s,
    () => (attempt(:playing, work), Ground.catalog()),
  )
  Outcome { ending, catalog, signal }
}

spec fn is_checked_since_cataloging() -> Bool {
  Records.catalog returned _
    and after Records.catalog(_) returned _ { LockedFolder.check_frames returned _ }
}

// A playback that stops early still gets a catalog, unless its packets are in doubt.
fn finish(folder: LockedFolder, outcome: Outcome) -> Ending {
  claim if result is :refused { outcome.ending is :refused }

  var ending = outcome.ending
  folder.check_journal() catch e { ending = report(:files_in_doubt, "{e}") }
  folder.check_frames() catch e { return report(:files_in_doubt, "there's no catalog: {e}") }
  if outcome.signal is some(signal) and ending.yields_to_signal() {
    Signals.exit_with_signal(signal)
  }

  publish(folder, outcome.catalog, ending)
}

// Saves and prints the catalog. One that can't be saved is still printed.
fn publish(folder: LockedFolder, catalog: Catalog, played: Ending) -> Ending {
  var ending = played
  folder.save_catalog(catalog) catch e { ending = report(:cut_short, "{e}") }
  {
    io.write_stdout(catalog.summary())
    if played is :paused(time) { io.write_stdout("paused at {time_text(time)}\n") }
  } catch e {
    ending = report(:cut_short, "output was lost: {e}")
  }

  ending
}
