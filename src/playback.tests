// Helpers that fly a mission on a fake disk. The tests are in flights/, by subject.
import system { FakeDisk, FakeStdout }
import ./archive { LockedFolder }
import ./audit { check_choices, check_order_times, check_timeline }
import ./catalog { Catalog }
import ./ground { Records }
import ./guarded_file { FileStates, StatesByName }
import ./spacecraft

with Fs, Disk, FileInfo, FileControl = FakeDisk.new(), Stdout = FakeStdout.new()

pub data Outcome { timeline: Text, catalog: Catalog }

// Runs the folder's playback, and starts one if there's none.
pub fn fly(mission: Mission, folder: Path, until: Seconds? = none) -> Outcome {
  with FileStates = StatesByName() {
    var (locked, past) = if io.exists(folder) {
      LockedFolder.resume(folder, mission, until)
    } else {
      (LockedFolder.create(folder), History([]))
    }

    locked.begin_run(past, mission)
    archive = locked.archive()
    printed = timeline().size
    playback = Playback { mission, archive, past, until, speed: none, shows_timeline: true }
    with Ground = Records(mission, playback.past) {
      playback.run()
      Outcome { timeline: timeline()[printed..], catalog: Ground.catalog() }
    }
  }
}

pub fn timeline() -> Text { Stdout.out.utf8_lossy() }

// Flies the whole mission, and holds all that it did against the rules.
pub fn fly_and_check(mission: Mission) -> audit.Findings {
  outcome = fly(mission, "out")
  findings = check_timeline(mission, outcome.timeline)
  check_order_times(mission, findings)
  check_choices(mission, findings)
  expect io.read("out/packets.bin") == frames_of(mission, findings.archived)
  check_catalog(mission, outcome.catalog, findings.archived)
  findings
}

pub fn frames_of(mission: Mission, numbers: [Int]) -> List<u8> {
  numbers.flat_map(number => spacecraft.recorded_packet(mission.recorder, u32(number)).frame())
}

pub fn check_catalog(mission: Mission, catalog: Catalog, archived: [Int]) {
  for at, wanted in mission.observations {
    count = archived.count(packet => wanted.packets.has(packet))
    is_calibrated = wanted.calibrations.all(calibration => {
      archived.count(packet => calibration.packets.has(packet)) == calibration.packets.size()
    })

    item = catalog.observations[at]
    expect item.archived == count
    expect item.incomplete_calibrations.is_empty() == is_calibrated
    expect (item.status is :discarded) == wanted.is_discarded
    if wanted.is_discarded { continue }
    expect (item.status is :unretrieved) == (count == 0)
    expect (item.status is :complete) == (count == wanted.packets.size() and is_calibrated)
  }
}
