// The record from which a playback is resumed. It has a line for each entry: a CRC-32 in hex, a
// space, and the JSON that the checksum is for.
import crc
import json { Json }
import ./ledger { Request }
import ./mission { Mission, Period, Recorder, Seconds, Simulation }
import ./spans { Span }

// The parts of a mission that the next run's has to agree with.
pub data Terms {
  light_time: Seconds,
  recorder: Recorder,
  periods: List<Period>,
  simulation: Simulation,
}

pub fn Terms.new(mission: Mission) -> Terms {
  Terms {
    light_time: mission.light_time,
    recorder: mission.recorder,
    periods: mission.periods,
    simulation: mission.simulation,
  }
}

// Periods send their requests in order, and those are answered in order, so no event has to say
// which one it's for.
pub type Event =
  | run_began(Terms)
  | requested(List<Request>)  // All of one period's, even if there are none.
  | answered(archived: List<Span>)
  | period_ended(new_blocks: List<Span>)  // Its erase order adds these to the run's earlier ones.
  | run_ended

pub data Entry { time: Seconds, event: Event }

pub Entry is Json { is_saved = true }

pub fn Entry.line(self) -> Text {
  text = json.encode(self)
  "{checksum(text)} {text}\n"
}

fn checksum(text: [u8]) -> Text { crc.crc32(0, text).hex(8) }

pub data Damaged {}

pub Damaged is Shown {
  fn text(self) -> LogLine { "the folder's journal is damaged" }
}

// Each line is synced before the next is written, so a crash can only tear the last. That one is
// left out, since nothing was done on the strength of it.
pub fn parse(source: [u8]) -> List<Entry> {
  var entries = List<Entry>(), is_torn = false
  for line in source.split('\n') {
    if line.cut(' ') is (sum, some(text)) and sum == checksum(text).bytes {
      if is_torn { fail Damaged {} }
      entries.push(json.decode_saved<Entry>(text) catch _ { fail Damaged {} })
    } else {
      is_torn = true
    }
  }

  entries
}
