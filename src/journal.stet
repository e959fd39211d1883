// The record from which a playback is resumed. It has a line for each entry, with a CRC-32 of the
// rest of the line, the line's offset in the file, and the entry as JSON.
import crc
import json { Json }
import ./ledger { Request }
import ./mission { Mission, Period, Recorder, Seconds, Simulation }
import ./spans { Span }

// The parts of a mission that the next run's has to agree with.
pub data Terms {
  light_time: Seconds,
  recorder: Recorder,
  periods: List<Period>,
  simulation: Simulation,
}

pub fn Terms.new(mission: Mission) -> Terms {
  Terms {
    light_time: mission.light_time,
    recorder: mission.recorder,
    periods: mission.periods,
    simulation: mission.simulation,
  }
}

// Periods send their requests in order, and end in order, so no event has to name its period.
pub type Event =
  | run_began(Terms)
  | requested(List<Request>)              // All of one period's, even if there are none.
  | answered(archived: List<Span>)        // For all the answers that are due at this time.
  | period_ended(new_blocks: List<Span>)  // Its erase order adds these to the run's earlier ones.
  | run_ended

pub data Entry { time: Seconds, event: Event }

pub Entry is Json { is_saved = true }

pub fn Entry.line(self, offset: Size) -> Text {
  text = "{offset} {json.encode(self)}"
  "{checksum(text)} {text}\n"
}

pub fn text_of(entries: [Entry]) -> Text {
  var text = ""
  for entry in entries { text.add(entry.line(text.size)) }
  text
}

fn checksum(text: [u8]) -> Text { crc.crc32(0, text).hex(8) }

pub data Damaged {}

pub Damaged is Shown {
  fn text(self) -> LogLine { "the folder's journal is damaged" }
}

// Each line is synced before the next is written, so a crash can only tear the last. That one is
// left out, since nothing was done on the strength of it.
pub fn parse(source: [u8]) -> List<Entry> {
  var entries = List<Entry>(), offset = 0
  for line in source.split('\n') {
    if intact_text(line) is some(text) {
      encoded = text.strip_prefix("{offset} ") else fail Damaged {}
      entries.push(json.decode_saved<Entry>(encoded) catch _ { fail Damaged {} })
    } else if offset + line.size + 1 < source.size or ends_in_another_line(line, offset) {
      fail Damaged {}
    }

    offset += line.size + 1
  }

  entries
}

// Returns what follows the line's checksum, if that matches.
fn intact_text(line: [u8]) -> [u8]? {
  (sum, some(text)) = line.cut(' ') else return none
  if sum == checksum(text).bytes { text } else { none }
}

// Damage to a line break joins two lines, and the second still says where it starts.
fn ends_in_another_line(line: [u8], offset: Int) -> Bool {
  words = line.split(' ').list()
  start = words.get(words.size - 2)?.parse_digits(10) else return false
  start > offset
    and line.slice(start - offset, line.size) is some(rest)
    and intact_text(rest) is not none
}
