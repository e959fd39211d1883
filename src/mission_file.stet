// Reads a mission from JSON, and refuses one that can't be flown.
import json { Json }
import time
import ./mission {
  Calibration, Mission, Observation, PacketCount, Period, Recorder, Seconds, Simulation, round_trip,
  time_text,
}
import ./spans { Span }

pub data InvalidMission { reason: Text }

pub InvalidMission is Shown {
  fn text(self) -> Text { @reason }
}

type Name = Text where is_name(it), "can't be blank or contain control characters"

fn is_name(text: Str) -> Bool {
  not text.is_blank() and not text.chars.any(char => char.is_unsafe_to_print())
}

pub data Time { seconds: Seconds }

pub Time is Shown {
  fn text(self) -> Text { time_text(@seconds) }
}

pub Time is FromText {
  misfit = "must be a time in whole seconds, such as 4h30m"

  fn read(text: Str) -> Time? {
    duration = try time.parse_duration(text)
    if duration.round_down(1s) != duration { return none }
    Time { seconds: try Seconds.of(duration.seconds()) }
  }
}

// `discard` is read only to refuse it by name, which isn't done for an unknown field.
data CalibrationEntry { name: Name, first: u32, last: u32, discard: json.RawJson? }

data ObservationEntry {
  name: Name,
  first: u32,
  last: u32,
  priority: i32 = 0,
  calibrations: List<Name> = [],
  discard: Bool = false,
}

data PeriodEntry { start: Time, end: Time, capacity: PacketCount, commands: u32 }

data MissionFile is Json {
  light_time: Time,
  recorder: Recorder,
  calibrations: List<CalibrationEntry> = [],
  observations: List<ObservationEntry>,
  periods: List<PeriodEntry>,
  simulation: Simulation = Simulation {},
}

pub fn parse(source: [u8]) -> Mission {
  file = json.decode_strict<MissionFile>(source) catch e { fail InvalidMission { reason: "{e}" } }
  check_names(
    file.calibrations.map(entry => entry.name) + file.observations.map(entry => entry.name)
  )

  var calibrations = Map<Text, Calibration>()
  for entry in file.calibrations {
    if entry.discard is not none {
      fail InvalidMission { reason: "{entry.name}: a calibration can't have \"discard\"" }
    }

    packets = recorded_span(file.recorder, entry.name, entry.first, entry.last)
    calibrations[entry.name] = Calibration { name: entry.name, packets }
  }

  Mission {
    light_time: file.light_time.seconds,
    recorder: file.recorder,
    calibrations: calibrations.values(),
    observations: file.observations.map(
      entry => read_observation(entry, file.recorder, calibrations)
    ),
    periods: read_periods(file.periods, file.light_time.seconds),
    simulation: file.simulation,
  }
}

fn check_names(names: [Name]) {
  var seen = Set<Text>()
  for name in names {
    if not seen.add(name) {
      fail InvalidMission { reason: "{name}: the name is used twice" }
    }
  }
}

fn recorded_span(recorder: Recorder, name: Str, first: u32, last: u32) -> Span {
  if first > last {
    fail InvalidMission { reason: "{name}: its first packet is after its last" }
  }

  if last >= recorder.packets {
    fail InvalidMission { reason: "{name}: the recorder's last packet is {recorder.packets - 1}" }
  }

  Span(first, Int(last) + 1)
}

fn read_observation(
  entry: ObservationEntry,
  recorder: Recorder,
  known: Map<Text, Calibration>,
) -> Observation {
  var calibrations = List<Calibration>()
  for name in entry.calibrations {
    calibration = known.get(name)
      else fail InvalidMission { reason: "{entry.name}: there's no calibration named {name}" }
    calibrations.push_unique(calibration)
  }

  packets = recorded_span(recorder, entry.name, entry.first, entry.last)
  Observation {
    name: entry.name,
    packets,
    priority: entry.priority,
    calibrations,
    is_discarded: entry.discard,
  }
}

fn read_periods(entries: [PeriodEntry], light_time: Seconds) -> List<Period> {
  var periods = List<Period>()
  for index, entry in entries {
    (name, start, end) = ("period {index + 1}", entry.start.seconds, entry.end.seconds)
    if end <= start {
      fail InvalidMission { reason: "{name}: it has to end after it starts" }
    }

    if start < round_trip(light_time) {
      fail InvalidMission { reason: "{name}: it starts before any request could be answered" }
    }

    if periods.last() is some(previous) and start < previous.end {
      fail InvalidMission { reason: "{name}: it starts before period {index} ends" }
    }

    periods.push(Period { start, end, capacity: entry.capacity, commands: entry.commands })
  }

  periods
}
