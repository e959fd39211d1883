const sample = `
  {
    "light_time": "4h30m",
    "recorder": {"packets": 100, "packets_per_block": 10},
    "calibrations": [{"name": "dark", "first": 0, "last": 4}],
    "observations": [{"name": "map", "first": 10, "last": 99, "calibrations": ["dark"]}],
    "periods": [
      {"start": "9h", "end": "10h", "capacity": 60, "commands": 2},
      {"start": "10h", "end": "1d", "capacity": 50, "commands": 3}
    ],
    "simulation": {"packet_loss": 0.25}
  }
  `

// Returns why the sample is refused after one change to it.
fn refusal(from: Str, to: Str) -> Text {
  _ = parse(sample.replace(from, to)) catch e { return e.reason }
  "accepted"
}

test "a mission is read with its defaults" {
  dark = Calibration { name: "dark", packets: Span(0, 5) }
  expect parse(sample) == Mission {
    light_time: 16_200,
    recorder: Recorder { packets: 100, packets_per_block: 10, packet_bytes: 256 },
    calibrations: [dark],
    observations: [
      Observation { name: "map", packets: Span(10, 100), priority: 0, calibrations: [dark] },
    ],
    periods: [
      Period { start: 32_400, end: 36_000, capacity: 60, commands: 2 },
      Period { start: 36_000, end: 86_400, capacity: 50, commands: 3 },
    ],
    simulation: Simulation { packet_loss: 0.25 },
  }
}

test "an observation has to be on the recorder, with a name and calibrations of its own" {
  expect refusal("99", "100") == "map: the recorder's last packet is 99"
  expect refusal("99", "9") == "map: its first packet is after its last"
  expect refusal(`"map"`, `"dark"`) == "dark: the name is used twice"
  expect refusal(`["dark"]`, `["flat"]`) == "map: there's no calibration named flat"
}

test "periods have to be in order, and late enough for an answer" {
  expect refusal(`"9h"`, `"8h59m59s"`) == "period 1: it starts before any request could be answered"
  expect refusal(`"1d"`, `"10h"`) == "period 2: it has to end after it starts"
  expect refusal(`"end": "10h"`, `"end": "10h1s"`) == "period 2: it starts before period 1 ends"
}

test "a value that's out of range is refused by its path" {
  expect refusal("60", "0").contains("periods[0].capacity")
  expect refusal("0.25", "1.25").contains("simulation.packet_loss")
  expect refusal("packet_loss", "packet_los").contains("packet_los")
  expect refusal("map", each(" ", `a\nb`)).contains("observations[0].name")
  expect refusal("4h30m", each("-1h", "1.5s", "soon")).contains("must be a time in whole seconds")
}

test "only an observation has `discard`, which is true or false" {
  for flag in [true, false] {
    marked = sample.replace("99", `99, "discard": ` + "{flag}")
    expect parse(marked).observations[0].is_discarded == flag
  }

  for value in [`"yes"`, `"true"`, "1", "0", "null", "[]"] {
    expect refusal("99", `99, "discard": ` + value).contains("observations[0].discard")
  }

  expect refusal(`"last": 4`, `"last": 4, "discard": ` + each("true", "false", "null"))
    == `dark: a calibration can't have "discard"`
}

test "a damaged file is read or refused, without a panic" (position: u16, new_byte: u8?) {
  var source = copy sample.bytes
  index = Int(position) % source.size
  if new_byte is some(byte) { source[index] = byte } else { source.truncate(index) }
  _ = parse(source) catch e { expect not e.reason.is_empty() }
}
