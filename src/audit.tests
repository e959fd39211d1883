// Holds a run's timeline against the rules in NOTES.md, using none of the code that keeps them.
import ./mission { Mission }

data Asked { period: Int, packets: List<Int>, due: Int }

fn number(word: Str) -> Int { word.to_int() else panic("the timeline has a number here") }

fn seconds(word: Str) -> Int {
  parts = word.trim_suffix("s").replace("h", "m").split('m').map(part => number(part))
  parts[0] * 3600 + parts[1] * 60 + parts[2]
}

fn numbers(runs: Str) -> List<Int> {
  var all = List<Int>()
  if runs == "none" { return all }
  for run in runs.trim_suffix(",").split(',') {
    (first, last) = run.cut('-')
    for one in number(first)..=number(last else first) { all.push(one) }
  }

  all
}

pub fn wanted_packets(mission: Mission) -> List<Int> {
  listed =
    mission.observations.map(one => one.packets) + mission.calibrations.map(one => one.packets)
  List
    .filled_by(mission.recorder.packets, packet => Int(packet))
    .filter(packet => listed.any(span => span.start <= packet < span.end))
}

pub data Findings { archived: List<Int>, erased_blocks: Set<Int> }

pub fn check_timeline(mission: Mission, timeline: Str) -> Findings {
  var asked = List<Asked>(), archived = List<Int>(), erased_blocks = Set<Int>(), now = 0
  for line in timeline.lines() {
    words = line.words().list()
    if words[0] == "OBSERVATION" { break }  // The catalog follows the timeline.
    expect seconds(words[0]) >= now
    now = seconds(words[0])

    match words[3] {
      "requested" => {
        request = Asked {
          period: number(words[2]) - 1,
          packets: numbers(words[4]),
          due: seconds(words[6]),
        }

        check_request(mission, asked, request, now)
        asked.push(request)
      }
      "archived" => for packet in numbers(words[4]) {
        // Nothing arrives after it was given up for lost.
        expect asked.any(request => request.packets.has(packet) and request.due >= now)
        expect not archived.has(packet)
        archived.push(packet)
      }
      "ordered" => {
        erased_blocks.extend(numbers(words[7]))
        for packet in wanted_packets(mission) {
          expect archived.has(packet)
            or not erased_blocks.has(packet / mission.recorder.packets_per_block)
        }
      }
      else => panic("the timeline has an unknown event")
    }
  }

  Findings { archived, erased_blocks }
}

fn check_request(mission: Mission, earlier: [Asked], request: Asked, now: Int) {
  period = mission.periods[request.period]
  expect now + 2 * mission.light_time <= period.start < request.due <= period.end
  expect not earlier.any(
    other => other.due > now and other.packets.any(packet => request.packets.has(packet))
  )

  same_period = earlier.filter(other => other.period == request.period) + [request]
  expect same_period.size <= period.commands
  expect same_period.sum(other => other.packets.size) <= period.capacity
}
