// Holds a run's timeline against the rules in NOTES.md, using none of the code that keeps them.
import ./mission { Mission, Observation }
import ./spans { Span }

pub data Asked { period: Int, packets: List<Int>, due: Int }

fn number(word: Str) -> Int { word.to_int() else panic("the timeline has a number here") }

fn seconds(word: Str) -> Int {
  parts = word.trim_suffix("s").replace("h", "m").split('m').map(part => number(part))
  parts[0] * 3600 + parts[1] * 60 + parts[2]
}

fn numbers(runs: Str) -> List<Int> {
  var all = List<Int>()
  if runs == "none" { return all }
  for run in runs.trim_suffix(",").split(',') {
    (first, last) = run.cut('-')
    for one in number(first)..=number(last else first) { all.push(one) }
  }

  all
}

fn kept_observations(mission: Mission) -> List<Observation> {
  mission.observations.filter(one => not one.is_discarded)
}

fn packets_of(mission: Mission, listed: [Span]) -> List<Int> {
  List
    .filled_by(mission.recorder.packets, packet => Int(packet))
    .filter(packet => listed.any(span => span.start <= packet < span.end))
}

pub fn wanted_packets(mission: Mission) -> List<Int> {
  kept = kept_observations(mission).map(one => one.packets)
  packets_of(mission, kept + mission.calibrations.map(one => one.packets))
}

pub fn discarded_packets(mission: Mission) -> List<Int> {
  packets_of(mission, mission.observations.filter(one => one.is_discarded).map(one => one.packets))
}

pub fn blocks_of(mission: Mission, packets: [Int]) -> Set<Int> {
  Set.of(packets.map(packet => packet / mission.recorder.packets_per_block))
}

// Returns the blocks with a packet that's discarded, or wanted and archived, that await no other.
fn safe_blocks(mission: Mission, archived: [Int]) -> List<Int> {
  kept = wanted_packets(mission).filter(packet => archived.has(packet))
  awaited = wanted_packets(mission).filter(packet => not archived.has(packet))
  settled = blocks_of(mission, kept + discarded_packets(mission))
  settled.difference(blocks_of(mission, awaited)).keys().sorted()
}

pub data Findings {
  asked: List<Asked> = [],
  archived: List<Int> = [],
  archived_at: Map<Int, Int> = Map(),
  erased_blocks: Set<Int> = Set(),
  order_times: List<Int> = [],
}

// Adds this run's findings to those of the playback's earlier runs.
pub fn check_timeline(
  mission: Mission,
  timeline: Str,
  take earlier: Findings = Findings {},
) -> Findings {
  var asked = earlier.asked, archived = earlier.archived, erased_blocks = earlier.erased_blocks
  var archived_at = earlier.archived_at, order_times = earlier.order_times, now = 0
  for line in timeline.lines() {
    words = line.words().list()
    if words[0] == "OBSERVATION" { break }  // The catalog follows the timeline.
    expect seconds(words[0]) >= now
    now = seconds(words[0])

    match words[3] {
      "requested" => {
        request = Asked {
          period: number(words[2]) - 1,
          packets: numbers(words[4]),
          due: seconds(words[6]),
        }

        check_request(mission, asked, request, now)
        asked.push(request)
      }
      "archived" => for packet in numbers(words[4]) {
        // Nothing arrives after it was given up for lost.
        expect asked.any(request => request.packets.has(packet) and request.due >= now)
        expect not archived.has(packet)
        archived.push(packet)
        archived_at[packet] = now
      }
      "ordered" => {
        ordered = numbers(words[7])
        expect ordered == safe_blocks(mission, archived)
        erased_blocks.extend(ordered)
        order_times.push(now)
      }
      else => panic("the timeline has an unknown event")
    }
  }

  Findings { asked, archived, archived_at, erased_blocks, order_times }
}

fn check_request(mission: Mission, earlier: [Asked], request: Asked, now: Int) {
  period = mission.periods[request.period]
  expect now + 2 * mission.light_time <= period.start < request.due <= period.end
  expect not earlier.any(
    other => other.due > now and other.packets.any(packet => request.packets.has(packet))
  )

  // Rule 9. A packet that isn't wanted is asked for only between two that are.
  wanted = wanted_packets(mission)
  expect wanted.has(request.packets[0]) and wanted.has(request.packets[request.packets.size - 1])

  same_period = earlier.filter(other => other.period == request.period) + [request]
  expect same_period.size <= period.commands
  expect same_period.sum(other => other.packets.size) <= period.capacity
}

// The times whose events a run was to carry out, from `first` to `last`.
pub data Run { first: Int = 0, last: Int = Int.max_value() }

pub fn Run.has(self, time: Int) -> Bool { @first <= time <= @last }

// In a run that wasn't cut short, a period ends with an order just if some block is safe by then.
pub fn check_order_times(mission: Mission, findings: Findings, run: Run = Run {}) {
  ends = mission.periods.map(period => Int(period.end)).filter(end => run.has(end))
  expect findings.order_times.filter(time => time >= run.first) == ends.filter(end => {
    archived = findings.archived_at.filter((_, time) => time <= end).keys()
    not safe_blocks(mission, archived).is_empty()
  })
}

// Rule 4, for a run that wasn't cut short. Each period has to serve the observations in turn.
pub fn check_choices(mission: Mission, findings: Findings, run: Run = Run {}) {
  for index, period in mission.periods {
    remaining = mission.periods[index..].filter(one => one.commands > 0)
    now = period.start - 2 * mission.light_time
    if period.commands == 0 or not run.has(now) { continue }

    last_uplink = remaining[remaining.size - 1].start - 2 * mission.light_time
    earlier = findings.asked.filter(request => request.period < index)
    room = Room {
      capacity: period.capacity,
      commands: period.commands,
      in_flight: packets_in(earlier.filter(request => request.due > now)),
    }

    pooled = Room {
      capacity: remaining.sum(one => Int(one.capacity)),
      commands: remaining.sum(one => Int(one.commands)),
      in_flight: packets_in(earlier.filter(request => request.due > last_uplink)),
    }

    open = Set.of(wanted_packets(mission).filter(packet => {
      is_archived = findings.archived_at.get(packet) is some(time) and time <= now
      not is_archived and not room.in_flight.has(packet)
    }))

    asked = packets_in(findings.asked.filter(request => request.period == index))
    check_turns(turns(mission, open, pooled), asked, room)
  }
}

fn packets_in(requests: [Asked]) -> Set<Int> {
  Set.of(requests.flat_map(request => request.packets))
}

pub data Room { capacity: Int, commands: Int, in_flight: Set<Int> }

// Could these packets all be asked for? The cheapest way is to ask for all from the first to the
// last, and to spend each further command on skipping a hole, the longest first.
fn Room.holds(self, packets: [Int]) -> Bool {
  sorted = packets.sorted()
  if sorted.is_empty() { return true }

  var size = sorted[sorted.size - 1] - sorted[0] + 1, commands = 1, holes = List<Int>()
  for at in 1..sorted.size {
    hole = sorted[at] - sorted[at - 1] - 1
    if hole <= 0 { continue }
    if @in_flight.any(packet => sorted[at - 1] < packet < sorted[at]) {
      size -= hole
      commands += 1
    } else {
      holes.push(hole)
    }
  }

  commands <= @commands
    and size - holes.sorted().last_items(@commands - commands).sum() <= @capacity
}

// Returns the open packets of the observations that can be finished, by rank, then of those that
// can't, and then of each calibration.
fn turns(mission: Mission, open: Set<Int>, pooled: Room) -> List<List<Int>> {
  var finishable = List<List<Int>>(), others = List<List<Int>>()
  for observation in kept_observations(mission)
      .sorted_by(one => (-Int(one.priority), needed_by(one, open).size)) {
    needed = needed_by(observation, open)
    if pooled.holds(finishable.flat_map(packets => packets) + needed) {
      finishable.push(needed)
    } else {
      others.push(needed)
    }
  }

  finishable + others + mission.calibrations.map(one => within_any([one.packets], open))
}

fn needed_by(observation: Observation, open: Set<Int>) -> List<Int> {
  within_any(observation.calibrations.map(one => one.packets) + [observation.packets], open)
}

fn within_any(parts: [Span], packets: Set<Int>) -> List<Int> {
  packets.filter(packet => parts.any(part => part.start <= packet < part.end)).keys()
}

// A packet may be left out only if there's no room for it beside what its own turn and the earlier
// ones got. What the later ones got is no excuse.
pub fn check_turns(turns: [List<Int>], asked: Set<Int>, room: Room) {
  var served = Set<Int>()
  for packets in turns {
    served.extend(packets.filter(packet => asked.has(packet)))
    left_out = packets.filter(packet => not asked.has(packet))
    expect left_out.filter(packet => room.holds(served.keys() + [packet])) == []
  }
}
