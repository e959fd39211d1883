// What a playback's earlier runs did, as its journal tells it, and which new plans can follow that.
import ./journal { Entry, Terms }
import ./ledger { Request }
import ./mission { Mission, Period, Recorder, Seconds, earliest_answer, time_text }
import ./spans { Span, are_apart, covers, runs_text, within }

pub type History {
  pub readonly entries: List<Entry>,
  pub readonly terms: Terms? = none,                // The latest run's.
  pub readonly requests: List<List<Request>> = [],  // For each period whose requests have left.
  pub readonly ended_periods: Size = 0,
  pub readonly last_answer: Seconds = 0,  // All that was due by then has been taken in.
}

pub fn History.new(entries: [Entry]) -> History {
  var past = History { entries }
  for entry in entries {
    match entry.event {
      :run_began(terms) => past.terms = terms
      :requested(requests) => past.requests.push(requests)
      :answered(_) => past.last_answer = entry.time
      :period_ended(_) => past.ended_periods += 1
      :run_ended => {}
    }
  }

  past
}

// Returns the time at which the playback stands.
pub fn History.time(self) -> Seconds { @entries.last()?.time else 0 }

// Returns the period's requests that are still in flight, or none if it has yet to send any.
pub fn History.in_flight(self, index: Size) -> List<Request>? {
  @unanswered(try @requests.get(index))
}

fn History.unanswered(self, requests: [Request]) -> List<Request> {
  requests.filter(request => request.due > @last_answer)
}

// Returns the most frames that a crash could have left in packets.bin after the archived ones. A
// run stores one moment's answers at a time, and enters them in the journal before it goes on.
pub fn History.most_uncounted(self, mission: Mission) -> Int {
  claim if @entries.last()?.event is some(:run_ended) { result == 0 }
  claim if every requests in @requests {
    every request in requests { request.due <= @last_answer }
  } {
    result == 0
  }

  if @entries.last()?.event is some(:run_ended) { return 0 }
  in_flight = @requests.flat_map(requests => @unanswered(requests))
  moment = in_flight.first()?.due else return 0
  due = in_flight.filter(request => request.due == moment).map(request => request.packets)

  // Times are rounded to seconds, so a later answer's first frames may come in with those.
  heard =
    in_flight.filter_map(request => heard_by(moment, request, mission.periods[request.period]))
  storable = spans.difference(heard, spans.joined(@archived()))
  max(spans.total_size(due), spans.total_size(storable))
}

// Returns the request's packets whose slots have ended by `time`.
fn heard_by(time: Seconds, request: Request, period: Period) -> Span? {
  count = min(period.slots_by(time) - request.first_slot, request.packets.size())
  if count > 0 { Span(request.packets.start, request.packets.start + count) } else { none }
}

pub spec fn was_archived(past: History, packet: Int) -> Bool {
  any entry in past.entries {
    entry.event is :answered(archived) and covers(archived, packet)
  }
}

pub spec fn was_ordered_erased(past: History, block: Int) -> Bool {
  any entry in past.entries {
    entry.event is :period_ended(blocks) and covers(blocks, block)
  }
}

// Returns the archived packets, in the order that they were stored.
pub fn History.archived(self) -> List<Span> {
  claim every packet: Int { covers(result, packet) == was_archived(self, packet) }

  var archived = List<Span>()
  for entry in @entries {
    if entry.event is :answered(packets) { archived.extend(packets) }
  }

  archived
}

fn History.ordered_blocks(self) -> List<Span> {
  claim every block: Int { covers(result, block) == was_ordered_erased(self, block) }

  var ordered = List<Span>()
  for entry in @entries {
    if entry.event is :period_ended(blocks) { ordered.extend(blocks) }
  }

  spans.joined(ordered)
}

// Returns the packets that aren't archived, in the blocks that were ever ordered erased.
fn History.given_up(self, recorder: Recorder) -> List<Span> {
  claim are_apart(result)
  claim every packet in 0..recorder.packets {
    covers(result, packet) == is_given_up(self, recorder, packet)
  }

  archived = spans.joined(@archived())
  erased = @ordered_blocks().map(blocks => packets_in(blocks, recorder))
  spans.joined(spans.difference(erased, archived))
}

spec fn is_given_up(past: History, recorder: Recorder, packet: Int) -> Bool {
  was_ordered_erased(past, packet / recorder.packets_per_block) and not was_archived(past, packet)
}

fn packets_in(blocks: Span, recorder: Recorder) -> Span {
  claim every packet in 0..recorder.packets {
    result.has(packet) == blocks.has(packet / recorder.packets_per_block)
  }

  size = recorder.packets_per_block
  Span(blocks.start * size, min(blocks.end * size, recorder.packets))
}

pub data CannotResume { reason: Text }

pub CannotResume is Shown {
  fn text(self) -> Text { @reason }
}

pub const nothing_to_resume = CannotResume { reason: "nothing to resume" }

// Fails unless the playback can carry on with this mission, and pause at `until`.
pub fn History.check_plan(self, mission: Mission, until: Seconds?) {
  claim if succeeds {
    @terms is some(terms)
      and terms.light_time == mission.light_time
      and terms.recorder == mission.recorder
      and terms.simulation == mission.simulation
      and keeps_begun(terms.periods, mission.periods, earliest_answer(@time(), mission.light_time))
      and keeps_begun(mission.periods, terms.periods, earliest_answer(@time(), mission.light_time))
  }

  claim if succeeds and until is some(time) { time >= @time() }

  // Nobody is left waiting for a packet that may have been erased.
  claim if succeeds { wants_only_retrievable(self, mission) }

  terms = @terms else fail nothing_to_resume
  var changed = List<Text>()
  if terms.light_time != mission.light_time { changed.push("light_time") }
  if terms.recorder != mission.recorder { changed.push("recorder") }
  if terms.simulation != mission.simulation { changed.push("simulation") }
  if not changed.is_empty() {
    fail CannotResume { reason: "{changed.join(" and ")} can't change during a playback" }
  }

  standing = "{time_text(@time())}, where the playback stands"
  if first_rewritten(terms.periods, mission, @time()) is some(index) {
    fail CannotResume {
      reason: "period {index + 1}: it can't be added, changed or removed, since its requests leave"
        + " at or before {standing}",
    }
  }

  @check_listed(mission)
  if until is some(time) and time < @time() {
    fail CannotResume { reason: "--until is before {standing}" }
  }
}

// Each of `periods` that starts by `start` is in the same place among `others`.
spec fn keeps_begun(periods: [Period], others: [Period], start: Int) -> Bool {
  every index, period in periods {
    if period.start <= start { others.get(index) == period }
  }
}

spec fn wants_only_retrievable(past: History, mission: Mission) -> Bool {
  (every one in mission.observations {
    one.is_discarded or is_retrievable(past, mission.recorder, one.packets)
  }) and every one in mission.calibrations { is_retrievable(past, mission.recorder, one.packets) }
}

spec fn is_retrievable(past: History, recorder: Recorder, packets: Span) -> Bool {
  every packet in 0..recorder.packets {
    not (packets.start <= packet < packets.end and is_given_up(past, recorder, packet))
  }
}

// Finds the first period that differs, of those whose requests leave by `time` in either plan.
fn first_rewritten(earlier: [Period], mission: Mission, time: Seconds) -> Int? {
  claim (result is none)
    == (keeps_begun(earlier, mission.periods, earliest_answer(time, mission.light_time))
      and keeps_begun(mission.periods, earlier, earliest_answer(time, mission.light_time)))

  for index in 0..max(earlier.size, mission.periods.size) {
    (was, now) = (earlier.get(index), mission.periods.get(index))
    if was == now { continue }
    if was is some(period) and mission.uplink_time(period) <= time { return index }
    if now is some(period) and mission.uplink_time(period) <= time { return index }
  }

  none
}

// It names all that has to be trimmed, so that one edit will do.
fn History.check_listed(self, mission: Mission) {
  claim if succeeds { wants_only_retrievable(self, mission) }

  given_up = @given_up(mission.recorder)
  var reasons = List<Text>()
  for one in mission.observations {
    if not one.is_discarded { note_lost(edit reasons, one.name, one.packets, given_up) }
  }

  for one in mission.calibrations { note_lost(edit reasons, one.name, one.packets, given_up) }
  if not reasons.is_empty() { fail CannotResume { reason: reasons.join("; ") } }
}

fn note_lost(edit reasons: List<Text>, name: Str, packets: Span, given_up: [Span]) {
  proved require are_apart(given_up)
  claim reasons.is_empty()
    == ((old reasons).is_empty()
      and every packet in packets.start..packets.end { not covers(given_up, packet) })

  lost = within([packets], given_up)
  if lost.is_empty() { return }
  prove covers(lost, lost[0].start)
  reasons.push("{name}: packets {runs_text(lost)} aren't archived, and were ordered erased")
}
