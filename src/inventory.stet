// Keeps track of the listed packets that aren't in the archive yet, and so of which blocks of the
// recorder may be erased.
import ./mission { Mission, Observation, PacketCount }
import ./spans { Span, are_apart, covers }

// A listed packet that isn't archived is awaited, unless only discarded observations list it.
pub table State | is_missing: Bool {
  unlisted      | false
  discarded     | true
  awaited       | true
  archived      | false
}

pub type Inventory {
  pub readonly states: List<State>,       // One for each packet.
  pub readonly holds_listed: List<Bool>,  // One for each block.
  pub readonly block_size: PacketCount,
}

pub spec fn is_missing(inventory: Inventory, packet: Int) -> Bool {
  inventory.states.get(packet) is some(state) and state.is_missing
}

// An observation needs its own packets and its calibration's, unless it's discarded.
pub spec fn needs(observation: Observation, packet: Int) -> Bool {
  not observation.is_discarded
    and (observation.packets.start <= packet < observation.packets.end
      or any calibration in observation.calibrations {
        calibration.packets.start <= packet < calibration.packets.end
      })
}

pub spec fn is_wanted(mission: Mission, packet: Int) -> Bool {
  (any observation in mission.observations { needs(observation, packet) })
    or any calibration in mission.calibrations {
      calibration.packets.start <= packet < calibration.packets.end
    }
}

pub spec fn is_in_discarded(mission: Mission, packet: Int) -> Bool {
  any observation in mission.observations {
    observation.is_discarded and observation.packets.start <= packet < observation.packets.end
  }
}

pub spec fn is_listed(mission: Mission, packet: Int) -> Bool {
  is_wanted(mission, packet) or is_in_discarded(mission, packet)
}

// The calibration comes first, since any part of the observation needs that.
pub fn needed_spans(observation: Observation) -> List<Span> {
  claim every packet: Int { covers(result, packet) == needs(observation, packet) }

  if observation.is_discarded { return [] }
  observation.calibrations.map(calibration => calibration.packets) + [observation.packets]
}

// A mission file lists every calibration that an observation uses. But nothing in Mission's type
// says so, and the proofs cover every Mission, so each observation brings its own as well.
pub fn wanted_spans(mission: Mission) -> List<Span> {
  claim every packet: Int { covers(result, packet) == is_wanted(mission, packet) }

  spans.joined(
    mission.observations.flat_map(observation => needed_spans(observation))
      + mission.calibrations.map(calibration => calibration.packets)
  )
}

pub fn listed_spans(mission: Mission) -> List<Span> {
  claim every packet: Int { covers(result, packet) == is_listed(mission, packet) }

  var listed = wanted_spans(mission)
  for observation in mission.observations {
    if observation.is_discarded { listed.push(observation.packets) }
  }

  listed
}

pub spec fn flags_listed_blocks(flags: [Bool], mission: Mission) -> Bool {
  flags.size == mission.recorder.packets.ceil_div(mission.recorder.packets_per_block)
    and every block, flag in flags {
      flag == any packet in 0..mission.recorder.packets {
        is_listed(mission, packet) and packet / mission.recorder.packets_per_block == block
      }
    }
}

pub fn Inventory.new(mission: Mission) -> Inventory {
  claim result.states.size == mission.recorder.packets
  claim result.block_size == mission.recorder.packets_per_block
  claim every packet, state in result.states { (state is :awaited) == is_wanted(mission, packet) }
  claim every packet, state in result.states { state.is_missing == is_listed(mission, packet) }
  claim flags_listed_blocks(result.holds_listed, mission)

  var states = List.filled(mission.recorder.packets, State.unlisted)
  for observation in mission.observations {
    if observation.is_discarded { mark(edit states, observation.packets, :discarded) }
  }

  // These come second, since a discarded observation may share packets with them.
  for observation in mission.observations { mark_needs(edit states, observation) }
  for calibration in mission.calibrations { mark(edit states, calibration.packets, :awaited) }

  block_size = mission.recorder.packets_per_block
  block_count = states.size.ceil_div(block_size)
  holds_listed = List.filled_by(block_count, block => {
    any_in_block(states, block, block_size, :awaited)
      or any_in_block(states, block, block_size, :discarded)
  })

  Inventory { states, holds_listed, block_size }
}

fn any_in_block(states: [State], block: Size, block_size: PacketCount, sought: State) -> Bool {
  claim result == any packet, state in states { state == sought and packet / block_size == block }

  start = block * block_size
  end = min(start + block_size, states.size)  // The last block may be short.
  states[start..end].has(sought)
}

fn mark_needs(edit states: [State], observation: Observation) {
  claim every at in 0..states.size {
    states[at] == if needs(observation, at) { State.awaited } else { (old states)[at] }
  }

  if observation.is_discarded { return }
  mark(edit states, observation.packets, :awaited)
  for calibration in observation.calibrations { mark(edit states, calibration.packets, :awaited) }
}

fn mark(edit states: [State], span: Span, state: State) {
  claim every at in 0..states.size {
    states[at] == if span.start <= at < span.end { state } else { (old states)[at] }
  }

  for at in span.start..span.end { states[at] = state }
}

pub fn Inventory.mark_archived(edit self, packet: Size) {
  claim @block_size == old @block_size
  claim @states == (old @states).with_item_at(packet, :archived)

  @states[packet] = :archived
}

pub fn Inventory.mark_all_archived(edit self, archived: [Span]) {
  claim @block_size == old @block_size and @states.size == (old @states).size
  claim every packet, earlier in old @states {
    @states[packet] == if covers(archived, packet) { State.archived } else { earlier }
  }

  for span in archived { mark(edit @states, span, :archived) }
}

// Returns the runs of missing packets in `span`, in order.
fn Inventory.gaps(self, span: Span) -> List<Span> {
  claim result.is_empty() == every packet in span.start..span.end { not @states[packet].is_missing }
  claim every packet: Int {
    covers(result, packet) == (span.has(packet) and is_missing(self, packet))
  }

  claim span.end <= @states.size

  states = @states[..span.end]
  var gaps = List<Span>(), end = span.start
  while states[end..].find_where(state => state.is_missing) is some(skipped) {
    invariant span.start <= end <= span.end
    invariant every packet: Int {
      covers(gaps, packet) == (span.start <= packet < end and is_missing(self, packet))
    }

    start = end + skipped
    end = start + (states[start..].find_where(state => not state.is_missing) else span.end - start)
    gaps.push(Span(start, end))
  }

  gaps
}

// Returns the runs of missing packets in all of `parts`. It looks at each packet once, however many
// of them share it.
pub fn Inventory.all_gaps(self, parts: [Span]) -> List<Span> {
  claim are_apart(result)
  claim every packet: Int {
    covers(result, packet) == (covers(parts, packet) and is_missing(self, packet))
  }

  claim every packet: Int {
    if covers(parts, packet) { packet < @states.size }
  }

  spans.joined(spans.joined(parts).flat_map(span => @gaps(span)))
}

// Returns every block that holds listed packets and awaits none, even if it's already been erased.
// One with nothing listed is kept, since it may hold an observation that was left out by mistake.
pub fn Inventory.erasable_blocks(self) -> List<Int> {
  claim every block: Int {
    result.has(block)
      == (@holds_listed.get(block) == true and not any packet, state in @states {
        state is :awaited and packet / @block_size == block
      })
  }

  var blocks = List<Int>()
  for block, holds_listed in @holds_listed {
    if holds_listed and not any_in_block(@states, block, @block_size, :awaited) {
      blocks.push(block)
    }
  }

  blocks
}
