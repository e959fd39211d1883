// Keeps track of the wanted packets that aren't in the archive yet, and so of which blocks of the
// recorder may be erased.
import ./mission { Mission, Observation, PacketCount }
import ./spans { Span, covers }

pub type Inventory {
  pub readonly is_missing: List<Bool>,    // One for each packet.
  pub readonly holds_wanted: List<Bool>,  // One for each block.
  pub readonly block_size: PacketCount,
}

// Is the packet part of the observation, or of its calibration?
pub spec fn needs(observation: Observation, packet: Int) -> Bool {
  observation.packets.start <= packet < observation.packets.end
    or any calibration in observation.calibrations {
      calibration.packets.start <= packet < calibration.packets.end
    }
}

pub spec fn is_wanted(mission: Mission, packet: Int) -> Bool {
  (any observation in mission.observations { needs(observation, packet) })
    or any calibration in mission.calibrations {
      calibration.packets.start <= packet < calibration.packets.end
    }
}

pub spec fn flags_wanted_blocks(flags: [Bool], mission: Mission) -> Bool {
  flags.size == mission.recorder.packets.ceil_div(mission.recorder.packets_per_block)
    and every block, flag in flags {
      flag == any packet in 0..mission.recorder.packets {
        is_wanted(mission, packet) and packet / mission.recorder.packets_per_block == block
      }
    }
}

pub fn Inventory.new(mission: Mission) -> Inventory {
  claim result.is_missing.size == mission.recorder.packets
  claim result.block_size == mission.recorder.packets_per_block
  claim every packet in 0..mission.recorder.packets {
    result.is_missing[packet] == is_wanted(mission, packet)
  }

  claim flags_wanted_blocks(result.holds_wanted, mission)

  var is_missing = List.filled(mission.recorder.packets, false)
  for observation in mission.observations { mark_needs(edit is_missing, observation) }
  for calibration in mission.calibrations { mark(edit is_missing, calibration.packets) }

  block_size = mission.recorder.packets_per_block
  block_count = is_missing.size.ceil_div(block_size)
  holds_wanted = List.filled_by(block_count, block => any_in_block(is_missing, block, block_size))
  Inventory { is_missing, holds_wanted, block_size }
}

fn any_in_block(flags: [Bool], block: Size, block_size: PacketCount) -> Bool {
  claim result == any packet, flag in flags { flag and packet / block_size == block }

  start = block * block_size
  end = min(start + block_size, flags.size)  // The last block may be short.
  flags[start..end].has(true)
}

fn mark_needs(edit flags: [Bool], observation: Observation) {
  claim every at in 0..flags.size { flags[at] == ((old flags)[at] or needs(observation, at)) }

  mark(edit flags, observation.packets)
  for calibration in observation.calibrations { mark(edit flags, calibration.packets) }
}

fn mark(edit flags: [Bool], span: Span) {
  claim every at in 0..flags.size {
    flags[at] == ((old flags)[at] or span.start <= at < span.end)
  }

  for at in span.start..span.end { flags[at] = true }
}

pub fn Inventory.mark_archived(edit self, packet: Size) {
  claim @block_size == old @block_size
  claim @is_missing == (old @is_missing).with_item_at(packet, false)

  @is_missing[packet] = false
}

pub fn Inventory.mark_all_archived(edit self, archived: [Span]) {
  claim @block_size == old @block_size and @is_missing.size == (old @is_missing).size
  claim every packet, was_missing in old @is_missing {
    @is_missing[packet] == (was_missing and not covers(archived, packet))
  }

  for span in archived {
    for packet in span.start..span.end { @is_missing[packet] = false }
  }
}

// Returns the runs of missing packets in `span`, in order.
pub fn Inventory.gaps(self, span: Span) -> List<Span> {
  claim result.is_empty() == every packet in span.start..span.end { not @is_missing[packet] }
  claim every packet: Int {
    covers(result, packet) == (span.has(packet) and @is_missing.get(packet) == true)
  }

  var gaps = List<Span>()
  for packet in span.start..span.end {
    if @is_missing[packet] { spans.append(edit gaps, Span(packet, packet + 1)) }
  }

  gaps
}

// Returns every block that holds wanted packets and lacks none, even if it's already been erased.
// One with nothing wanted is kept, since it may hold an observation that was left out by mistake.
pub fn Inventory.erasable_blocks(self) -> List<Int> {
  claim every block: Int {
    result.has(block)
      == (@holds_wanted.get(block) == true and not any packet, is_missing in @is_missing {
        is_missing and packet / @block_size == block
      })
  }

  var blocks = List<Int>()
  for block, holds_wanted in @holds_wanted {
    if holds_wanted and not any_in_block(@is_missing, block, @block_size) { blocks.push(block) }
  }

  blocks
}
