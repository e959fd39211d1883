// Keeps track of the wanted packets that aren't in the archive yet, and so of which blocks of the
// recorder may be erased.
import ./mission { Mission, Observation, PacketCount }
import ./spans { Span, covers }

pub type Inventory { pub readonly is_missing: List<Bool>, pub readonly block_size: PacketCount }

// Is the packet part of the observation, or of its calibration?
pub spec fn needs(observation: Observation, packet: Int) -> Bool {
  observation.packets.start <= packet < observation.packets.end
    or any calibration in observation.calibrations {
      calibration.packets.start <= packet < calibration.packets.end
    }
}

pub spec fn is_wanted(mission: Mission, packet: Int) -> Bool {
  (any observation in mission.observations { needs(observation, packet) })
    or any calibration in mission.calibrations {
      calibration.packets.start <= packet < calibration.packets.end
    }
}

pub fn Inventory.new(mission: Mission) -> Inventory {
  claim result.is_missing.size == mission.recorder.packets
  claim result.block_size == mission.recorder.packets_per_block
  claim every packet in 0..mission.recorder.packets {
    result.is_missing[packet] == is_wanted(mission, packet)
  }

  var is_missing = List.filled(mission.recorder.packets, false)
  for observation in mission.observations { mark_needs(edit is_missing, observation) }
  for calibration in mission.calibrations { mark(edit is_missing, calibration.packets) }
  Inventory { is_missing, block_size: mission.recorder.packets_per_block }
}

fn mark_needs(edit flags: [Bool], observation: Observation) {
  claim every at in 0..flags.size { flags[at] == ((old flags)[at] or needs(observation, at)) }

  mark(edit flags, observation.packets)
  for calibration in observation.calibrations { mark(edit flags, calibration.packets) }
}

fn mark(edit flags: [Bool], span: Span) {
  claim every at in 0..flags.size {
    flags[at] == ((old flags)[at] or span.start <= at < span.end)
  }

  for at in span.start..span.end { flags[at] = true }
}

pub fn Inventory.mark_archived(edit self, packet: Size) {
  claim @block_size == old @block_size
  claim @is_missing == (old @is_missing).with_item_at(packet, false)

  @is_missing[packet] = false
}

// Returns the runs of missing packets in `span`, in order.
pub fn Inventory.gaps(self, span: Span) -> List<Span> {
  claim result.is_empty() == every packet in span.start..span.end { not @is_missing[packet] }
  claim every packet: Int {
    covers(result, packet) == (span.has(packet) and @is_missing.get(packet) == true)
  }

  var gaps = List<Span>()
  for packet in span.start..span.end {
    if @is_missing[packet] { spans.append(edit gaps, Span(packet, packet + 1)) }
  }

  gaps
}

// Returns every block that has nothing left to retrieve, even if it's already been erased.
pub fn Inventory.erasable_blocks(self) -> List<Int> {
  claim every packet, is_missing in @is_missing {
    if is_missing { not result.has(packet / @block_size) }
  }

  claim every block in 0..@is_missing.size.ceil_div(@block_size) {
    result.has(block)
      or any packet, is_missing in @is_missing { is_missing and packet / @block_size == block }
  }

  var blocks = List<Int>()
  for block in 0..@is_missing.size.ceil_div(@block_size) {
    start = block * @block_size
    end = min(start + @block_size, @is_missing.size)  // The last block may be short.
    if not @is_missing[start..end].has(true) { blocks.push(block) }
  }

  blocks
}
