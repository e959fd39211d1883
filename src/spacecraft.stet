// The simulated spacecraft. It does as it's told, so data that's erased too soon is really gone.
import random
import ./mission { Mission, Period, Recorder, Seconds }
import ./packets { Packet }
import ./spans { Span }

pub type Command = play(packets: Span, period: Period, first_slot: Size) | erase(blocks: List<Int>)

pub data Transmission { sent: Seconds, frame: List<u8> }

pub type Spacecraft { recorder: Recorder, light_time: Seconds, erased: Set<Int> = Set() }

pub fn Spacecraft.new(mission: Mission) -> Spacecraft {
  Spacecraft { recorder: mission.recorder, light_time: mission.light_time }
}

// What the instruments recorded is noise, which depends only on the packet's number.
pub fn recorded_packet(recorder: Recorder, number: u32) -> Packet {
  var noise = random.new(number)
  Packet { number, payload: noise.bytes(recorder.packet_bytes) }
}

// Returns what the command makes it send, timed so that each frame lands in its slot.
pub fn Spacecraft.obey(edit self, command: Command) -> List<Transmission> {
  var transmissions = List<Transmission>()
  match command {
    :erase(blocks) => @erased.extend(blocks)
    :play(span, period, first_slot) => for number in span.start..span.end {
      if @erased.has(number / @recorder.packets_per_block) { continue }
      slot = first_slot + number - span.start
      transmissions.push(Transmission {
        sent: period.time_after(slot + 1) - @light_time,
        frame: recorded_packet(@recorder, u32(number)).frame(),
      })
    }
  }

  transmissions
}
