// A packet travels, and is archived, as a frame: its number, its payload and a CRC-32 of both.
import crc

pub data Packet { number: u32, payload: List<u8> }

// The number and the checksum take four big-endian bytes each.
pub const frame_overhead = 8

pub fn Packet.frame(self) -> List<u8> {
  claim result.size == @payload.size + 8
  claim result.be32(0) == @number and result[4..result.size - 4] == @payload
  claim result.be32(result.size - 4) == crc.crc32(0, result[..result.size - 4])

  var frame = concat([@number.be_bytes(), @payload])
  frame.put_be32(crc.crc32(0, frame))
  frame
}

// Returns none for a damaged frame.
pub fn intact_packet(frame: [u8]) -> Packet? {
  claim (result is not none)
    == (frame.size >= 8 and frame.be32(frame.size - 4) == crc.crc32(0, frame[..frame.size - 4]))
  claim if result is some(packet) {
    frame.be32(0) == packet.number and frame[4..frame.size - 4] == packet.payload
  }

  if frame.size < frame_overhead { return none }
  body = frame[..frame.size - 4]
  if frame.be32(body.size) != crc.crc32(0, body) { return none }
  Packet { number: try body.be32(0), payload: body[4..] }
}

// What's archived for a packet is the very frame that it came in.
pub proof fn frame_is_kept(frame: [u8]) {
  claim if intact_packet(frame) is some(packet) { packet.frame() == frame }
}

pub proof fn frame_reads_back(packet: Packet) { claim intact_packet(packet.frame()) == packet }

expect Packet { number: 0x31323334, payload: "56789".bytes }.frame().be32(9) == 0xcbf43926
expect intact_packet([0, 0, 0, 0]) is none

test "a frame reads back, unless a bit of it changed" (packet: Packet, position: u16) {
  var frame = packet.frame()
  expect intact_packet(frame) == packet

  frame[Int(position) / 8 % frame.size] ^= u8(1) << (position % 8)
  expect intact_packet(frame) is none
}
