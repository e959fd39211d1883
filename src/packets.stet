// A packet travels, and is archived, as a frame: its number, its payload and a CRC-32 of both.
import crc

pub data Packet { number: u32, payload: List<u8> }

// The number and the checksum take four big-endian bytes each.
pub const frame_overhead = 8

pub fn Packet.frame(self) -> List<u8> {
  var frame = concat([@number.be_bytes(), @payload])
  frame.put_be32(crc.crc32(0, frame))
  frame
}

// Returns none for a damaged frame.
pub fn intact_packet(frame: [u8]) -> Packet? {
  claim (result is not none)
    == (frame.size >= 8 and frame.be32(frame.size - 4) == crc.crc32(0, frame[..frame.size - 4]))

  if frame.size < frame_overhead { return none }
  body = frame[..frame.size - 4]
  if frame.be32(body.size) != crc.crc32(0, body) { return none }
  Packet { number: try body.be32(0), payload: body[4..] }
}

expect Packet { number: 0x31323334, payload: "56789".bytes }.frame().be32(9) == 0xcbf43926
expect intact_packet([0, 0, 0, 0]) is none

test "a frame reads back, unless a bit of it changed" (packet: Packet, position: u16) {
  var frame = packet.frame()
  expect intact_packet(frame) == packet

  frame[Int(position) / 8 % frame.size] ^= u8(1) << (position % 8)
  expect intact_packet(frame) is none
}
