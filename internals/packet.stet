// The bytes that carry one lane of a group. Numbers are little-endian.
//
//   1 byte    'V'
//   1 byte    the group's spread
//   1 byte    this packet's lane
//   2 bytes   how many samples the whole group has
//   8 bytes   the position in the stream of the group's first sample
//   the rest  the lane's samples, 2 bytes each
//
// A packet describes its whole group, so it can be placed without any other packet.

import ./shuffle { GroupSize }
import ./spread { Lane, Spread, turn_of }

const packet_tag: u8 = 'V'
const header_size = 13

// At 48 kHz, a stream reaches this after three million years.
const max_position = 1 << 62

// A count of samples from the start of the stream.
pub type Position = Int where 0 <= it <= max_position

// Moves a position on. Only the caller's own samples do that, and never a packet.
pub fn advance(position: Position, count: Size) -> Position {
  claim result == position + count

  Position.of(position + count) else panic("the stream is longer than 2^62 samples")
}

// Where a group is in the stream, and how it was dealt.
pub data Shape { start: Position, size: GroupSize, spread: Spread }
  where start + size <= max_position

pub fn Shape.end(self) -> Position { @start + @size }

// How many of the group's samples are in a lane. Only a flushed group has lanes that differ.
pub fn Shape.lane_size(self, lane: Lane) -> Size {
  require lane < @spread
  claim lane + (result - 1) * @spread < @size <= lane + result * @spread

  (@size + @spread - 1 - lane) / @spread
}

pub data Packet { shape: Shape, lane: Lane, payload: [u8] }
  where lane < shape.spread and lane < shape.size and payload.size == 2 * shape.lane_size(lane)

// What a packet says of itself. Claims use this and the spec functions below to describe bytes on
// the wire, without the help of `encode` or `decode`.
pub spec data Header { start: Int, size: Int, spread: Int, lane: Int }

pub spec fn Header.end(self) -> Int { @start + @size }

pub spec fn Header.covers(self, position: Int) -> Bool {
  @start <= position < @end() and @spread > 0 and (position - @start) % @spread == @lane
}

// How many positions it covers.
pub spec fn Header.count(self) -> Int {
  if @spread > 0 { (@size + @spread - 1 - @lane) / @spread } else { 0 }
}

pub spec fn Header.has_same_group(self, other: Header) -> Bool {
  @start == other.start and @size == other.size and @spread == other.spread
}

pub spec fn Header.is_compatible(self, other: Header) -> Bool {
  @has_same_group(other) or @end() <= other.start or other.end() <= @start
}

// The sending order: groups follow the stream without overlapping, and their lanes go by turns.
pub spec fn Header.comes_before(self, later: Header) -> Bool {
  @end() <= later.start
    or (@has_same_group(later) and turn_of(@spread, @lane) < turn_of(@spread, later.lane))
}

pub spec fn Header.is_possible(self) -> Bool {
  (@spread == 1 or @spread == 2 or @spread == 4 or @spread == 8 or @spread == 16)
    and 0 <= @lane < @spread
    and @lane < @size <= 16 * 4095
    and 0 <= @start <= (1 << 62) - @size
}

pub spec fn Shape.header(self, lane: Int) -> Header {
  Header { start: @start, size: @size, spread: @spread, lane }
}

pub spec fn header_of(bytes: [u8]) -> Header {
  if bytes.size < 13 { return Header { start: 0, size: 0, spread: 0, lane: 0 } }
  Header { start: bytes.load_le64(5), size: bytes.load_le16(3), spread: bytes[1], lane: bytes[2] }
}

pub spec fn is_packet(bytes: [u8]) -> Bool {
  header = header_of(bytes)
  header.is_possible() and bytes.size == 13 + 2 * header.count() and bytes[0] == 'V'
}

// The sample that some bytes carry for a position in the stream, if they have one.
pub spec fn sample_in(bytes: [u8], position: Int) -> i16? {
  header = header_of(bytes)
  if not header.covers(position) { return none }
  i16.wrap(try bytes.le16(13 + 2 * ((position - header.start) / header.spread)))
}

// Whether any of some packets is for a position.
pub spec fn are_covering(packets: [List<u8>], position: Int) -> Bool {
  any bytes in packets { header_of(bytes).covers(position) }
}

pub spec fn are_carrying(packets: [List<u8>], position: Int, sample: Int) -> Bool {
  any bytes in packets { sample_in(bytes, position) is some(it) and it == sample }
}

// Whether no two packets are of different groups that overlap. That's true of any one sender's.
pub spec fn are_compatible(packets: [List<u8>]) -> Bool {
  every bytes in packets {
    every other in packets { header_of(bytes).is_compatible(header_of(other)) }
  }
}

pub fn encode(shape: Shape, lane: Lane, samples: [i16]) -> List<u8> {
  claim result.size == 13 + 2 * samples.size and result[1] == shape.spread
  claim result[0] == 'V' and header_of(result) == shape.header(lane)
  claim every i, sample in samples { i16.wrap(result.load_le16(13 + 2 * i)) == sample }

  var bytes = List<u8>()
  bytes.reserve_exact(header_size + 2 * samples.size)
  bytes.extend([packet_tag, u8(shape.spread), u8(lane)])
  bytes.put_le16(u16(shape.size))
  bytes.put_le64(u64(shape.start))
  bytes.put_le16s(samples, sample => u16.wrap(sample))
  bytes
}

// Returns none unless the bytes are exactly what a sender could have written.
pub fn decode(bytes: [u8]) -> Packet? {
  claim (result is not none) == is_packet(bytes)
  claim if result is some(packet) {
    packet.shape.header(packet.lane) == header_of(bytes)
      and every position: Int { packet.sample_at(position) == sample_in(bytes, position) }
  }

  if bytes.size < header_size or bytes[0] != packet_tag { return none }
  spread = try Spread.of(bytes[1])
  size = try GroupSize.of(bytes.load_le16(3))
  start = try Position.of(bytes.load_le64(5))
  if start + size > max_position { return none }

  shape = Shape { start, size, spread }
  lane = Int(bytes[2])
  if lane >= shape.spread or lane >= shape.size { return none }
  payload = bytes[header_size..]
  if payload.size != 2 * shape.lane_size(lane) { return none }
  Packet { shape, lane, payload }
}

// The position in the stream of the packet's last sample.
pub fn Packet.last_position(self) -> Int {
  claim @sample_at(result) is not none and result < @shape.end()
  claim every position: Int {
    if position > result { @sample_at(position) is none }
  }

  @shape.start + @lane + (@shape.lane_size(@lane) - 1) * @shape.spread
}

// The sample that the packet carries for a position in the stream, if it has one.
pub spec fn Packet.sample_at(self, position: Int) -> i16? {
  offset = position - @shape.start
  if offset < 0 or offset >= @shape.size or offset % @shape.spread != @lane { return none }
  i16.wrap(try @payload.le16(2 * (offset / @shape.spread)))
}

pub simd fn Packet.copy_samples(self, edit out: [i16]) {
  require 2 * out.size == @payload.size
  claim every i, sample in out { sample == i16.wrap(@payload.load_le16(2 * i)) }

  for i in 0..out.size { out[i] = i16.wrap(@payload.load_le16(2 * i)) }
}
