// Lane 1 of a group of five samples, which is dealt in two and starts at position 258.
const sample_packet: List<u8> = ['V', 2, 1, 5, 0, 2, 1, 0, 0, 0, 0, 0, 0, 0x34, 0x12, 0xfe, 0xff]

test "the format, worked by hand" {
  expect encode(Shape { start: 258, size: 5, spread: 2 }, 1, [0x1234, -2]) == sample_packet
}

test "decoding undoes encoding" (start: Position, spread: Spread, pick: u8, group: List<i16>) {
  size = GroupSize.of(group.size) else return
  shape = Shape { start: min(start, max_position - size), size, spread }
  lane = Int(pick) % min(spread, size)
  var samples = List<i16>()
  for i, sample in group {
    if i % spread == lane { samples.push(sample) }
  }

  bytes = encode(shape, lane, samples)
  packet = decode(bytes) else panic("the packet was refused")
  var decoded = List.filled(samples.size, i16(0))
  packet.copy_samples(edit decoded)
  expect packet.shape == shape and packet.lane == lane and decoded == samples
}

test "a packet of the wrong length is refused" {
  expect decode(sample_packet) is not none
  expect decode(sample_packet[..each(0..sample_packet.size)]) is none
  expect decode(sample_packet + [0, 0]) is none
}

test "an impossible header is refused" {
  // These spoil the tag, the spread (three ways), the lane, the size and the start.
  (at, byte) = each<(Int, u8)>((0, 'R'), (1, 0), (1, 3), (1, 32), (2, 2), (3, 0), (12, 0x80))
  var bytes = copy sample_packet
  bytes[at] = byte
  expect decode(bytes) is none
}

test "a packet with no samples is refused" {
  expect decode(encode(Shape { start: 0, size: 1, spread: 2 }, 1, [])) is none
}

test "a group may end at the last position, but not after it" {
  var bytes = copy sample_packet
  bytes.store_le64(5, max_position - 5)
  expect decode(bytes) is not none
  bytes.store_le64(5, max_position - 4)
  expect decode(bytes) is none
}
