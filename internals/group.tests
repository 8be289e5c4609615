// A straight line, so that an estimate from both sides is exactly the sample that was lost.
fn ramp(position: Int) -> i16 { i16(position * 10) }

fn lane_bytes(shape: Shape, lane: Int) -> List<u8> {
  samples = List.filled_by(shape.lane_size(lane), i => ramp(shape.start + lane + i * shape.spread))
  packet.encode(shape, lane, samples)
}

fn group_of(shape: Shape, lanes: [Int]) -> Group {
  packets = lanes.map(lane => lane_bytes(shape, lane))
  var group = Group(packet.decode(packets[0]) else panic("bad packet"))
  for bytes in packets[1..] { group.add(packet.decode(bytes) else panic("bad packet")) }
  group
}

// Plays to the end of a group whose neighbors on both sides have arrived.
fn play_rest(edit group: Group, from: Size) -> (List<i16>, List<Bool>) {
  shape = group.shape
  var samples = List.filled(shape.size - from, i16(-1))
  var estimated = List.filled(samples.size, false)
  before = Neighbor { position: shape.start - 1, value: ramp(shape.start - 1) }
  after = Neighbor { position: shape.end(), value: ramp(shape.end()) }
  group.play(from, before, after, edit samples, edit estimated)
  (samples, estimated)
}

test "a straight line is rebuilt from any lanes that survive" {
  shape = Shape { start: 7, size: each(4, 5, 7, 70, 131), spread: 4 }
  survivors = each(1..16)
  from = each(0, 1, 3)
  lanes = [0, 1, 2, 3].filter(lane => (survivors >> lane) & 1 == 1)

  var group = group_of(shape, lanes)
  (samples, estimated) = play_rest(edit group, from)
  expect samples == List.filled_by(shape.size - from, i => ramp(7 + from + i))
  expect estimated == List.filled_by(shape.size - from, i => not lanes.has((from + i) % 4))
}

test "one lane of sixteen is enough for a straight line" {
  var group = group_of(Shape { start: 1, size: 300, spread: 16 }, [each(0..16)])
  expect play_rest(edit group, 0).0 == List.filled_by(300, i => ramp(1 + i))
}

test "a packet that comes after playing has begun replaces estimates, and improves the others" {
  shape = Shape { start: 1, size: 8, spread: 4 }
  var group = group_of(shape, [0])
  expect play_rest(edit group, 0).0 == [10, 20, 30, 40, 50, 60, 70, 80]

  bytes = packet.encode(shape, 2, [110, 70])
  group.add(packet.decode(bytes) else panic("bad packet"))
  expect play_rest(edit group, 1).0 == [60, 110, 80, 50, 60, 70, 80]
}
