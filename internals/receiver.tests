import ./packet { Shape }

// Two groups of two packets, which carry 10, 20, 90, 40 and then 50, 60, 70, 80.
const settings = Settings(2, 6)
const first = Shape { start: 0, size: 4, spread: 2 }
const second = Shape { start: 4, size: 4, spread: 2 }

const packets: List<List<u8>> = [
  packet.encode(first, 0, [10, 90]),
  packet.encode(first, 1, [20, 40]),
  packet.encode(second, 0, [50, 70]),
  packet.encode(second, 1, [60, 80]),
]

fn receiver_with(numbers: [Int]) -> Receiver {
  var receiver = Receiver(settings)
  for number in numbers { receiver.receive(packets[number]) }
  receiver
}

test "packets may come in any order, and more than once" {
  var receiver = receiver_with([3, 1, 0, 3, 2])
  expect receiver.receive(packets[1]) == :repeated
  expect receiver.play(8)
    == Audio { samples: [10, 20, 90, 40, 50, 60, 70, 80], estimated: List.filled(8, false) }

  expect receiver.receive(packets[each(0..4)]) == :late
}

test "a lost packet's samples are estimated, even across a group's edge" {
  var receiver = receiver_with([0, 2, 3])
  audio = receiver.play(5)
  expect audio.samples == [10, 50, 90, 70, 50]
  expect audio.estimated == [false, true, false, true, false]
}

test "with no packets at all, the output is silence of the right length" {
  var receiver = Receiver(settings)
  expect receiver.play(0).samples == []
  expect receiver.play(50)
    == Audio { samples: List.filled(50, i16(0)), estimated: List.filled(50, true) }
}

test "a packet that's too late for its first sample still supplies its last" {
  var receiver = receiver_with([])
  _ = receiver.play(3)
  expect receiver.receive(packets[0]) == :late
  expect receiver.receive(packets[1]) == :stored
  expect receiver.play(1) == Audio { samples: [40], estimated: [false] }
}

test "a repeat with other samples doesn't replace the first copy" {
  var receiver = receiver_with([0, 1])
  expect receiver.receive(packet.encode(first, 0, [1, 1])) == :repeated
  expect receiver.play(4).samples == [10, 20, 90, 40]
}

test "a packet that overlaps another group is refused" {
  var receiver = receiver_with([2, 3])
  shape = each(
    Shape { start: 1, size: 4, spread: 2 },
    Shape { start: 7, size: 4, spread: 2 },
    Shape { start: 4, size: 3, spread: 2 },
    Shape { start: 4, size: 4, spread: 4 },
    Shape { start: 3, size: 6, spread: 4 },
  )

  bytes = packet.encode(shape, 0, List.filled(shape.lane_size(0), i16(1)))
  expect receiver.receive(bytes) fails :conflicting
  expect receiver.play(8).samples[4..] == [50, 60, 70, 80]
}

test "max_lead counts from the playing position" {
  var receiver = Receiver(settings, max_lead: 3)
  expect receiver.receive(packets[2]) fails :too_early
  _ = receiver.play(1)
  expect receiver.receive(packets[2]) == :stored
}

test "a packet from the far future disturbs nothing" {
  var receiver = receiver_with([0, 1])
  receiver.receive(packet.encode(Shape { start: (1 << 62) - 1, size: 1, spread: 1 }, 0, [999]))
  expect receiver.receive("hello") fails :malformed
  expect receiver.play(5).samples == [10, 20, 90, 40, 38]
}

test "the report has the longest run of lost packets, however the playing is cut up" {
  (arrived, burst) = each<(List<Int>, u8)>(
    ([0, 1, 2, 3], 0),
    ([0, 2], 1),
    ([0, 3], 2),
    ([2, 3], 2),
    ([0], 3),
    ([3], 3),
    ([], 4),
  )

  var receiver = receiver_with(arrived)
  cut = each(0..=8)
  _ = receiver.play(cut)
  _ = receiver.play(8 - cut)
  expect report.decode(receiver.report()) == Report { position: 8, longest_burst: burst }
}

test "a burst is counted in sending order, and not in the order of lanes" {
  var receiver = Receiver(settings)
  shape = Shape { start: 0, size: 8, spread: 4 }
  for lane in [1, 3] { receiver.receive(packet.encode(shape, lane, [0, 0])) }
  _ = receiver.play(8)
  expect report.decode(receiver.report())?.longest_burst == 2
}

test "a group that reaches back into one that's played out changes no report" {
  var receiver = receiver_with([0])
  _ = receiver.play(5)
  expect report.decode(receiver.report())?.longest_burst == 2

  shape = Shape { start: 2, size: 4, spread: 2 }
  expect receiver.receive(packet.encode(shape, 1, [0, 7])) fails :conflicting
  expect report.decode(receiver.report())?.longest_burst == 2
  expect receiver.play(1).estimated == [true]
  expect report.decode(receiver.report())?.longest_burst == 2
}

test "a packet that overlaps a group is refused, before and after that group is played out" {
  var receiver = receiver_with([0, 1])
  played = each(3, 4, 5)
  _ = receiver.play(played)
  stray = packet.encode(Shape { start: 0, size: 8, spread: 8 }, 7, [-1])
  expect receiver.receive(stray) fails :conflicting

  for number in [2, 3] { expect receiver.receive(packets[number]) == :stored }
  expect receiver.play(8 - played).samples.last_items(3) == [60, 70, 80]
  expect report.decode(receiver.report())?.longest_burst == 0
}
