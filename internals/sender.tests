import ../tests/speaker { take_waiting }
import ../tests/wire { forged_report, samples_of, spread_of }

fn counting(size: Size) -> List<i16> { List.filled_by(size, i => i16.wrap(i)) }

test "a group is sent once it's full, with neighbors in different packets" {
  var sender = Sender(Settings(3, 21))
  sender.push(counting(11))
  expect sender.next_packet() is none

  sender.push([11, 12])
  expect take_waiting(edit sender).map(samples_of) == [[0, 4, 8], [2, 6, 10], [1, 5, 9], [3, 7, 11]]
  expect sender.position() == 13
}

test "a flush sends a short group, and no empty packets" {
  var sender = Sender(Settings(3, 21))
  sender.push(counting(6))
  sender.flush()
  expect take_waiting(edit sender).map(samples_of) == [[0, 4], [2], [1, 5], [3]]

  sender.flush()
  sender.push([6, 7])
  sender.flush()
  expect take_waiting(edit sender) == [
    packet.encode(Shape { start: 6, size: 2, spread: 4 }, 0, [6]),
    packet.encode(Shape { start: 6, size: 2, spread: 4 }, 1, [7]),
  ]
}

test "the packets don't depend on how the input is cut up" (cuts: List<u8>, limit: u8) {
  settings = Settings(5, 5 + Int(limit))
  samples = counting(cuts.sum(cut => Int(cut)))
  var whole = Sender(settings), pieces = Sender(settings)
  whole.push(samples)
  for cut in cuts {
    pieces.push(samples[pieces.position()..pieces.position() + cut])
  }

  whole.flush()
  pieces.flush()
  expect take_waiting(edit pieces) == take_waiting(edit whole)
}

test "taking just a packet a frame keeps the limit only if a push ends where each frame does" {
  // This caller doesn't use `due_packet`, and `extra` puts its pushes out of line with the frames.
  (extra, wait) = each((0, 70), (1, 71), (9, 79), (10, 70))
  var sender = Sender(Settings(10, 70)), taken = 0
  sender.push(counting(extra))
  while taken < 4 {
    sender.push(counting(10))
    if sender.next_packet() is not none { taken += 1 }
  }

  expect sender.position() == wait
}

test "a packet is stamped with all that was pushed, even into the next group" {
  var sender = Sender(Settings(3, 21))
  sender.push(counting(14))
  plain = take_waiting(edit sender)[0]
  bytes = sender.stamp(plain)
  expect timed.decode(bytes) is some(it) and it.stamp == 14 and it.plain == plain
}

test "longer bursts get wider spreads, up to the limit" {
  (burst, wanted) = each((0, 2), (1, 2), (2, 4), (3, 8), (4, 8), (5, 16), (255, 16))
  (limit, widest) = each((1, 1), (3, 2), (14, 4), (15, 8), (1000, 16))
  var sender = Sender(Settings(1, limit))
  sender.push(counting(16))
  expect sender.hear(forged_report(burst, position: 16))
  expect sender.spread == min(wanted, widest)
}

test "a report waits for the end of the group that has begun" {
  var sender = Sender(Settings(3, 21))
  sender.push([0])
  expect sender.hear(forged_report(burst: 0, position: 1))
  sender.push(counting(11 + 6))
  expect take_waiting(edit sender).map(spread_of) == [4, 4, 4, 4, 2, 2]
}

test "old, repeated, impossible and damaged reports are ignored" {
  var sender = Sender(Settings(1, 100))
  sender.push(counting(16))
  expect sender.hear(forged_report(burst: 2, position: 10))
  expect not sender.hear(forged_report(burst: 0, position: each(9, 10, 17, 1 << 62)))
  expect sender.hear("R") fails BadReport {}
  expect sender.spread == 4
  expect sender.hear(forged_report(burst: 0, position: 11)) and sender.spread == 2
}
