fn counting(size: Size) -> List<i16> { List.filled_by(size, i => i16(i)) }

fn dealt(spread: Spread, stride: Stride, samples: [i16]) -> List<i16> {
  var lanes = List.filled(samples.size, i16(-1))
  deal(spread, stride, samples, edit lanes)
  lanes
}

test "samples are dealt like cards" {
  spread = each(1, 2, 4, 8, 16)
  stride = each(16, 48)
  samples = counting(spread * stride)

  var hands = List.filled(spread, List<i16>())
  for i, sample in samples { hands[i % spread].push(sample) }
  expect dealt(spread, stride, samples) == hands.flat_map(hand => hand)
}

test "weaving gives back any stretch of what was dealt" (spread: Spread, a: u16, b: u16) {
  samples = counting(spread * 48)
  from = Int(a) % (samples.size + 1)
  var out = List.filled(Int(b) % (samples.size - from + 1), i16(-1))
  weave(spread, 48, dealt(spread, 48, samples), from, edit out)
  expect out == samples[from..from + out.size]
}

test "weaving starts and stops on either side of a block's edge" {
  spread = each(1, 2, 4, 8, 16)
  block = spread * width
  from = each(0, 1, block - 1, block)
  to = each(block, block + 1, 3 * block - 1, 3 * block)

  samples = counting(3 * block)
  var out = List.filled(to - from, i16(-1))
  weave(spread, 48, dealt(spread, 48, samples), from, edit out)
  expect out == samples[from..to]
}
