// Fills a hole that begins at position 100, between the given values.
fn filled(before: i16?, size: Size, after: i16?) -> List<i16> {
  var out = List.filled(size, i16(-1))
  fill_hole(
    before.map(value => Neighbor { position: 99, value }),
    after.map(value => Neighbor { position: 100 + size, value }),
    100,
    edit out,
  )

  out
}

test "a small hole gets a straight line" {
  expect filled(10, 1, 20) == [15]
  expect filled(-300, 2, 300) == [-100, 100]
  expect filled(0, 15, 16) == List.filled_by(15, i => i16(i + 1))
}

test "a steady level is kept exactly, even at full volume" {
  level = each<i16>(-32_768, -1, 32_767)
  size = each(1..reach)
  expect filled(level, size, level) == List.filled(size, level)
}

test "a long hole fades out and back in" {
  fade = List.filled_by(15, i => i16(1500 - 100 * i))
  silence = List.filled(each(0, 1, 2, 3, 100), i16(0))
  expect filled(1600, 30 + silence.size, 1600) == fade + silence + fade.reversed()
}

test "a hole at an edge of the stream fades on one side" {
  expect filled(1600, 2, none) == [1500, 1400]
  expect filled(none, 2, 1600) == [1400, 1500]
  expect filled(none, 2, none) == [0, 0]
}

test "a lane is estimated as its samples would be one by one" (
  pairs: List<(i16, i16)>,
  back: Distance,
  ahead: Distance,
) {
  count = pairs.size
  befores = pairs.map(pair => pair.0)
  afters = pairs.map(pair => pair.1)
  var lanes = befores + List.filled(count, i16(0)) + afters
  fill_lane(edit lanes, count, 0, 2 * count, count, weights_for(back, ahead))

  expected = pairs.map(
    ((before, after)) => estimate_at(
      100,
      Neighbor { position: 100 - back, value: before },
      Neighbor { position: 100 + ahead, value: after },
    )
  )

  expect lanes == befores + expected + afters
}
