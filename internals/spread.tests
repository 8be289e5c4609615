test "the widest spread, on both sides of each step" {
  (limit, expected) = each(
    (160, 1),
    (479, 1),
    (480, 2),
    (1119, 2),
    (1120, 4),
    (2399, 4),
    (2400, 8),
    (4959, 8),
    (4960, 16),
    (Int.max_value(), 16),
  )

  expect Settings(160, limit).widest_spread() == expected
}

test "impossible settings are refused" {
  expect Settings(each(-1, 0, 4096), 100_000) fails :packet_size_out_of_range
  expect Settings(160, each(-1, 0, 159)) fails :limit_below_one_packet
}

fn sending_order(spread: Spread) -> List<Int> {
  List.filled_by(spread, turn => Int(lane_on_turn(spread, turn)))
}

expect sending_order(8) == [0, 4, 2, 6, 1, 5, 3, 7]

test "every lane is sent once" {
  spread = each(1, 2, 4, 8, 16)
  expect sending_order(spread).sorted() == List.filled_by(spread, lane => lane)
}

test "losing half a group's worth of packets in a row never takes three neighbors" {
  spread = each(2, 4, 8, 16)
  first_lost = each(0..spread)
  order = sending_order(spread)

  // The burst may run on into the next group, and each group has three samples in every lane.
  var lost = List.filled(6 * spread, false)
  for turn in first_lost..first_lost + spread / 2 {
    for column in 0..3 {
      lost[(turn / spread * 3 + column) * spread + order[turn % spread]] = true
    }
  }

  for at in 2..lost.size { expect not (lost[at - 2] and lost[at - 1] and lost[at]) }
}
