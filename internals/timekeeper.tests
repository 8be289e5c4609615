// It has had a packet with a lag of 500, and an ask at 1,000 that gave a sample.
fn playing() -> Timekeeper {
  var keeper = Timekeeper(70, 20)
  keeper.note_packet(600, 100)
  keeper.note_ask(1000)
  keeper.note_playing()
  keeper
}

test "the clock's point is the time less the lag, the delay limit and the margin" {
  var keeper = Timekeeper(70, 20)
  keeper.note_ask(-900)
  expect keeper.point_at(1000) is none
  keeper.note_packet(-400, 100)
  expect keeper.point_at(1000) == 1410
}

test "until something is played, the lag in use is the least of the last 100" {
  var keeper = Timekeeper(70, 20)
  keeper.note_packet(600, 100)
  keeper.note_packet(600, 200)
  for _ in 0..99 { keeper.note_packet(900, 200) }
  expect keeper.lag_in_use == 400
  keeper.note_packet(1000, 200)
  expect keeper.lag_in_use == 700
}

test "after that it falls at an ask, by 1% of the time since the last, and no further" {
  (time, lag) = each((900, 500), (1001, 499), (1100, 499), (1101, 498), (2000, 490), (9000, 490))
  var keeper = playing()
  keeper.note_packet(1000, 510)
  expect keeper.lag_in_use == 500
  keeper.note_ask(time)
  expect keeper.lag_in_use == lag
}

test "it rises at once, but only at an ask" {
  var keeper = playing()
  for _ in 0..100 { keeper.note_packet(1000, 200) }
  expect keeper.lag_in_use == 500
  keeper.note_ask(1000)
  expect keeper.lag_in_use == 800
}

test "time doesn't go back" {
  var keeper = playing()
  keeper.note_packet(0, 200)
  expect keeper.lags == [500, 800] and keeper.point_at(0) == keeper.point_at(1000)
}

test "the earliest and latest times are worked out exactly" {
  var keeper = Timekeeper(Int.max_value(), Int.max_value())
  keeper.note_packet(Int.min_value(), 1 << 61)
  expect keeper.point_at(Int.max_value()) == (1 << 61) + 1
  keeper.note_playing()
  keeper.note_ask(Int.max_value())
  expect keeper.point_at(Int.max_value()) == (1 << 61) + 1
}
