// Asks for up to 10 of a stream's first 1,000 samples.
fn Timekeeper.ask(edit self, time: Int) { _ = @note_ask(time, most: 10, position: 0, end: 1000) }

// It has had a packet with a lag of 500, and an ask at 1,000 that gave a sample.
fn playing() -> Timekeeper {
  var keeper = Timekeeper(70, 20)
  keeper.note_packet(600, 100)
  keeper.ask(1000)
  keeper
}

test "the clock's point is the time less the lag, the delay limit and the margin" {
  var keeper = Timekeeper(70, 20)
  keeper.ask(-900)
  expect keeper.point_at(1000) is none
  keeper.note_packet(-400, 100)
  expect keeper.point_at(1000) == 1410
}

test "until something is played, the lag in use is the least of the last 100" {
  var keeper = Timekeeper(70, 20)
  keeper.note_packet(600, 100)
  keeper.note_packet(600, 200)
  for _ in 0..99 { keeper.note_packet(900, 200) }
  expect keeper.lag_in_use == 400
  keeper.note_packet(1000, 200)
  expect keeper.lag_in_use == 700
}

test "playing begins with an ask that gives a sample" {
  (time, most, due, is_playing) = each((590, 10, 0, false), (591, 0, 1, false), (591, 1, 1, true))
  var keeper = Timekeeper(70, 20)
  keeper.note_packet(500, 0)
  expect keeper.note_ask(time, most, position: 0, end: 1000) == due
  expect keeper.is_playing == is_playing
}

test "after that the lag falls at an ask, by 1% of the time since the last, and no further" {
  (time, lag) = each((900, 500), (1001, 499), (1100, 499), (1101, 498), (2000, 490), (9000, 490))
  var keeper = playing()
  keeper.note_packet(1000, 510)
  expect keeper.lag_in_use == 500
  keeper.ask(time)
  expect keeper.lag_in_use == lag
}

test "it rises at once, but only at an ask" {
  var keeper = playing()
  for _ in 0..100 { keeper.note_packet(1000, 200) }
  expect keeper.lag_in_use == 500
  keeper.ask(1000)
  expect keeper.lag_in_use == 800
}

test "time doesn't go back" {
  var keeper = playing()
  keeper.note_packet(0, 200)
  expect keeper.lags == [500, 800] and keeper.point_at(0) == keeper.point_at(1000)
}

test "the earliest and latest times are worked out exactly" {
  var keeper = Timekeeper(Int.max_value(), Int.max_value())
  keeper.note_packet(Int.min_value(), 1 << 61)
  expect keeper.point_at(Int.max_value()) == (1 << 61) + 1

  // No ask this early can give a sample, but this makes the time since the last the longest.
  keeper.is_playing = true
  keeper.ask(Int.max_value())
  expect keeper.point_at(Int.max_value()) == (1 << 61) + 1
}
