test "spreading makes the same losses much less audible" {
  set_time_limit(120s)
  voice = List.filled_by(1000 * frame, vowel)
  plain = call(Settings(frame, frame), voice)
  spread = call(Settings(frame, 15 * frame), voice)

  expect plain.samples.size == voice.size and spread.samples.size == voice.size
  expect 10 * dropouts(spread.estimated) < dropouts(plain.estimated)
  expect clarity(voice, spread.samples) > clarity(voice, plain.samples) + 10.0
}

test "a live call keeps up with the speaker, whichever clock is the faster, on every card" {
  set_time_limit(120s)
  voice = List.filled(6000 * frame, i16(1))
  tally = live_call(voice, drift: each(-500, 500), sound_card: each(Card.all))

  // All but the delay limit, the margin, the network, a buffer and the reserve has been heard.
  expect tally.estimated == 0 and tally.heard >= voice.size - 1120 - 320 - 2 * frame - 640
  expect tally.cut == 0 and tally.padded == 0
}
