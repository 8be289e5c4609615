test "spreading makes the same losses much less audible" {
  set_time_limit(120s)
  voice = List.filled_by(1000 * frame, vowel)
  plain = call(Settings(frame, frame), voice)
  spread = call(Settings(frame, 15 * frame), voice)

  expect plain.samples.size == voice.size and spread.samples.size == voice.size
  expect 10 * dropouts(spread.estimated) < dropouts(plain.estimated)
  expect clarity(voice, spread.samples) > clarity(voice, plain.samples) + 10.0
}
