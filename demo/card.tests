import random

import ../tests/call { Call, healthy, healthy_call }
import ../tests/speaker { steady_speech, voice, voice_period }

// Fits the samples 1, 2, 3 and so on to a buffer of eight.
fn fitted(count: Size) -> List<i16> {
  var buffer = List.filled(8, i16(-1))
  fit(List.filled_by(count, i => i16(i + 1)), edit buffer)
  buffer
}

test fitted {
  0  => [0, 0, 0, 0, 0, 0, 0, 0]
  6  => [1, 2, 3, 4, 5, 6, 0, 0]
  7  => [1, 1, 2, 3, 4, 5, 6, 7]
  8  => [1, 2, 3, 4, 5, 6, 7, 8]
  9  => [1, 2, 3, 4, 5, 6, 7, 8]
  99 => [91, 92, 93, 94, 95, 96, 97, 98]
}

test count_to_take {
  0, 160       => 140
  470, 160     => 150
  480, 160     => 160
  800, 160     => 160
  810, 160     => 170
  1440, 160    => 180
  1441, 160    => 1121
  100_000, 160 => 16_160
}

const second = 16_000
const usual_lag = 5000

// When the card was given buffers that skip speech, and buffers that have silence.
data Faults { cut: List<Int> = [], padded: List<Int> = [] }

fn Faults.are_over_by(self, time: Int) -> Bool { (@cut + @padded).all(fault => fault < time) }

// A sound card that's fed by the listener of a healthy call.
type Card { call: Call, buffer: List<i16>, last_played: Int = 0, faults: Faults = Faults {} }

// `lag_of` gives the lag for a stamp, or none if those packets are lost.
fn Card.new(seconds: Int, buffer_size: Size, lag_of: fn(Int) -> Int?) -> Card {
  call = healthy_call(steady_speech(healthy, seconds * second), lag_of)
  Card { call, buffer: List.filled(buffer_size, i16(0)) }
}

// The card asks for a buffer.
fn Card.play(edit self, now: Int) {
  @call.deliver(now)
  _ = fill(edit @call.listener, now, edit @buffer)
  if @buffer.has(0) { @faults.padded.push(now) }
  for sample in @buffer {
    if sample == 0 { continue }

    // Squeezing skips single samples.
    if (sample - @last_played).floor_mod(voice_period) > 2 { @faults.cut.push_unique(now) }
    @last_played = sample
  }
}

test "a card that wants two buffers together has none cut or padded after the first second" {
  var card = Card(60, 160, _ => usual_lag)
  for now in usual_lag + 160..60 * second by 320 {
    card.play(now)
    card.play(now)
  }

  expect card.faults.are_over_by(usual_lag + second)
}

test "a card that asks up to 3 ms late has no buffer cut or padded after the first second" {
  var card = Card(60, 160, _ => usual_lag), rng = random.new(1)
  for time in usual_lag + 160..60 * second by 160 { card.play(time + rng.below(49)) }
  expect card.faults.are_over_by(usual_lag + second)
}

// How a card's asks fall behind an even pace, which is never by more than 20 ms.
type Habit = on_time | always_late | at_random | in_bunches

// The times of a card's asks. Now and then it changes its habit.
fn ask_times(edit rng: random.Rng, seconds: Int, buffer_size: Size) -> List<Int> {
  var times = List<Int>(), habit = Habit.on_time
  start = rng.below(usual_lag)
  for even in start..seconds * second by buffer_size {
    if rng.below(second) < 2 * buffer_size { habit = Habit.all[rng.below(4)] }
    late = match habit {
      :on_time => 0
      :always_late => 320
      :at_random => rng.below(321)
      :in_bunches => even.round_up(321) - even
    }

    times.push(max(even + late, times.last() else start))
  }

  times
}

type BufferSize = Int where 16 <= it <= 2048
type PartsPerMillion = Int where -500 <= it <= 500

test "no card that asks up to 20 ms late has a buffer cut or padded, as the clocks drift" (
  seed: u64,
  buffer_size: BufferSize,
  drift: PartsPerMillion,
) {
  var rng = random.new(seed)
  var card = Card(5, buffer_size, stamp => usual_lag + stamp * drift / 1_000_000)
  for now in ask_times(edit rng, 5, buffer_size) { card.play(now) }
  expect card.faults.cut.is_empty() and card.faults.are_over_by(usual_lag + second)
}

test "on a perfect network every sample is played, at most 40 ms later for the card's sake" (
  seed: u64,
  buffer_size: BufferSize,
) {
  var rng = random.new(seed), card = Card(3, buffer_size, _ => usual_lag)
  var played: List<i16> = [0]
  for now in ask_times(edit rng, 3, buffer_size) {
    card.play(now)
    played.extend(card.buffer.filter(sample => sample != 0))
    expect card.call.listener.position() >= clock_point(now) - 640
  }

  played.dedup()
  expect played[1..] == voice(0, card.call.listener.position())
}

// What should be playing, by the usual lag, the delay limit and the margin.
fn clock_point(now: Int) -> Int { now - usual_lag - 2400 - 320 }

test "an uneven card is back in step within a second of an outage's end" {
  set_time_limit(120s)
  end = 2 * second + each(160, 800, 1600, 2400, 4000, second, 12 * second)
  (seconds, recovered) = (end / second + 3, usual_lag + end + second)
  var rng = random.new(each(1, 2, 3))
  var card = Card(seconds, 160, stamp => if 2 * second <= stamp < end { none } else { usual_lag })
  for now in ask_times(edit rng, seconds, 160) {
    card.play(now)
    expect now < recovered or card.call.listener.position() >= clock_point(now) - 960
  }

  expect card.faults.are_over_by(recovered)
}

test "an uneven card has no buffer cut or padded while the listener catches up by 1%" {
  var rng = random.new(each(1, 2, 3))
  var card = Card(10, 160, stamp => if stamp < 2 * second { usual_lag + 1000 } else { usual_lag })
  for now in ask_times(edit rng, 10, 160) { card.play(now) }
  expect card.faults.cut.is_empty() and card.faults.are_over_by(usual_lag + second)
  expect card.call.listener.position() >= clock_point(10 * second) - 160 - 960
}
