// Works out where in the speaker's stream a listener should be, from when its packets arrive.
//
// A packet's lag is its arrival time less its stamp. The least recent lag is that of a packet that
// wasn't held up, so it follows the difference between the two clocks as they drift.
//
// A time can be any Int, so lags and points on the stream are i128s.

import ./timed { Stamp }

// How many packets' lags are kept.
const window = 100

// The lag in use falls by a sample for this many that pass, so catching up is hard to hear.
const samples_per_fall = 100

pub type Lag = i128 where -(1 << 64) <= it <= 1 << 63

pub type Timekeeper {
  delay_limit: Int,
  margin: Int,
  latest: Int = Int.min_value(),  // The latest time that was taken.
  lags: List<Lag> = [],           // Those of the last packets that counted, oldest first.
  lag_in_use: Lag? = none,        // It's none until a packet counts.
  last_ask: Int? = none,          // It's none until an ask has given a sample.
}
  claim if @last_ask is some(time) { time <= @latest }

pub fn Timekeeper.new(delay_limit: Int, margin: Int) -> Timekeeper {
  Timekeeper { delay_limit, margin }
}

// The clock's point: the samples before it should have been played by this time.
pub fn Timekeeper.point_at(self, time: Int) -> i128? {
  i128(max(time, @latest)) - (try @lag_in_use) - @delay_limit - @margin
}

// Takes the lag of a packet that counts.
pub fn Timekeeper.note_packet(edit self, time: Int, stamp: Stamp) {
  @latest = max(time, @latest)
  if @lags.size == window { @lags.remove(0) }
  @lags.push(i128(@latest) - stamp)
  if @last_ask is none { @lag_in_use = @lags.min() }
}

// Moves the lag in use, as each ask does before it's answered.
pub fn Timekeeper.note_ask(edit self, time: Int) {
  @latest = max(time, @latest)
  if @last_ask is some(last_ask) and @lag_in_use is some(lag) and @lags.min() is some(least) {
    fall = (i128(@latest) - last_ask + samples_per_fall - 1) / samples_per_fall
    @lag_in_use = max(least, lag - fall)
    @last_ask = @latest
  }
}

// Notes that the ask just made gave a sample. From now on, a packet doesn't move the lag in use.
pub fn Timekeeper.note_playing(edit self) { @last_ask = @latest }
