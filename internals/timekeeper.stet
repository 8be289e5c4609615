// Works out where in the speaker's stream a listener should be, from when its packets arrive.
//
// A packet's lag is its arrival time less its stamp. The least recent lag is that of a packet that
// wasn't held up, so it follows the difference between the two clocks as they drift.
//
// A time can be any Int, so lags and points on the stream are i128s.

import ./packet { Position }
import ./timed { Stamp }

// How many packets' lags are kept.
const window = 100

// The lag in use falls by a sample for this many that pass, so catching up is hard to hear.
const samples_per_fall = 100

pub type Lag = i128 where -(1 << 64) <= it <= 1 << 63

pub type Timekeeper {
  pub readonly delay_limit: Int,
  pub readonly margin: Int,
  pub readonly latest: Int = Int.min_value(),    // The latest time that was taken.
  pub readonly lag_in_use: Lag? = none,          // It's none until a packet counts.
  pub readonly last_ask: Int = Int.min_value(),  // The time that the last ask was taken to have.
  pub readonly is_playing: Bool = false,         // Whether an ask has given a sample.
  lags: List<Lag> = [],                          // Those of the last packets that counted.

  // For proofs: the lag of every packet that counted, in order.
  pub readonly all_lags: ProofOnly<List<Lag>> = proof_only([]),
}
  claim @lags == @recent_lags()
  claim @last_ask <= @latest
  claim if @is_playing { @lag_in_use is not none }
  claim (@lag_in_use is none) == @all_lags.is_empty()
  claim if not @is_playing and @lag_in_use is some(lag) { is_least(lag, @recent_lags()) }

  // However it moves, the lag in use is never less than that of the quickest packet.
  claim if @lag_in_use is some(lag) {
    any other in @all_lags { other <= lag }
  }

  claim every pub method { @delay_limit == old @delay_limit and @margin == old @margin }

pub spec fn Timekeeper.recent_lags(self) -> [Lag] { @all_lags[max(@all_lags.size - 100, 0)..] }

pub spec fn is_least(lag: Int, lags: [Lag]) -> Bool {
  any other in lags { other == lag } and every other in lags { lag <= other }
}

// Whether the lag in use has moved from an earlier one as an ask should move it.
pub spec fn Timekeeper.has_moved_from(self, earlier: Timekeeper) -> Bool {
  if not earlier.is_playing { return @lag_in_use == earlier.lag_in_use }
  lag = earlier.lag_in_use else return @lag_in_use is none
  step = (@latest - earlier.last_ask).ceil_div(100)
  every least in @recent_lags() {
    if is_least(least, @recent_lags()) {
      @lag_in_use is some(it)
        and it == if least >= lag { least } else { lag - min(step, lag - least) }
    }
  }
}

// Whether a position's time has come, going by the lag of any one packet.
pub spec fn Timekeeper.has_reached(self, position: Int) -> Bool {
  any lag in @all_lags { position <= @latest - lag - @delay_limit - @margin }
}

pub fn Timekeeper.new(delay_limit: Int, margin: Int) -> Timekeeper {
  claim result.delay_limit == delay_limit and result.margin == margin
  claim result.latest == Int.min_value() and result.all_lags.is_empty() and not result.is_playing

  Timekeeper { delay_limit, margin }
}

// The clock's point: the samples before it should have been played by this time.
pub fn Timekeeper.point_at(self, time: Int) -> i128? {
  i128(max(time, @latest)) - (try @lag_in_use) - @delay_limit - @margin
}

// Takes the lag of a packet that counts.
pub fn Timekeeper.note_packet(edit self, time: Int, stamp: Stamp) {
  claim @latest == max(time, old @latest)
    and @last_ask == old @last_ask
    and @is_playing == old @is_playing
  claim @all_lags == old @all_lags + [i128(@latest) - stamp]
  claim if @is_playing { @lag_in_use == old @lag_in_use }

  @latest = max(time, @latest)
  if @lags.size == window { @lags.remove(0) }
  lag: Lag = i128(@latest) - stamp
  @lags.push(lag)
  @all_lags = proof_only(@all_lags + [lag])
  if not @is_playing { @lag_in_use = @lags.min() }
}

// Takes an ask for up to `most` samples, and returns how many of those from `position` up to `end`
// are due. Once an ask has given a sample, only asks move the lag in use.
pub fn Timekeeper.note_ask(
  edit self,
  time: Int,
  most: Size,
  position: Position,
  end: Position,
) -> Position {
  claim @latest == max(time, old @latest) and @last_ask == @latest and @all_lags == old @all_lags
  claim @has_moved_from(old self)
  claim @is_playing == (old @is_playing or min(result, most) > 0)
  claim result == match @lag_in_use {
    some(lag) => max(min(@latest - lag - @delay_limit - @margin, end) - position, 0)
    none => 0
  }

  @latest = max(time, @latest)
  if @is_playing and @lag_in_use is some(lag) and @lags.min() is some(least) {
    fall = (i128(@latest) - @last_ask + samples_per_fall - 1) / samples_per_fall
    @lag_in_use = max(least, lag - fall)
  }

  @last_ask = @latest
  point = @point_at(time) else return 0
  due = Int(max(min(point, end) - position, 0))
  if min(due, most) > 0 { @is_playing = true }
  due
}
