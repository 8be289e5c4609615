// How widely a group may be spread, and the order in which its packets are sent.
//
// A group with a spread of N is dealt like cards into N lanes, so its sample i is in lane i % N.
// Each lane travels as one packet. A frame is one packet's worth of time.

pub const max_spread = 16

// A packet's header has 16 bits for the size of its group.
pub const max_samples_per_packet = 0xffff / max_spread

// The number of packets in a group.
pub type Spread = Int
  where 1 <= it <= max_spread and (it == 1 or it == 2 or it == 4 or it == 8 or it == 16)

pub type Lane = Int where 0 <= it < max_spread
pub type SamplesPerPacket = Int where 1 <= it <= max_samples_per_packet

// What the two ends of a call agree on. Both numbers count samples.
pub type Settings {
  pub readonly samples_per_packet: SamplesPerPacket,
  pub readonly delay_limit: Int,
} where samples_per_packet <= delay_limit

pub type BadSettings = packet_size_out_of_range | limit_below_one_packet

pub BadSettings is Shown {
  fn text(self) -> Text {
    match self {
      :packet_size_out_of_range => "samples_per_packet must be from 1 to {max_samples_per_packet}"
      :limit_below_one_packet => "delay_limit must be at least samples_per_packet"
    }
  }
}

// delay_limit is the longest that a sample may wait at the sender, measured in samples.
pub fn Settings.new(samples_per_packet: Int, delay_limit: Int) -> Settings fails BadSettings {
  claim succeeds == (1 <= samples_per_packet <= 4095 and samples_per_packet <= delay_limit)
  claim if succeeds {
    result.samples_per_packet == samples_per_packet and result.delay_limit == delay_limit
  }

  size = SamplesPerPacket.of(samples_per_packet) else fail :packet_size_out_of_range
  if delay_limit < size { fail :limit_below_one_packet }
  Settings { samples_per_packet: size, delay_limit }
}

// The longest that a sample waits at this spread. Its group takes N frames to gather, and the last
// packet leaves N - 1 frames after the first.
pub fn Settings.delay_of(self, spread: Spread) -> Int { (2 * spread - 1) * @samples_per_packet }

// The widest spread that the delay limit allows.
pub fn Settings.widest_spread(self) -> Spread {
  claim (2 * result - 1) * @samples_per_packet <= @delay_limit
  claim result == 16 or (4 * result - 1) * @samples_per_packet > @delay_limit

  var spread: Spread = max_spread
  while spread > 1 and @delay_of(spread) > @delay_limit { spread /= 2 }
  spread
}

const bit_reversed: [Lane; max_spread] = [0, 8, 4, 12, 2, 10, 6, 14, 1, 9, 5, 13, 3, 11, 7, 15]

// The lane that's sent on a group's nth turn. Packets tend to be lost in bursts, so those that
// follow each other carry lanes that are far apart.
pub fn lane_on_turn(spread: Spread, turn: Int) -> Lane {
  require 0 <= turn < spread
  claim result < spread

  // Every lane is sent on one turn, and on no other.
  claim every lane in 0..spread { (lane == result) == (turn_of(spread, lane) == turn) }

  bit_reversed[turn] * spread / max_spread
}

// The turn on which a lane is sent, which is the lane's number with its bits reversed.
pub spec fn turn_of(spread: Int, lane: Int) -> Int {
  opaque

  claim if 0 <= lane < spread { 0 <= result < spread }

  (lane % 2 * 8 + lane / 2 % 2 * 4 + lane / 4 % 2 * 2 + lane / 8 % 2) * spread / 16
}
