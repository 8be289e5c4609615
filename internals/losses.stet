// Remembers the longest run of packets that the receiver lost recently.
//
// The stream is cut into periods, and "recently" means this period or the one before it. So a wide
// spread outlasts a short lull, and forgetting needs no list of past losses.

import ./packet { Position }
import ./spread { SamplesPerPacket }

// Five seconds, if a packet is 20 ms.
const frames_per_period = 250

// A report has one byte for a burst, so counting stops here.
const longest_reported = 255

// Bursts are counted in samples, since a gap doesn't say how many packets it had.
pub type Losses {
  samples_per_packet: SamplesPerPacket,
  burst: Size = 0,       // The burst that's still going on, if any.
  period: Position = 0,  // The period of the latest loss.
  longest_in_period: Size = 0,
  longest_in_period_before: Size = 0,
}

pub fn Losses.new(samples_per_packet: SamplesPerPacket) -> Losses { Losses { samples_per_packet } }

pub fn Losses.note_arrival(edit self) { @burst = 0 }

// Notes that the next packets in sending order, which held this many samples, never came.
pub fn Losses.note_loss(edit self, samples: Position, now: Position) {
  period = @period_at(now)
  if period != @period {
    @longest_in_period_before = if period == @period + 1 { @longest_in_period } else { 0 }
    @longest_in_period = 0
    @period = period
  }

  @burst = min(@burst + samples, longest_reported * @samples_per_packet)
  @longest_in_period = max(@longest_in_period, @burst)
}

// The longest recent burst in packets, where 255 means 255 or more.
pub fn Losses.longest_burst(self, now: Position) -> u8 {
  samples = match @period_at(now) - @period {
    0 => max(@longest_in_period, @longest_in_period_before)
    1 => @longest_in_period
    else => 0
  }

  u8(min(samples.ceil_div(@samples_per_packet), longest_reported))
}

fn Losses.period_at(self, now: Position) -> Position {
  now / (frames_per_period * @samples_per_packet)
}
