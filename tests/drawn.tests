// What the generated tests draw at random.

import random
import spreader { Sender, Settings }

import ./wire { forged_report }

pub type PacketSize = Int where 1 <= it <= 40
pub type Frames = Int where 1 <= it <= 40
pub type Percent = Int where 0 <= it <= 100

// The delay limit is a number of frames, and part of one more.
pub fn drawn_settings(edit rng: random.Rng, packet_size: Int, frames: Frames) -> Settings {
  Settings(packet_size, frames * packet_size + rng.below(packet_size))
}

pub fn noise(edit rng: random.Rng, size: Size) -> List<i16> {
  List.filled_by(size, _ => i16(rng.below(65_536) - 32_768))
}

// The report may ask for any spread, and is about all that has been pushed.
pub fn hear_drawn_report(edit rng: random.Rng, edit sender: Sender) {
  sender.hear(forged_report(burst: rng.below(7), position: sender.position()))
}

pub fn set_drawn_floor(edit rng: random.Rng, edit sender: Sender) {
  sender.set_floor(1 << rng.below(5))
}
