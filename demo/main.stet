// Sends a minute of a synthetic vowel over a network that loses packets in bursts, and compares
// what the listener hears under several delay limits.

import math { tau }
import random
import spreader { Audio, Receiver, Sender, Settings }

const samples_per_ms = 16
const frame = 10 * samples_per_ms
const frames = 6000

// A wavering pitch near 140 Hz, with its overtones.
fn vowel(position: Int) -> i16 {
  seconds = F64(position) / F64(1000 * samples_per_ms)
  phase = tau * 140.0 * seconds + 4.0 * (tau * 3.0 * seconds).sin()
  var level = 0.0
  for overtone in 1..=8 {
    level += 8000.0 * (F64(overtone) * phase).sin() / F64(overtone)
  }

  i16(level.to_int_clamped(-32_768, 32_767))
}

// Once in a while it goes down, and loses the next one to three packets.
type Network { rng: random.Rng, outage: Int = 0 }

fn Network.carry(edit self, packet: [u8], edit receiver: Receiver) {
  if @outage == 0 and @rng.below(25) == 0 { @outage = 1 + @rng.below(3) }
  if @outage > 0 { @outage -= 1 } else { receiver.receive(packet) }
}

// Returns what the listener hears of a voice that lasts a whole number of frames.
fn call(settings: Settings, voice: [i16]) -> Audio {
  var sender = Sender(settings), receiver = Receiver(settings)
  var network = Network { rng: random.new(7) }
  var heard = Audio { samples: [], estimated: [] }

  for tick in 1..=voice.size / frame {
    sender.push(voice[(tick - 1) * frame..tick * frame])
    while sender.due_packet(frame) is some(packet) { network.carry(packet, edit receiver) }

    // The listener starts once the delay limit has passed, and then keeps up with the speaker.
    if tick * frame >= settings.delay_limit { append(edit heard, receiver.play(frame)) }
    if tick % 25 == 0 { sender.hear(receiver.report()) }
  }

  sender.flush()
  while sender.next_packet() is some(packet) { network.carry(packet, edit receiver) }
  append(edit heard, receiver.play(sender.position() - receiver.position))
  heard
}

fn append(edit audio: Audio, more: Audio) {
  audio.samples.extend(more.samples)
  audio.estimated.extend(more.estimated)
}

// The signal-to-noise ratio in decibels. More is better.
fn clarity(voice: [i16], heard: [i16]) -> F64 {
  var signal = 0.0, noise = 0.0
  for i, sample in voice {
    signal += F64(sample).powi(2)
    noise += (F64(sample) - F64(heard[i])).powi(2)
  }

  10.0 * (signal / noise).log10()
}

// How many holes last a frame or more, which is long enough to hear as a gap.
fn dropouts(estimated: [Bool]) -> Int {
  var count = 0, run = 0
  for is_estimate in estimated {
    run = if is_estimate { run + 1 } else { 0 }
    if run == frame { count += 1 }
  }

  count
}

fn main() {
  voice = List.filled_by(frames * frame, vowel)
  Console.print(" limit  widest  estimated  dropouts  clarity")
  for limit_ms in [10, 30, 70, 150] {
    settings = Settings(frame, limit_ms * samples_per_ms)
    heard = call(settings, voice)
    percent = 100.0 * F64(heard.estimated.count(is_estimate => is_estimate)) / F64(voice.size)
    Console.print(
      [
        "{limit_ms} ms".pad_start(6),
        "{settings.widest_spread()}".pad_start(8),
        "{percent.to_fixed(1)}%".pad_start(11),
        "{dropouts(heard.estimated)}".pad_start(10),
        "{clarity(voice, heard.samples).to_fixed(0)} dB".pad_start(9),
      ].join("")
    )
  }
}
