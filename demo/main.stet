// Sends a minute of a synthetic vowel over a network that loses packets in bursts, and compares
// what the listener hears under several delay limits. Then it runs a live call, in which the two
// ends have clocks of their own, and the sound card may ask unevenly.

import math { tau }
import random
import spreader { Audio, Listener, Receiver, Sender, Settings }

import ./card

const samples_per_ms = 16
const frame = 10 * samples_per_ms
const frames = 6000

// A wavering pitch near 140 Hz, with its overtones.
fn vowel(position: Int) -> i16 {
  seconds = F64(position) / F64(1000 * samples_per_ms)
  phase = tau * 140.0 * seconds + 4.0 * (tau * 3.0 * seconds).sin()
  var level = 0.0
  for overtone in 1..=8 {
    level += 8000.0 * (F64(overtone) * phase).sin() / F64(overtone)
  }

  i16(level.to_int_clamped(-32_768, 32_767))
}

// Once in a while it goes down, and loses the next one to three packets.
type Network { rng: random.Rng, outage: Int = 0 }

fn Network.carry(edit self, packet: [u8], edit receiver: Receiver) {
  if @outage == 0 and @rng.below(25) == 0 { @outage = 1 + @rng.below(3) }
  if @outage > 0 { @outage -= 1 } else { receiver.receive(packet) }
}

// Returns what the listener hears of a voice that lasts a whole number of frames.
fn call(settings: Settings, voice: [i16]) -> Audio {
  var sender = Sender(settings), receiver = Receiver(settings)
  var network = Network { rng: random.new(7) }
  var heard = Audio { samples: [], estimated: [] }

  for tick in 1..=voice.size / frame {
    sender.push(voice[(tick - 1) * frame..tick * frame])
    while sender.due_packet(frame) is some(packet) { network.carry(packet, edit receiver) }

    // The receiver starts once the delay limit and one play have passed, and then keeps up.
    if tick * frame >= settings.delay_limit + frame { append(edit heard, receiver.play(frame)) }
    if tick % 25 == 0 { sender.hear(receiver.report()) }
  }

  sender.flush()
  while sender.next_packet() is some(packet) { network.carry(packet, edit receiver) }
  append(edit heard, receiver.play(sender.position() - receiver.position))
  heard
}

fn append(edit audio: Audio, more: Audio) {
  audio.samples.extend(more.samples)
  audio.estimated.extend(more.estimated)
}

// The signal-to-noise ratio in decibels. More is better.
fn clarity(voice: [i16], heard: [i16]) -> F64 {
  var signal = 0.0, noise = 0.0
  for i, sample in voice {
    signal += F64(sample).powi(2)
    noise += (F64(sample) - F64(heard[i])).powi(2)
  }

  10.0 * (signal / noise).log10()
}

// How many holes last a frame or more, which is long enough to hear as a gap.
fn dropouts(estimated: [Bool]) -> Int {
  var count = 0, run = 0
  for is_estimate in estimated {
    run = if is_estimate { run + 1 } else { 0 }
    if run == frame { count += 1 }
  }

  count
}

// How many samples the listener got in a live call, and how many of the sound card's buffers were
// cut or padded after the first second.
data Tally { heard: Int = 0, estimated: Int = 0, cut: Int = 0, padded: Int = 0 }

// A sound card wants a buffer each frame, or two together, or one up to 3 ms late.
type Card = even | paired | late

// How long after the call began a card asks for one of its buffers.
fn Card.ask_time(self, number: Int, edit rng: random.Rng) -> Int {
  match self {
    :even => number * frame
    :paired => number.round_up(2) * frame
    :late => number * frame + rng.below(3 * samples_per_ms + 1)
  }
}

// A packet on its way, and when it will arrive by the listener's clock.
data Flight { arrival: Int, packet: List<u8> }

// The listener's clock started at another time, and gains `drift` parts per million. The network
// loses nothing, but holds each packet up by as much as a frame.
fn live_call(voice: [i16], drift: Int, sound_card: Card) -> Tally {
  settings = Settings(frame, 70 * samples_per_ms)
  var sender = Sender(settings)
  var listener = Listener(settings, margin: 20 * samples_per_ms, max_lead: 160_000, joins: true)
  var rng = random.new(7), in_flight = Deque<Flight>(), tally = Tally {}
  began = 123_456
  var buffer = [i16(0); frame], buffers = 0, card_time = began

  for spoken in frame..=voice.size by frame {
    // The listener's sound card goes by its own clock.
    now = began + spoken + spoken * drift / 1_000_000
    while card_time <= now {
      while in_flight.first() is some(flight) and flight.arrival <= card_time {
        listener.receive(flight.packet, flight.arrival)
        in_flight.pop_front()
      }

      audio = card.fill(edit listener, card_time, edit buffer).audio
      tally.add(audio, is_settled: card_time - began >= 1000 * samples_per_ms)
      buffers += 1
      card_time = began + sound_card.ask_time(buffers, edit rng)
    }

    // The speaker's microphone gives one each frame, by the speaker's.
    sender.push(voice[spoken - frame..spoken])
    while sender.due_packet(frame) is some(packet) {
      in_flight.push_back(Flight { arrival: now + rng.below(frame), packet: sender.stamp(packet) })
    }

    if spoken % (25 * frame) == 0 { sender.hear(listener.report()) }
  }

  tally
}

fn Tally.add(edit self, audio: Audio, is_settled: Bool) {
  if is_settled and audio.samples.size > frame + frame / 8 { @cut += 1 }
  if is_settled and audio.samples.size < frame - frame / 8 { @padded += 1 }
  @heard += audio.samples.size
  @estimated += audio.estimated.count(is_estimate => is_estimate)
}

fn compare_clocks() {
  voice = List.filled_by(10 * frames * frame, vowel)
  Console.print("  card     drift    heard  estimated  cut  padded")
  for sound_card in Card.all {
    for drift in [-500, 0, 500] {
      tally = live_call(voice, drift, sound_card)
      Console.print(
        [
          sound_card.name.pad_start(6),
          "{drift} ppm".pad_start(10),
          "{tally.heard}".pad_start(9),
          "{tally.estimated}".pad_start(11),
          "{tally.cut}".pad_start(5),
          "{tally.padded}".pad_start(8),
        ].join("")
      )
    }
  }
}

fn compare_limits() {
  voice = List.filled_by(frames * frame, vowel)
  Console.print(" limit  widest  estimated  dropouts  clarity")
  for limit_ms in [10, 30, 70, 150] {
    settings = Settings(frame, limit_ms * samples_per_ms)
    heard = call(settings, voice)
    percent = 100.0 * F64(heard.estimated.count(is_estimate => is_estimate)) / F64(voice.size)
    Console.print(
      [
        "{limit_ms} ms".pad_start(6),
        "{settings.widest_spread()}".pad_start(8),
        "{percent.to_fixed(1)}%".pad_start(11),
        "{dropouts(heard.estimated)}".pad_start(10),
        "{clarity(voice, heard.samples).to_fixed(0)} dB".pad_start(9),
      ].join("")
    )
  }
}

fn main() {
  compare_limits()
  Console.print("")
  compare_clocks()
}
