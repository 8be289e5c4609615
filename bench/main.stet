// Times an hour of 48 kHz voice in 10 ms frames, at each spread, with and without losses.

import random
import spreader { Receiver, Sender, Settings }

const frame = 480
const frames_per_batch = 160
const batches = 2250

fn nanoseconds_per_sample(time: Duration) -> Text {
  samples = batches * frames_per_batch * frame
  (time.float_seconds() * 1e9 / F64(samples)).to_fixed(2).pad_start(9)
}

fn time_call(spread: Int, loss_percent: Int) {
  settings = Settings(frame, (2 * spread - 1) * frame)
  var rng = random.new(1), sender = Sender(settings), receiver = Receiver(settings)
  voice = List.filled_by(frame, _ => i16(rng.below(20_000) - 10_000))
  var samples = [i16(0); frame], estimated = [false; frame], packets = List<List<u8>>()
  var sending = 0s, receiving = 0s, checksum = 0

  for _ in 0..batches {
    send_start = Clock.monotonic()
    packets.clear()
    for _ in 0..frames_per_batch {
      sender.push(voice)
      while sender.next_packet() is some(packet) { packets.push(packet) }
    }

    sending += Clock.monotonic() - send_start
    packets.retain(_ => rng.below(100) >= loss_percent)

    receive_start = Clock.monotonic()
    for packet in packets { receiver.receive(packet) }
    for _ in 0..frames_per_batch {
      receiver.play_into(edit samples, edit estimated)
      checksum += samples[7]
    }

    receiving += Clock.monotonic() - receive_start
  }

  label = "{spread}".pad_start(6) + "{loss_percent}%".pad_start(6)
  times = nanoseconds_per_sample(sending) + nanoseconds_per_sample(receiving)
  Console.print("{label}{times}  {checksum}")
}

fn main() {
  Console.print("spread  loss     send  receive  checksum (times are ns per sample)")
  for spread in [1, 2, 4, 8, 16] {
    for loss_percent in [0, 20] { time_call(spread, loss_percent) }
  }
}
