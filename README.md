# spreader
A package that scatters neighboring voice samples across several packets, so a lost packet leaves small holes that can be filled from either side.

A `Sender` deals 16-bit mono samples like cards across a group of 1, 2, 4, 8 or 16 packets. That number is the *spread*. A `Receiver` weaves them back together, estimates what's missing, and reports its losses, which set the spread of later groups.

    spoken    a b c d e f g h i j k l
    packets   [a e i]  [c g k]  [b f j]  [d h l]    and the second is lost
    played    a b ~ d e f ~ h i j ~ l               where ~ is an estimate

## Using it
Add this folder to your program with `stet add DIR family/spreader`.

```stet
import family/spreader { Receiver, Sender, Settings }

fn main() {
  // Everything is counted in samples. At 16 kHz, these are 10 ms packets and a 70 ms limit.
  settings = Settings(samples_per_packet: 160, delay_limit: 1120)
  var sender = Sender(settings)
  var receiver = Receiver(settings, max_lead: 160_000)  // It keeps up to 10 s of early packets.

  sender.push(List.filled_by(640, i => i16(10 * i)))
  sender.flush()  // The stream has ended.

  _ = sender.next_packet()  // The network loses this one.
  while sender.next_packet() is some(packet) {
    _ = receiver.receive(packet) catch e { Log.line("ignored a packet: {e}") }
  }

  audio = receiver.play(sender.position())
  Console.print("{audio.samples[3..6]} {audio.estimated[3..6]}")  // [30, 40, 50] [false, true, false]

  sender.hear(receiver.report())
  Console.print("the next spread is {sender.spread}")  // 2
}
```

| Call | What it does |
|-|-|
| `sender.push(samples)` | Adds any number of samples. |
| `sender.next_packet()` | Returns the next packet's bytes, if one is waiting. |
| `sender.flush()` | Turns an unfinished group into packets, at the end of the stream. |
| `sender.hear(bytes)` | Takes a report, and ignores one that's old or repeated. |
| `receiver.receive(bytes)` | Takes a packet, and says if it was `:stored`, `:repeated` or `:late`. It fails on one that's malformed, overlaps another group or is beyond `max_lead`. |
| `receiver.play(count)` | Returns exactly `count` samples, and a mask that's true for each estimate. |
| `receiver.play_into(edit samples, edit estimated)` | Does the same in your buffers. It never allocates, but it frees each group that it finishes. |
| `receiver.report()` | Returns bytes for `hear`. A packet that was held up, but still stored, isn't counted as lost. |
| `is_report(bytes)` | Tells a report from a packet, if they share a socket. |

**In a live call,** a *frame* is one packet's worth of time. Each frame, push the microphone's samples (silence too) and send one packet. Start playing once `delay_limit` and the network's worst usual delay have passed since the first sample was spoken, and then play a frame each frame. Send a report back a few times a second. demo/main.stet does all this.

**The delay limit** sets the widest spread. A spread of N needs 2N - 1 frames: N to gather its group, and N - 1 more to send it. So spreads of 2, 4, 8 and 16 need limits of 3, 7, 15 and 31 frames.

**Your transport** has to keep out damaged and forged packets, and those of other calls, since packets have no checksum or signature. The package doesn't correct drift between the two ends' clocks. The formats are at the tops of internals/packet.stet and internals/report.stet.

## The demo, and speed
Build the demo with `stet build demo/main.stet -o tmp/demo`, and run `tmp/demo`. It sends a minute of a synthetic vowel over a network that loses bursts of one to three packets. A dropout is a hole of a frame or more, and clarity is the signal-to-noise ratio.

     limit  widest  estimated  dropouts  clarity
     10 ms       1       7.1%       216    12 dB
     30 ms       2       7.1%       104    15 dB
     70 ms       4       7.1%         2    30 dB
    150 ms       8       7.1%         2    31 dB

bench/main.stet is built the same way, and times an hour of 48 kHz voice at each spread. On one core with AVX2, sending takes 0.2 to 0.3 ns a sample, and receiving 0.2 to 0.5 ns, with up to a fifth of the packets lost.

## What's proved
- Once a packet is stored, each of its samples that's still due is played unchanged and in its position, whatever else arrives. The mask marks exactly the other samples.
- A well-formed packet that's in time is stored, unless it's a repeat, overlaps a different group or is beyond `max_lead`. A packet that isn't stored changes nothing.
- Playing gives exactly as many samples as were asked for, and no packet moves the playing position.
- No packet leaves with a spread whose 2N - 1 frames exceed the delay limit, and a group that has begun keeps its spread, whatever the reports say.
- The vector shuffles put every sample in the right place, in both directions.
- The blend that makes each estimate is never louder than the louder of its two inputs.
- No packet or report can cause a panic, short of running out of memory.

## What's only tested
- Writing the sender's samples into packets, and reading a packet's header. Whole calls with losses, repeats and reordering are compared with a slow model, in tests/model.tests.
- That each estimate uses the right neighbors and weights. It's within 1 of the model's.
- That sending a packet each frame really gets every sample out within the delay limit.
- Counting losses: that a report never counts a stored packet, or a loss twice. The reports of calls with stalls, losses, repeats and reordering are compared with a slow model, in tests/model.tests.
- That reports widen and narrow the spread.

It's checked at run time that `play_into`'s buffers are the same size, that counts and `max_lead` aren't negative, and that a stream is no longer than 2^62 samples. Each of those is a panic.
