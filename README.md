# spreader
A package that scatters neighboring voice samples across several packets, so a lost packet leaves small holes that can be filled from either side.

A `Sender` deals 16-bit mono samples like cards across a group of 1, 2, 4, 8 or 16 packets. That number is the *spread*, and a *frame* is one packet's worth of time. A `Receiver` weaves them back together, estimates what's missing, and reports its losses, which set the spread of later groups. A `Listener` does the same, and also works out when to play, by its own clock.

    spoken    a b c d e f g h i j k l
    packets   [a e i]  [c g k]  [b f j]  [d h l]    and the second is lost
    played    a b ~ d e f ~ h i j ~ l               where ~ is an estimate

## Using it
Add this folder to your program with `stet add DIR family/spreader`.

```stet
import family/spreader { Receiver, Sender, Settings }

fn main() {
  // Everything is counted in samples. At 16 kHz, these are 10 ms packets and a 70 ms limit.
  settings = Settings(samples_per_packet: 160, delay_limit: 1120)
  var sender = Sender(settings)
  var receiver = Receiver(settings, max_lead: 160_000)  // It keeps up to 10 s of early packets.

  sender.push(List.filled_by(640, i => i16(10 * i)))
  sender.flush()  // The stream has ended.

  _ = sender.next_packet()  // The network loses this one.
  while sender.next_packet() is some(packet) {
    _ = receiver.receive(packet) catch e { Log.line("ignored a packet: {e}") }
  }

  audio = receiver.play(sender.position())
  Console.print("{audio.samples[3..6]} {audio.estimated[3..6]}")  // [30, 40, 50] [false, true, false]

  sender.hear(receiver.report())
  Console.print("the next spread is {sender.spread}")  // 2
}
```

| Call | What it does |
|-|-|
| `sender.push(samples)` | Adds any number of samples. |
| `sender.due_packet(next_push)` | Returns the next packet's bytes, if it's time to send it. `next_push` is the most samples that you'll push before you ask again. |
| `sender.next_packet()` | Returns the next packet's bytes, if one is waiting, whether or not it's due. |
| `sender.flush()` | Turns an unfinished group into packets. If the stream has ended, then send every packet that's waiting. |
| `sender.hear(bytes)` | Takes a report, and ignores one that's old or repeated. |
| `sender.set_floor(floor)` | Sets the narrowest spread that you want, which `sender.floor` reads back. It fails unless that's 1, 2, 4, 8 or 16. |
| `receiver.receive(bytes)` | Takes a packet, and says if it was `:stored`, `:repeated` or `:late`. It fails on one that's malformed, overlaps another group or is beyond `max_lead`. |
| `receiver.play(count)` | Returns exactly `count` samples, and a mask that's true for each estimate. |
| `receiver.play_into(edit samples, edit estimated)` | Does the same in your buffers. It never allocates, but it frees each group that it finishes. |
| `receiver.report()` | Returns bytes for `hear`. A packet that was held up, but still stored, isn't counted as lost. |
| `sender.stamp(packet)` | Returns the packet as a timed one, for a listener. Call it as the packet leaves. |
| `Listener(settings, margin, max_lead, joins)` | Makes a listener. The last two are optional. |
| `listener.receive(bytes, time)` | Takes a timed packet and its arrival time, and answers as a receiver does. |
| `listener.ask(time, most)` | Returns the oldest samples that are due, up to `most`, as `audio`, and how many more are, as `more_due`. |
| `listener.position()` | Returns the position of the next sample to be played. |
| `listener.play`, `play_into`, `report` | Do as a receiver's do. Play by hand to finish a call whose last groups were lost. |
| `is_report(bytes)` | Tells a report from a packet of either kind, if they share a socket. |

### A live call
The two ends have their own clocks, which needn't agree or run at quite the same rate. The speaker pushes the microphone's samples as they come (silence too), and after each push sends all that's due, timed:

    sender.push(buffer)
    while sender.due_packet(largest_buffer_size) is some(packet) { send(sender.stamp(packet)) }

The other end gives each packet to a listener as it arrives, and asks whenever the sound card wants a buffer. `now` is that end's own time in samples, counted from anywhere, by a clock that never jumps.

    var listener = Listener(settings, margin: 320, max_lead: 160_000, joins: true)

    // When a packet arrives:
    _ = listener.receive(bytes, now) catch e { Log.line("ignored a packet: {e}") }

    // When the sound card wants a buffer:
    due = listener.ask(now, 0).more_due
    fit(listener.ask(now, count_to_take(due, buffer.size)).audio.samples, edit buffer)

Send `listener.report()` back a few times a second. `live_call` in demo/main.stet does all this.

A packet's *lag* is its arrival time less its stamp. A sample comes due once the least recent lag, the delay limit and the `margin` have passed, so set the margin to the jitter that you want to ride out. The listener follows a lag that falls by playing 1% faster, and one that has risen for 100 packets by waiting. It ignores a late packet that's stamped earlier than one it has already used, so old copies can't hold it back. Nothing comes due beyond the last group that it knows of. With `joins: true` it starts at the group of its first packet, and otherwise at sample 0. NOTES.md has the exact rules.

**Catching up is slow.** When a long hold-up ends, each second of it takes 100 seconds to catch up. Each ask rounds its 1% up to a whole sample, so it can be sooner: 80 seconds if you ask every 160 samples.

**Times have to come from a clock that never jumps,** such as a monotonic one, and never the time of day. A listener can't know which time was wrong, so a jump either way has a cost:
- **A jump back** silences the listener for as long as the jump. It's then that far behind, and catches up as slowly as ever. If the jump is about `max_lead` or more, then from `max_lead` after it every new packet is `:too_early`, for minutes or for good.
- **A jump ahead** makes samples come due before they can arrive. Up to about 100 packets' worth of speech is estimated, until the listener follows the new lag.
- **One time that's too far ahead** is a jump ahead and then a jump back. One that's an hour ahead silences the listener for good.

The cure is to make a new listener that joins, and go on with the clock as it now is.

**Fitting what's due to the sound card is your job,** so copy `count_to_take` and `fit`, which are below and in demo/card.stet. More or less than a buffer comes due between asks, as the clocks drift and the card asks unevenly. Nothing does before the call or during an outage, and then the whole outage comes due at once.

`count_to_take` leaves a reserve in the listener, and steers it by taking up to an eighth more or less than a buffer. It skips a large backlog, or you'd never catch up. `fit` stretches or squeezes an answer that's nearly right, pads a shorter one with silence, and keeps the end of a longer one. A real resampler would sound better.

```stet
const unevenness = 320  // How far behind an even pace the card may ask.

fn count_to_take(due: Int, size: Size) -> Size {
  spare = due - size
  if spare > 4 * unevenness { return size + min(spare - unevenness, 16_000) }
  reserve = spare.clamp(unevenness, 2 * unevenness)
  (due - reserve).clamp(size - size / 8, size + size / 8)
}

fn fit(samples: [i16], edit buffer: [i16]) {
  slack = buffer.size / 8
  newest = samples.last_items(buffer.size + slack)
  if newest.size >= buffer.size - slack {
    for i in 0..buffer.size { buffer[i] = newest[i * newest.size / buffer.size] }
  } else {
    buffer.fill(0)
    buffer[..newest.size].copy_from(newest)
  }
}
```

**The card may ask up to 20 ms behind an even pace,** which is `unevenness` at 16 kHz, for buffers of 16 samples or more. Two 10 ms buffers that it wants together count as 10 ms, since the first is that late. **The reserve adds 20 to 40 ms of delay,** or up to 80 ms for a moment while it's being steered back. It builds up in about the first 160 ms of sound, which are stretched by an eighth. For another card or sample rate, change `unevenness`, and those times change in proportion.

**If both ends share a clock,** plain packets and a `Receiver` will do. Start playing once `delay_limit`, the network's worst usual delay and the length of your longest `play` have all passed since the first sample was spoken, and then play as fast as the clock runs. The last of those is there because `play` needs all its samples at once.

### A floor under the spread
After a few calm seconds the spread narrows to 2, so the next burst can take a piece out of a word. If you know that the connection has turned weak, as when a phone leaves Wi-Fi, give the sender a *floor*:

    sender.set_floor(8)  // Spread over at least 8 packets, whatever the reports say.
    sender.set_floor(1)  // Go by the reports alone again, as a new sender does.

The spread is the floor or what the reports ask for, whichever is wider. Until a report has been used, that's the widest allowed. Set the floor at any time, as often as you like. Raising or lowering it doesn't wait for a report, or change which reports are used, and the other end needn't be told. Any number but 1, 2, 4, 8 or 16 fails with `BadFloor`, and changes nothing.

Two rules outrank the floor:
- **The delay limit.** A floor that's wider than the limit allows is accepted, and reads back as you set it, but gives only the widest spread allowed. With 10 ms packets, a spread of 8 needs a limit of 150 ms.
- **A group keeps its spread.** If one has begun, the new floor applies from the next, and `sender.spread` shows it then. To have it apply from the very next sample, call `flush` too.

### Limits
**The delay limit** sets the widest spread. A spread of N needs 2N - 1 frames: N to gather its group, and N - 1 more to send it. So spreads of 2, 4, 8 and 16 need limits of 3, 7, 15 and 31 frames.

`due_packet` gives a packet for each frame that you push, whatever the spread and `next_push`. It hurries a packet only if keeping it through the next push would make its group's first sample wait longer than the limit. If a group can't wait for the next push, it ends the group early. A push that's longer than the limit has already broken it. Pacing `next_packet` yourself, one to a frame, can be late by up to a push. After a flush, it falls behind for good unless you send all that's waiting, and by up to a frame unless you count frames from the flush.

**`max_lead`** has to be longer than the listener's wait, or good packets are refused. It also limits what forged packets can cost. At 160,000, a flood of one-sample groups in random order took about 100 MB, and 0.14 ms a packet.

A listener counts `max_lead` from its clock's point, the position that should be playing by now, if that's ahead of what it has played. So a call comes back after an outage. But if the only packet that it has had, or each of the last 100, was held up for longer than `max_lead`, or a slow clock loses that much in one outage, every new packet is `:too_early`. If that goes on, make a new listener that joins.

**Your transport** has to keep out damaged and forged packets, and those of other calls, since packets have no checksum or signature. A forged stamp can move a listener's clock's point, and so its lead limit, and make any amount due. `most` still bounds each answer. The formats are at the tops of internals/packet.stet, internals/timed.stet and internals/report.stet.

## The demo, and speed
Build the demo with `stet build demo/main.stet -o tmp/demo`, and run `tmp/demo`. It sends a minute of a synthetic vowel over a network that loses bursts of one to three packets. A dropout is a hole of a frame or more, and clarity is the signal-to-noise ratio.

     limit  widest  estimated  dropouts  clarity
     10 ms       1       7.1%       216    12 dB
     30 ms       2       7.1%       104    15 dB
     70 ms       4       7.1%         2    30 dB
    150 ms       8       7.1%         2    31 dB

It then runs a ten-minute live call, with the listener's clock slow or fast, up to 10 ms of jitter, a 20 ms margin and no loss. The sound card asks evenly, or for two buffers together, or up to 3 ms late. The demo counts the samples that were heard and estimated, and the buffers that were cut or padded after the first second.

      card     drift    heard  estimated  cut  padded
      even  -500 ppm  9597918          0    0       0
      even     0 ppm  9598226          0    0       0
      even   500 ppm  9598242          0    0       0
    paired  -500 ppm  9598078          0    0       0
    paired     0 ppm  9598227          0    0       0
    paired   500 ppm  9598242          0    0       0
      late  -500 ppm  9597804          0    0       0
      late     0 ppm  9598067          0    0       0
      late   500 ppm  9598087          0    0       0

bench/main.stet is built the same way, and times an hour of 48 kHz voice at each spread. On one core with AVX2, sending takes 0.2 to 0.3 ns a sample, and receiving 0.2 to 0.5 ns, with up to a fifth of the packets lost.

## What's proved
The rules that compare what's played with what was pushed assume that both ends have the same settings, and that no packet is forged or damaged. The network may still lose, repeat, reorder and hold up packets, and forge reports. Those rules are in proved.stet.

**Samples**
- Every sample that arrives in time is played as it was pushed, in its position, unless `max_lead` refuses its packet. The mask marks exactly the other samples.
- Each pushed sample leaves in just one packet, once its group is full or flushed. A receiver with no `max_lead` never refuses such a packet.
- Whatever bytes arrive, a well-formed packet that's in time is stored, unless it's a repeat, overlaps a different group or is beyond `max_lead`. Its samples that are still due are then played unchanged. No two groups that overlap are ever stored, and a packet that isn't stored changes nothing. The reason given for a refusal is true.
- Playing gives exactly as many samples as were asked for, and no packet moves a receiver's playing position.

**Estimates**
- Each estimate that's played is within 1 of the straight line between the nearest samples that have arrived, or of the fade in a long hole. It's never louder than the louder of those two.

**Delay and spread**

A wait is counted in samples pushed. So it leaves out the network, and any time in which you push nothing. Before you stop pushing, flush and send every packet that's waiting.
- If all that's due is taken after each push, no sample waits longer than `delay_limit`, counting its time in the microphone's buffer. That holds for any limit, flushes, reports and floors, as long as no push is longer than the `next_push` given before it, and `next_push` is within the limit.
- If all that's due is taken straight after each push, a packet leaves for each whole frame in the push, as long as one is waiting. After a push of a frame or less, any packet beyond the first leaves only if keeping it through the next push would make its group's first sample wait longer than the limit. So does any beyond one for each frame or part of a frame, after a longer push.
- If you pace `next_packet` yourself, a sample leaves by the end of the push in which it reaches the limit. For that, call it once for each frame that you push. After a flush, take every waiting packet, and start counting frames again from there.
- However packets are taken, none has a spread whose 2N - 1 frames exceed the limit.
- Two packets that leave are of the same group, with the same spread, or their groups don't overlap. A group's packets have the spread that was set when its first sample was pushed, and leave in bit-reversed order.
- A sender takes every report that's newer than the last and about samples that were pushed, and no other. The report asks for the narrowest spread that's at least twice its burst, and at least 2, as far as the limit allows.
- Groups that haven't begun get what the last report taken asked for, or the floor if that's wider, as far as the limit allows. Before any report, they get the widest allowed. No report narrows the spread to less than the floor.
- The floor starts at 1, and changes only when you set it to 1, 2, 4, 8 or 16. Any other number is refused, and changes nothing. Setting it changes nothing else but the spread of groups that haven't begun.
- On a network that loses and delays nothing, a receiver that shares the speaker's clock and starts as described above plays every sample as it was pushed. That holds for any settings, pushes, flushes, reports, floors and sizes of `play`, if it has no `max_lead`, and the speaker pushes on time, keeps `next_push` within the limit, and takes all that's due after each push or flush.

**Reports**
- A report counts each played sample once: as arrived if its packet was stored, and otherwise as lost. It counts nothing before the point where a listener joined. A stored group is left out until it has finished playing.
- The report gives the longest recent run of those losses in sending order, in packets, up to 255. A stretch for which nothing came counts as the fewest packets that could carry it.

**Keeping time**
- Whatever the times, each answer goes on from where playing had got to. It has each stored sample as it was pushed, and a marked estimate for each of the others. Nothing comes due that wasn't spoken.
- A packet is in time for all its samples from the listener's starting point on, if it left within the delay limit, and its lag is at most the margin above the least lag of the whole call so far. That assumes that the times you give never go back, and that you haven't played by hand. A listener's clock that runs fast uses the margin up (20 ms in 200 seconds, at 100 parts per million), and from then on this is only tested.
- The lag in use, the clock's point, what's due and the lead limit follow the rules in NOTES.md exactly. A repeat or a refused packet changes nothing, and the reason given for a refusal is true.
- A late packet changes nothing if it's stamped earlier than one that has counted. Every other late or stored packet counts.
- A listener that joins starts at the group of its first well-formed packet, unless you've played by hand. No other packet moves the playing position.
- A stamp is the number of samples pushed. In a call's first 2^61 samples, only the lead limit can refuse a sender's timed packet.

**Crashes**
- No packet, report, floor or time can cause a panic, short of running out of memory.

The proofs rely on Stet's compiler and its standard library. They speak of what was pushed, sent, stored and counted through `ProofOnly` fields, which aren't in the built program.

## What's only tested
- That the parts of frames in several pushes add up, so that short pushes also give a packet a frame.
- That a listener misses nothing as the clocks drift by 500 parts per million, and that a call comes back after an outage.
- What a clock that jumps costs, and that a new listener cures it.
- That the code above for a sound card skips no speech on a perfect network, cuts or pads no buffer after the first second as the clocks drift, adds only the delay that's given, and is back in step within a second of an outage's end.
- That a second copy of a stored packet is answered `:repeated` until it's late, and so doesn't move a listener's lag.
- That a reported burst is no longer than a run of packets that were really lost.
- That losing up to half a group's packets in a row never takes three neighbors, among full groups of one spread.
- That spreading makes losses less audible, that a floor of 8 stops bursts of four packets causing dropouts, and that the spread narrows again over a whole call once the network is calm.

Whole calls are also compared with slow models of the output and the reports, in tests/model.tests, of the spread, in tests/floor.tests, and of keeping time, in tests/timing.tests. The speeds above were measured by hand, and nothing checks them.

It's checked at run time that `play_into`'s buffers are the same size, that counts, `margin` and `max_lead` aren't negative, and that a stream is no longer than 2^62 samples. Each of those is a panic.
