# spreader
This package carries a voice call over a weak connection. It scatters neighboring samples across several packets, so a lost packet leaves small holes that can be filled from either side, and doesn't take a piece out of a word.

    spoken    a b c d e f g h i j k l
    packets   [a e i]  [c g k]  [b f j]  [d h l]    and the second is lost
    played    a b ~ d e f ~ h i j ~ l               where ~ is an estimate

It turns 16-bit mono samples into bytes and back. You supply the microphone, the network, the clock and the sound card.

## How it works
Every time and length is counted in samples, and a sample's *position* is its number in the stream, from 0. A *frame* is one packet's worth of samples.

You *push* samples into a `Sender`, which gathers them into a *group*, and deals the group like cards across 1, 2, 4, 8 or 16 packets. That number is the *spread*. A wider spread leaves smaller holes, but takes longer to gather and send. The *delay limit* is the longest that a sample may wait at the sender, so it caps the spread. A *flush* ends a group early.

A `Receiver` weaves the packets back together, and plays as many samples as you ask for. It estimates those that are missing, and marks them in a *mask*. It also makes *reports* of the longest recent *burst*, which is a run of lost packets. The sender hears those, and chooses the spread of later groups.

A `Listener` is a receiver that also works out when to play, so the two ends' clocks needn't agree or run at quite the same rate. It takes *timed* packets, which carry a *stamp*: how many samples had been pushed when the packet left. You *ask* it for whatever is due. You choose three things when you make one:
- Its *margin* is how much longer than the quickest packets the others may take. Set it to the jitter that you want to ride out.
- Its *lead limit*, `max_lead`, is how far ahead a packet may be and still be kept. That bounds its memory.
- If it *joins*, it starts at the group of the first packet that it gets. Otherwise it starts at position 0.

## A live call
This program runs both ends of a three-second call, over a pretend network. To try it, make a project with `stet new call tool empty`, and in that folder run `stet add DIR family/spreader`, where DIR is this package's folder. Then put this in src/main.stet, and run `stet run`.

```stet
import family/spreader { Listener, Sender, Settings }

const second = 16_000    // Everything is counted in samples, and this call runs at 16 kHz.
const buffer_size = 160  // The microphone and the sound card each work in buffers of 10 ms.

fn main() {
  // Both ends need the same settings. These are 10 ms packets and a delay limit of 150 ms.
  settings = Settings(samples_per_packet: 160, delay_limit: 2400)
  var sender = Sender(settings)
  var listener = Listener(settings, margin: 320, max_lead: 10 * second, joins: true)

  // This stands in for a network. It takes 50 ms, and loses two packets in a row each second.
  var network = Deque<(Int, List<u8>)>(), sent = 0
  var sound_card = [i16(0); buffer_size], heard = 0, estimated = 0

  // In a real call, `now` is the listening end's own monotonic clock.
  for now in buffer_size..=3 * second by buffer_size {
    // The speaker pushes each buffer from the microphone, even silence, and sends all that's due.
    microphone = List.filled_by(buffer_size, i => i16(100 * (i % 80)))
    sender.push(microphone)
    while sender.due_packet(next_push: buffer_size) is some(packet) {
      sent += 1
      if sent % 100 is not 50 | 51 { network.push_back((now + 800, sender.stamp(packet))) }
    }

    // The other end gives each packet to the listener as it arrives.
    while network.first() is some((arrival, bytes)) and arrival <= now {
      _ = listener.receive(bytes, arrival) catch e { Log.line("ignored a packet: {e}") }
      network.pop_front()
    }

    // When the sound card wants a buffer, it asks how much is due, and takes about a buffer of it.
    due = listener.ask(now, most: 0).more_due
    audio = listener.ask(now, most: count_to_take(due, buffer_size)).audio
    fit(audio.samples, edit sound_card)
    heard += audio.samples.size
    estimated += audio.estimated.count(is_estimate => is_estimate)

    // A few times a second, it sends a report back to the speaker.
    if now % (second / 4) == 0 {
      _ = sender.hear(listener.report()) catch e { Log.line("ignored a report: {e}") }
    }

    if now % second == 0 {
      spread = sender.spread
      Console.print("{now / second} s: {heard} heard, {estimated} estimated, spread {spread}")
    }
  }
}

const unevenness = 320  // How far behind an even pace the sound card may ask.

// Leaves a reserve in the listener, and steers it by taking up to an eighth more or less than a
// buffer. It skips a large backlog, or the call would never catch up.
fn count_to_take(due: Int, size: Size) -> Size {
  spare = due - size
  if spare > 4 * unevenness { return size + min(spare - unevenness, 16_000) }
  reserve = spare.clamp(unevenness, 2 * unevenness)
  (due - reserve).clamp(size - size / 8, size + size / 8)
}

// Stretches or squeezes samples that nearly fit the buffer. It pads fewer with silence, and keeps
// the newest of more.
fn fit(samples: [i16], edit buffer: [i16]) {
  slack = buffer.size / 8
  newest = samples.last_items(buffer.size + slack)
  if newest.size >= buffer.size - slack {
    for i in 0..buffer.size { buffer[i] = newest[i * newest.size / buffer.size] }
  } else {
    buffer.fill(0)
    buffer[..newest.size].copy_from(newest)
  }
}
```

It prints:

```text
1 s: 12160 heard, 320 estimated, spread 4
2 s: 28160 heard, 640 estimated, spread 4
3 s: 44160 heard, 960 estimated, spread 4
```

The listener is 240 ms behind the speaker: 50 for the network, 150 for the delay limit, 20 for the margin and 20 for the sound card's reserve. Each second, two packets' worth of samples are estimated. The spread began at 8, the widest that the limit allows, and the reports have settled it at twice the burst.

Copy `count_to_take` and `fit` into your own program, since fitting what's due to the sound card is your job. More or less than a buffer comes due between asks, as the clocks drift and the card asks unevenly. Nothing does before the call or during an outage, and then the whole outage comes due at once. A real resampler would sound better than `fit`.

## The rest of the package
| Call | What it does |
|-|-|
| `Settings(samples_per_packet, delay_limit)` | Makes the settings that both ends share. It fails if they're out of range. |
| `Sender(settings)` | Makes a sender. `sender.position()` is how many samples it has been given. |
| `sender.push(samples)` | Adds any number of samples. |
| `sender.due_packet(next_push)` | Returns the next packet's bytes, if it's time to send it. `next_push` is the most samples that you'll push before you ask again. |
| `sender.next_packet()` | Returns the next packet's bytes, if one is waiting, whether or not it's due. |
| `sender.stamp(packet)` | Returns the packet as a timed one, for a listener. Call it as the packet leaves. |
| `sender.flush()` | Turns an unfinished group into packets. If the stream has ended, then send every packet that's waiting. |
| `sender.hear(bytes)` | Takes a report, and ignores one that's old or repeated. |
| `sender.set_floor(floor)` | Sets the narrowest spread that you want, which `sender.floor` reads back. It fails unless that's 1, 2, 4, 8 or 16. |
| `Receiver(settings, max_lead)` | Makes a receiver. `max_lead` is optional, and counts from the playing position. |
| `receiver.receive(bytes)` | Takes a packet, and says if it was `:stored`, `:repeated` or `:late`. It fails on one that's malformed, overlaps another group or is beyond `max_lead`. |
| `receiver.play(count)` | Returns exactly `count` samples, and a mask that's true for each estimate. |
| `receiver.play_into(edit samples, edit estimated)` | Does the same in your buffers. It never allocates, but it frees each group that it finishes. |
| `receiver.report()` | Returns bytes for `hear`. A packet that was held up, but still stored, isn't counted as lost. |
| `Listener(settings, margin, max_lead, joins)` | Makes a listener. The last two are optional. |
| `listener.receive(bytes, time)` | Takes a timed packet and its arrival time, and answers as a receiver does. |
| `listener.ask(time, most)` | Returns the oldest samples that are due, up to `most`, as `audio`, and how many more are, as `more_due`. |
| `listener.position()` | Returns the position of the next sample to be played. |
| `listener.play`, `play_into`, `report` | Do as a receiver's do. Playing *by hand* like this finishes a call whose last groups were lost. |
| `is_report(bytes)` | Tells a report from a packet of either kind, if they share a socket. |

A packet is *stored* if it's new and still has a sample to be played. It's *late* if all its samples have been played, and *repeated* if it's a copy of a stored one and isn't yet late. It's *refused* if `receive` fails.

### When packets leave
`due_packet` gives a packet for each frame that you push, whatever the spread and `next_push`, so that a short outage can't catch a whole group. It hurries a packet only if keeping it through the next push would make its group's first sample wait longer than the delay limit. If a group can't wait for the next push, it ends the group early.

### How a listener keeps time
A packet's *lag* is its arrival time less its stamp, so it includes both the network's delay and the difference between the clocks.

A packet *counts* if the listener keeps time by it. Every stored packet counts. So does a late one, unless it's stamped earlier than one that has counted, so that old copies can't hold the listener back. Any other packet changes nothing.

The *lag in use* follows the least lag of the last 100 packets that counted. When that falls, the listener catches up by playing 1% faster. When it rises, the listener waits.

The *clock's point* is the position that should be playing by now. It's the time less the lag in use, the delay limit and the margin. The samples before it are *due*, up to the furthest end of a counted packet's group.

A listener counts its lead limit from the playing position, or from the clock's point if that's further on. So a call comes back after an outage.

### A floor under the spread
After a few calm seconds the spread narrows to 2, so the next burst can take a piece out of a word. If you know that the connection has turned weak, as when a phone leaves Wi-Fi, give the sender a *floor*:

    sender.set_floor(8)  // Spread over at least 8 packets, whatever the reports say.
    sender.set_floor(1)  // Go by the reports alone again, as a new sender does.

The spread is the floor or what the reports ask for, whichever is wider. Until a report has been used, that's the widest allowed. Set the floor at any time, as often as you like. Raising or lowering it doesn't wait for a report, or change which reports are used, and the other end needn't be told. Any number but 1, 2, 4, 8 or 16 fails with `BadFloor`, and changes nothing.

Two rules outrank the floor:
- **The delay limit.** A floor that's wider than the limit allows is accepted, and reads back as you set it, but gives only the widest spread allowed. With 10 ms packets, a spread of 8 needs a limit of 150 ms.
- **A group keeps its spread.** If one has begun, the new floor applies from the next, and `sender.spread` shows it then. To have it apply from the very next sample, call `flush` too.

### If both ends share a clock
Plain packets and a `Receiver` will do, with no stamps. Start playing once the delay limit, the network's worst usual delay and the length of your longest `play` have all passed since the first sample was spoken, and then play as fast as the clock runs. The last of those is there because `play` needs all its samples at once. `call` in demo/main.stet does this.

## Limits
The times here are for 10 ms packets at 16 kHz.

### At the sender
- **A packet holds 1 to 4,095 samples,** and the delay limit has to be at least one packet.
- **The delay limit sets the widest spread.** A spread of N needs 2N - 1 frames: N to gather its group, and N - 1 more to send it. So spreads of 2, 4, 8 and 16 need limits of 3, 7, 15 and 31 frames. A push that's longer than the limit has already broken it.
- **The delay limit ends when a packet leaves.** It covers neither the network nor the listener's margin.
- **Pacing `next_packet` yourself can be late.** Taking one packet a frame can be late by up to a push. After a flush, it falls behind for good unless you send all that's waiting, and by up to a frame unless you count frames from the flush.
- **A sender should hear only one listener's reports.** Each report that it takes replaces the last, so a listener on a good connection would narrow the spread for one on a bad connection. Give each listener its own sender.
- **A pause in pushes acts as a rise in lag, and costs speech.** Stamps stand still while the listener's clock goes on, so push silence too. At a spread of 8, a pause of a second has 0.91 seconds of what follows estimated.

### When the lag changes
- **A rise in lag costs speech.** The listener follows it only after 100 packets, and until then it estimates whatever comes too late.
- **A wider spread makes a rise in lag cost more,** and so a floor does too. With a limit of 150 ms, a rise of 200 ms has 0.5 seconds estimated at a spread of 2, and 0.91 seconds at a spread of 8.
- **Catching up is slow.** When a long hold-up ends, each second of it takes 100 seconds to catch up. Each ask rounds its 1% up to a whole sample, so it can be sooner: 80 seconds if you ask every 160 samples.
- **A late copy with the newest stamp counts.** So 100 of them in an outage look like a rise in lag, and put the listener behind by as long as they were held up.

### The lead limit
- **`max_lead` has to be longer than samples wait to be played,** or good packets are refused. For a listener, that wait is the delay limit and the margin.
- **A listener that doesn't join never starts if more than the call's first `max_lead` is lost.** It has no clock's point until a packet counts, so every packet is `:too_early`.
- **A listener that's more than `max_lead` behind refuses every new packet.** That happens if the only packet that it has had, or each of the last 100, was held up for longer than `max_lead`, or if a slow clock loses that much in one outage. If packets go on being `:too_early`, make a new listener that joins.
- **Only `max_lead` bounds the packets that are held.** With none, a receiver or a listener keeps a packet however early it is. At 160,000, a flood of forged one-sample groups in random order took about 100 MB, and 0.14 ms a packet.

### The listener's clock
Times have to come from a clock that never jumps, such as a monotonic one, and never from the time of day. It may count from anywhere. A listener can't know which time was wrong, so a jump either way has a cost. The cure is to make a new listener that joins, and go on with the clock as it now is.
- **A jump back** silences the listener for as long as the jump. It's then that far behind, and catches up as slowly as ever. If the jump is about `max_lead` or more, then from `max_lead` after it every new packet is `:too_early`, for minutes or for good.
- **A jump ahead** makes samples come due before they can arrive. Up to about 100 packets' worth of speech is estimated, until the listener follows the new lag.
- **One time that's too far ahead** is a jump ahead and then a jump back. One that's an hour ahead silences the listener for good.

### The sound card
These are limits of the example's `count_to_take` and `fit`. For another card or sample rate, change `unevenness`, and the times change in proportion.
- **The card may ask up to 20 ms behind an even pace,** for buffers of 16 samples or more. Two 10 ms buffers that it wants together count as 10 ms, since the first is that late.
- **The reserve adds 20 to 40 ms of delay,** or up to 80 ms for a moment while it's being steered back. It builds up in about the first 160 ms of sound, which are stretched by an eighth.

### The network
- **Your transport has to keep out damaged and forged packets,** and those of other calls, since packets have no checksum or signature. A forged stamp can move a listener's clock's point, and so its lead limit, and make any amount due. `most` still bounds each answer. The formats are at the tops of internals/packet.stet, internals/timed.stet and internals/report.stet.

### Panics
- **Some mistakes of your own are panics.** It's checked at run time that `play_into`'s buffers are the same size, that counts, `margin` and `max_lead` aren't negative, and that a stream is no longer than 2^62 samples.

## The demo, and speed
Build the demo with `stet build demo/main.stet -o tmp/demo`, and run `tmp/demo`. It sends a minute of a synthetic vowel over a network that loses bursts of one to three packets. A dropout is a hole of a frame or more, and clarity is the signal-to-noise ratio.

     limit  widest  estimated  dropouts  clarity
     10 ms       1       7.1%       216    12 dB
     30 ms       2       7.1%       104    15 dB
     70 ms       4       7.1%         2    30 dB
    150 ms       8       7.1%         2    31 dB

It then runs a ten-minute live call, with the listener's clock slow or fast, up to 10 ms of jitter, a 20 ms margin and no loss. The sound card asks evenly, or for two buffers together, or up to 3 ms late. The demo counts the samples that were heard and estimated, and the buffers that were cut or padded after the first second.

      card     drift    heard  estimated  cut  padded
      even  -500 ppm  9597918          0    0       0
      even     0 ppm  9598226          0    0       0
      even   500 ppm  9598242          0    0       0
    paired  -500 ppm  9598078          0    0       0
    paired     0 ppm  9598227          0    0       0
    paired   500 ppm  9598242          0    0       0
      late  -500 ppm  9597804          0    0       0
      late     0 ppm  9598067          0    0       0
      late   500 ppm  9598087          0    0       0

bench/main.stet is built the same way, and times an hour of 48 kHz voice at each spread. On one core with AVX2, sending takes 0.2 to 0.3 ns a sample, and receiving 0.2 to 0.5 ns, with up to a fifth of the packets lost.

## What's proved
`stet prove` checks these rules for every input. The names after each rule are the functions and types whose claims state it. Those of `Call`, `PerfectCall` and `TimedCall` are in proved/calls.stet, the three that read as sentences are in proved/sending.stet, and the rest are in internals/.

The rules that compare what's played with what was pushed assume that both ends have the same settings, and that no packet is forged or damaged. The network may still lose, repeat, reorder and hold up packets, and forge reports.

**Samples**

A sample is *in time* if its packet is received before that sample is played, even if the packet's earlier samples were missed.
- Every sample that arrives in time is played as it was pushed, in its position, unless `max_lead` refuses its packet. The mask marks exactly the other samples. (`Call.deliver`, `Call.play`)
- Each pushed sample leaves in just one packet, once its group is full or flushed. A receiver with no `max_lead` never refuses such a packet. (`Sender.next_packet`, `Call.finish`, `Call.deliver`)
- Whatever bytes arrive, a well-formed packet that's in time is stored, unless it's a repeat, overlaps a different group or is beyond `max_lead`. Its samples that are still due are then played unchanged. No two groups that overlap are ever stored, and a packet that isn't stored changes nothing. The reason given for a refusal is true. (`Receiver`, `Receiver.receive`, `Receiver.play`)
- Playing gives exactly as many samples as were asked for, and no packet moves a receiver's playing position. (`Receiver.play`, `Receiver.receive`)

**Estimates**
- Each estimate that's played is within 1 of the straight line between the nearest samples that have arrived, or of the fade in a long hole. It's never louder than the louder of those two. (`Call.play`, `TimedCall.ask`)

**Delay and spread**

A wait is counted in samples pushed. So it leaves out the network, and any time in which you push nothing. Before you stop pushing, flush and send every packet that's waiting.
- If all that's due is taken after each push, no sample waits longer than `delay_limit`, counting its time in the microphone's buffer. That holds for any limit, flushes, reports and floors, as long as no push is longer than the `next_push` given before it, and `next_push` is within the limit. (`no_sample_waits_past_the_limit`)
- If all that's due is taken straight after each push, a packet leaves for each whole frame in the push, as long as one is waiting. After a push of a frame or less, any packet beyond the first leaves only if keeping it through the next push would make its group's first sample wait longer than the limit. So does any beyond one for each frame or part of a frame, after a longer push. (`a_packet_leaves_for_each_frame`)
- If you pace `next_packet` yourself, a sample leaves by the end of the push in which it reaches the limit. For that, call it once for each frame that you push. After a flush, take every waiting packet, and start counting frames again from there. (`pacing_by_hand_keeps_the_limit`)
- However packets are taken, none has a spread whose 2N - 1 frames exceed the limit. (`Sender`, `Sender.next_packet`)
- Two packets that leave are of the same group, with the same spread, or their groups don't overlap. A group's packets have the spread that was set when its first sample was pushed, and leave in bit-reversed order. (`Call.send`, `Sender`)
- A sender takes every report that's newer than the last and about samples that were pushed, and no other. The report asks for the narrowest spread that's at least twice its burst, and at least 2, as far as the limit allows. (`Sender.hear`)
- Groups that haven't begun get what the last report taken asked for, or the floor if that's wider, as far as the limit allows. Before any report, they get the widest allowed. No report narrows the spread to less than the floor. (`Sender`, `Sender.new`, `Sender.hear`)
- The floor starts at 1, and changes only when you set it to 1, 2, 4, 8 or 16. Any other number is refused, and changes nothing. Setting it changes nothing else but the spread of groups that haven't begun. (`Sender`, `Sender.new`, `Sender.set_floor`)
- On a network that loses and delays nothing, a receiver that shares the speaker's clock and starts as described above plays every sample as it was pushed. That holds for any settings, pushes, flushes, reports, floors and sizes of `play`, if it has no `max_lead`, and the speaker pushes on time, keeps `next_push` within the limit, and takes all that's due after each push or flush. (`PerfectCall.play`)

**Reports**
- A report counts each played sample once: as arrived if its packet was stored, and otherwise as lost. It counts nothing before the point where a listener joined. A stored group is left out until it has finished playing. (`Receiver.report`, `Listener.report`)
- The report gives the longest recent run of those losses in sending order, in packets, up to 255. A stretch for which nothing came counts as the fewest packets that could carry it. (`Receiver.report`, `Listener.report`)

**Keeping time**
- Whatever the times, each answer goes on from where playing had got to. It has each stored sample as it was pushed, and a marked estimate for each of the others. Nothing comes due that wasn't spoken. (`TimedCall.ask`)
- A packet is in time for all its samples from the listener's starting point on, if it left within the delay limit, and its lag is at most the margin above the least lag of the whole call so far. That assumes that the times you give never go back, and that you haven't played by hand. A listener's clock that runs fast uses the margin up (20 ms in 200 seconds, at 100 parts per million), and from then on this is only tested. (`Listener.receive`)
- The lag in use, the clock's point, what's due and the lead limit follow the rules above and in NOTES.md exactly. A repeat or a refused packet changes nothing, and the reason given for a refusal is true. (`Timekeeper`, `Listener.ask`, `Listener.receive`)
- A late packet changes nothing if it's stamped earlier than one that has counted. Every other late or stored packet counts. (`Listener.receive`)
- A listener that joins starts at the group of its first well-formed packet, unless you've played by hand. No other packet moves the playing position. (`Listener`, `Listener.receive`)
- A stamp is the number of samples pushed. In a call's first 2^61 samples, only the lead limit can refuse a sender's timed packet. (`Sender.stamp`, `TimedCall.deliver`)

**Crashes**
- No packet, report, floor or time can cause a panic, short of running out of memory. (`Receiver.receive`, `Listener.receive`, `Listener.ask`, `Sender.hear`, `Sender.set_floor`)

The proofs rely on Stet's compiler and its standard library. They speak of what was pushed, sent, stored and counted through `ProofOnly` fields, which aren't in the built program.

## What's only tested
`stet test --scripts` checks these on chosen and generated calls, but nothing proves them:
- That the parts of frames in several pushes add up, so that short pushes also give a packet a frame.
- That a listener misses nothing as the clocks drift by 500 parts per million, and that a call comes back after an outage.
- What a clock that jumps costs, and that a new listener cures it.
- What it costs when the lag rises or falls, the pushes pause, the start of a call is lost, the newest packet is copied, or a sender hears two listeners.
- That the example runs as shown, and prints what's shown.
- That the example's code for a sound card, as it stands in demo/card.stet, skips no speech on a perfect network, cuts or pads no buffer after the first second as the clocks drift, adds only the delay that's given, and is back in step within a second of an outage's end.
- That a second copy of a stored packet is answered `:repeated` until it's late, and so doesn't move a listener's lag.
- That a reported burst is no longer than a run of packets that were really lost.
- That losing up to half a group's packets in a row never takes three neighbors, among full groups of one spread.
- That spreading makes losses less audible, that a floor of 8 stops bursts of four packets causing dropouts, and that the spread narrows again over a whole call once the network is calm.

Whole calls are also compared with slow models of the output and the reports, in tests/model.tests, of the spread, in tests/floor.tests, and of keeping time, in tests/timing.tests. The speeds above were measured by hand, and nothing checks them.
