// Rules about whole calls, proved of the real sender and receiver. Users can't import this file.

import ./internals/listener { Answer, Listener }
import ./internals/losses { could_be_missing }
import ./internals/packet { are_compatible, are_covering, header_of }
import ./internals/receiver { Audio, Receiver, is_estimate_from, played_from_stored }
import ./internals/report { report_in }
import ./internals/sender { Sender, is_cut_from, sent_is_spoken, short_backlog_can_wait }
import ./internals/spread { Settings }
import ./internals/timed { is_timed, plain_in, stamp_in }

// Both ends of a call, and every packet that has left the sender. The methods may be called in any
// order, so the network may lose, repeat, reorder or hold up any packet, and forge any report.
pub type Call { sender: Sender, receiver: Receiver, network: List<List<u8>> }
  claim @network == @sender.sent() and @receiver.lead_limit() == Int.max_value()
  claim @receiver.start == 0
  claim every bytes in @receiver.stored { @network.has(bytes) }

pub fn Call.new(settings: Settings) -> Call {
  Call { sender: Sender(settings), receiver: Receiver(settings), network: [] }
}

pub fn Call.speak(edit self, samples: [i16]) {
  claim @sender.spoken == old @sender.spoken + samples

  @sender.push(samples)
}

pub fn Call.hear(edit self, bytes: [u8]) {
  _ = @sender.hear(bytes) catch _ { return }
}

pub fn Call.set_floor(edit self, floor: Int) {
  @sender.set_floor(floor) catch _ { return }
}

pub fn Call.send(edit self) {
  // Two packets that have left are of one group, with one spread, or else don't overlap.
  claim are_compatible(@network)

  if @sender.next_packet() is some(bytes) { @network.push(bytes) }
  proof sent_is_spoken(@sender)
}

pub fn Call.send_due(edit self, next_push: Size) {
  if @sender.due_packet(next_push) is some(bytes) { @network.push(bytes) }
}

pub fn Call.finish(edit self) {
  // After a flush, every sample that was spoken leaves in a packet.
  claim every position in 0..@sender.spoken.size { are_covering(@network, position) }

  @sender.flush()
  while @sender.next_packet() is some(bytes) { @network.push(bytes) }
}

pub fn Call.deliver(edit self, number: Size) {
  require number < @network.size

  // A sender's packet is never refused, and each of its samples that's still due has then arrived.
  claim never fails
  claim every position: Int {
    is_due = position >= @receiver.position and header_of(@network[number]).covers(position)
    if is_due or are_covering(old @receiver.stored, position) {
      are_covering(@receiver.stored, position)
    }
  }

  proof sent_is_spoken(@sender)
  @receiver.receive(@network[number])
}

pub fn Call.play(edit self, count: Size) -> Audio {
  // A sample that has arrived is the one that was spoken at its position. Any other is marked, and
  // is estimated from the nearest that have arrived.
  claim result.samples.size == count and result.estimated.size == count
  claim every i, sample in result.samples {
    position = old @receiver.position + i
    if are_covering(@receiver.stored, position) {
      not result.estimated[i] and @sender.spoken.get(position) == sample
    } else {
      result.estimated[i] and is_estimate_from(@receiver.stored, sample, position)
    }
  }

  audio = @receiver.play(count)
  proof played_from_stored(old @receiver, audio.samples, audio.estimated)
  audio
}

pub fn Call.report(self) -> List<u8> {
  // A report never gives a longer burst than the missing samples could fill.
  claim report_in(result) is some(it)
    and could_be_missing(it.longest_burst, @receiver.stored, @receiver.position, @receiver.frame())

  @receiver.report()
}

// A call whose ends share a clock, on a network that loses and delays nothing. The speaker sends
// all that's due after each push.
pub type PerfectCall { sender: Sender, receiver: Receiver, next_push: Size = 0 }
  claim @receiver.lead_limit() == Int.max_value() and @receiver.start == 0
  claim @sender.has_sent_all_older_than(@sender.delay_limit() - @next_push + 1)
  claim every bytes in @receiver.stored { @sender.sent().has(bytes) }
  claim every position: Int {
    if position >= @receiver.position and are_covering(@sender.sent(), position) {
      are_covering(@receiver.stored, position)
    }
  }

pub fn PerfectCall.new(settings: Settings) -> PerfectCall {
  PerfectCall { sender: Sender(settings), receiver: Receiver(settings) }
}

pub fn PerfectCall.go_on(edit self, event: Event, next_push: Size) {
  claim never fails

  match event {
    :speak(samples) => @sender.push(samples)
    :hear(bytes) => _ = @sender.hear(bytes) catch _ { false }
    :set_floor(floor) => @sender.set_floor(floor) catch _ {}
    :pause => @sender.flush()
  }

  @next_push = next_push
  while @sender.due_packet(next_push) is some(bytes) {
    invariant every stored in @receiver.stored { @sender.sent().has(stored) }
    invariant every position: Int {
      if position >= @receiver.position and are_covering(@sender.sent(), position) {
        are_covering(@receiver.stored, position)
      }
    }

    proof sent_is_spoken(@sender)
    @receiver.receive(bytes)
  }
}

pub fn PerfectCall.play(edit self, count: Size) -> Audio {
  spec limit = (old @sender).delay_limit()

  // The clock can't be past the end of the next push, or the speaker would have made it.
  spec latest_time = old @sender.spoken.size + old @next_push

  // A receiver that's behind the clock by the limit and this play's length misses nothing.
  claim if @next_push <= limit and old @receiver.position + limit + count <= latest_time {
    result.samples.size == count and every i, sample in result.samples {
      not result.estimated[i] and @sender.spoken.get(old @receiver.position + i) == sample
    }
  }

  proof sent_is_spoken(@sender)
  audio = @receiver.play(count)
  proof played_from_stored(old @receiver, audio.samples, audio.estimated)
  audio
}

// A call to a listener. Its packets may also arrive at any times, and it may be asked at any.
pub type TimedCall { sender: Sender, listener: Listener, network: List<List<u8>> }
  claim every bytes in @network {
    @sender.sent().has(plain_in(bytes)) and (is_timed(bytes) or stamp_in(bytes) > 1 << 61)
  }

  claim every bytes in @listener.counted { @sender.sent().has(plain_in(bytes)) }
  claim every plain in @listener.stored() { @sender.sent().has(plain) }

pub fn TimedCall.new(settings: Settings, margin: Int, max_lead: Int, joins: Bool) -> TimedCall {
  require margin >= 0, max_lead >= 0

  listener = Listener(settings, margin, max_lead, joins)
  TimedCall { sender: Sender(settings), listener, network: [] }
}

pub fn TimedCall.speak(edit self, samples: [i16]) { @sender.push(samples) }

pub fn TimedCall.flush(edit self) { @sender.flush() }

pub fn TimedCall.hear(edit self, bytes: [u8]) {
  _ = @sender.hear(bytes) catch _ { return }
}

pub fn TimedCall.set_floor(edit self, floor: Int) {
  @sender.set_floor(floor) catch _ { return }
}

// With a `next_push`, it sends a packet only if one is due.
pub fn TimedCall.send(edit self, next_push: Size?) {
  taken = if next_push is some(count) { @sender.due_packet(count) } else { @sender.next_packet() }
  if taken is some(plain) { @network.push(@sender.stamp(plain)) }
}

pub fn TimedCall.deliver(edit self, number: Size, time: Int) {
  require number < @network.size

  // Only the lead limit refuses a sender's packet, in the first 2^61 samples of a call.
  claim if stamp_in(@network[number]) <= 1 << 61 { succeeds or fails :too_early }

  proof sent_is_spoken(@sender)
  @listener.receive(@network[number], time)
}

pub fn TimedCall.ask(edit self, time: Int, most: Size) -> Answer {
  spec from = (old @listener).position()
  spec given = result.audio.samples.size

  // An answer goes on from where the last one ended, and nothing is due that wasn't spoken.
  claim @listener.position() == from + given and result.audio.estimated.size == given
  claim given + result.more_due == 0 or from + given + result.more_due <= @sender.spoken.size
  claim every i, sample in result.audio.samples {
    if are_covering(@listener.stored(), from + i) {
      not result.audio.estimated[i] and @sender.spoken.get(from + i) == sample
    } else {
      result.audio.estimated[i] and is_estimate_from(@listener.stored(), sample, from + i)
    }
  }

  proof sent_is_spoken(@sender)
  @listener.ask(time, most)
}

pub fn TimedCall.play(edit self, count: Size) -> Audio { @listener.play(count) }

// One push of a live call, as README.md describes it, whatever the sender has been through.
pub fn send_and_speak(edit sender: Sender, next_push: Size, samples: [i16]) {
  // This is measured before any more packets leave, so the push's own time counts.
  claim if samples.size <= next_push <= sender.delay_limit() {
    sender.has_sent_all_older_than(sender.delay_limit() + 1)
  }

  while sender.due_packet(next_push) is not none {}
  sender.push(samples)
}

// The packets that leave after one push of a live call, which may follow a flush. All that was due
// before it has been taken.
pub fn packets_after_push(
  edit sender: Sender,
  this_push: Size,
  flushes: Bool,
  samples: [i16],
  next_push: Size,
) -> List<List<u8>> {
  // A packet leaves for each frame that's pushed, as long as there's one to send.
  claim sender.waiting() == 0 or sender.frames(result.size + 1) > samples.size

  // Any beyond one for each frame or part of a frame couldn't have waited for the next push.
  claim every i, bytes in result {
    sender.frames(i) < samples.size or not sender.could_keep(bytes, next_push)
  }

  while sender.due_packet(this_push) is not none {}
  if flushes { sender.flush() }
  sender.push(samples)

  var packets = List<List<u8>>()
  while sender.due_packet(next_push) is some(bytes) {
    invariant sender.unpaid() + sender.frames(packets.size + 1) > samples.size
    invariant sender.unpaid() <= 0 or sender.unpaid() + sender.frames(packets.size) <= samples.size
    invariant every i, earlier in packets {
      sender.frames(i) < samples.size or not sender.could_keep(earlier, next_push)
    }

    packets.push(bytes)
  }

  packets
}

// What can happen at the sender in a live call.
pub type Event = speak(List<i16>) | hear(List<u8>) | set_floor(Int) | pause

// A caller that paces itself with `next_packet`: it takes one each time that the samples it has
// pushed complete a frame, and at a pause it flushes and takes them all. It returns the sender.
//
// Whatever the reports and floors, each sample leaves straight after the push in which it reaches
// the limit, if not before. So it can be late by the rest of that push.
pub fn send_by_frames(settings: Settings, events: [Event]) -> Sender {
  claim result.has_sent_all_older_than(settings.delay_limit)

  frame = settings.samples_per_packet
  var sender = Sender(settings), part_frame = 0
  spec var queued = 0
  for event in events {
    invariant sender.has_settings(settings) and 0 <= part_frame < frame
    invariant sender.backlog() == queued * frame + part_frame and queued < settings.widest_spread()

    match event {
      :speak(samples) => {
        sender.push(samples)
        part_frame += samples.size
        while part_frame >= frame {
          invariant sender.backlog() == queued * frame + part_frame
          invariant queued < settings.widest_spread()

          taken = sender.next_packet()
          part_frame -= frame
          spec queued += if taken is none { 1 } else { 0 }
        }
      }
      :hear(bytes) => _ = sender.hear(bytes) catch _ { continue }
      :set_floor(floor) => sender.set_floor(floor) catch _ { continue }
      :pause => {
        sender.flush()
        while sender.next_packet() is not none {}

        part_frame = 0
        spec queued = 0
      }
    }
  }

  proof short_backlog_can_wait(sender, 1)
  sender
}
