// Rules about whole calls. Each type holds both ends of one, and its methods are all that can
// happen in it, in any order. So a method's claims hold at any moment of any such call.

part of proved

// A call to a receiver. `network` has every packet that has left the sender, and may lose, repeat,
// reorder or hold up any of them.
pub type Call { sender: Sender, receiver: Receiver, network: List<List<u8>> }
  claim @network == @sender.sent() and @receiver.lead_limit() == Int.max_value()
  claim @receiver.start == 0
  claim every bytes in @receiver.stored { @network.has(bytes) }

pub fn Call.new(settings: Settings) -> Call {
  Call { sender: Sender(settings), receiver: Receiver(settings), network: [] }
}

pub fn Call.go_on(edit self, event: Event) { apply(event, edit @sender) }

pub fn Call.send(edit self, next_push: Size?) {
  // Two packets that have left are of one group, with one spread, or else don't overlap.
  claim are_compatible(@network)

  if take_packet(edit @sender, next_push) is some(bytes) { @network.push(bytes) }
  proof sent_is_spoken(@sender)
}

pub fn Call.finish(edit self) {
  // After a flush, every sample that was spoken leaves in a packet.
  claim every position in 0..@sender.spoken.size { are_covering(@network, position) }

  @sender.flush()
  while @sender.next_packet() is some(bytes) { @network.push(bytes) }
}

pub fn Call.deliver(edit self, number: Size) {
  require number < @network.size

  // A sender's packet is never refused, and each of its samples that's still due has then arrived.
  claim never fails
  claim every position: Int {
    is_due = position >= @receiver.position and header_of(@network[number]).covers(position)
    if is_due or are_covering(old @receiver.stored, position) {
      are_covering(@receiver.stored, position)
    }
  }

  proof sent_is_spoken(@sender)
  @receiver.receive(@network[number])
}

pub fn Call.play(edit self, count: Size) -> Audio {
  // A sample that has arrived is the one that was spoken at its position. Any other is marked, and
  // is estimated from the nearest that have arrived.
  claim result.samples.size == count and result.estimated.size == count
  claim every i, sample in result.samples {
    position = old @receiver.position + i
    if are_covering(@receiver.stored, position) {
      not result.estimated[i] and @sender.spoken.get(position) == sample
    } else {
      result.estimated[i] and is_estimate_from(@receiver.stored, sample, position)
    }
  }

  audio = @receiver.play(count)
  proof played_from_stored(old @receiver, audio.samples, audio.estimated)
  audio
}

pub fn Call.report(self) -> List<u8> {
  // A report never gives a longer burst than the missing samples could fill.
  claim report_in(result) is some(it)
    and could_be_missing(it.longest_burst, @receiver.stored, @receiver.position, @receiver.frame())

  @receiver.report()
}

// A call whose ends share a clock, on a network that loses and delays nothing. The speaker sends
// all that's due after each push.
pub type PerfectCall { sender: Sender, receiver: Receiver, next_push: Size = 0 }
  claim @receiver.lead_limit() == Int.max_value() and @receiver.start == 0
  claim @sender.has_sent_all_older_than(@sender.delay_limit() - @next_push + 1)
  claim every bytes in @receiver.stored { @sender.sent().has(bytes) }
  claim every position: Int {
    if position >= @receiver.position and are_covering(@sender.sent(), position) {
      are_covering(@receiver.stored, position)
    }
  }

pub fn PerfectCall.new(settings: Settings) -> PerfectCall {
  PerfectCall { sender: Sender(settings), receiver: Receiver(settings) }
}

pub fn PerfectCall.go_on(edit self, event: Event, next_push: Size) {
  claim never fails

  apply(event, edit @sender)
  @next_push = next_push
  while @sender.due_packet(next_push) is some(bytes) {
    invariant every stored in @receiver.stored { @sender.sent().has(stored) }

    proof sent_is_spoken(@sender)
    @receiver.receive(bytes)
  }
}

pub fn PerfectCall.play(edit self, count: Size) -> Audio {
  spec limit = (old @sender).delay_limit()

  // The clock can't be past the end of the next push, or the speaker would have made it.
  spec latest_time = old @sender.spoken.size + old @next_push

  // A receiver that's behind the clock by the limit and this play's length misses nothing.
  claim if @next_push <= limit and old @receiver.position + limit + count <= latest_time {
    result.samples.size == count and every i, sample in result.samples {
      not result.estimated[i] and @sender.spoken.get(old @receiver.position + i) == sample
    }
  }

  proof sent_is_spoken(@sender)
  audio = @receiver.play(count)
  proof played_from_stored(old @receiver, audio.samples, audio.estimated)
  audio
}

// A call to a listener. Its packets may also arrive at any times, and it may be asked at any.
pub type TimedCall { sender: Sender, listener: Listener, network: List<List<u8>> }
  claim every bytes in @network {
    @sender.sent().has(plain_in(bytes)) and (is_timed(bytes) or stamp_in(bytes) > 1 << 61)
  }

  claim every bytes in @listener.counted { @sender.sent().has(plain_in(bytes)) }
  claim every plain in @listener.stored() { @sender.sent().has(plain) }

pub fn TimedCall.new(settings: Settings, margin: Int, max_lead: Int, joins: Bool) -> TimedCall {
  require margin >= 0, max_lead >= 0

  listener = Listener(settings, margin, max_lead, joins)
  TimedCall { sender: Sender(settings), listener, network: [] }
}

pub fn TimedCall.go_on(edit self, event: Event) { apply(event, edit @sender) }

pub fn TimedCall.send(edit self, next_push: Size?) {
  if take_packet(edit @sender, next_push) is some(plain) { @network.push(@sender.stamp(plain)) }
}

pub fn TimedCall.deliver(edit self, number: Size, time: Int) {
  require number < @network.size

  // Only the lead limit refuses a sender's packet, in the first 2^61 samples of a call.
  claim if stamp_in(@network[number]) <= 1 << 61 { succeeds or fails :too_early }

  proof sent_is_spoken(@sender)
  @listener.receive(@network[number], time)
}

pub fn TimedCall.ask(edit self, time: Int, most: Size) -> Answer {
  spec from = (old @listener).position()
  spec given = result.audio.samples.size

  // An answer goes on from where the last one ended, and nothing is due that wasn't spoken.
  claim @listener.position() == from + given and result.audio.estimated.size == given
  claim given + result.more_due == 0 or from + given + result.more_due <= @sender.spoken.size
  claim every i, sample in result.audio.samples {
    if are_covering(@listener.stored(), from + i) {
      not result.audio.estimated[i] and @sender.spoken.get(from + i) == sample
    } else {
      result.audio.estimated[i] and is_estimate_from(@listener.stored(), sample, from + i)
    }
  }

  proof sent_is_spoken(@sender)
  @listener.ask(time, most)
}

pub fn TimedCall.play(edit self, count: Size) -> Audio { @listener.play(count) }
