// Rules about when a sender's packets leave. Each function is named for what it proves.

part of proved

// One push of a live call, as README.md describes it, whatever the sender has been through.
pub fn no_sample_waits_past_the_limit(edit sender: Sender, next_push: Size, samples: [i16]) {
  // This is measured before any more packets leave, so the push's own time counts.
  claim if samples.size <= next_push <= sender.delay_limit() {
    sender.has_sent_all_older_than(sender.delay_limit() + 1)
  }

  while sender.due_packet(next_push) is not none {}
  sender.push(samples)
}

// Returns the packets that leave after one push of a live call, which may follow a flush. All that
// was due before it has been taken.
pub fn a_packet_leaves_for_each_frame(
  edit sender: Sender,
  this_push: Size,
  flushes: Bool,
  samples: [i16],
  next_push: Size,
) -> List<List<u8>> {
  // A packet leaves for each frame that's pushed, as long as there's one to send.
  claim sender.waiting() == 0 or sender.frames(result.size + 1) > samples.size

  // Any beyond one for each frame or part of a frame couldn't have waited for the next push.
  claim every i, bytes in result {
    sender.frames(i) < samples.size or not sender.could_keep(bytes, next_push)
  }

  while sender.due_packet(this_push) is not none {}
  if flushes { sender.flush() }
  sender.push(samples)

  var packets = List<List<u8>>()
  while sender.due_packet(next_push) is some(bytes) {
    invariant sender.unpaid() + sender.frames(packets.size + 1) > samples.size
    invariant sender.unpaid() <= 0 or sender.unpaid() + sender.frames(packets.size) <= samples.size
    invariant every i, earlier in packets {
      sender.frames(i) < samples.size or not sender.could_keep(earlier, next_push)
    }

    packets.push(bytes)
  }

  packets
}

// A caller that paces itself with `next_packet`: it takes one each time that the samples it has
// pushed complete a frame, and after a flush it takes them all. It returns the sender.
//
// Whatever the reports and floors, each sample leaves straight after the push in which it reaches
// the limit, if not before. So it can be late by the rest of that push.
pub fn pacing_by_hand_keeps_the_limit(settings: Settings, events: [Event]) -> Sender {
  claim result.has_sent_all_older_than(settings.delay_limit)

  frame = settings.samples_per_packet
  var sender = Sender(settings), part_frame = 0

  // The whole frames in the backlog. One is added only when there's no packet to take.
  spec var queued = 0
  for event in events {
    invariant sender.has_settings(settings) and 0 <= part_frame < frame
    invariant sender.backlog() == queued * frame + part_frame and queued < settings.widest_spread()

    apply(event, edit sender)
    if event is :flush {
      while sender.next_packet() is not none {}

      part_frame = 0
      spec queued = 0
    }

    part_frame += event.samples().size
    while part_frame >= frame {
      invariant sender.backlog() == queued * frame + part_frame
      invariant queued < settings.widest_spread()

      taken = sender.next_packet()
      part_frame -= frame
      spec queued += if taken is none { 1 } else { 0 }
    }
  }

  proof short_backlog_can_wait(sender, 1)
  sender
}
