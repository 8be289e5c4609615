// Rules that take several calls to state, proved of the real code. Users can't import this file.
//
// proved/calls.stet has the rules about whole calls, and proved/sending.stet those about the sender
// alone. This file has what they share. Each rule in README.md names the claims that prove it.

part proved/calls, proved/sending

import ./internals/listener { Answer, Listener }
import ./internals/losses { could_be_missing }
import ./internals/packet { are_compatible, are_covering, header_of }
import ./internals/receiver { Audio, Receiver, is_estimate_from, played_from_stored }
import ./internals/report { report_in }
import ./internals/sender { Sender, is_cut_from, sent_is_spoken, short_backlog_can_wait }
import ./internals/spread { Settings }
import ./internals/timed { is_timed, plain_in, stamp_in }

// What a speaker can do, other than take packets. Any report or floor may be a bad one.
pub type Event = speak(List<i16>) | flush | hear(List<u8>) | set_floor(Int)

fn Event.samples(self) -> [i16] {
  if self is :speak(samples) { samples } else { [] }
}

fn apply(event: Event, edit sender: Sender) {
  // What was spoken is just what was pushed, and no event sends a packet.
  claim sender.spoken == old sender.spoken + event.samples()
  claim sender.sent() == (old sender).sent()

  match event {
    :speak(samples) => sender.push(samples)
    :flush => sender.flush()
    :hear(bytes) => _ = sender.hear(bytes) catch _ { false }
    :set_floor(floor) => sender.set_floor(floor) catch _ {}
  }
}

// With a `next_push`, it takes a packet only if one is due.
fn take_packet(edit sender: Sender, next_push: Size?) -> List<u8>? {
  if next_push is some(count) { sender.due_packet(count) } else { sender.next_packet() }
}
