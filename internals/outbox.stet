// Holds the packets that are waiting to leave, and sets their pace.
//
// The pace is a packet for each frame that's pushed, so that a short outage can't catch a whole
// group. Think of the pushes as a debt: a packet is due while any pushed sample isn't paid for, and
// a packet that leaves then pays for a frame. One that leaves sooner pays for nothing, so it
// doesn't hold up the next. What's owed while there's nothing to send is written off, or the next
// group would leave all at once.
//
// In each method, `pushed` is how many samples the sender has been given.

import ./packet { Position, header_of }
import ./spread { SamplesPerPacket }

// That's a position and a part of a group, so there's room to add a frame to it.
pub type Pushed = Int where 0 <= it <= (1 << 62) + 0xffff

// The delay limit is counted from the first sample of a packet's group.
data Waiting { bytes: List<u8>, group_start: Position }

pub type Outbox {
  pub readonly frame: SamplesPerPacket,
  pub readonly paid_for: Int = 0,  // How many of the stream's samples are paid for.
  queue: Deque<Waiting> = Deque(),

  // For proofs: the bytes in the queue.
  pub readonly packets: ProofOnly<List<List<u8>>> = proof_only([]),
}
  claim @queue.size == @packets.size and every i, waiting in @queue.items() {
    waiting.bytes == @packets[i] and waiting.group_start == header_of(@packets[i]).start
  }

  claim every pub method { @frame == old @frame }

pub fn Outbox.new(frame: SamplesPerPacket) -> Outbox {
  claim result.frame == frame and result.paid_for == 0 and result.packets.is_empty()

  Outbox { frame }
}

pub fn Outbox.add(edit self, take bytes: List<u8>, group_start: Position) {
  proved require group_start == header_of(bytes).start
  claim @packets == old @packets + [bytes] and @paid_for == old @paid_for

  @packets = proof_only(@packets + [bytes])
  @queue.push_back(Waiting { bytes, group_start })
}

// Writes off what's owed, if no packet is waiting. Call it before each push.
pub fn Outbox.write_off_if_empty(edit self, pushed: Pushed) {
  claim @packets == old @packets
  claim @paid_for == if @packets.is_empty() { max(old @paid_for, pushed) } else { old @paid_for }

  if @queue.is_empty() { @paid_for = max(@paid_for, pushed) }
}

// Takes the first packet if the pace calls for one, or if its group starts before `hurry_before`.
pub fn Outbox.take_due(edit self, pushed: Pushed, hurry_before: Int) -> List<u8>? {
  spec first = (old @packets).first()

  claim (result is not none)
    == (first is some(bytes) and (pushed > old @paid_for or header_of(bytes).start < hurry_before))
  claim match result {
    some(bytes) => @has_given(old self, bytes, pushed)
    none => @packets == old @packets and @paid_for == max(old @paid_for, pushed)
  }

  @write_off_if_empty(pushed)
  next = try @queue.first()
  if pushed > @paid_for or next.group_start < hurry_before { @take_next(pushed) } else { none }
}

// Takes the first packet, whether or not it's due.
pub fn Outbox.take_next(edit self, pushed: Pushed) -> List<u8>? {
  claim match result {
    some(bytes) => @has_given(old self, bytes, pushed)
    none => @packets.is_empty() and identical(self, old self)
  }

  next = try @queue.pop_front()
  @packets = proof_only(@packets[1..])
  if pushed > @paid_for { @paid_for += @frame }
  take next.bytes
}

// Whether an earlier outbox's first packet has left, and paid for a frame if anything was owed.
pub spec fn Outbox.has_given(self, earlier: Outbox, bytes: List<u8>, pushed: Int) -> Bool {
  earlier.packets.size > 0
    and bytes == earlier.packets[0]
    and @packets == earlier.packets[1..]
    and @paid_for == earlier.paid_for + if pushed > earlier.paid_for { @frame } else { 0 }
}
