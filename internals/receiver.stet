// Puts packets back in order, and plays the stream with estimates in place of what's missing.
//
// The caller's clock drives the output, and no packet can move it. That's why losses and repeats
// can't change its length.
//
// This file has the receiver's state, and stores packets. Its parts do the rest.

part receiver/playing, receiver/reporting, specs/receiver, lemmas/receiver

import ./estimate { Neighbor, is_estimate_at }
import ./group { Group }
import ./losses {
  Entry, Losses, are_counting, are_turns_of, burst_is_missing, burst_to_report, could_be_missing,
  gap_entries, is_true_account,
}
import ./packet {
  Header, Position, are_carrying, are_compatible, are_covering, header_of, is_packet, sample_in,
}
import ./report { Report, report_in }
import ./spread { SamplesPerPacket, Settings, turn_of }

pub type Receiver {
  max_lead: Int,
  pub readonly start: Position = 0,     // Where it began, which is 0 unless a listener joined.
  pub readonly position: Position = 0,  // The next sample to be played.

  // The losses up to the end of the last group that's played out. Nothing can change those, but a
  // packet may still come for what has been played since.
  losses: Losses,
  settled: Position = 0,

  // The groups that have a packet and aren't played out yet.
  groups: Deque<Group> = Deque(),

  // The last sample that arrived in the groups that are played out.
  previous: Neighbor? = none,

  // For proofs: every packet that was stored, in the order that they came.
  pub readonly stored: ProofOnly<List<List<u8>>> = proof_only([]),
}
  claim @max_lead >= 0
  claim every group in @groups.items() { @position < group.shape.end() }
  claim are_in_order(@groups.items())
  claim if @previous is some(it) { it.position < @settled }
  claim @start <= @settled <= @position and @losses.is_noted_by(@settled)

  // No position is ever stored in two groups, whatever bytes arrive.
  claim are_compatible(@stored)

  // What's held is what was stored, less the groups that are played out.
  claim every bytes in @stored { is_packet(bytes) }
  claim every position: Int, sample: i16 {
    if @holds(position, sample) {
      are_carrying(@stored, position, sample)
    } else {
      position < @settled or not are_carrying(@stored, position, sample)
    }
  }

  claim every group in @groups.items() {
    any bytes in @stored { header_of(bytes).has_same_group(group.shape.header(0)) }
  }

  claim every bytes in @stored {
    header_of(bytes).end() <= @settled
      or any group in @groups.items() { header_of(bytes).has_same_group(group.shape.header(0)) }
  }

  claim @settled == @start or any bytes in @stored { header_of(bytes).end() == @settled }
  claim if @previous is some(it) { are_carrying(@stored, it.position, it.value) }

  // The groups that are played out leave behind their last sample, and their losses.
  claim every group in @groups.items() { @settled <= group.shape.start }
  claim every position in 0..@settled {
    every sample: i16 {
      if are_carrying(@stored, position, sample) {
        @previous is some(it)
          and (position < it.position or (position == it.position and sample == it.value))
      }
    }
  }

  claim is_true_account(@losses.entries, @stored, @start, @settled)

  claim every pub method { @has_setup_of(old self) }
  claim every pub method except [receive, receive_at] { @stored == old @stored }

// A receiver keeps every packet until it's played. To bound its memory on a network, give it a
// max_lead: how many samples ahead of the playing position a group may start.
pub fn Receiver.new(settings: Settings, max_lead: Int = Int.max_value()) -> Receiver {
  require max_lead >= 0
  claim result.position == 0 and result.stored.is_empty() and result.lead_limit() == max_lead
  claim result.start == 0 and result.frame() == settings.samples_per_packet

  Receiver { max_lead, losses: Losses(settings.samples_per_packet) }
}

// A new receiver like this one, which begins partway through the stream. Nothing before there is
// played or counted.
internal fn Receiver.restarted_at(self, start: Position) -> Receiver {
  claim result.start == start and result.position == start and result.stored.is_empty()
  claim result.lead_limit() == @max_lead and result.frame() == @frame()

  losses = Losses(@losses.samples_per_packet)
  Receiver { max_lead: @max_lead, start, position: start, losses, settled: start }
}

// What became of a packet. It's late only if every one of its samples has been played already.
pub type Arrival = stored | repeated | late

pub type BadPacket = malformed | conflicting | too_early

pub BadPacket is Shown {
  fn text(self) -> Text {
    match self {
      :malformed => "the bytes aren't a voice packet"
      :conflicting => "the packet's group overlaps a different one"
      :too_early => "the packet's group starts more than max_lead samples ahead"
    }
  }
}

// Takes a packet, in any order. If a lane arrives twice, the first copy is kept.
pub fn Receiver.receive(edit self, bytes: [u8]) -> ignorable Arrival fails BadPacket {
  claim never panics
  claim if succeeds { @has_taken(old self, bytes, result) } else { identical(self, old self) }

  // The reason that it gives for a refusal is a true one.
  claim (fails :malformed) == not is_packet(bytes)
  claim (fails :too_early) == (old self).is_beyond_lead(bytes, none)
  claim if fails :conflicting { @conflicts_with(bytes) }

  @receive_at(bytes, clock_point: none)
}

// Does the same for a listener. Playing stops in an outage, but the clock's point goes on, so the
// lead limit counts from there if that's further on than the playing position.
internal fn Receiver.receive_at(edit self, bytes: [u8], clock_point: i128?) -> Arrival
    fails BadPacket {
  claim never panics
  claim @has_setup_of(old self)
  claim if succeeds { @has_taken(old self, bytes, result) } else { identical(self, old self) }
  claim (fails :malformed) == not is_packet(bytes)
  claim (fails :too_early) == (old self).is_beyond_lead(bytes, clock_point)
  claim if fails :conflicting { @conflicts_with(bytes) }

  arriving = packet.decode(bytes) else fail :malformed
  shape = arriving.shape
  if arriving.last_position() < @position { return :late }
  lead_origin = max(@position, clock_point else @position)
  if shape.start - lead_origin > @max_lead { fail :too_early }

  // A group that's played out ended at `settled`, or the receiver began there, and this one goes on
  // past there.
  if shape.start < @settled { fail :conflicting }

  at = @count_groups_before(shape.start)
  if at == @groups.size or shape.end() <= @groups[at].shape.start {
    @groups.insert(at, Group(arriving))
    @stored = proof_only(@stored + [bytes])
    return :stored
  }

  edit group = @groups[at]
  if group.shape != shape { fail :conflicting }
  if group.has(arriving.lane) {
    proof lane_was_stored(old self, at, arriving.lane)
    return :repeated
  }

  group.add(arriving)
  proof account_outlasts_store(old self, bytes)
  @stored = proof_only(@stored + [bytes])
  :stored
}

// How many groups end at or before a position.
fn Receiver.count_groups_before(self, position: Position) -> Size {
  claim result <= @groups.size
  claim every i, group in @groups.items() { (i < result) == (group.shape.end() <= position) }

  var low: Size = 0, high: Size = @groups.size
  while low < high {
    // Both halves of the binary search's invariant are given, though the prover can find the first.
    invariant every i in 0..low { @groups.items()[i].shape.end() <= position }
    invariant every i in high..@groups.size { @groups.items()[i].shape.end() > position }
    decreases high - low

    middle = (low + high) / 2
    if @groups[middle].shape.end() <= position { low = middle + 1 } else { high = middle }
  }

  low
}
