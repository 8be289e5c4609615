// Puts packets back in order, and plays the stream with estimates in place of what's missing.
//
// The caller's clock drives the output, and no packet can move it. That's why losses and repeats
// can't change its length.

part lemmas/receiver

import ./estimate { Neighbor, is_estimate_at }
import ./group { Group }
import ./losses {
  Entry, Losses, are_counting, are_turns_of, burst_is_missing, burst_to_report, could_be_missing,
  gap_entries, is_true_account,
}
import ./packet {
  Position, are_carrying, are_compatible, are_covering, header_of, is_packet, sample_in,
}
import ./report { Report, report_in }
import ./spread { SamplesPerPacket, Settings, turn_of }

pub type Receiver {
  max_lead: Int,
  pub readonly start: Position = 0,     // Where it began, which is 0 unless a listener joined.
  pub readonly position: Position = 0,  // The next sample to be played.

  // The losses up to the end of the last group that's played out. Nothing can change those, but a
  // packet may still come for what has been played since.
  losses: Losses,
  settled: Position = 0,

  // The groups that have a packet and aren't played out yet.
  groups: Deque<Group> = Deque(),

  // The last sample that arrived in the groups that are played out.
  previous: Neighbor? = none,

  // For proofs: every packet that was stored, in the order that they came.
  pub readonly stored: ProofOnly<List<List<u8>>> = proof_only([]),
}
  claim every group in @groups.items() { @position < group.shape.end() }
  claim are_in_order(@groups.items())
  claim if @previous is some(it) { it.position < @settled }
  claim @start <= @settled <= @position and @losses.is_noted_by(@settled)

  // No position is ever stored in two groups, whatever bytes arrive.
  claim are_compatible(@stored)

  // What's held is what was stored, less the groups that are played out.
  claim every bytes in @stored { is_packet(bytes) }
  claim every position: Int, sample: i16 {
    if @holds(position, sample) {
      are_carrying(@stored, position, sample)
    } else {
      position < @settled or not are_carrying(@stored, position, sample)
    }
  }

  claim every group in @groups.items() {
    any bytes in @stored { header_of(bytes).has_same_group(group.shape.header(0)) }
  }

  claim every bytes in @stored {
    header_of(bytes).end() <= @settled
      or any group in @groups.items() { header_of(bytes).has_same_group(group.shape.header(0)) }
  }

  claim @settled == @start or any bytes in @stored { header_of(bytes).end() == @settled }
  claim if @previous is some(it) { are_carrying(@stored, it.position, it.value) }

  // The groups that are played out leave behind their last sample, and their losses.
  claim every group in @groups.items() { @settled <= group.shape.start }
  claim every position in 0..@settled {
    every sample: i16 {
      if are_carrying(@stored, position, sample) {
        @previous is some(it)
          and (position < it.position or (position == it.position and sample == it.value))
      }
    }
  }

  claim is_true_account(@losses.entries, @stored, @start, @settled)

  claim every pub method { @has_setup_of(old self) }
  claim every pub method except [receive] { @stored == old @stored }

spec fn are_in_order(groups: [Group]) -> Bool {
  every later in 0..groups.size {
    every earlier in 0..later { groups[earlier].shape.end() <= groups[later].shape.start }
  }
}

// Whether a sample has arrived for this position, and has this value. Groups don't overlap, so a
// position has one value at most.
pub spec fn Receiver.holds(self, position: Int, sample: i16) -> Bool {
  any group in @groups.items() { group.sample_at(position) == sample }
}

pub spec fn Receiver.lead_limit(self) -> Int { @max_lead }

pub spec fn Receiver.has_setup_of(self, other: Receiver) -> Bool {
  @start == other.start and @max_lead == other.max_lead and @frame() == other.frame()
}

// Whether the output is what a receiver held: each arrived sample in its place, and the rest
// marked.
pub spec fn Receiver.is_played_as(self, samples: [i16], estimated: [Bool]) -> Bool {
  estimated.size == samples.size and every i in 0..samples.size {
    every sample: i16 {
      @holds(@position + i, sample) == (not estimated[i] and samples[i] == sample)
    }
  }
}

// Whether the samples that are still to be played are just those that an earlier receiver held.
spec fn Receiver.keeps_the_rest_of(self, earlier: Receiver) -> Bool {
  every position: Int, sample: i16 {
    if position >= @position { @holds(position, sample) == earlier.holds(position, sample) }
  }
}

// Whether no sample is held for the positions from `start` up to `end`.
spec fn Receiver.is_silent(self, start: Int, end: Int) -> Bool {
  every position in start..end {
    every sample: i16 { not @holds(position, sample) }
  }
}

// Whether a neighbor is the last arrived sample before a position. If none is held, that's the last
// one of the groups that are played out.
spec fn Receiver.is_last_before(self, neighbor: Neighbor?, position: Int) -> Bool {
  (neighbor == @previous and @is_silent(0, position))
    or (neighbor is some(it)
      and it.position < position
      and @holds(it.position, it.value)
      and @is_silent(it.position + 1, position))
}

spec fn Receiver.is_first_after(self, neighbor: Neighbor?, position: Int) -> Bool {
  match neighbor {
    some(it) => position < it.position
      and @holds(it.position, it.value)
      and @is_silent(position + 1, it.position)
    none => @is_silent(position + 1, 1 << 62)
  }
}

// Whether a sample is a right estimate from the nearest ones that have arrived.
spec fn Receiver.is_right_estimate(self, sample: Int, position: Int) -> Bool {
  every before: Neighbor?, after: Neighbor? {
    if @is_last_before(before, position) and @is_first_after(after, position) {
      is_estimate_at(sample, position, before, after)
    }
  }
}

pub spec fn Receiver.is_estimated_as(self, samples: [i16], estimated: [Bool]) -> Bool {
  estimated.size == samples.size and every i in 0..samples.size {
    if estimated[i] { @is_right_estimate(samples[i], @position + i) }
  }
}

// Whether each sample that's still to be played has the neighbor before it that it had earlier.
spec fn Receiver.keeps_the_neighbors_of(self, earlier: Receiver) -> Bool {
  every position: Int, before: Neighbor? {
    if position >= @position and earlier.is_last_before(before, position) {
      @is_last_before(before, position)
    }
  }
}

// Whether a sample is a right estimate from the nearest one on each side that any packet carries.
pub spec fn is_estimate_from(packets: [List<u8>], sample: Int, position: Int) -> Bool {
  every before: Neighbor?, after: Neighbor? {
    start = if before is some(it) { it.position + 1 } else { 0 }
    end = if after is some(it) { it.position } else { 1 << 62 }
    if start <= position < end
        and are_carrying_neighbor(packets, before)
        and are_carrying_neighbor(packets, after)
        and every between in start..end { not are_covering(packets, between) } {
      is_estimate_at(sample, position, before, after)
    }
  }
}

spec fn are_carrying_neighbor(packets: [List<u8>], neighbor: Neighbor?) -> Bool {
  if neighbor is some(it) { are_carrying(packets, it.position, it.value) }
}

// What became of a packet. It's late only if every one of its samples has been played already.
pub type Arrival = stored | repeated | late

pub type BadPacket = malformed | conflicting | too_early

pub BadPacket is Shown {
  fn text(self) -> Text {
    match self {
      :malformed => "the bytes aren't a voice packet"
      :conflicting => "the packet's group overlaps a different one"
      :too_early => "the packet's group starts more than max_lead samples ahead"
    }
  }
}

// estimated[i] is true if samples[i] didn't arrive in time.
pub data Audio { samples: List<i16>, estimated: List<Bool> }

// A receiver keeps every packet until it's played. To bound its memory on a network, give it a
// max_lead: how many samples ahead of the playing position a group may start.
pub fn Receiver.new(settings: Settings, max_lead: Int = Int.max_value()) -> Receiver {
  require max_lead >= 0
  claim result.position == 0 and result.stored.is_empty() and result.lead_limit() == max_lead
  claim result.start == 0 and result.frame() == settings.samples_per_packet

  Receiver { max_lead, losses: Losses(settings.samples_per_packet) }
}

// A receiver that begins partway through the stream. Nothing before there is played or counted.
internal fn Receiver.starting_at(settings: Settings, start: Position) -> Receiver {
  claim result.start == start and result.position == start and result.stored.is_empty()
  claim result.lead_limit() == Int.max_value() and result.frame() == settings.samples_per_packet

  Receiver { ..Receiver(settings), start, position: start, settled: start }
}

// Takes a packet, in any order. If a lane arrives twice, the first copy is kept.
pub fn Receiver.receive(edit self, bytes: [u8]) -> ignorable Arrival fails BadPacket {
  claim never panics
  claim @position == old @position
  claim if fails or result != :stored { identical(self, old self) }
  claim if succeeds and result == :stored {
    packet.decode(bytes) is some(stored) and every position: Int, sample: i16 {
      @holds(position, sample)
        == ((old self).holds(position, sample) or stored.sample_at(position) == sample)
    }
  }

  claim if succeeds and result == :stored { @stored == old @stored + [bytes] }
  claim if succeeds {
    is_packet(bytes) and every position: Int {
      if position >= @position and header_of(bytes).covers(position) {
        are_covering(@stored, position)
      }
    }
  }

  claim if succeeds and result == :stored { header_of(bytes).start - @position <= @max_lead }

  // The reason that it gives is a true one.
  claim (fails :malformed) == not is_packet(bytes)
  claim if fails :too_early { header_of(bytes).start - @position > @max_lead }
  claim if fails :conflicting {
    header_of(bytes).start < @start
      or any other in @stored { not header_of(bytes).is_compatible(header_of(other)) }
  }

  claim if is_packet(bytes) {
    has_none_due = every position: Int {
      if position >= @position { not header_of(bytes).covers(position) }
    }

    (succeeds and result == :late) == has_none_due
  }

  // A packet that's on time is turned away only for a reason.
  claim if packet.decode(bytes) is some(offered) and offered.last_position() >= @position {
    if fails {
      offered.shape.start - @position > @max_lead
        or offered.shape.start < @settled
        or any group in @groups.items() {
          group.shape != offered.shape and group.shape.overlaps(offered.shape)
        }
    } else {
      result == :stored
        or any group in @groups.items() { group.shape == offered.shape and group.has(offered.lane) }
    }
  }

  arriving = packet.decode(bytes) else fail :malformed
  shape = arriving.shape
  if arriving.last_position() < @position { return :late }
  if shape.start - @position > @max_lead { fail :too_early }

  // A group that's played out ended at `settled`, or the receiver began there, and this one goes on
  // past there.
  if shape.start < @settled { fail :conflicting }

  at = @count_groups_before(shape.start)
  if at == @groups.size or shape.end() <= @groups[at].shape.start {
    @groups.insert(at, Group(arriving))
    @stored = proof_only(@stored + [bytes])
    return :stored
  }

  edit group = @groups[at]
  if group.shape != shape { fail :conflicting }
  if group.has(arriving.lane) {
    proof lane_was_stored(old self, at, arriving.lane)
    return :repeated
  }

  group.add(arriving)
  proof account_outlasts_store(old self, bytes)
  @stored = proof_only(@stored + [bytes])
  :stored
}

// How many groups end at or before a position.
fn Receiver.count_groups_before(self, position: Position) -> Size {
  claim result <= @groups.size
  claim every i, group in @groups.items() { (i < result) == (group.shape.end() <= position) }

  var low: Size = 0, high: Size = @groups.size
  while low < high {
    // Both halves of the binary search's invariant are given, though the prover can find the first.
    invariant every i in 0..low { @groups.items()[i].shape.end() <= position }
    invariant every i in high..@groups.size { @groups.items()[i].shape.end() > position }
    decreases high - low

    middle = (low + high) / 2
    if @groups[middle].shape.end() <= position { low = middle + 1 } else { high = middle }
  }

  low
}

// Plays the next `count` samples, whether or not they've arrived.
pub fn Receiver.play(edit self, count: Size) -> Audio {
  claim result.samples.size == count and @position == old @position + count
  claim (old self).is_played_as(result.samples, result.estimated) and @keeps_the_rest_of(old self)
  claim (old self).is_estimated_as(result.samples, result.estimated)
  claim never panics except [packet.advance]

  var audio = Audio { samples: List.filled(count, i16(0)), estimated: List.filled(count, false) }
  @play_into(edit audio.samples, edit audio.estimated)
  audio
}

// Like play, but fills the caller's buffers, which have to be the same size.
pub fn Receiver.play_into(edit self, edit samples: [i16], edit estimated: [Bool]) {
  require estimated.size == samples.size
  claim @position == old @position + samples.size
  claim (old self).is_played_as(samples, estimated) and @keeps_the_rest_of(old self)
  claim (old self).is_estimated_as(samples, estimated)
  claim never panics except [packet.advance]
  claim never allocates
  claim terminates

  var done: Size = 0
  while done < samples.size {
    invariant @position == old @position + done and @keeps_the_rest_of(old self)
    invariant (old self).is_played_as(samples[..done], estimated[..done])

    // Dropping a group that's played out doesn't change which neighbors the estimates are owed.
    invariant (old self).is_estimated_as(samples[..done], estimated[..done])
      and @keeps_the_neighbors_of(old self)
    decreases samples.size - done

    spec earlier = self
    spec start = done
    done += if @groups.first() is some(next) and next.shape.start <= @position {
      @play_group(edit samples[done..], edit estimated[done..])
    } else {
      @play_gap(edit samples[done..], edit estimated[done..])
    }

    prove every i in start..done {
      if estimated[i] { (old self).is_right_estimate(samples[i], old @position + i) }
    } by {
      estimate_was_right(old self, earlier, samples[i], old @position + i)
    }
  }
}

// Plays as much of the first group as there's room for, and returns how many samples that was.
fn Receiver.play_group(edit self, edit samples: [i16], edit estimated: [Bool]) -> Size {
  proved require estimated.size == samples.size > 0
  proved require @groups.size > 0 and @groups[0].shape.start <= @position
  claim 0 < result <= samples.size and @position == old @position + result
  claim (old self).is_played_as(samples[..result], estimated[..result])
  claim (old self).is_estimated_as(samples[..result], estimated[..result])
  claim @keeps_the_rest_of(old self) and @keeps_the_neighbors_of(old self)
  claim @stored == old @stored and @has_setup_of(old self)

  after = @first_arrived_in(1)
  edit group = @groups[0]
  count = min(samples.size, group.shape.end() - @position)
  from = @position - group.shape.start
  group.play(from, @previous, after, edit samples[..count], edit estimated[..count])
  prove every i in 0..count {
    if estimated[i] { (old self).is_right_estimate(samples[i], @position + i) }
  } by {
    estimate_in_group(old self, samples[i], @position + i, after)
  }

  prove every position: Int, sample: i16 {
    @holds(position, sample) == (old self).holds(position, sample)
  }

  if @position + count == group.shape.end() { @finish_group() } else { @position += count }
  count
}

// Moves to the end of the first group, counts its losses for good, and drops it.
fn Receiver.finish_group(edit self) {
  require @groups.size > 0
  claim @position == (old @groups)[0].shape.end()
  claim @keeps_the_rest_of(old self) and @keeps_the_neighbors_of(old self)
  claim @stored == old @stored and @has_setup_of(old self)

  proof first_group_is_alone(self)
  proof covering_is_carrying(@stored)
  group = @groups.pop_front() else never
  @position = group.shape.end()
  last = group.last_arrived()
  @previous = last
  @losses.note_gap(@settled, group.shape.start)
  spec noted = @losses.entries
  @losses.note_group(group)
  prove is_true_account(@losses.entries, @stored, @start, @position) by {
    gap_extends_account(old self, group.shape.start)
    group_extends_account(old self, noted, @losses.entries[noted.size..])
  }

  prove (old self).holds(last.position, last.value)
  prove every position in @settled..@position {
    if are_covering(@stored, position) {
      group.sample_at(position) is not none and position <= last.position
    }
  }

  @settled = @position
  proof neighbors_outlast_group(old self, self)
}

fn Receiver.first_arrived_in(self, index: Size) -> Neighbor? {
  if index < @groups.size { @groups[index].first_arrived() } else { none }
}

// Plays up to the next group that has a packet, and returns how many samples that was.
fn Receiver.play_gap(edit self, edit samples: [i16], edit estimated: [Bool]) -> Size {
  proved require estimated.size == samples.size > 0
  proved require @groups.size == 0 or @position < @groups[0].shape.start
  claim 0 < result <= samples.size and @position == old @position + result
  claim (old self).is_played_as(samples[..result], estimated[..result])
  claim (old self).is_estimated_as(samples[..result], estimated[..result])
  claim @keeps_the_rest_of(old self) and @keeps_the_neighbors_of(old self)
  claim @stored == old @stored and @has_setup_of(old self)

  var count = samples.size
  if @groups.first() is some(next) { count = min(count, next.shape.start - @position) }

  estimate.fill_hole(@previous, @first_arrived_in(0), @position, edit samples[..count])
  estimated[..count].fill(true)
  prove every i in 0..count { @is_right_estimate(samples[i], @position + i) } by {
    estimate_in_gap(self, samples[i], @position + i)
  }

  @position = packet.advance(@position, count)
  count
}

pub spec fn Receiver.frame(self) -> SamplesPerPacket { @losses.samples_per_packet }

// How far a report counts: all that was played, but for a stored group that's still playing.
spec fn Receiver.counted_to(self) -> Int {
  if @groups.size > 0 { min(@position, @groups.items()[0].shape.start) } else { @position }
}

// What a report is worked out from.
spec fn Receiver.account(self) -> [Entry] { @losses.entries + gap_entries(@settled, @counted_to()) }

// Whether some bytes report the position, and the longest recent burst in a true account.
pub spec fn Receiver.is_reported_as(self, bytes: [u8]) -> Bool {
  report_in(bytes) is some(it)
    and it.position == @position
    and it.longest_burst == burst_to_report(@account(), @position, @frame())
    and is_true_account(@account(), @stored, @start, @counted_to())
}

// Bytes for the sender's `hear`, which describe the recent losses. Send one a few times a second.
pub fn Receiver.report(self) -> List<u8> {
  claim never panics
  claim @is_reported_as(result)

  // Whatever the rule, the samples that were played and never arrived would fill that many packets.
  claim if report_in(result) is some(it) {
    could_be_missing(it.longest_burst, @stored, @position, @frame())
  }

  spec burst = burst_to_report(@account(), @position, @frame())
  prove is_true_account(@account(), @stored, @start, @counted_to())
      and could_be_missing(burst, @stored, @position, @frame()) by {
    gap_extends_account(self, @counted_to())
    burst_is_missing(@account(), @stored, @start, @counted_to(), @position, @frame())
  }

  // The gap since the last group counts only in this report, as it may be part of the next group.
  var losses = @losses, gap_end = @position
  if @groups.first() is some(next) { gap_end = min(gap_end, next.shape.start) }
  losses.note_gap(@settled, gap_end)

  Report { position: @position, longest_burst: losses.longest_burst(@position) }.encode()
}
