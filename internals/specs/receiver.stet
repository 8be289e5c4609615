// The terms that the receiver's claims use.

part of receiver

spec fn are_in_order(groups: [Group]) -> Bool {
  every later in 0..groups.size {
    every earlier in 0..later { groups[earlier].shape.end() <= groups[later].shape.start }
  }
}

// Whether a sample has arrived for this position, and has this value. Groups don't overlap, so a
// position has one value at most.
pub spec fn Receiver.holds(self, position: Int, sample: i16) -> Bool {
  any group in @groups.items() { group.sample_at(position) == sample }
}

pub spec fn Receiver.lead_limit(self) -> Int { @max_lead }

pub spec fn Receiver.frame(self) -> SamplesPerPacket { @losses.samples_per_packet }

pub spec fn Receiver.has_setup_of(self, other: Receiver) -> Bool {
  @start == other.start and @max_lead == other.max_lead and @frame() == other.frame()
}

// Whether an earlier receiver took a well-formed packet, and gave the right answer. Unless it's
// late, it's stored, or its lane was held already.
pub spec fn Receiver.has_taken(self, earlier: Receiver, bytes: [u8], arrival: Arrival) -> Bool {
  header = header_of(bytes)
  is_packet(bytes)
    and @position == earlier.position
    and (arrival == :late) == @has_played_all_of(header)
    and every position: Int {
      if position >= @position and header.covers(position) { are_covering(@stored, position) }
    }
    and match arrival {
      :stored => @has_stored(earlier, bytes)
      :repeated => identical(self, earlier) and @holds_lane(header)
      :late => identical(self, earlier)
    }
}

// Whether it holds just what an earlier receiver did, and a packet's samples.
spec fn Receiver.has_stored(self, earlier: Receiver, bytes: [u8]) -> Bool {
  @stored == earlier.stored + [bytes] and every position: Int, sample: i16 {
    @holds(position, sample)
      == (earlier.holds(position, sample) or sample_in(bytes, position) == sample)
  }
}

spec fn Receiver.has_played_all_of(self, header: Header) -> Bool {
  every position: Int {
    if position >= @position { not header.covers(position) }
  }
}

spec fn Receiver.holds_lane(self, header: Header) -> Bool {
  0 <= header.lane < 16 and any group in @groups.items() {
    header.has_same_group(group.shape.header(0)) and group.has(header.lane)
  }
}

// Whether some bytes are a packet whose group starts more than max_lead beyond the playing
// position, and beyond the clock's point if there is one.
pub spec fn Receiver.is_beyond_lead(self, bytes: [u8], clock_point: i128?) -> Bool {
  start = header_of(bytes).start
  is_packet(bytes)
    and start - @position > @max_lead
    and if clock_point is some(point) { start - point > @max_lead }
}

// Whether a packet that isn't late overlaps a different group, or the receiver's starting point.
// That's said both of the packets that were ever stored, and of the groups that are held.
pub spec fn Receiver.conflicts_with(self, bytes: [u8]) -> Bool {
  header = header_of(bytes)
  not @has_played_all_of(header)
    and (header.start < @start
      or any other in @stored { not header.is_compatible(header_of(other)) })
    and (header.start < @settled
      or any group in @groups.items() { not header.is_compatible(group.shape.header(0)) })
}

// Whether the output is what a receiver held: each arrived sample in its place, and the rest
// marked.
pub spec fn Receiver.is_played_as(self, samples: [i16], estimated: [Bool]) -> Bool {
  estimated.size == samples.size and every i in 0..samples.size {
    every sample: i16 {
      @holds(@position + i, sample) == (not estimated[i] and samples[i] == sample)
    }
  }
}

// Whether the samples that are still to be played are just those that an earlier receiver held.
spec fn Receiver.keeps_the_rest_of(self, earlier: Receiver) -> Bool {
  every position: Int, sample: i16 {
    if position >= @position { @holds(position, sample) == earlier.holds(position, sample) }
  }
}

// Whether no sample is held for the positions from `start` up to `end`.
spec fn Receiver.is_silent(self, start: Int, end: Int) -> Bool {
  every position in start..end {
    every sample: i16 { not @holds(position, sample) }
  }
}

// Whether a neighbor is the last arrived sample before a position. If none is held, that's the last
// one of the groups that are played out.
spec fn Receiver.is_last_before(self, neighbor: Neighbor?, position: Int) -> Bool {
  (neighbor == @previous and @is_silent(0, position))
    or (neighbor is some(it)
      and it.position < position
      and @holds(it.position, it.value)
      and @is_silent(it.position + 1, position))
}

spec fn Receiver.is_first_after(self, neighbor: Neighbor?, position: Int) -> Bool {
  match neighbor {
    some(it) => position < it.position
      and @holds(it.position, it.value)
      and @is_silent(position + 1, it.position)
    none => @is_silent(position + 1, 1 << 62)
  }
}

// Whether a sample is a right estimate from the nearest ones that have arrived.
spec fn Receiver.is_right_estimate(self, sample: Int, position: Int) -> Bool {
  every before: Neighbor?, after: Neighbor? {
    if @is_last_before(before, position) and @is_first_after(after, position) {
      is_estimate_at(sample, position, before, after)
    }
  }
}

pub spec fn Receiver.is_estimated_as(self, samples: [i16], estimated: [Bool]) -> Bool {
  estimated.size == samples.size and every i in 0..samples.size {
    if estimated[i] { @is_right_estimate(samples[i], @position + i) }
  }
}

// Whether each sample that's still to be played has the neighbor before it that it had earlier.
spec fn Receiver.keeps_the_neighbors_of(self, earlier: Receiver) -> Bool {
  every position: Int, before: Neighbor? {
    if position >= @position and earlier.is_last_before(before, position) {
      @is_last_before(before, position)
    }
  }
}

// Whether a sample is a right estimate from the nearest one on each side that any packet carries.
pub spec fn is_estimate_from(packets: [List<u8>], sample: Int, position: Int) -> Bool {
  every before: Neighbor?, after: Neighbor? {
    start = if before is some(it) { it.position + 1 } else { 0 }
    end = if after is some(it) { it.position } else { 1 << 62 }
    if start <= position < end
        and are_carrying_neighbor(packets, before)
        and are_carrying_neighbor(packets, after)
        and every between in start..end { not are_covering(packets, between) } {
      is_estimate_at(sample, position, before, after)
    }
  }
}

spec fn are_carrying_neighbor(packets: [List<u8>], neighbor: Neighbor?) -> Bool {
  if neighbor is some(it) { are_carrying(packets, it.position, it.value) }
}

// How far a report counts: all that was played, but for a stored group that's still playing.
spec fn Receiver.counted_to(self) -> Int {
  if @groups.size > 0 { min(@position, @groups.items()[0].shape.start) } else { @position }
}

// What a report is worked out from.
spec fn Receiver.account(self) -> [Entry] { @losses.entries + gap_entries(@settled, @counted_to()) }

// Whether some bytes report the position, and the longest recent burst in a true account.
pub spec fn Receiver.is_reported_as(self, bytes: [u8]) -> Bool {
  report_in(bytes) is some(it)
    and it.position == @position
    and it.longest_burst == burst_to_report(@account(), @position, @frame())
    and is_true_account(@account(), @stored, @start, @counted_to())
}
