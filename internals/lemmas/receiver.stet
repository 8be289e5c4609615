// Why a receiver's estimates come from the right neighbors, and its reports from real losses.

part of receiver

// Nothing is held between one group's last arrival and the next one's first.
proof fn first_arrival_is_next(receiver: Receiver, index: Size, position: Int) {
  spec groups = receiver.groups.items()
  spec next = receiver.first_arrived_in(index)

  require index <= groups.size, if index < groups.size { position < groups[index].shape.start }
  require every i in 0..index { groups[i].is_silent(position + 1, groups[i].shape.end()) }

  claim every after: Neighbor? {
    if receiver.is_first_after(after, position) { after == next }
  }

  if next is some(it) { prove receiver.holds(it.position, it.value) }
}

proof fn estimate_in_gap(receiver: Receiver, sample: Int, position: Position) {
  require receiver.groups.size == 0 or position < receiver.groups[0].shape.start
  require is_estimate_at(sample, position, receiver.previous, receiver.first_arrived_in(0))
  claim receiver.is_right_estimate(sample, position)

  first_arrival_is_next(receiver, 0, position)
}

// Up to the end of the first group, a receiver holds just what that group does.
proof fn first_group_is_alone(receiver: Receiver) {
  require receiver.groups.size > 0

  spec group = receiver.groups.items()[0]
  claim every position: Int, sample: i16 {
    if position < group.shape.end() {
      receiver.holds(position, sample) == (group.sample_at(position) == sample)
    }
  }

  claim every start: Int, end: Int {
    if end <= group.shape.end() {
      receiver.is_silent(start, end) == group.is_silent(start, end)
    }
  }

  prove every position: Int {
    if group.sample_at(position) is some(sample) { receiver.holds(position, sample) }
  }
}

proof fn estimate_in_group(receiver: Receiver, sample: Int, position: Int, next: Neighbor?) {
  require receiver.groups.size > 0, next == receiver.first_arrived_in(1)

  spec group = receiver.groups.items()[0]

  require group.shape.start <= position < group.shape.end()
  require group.is_right_estimate(sample, position, receiver.previous, next)

  claim receiver.is_right_estimate(sample, position)

  first_group_is_alone(receiver)

  if group.is_silent(position + 1, group.shape.end()) {
    first_arrival_is_next(receiver, 1, position)
  }
}

proof fn neighbors_outlast_group(earlier: Receiver, receiver: Receiver) {
  require earlier.groups.size > 0, identical(receiver.groups.items(), earlier.groups.items()[1..])

  spec group = earlier.groups.items()[0]

  require receiver.position == group.shape.end(),
    receiver.previous is some(last)
      and group.sample_at(last.position) == last.value
      and group.is_silent(last.position + 1, group.shape.end())

  claim receiver.keeps_the_neighbors_of(earlier)

  prove receiver.keeps_the_rest_of(earlier) and receiver.is_silent(0, receiver.position)
  if receiver.previous is some(previous) { prove earlier.holds(previous.position, previous.value) }
}

proof fn estimate_was_right(earlier: Receiver, receiver: Receiver, sample: Int, position: Int) {
  require receiver.keeps_the_rest_of(earlier), receiver.keeps_the_neighbors_of(earlier)
  require position >= receiver.position, receiver.is_right_estimate(sample, position)
  claim earlier.is_right_estimate(sample, position)
}

// A stored packet carries a sample for each position that it covers.
proof fn covering_is_carrying(packets: [List<u8>]) {
  require every bytes in packets { is_packet(bytes) }
  claim every position: Int {
    are_covering(packets, position) == any sample: i16 { are_carrying(packets, position, sample) }
  }

  prove every bytes in packets {
    every position: Int {
      if header_of(bytes).covers(position) {
        sample_in(bytes, position) is some(sample) and are_carrying(packets, position, sample)
      }
    }
  }
}

proof fn lane_was_stored(receiver: Receiver, index: Size, lane: Size) {
  require index < receiver.groups.size

  spec group = receiver.groups.items()[index]

  require lane < group.shape.spread, group.has(lane)

  claim every position: Int {
    if group.shape.header(lane).covers(position) { are_covering(receiver.stored, position) }
  }

  prove every position: Int {
    if group.sample_at(position) is some(sample) {
      receiver.holds(position, sample) and are_carrying(receiver.stored, position, sample)
    }
  }
}

// What `play` claims, in terms of all the packets that were ever stored.
pub proof fn played_from_stored(receiver: Receiver, samples: [i16], estimated: [Bool]) {
  spec stored = receiver.stored

  require receiver.is_played_as(samples, estimated), receiver.is_estimated_as(samples, estimated)

  claim every i, sample in samples {
    position = receiver.position + i
    if estimated[i] {
      not are_covering(stored, position) and is_estimate_from(stored, sample, position)
    } else {
      are_carrying(stored, position, sample)
    }
  }

  covering_is_carrying(stored)
  prove every i, sample in samples {
    if not estimated[i] { receiver.holds(receiver.position + i, sample) }
  }

  prove every i, sample in samples {
    if estimated[i] { is_estimate_from(stored, sample, receiver.position + i) }
  } by {
    neighbors_were_stored(receiver, sample, receiver.position + i)
  }
}

proof fn neighbors_were_stored(receiver: Receiver, sample: Int, position: Int) {
  require position >= receiver.position
  require receiver.is_right_estimate(sample, position)
  claim is_estimate_from(receiver.stored, sample, position)

  covering_is_carrying(receiver.stored)
  prove receiver.is_silent(0, receiver.settled)
  prove every before: Neighbor? {
    start = if before is some(it) { it.position + 1 } else { 0 }
    if start <= position
        and are_carrying_neighbor(receiver.stored, before)
        and every between in start..position { not are_covering(receiver.stored, between) } {
      receiver.is_last_before(before, position)
    }
  }

  prove every after: Neighbor? {
    end = if after is some(it) { it.position } else { 1 << 62 }
    if position < end
        and are_carrying_neighbor(receiver.stored, after)
        and every between in position..end { not are_covering(receiver.stored, between) } {
      receiver.is_first_after(after, position)
    }
  }
}

// A packet that's stored has no position that has been counted for good.
proof fn account_outlasts_store(receiver: Receiver, bytes: List<u8>) {
  require header_of(bytes).start >= receiver.settled
  claim is_true_account(
    receiver.losses.entries,
    receiver.stored + [bytes],
    receiver.start,
    receiver.settled,
  )
}

proof fn gap_extends_account(receiver: Receiver, end: Int) {
  spec start = receiver.settled

  require start <= end
  require receiver.groups.size == 0 or end <= receiver.groups.items()[0].shape.start

  claim is_true_account(
    receiver.losses.entries + gap_entries(start, end),
    receiver.stored,
    receiver.start,
    end,
  )
}

proof fn group_extends_account(receiver: Receiver, entries: [Entry], turns: [Entry]) {
  require receiver.groups.size > 0

  spec group = receiver.groups.items()[0]
  spec shape = group.shape

  require receiver.settled <= shape.start,
    is_true_account(entries, receiver.stored, receiver.start, shape.start)
  require are_turns_of(group, turns, shape.spread)

  claim is_true_account(entries + turns, receiver.stored, receiver.start, shape.end())

  covering_is_carrying(receiver.stored)
  first_group_is_alone(receiver)
  prove every position in shape.start..shape.end() {
    are_covering(receiver.stored, position) == (group.sample_at(position) is not none)
  } by {
    if group.sample_at(position) is some(sample) {
      prove receiver.holds(position, sample) and are_carrying(receiver.stored, position, sample)
    }
  }

  prove every entry in turns { entry.is_true(receiver.stored) }

  prove every position in shape.start..shape.end() { are_counting(turns, position) } by {
    lane = (position - shape.start) % shape.spread
    prove turns[turn_of(shape.spread, lane)].header.covers(position)
  }
}
