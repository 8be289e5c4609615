// Counts what a receiver lost, and remembers the longest recent run of lost packets.
//
// The stream is cut into periods, and "recently" means this period or the one before it. So a wide
// spread outlasts a short lull, and forgetting needs no list of past losses.

part lemmas/losses

import ./group { Group }
import ./packet { Header, Position, are_covering, header_of }
import ./spread { SamplesPerPacket, lane_on_turn, turn_of }

// Five seconds, if a packet is 20 ms.
const frames_per_period = 250

// A report has one byte for a burst, so counting stops here.
const longest_reported = 255

// Bursts are counted in samples, since a gap doesn't say how many packets it had. A packet that's
// known to be missing counts as a whole frame, however short it was.
pub type Losses {
  pub readonly samples_per_packet: SamplesPerPacket,
  burst: Size = 0,       // The burst that's still going on, if any.
  period: Position = 0,  // The period of the latest loss.
  longest_in_period: Size = 0,
  longest_in_period_before: Size = 0,

  // For proofs: all that was noted, in order.
  pub readonly entries: ProofOnly<List<Entry>> = proof_only([]),
}
  claim @burst == @capped(last_burst(@entries, @samples_per_packet))
  claim @longest_in_period == @longest_since(@period)
  claim max(@longest_in_period, @longest_in_period_before) == @longest_since(@period - 1)
  claim every period: Int {
    if period > @period { @longest_since(period) == 0 }
  }

// A packet, or a stretch that has none, which is described as a group of one lane.
pub spec data Entry { header: Header, is_lost: Bool }

// Whether some entries count each position from `start` up to `end` just once, and no others, in
// sending order, and as lost just if no stored packet covers it.
pub spec fn is_true_account(entries: [Entry], stored: [List<u8>], start: Int, end: Int) -> Bool {
  every entry in entries {
    entry.is_true(stored) and start <= entry.header.start and entry.header.end() <= end
  }
    and every later in 0..entries.size {
      every earlier in 0..later { entries[earlier].header.comes_before(entries[later].header) }
    }
    and every position in start..end { are_counting(entries, position) }
}

pub spec fn are_counting(entries: [Entry], position: Int) -> Bool {
  any entry in entries { entry.header.covers(position) }
}

pub spec fn Entry.is_true(self, stored: [List<u8>]) -> Bool {
  is_gap = @is_lost and @header.spread == 1
  @header.start >= 0
    and @header.size > 0
    and 0 <= @header.lane < @header.spread
    and (is_gap or any bytes in stored { header_of(bytes).has_same_group(@header) })
    and every position in @header.start..@header.end() {
      if @header.covers(position) { @is_lost == not are_covering(stored, position) }
    }
}

spec fn gap_header(start: Int, end: Int) -> Header {
  Header { start, size: end - start, spread: 1, lane: 0 }
}

pub spec fn gap_entries(start: Int, end: Int) -> [Entry] {
  if start < end { [Entry { header: gap_header(start, end), is_lost: true }] } else { [] }
}

// Whether some entries are a group's first `count` lanes in sending order.
pub spec fn are_turns_of(group: Group, entries: [Entry], count: Int) -> Bool {
  entries.size == count and every turn, entry in entries {
    lane = entry.header.lane
    0 <= lane < group.shape.spread
      and entry.header == group.shape.header(lane)
      and entry.is_lost == not group.has(lane)
      and every other in 0..group.shape.spread {
        (other == lane) == (turn_of(group.shape.spread, other) == turn)
      }
  }
}

// What an entry adds to a burst if it's lost: a gap's samples, or a frame for a packet. A lane with
// no samples was never a packet.
pub spec fn weight_of(header: Header, frame: Int) -> Int {
  if header.spread == 1 { header.size } else if header.lane < header.size { frame } else { 0 }
}

// How much was lost in a row, at the end of some entries.
pub spec fn last_burst(entries: [Entry], frame: Int) -> Int {
  claim result >= 0

  last = entries.last() else return 0
  if last.is_lost {
    last_burst(entries[..entries.size - 1], frame) + max(weight_of(last.header, frame), 0)
  } else {
    0
  }
}

// The most that was lost in a row, in a burst that reached a given period or a later one.
pub spec fn longest_burst_since(entries: [Entry], period: Int, frame: Int) -> Int {
  claim result >= 0

  last = entries.last() else return 0
  earlier = longest_burst_since(entries[..entries.size - 1], period, frame)
  is_recent = frame > 0 and last.header.end() / (250 * frame) >= period
  if is_recent { max(earlier, last_burst(entries, frame)) } else { earlier }
}

// The burst to report at a position: the longest of this period and the one before, in packets.
pub spec fn burst_to_report(entries: [Entry], now: Int, frame: SamplesPerPacket) -> Int {
  samples = longest_burst_since(entries, now / (250 * frame) - 1, frame)
  min((samples + frame - 1) / frame, 255)
}

// Whether enough samples are missing to fill that many packets: one each, or a frame each if every
// stored group is full.
pub spec fn could_be_missing(packets: Int, stored: [List<u8>], now: Int, frame: Int) -> Bool {
  (packets - 1) * fewest_in_a_packet(stored, frame) < missing_before(stored, now)
}

spec fn fewest_in_a_packet(stored: [List<u8>], frame: Int) -> Int {
  are_full = every bytes in stored { header_of(bytes).size >= header_of(bytes).spread * frame }
  if are_full { frame } else { 1 }
}

// How many of the positions before `end` no stored packet covers.
pub spec fn missing_before(stored: [List<u8>], end: Int) -> Int {
  decreases max(end, 0)

  if end <= 0 { return 0 }
  missing_before(stored, end - 1) + if are_covering(stored, end - 1) { 0 } else { 1 }
}

spec fn Losses.capped(self, samples: Int) -> Int { min(samples, 255 * @samples_per_packet) }

spec fn Losses.longest_since(self, period: Int) -> Int {
  @capped(longest_burst_since(@entries, period, @samples_per_packet))
}

// Whether no loss was noted in a later period than a position's.
pub spec fn Losses.is_noted_by(self, now: Int) -> Bool {
  @period <= now / (250 * @samples_per_packet)
}

pub fn Losses.new(samples_per_packet: SamplesPerPacket) -> Losses { Losses { samples_per_packet } }

// Counts a stretch that has no packet as lost. It's empty if its groups touch.
pub fn Losses.note_gap(edit self, start: Position, end: Position) {
  proved require @is_noted_by(start)
  claim @entries == old @entries + gap_entries(start, end)
  claim @is_noted_by(max(start, end)) and @samples_per_packet == old @samples_per_packet

  if start < end {
    @note_loss(end - start, end, proof_only(gap_header(start, end)))
  }
}

// Counts a group's packets in sending order. Call it once the group is played out, so that a packet
// that was only partly late isn't counted as lost. A wider spread would just make it later.
pub fn Losses.note_group(edit self, group: Group) {
  proved require @is_noted_by(group.shape.end())
  claim @is_noted_by(group.shape.end()) and @samples_per_packet == old @samples_per_packet
  claim (old @entries).is_prefix_of(@entries)
  claim are_turns_of(group, @entries[old @entries.size..], group.shape.spread)

  shape = group.shape
  for turn in 0..shape.spread {
    lane = lane_on_turn(shape.spread, turn)
    if group.has(lane) {
      @note_arrival(proof_only(shape.header(lane)))
    } else {
      weight = if lane < shape.size { @samples_per_packet } else { 0 }
      @note_loss(weight, shape.end(), proof_only(shape.header(lane)))
    }
  }
}

fn Losses.note_arrival(edit self, header: ProofOnly<Header>) {
  claim @entries == old @entries + [Entry { header, is_lost: false }]
  claim @samples_per_packet == old @samples_per_packet and @period == old @period

  @burst = 0
  @entries = proof_only(@entries + [Entry { header, is_lost: false }])
}

// Notes that the next packets in sending order, which count as this many samples, never came.
fn Losses.note_loss(edit self, samples: Position, now: Position, header: ProofOnly<Header>) {
  proved require samples == weight_of(header, @samples_per_packet)
  proved require now == header.end() and @is_noted_by(now)
  claim @entries == old @entries + [Entry { header, is_lost: true }]
  claim @samples_per_packet == old @samples_per_packet and @is_noted_by(now)

  period = @period_at(now)
  if period != @period {
    @longest_in_period_before = if period == @period + 1 { @longest_in_period } else { 0 }
    @longest_in_period = 0
    @period = period
  }

  @burst = min(@burst + samples, longest_reported * @samples_per_packet)
  @longest_in_period = max(@longest_in_period, @burst)
  @entries = proof_only(@entries + [Entry { header, is_lost: true }])
}

// The longest recent burst in packets, where 255 means 255 or more.
pub fn Losses.longest_burst(self, now: Position) -> u8 {
  proved require @is_noted_by(now)
  claim result == burst_to_report(@entries, now, @samples_per_packet)

  samples = match @period_at(now) - @period {
    0 => max(@longest_in_period, @longest_in_period_before)
    1 => @longest_in_period
    else => 0
  }

  u8(min(samples.ceil_div(@samples_per_packet), longest_reported))
}

fn Losses.period_at(self, now: Position) -> Position {
  now / (frames_per_period * @samples_per_packet)
}
