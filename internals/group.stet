// A group at the receiver: the lanes that have arrived, and estimates for the rest.

part lemmas/group

import ./estimate { Neighbor, is_estimate, is_estimate_at }
import ./packet { Packet, Shape }
import ./shuffle { Stride }
import ./spread { max_spread }

pub type Group {
  pub readonly shape: Shape,
  stride: Stride,
  lanes: List<i16>,

  // Which of the first 16 samples are missing. Every spread divides 16, so the pattern repeats.
  is_missing: [Bool; max_spread],

  // The first and last samples that have arrived.
  first_offset: Size,
  last_offset: Size,

  // Whether the missing lanes hold estimates from all the lanes that have arrived.
  is_mended: Bool,
} where lanes.size == shape.spread * stride and shape.size <= lanes.size
  claim every offset in 0..max_spread { @is_missing[offset] == @is_missing[offset % @shape.spread] }
  claim @first_offset < @shape.size and @last_offset < @shape.size
  claim not @is_missing[@first_offset % max_spread] and not @is_missing[@last_offset % max_spread]
  claim every offset in 0..@shape.size {
    @is_missing[offset % max_spread] or @first_offset <= offset <= @last_offset
  }

  claim if @is_mended { @is_mended_below(@shape.spread) }

// The sample that has arrived for a position in the stream, if there is one.
pub spec fn Group.sample_at(self, position: Int) -> i16? {
  offset = position - @shape.start
  if offset < 0 or offset >= @shape.size or @is_missing[offset % @shape.spread] { return none }
  @lanes.get(offset % @shape.spread * @stride + offset / @shape.spread).map(sample => sample)
}

// Whether nothing has arrived for the positions from `start` up to `end`.
pub spec fn Group.is_silent(self, start: Int, end: Int) -> Bool {
  every position in start..end { @sample_at(position) is none }
}

// Whether a neighbor is the last arrived sample before a position, or is `outside` if there's none.
pub spec fn Group.is_last_before(
  self,
  neighbor: Neighbor?,
  position: Int,
  outside: Neighbor?,
) -> Bool {
  if @is_silent(@shape.start, position) { return neighbor == outside }
  neighbor is some(it)
    and it.position < position
    and @sample_at(it.position) == it.value
    and @is_silent(it.position + 1, position)
}

pub spec fn Group.is_first_after(
  self,
  neighbor: Neighbor?,
  position: Int,
  outside: Neighbor?,
) -> Bool {
  if @is_silent(position + 1, @shape.end()) { return neighbor == outside }
  neighbor is some(it)
    and position < it.position
    and @sample_at(it.position) == it.value
    and @is_silent(position + 1, it.position)
}

// Whether a sample is a right estimate from the nearest ones that have arrived. `before` and
// `after` stand in for those that the group lacks.
pub spec fn Group.is_right_estimate(
  self,
  sample: Int,
  position: Int,
  before: Neighbor?,
  after: Neighbor?,
) -> Bool {
  every left: Neighbor?, right: Neighbor? {
    if @is_last_before(left, position, before) and @is_first_after(right, position, after) {
      is_estimate_at(sample, position, left, right)
    }
  }
}

pub fn Group.new(first: Packet) -> Group {
  claim result.shape == first.shape
  claim every position: Int { result.sample_at(position) == first.sample_at(position) }

  stride = shuffle.stride_for(first.shape.spread, first.shape.size)
  var lanes = List.filled(first.shape.spread * stride, i16(0)), is_missing = [true; max_spread]
  store_lane(first, stride, edit lanes, edit is_missing)
  Group {
    shape: first.shape,
    stride,
    lanes,
    is_missing,
    first_offset: first.lane,
    last_offset: first.last_position() - first.shape.start,
    is_mended: false,
  }
}

// Whether the sample at this offset has arrived. A lane's number is the offset of its first sample.
pub fn Group.has(self, offset: Size) -> Bool { not @is_missing[offset % max_spread] }

pub fn Group.add(edit self, packet: Packet) {
  require packet.shape == @shape
  claim @shape == old @shape
  claim every position: Int {
    @sample_at(position) == (packet.sample_at(position) else (old self).sample_at(position))
  }

  store_lane(packet, @stride, edit @lanes, edit @is_missing)
  @first_offset = min(@first_offset, packet.lane)
  @last_offset = max(@last_offset, packet.last_position() - @shape.start)
  @is_mended = false
}

inline fn store_lane(
  packet: Packet,
  stride: Stride,
  edit lanes: [i16],
  edit is_missing: [Bool; max_spread],
) {
  require lanes.size == packet.shape.spread * stride, packet.shape.size <= lanes.size

  from = packet.lane * stride
  packet.copy_samples(edit lanes[from..from + packet.shape.lane_size(packet.lane)])
  for offset in packet.lane..max_spread by packet.shape.spread { is_missing[offset] = false }
}

pub fn Group.first_arrived(self) -> Neighbor {
  claim @sample_at(result.position) == result.value and @is_silent(@shape.start, result.position)

  proof samples_by_offset(self)
  @neighbor_at(@first_offset)
}

pub fn Group.last_arrived(self) -> Neighbor {
  claim @sample_at(result.position) == result.value
    and @is_silent(result.position + 1, @shape.end())

  proof samples_by_offset(self)
  @neighbor_at(@last_offset)
}

fn Group.neighbor_at(self, offset: Size) -> Neighbor {
  require offset < @shape.size

  Neighbor { position: @shape.start + offset, value: @lanes[@slot_of(offset)] }
}

fn Group.slot_of(self, offset: Size) -> Size {
  require offset < @shape.size

  shuffle.slot_of(@shape.spread, @stride, offset)
}

// Writes the samples from the offset `from` on, and marks those that are estimates. `before` and
// `after` are the nearest samples outside the group that have arrived.
pub fn Group.play(
  edit self,
  from: Size,
  before: Neighbor?,
  after: Neighbor?,
  edit samples: [i16],
  edit estimated: [Bool],
) {
  require from + samples.size <= @shape.size, estimated.size == samples.size
  require if before is some(it) { it.position < @shape.start + from }
  require if after is some(it) { @shape.end() <= it.position }
  claim @shape == old @shape
  claim every position: Int { @sample_at(position) == (old self).sample_at(position) }
  claim every i in 0..samples.size {
    @sample_at(@shape.start + from + i) == if estimated[i] { none } else { some(samples[i]) }
  }

  claim every i in 0..samples.size {
    if estimated[i] {
      (old self).is_right_estimate(samples[i], @shape.start + from + i, before, after)
    }
  }

  if not @is_mended { @mend() }
  shuffle.weave(@shape.spread, @stride, @lanes, from, edit samples)
  repeat_pattern(@is_missing, from, edit estimated)

  // The holes at the group's two ends have a neighbor in another group, which may yet change.
  start = @shape.start + from
  head = min(@first_offset - from, samples.size)
  if head > 0 {
    estimate.fill_hole(before, @first_arrived(), start, edit samples[..head])
  }

  tail = max(@last_offset + 1 - from, 0)
  if tail < samples.size {
    estimate.fill_hole(@last_arrived(), after, start + tail, edit samples[tail..])
  }

  prove every i in 0..samples.size {
    if @sample_at(start + i) is none { @is_right_estimate(samples[i], start + i, before, after) }
  } by {
    filled_is_estimate(self, samples[i], start + i, before, after)
  }
}

// Estimates each missing sample that has an arrived one on both sides within the group. The holes
// repeat with the spread, so this walks one period of them, and fills a whole lane at each step.
fn Group.mend(edit self) {
  proved require not @is_mended
  claim @shape == old @shape
  claim every position: Int { @sample_at(position) == (old self).sample_at(position) }
  claim @is_mended

  var before = @first_offset
  for after in @first_offset + 1..min(@first_offset + @shape.spread + 1, @shape.size) {
    invariant before < after and every offset in before + 1..after { not @has(offset) }

    // Mending writes only to the lanes that are missing.
    invariant has_same_arrivals(self, old self) and not @is_mended
    invariant @first_offset <= before
      and @has(before)
      and @is_mended_below(before + 1 - @first_offset)

    if not @has(after) { continue }
    for missing in before + 1..after {
      // Lanes are mended in order, counting from the first that arrived.
      invariant @is_mended_below(missing - @first_offset)

      spec earlier = self
      @mend_lane(before, missing, after)
      proof one_more_is_mended(earlier, self, before, missing, after)
    }

    proof arrived_needs_no_mending(self, after)
    before = after
  }

  proof all_is_mended(self, before)
  @is_mended = true
}

// Estimates one missing sample, and those at the same place in each later period.
inline fn Group.mend_lane(edit self, before: Size, missing: Size, after: Size) {
  require before < missing < after < @shape.size, after - before <= @shape.spread
  proved require @has(before) and not @has(missing) and @has(after) and not @is_mended
  claim has_same_arrivals(self, old self) and not @is_mended
  claim @holds_lane(before, missing, after) and @keeps_other_lanes(old self, missing)

  spread = @shape.spread
  count = (@shape.size - after).ceil_div(spread)

  // The estimates go in a lane that's missing, and don't run over into the next.
  prove @is_missing[missing % spread]
  prove not @is_missing[before % spread] and not @is_missing[after % spread]
  prove before / spread <= missing / spread <= after / spread and after / spread + count <= @stride

  estimate.fill_lane(
    edit @lanes,
    to: @slot_of(missing),
    before: @slot_of(before),
    after: @slot_of(after),
    count,
    weights: estimate.weights_for(missing - before, after - missing),
  )

  prove every k in 0..count {
    is_estimate(
      @lanes[@slot_of(missing) + k],
      missing - before,
      @lanes[@slot_of(before) + k],
      after - missing,
      @lanes[@slot_of(after) + k],
    )
  } by {
    estimate.blend_is_estimate(
      missing - before,
      @lanes[@slot_of(before) + k],
      after - missing,
      @lanes[@slot_of(after) + k],
    )
  }

  prove every offset in missing..@shape.size - (after - missing) {
    if offset % spread == missing % spread {
      @holds_estimate(offset - missing + before, offset, offset - missing + after)
    }
  } by {
    k = (offset - missing) / spread
    prove offset == missing + k * spread and 0 <= k < count
    periods_repeat(self, before, k)
    periods_repeat(self, missing, k)
    periods_repeat(self, after, k)
  }
}

// Whether two groups differ only in the lanes that are missing.
spec fn has_same_arrivals(a: Group, b: Group) -> Bool {
  a.shape == b.shape
    and a.first_offset == b.first_offset
    and a.last_offset == b.last_offset
    and a.stride == b.stride
    and a.is_missing == b.is_missing
    and every lane in 0..a.shape.spread {
      a.is_missing[lane]
        or every slot in lane * a.stride..(lane + 1) * a.stride { a.lanes[slot] == b.lanes[slot] }
    }
}

// Fills out with copies of a pattern, beginning `from` items into it.
fn repeat_pattern(pattern: [Bool; max_spread], from: Size, edit out: [Bool]) {
  claim every i, item in out { item == pattern[(from + i) % max_spread] }

  var twice = [false; 2 * max_spread]
  twice[..max_spread].copy_from(pattern)
  twice[max_spread..].copy_from(pattern)
  turned = twice[from % max_spread..][..max_spread]

  whole = out.size / max_spread * max_spread
  for at in 0..whole by max_spread { out[at..at + max_spread].copy_from(turned) }
  out[whole..].copy_from(turned[..out.size - whole])
}
