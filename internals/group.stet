// A group at the receiver: the lanes that have arrived, and estimates for the rest.

import ./estimate { Neighbor }
import ./packet { Packet, Shape }
import ./shuffle { Stride }
import ./spread { max_spread }

pub type Group {
  pub readonly shape: Shape,
  stride: Stride,
  lanes: List<i16>,

  // Which of the first 16 samples are missing. Every spread divides 16, so the pattern repeats.
  is_missing: [Bool; max_spread],

  // The first and last samples that have arrived.
  first_offset: Size,
  last_offset: Size,

  // Whether the missing lanes hold estimates from all the lanes that have arrived.
  is_mended: Bool,
} where lanes.size == shape.spread * stride and shape.size <= lanes.size
  claim every offset in 0..max_spread { @is_missing[offset] == @is_missing[offset % @shape.spread] }
  claim @first_offset < @shape.size and @last_offset < @shape.size
  claim every offset in 0..@shape.size {
    @is_missing[offset % max_spread] or @first_offset <= offset <= @last_offset
  }

// The sample that has arrived for a position in the stream, if there is one.
pub spec fn Group.sample_at(self, position: Int) -> i16? {
  offset = position - @shape.start
  if offset < 0 or offset >= @shape.size or @is_missing[offset % @shape.spread] { return none }
  @lanes.get(offset % @shape.spread * @stride + offset / @shape.spread).map(sample => sample)
}

pub fn Group.new(first: Packet) -> Group {
  claim result.shape == first.shape
  claim every position: Int { result.sample_at(position) == first.sample_at(position) }

  stride = shuffle.stride_for(first.shape.spread, first.shape.size)
  var group = Group {
    shape: first.shape,
    stride,
    lanes: List.filled(first.shape.spread * stride, i16(0)),
    is_missing: [true; max_spread],
    first_offset: first.lane,
    last_offset: first.lane,
    is_mended: false,
  }

  group.add(first)
  group
}

// Whether the sample at this offset has arrived. A lane's number is the offset of its first sample.
pub fn Group.has(self, offset: Size) -> Bool { not @is_missing[offset % max_spread] }

pub fn Group.add(edit self, packet: Packet) {
  require packet.shape == @shape
  claim @shape == old @shape
  claim every position: Int {
    @sample_at(position) == (packet.sample_at(position) else (old self).sample_at(position))
  }

  from = packet.lane * @stride
  packet.copy_samples(edit @lanes[from..from + @shape.lane_size(packet.lane)])
  for offset in packet.lane..max_spread by @shape.spread { @is_missing[offset] = false }
  @first_offset = min(@first_offset, packet.lane)
  @last_offset = max(@last_offset, packet.last_position() - @shape.start)
  @is_mended = false
}

pub fn Group.first_arrived(self) -> Neighbor { @neighbor_at(@first_offset) }
pub fn Group.last_arrived(self) -> Neighbor { @neighbor_at(@last_offset) }

fn Group.neighbor_at(self, offset: Size) -> Neighbor {
  require offset < @shape.size

  Neighbor { position: @shape.start + offset, value: @lanes[@slot_of(offset)] }
}

fn Group.slot_of(self, offset: Size) -> Size {
  require offset < @shape.size

  shuffle.slot_of(@shape.spread, @stride, offset)
}

// Writes the samples from the offset `from` on, and marks those that are estimates. `before` and
// `after` are the nearest samples outside the group that have arrived.
pub fn Group.play(
  edit self,
  from: Size,
  before: Neighbor?,
  after: Neighbor?,
  edit samples: [i16],
  edit estimated: [Bool],
) {
  require from + samples.size <= @shape.size, estimated.size == samples.size
  require if before is some(it) { it.position < @shape.start + from }
  require if after is some(it) { @shape.end() <= it.position }
  claim @shape == old @shape
  claim every position: Int { @sample_at(position) == (old self).sample_at(position) }
  claim every i in 0..samples.size {
    @sample_at(@shape.start + from + i) == if estimated[i] { none } else { some(samples[i]) }
  }

  if not @is_mended { @mend() }
  shuffle.weave(@shape.spread, @stride, @lanes, from, edit samples)
  repeat_pattern(@is_missing, from, edit estimated)

  // The holes at the group's two ends have a neighbor in another group, which may yet change.
  start = @shape.start + from
  head = min(@first_offset - from, samples.size)
  if head > 0 {
    estimate.fill_hole(before, @first_arrived(), start, edit samples[..head])
  }

  tail = max(@last_offset + 1 - from, 0)
  if tail < samples.size {
    estimate.fill_hole(@last_arrived(), after, start + tail, edit samples[tail..])
  }
}

// Estimates each missing sample that has an arrived one on both sides within the group. The holes
// repeat with the spread, so this walks one period of them, and fills a whole lane at each step.
fn Group.mend(edit self) {
  claim @shape == old @shape
  claim every position: Int { @sample_at(position) == (old self).sample_at(position) }

  var before = @first_offset
  for after in @first_offset + 1..min(@first_offset + @shape.spread + 1, @shape.size) {
    invariant before < after and every offset in before + 1..after { not @has(offset) }
    invariant has_same_arrivals(self, old self)

    if not @has(after) { continue }
    for missing in before + 1..after {
      // The estimates go in a lane that's missing, and don't run over into the next.
      prove not @has(missing)
      prove @is_missing[missing % @shape.spread]
      prove missing / @shape.spread + (@shape.size - after).ceil_div(@shape.spread) <= @stride

      estimate.fill_lane(
        edit @lanes,
        to: @slot_of(missing),
        before: @slot_of(before),
        after: @slot_of(after),
        count: (@shape.size - after).ceil_div(@shape.spread),
        weights: estimate.weights_for(missing - before, after - missing),
      )
    }

    before = after
  }

  @is_mended = true
}

// Whether two groups differ only in the lanes that are missing.
spec fn has_same_arrivals(a: Group, b: Group) -> Bool {
  a.shape == b.shape
    and a.first_offset == b.first_offset
    and a.last_offset == b.last_offset
    and a.stride == b.stride
    and a.is_missing == b.is_missing
    and every lane in 0..a.shape.spread {
      a.is_missing[lane]
        or every slot in lane * a.stride..(lane + 1) * a.stride { a.lanes[slot] == b.lanes[slot] }
    }
}

// Fills out with copies of a pattern, beginning `from` items into it.
fn repeat_pattern(pattern: [Bool; max_spread], from: Size, edit out: [Bool]) {
  claim every i, item in out { item == pattern[(from + i) % max_spread] }

  var twice = [false; 2 * max_spread]
  twice[..max_spread].copy_from(pattern)
  twice[max_spread..].copy_from(pattern)
  turned = twice[from % max_spread..][..max_spread]

  whole = out.size / max_spread * max_spread
  for at in 0..whole by max_spread { out[at..at + max_spread].copy_from(turned) }
  out[whole..].copy_from(turned[..out.size - whole])
}
