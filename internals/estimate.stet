// Estimates missing samples from the nearest ones that arrived.
//
// A small hole gets a straight line from one side to the other. A line across a long hole would be
// a thump, so there the sound fades out after the hole begins, and fades in before it ends.

import ./packet { Position }
import ./shuffle { width }
import ./spread { max_spread }

// A sample has no effect this far away. Any hole in a group that got one packet is within reach.
pub const reach = max_spread

const weight_bits = 16
const full_weight = 1 << weight_bits

pub type Distance = Int where 1 <= it <= reach

// How much the samples on each side count toward an estimate, out of full_weight.
pub type Weights { before: i32, after: i32 }
  where 0 <= before and 0 <= after and Int(before) + after <= full_weight

// A sample that arrived, and its position in the stream.
pub data Neighbor { position: Position, value: i16 }

// Whether a sample is a right estimate, given its neighbors and how far back and ahead they are.
pub spec fn is_estimate(sample: Int, back: Int, before: Int, ahead: Int, after: Int) -> Bool {
  opaque

  // These are a straight line, or a fade on each side. Rounding may leave the sample 1 away.
  span = min(back + ahead, 16)
  exact = before * max(span - back, 0) + after * max(span - ahead, 0)
  is_no_louder(sample, before, after) and exact - span <= sample * span <= exact + span
}

pub spec fn is_no_louder(sample: Int, before: Int, after: Int) -> Bool {
  min(0, min(before, after)) <= sample <= max(0, max(before, after))
}

// The same for a position in the stream. A side that has no neighbor counts as distant silence.
pub spec fn is_estimate_at(
  sample: Int,
  position: Int,
  before: Neighbor?,
  after: Neighbor?,
) -> Bool {
  back = if before is some(it) { position - it.position } else { 16 }
  ahead = if after is some(it) { it.position - position } else { 16 }
  is_estimate(sample, back, before?.value else 0, ahead, after?.value else 0)
}

pub proof fn blend_is_estimate(back: Distance, before: i16, ahead: Distance, after: i16) {
  claim is_estimate(weights_for(back, ahead).blend(before, after), back, before, ahead, after)

  weights = weights_for(back, ahead)
  sample = weights.blend(before, after)
  span = min(back + ahead, 16)
  weighted = Int(weights.before) * before + Int(weights.after) * after
  exact = before * (span - back) + after * (span - ahead)
  prove weighted - 32_768 < sample * 65_536 <= weighted + 32_768

  // Rounding the weights costs at most a half, and so does rounding the result.
  error = weights.before * span - 65_536 * (span - back)
  prove -span <= 2 * error <= span and (span < 16 or error == 0)
  prove weighted * span - 65_536 * exact == error * (before - after)
  prove -32_768 * span <= error * (before - after) <= 32_768 * span
}

// The weights for a missing sample, given how far back and ahead its neighbors are.
pub fn weights_for(back: Distance, ahead: Distance) -> Weights {
  span = min(back + ahead, reach)
  both = share(2 * span - back - ahead, span)
  before = share(span - back, span)
  Weights { before: i32(before), after: i32(both - before) }
}

// The fraction part / whole as a weight, rounded to the nearest.
fn share(part: Int, whole: Distance) -> Int {
  require 0 <= part <= whole

  (part * full_weight + whole / 2) / whole
}

pub inline fn Weights.blend(self, before: i16, after: i16) -> i16 {
  // An estimate is never louder than the louder of its sources.
  claim min(0, min(before, after)) <= result <= max(0, max(before, after))

  i16((@before * before + @after * after + full_weight / 2) >> weight_bits)
}

// Estimates the samples from position `start` on, all of which lie between the two neighbors. A
// hole at an edge of the stream lacks a neighbor on that side.
pub fn fill_hole(before: Neighbor?, after: Neighbor?, start: Position, edit out: [i16]) {
  require if before is some(it) { it.position < start }
  require if after is some(it) { start + out.size <= it.position }
  claim every i, sample in out { is_estimate_at(sample, start + i, before, after) }

  head = min(reach, out.size)
  tail = max(head, out.size - reach)
  for i in 0..head { out[i] = estimate_at(start + i, before, after) }
  out[head..tail].fill(0)
  for i in tail..out.size { out[i] = estimate_at(start + i, before, after) }
}

fn estimate_at(position: Int, before: Neighbor?, after: Neighbor?) -> i16 {
  require position >= 0
  require if before is some(it) { it.position < position }
  require if after is some(it) { position < it.position }
  claim is_estimate_at(result, position, before, after)

  back = if before is some(it) { min(position - it.position, reach) } else { reach }
  ahead = if after is some(it) { min(it.position - position, reach) } else { reach }
  proof blend_is_estimate(back, before?.value else 0, ahead, after?.value else 0)
  weights_for(back, ahead).blend(before?.value else 0, after?.value else 0)
}

// Estimates a whole lane at once. Its samples all have their neighbors in the same two lanes, so
// lanes[to + i] is a blend of lanes[before + i] and lanes[after + i], for each i below count.
pub simd fn fill_lane(
  edit lanes: [i16],
  to: Size,
  before: Size,
  after: Size,
  count: Size,
  weights: Weights,
) {
  require to + count <= lanes.size, before + count <= lanes.size, after + count <= lanes.size
  claim every i in 0..lanes.size {
    if i < to or i >= to + count { lanes[i] == (old lanes)[i] }
  }

  spec is_apart = (to - before).abs() >= count and (to - after).abs() >= count
  claim if is_apart {
    every i in 0..count {
      lanes[to + i] == weights.blend(lanes[before + i], lanes[after + i])
    }
  }

  if count < width {
    for i in 0..count {
      lanes[to + i] = weights.blend(lanes[before + i], lanes[after + i])
    }

    return
  }

  for next in 0..count by width {
    at = min(next, count - width)  // The last vector overlaps the one before it.
    var row = [i16(0); width]
    for k in 0..width {
      row[k] = weights.blend(lanes[before + at + k], lanes[after + at + k])
    }

    for k in 0..width { lanes[to + at + k] = row[k] }
  }
}
