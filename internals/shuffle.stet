// Moves samples between the order in which they're heard and the lanes in which they travel.
//
// A group's lanes are stored one after another, each padded to a whole number of vectors. A block
// is one vector from every lane. Each spread has its own copy of the loops, in which every index
// within a block is a constant, so the compiler turns them into shuffles.

import ./spread { Spread, max_samples_per_packet, max_spread }

// The samples in one AVX2 vector.
pub const width = 16

pub type GroupSize = Int where 1 <= it <= max_spread * max_samples_per_packet

// The distance from the start of one lane to the start of the next.
pub type Stride = Int where width <= it <= 1 << 16 and it % width == 0

pub fn stride_for(spread: Spread, size: GroupSize) -> Stride {
  claim spread * result >= size

  size.ceil_div(spread * width) * width
}

// Where the sample at an offset in its group is kept.
pub fn slot_of(spread: Spread, stride: Stride, offset: Size) -> Size {
  require offset < spread * stride
  claim result < spread * stride

  offset % spread * stride + offset / spread
}

// Deals a padded group of samples into its lanes.
pub fn deal(spread: Spread, stride: Stride, samples: [i16], edit lanes: [i16]) {
  require samples.size == spread * stride, lanes.size == samples.size
  claim every i, sample in samples { lanes[i % spread * stride + i / spread] == sample }

  match spread {
    1 => lanes.copy_from(samples)
    2 => deal_by<2>(stride, samples, edit lanes)
    4 => deal_by<4>(stride, samples, edit lanes)
    8 => deal_by<8>(stride, samples, edit lanes)
    else => deal_by<16>(stride, samples, edit lanes)
  }
}

simd fn deal_by<n>(stride: Stride, samples: [i16], edit lanes: [i16]) {
  require samples.size == n * stride, lanes.size == samples.size
  claim every i, sample in samples { lanes[i % n * stride + i / n] == sample }

  for vector in 0..stride / width {
    column = vector * width
    block = samples[column * n..(column + width) * n]
    for lane in 0..n {
      invariant every i in 0..(column + width) * n {
        if i < column * n or i % n < lane { lanes[i % n * stride + i / n] == samples[i] }
      }

      edit row = lanes[lane * stride + column..lane * stride + column + width]
      for k in 0..width { row[k] = block[k * n + lane] }
    }
  }
}

// Fills out with a group's samples in their original order, beginning at the offset `from`.
pub fn weave(spread: Spread, stride: Stride, lanes: [i16], from: Size, edit out: [i16]) {
  require lanes.size == spread * stride, from + out.size <= lanes.size
  claim every i, sample in out {
    sample == lanes[(from + i) % spread * stride + (from + i) / spread]
  }

  match spread {
    1 => out.copy_from(lanes[from..from + out.size])
    2 => weave_by<2>(stride, lanes, from, edit out)
    4 => weave_by<4>(stride, lanes, from, edit out)
    8 => weave_by<8>(stride, lanes, from, edit out)
    else => weave_by<16>(stride, lanes, from, edit out)
  }
}

simd fn weave_by<n>(stride: Stride, lanes: [i16], from: Size, edit out: [i16]) {
  require lanes.size == n * stride, from + out.size <= lanes.size
  claim every i, sample in out { sample == lanes[(from + i) % n * stride + (from + i) / n] }

  var done: Size = 0
  while done < out.size {
    decreases out.size - done

    column = (from + done) / (n * width) * width
    skipped = from + done - column * n
    count = min(n * width - skipped, out.size - done)
    if count == n * width {
      weave_block<n>(stride, lanes, column, edit out[done..done + count])
    } else {
      // Only part of the first or last block is wanted.
      var block = [i16(0); n * width]
      weave_block<n>(stride, lanes, column, edit block)
      out[done..done + count].copy_from(block[skipped..skipped + count])
    }

    done += count
  }
}

inline fn weave_block<n>(stride: Stride, lanes: [i16], column: Size, edit block: [i16]) {
  require lanes.size == n * stride, column + width <= stride, block.size == n * width
  claim every i, sample in block { sample == lanes[i % n * stride + column + i / n] }

  var rows = [[i16(0); width]; n]
  for lane in 0..n {
    invariant every done in 0..lane {
      every k in 0..width { rows[done][k] == lanes[done * stride + column + k] }
    }

    for k in 0..width { rows[lane][k] = lanes[lane * stride + column + k] }
  }

  for lane in 0..n {
    for k in 0..width { block[k * n + lane] = rows[lane][k] }
  }
}
