// Why a group's estimates come from the right neighbors.

part of group

// What's kept for an offset, whether it has arrived or not.
spec fn Group.value_at(self, offset: Int) -> Int {
  opaque

  @lanes.get(offset % @shape.spread * @stride + offset / @shape.spread).map(it => Int(it)) else 0
}

spec fn Group.holds_estimate(self, before: Int, missing: Int, after: Int) -> Bool {
  is_estimate(
    @value_at(missing),
    missing - before,
    @value_at(before),
    after - missing,
    @value_at(after),
  )
}

// Whether two offsets have arrived, and none between them has.
spec fn Group.has_hole(self, before: Int, after: Int) -> Bool {
  0 <= before < after < @shape.size
    and not @is_missing[before % max_spread]
    and not @is_missing[after % max_spread]
    and every offset in before + 1..after { @is_missing[offset % max_spread] }
}

// Whether the holes have their estimates in the first `count` places of each period. The periods
// begin at the first sample that arrived.
spec fn Group.is_mended_below(self, count: Int) -> Bool {
  every before: Int, missing: Int, after: Int {
    if before < missing < after
        and @has_hole(before, after)
        and (missing - @first_offset) % @shape.spread < count {
      @holds_estimate(before, missing, after)
    }
  }
}

// Whether a hole's estimate is there in its own period and in each later one.
spec fn Group.holds_lane(self, before: Int, missing: Int, after: Int) -> Bool {
  every offset in missing..@shape.size - (after - missing) {
    if offset % @shape.spread == missing % @shape.spread {
      @holds_estimate(offset - missing + before, offset, offset - missing + after)
    }
  }
}

// Whether no lane has changed since an earlier time, but the one that has this offset.
spec fn Group.keeps_other_lanes(self, earlier: Group, changed: Int) -> Bool {
  every offset in 0..@shape.size {
    if offset % @shape.spread != changed % @shape.spread {
      @value_at(offset) == earlier.value_at(offset)
    }
  }
}

// Connects positions in the stream with offsets in the group.
proof fn samples_by_offset(group: Group) {
  claim every position in group.shape.start..group.shape.end() {
    offset = position - group.shape.start
    match group.sample_at(position) {
      some(sample) => not group.is_missing[offset % max_spread] and sample == group.value_at(offset)
      none => group.is_missing[offset % max_spread]
    }
  }
}

// Whole periods further on, an offset is in the same lane, and that many slots further along it.
proof fn periods_repeat(group: Group, offset: Int, periods: Int) {
  require offset >= 0, offset + periods * group.shape.spread >= 0

  spec spread = group.shape.spread
  spec later = offset + periods * spread
  claim later % spread == offset % spread
  claim later / spread == offset / spread + periods
  claim group.is_missing[later % max_spread] == group.is_missing[offset % max_spread]
}

proof fn one_more_is_mended(earlier: Group, group: Group, before: Int, missing: Int, after: Int) {
  require has_same_arrivals(group, earlier), group.keeps_other_lanes(earlier, missing)
  require group.holds_lane(before, missing, after)
  require before < missing < after <= group.first_offset + group.shape.spread,
    group.has_hole(before, after)
  require earlier.is_mended_below(missing - group.first_offset)
  claim group.is_mended_below(missing + 1 - group.first_offset)

  spread = group.shape.spread
  prove every left: Int, offset: Int, right: Int {
    if left < offset < right
        and group.has_hole(left, right)
        and (offset - group.first_offset) % spread <= missing - group.first_offset {
      group.holds_estimate(left, offset, right)
    }
  } by {
    prove group.first_offset <= left and group.first_offset <= before
    if (offset - group.first_offset) % spread == missing - group.first_offset {
      periods = (offset - group.first_offset) / spread
      periods_repeat(group, missing, periods)
      holes_repeat(group, before, missing, after, left, right, periods)
    } else {
      prove offset % spread != missing % spread
      other_lanes_stay_mended(earlier, group, missing, left, offset, right)
    }
  }
}

proof fn other_lanes_stay_mended(
  earlier: Group,
  group: Group,
  changed: Size,
  before: Int,
  missing: Int,
  after: Int,
) {
  spec spread = group.shape.spread

  require group.keeps_other_lanes(earlier, changed), not group.has(changed)
  require before < missing < after,
    group.has_hole(before, after),
    missing % spread != changed % spread
  require earlier.holds_estimate(before, missing, after)

  claim group.holds_estimate(before, missing, after)

  prove before % spread != changed % spread and after % spread != changed % spread by {
    cases spread
  }
}

// The hole around an offset is a copy of the one that's some periods before it.
proof fn holes_repeat(
  group: Group,
  before: Int,
  missing: Int,
  after: Int,
  left: Int,
  right: Int,
  periods: Int,
) {
  spec shift = periods * group.shape.spread

  require periods >= 0, before < missing < after, left < missing + shift < right
  require group.has_hole(before, after), group.has_hole(left, right)

  claim left == before + shift and right == after + shift

  periods_repeat(group, before, periods)
  periods_repeat(group, after, periods)
  periods_repeat(group, right, -periods)
  if left >= shift { periods_repeat(group, left, -periods) }
}

proof fn arrived_needs_no_mending(group: Group, offset: Size) {
  require group.first_offset <= offset,
    group.has(offset),
    group.is_mended_below(offset - group.first_offset)
  claim group.is_mended_below(offset + 1 - group.first_offset)
}

proof fn all_is_mended(group: Group, last: Size) {
  spec end = min(group.first_offset + group.shape.spread + 1, group.shape.size)

  require group.first_offset <= last < end, every offset in last + 1..end { not group.has(offset) }
  require group.is_mended_below(last + 1 - group.first_offset)

  claim group.is_mended_below(group.shape.spread)
}

// What `play` has to write for an offset that's missing: a hole at either end of the group is
// filled afresh, and any other is read from the lanes.
spec fn Group.is_filled(
  self,
  sample: Int,
  offset: Int,
  before: Neighbor?,
  after: Neighbor?,
) -> Bool {
  position = @shape.start + offset
  if offset < @first_offset {
    is_estimate_at(sample, position, before, @first_arrived())
  } else if offset > @last_offset {
    is_estimate_at(sample, position, @last_arrived(), after)
  } else {
    sample == @value_at(offset)
  }
}

proof fn filled_is_estimate(
  group: Group,
  sample: Int,
  position: Int,
  before: Neighbor?,
  after: Neighbor?,
) {
  spec start = group.shape.start

  require group.is_mended, start <= position < group.shape.end(), group.sample_at(position) is none
  require group.is_filled(sample, position - start, before, after)

  claim group.is_right_estimate(sample, position, before, after)

  samples_by_offset(group)
  first = group.first_arrived()
  last = group.last_arrived()
  prove every left: Neighbor?, right: Neighbor? {
    if group.is_last_before(left, position, before)
        and group.is_first_after(right, position, after) {
      is_estimate_at(sample, position, left, right)
    }
  } by {
    if position < first.position {
      prove left == before and right == first
    } else if position > last.position {
      prove left == last and right == after
    } else if left is some(back) and right is some(ahead) {
      prove first.position < position < last.position
      prove every offset in back.position - start + 1..ahead.position - start {
        group.is_missing[offset % max_spread]
      } by {
        prove group.sample_at(start + offset) is none
      }

      prove group.has_hole(back.position - start, ahead.position - start)
      prove group.holds_estimate(back.position - start, position - start, ahead.position - start)
    }
  }
}
