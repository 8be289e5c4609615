// Plays the groups that a receiver holds, and the gaps between them.

part of receiver

// estimated[i] is true if samples[i] didn't arrive in time.
pub data Audio { samples: List<i16>, estimated: List<Bool> }

// Plays the next `count` samples, whether or not they've arrived.
pub fn Receiver.play(edit self, count: Size) -> Audio {
  claim result.samples.size == count and @position == old @position + count
  claim (old self).is_played_as(result.samples, result.estimated) and @keeps_the_rest_of(old self)
  claim (old self).is_estimated_as(result.samples, result.estimated)
  claim never panics except [packet.advance]

  var audio = Audio { samples: List.filled(count, i16(0)), estimated: List.filled(count, false) }
  @play_into(edit audio.samples, edit audio.estimated)
  audio
}

// Like play, but fills the caller's buffers, which have to be the same size.
pub fn Receiver.play_into(edit self, edit samples: [i16], edit estimated: [Bool]) {
  require estimated.size == samples.size
  claim @position == old @position + samples.size
  claim (old self).is_played_as(samples, estimated) and @keeps_the_rest_of(old self)
  claim (old self).is_estimated_as(samples, estimated)
  claim never panics except [packet.advance]
  claim never allocates
  claim terminates

  var done: Size = 0
  while done < samples.size {
    invariant @position == old @position + done and @keeps_the_rest_of(old self)
    invariant (old self).is_played_as(samples[..done], estimated[..done])

    // Dropping a group that's played out doesn't change which neighbors the estimates are owed.
    invariant (old self).is_estimated_as(samples[..done], estimated[..done])
      and @keeps_the_neighbors_of(old self)
    decreases samples.size - done

    spec earlier = self
    spec start = done
    done += if @groups.first() is some(next) and next.shape.start <= @position {
      @play_group(edit samples[done..], edit estimated[done..])
    } else {
      @play_gap(edit samples[done..], edit estimated[done..])
    }

    prove every i in start..done {
      if estimated[i] { (old self).is_right_estimate(samples[i], old @position + i) }
    } by {
      estimate_was_right(old self, earlier, samples[i], old @position + i)
    }
  }
}

// Plays as much of the first group as there's room for, and returns how many samples that was.
fn Receiver.play_group(edit self, edit samples: [i16], edit estimated: [Bool]) -> Size {
  proved require estimated.size == samples.size > 0
  proved require @groups.size > 0 and @groups[0].shape.start <= @position
  claim 0 < result <= samples.size and @position == old @position + result
  claim (old self).is_played_as(samples[..result], estimated[..result])
  claim (old self).is_estimated_as(samples[..result], estimated[..result])
  claim @keeps_the_rest_of(old self) and @keeps_the_neighbors_of(old self)
  claim @stored == old @stored and @has_setup_of(old self)

  after = @first_arrived_in(1)
  edit group = @groups[0]
  count = min(samples.size, group.shape.end() - @position)
  from = @position - group.shape.start
  group.play(from, @previous, after, edit samples[..count], edit estimated[..count])
  prove every i in 0..count {
    if estimated[i] { (old self).is_right_estimate(samples[i], @position + i) }
  } by {
    estimate_in_group(old self, samples[i], @position + i, after)
  }

  prove every position: Int, sample: i16 {
    @holds(position, sample) == (old self).holds(position, sample)
  }

  if @position + count == group.shape.end() { @finish_group() } else { @position += count }
  count
}

// Moves to the end of the first group, counts its losses for good, and drops it.
fn Receiver.finish_group(edit self) {
  require @groups.size > 0
  claim @position == (old @groups)[0].shape.end()
  claim @keeps_the_rest_of(old self) and @keeps_the_neighbors_of(old self)
  claim @stored == old @stored and @has_setup_of(old self)

  proof first_group_is_alone(self)
  proof covering_is_carrying(@stored)
  group = @groups.pop_front() else never
  @position = group.shape.end()
  last = group.last_arrived()
  @previous = last
  @losses.note_gap(@settled, group.shape.start)
  spec noted = @losses.entries
  @losses.note_group(group)
  prove is_true_account(@losses.entries, @stored, @start, @position) by {
    gap_extends_account(old self, group.shape.start)
    group_extends_account(old self, noted, @losses.entries[noted.size..])
  }

  prove (old self).holds(last.position, last.value)
  prove every position in @settled..@position {
    if are_covering(@stored, position) {
      group.sample_at(position) is not none and position <= last.position
    }
  }

  @settled = @position
  proof neighbors_outlast_group(old self, self)
}

fn Receiver.first_arrived_in(self, index: Size) -> Neighbor? {
  if index < @groups.size { @groups[index].first_arrived() } else { none }
}

// Plays up to the next group that has a packet, and returns how many samples that was.
fn Receiver.play_gap(edit self, edit samples: [i16], edit estimated: [Bool]) -> Size {
  proved require estimated.size == samples.size > 0
  proved require @groups.size == 0 or @position < @groups[0].shape.start
  claim 0 < result <= samples.size and @position == old @position + result
  claim (old self).is_played_as(samples[..result], estimated[..result])
  claim (old self).is_estimated_as(samples[..result], estimated[..result])
  claim @keeps_the_rest_of(old self) and @keeps_the_neighbors_of(old self)
  claim @stored == old @stored and @has_setup_of(old self)

  var count = samples.size
  if @groups.first() is some(next) { count = min(count, next.shape.start - @position) }

  estimate.fill_hole(@previous, @first_arrived_in(0), @position, edit samples[..count])
  estimated[..count].fill(true)
  prove every i in 0..count { @is_right_estimate(samples[i], @position + i) } by {
    estimate_in_gap(self, samples[i], @position + i)
  }

  @position = packet.advance(@position, count)
  count
}
