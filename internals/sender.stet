// Gathers samples into groups, and deals each group into packets.

part specs/sender, lemmas/sender

import ./outbox { Outbox }
import ./packet { Position, Shape, are_covering, header_of, is_packet, sample_in }
import ./report { report_in }
import ./shuffle { Stride }
import ./spread { Settings, Spread, lane_on_turn, turn_of }
import ./timed { is_timed, plain_in, stamp_in }

pub type Sender {
  settings: Settings,
  pub readonly spread: Spread,  // The spread of the group that's being gathered.
  next_spread: Spread,
  pub readonly floor: Spread = 1,  // As it was set, even if the delay limit doesn't allow it.
  reported_spread: Spread,         // What the reports alone would make the next spread.
  latest_report: Position = 0,
  group_start: Position = 0,
  gathered: List<i16> = [],
  lanes: List<i16> = [],  // Scratch space, kept so that each group needn't allocate it.
  outbox: Outbox,

  // For proofs: every sample that was pushed, and every packet that was made, in order.
  pub readonly spoken: ProofOnly<List<i16>> = proof_only([]),
  made: ProofOnly<List<List<u8>>> = proof_only([]),
}
  claim @spoken.size == @group_start + @gathered.size and @spoken[@group_start..] == @gathered
  claim @outbox.packets.size <= @made.size
    and @outbox.packets == @made[@made.size - @outbox.packets.size..]
  claim are_dealt_from(@made, 0, @spoken[..@group_start])

  claim @gathered.size < @spread * @settings.samples_per_packet
  claim is_within_limit(@settings, @spread) and is_within_limit(@settings, @next_spread)
  claim every bytes in @outbox.packets { is_packet_within_limit(@settings, bytes) }

  // No waiting packet is older than its own group, and a frame for each packet that's behind it.
  claim every i, bytes in @outbox.packets {
    @group_start - header_of(bytes).start
      <= @longest_group() + @frames(@outbox.packets.size - 1 - i)
  }

  // The pace never holds a packet back for more than a frame.
  claim @outbox.frame == @settings.samples_per_packet
  claim @outbox.paid_for < @spoken.size + @settings.samples_per_packet

  // The next spread is the floor or what the reports ask for, whichever is wider, within the limit.
  claim is_within_limit(@settings, @reported_spread)
  claim @next_spread == max(@allowed_floor(), @reported_spread)

  // Each group begins with that spread, and then keeps it.
  claim if @gathered.is_empty() { @spread == @next_spread }
  claim every pub method {
    if old @gathered.size > 0 and @group_start == old @group_start { @spread == old @spread }
  }

  // The packets say so too.
  claim every pub method { @has_spreads_set_by(old self) }

  claim every pub method { @settings == old @settings }
  claim every pub method except [set_floor] { @floor == old @floor }
  claim every pub method except [hear, set_floor] { @next_spread == old @next_spread }
  claim every pub method except [hear] {
    @reported_spread == old @reported_spread and @latest_report == old @latest_report
  }

// Until it hears a report, a sender assumes the worst, and spreads as widely as it may.
pub fn Sender.new(settings: Settings) -> Sender {
  claim result.settings == settings and result.position() == 0 and result.latest_report == 0
  claim result.spoken.is_empty() and result.sent().is_empty() and result.backlog() == 0
  claim result.spread == 16 or not is_within_limit(settings, 2 * result.spread)
  claim result.floor == 1 and result.reported_spread == result.spread

  widest = settings.widest_spread()
  outbox = Outbox(settings.samples_per_packet)
  Sender { settings, spread: widest, next_spread: widest, reported_spread: widest, outbox }
}

// How many samples have been pushed.
pub fn Sender.position(self) -> Int {
  claim result == @spoken.size

  @group_start + @gathered.size
}

// Adds any number of samples to the stream. Each group that they complete becomes packets.
pub fn Sender.push(edit self, samples: [i16]) {
  claim @position() == (old self).position() + samples.size
  claim @spoken == old @spoken + samples and @sent() == (old self).sent()
  claim @backlog() == (old self).backlog() + samples.size
  claim @outbox.paid_for
    == if (old self).waiting() == 0 {
      max(old @outbox.paid_for, old @spoken.size)
    } else {
      old @outbox.paid_for
    }

  claim never panics except [packet.advance]
  claim terminates

  @outbox.write_off_if_empty(@position())
  var done: Size = 0
  while done < samples.size {
    // The samples so far have joined the stream, and nothing has left.
    invariant @spoken == old @spoken + samples[..done] and @sent() == (old self).sent()
    invariant @backlog() == (old self).backlog() + done
    invariant @spread == if @group_start == old @group_start { old @spread } else { @next_spread }
    decreases samples.size - done

    room = @spread * @settings.samples_per_packet - @gathered.size
    count = min(room, samples.size - done)
    more = samples[done..done + count]
    if count == room {
      @close_group(more)
    } else {
      @gathered.extend(more)
      @spoken = proof_only(@spoken + more)
    }

    done += count
  }
}

// Ends the current group early, so that all that was pushed is in packets. At the end of the
// stream, call it and then send every packet that's waiting.
pub fn Sender.flush(edit self) {
  claim @position() == (old self).position() and @gathered.is_empty()
  claim @spoken == old @spoken and @sent() == (old self).sent()
  claim @outbox.paid_for == old @outbox.paid_for
  claim never panics except [packet.advance]

  if not @gathered.is_empty() { @close_group([]) }
}

// Adds the group's last samples, and deals it into the outbox.
fn Sender.close_group(edit self, last: [i16]) {
  proved require 1 <= @gathered.size + last.size <= @spread * @settings.samples_per_packet
  claim @group_start == old @group_start + old @gathered.size + last.size and @gathered.is_empty()
  claim @spoken == old @spoken + last and @sent() == (old self).sent()
  claim @outbox.packets.size
    == old @outbox.packets.size + min(old @spread, old @gathered.size + last.size)
  claim (old @made).is_prefix_of(@made) and every bytes in @made[old @made.size..] {
    header_of(bytes).start == old @group_start and header_of(bytes).spread == old @spread
  }

  claim @settings == old @settings and @outbox.paid_for == old @outbox.paid_for
  claim @floor == old @floor and @reported_spread == old @reported_spread
  claim @next_spread == old @next_spread and @latest_report == old @latest_report

  @gathered.extend(last)
  end = packet.advance(@group_start, @gathered.size)
  shape = Shape { start: @group_start, size: @gathered.size, spread: @spread }
  stride = shuffle.stride_for(shape.spread, shape.size)
  padded_size = shape.spread * stride
  @gathered.grow_to(padded_size, 0)
  @lanes.grow_to(padded_size, 0)
  shuffle.deal(shape.spread, stride, @gathered, edit @lanes[..padded_size])

  spec waiting = @outbox.packets.size
  spec samples = @gathered[..shape.size]
  pack(shape, stride, @lanes[..padded_size], proof_only(samples), edit @outbox)
  @made = proof_only(@made + @outbox.packets[waiting..])
  @spoken = proof_only(@spoken + last)
  prove @spoken[..end] == (old @spoken)[..@group_start] + samples

  @gathered.clear()
  @group_start = end
  @spread = @next_spread
}

// Adds a packet for each lane that has a sample. `samples` is the group that the lanes came from.
fn pack(
  shape: Shape,
  stride: Stride,
  lanes: [i16],
  samples: ProofOnly<List<i16>>,
  edit outbox: Outbox,
) {
  require lanes.size == shape.spread * stride, shape.size <= lanes.size
  proved require samples.size == shape.size
  proved require every i, sample in samples {
    lanes[i % shape.spread * stride + i / shape.spread] == sample
  }

  claim outbox.frame == old outbox.frame and outbox.paid_for == old outbox.paid_for
  claim (old outbox.packets).is_prefix_of(outbox.packets)
  claim outbox.packets.size == old outbox.packets.size + min(shape.spread, shape.size)
  claim are_dealt_from(outbox.packets[old outbox.packets.size..], shape.start, samples)
  claim every bytes in outbox.packets[old outbox.packets.size..] {
    header_of(bytes).has_same_group(shape.header(0))
  }

  for turn in 0..shape.spread {
    spec added = outbox.packets[old outbox.packets.size..]

    // The packets so far are those of the earlier turns, in order.
    invariant are_in_sending_order(added)
    invariant added.size == lanes_before(shape.spread, min(shape.spread, shape.size), turn)
    invariant every bytes in added {
      is_cut_from(bytes, shape.start, samples)
        and header_of(bytes).has_same_group(shape.header(0))
        and turn_of(shape.spread, header_of(bytes).lane) < turn
    }

    invariant every offset in 0..shape.size {
      if turn_of(shape.spread, offset % shape.spread) < turn {
        are_covering(added, shape.start + offset)
      }
    }

    lane = lane_on_turn(shape.spread, turn)
    proof one_lane_a_turn(shape.spread, min(shape.spread, shape.size), turn, lane)
    row = lanes[lane * stride..lane * stride + shape.lane_size(lane)]
    if row.is_empty() { continue }
    bytes = packet.encode(shape, lane, row)
    outbox.add(bytes, shape.start)
  }
}

// Takes the next packet, if it's time to send it. In a live call, take all that are due after each
// push. `next_push` is the most samples that you'll push before you ask again.
//
// A packet comes due for each frame that's pushed. One that can't wait for the next push comes due
// sooner, and a group that can't ends early.
pub fn Sender.due_packet(edit self, next_push: Size) -> List<u8>? {
  claim never panics except [packet.advance]
  claim @spoken == old @spoken
  claim match result {
    some(bytes) => @sent() == (old self).sent() + [bytes]
    none => @sent() == (old self).sent()
  }

  // What's kept back will still be within the limit after the next push.
  claim if result is none {
    @has_sent_all_older_than(@settings.delay_limit - next_push + 1)
  }

  // A group that can wait is left open, and a packet that can wait leaves only at the pace.
  claim if old @gathered.size + next_push <= @settings.delay_limit { @gathered == old @gathered }
  claim match result {
    some(bytes) => (old self).unpaid() > 0 or not @could_keep(bytes, next_push)
    none => @unpaid() <= 0 and ((old self).unpaid() <= 0 or @waiting() == 0)
  }

  claim if result is not none { @has_paid_since(old self) }

  // The samples before this position would be over the delay limit by the end of the next push.
  hurry_before = @position() + next_push - @settings.delay_limit
  if @group_start < hurry_before { @flush() }
  due = @outbox.take_due(@position(), hurry_before)
  if due is none {
    proof earlier_groups_have_left(self)
  }

  due
}

// Takes the next packet, if one is waiting, whether or not it's due.
pub fn Sender.next_packet(edit self) -> List<u8>? {
  claim never panics
  claim if result is some(bytes) { is_packet_within_limit(@settings, bytes) }
  claim @spoken == old @spoken
  claim if result is not none {
    @backlog() == (old self).backlog() - @frames(1)
  } else {
    @backlog() < @longest_group()
  }

  claim match result {
    some(bytes) => @sent() == (old self).sent() + [bytes] and is_cut_from(bytes, 0, @spoken)
    none => identical(self, old self) and are_dealt_from(@sent(), 0, @spoken[..@group_start])
  }

  claim if result is not none { @has_paid_since(old self) }

  @outbox.take_next(@position())
}

// Turns one of this sender's packets into a timed one, for a Listener. Call it as the packet
// leaves, since the stamp is how many samples have been pushed by now.
pub fn Sender.stamp(self, plain: [u8]) -> List<u8> {
  claim never panics
  claim stamp_in(result) == @spoken.size and plain_in(result) == plain
  claim if is_cut_from(plain, 0, @spoken) and @spoken.size <= 1 << 61 { is_timed(result) }

  timed.encode(u64(@position()), plain)
}

pub data BadReport {}

pub BadReport is Shown {
  fn text(self) -> Text { "the bytes aren't a loss report" }
}

// Takes a receiver's report, which sets the spread of the groups that haven't begun. It returns
// false and does nothing if the report is no newer than one that it has used. It does the same if
// the report is about samples that were never pushed, since every true one would then look old.
pub fn Sender.hear(edit self, bytes: [u8]) -> ignorable Bool fails BadReport {
  claim @spoken == old @spoken and @sent() == (old self).sent()
  claim @backlog() == (old self).backlog()
  claim never panics
  claim fails == (report_in(bytes) is none)
  claim if fails or not result { identical(self, old self) }
  claim if succeeds and report_in(bytes) is some(it) {
    result == (old @latest_report < it.position <= @position())
  }

  claim if succeeds and result and report_in(bytes) is some(it) {
    @latest_report == it.position and suits_burst(@settings, @reported_spread, it.longest_burst)
  }

  // No report narrows the spread to less than the floor, even one that the limit doesn't allow.
  claim if @spread < old @spread { @spread >= @floor }
  claim if @next_spread < old @next_spread { @next_spread >= @floor }

  heard = report.decode(bytes) else fail BadReport {}
  if heard.position <= @latest_report or heard.position > @position() { return false }
  @latest_report = heard.position
  @choose_spread(@floor, heard.spread_needed(@settings.widest_spread()))
  true
}

pub data BadFloor {}

pub BadFloor is Shown {
  fn text(self) -> Text { "the floor must be 1, 2, 4, 8 or 16" }
}

// Sets the narrowest spread for the groups that haven't begun, as far as the delay limit allows.
// It fails, and changes nothing, unless the floor is 1, 2, 4, 8 or 16.
pub fn Sender.set_floor(edit self, floor: Int) fails BadFloor {
  claim never panics
  claim succeeds == (floor is 1 | 2 | 4 | 8 | 16)
  claim if succeeds { @floor == floor } else { identical(self, old self) }
  claim if succeeds and is_within_limit(@settings, floor) { @next_spread >= floor }
  claim identical(self, Sender {
    ..old self,
    floor: @floor,
    spread: @spread,
    next_spread: @next_spread,
  })

  narrowest = Spread.of(floor) else fail BadFloor {}
  @choose_spread(narrowest, @reported_spread)
}

// Gives the groups that haven't begun the wider of the two spreads, within the delay limit.
fn Sender.choose_spread(edit self, floor: Spread, reported: Spread) {
  proved require is_within_limit(@settings, reported)

  @floor = floor
  @reported_spread = reported
  @next_spread = min(max(floor, reported), @settings.widest_spread())
  if @gathered.is_empty() { @spread = @next_spread }
}
