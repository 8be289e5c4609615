// Gathers samples into groups, and deals each group into packets.

import ./packet { Position, Shape }
import ./report { report_in }
import ./shuffle
import ./spread { Settings, Spread, lane_on_turn }

pub type Sender {
  settings: Settings,
  pub readonly spread: Spread,  // The spread of the group that's being gathered.
  next_spread: Spread,
  latest_report: Position = 0,
  group_start: Position = 0,
  gathered: List<i16> = [],
  lanes: List<i16> = [],  // Scratch space, kept so that each group needn't allocate it.
  outbox: Deque<List<u8>> = Deque(),
}
  claim @gathered.size < @spread * @settings.samples_per_packet
  claim is_within_limit(@settings, @spread) and is_within_limit(@settings, @next_spread)
  claim every bytes in @outbox.items() { is_packet_within_limit(@settings, bytes) }

  // Each group begins with the spread that the latest report asked for, and then keeps it.
  claim if @gathered.is_empty() { @spread == @next_spread }
  claim every pub method {
    if old @gathered.size > 0 and @group_start == old @group_start { @spread == old @spread }
  }

  claim every pub method { @settings == old @settings }
  claim every pub method except [hear] {
    @next_spread == old @next_spread and @latest_report == old @latest_report
  }

spec fn is_within_limit(settings: Settings, spread: Int) -> Bool {
  (2 * spread - 1) * settings.samples_per_packet <= settings.delay_limit
}

// Whether a spread is the narrowest that's at least twice a burst, and at least 2, as far as the
// limit allows.
spec fn suits_burst(settings: Settings, spread: Int, burst: Int) -> Bool {
  wanted = max(2, 2 * burst)
  is_widest = spread == 16 or not is_within_limit(settings, 2 * spread)
  (spread >= wanted or is_widest) and spread / 2 < wanted
}

// The spread in the packet's header fits the limit, and it carries at most a frame of samples.
spec fn is_packet_within_limit(settings: Settings, bytes: [u8]) -> Bool {
  13 < bytes.size <= 13 + 2 * settings.samples_per_packet and is_within_limit(settings, bytes[1])
}

pub data BadReport {}

pub BadReport is Shown {
  fn text(self) -> Text { "the bytes aren't a loss report" }
}

// Until it hears a report, a sender assumes the worst, and spreads as widely as it may.
pub fn Sender.new(settings: Settings) -> Sender {
  claim result.settings == settings and result.position() == 0 and result.latest_report == 0
  claim result.spread == 16 or not is_within_limit(settings, 2 * result.spread)

  widest = settings.widest_spread()
  Sender { settings, spread: widest, next_spread: widest }
}

// How many samples have been pushed.
pub fn Sender.position(self) -> Int { @group_start + @gathered.size }

// Adds any number of samples to the stream. Each group that they complete becomes packets.
pub fn Sender.push(edit self, samples: [i16]) {
  claim @position() == (old self).position() + samples.size
  claim terminates

  var done: Size = 0
  while done < samples.size {
    decreases samples.size - done

    room = @spread * @settings.samples_per_packet - @gathered.size
    count = min(room, samples.size - done)
    more = samples[done..done + count]
    if count == room { @close_group(more) } else { @gathered.extend(more) }
    done += count
  }
}

// Ends the current group early, so that all that was pushed is in packets. Call it at the end of
// the stream, and then send every packet that's waiting.
pub fn Sender.flush(edit self) {
  claim @position() == (old self).position() and @gathered.is_empty()

  if not @gathered.is_empty() { @close_group([]) }
}

// Adds the group's last samples, and deals it into the outbox.
fn Sender.close_group(edit self, last: [i16]) {
  proved require 1 <= @gathered.size + last.size <= @spread * @settings.samples_per_packet
  claim @group_start == old @group_start + old @gathered.size + last.size and @gathered.is_empty()
  claim @settings == old @settings
  claim @next_spread == old @next_spread and @latest_report == old @latest_report

  @gathered.extend(last)
  end = packet.advance(@group_start, @gathered.size)
  shape = Shape { start: @group_start, size: @gathered.size, spread: @spread }
  stride = shuffle.stride_for(shape.spread, shape.size)
  padded_size = shape.spread * stride
  @gathered.grow_to(padded_size, 0)
  @lanes.grow_to(padded_size, 0)
  shuffle.deal(shape.spread, stride, @gathered, edit @lanes[..padded_size])

  for turn in 0..shape.spread {
    lane = lane_on_turn(shape.spread, turn)
    samples = @lanes[lane * stride..lane * stride + shape.lane_size(lane)]
    if not samples.is_empty() { @outbox.push_back(packet.encode(shape, lane, samples)) }
  }

  @gathered.clear()
  @group_start = end
  @spread = @next_spread
}

// Takes the next packet to send, if one is waiting. Take one for each frame that you push. That
// spaces a group's packets out, so that a short outage can't catch them all.
pub fn Sender.next_packet(edit self) -> List<u8>? {
  claim if result is some(bytes) { is_packet_within_limit(@settings, bytes) }

  @outbox.pop_front()
}

// Takes a receiver's report, which sets the spread of the groups that haven't begun. It returns
// false and does nothing if the report is no newer than one that it has used. It does the same if
// the report is about samples that were never pushed, since every true one would then look old.
pub fn Sender.hear(edit self, bytes: [u8]) -> ignorable Bool fails BadReport {
  claim fails == (report_in(bytes) is none)
  claim if fails or not result { identical(self, old self) }
  claim if succeeds and report_in(bytes) is some(it) {
    result == (old @latest_report < it.position <= @position())
  }

  claim if succeeds and result and report_in(bytes) is some(it) {
    @latest_report == it.position and suits_burst(@settings, @next_spread, it.longest_burst)
  }

  heard = report.decode(bytes) else fail BadReport {}
  if heard.position <= @latest_report or heard.position > @position() { return false }
  @latest_report = heard.position
  @next_spread = heard.spread_needed(@settings.widest_spread())
  if @gathered.is_empty() { @spread = @next_spread }
  true
}
