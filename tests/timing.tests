// Runs listeners beside a slow model of the timing rules, and through calls that mustn't be late.

import random
import spreader { Audio, Listener, Receiver, Settings }

import ./call { Flight, Outcome, flights_of, outcome_of, plenty }
import ./drawn { Frames, Percent, drawn_settings, hear_drawn_report, noise }
import ./speaker { Speaker }
import ./wire { forged_packet, header_of, plain_of, positions_of, restamped, stamp_of, stamped }

// The rules for keeping time, with a plain receiver to play what they say is due.
type Model {
  wait: Int,
  max_lead: Int,
  may_join: Bool,
  receiver: Receiver,
  times: List<Int> = [],
  lags: List<Int> = [],
  stamps: List<Int> = [],
  ends: List<Int> = [],
  asks: List<Int> = [],
  moving_lag: Int? = none,
}

fn Model.taken(self, time: Int) -> Int { max(time, @times.max() else time) }

fn Model.least_lag(self) -> Int? { @lags.last_items(100).min() }

fn Model.point(self, time: Int) -> Int? {
  @taken(time) - (try (@moving_lag else @least_lag())) - @wait
}

fn Model.receive(edit self, bytes: [u8], time: Int) -> Outcome {
  if stamp_of(bytes) < header_of(bytes).end { return :malformed }
  if @may_join { _ = @receiver.play(header_of(bytes).start) }
  @may_join = false

  origin = max(@receiver.position, @point(time) else 0)
  if header_of(bytes).start > origin + @max_lead { return :too_early }
  outcome = outcome_of(() => @receiver.receive(plain_of(bytes)))
  if outcome == :late and @stamps.any(stamp => stamp_of(bytes) < stamp) { return :late }
  if outcome is :stored | :late {
    @stamps.push(stamp_of(bytes))
    @lags.push(@taken(time) - stamp_of(bytes))
    @ends.push(header_of(bytes).end)
    @times.push(time)
  }

  outcome
}

fn Model.ask(edit self, time: Int, most: Size) -> spreader.Answer {
  if @moving_lag is some(lag) and @least_lag() is some(least) and @asks.last() is some(last) {
    step = (@taken(time) - last).ceil_div(100)
    @moving_lag = if least >= lag { least } else { lag - min(step, lag - least) }
  }

  @asks.push(@taken(time))
  @times.push(time)
  var due = 0
  if @point(time) is some(point) and @ends.max() is some(end) {
    while @receiver.position + due < point and @receiver.position + due < end { due += 1 }
  }

  audio = @receiver.play(min(due, most))
  if @moving_lag is none and not audio.samples.is_empty() { @moving_lag = @least_lag() }
  spreader.Answer { audio, more_due: due - audio.samples.size }
}

fn Model.play(edit self, count: Size) -> Audio {
  if count > 0 { @may_join = false }
  @receiver.play(count)
}

// A whole call's samples and timed packets, from a speaker who keeps the delay limit.
data Speech { voice: List<i16>, packets: List<List<u8>> }

fn drawn_speech(edit rng: random.Rng, settings: Settings, frames: Int) -> Speech {
  voice = noise(edit rng, frames * settings.samples_per_packet)
  var speaker = Speaker(settings, 1 + rng.below(1 + rng.below(settings.delay_limit)))
  while speaker.sender.position() < voice.size {
    rest = voice[speaker.sender.position()..]
    speaker.sender.push(rest.first_items(rng.below(speaker.largest_push + 1)))
    if rng.below(20) == 0 { speaker.sender.flush() }
    if rng.below(8) == 0 { hear_drawn_report(edit rng, edit speaker.sender) }
    speaker.send_due()
  }

  Speech { voice, packets: speaker.hang_up() }
}

// Packets are short here, so that a margin of up to 255 spans many of them.
type ShortPacketSize = Int where 1 <= it <= 20

test "a listener agrees with the model, whatever the network and the caller do" (
  seed: u64,
  packet_size: ShortPacketSize,
  limit: Frames,
  margin: u8,
  max_lead: u16,
  joins: Bool,
) {
  var rng = random.new(seed)
  settings = drawn_settings(edit rng, packet_size, limit)
  packets = drawn_speech(edit rng, settings, 400).packets
  var listener = Listener(settings, margin, max_lead, joins)
  var model = Model {
    wait: settings.delay_limit + margin,
    max_lead,
    may_join: joins,
    receiver: Receiver(settings),
  }

  var next = rng.below(20), lag = rng.below(10_000) - 5000
  while next < packets.size {
    time = stamp_of(packets[next]) + lag + rng.below(4 * packet_size)
    match rng.below(100) {
      0 => next += rng.below(40)
      1 => lag += rng.below(200) - 80
      2 => {
        count = rng.below(3) * rng.below(20)
        expect listener.play(count) == model.play(count)
      }
      3..=40 => {
        most = rng.below(6 * packet_size)
        expect listener.ask(time, most) == model.ask(time, most)
      }
      else => {
        // Most packets come in order. Some come again, and some have the wrong stamp.
        var bytes =
          copy packets[if rng.below(8) == 0 { max(next - rng.below(50), 0) } else { next }]
        if rng.below(50) == 0 {
          bytes = restamped(bytes, header_of(bytes).end - 1 + rng.below(3))
        }

        expect outcome_of(() => listener.receive(bytes, time)) == model.receive(bytes, time)
        if rng.below(8) > 0 { next += 1 }
      }
    }

    expect listener.position() == model.receiver.position
  }
}

test "with lags within the margin, all that arrives is heard, and nothing that wasn't spoken" (
  seed: u64,
  packet_size: ShortPacketSize,
  limit: Frames,
  margin: u8,
  loss: Percent,
  joins: Bool,
) {
  var rng = random.new(seed)
  settings = drawn_settings(edit rng, packet_size, limit)
  Speech { voice, packets } = drawn_speech(edit rng, settings, 200)

  // The lags keep to the two ends of the margin, where a mistake would show.
  flights = flights_of(packets[rng.below(10)..], _ => {
    lag = rng.below(2) * margin - 300
    if rng.below(100) >= loss { lag } else { none }
  })

  start = if joins and flights.first() is some(first) { header_of(first.bytes).start } else { 0 }
  var listener = Listener(settings, margin, joins: joins)
  var heard = Audio { samples: [], estimated: [] }, has_arrived = List.filled(voice.size, false)
  var end = start
  for Flight { time, bytes } in flights {
    // The worst time for an ask is just before a packet.
    if rng.below(4) > 0 { append(edit heard, listener.ask(time, rng.below(100)).audio) }
    expect listener.receive(bytes, time)
      == (if header_of(bytes).start < start { :late } else { :stored })
    for position in positions_of(bytes) { has_arrived[position] = true }
    end = max(end, header_of(bytes).end)
  }

  append(edit heard, listener.ask(Int.max_value(), plenty).audio)
  expect heard.samples.size == end - start
  for i, sample in heard.samples {
    expect heard.estimated[i] == not has_arrived[start + i]
    expect heard.estimated[i] or sample == voice[start + i]
  }
}

test "copies of earlier packets change nothing that's heard, however many and whenever they come" (
  seed: u64,
  packet_size: ShortPacketSize,
  limit: Frames,
  margin: u8,
  joins: Bool,
) {
  var rng = random.new(seed)
  settings = drawn_settings(edit rng, packet_size, limit)
  var listener = Listener(settings, margin, joins: joins), spared = copy listener
  var given = List<List<u8>>(), lag = rng.below(10_000) - 5000
  for bytes in drawn_speech(edit rng, settings, 200).packets {
    if rng.below(50) == 0 { lag += rng.below(200) - 80 }
    time = stamp_of(bytes) + lag + rng.below(4 * packet_size)
    expect listener.ask(time, 1000) == spared.ask(time, 1000)
    if rng.below(10) == 0 { continue }
    expect listener.receive(bytes, time) == spared.receive(bytes, time)
    given.push(bytes)

    earlier = given.count(other => stamp_of(other) < stamp_of(bytes))
    if earlier > 0 and rng.below(20) == 0 {
      copy_time = time + rng.below(2) * rng.below(100_000)
      for _ in 0..rng.below(150) {
        expect listener.receive(given[rng.below(earlier)], copy_time) != :stored
      }
    }
  }

  expect listener.report() == spared.report()
}

fn append(edit audio: Audio, more: Audio) {
  audio.samples.extend(more.samples)
  audio.estimated.extend(more.estimated)
}

// A forged packet is a group of one sample, stamped `wait` after that sample's position.
data Forgery { start: Int, wait: Int, time: Int }

// `resend` picks one of the packets that counted, and gives it again at a time.
type Attack = forge(Forgery) | resend(u8, Int) | garbage(List<u8>, Int) | ask(Int, u8) | play(u8)
type NotNegative = Int where it >= 0

fn Forgery.bytes(self) -> List<u8> { stamped(forged_packet(@start), @start +% @wait) }

test "no bytes or times crash a listener, and a packet that doesn't count changes nothing" (
  attacks: List<Attack>,
  margin: NotNegative,
  max_lead: NotNegative,
  joins: Bool,
) {
  var listener = Listener(Settings(4, each(4, Int.max_value())), margin, max_lead, joins)
  var spared = copy listener, counted = List<List<u8>>()
  for attack in attacks + [:ask(Int.max_value(), 255), :play(255)] {
    (bytes, time) = match attack {
      :forge(forgery) => (forgery.bytes(), forgery.time)
      :resend(pick, at) => {
        if counted.is_empty() { continue }
        (copy counted[Int(pick) % counted.size], at)
      }
      :garbage(garbage, at) => (copy garbage, at)
      :ask(at, most) => {
        answer = listener.ask(at, most)
        expect answer.audio.samples.size <= most and answer == spared.ask(at, most)
        continue
      }
      :play(count) => {
        expect listener.play(count) == spared.play(count)
        continue
      }
    }

    outcome = outcome_of(() => listener.receive(bytes, time))
    counts = outcome == :stored
      or (outcome == :late and counted.all(other => stamp_of(other) <= stamp_of(bytes)))
    if counts {
      spared.receive(bytes, time)
      counted.push(bytes)
    }
  }

  expect listener.report() == spared.report()
}
