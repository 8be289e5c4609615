// Runs whole calls through the package as a user sees it, beside a slow model of the rules.

import random
import spreader { Receiver, Sender, Settings }

import ./drawn {
  Frames, PacketSize, Percent, drawn_settings, hear_drawn_report, noise, set_drawn_floor,
}
import ./speaker { take_waiting }
import ./wire { burst_of, forged_packet, header_of, positions_of, spread_of }

// What a receiver should play, given the samples that were spoken and those that got through.
type Model { input: List<i16>, arrived: Set<Int> = Set(), played: Int = 0 }

fn Model.receive(edit self, bytes: [u8]) -> spreader.Arrival {
  positions = positions_of(bytes)
  if positions.all(position => position < @played) { return :late }
  if @arrived.has(positions[0]) { return :repeated }
  @arrived.extend(positions)
  :stored
}

// The distance to the nearest arrived sample in a direction, and its value. It's silence from 16
// on.
fn Model.neighbor(self, direction: Int) -> (F64, F64) {
  for distance in 1..16 {
    position = @played + direction * distance
    if @arrived.has(position) { return (F64(distance), F64(@input[position])) }
  }

  (16.0, 0.0)
}

fn Model.estimate(self) -> F64 {
  (back, before) = @neighbor(-1)
  (ahead, after) = @neighbor(1)
  if back + ahead <= 16.0 {
    before + (after - before) * back / (back + ahead)
  } else {
    before * (1.0 - back / 16.0) + after * (1.0 - ahead / 16.0)
  }
}

fn Model.check(edit self, audio: spreader.Audio, count: Int) {
  expect audio.samples.size == count and audio.estimated.size == count
  for i, sample in audio.samples {
    expect audio.estimated[i] == not @arrived.has(@played)
    if audio.estimated[i] {
      // Rounding the weights and rounding the result each cost up to a half.
      expect (F64(sample) - @estimate()).abs() <= 1.0
    } else {
      expect sample == @input[@played]
    }

    @played += 1
  }
}

test "a call over a network that loses, repeats and reorders agrees with the model" (
  seed: u64,
  packet_size: PacketSize,
  limit: Frames,
  loss: Percent,
  sets_floors: Bool,
) {
  var rng = random.new(seed)
  settings = Settings(packet_size, limit * packet_size)
  var sender = Sender(settings), receiver = Receiver(settings)
  var model = Model { input: noise(edit rng, rng.below(80 * packet_size)) }
  var in_flight = List<List<u8>>()
  lag = rng.below(40 * packet_size)

  while model.played < model.input.size {
    pushed = sender.position()
    sender.push(model.input[pushed..min(pushed + rng.below(3 * packet_size), model.input.size)])
    is_over = sender.position() == model.input.size
    if is_over or rng.below(50) == 0 { sender.flush() }
    if rng.below(8) == 0 { sender.hear(receiver.report()) }
    if rng.below(8) == 0 { hear_drawn_report(edit rng, edit sender) }
    if sets_floors and rng.below(8) == 0 { set_drawn_floor(edit rng, edit sender) }

    for bytes in take_waiting(edit sender) {
      if rng.below(100) >= loss { in_flight.push(bytes) }
    }

    for _ in 0..rng.below(6) {
      if in_flight.is_empty() { break }
      pick = rng.below(in_flight.size)
      expect receiver.receive(in_flight[pick]) == model.receive(in_flight[pick])
      if rng.below(4) > 0 { in_flight.remove(pick) }
    }

    due = sender.position() - (if is_over { 0 } else { lag }) - model.played
    count = rng.below(max(min(due, 5 * packet_size), 0) + 1)
    model.check(receiver.play(count), count)
  }

  expect receiver.position == model.input.size
}

test "a packet a frame is in time for a receiver that waits just the limit, whatever the reports" (
  seed: u64,
  packet_size: PacketSize,
  limit: Frames,
) {
  var rng = random.new(seed)
  settings = Settings(packet_size, limit * packet_size)
  var sender = Sender(settings), receiver = Receiver(settings)
  input = noise(edit rng, 100 * packet_size)

  // On each tick a frame has just been spoken, and one packet crosses the network at once.
  for tick in 1..=100 {
    sender.push(input[(tick - 1) * packet_size..tick * packet_size])
    if rng.below(4) == 0 { hear_drawn_report(edit rng, edit sender) }
    if sender.next_packet() is some(bytes) { expect receiver.receive(bytes) == :stored }
    if tick >= limit {
      audio = receiver.play(packet_size)
      expect audio.samples == input[(tick - limit) * packet_size..][..packet_size]
      expect not audio.estimated.has(true)
    }
  }
}

test "a receiver that plays only what has reached the limit misses nothing, with any pushes" (
  seed: u64,
  packet_size: PacketSize,
  frames: Frames,
) {
  var rng = random.new(seed)
  settings = drawn_settings(edit rng, packet_size, frames)
  var sender = Sender(settings), receiver = Receiver(settings)
  input = noise(edit rng, 100 * packet_size)
  var frames_paced = 0

  while sender.position() < input.size {
    pushed = sender.position()
    sender.push(input[pushed..min(pushed + rng.below(3 * packet_size), input.size)])
    if rng.below(4) == 0 { hear_drawn_report(edit rng, edit sender) }
    while frames_paced < sender.position() / packet_size {
      if sender.next_packet() is some(bytes) { expect receiver.receive(bytes) == :stored }
      frames_paced += 1
    }

    played = receiver.position
    audio = receiver.play(max(sender.position() - settings.delay_limit + 1 - played, 0))
    expect audio.samples == input[played..receiver.position] and not audio.estimated.has(true)
  }
}

test "the spread widens for a burst, and narrows once the network has been calm" {
  settings = Settings(2, 62)
  var sender = Sender(settings), receiver = Receiver(settings)
  var spreads = List<Int>()
  for tick in 0..700 {
    sender.push([1, 2])
    if sender.next_packet() is some(bytes) {
      expect not spreader.is_report(bytes)
      spreads.push(spread_of(bytes))
      if not (100 <= tick < 103) { receiver.receive(bytes) }
    }

    if tick >= 30 { _ = receiver.play(2) }
    expect spreader.is_report(receiver.report())
    if tick % 10 == 0 { sender.hear(receiver.report()) }
  }

  spreads.dedup()
  expect spreads == [16, 2, 8, 2]
}

// A packet as the sender made it, and whether the receiver has stored it.
data Sent { bytes: List<u8>, group_start: Int, group_end: Int, is_stored: Bool = false }

// All the packets of a call in sending order, with changes of spread and some short groups.
fn send_call(edit rng: random.Rng, settings: Settings, frames: Int) -> List<Sent> {
  var sender = Sender(settings), sent = List<Sent>()
  for frame in 1..=frames {
    sender.push(noise(edit rng, settings.samples_per_packet + rng.below(2)))
    if frame == frames or rng.below(50) == 0 { sender.flush() }
    if rng.below(8) == 0 { hear_drawn_report(edit rng, edit sender) }
    for bytes in take_waiting(edit sender) {
      header = header_of(bytes)
      sent.push(Sent { bytes, group_start: header.start, group_end: header.end })
    }
  }

  sent
}

// The burst that a report should give. It depends on which packets were stored, and not on when.
fn burst_to_report(sent: [Sent], played: Int, packet_size: Int) -> Int {
  period = 250 * packet_size
  var run = 0, longest = 0
  for group in sent.chunks_by(packet => packet.group_start) {
    (start, end) = (group[0].group_start, min(group[0].group_end, played))
    if start >= played { break }
    is_recent = end / period >= played / period - 1

    if not group.any(packet => packet.is_stored) {
      run += end - start
      if is_recent { longest = max(longest, run) }
    } else if group[0].group_end <= played {
      for packet in group {
        run = if packet.is_stored { 0 } else { run + packet_size }
        if is_recent { longest = max(longest, run) }
      }
    }
  }

  min(longest.ceil_div(packet_size), 255)
}

// The most packets missing in a row that the receiver has to know of, since it has played their
// groups to the end and stored a packet of each.
fn longest_known_burst(sent: [Sent], played: Int) -> Int {
  var run = 0, longest = 0
  for group in sent.chunks_by(packet => packet.group_start) {
    if group[0].group_end > played { break }
    is_known = group.any(packet => packet.is_stored)
    for packet in group {
      run = if is_known and not packet.is_stored { run + 1 } else { 0 }
      longest = max(longest, run)
    }
  }

  longest
}

fn check_report(receiver: Receiver, sent: [Sent], packet_size: Int) {
  burst = burst_of(receiver.report())

  // Whatever the rule, that many packets in a row have to be really missing.
  expect burst == 0 or sent.split_where(packet => packet.is_stored).any(run => run.size >= burst)

  // Nor may it play down a burst, before any can have been forgotten.
  if receiver.position < 250 * packet_size {
    expect burst >= longest_known_burst(sent, receiver.position)
  }

  expect burst == burst_to_report(sent, receiver.position, packet_size)
}

// Long enough that the first bursts are forgotten.
type CallFrames = Int where 1 <= it <= 800

test "reports count just the missing packets, however long the others were held up" (
  seed: u64,
  packet_size: PacketSize,
  limit: Frames,
  frames: CallFrames,
  loss: Percent,
) {
  var rng = random.new(seed)
  settings = Settings(packet_size, limit * packet_size)
  var sent = send_call(edit rng, settings, frames), receiver = Receiver(settings)
  var in_flight = List<Int>(), next = 0
  length = sent[sent.size - 1].group_end

  while receiver.position < length {
    horizon = receiver.position + rng.below(40 * packet_size)
    while next < sent.size and sent[next].group_start <= horizon {
      if rng.below(100) >= loss { in_flight.push(next) }
      next += 1
    }

    // Some of what's in flight comes, in any order and maybe again. The rest is held up.
    arrivals = if rng.below(3) == 0 { rng.below(4) } else { 2 * in_flight.size }
    for _ in 0..arrivals {
      if in_flight.is_empty() { break }
      pick = rng.below(in_flight.size)
      number = in_flight[pick]
      if receiver.receive(sent[number].bytes) == :stored { sent[number].is_stored = true }
      if rng.below(4) > 0 { in_flight.remove(pick) }
    }

    check_report(receiver, sent, packet_size)
    _ = receiver.play(min(rng.below(limit * packet_size + 1), length - receiver.position))
    check_report(receiver, sent, packet_size)
  }
}

// Random bytes are almost never a packet, so these have a possible header, and collide often.
type Attack = forge(u8, u8, u8, u8) | garbage(List<u8>) | play(u8)

test "hostile packets can't crash a receiver, and refused ones change nothing" (
  attacks: List<Attack>,
) {
  settings = Settings(4, 100)
  var receiver = Receiver(settings, max_lead: 200), spared = Receiver(settings, max_lead: 200)
  for attack in attacks + [:play(255), :play(255)] {
    bytes = match attack {
      :forge(start, size, power, lane) => {
        spread = 1 << (power % 5)
        forged_packet(start, size, spread, Int(lane) % spread)
      }
      :garbage(garbage) => copy garbage
      :play(count) => {
        audio = receiver.play(count)
        expect audio.samples.size == count and audio == spared.play(count)
        continue
      }
    }

    arrival = receiver.receive(bytes) catch _ { continue }
    if arrival == :stored { spared.receive(bytes) }
  }

  expect receiver.report() == spared.report()
}

test "the largest group comes back whole, less a lost packet" {
  settings = Settings(4095, Int.max_value())
  var rng = random.new(1), sender = Sender(settings), receiver = Receiver(settings)
  var model = Model { input: noise(edit rng, 16 * 4095) }
  sender.push(model.input)
  _ = sender.next_packet()
  for bytes in take_waiting(edit sender) { expect receiver.receive(bytes) == model.receive(bytes) }

  model.check(receiver.play(model.input.size), model.input.size)
}
