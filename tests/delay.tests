// How long samples wait at the sender, up to the moment that their packet leaves.

import random
import spreader { Receiver, Settings }

import ./call { healthy }
import ./drawn { Frames, PacketSize, drawn_settings, hear_drawn_report, set_drawn_floor }
import ./speaker { Speaker, push_voice }
import ./wire { forged_report, header_of }

test "the limit holds for a microphone whose buffer isn't a frame" {
  push = each(256, 100, 128, 441, 1024)
  var speaker = Speaker(Settings(160, 1120), push)
  for _ in 0..50 { speaker.speak(push) }
  expect 0 < speaker.longest_wait <= 1120
}

test "the limit holds for a speaker who goes on after each flush" {
  var speaker = Speaker(Settings(160, 1120), 160)
  for frame in 1..=100 {
    speaker.speak(160)
    if frame % 9 == 0 { speaker.sender.flush() }
  }

  expect 0 < speaker.longest_wait <= 1120
}

test "no sample waits past the limit, whatever the pushes, flushes, reports and floors" (
  seed: u64,
  packet_size: PacketSize,
  frames: Frames,
  sets_floors: Bool,
) {
  var rng = random.new(seed)
  settings = drawn_settings(edit rng, packet_size, frames)
  limit = settings.delay_limit
  var speaker = Speaker(settings, 1 + rng.below(1 + rng.below(limit)))
  while speaker.sender.position() < 5 * limit {
    speaker.speak(
      if rng.below(2) == 0 { speaker.largest_push } else { rng.below(speaker.largest_push) }
    )
    if rng.below(20) == 0 { speaker.sender.flush() }
    if rng.below(4) == 0 { hear_drawn_report(edit rng, edit speaker.sender) }
    if sets_floors and rng.below(4) == 0 { set_drawn_floor(edit rng, edit speaker.sender) }
  }

  expect 0 < speaker.longest_wait <= limit
}

test "with pushes of a frame, packets come due one to a frame, as soon as they're made" (
  seed: u64,
  packet_size: PacketSize,
  frames: Frames,
  sets_floors: Bool,
) {
  var rng = random.new(seed)
  var speaker = Speaker(Settings(packet_size, frames * packet_size), packet_size)
  for _ in 0..100 {
    var paced = copy speaker.sender
    push_voice(edit paced, packet_size)
    expected = paced.next_packet()
    due = speaker.speak(packet_size)
    expect if expected is some(bytes) { due == [bytes] } else { due.is_empty() }
    if rng.below(4) == 0 { hear_drawn_report(edit rng, edit speaker.sender) }
    if sets_floors and rng.below(4) == 0 { set_drawn_floor(edit rng, edit speaker.sender) }
  }
}

// How many packets leave after each of some pushes.
fn Speaker.packets_per_push(edit self, pushes: Size, size: Size = 160) -> List<Int> {
  var counts = List<Int>()
  for _ in 0..pushes { counts.push(@speak(size).size) }
  counts
}

test "pushes that are shorter or longer than a frame add up to a packet a frame" {
  var short = Speaker(healthy, 64), long = Speaker(healthy, 400)
  sending = [20, 22, 25, 27, 30, 32, 35, 37, 40]
  expect short.packets_per_push(40, size: 64)
    == List.filled_by(40, i => if sending.has(i + 1) { 1 } else { 0 })
  expect long.packets_per_push(10, size: 400) == [0, 0, 0, 3, 2, 3, 2, 3, 3, 3]
}

test "a flushed group leaves at the same pace, and the next catches up when the limit needs it" {
  var speaker = Speaker(healthy, 160)
  expect speaker.speak(160).is_empty()
  speaker.sender.flush()
  expect speaker.packets_per_push(19) == List.filled(14, 1) + [2] + List.filled(4, 1)
}

test "allowing for a large push doesn't hurry packets that can wait" {
  (limit, push, spread) = each((1600, 512, 4), (2240, 1024, 4), (4800, 1280, 8))
  var speaker = Speaker(Settings(160, limit), push)
  expect speaker.packets_per_push(spread - 1) == List.filled(spread - 1, 0)
  expect speaker.packets_per_push(100) == List.filled(100, 1)
}

fn first_twelve_pushes(limit: Int) -> List<Int> {
  var speaker = Speaker(Settings(160, limit), 512)
  speaker.packets_per_push(12)
}

test "packets are hurried where the limit needs it" {
  expect first_twelve_pushes(1120) == [0, 0, 0, 4, 0, 0, 0, 4, 0, 0, 0, 4]
  expect first_twelve_pushes(1280) == [0, 0, 0, 1, 3, 0, 0, 1, 3, 0, 0, 1]
  expect first_twelve_pushes(2400) == [0, 0, 0, 0, 0, 0, 0, 1, 1, 1, 1, 4]
}

test "after a group is hurried, narrower ones leave a packet a frame" {
  var speaker = Speaker(Settings(160, 2400), 1280)
  expect speaker.packets_per_push(8) == [0, 0, 0, 0, 0, 0, 0, 8]
  expect speaker.sender.hear(forged_report(burst: 0, position: 160)) and speaker.sender.spread == 2
  expect speaker.packets_per_push(101) == [0] + List.filled(100, 1)
}

test "each frame that's pushed between two asks makes a packet due, unless nothing was waiting" {
  var speaker = Speaker(Settings(160, 4800), 480)
  for _ in 0..7 { push_voice(edit speaker.sender, 160) }
  expect speaker.speak(160).size == 1
  for _ in 0..20 {
    push_voice(edit speaker.sender, 320)
    expect speaker.speak(160).size == 3
  }
}

test "a packet that's taken with next_packet counts toward the pace" {
  var speaker = Speaker(Settings(160, 4800), 160)
  for _ in 0..20 {
    push_voice(edit speaker.sender, 160)
    _ = speaker.sender.next_packet()
  }

  expect speaker.speak(0).is_empty() and speaker.packets_per_push(20) == List.filled(20, 1)
}

// What left after one push, and whether any packet was kept back.
data Push { pushed: Int, sent: Int, could_have_waited: Int, has_kept: Bool }

test "a packet leaves for each frame pushed, and more only if the limit needs it" (
  seed: u64,
  packet_size: PacketSize,
  frames: Frames,
) {
  var rng = random.new(seed), pushes = List<Push>()
  settings = drawn_settings(edit rng, packet_size, frames)
  limit = settings.delay_limit
  var speaker = Speaker(settings, 1 + rng.below(limit))
  usual_push = min(speaker.largest_push, 1 + rng.below(3 * packet_size))
  for _ in 0..100 {
    pushed = if rng.below(8) > 0 { usual_push } else { rng.below(speaker.largest_push + 1) }
    packets = speaker.speak(pushed)
    next_end = speaker.sender.position() + speaker.largest_push
    could_have_waited = packets.count(bytes => next_end - header_of(bytes).start <= limit)
    var rest = copy speaker.sender
    has_kept = rest.next_packet() is not none
    pushes.push(Push { pushed, sent: packets.size, could_have_waited, has_kept })

    if rng.below(20) == 0 { speaker.sender.flush() }
    if rng.below(4) == 0 { hear_drawn_report(edit rng, edit speaker.sender) }
    if rng.below(8) == 0 { set_drawn_floor(edit rng, edit speaker.sender) }
  }

  // No run of pushes sends too many, nor too few while packets are waiting.
  for first in 0..pushes.size {
    for end in first + 1..=min(first + 10, pushes.size) {
      run = pushes[first..end]
      pushed = run.sum(push => push.pushed)
      expect run.sum(push => push.could_have_waited) <= pushed.ceil_div(packet_size)
      if run.all(push => push.has_kept) {
        expect run.sum(push => push.sent) >= pushed / packet_size
      }
    }
  }
}

test "a group ends early only if it can't wait for the next push" {
  (push, packets) = each((40, 0), (41, 4))
  var speaker = Speaker(Settings(10, 70), push)
  expect speaker.speak(30).size == packets
}

// Runs a call over a perfect network, on a clock that ticks once a sample. The receiver starts at
// `start`, and plays `play_size` samples at a time. It repushes how many were estimated.
fn estimates_in_call(
  take speaker: Speaker,
  start: Int,
  play_size: Size,
  end: Int,
  flush_at: Int = 0,
) -> Int {
  var receiver = Receiver(speaker.settings), estimates = 0
  for now in 1..=end {
    if now % speaker.largest_push == 0 {
      for bytes in speaker.speak(speaker.largest_push) { receiver.receive(bytes) }
    }

    if now == flush_at { speaker.sender.flush() }
    if now >= start and (now - start) % play_size == 0 {
      estimates += receiver.play(play_size).estimated.count(is_estimate => is_estimate)
    }
  }

  estimates
}

test "full groups are in time for a receiver that plays frames, and waits only the delay limit" {
  speaker = Speaker(Settings(10, 70), each(1..=31))
  expect estimates_in_call(speaker, start: 70, play_size: 10, end: 500) == 0
}

// When README.md says to start playing, if the ends share a clock and the network has no delay.
fn advised_start(settings: Settings, longest_play: Size) -> Int {
  settings.delay_limit + longest_play
}

test "a receiver that starts when README.md says to misses nothing, at odd sizes and short limits" {
  set_time_limit(120s)

  // The first row's pushes, plays and flushes don't line up. The others each last a minute.
  (settings, pushes, play_sizes, flush_times, end) = each<(Settings, [Int], [Int], [Int], Int)>(
    (Settings(10, 70), [1, 7, 10, 16, 45, 70], [1, 7, 10, 16], [0, 95, 123], 500),
    (Settings(480, 480), [64, 128], [480], [0], 60 * 48_000),
    (Settings(160, 160), [7], [160], [0], 60 * 16_000),
    (Settings(441, 1323), [512], [441], [0], 60 * 44_100),
  )

  speaker = Speaker(settings, each(pushes))
  play_size = each(play_sizes)
  start = advised_start(settings, longest_play: play_size)
  expect estimates_in_call(speaker, start, play_size, end, flush_at: each(flush_times)) == 0
}

test "a receiver that starts when README.md says to misses nothing, whatever the speaker does" (
  seed: u64,
  packet_size: PacketSize,
  flushes: Bool,
  plays_frames: Bool,
) {
  var rng = random.new(seed)

  // Groups end early most often where the limit only just allows a narrow spread.
  frames = (2 << rng.below(1 + rng.below(5))) - 1
  limit = frames * packet_size + rng.below(2) * rng.below((frames + 1) * packet_size)
  settings = Settings(packet_size, limit)
  var speaker = Speaker(settings, 1 + rng.below(limit)), receiver = Receiver(settings)
  longest_play = if plays_frames { packet_size } else { 1 + rng.below(2 * limit) }
  start = advised_start(settings, longest_play)

  var push = speaker.largest_push
  for now in 1..=start + 5 * limit {
    if now == speaker.sender.position() + push {
      for bytes in speaker.speak(push) { receiver.receive(bytes) }
      if flushes and rng.below(8) == 0 { speaker.sender.flush() }
      if rng.below(4) == 0 { hear_drawn_report(edit rng, edit speaker.sender) }
      if rng.below(8) == 0 { set_drawn_floor(edit rng, edit speaker.sender) }
      push = if rng.below(4) > 0 {
        speaker.largest_push
      } else {
        1 + rng.below(speaker.largest_push)
      }
    }

    if now == start + receiver.position {
      is_longest = plays_frames or rng.below(2) == 0
      count = if is_longest { longest_play } else { 1 + rng.below(longest_play) }
      expect not receiver.play(count).estimated.has(true)
    }
  }
}
