// Calls to a listener, which keeps time by itself.

import random
import spreader { Listener, Settings }

import ./call { Call, healthy, healthy_call, new_listener, plenty }
import ./speaker { steady_speech, voice }
import ./wire { burst_of, forged_packet, plain_of, restamped, stamp_of, stamped }

const settings = Settings(160, 1120)

// A call with these settings, to a listener that doesn't join.
fn call_of(packets: [List<u8>], lag_of: fn(Int) -> Int?) -> Call {
  Call(new_listener(settings), packets, lag_of)
}

test "samples come due once the lag, the delay limit and the margin have passed" {
  var call = call_of(steady_speech(settings, 3200), _ => 5000)
  for (now, count) in [(5000, 0), (6440, 0), (6600, 160), (6700, 100), (6700, 0), (6000, 0)] {
    call.hears(now, count)
  }
}

test "nothing is due beyond the last group, and an ask takes no more than it can" {
  packets = steady_speech(settings, 1000)
  expect packets.map(stamp_of) == [640, 800, 960, 1000, 1000, 1000, 1000, 1000]
  expect not packets.any(spreader.is_report)

  var call = call_of(packets, _ => 5000)
  for (from, to, more_due) in [(0, 600, 400), (600, 1000, 0), (1000, 1000, 0)] {
    answer = call.ask(100_000, most: 600)
    expect answer.audio.samples == voice(from, to) and answer.more_due == more_due
  }
}

test "when the lag falls, the listener catches up by 1%" {
  var call =
    call_of(steady_speech(settings, 48_000), stamp => if stamp < 16_000 { 5000 } else { 4900 })
  for now in 6600..50_000 by 160 {
    call.hears(now, if 21_000 <= now <= 28_840 { 162 } else { 160 })
  }
}

test "a hold-up of a second takes 100 seconds to catch up, or less if each ask rounds up" {
  set_time_limit(120s)
  (ask_every, seconds) = each((200, 100), (160, 80))

  // At 16 kHz, packets are a second late until the hold-up ends, and lets them all through.
  ended = 69_000
  var call =
    call_of(steady_speech(settings, 1_700_000), stamp => (ended - stamp).clamp(5000, 21_000))
  var now = ended - 200 * ask_every
  while call.listener.position() < now - 6440 {
    now += ask_every
    expect not call.ask(now).audio.estimated.has(true)
  }

  // The ask at the moment that it ends has already begun to catch up.
  expect now + ask_every - ended == seconds * 16_000
}

test "when the lag has risen for 100 packets, the listener falls back at once" {
  var call =
    call_of(steady_speech(settings, 48_000), stamp => if stamp < 16_000 { 5000 } else { 5100 })
  for now in 6600..50_000 by 160 {
    call.hears(now, if now == 37_000 { 60 } else { 160 })
  }
}

test "a call comes back after an outage that's longer than the lead limit" {
  var call = call_of(steady_speech(settings, 348_000), stamp => if 16_000 <= stamp <= 335_840 {
    none
  } else {
    5000
  })

  for now in 6600..=340_840 by 160 {
    answer = call.ask(now)
    expect answer.audio.samples.size == (if now <= 21_800 { 160 } else { 0 })
    expect answer.more_due == 0
  }

  expect call.ask(341_000).audio.estimated == List.filled(319_200, true)
  for now in 341_160..=341_800 by 160 {
    expect call.ask(now).audio.estimated == List.filled(160, true)
  }

  for now in 341_960..350_000 by 160 { call.hears(now, 160) }
  expect burst_of(call.listener.report()) == 255
}

test "a plain packet, a report and a packet that's stamped too soon are malformed" {
  first = steady_speech(settings, 640)[0]
  var listener = new_listener(settings)
  for bytes in [copy plain_of(first), listener.report(), restamped(first, 639)] {
    expect listener.receive(bytes, 5640) fails :malformed
  }

  answer = listener.ask(each(Int.min_value(), 0, 6600, 100_000, Int.max_value()), plenty)
  expect answer.audio.samples.is_empty() and answer.more_due == 0
}

test "two minutes with a drifting clock and jitter are heard exactly" {
  set_time_limit(120s)
  parts_per_million = each(500, -500)
  var rng = random.new(1), heard = List<i16>()
  var call = call_of(
    steady_speech(settings, 1_920_000, push: 256, flush_every: 37),
    stamp => 5000 + (stamp * parts_per_million).floor_div(1_000_000) + rng.below(161),
  )

  for now in 0..1_940_000 by 160 {
    audio = call.ask(now).audio
    expect not audio.estimated.has(true)
    heard.extend(audio.samples)
  }

  expect heard == voice(0, 1_920_000)
}

test "a call whose last group was lost is finished by hand" {
  var call = call_of(steady_speech(settings, 1280), stamp => if stamp < 1280 { 5000 } else { none })
  call.hears(100_000, 640)
  expect call.listener.play(600).estimated == List.filled(600, true)

  var samples = [i16(1); 40], estimated = [false; 40]
  call.listener.play_into(edit samples, edit estimated)
  expect samples == [i16(0); 40] and estimated == [true; 40] and call.listener.position() == 1280
  call.hears(200_000, 0)
}

test "a repeat or a refused packet moves neither the lag nor the time" {
  packets = steady_speech(settings, 200_000)
  var call = call_of(packets[..4], _ => 5000)
  call.deliver(6120)
  expect call.listener.receive(restamped(packets[0], 9000), 7000) == :repeated
  expect call.listener.receive(packets[packets.size - 1], 7000) fails :too_early
  expect call.listener.receive(
    restamped(steady_speech(settings, 600)[0], 9000),
    7000,
  ) fails :conflicting
  call.hears(6600, 160)
}

test "a late packet counts, and makes the rest of its group due" {
  var listener = new_listener(settings)
  _ = listener.play(638)
  expect listener.receive(steady_speech(settings, 640)[0], 5640) == :late
  expect listener.ask(7079, plenty).audio.estimated == [true]
  expect listener.ask(100_000, plenty).audio.estimated == [true]
}

test "a late packet counts unless it's stamped earlier than one that has counted" {
  (stamp, due) = each((1279, 0), (1280, 560), (1281, 561))
  packets = steady_speech(settings, 1280)
  var listener = new_listener(settings)
  _ = listener.play(640)
  expect listener.receive(packets[4], 6280) == :stored  // It's stamped 1,280.

  // Only its time can make anything due.
  expect listener.receive(restamped(packets[0], stamp), 6360 + stamp) == :late
  expect listener.ask(0, plenty).audio.samples.size == due
}

test "the lead limit counts from the position, or from the clock's point if that's further on" {
  packets = steady_speech(settings, 3200)
  var listener = Listener(settings, margin: 320, max_lead: 1000)
  expect listener.receive(packets[8], 100_000) fails :too_early  // Its group starts at 1,280.
  _ = listener.play(280)
  expect listener.receive(packets[8], 6920) == :stored
  expect listener.receive(packets[12], 7359) fails :too_early  // Its group starts at 1,920.
  expect listener.receive(packets[12], 7360) == :stored
}

test "a listener that joins starts at its first packet's group, and reports nothing before it" {
  packets = steady_speech(settings, 324_000).filter(bytes => stamp_of(bytes) >= 320_640)
  var call = call_of(packets, _ => 5000)
  expect call.listener.receive(packets[0], 325_640) fails :too_early

  call.listener = new_listener(settings, joins: true)
  call.hears(326_440, 0)
  expect call.listener.position() == 320_000
  call.hears(326_600, 160)
  call.hears(327_080, 480)
  expect burst_of(call.listener.report()) == 0
}

test "a listener joins just once, and earlier groups are then late" {
  packets = steady_speech(settings, 1920)
  var listener = new_listener(settings, joins: true)
  expect listener.receive(restamped(packets[8], 0), 6000) fails :malformed
  expect listener.receive(packets[5], 6440) == :stored
  expect listener.receive(packets[0], 6440) == :late
  expect listener.receive(packets[8], 6920) == :stored
  expect listener.position() == 640

  // It missed the first packet of its first group, and the last two.
  audio = listener.ask(7720, plenty).audio
  expect audio.estimated == List.filled_by(640, i => i % 4 != 2)
    and burst_of(listener.report()) == 2
}

test "a listener that joined at sample 0 doesn't join again" {
  packets = steady_speech(settings, 1280)
  var listener = new_listener(settings, joins: true)
  for number in [0, 4] { expect listener.receive(packets[number], 7000) == :stored }
  expect listener.position() == 0
}

test "a listener doesn't join once a sample has been played by hand" {
  (played, position) = each((0, 640), (1, 1))
  var listener = new_listener(settings, joins: true)
  var samples = List.filled(played, i16(0)), estimated = List.filled(played, false)
  if each(true, false) {
    _ = listener.play(played)
  } else {
    listener.play_into(edit samples, edit estimated)
  }

  expect listener.receive(steady_speech(settings, 1280)[4], 6280) == :stored
  expect listener.position() == position
}

test "wherever a forged packet makes a listener join, it can still play by hand" {
  var listener = new_listener(settings, joins: true)
  expect listener.receive(stamped(forged_packet((1 << 62) - 1), 1 << 62), 0) fails :malformed
  expect listener.receive(stamped(forged_packet((1 << 61) - 1), 1 << 61), 0) == :stored
  expect listener.play(1000).samples.size == 1000 and burst_of(listener.report()) == 7
}

test "a listener whose lag is out by more than the lead limit has to be replaced" {
  packets = steady_speech(settings, 240_000)
  var listener = new_listener(settings)
  expect listener.receive(packets[0], 205_640) == :stored  // It was held up for 200,000.
  for bytes in packets.filter(bytes => stamp_of(bytes) > 200_640) {
    _ = listener.ask(stamp_of(bytes) + 5000, plenty)
    expect listener.receive(bytes, stamp_of(bytes) + 5000) fails :too_early
  }

  var call = call_of(packets.filter(bytes => stamp_of(bytes) >= 230_400), _ => 5000)
  call.listener = new_listener(settings, joins: true)
  call.hears(237_000, 800)
}

test "a hundred old copies change nothing in a healthy call" {
  (first_stamp, time) =
    each((256_000, 325_000), (112_000, 325_000), (256_000, 1_325_000), (112_000, 1_325_000))
  packets = steady_speech(healthy, 400_000)
  copies = packets.filter(bytes => first_stamp <= stamp_of(bytes) <= first_stamp + 15_840)
  expect copies.size == 100

  var call = healthy_call(packets, _ => 5000)
  for now in 5160..400_000 by 160 {
    if now == 325_000 {
      call.deliver(now)
      for bytes in copies { expect call.listener.receive(bytes, time) == :late }
    }

    call.hears(now, if now < 7880 { 0 } else { 160 })
  }
}

test "new packets that are late still count, so the listener follows a lag that has risen" {
  var call = healthy_call(steady_speech(healthy, 400_000), stamp => if stamp < 320_000 {
    5000
  } else {
    8200
  })

  var estimated = 0
  for now in 5160..=346_280 by 160 {
    call.deliver(now, expected: [:stored, :late])
    audio = call.listener.ask(now, 16_000).audio
    estimated += audio.estimated.count(is_estimate => is_estimate)
    if now == 346_280 { expect audio.samples.is_empty() }
  }

  expect estimated == 14_560
  for now in 346_440..400_000 by 160 { call.hears(now, 160) }
}

// A healthy call, just after its ask at 325,000.
fn call_in_progress() -> Call {
  var call = healthy_call(steady_speech(healthy, 640_000), _ => 5000)
  for now in 5160..=325_000 by 160 {
    call.hears(now, if now < 7880 { 0 } else { 160 })
  }

  call
}

test "a clock that's set back 5 s costs 5 s of silence, and leaves the listener that far behind" {
  var call = call_in_progress()
  call.jump = -80_000
  for now in 325_160..=405_000 by 160 { call.hears(now, 0) }
  for now in 405_160..485_000 by 160 { call.hears(now, 162) }
}

test "a clock that jumps ahead for good costs most of a second's speech" {
  var call = call_in_progress(), estimated = 0
  call.jump = each(16_000, 57_600_000)
  for now in 325_160..=343_080 by 160 {
    call.deliver(now, expected: [:stored, :late])
    estimated += call.ask(now).audio.estimated.count(is_estimate => is_estimate)
  }

  expect estimated == 14_400
  for now in 343_240..400_000 by 160 { call.hears(now, 160) }
}

test "after a clock is set back 15 s, or one time is an hour ahead, a new listener is the cure" {
  var call = call_in_progress()
  if each(true, false) { call.jump = -240_000 } else { _ = call.listener.ask(57_925_000, 16_000) }

  // One packet arrives at the time of each ask.
  for now in 325_160..=565_000 by 160 {
    bytes = (call.in_flight.pop_front() else never).bytes
    if now < 505_000 {
      _ = call.listener.receive(bytes, now + call.jump) catch :too_early { continue }
    } else {
      expect call.listener.receive(bytes, now + call.jump) fails :too_early
    }

    answer = call.listener.ask(now + call.jump, 16_000)
    expect now < 345_000 or answer.audio.samples.is_empty()
  }

  call.listener = new_listener(healthy, joins: true)
  for now in 565_160..=581_000 by 160 { _ = call.ask(now) }
  for now in 581_160..640_000 by 160 { call.hears(now, 160) }
}
