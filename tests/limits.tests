// What it costs a healthy call to meet some of the limits in README.md.

import spreader { Audio }

import ./call { Call, Outcome, healthy, healthy_call, new_listener }
import ./speaker { Speaker }
import ./wire { forged_report, stamp_of }

// The packets of 3,000 pushes, with no flush. The speaker may hear one report, of no losses, which
// narrows the spread from 8 to 2.
fn healthy_packets(narrows: Bool = false) -> List<List<u8>> {
  var speaker = Speaker(healthy, 160)
  speaker.speak(160)
  if narrows {
    expect speaker.sender.hear(forged_report(burst: 0, position: 160))
  }

  for _ in 1..3000 { speaker.speak(160) }
  speaker.timed_packets
}

// The time of the last ask. The first is at 5,160, and they're a frame apart.
const last_ask = 485_000

fn Call.audio_at(edit self, now: Int, expected: [Outcome] = [:stored]) -> Audio {
  @deliver(now, expected)
  @ask(now, most: 16_000).audio
}

fn is_whole_frame(audio: Audio) -> Bool { audio.estimated == List.filled(160, false) }

test "a listener that doesn't join starts only if no more than the first max_lead is lost" {
  (first_stamp, outcome) = each<(Int, Outcome)>((162_400, :stored), (162_560, :too_early))
  packets = healthy_packets().filter(bytes => stamp_of(bytes) >= first_stamp)
  var call = Call(new_listener(healthy), packets, _ => 5000)
  for now in 5160..=last_ask by 160 {
    audio = call.audio_at(now, expected: [outcome])
    if outcome == :too_early {
      expect audio.samples.is_empty()
    } else if now >= 169_160 {
      expect is_whole_frame(audio)
    }
  }
}

// Raises the lag from stamp 320,000 on, expects whole frames from a time on, and returns the size
// of each hole that was estimated.
fn holes_from_rise(packets: [List<u8>], new_lag: Int, recovered: Int) -> List<Int> {
  var call = healthy_call(packets, stamp => if stamp < 320_000 { 5000 } else { new_lag })
  var estimated = List<Bool>()
  for now in 5160..=last_ask by 160 {
    audio = call.audio_at(now, expected: [:stored, :late])
    expect now < recovered or is_whole_frame(audio)
    estimated.extend(audio.estimated)
  }

  estimated.chunks_by(it => it).filter(run => run[0]).map(run => run.size)
}

test "a rise in lag costs less at a spread of 2 than at a spread of 8" {
  narrow = holes_from_rise(healthy_packets(narrows: true), new_lag: 8200, recovered: 345_800)
  expect narrow == List.filled(8000, 1)
  expect holes_from_rise(healthy_packets(), new_lag: 8200, recovered: 346_440).sum() == 14_560
}

test "a second's pause in the pushes acts as a rise in lag, and costs speech" {
  holes = holes_from_rise(healthy_packets(), new_lag: 21_000, recovered: 359_240)
  expect holes.sum() == 14_560 and holes.max() == 7
}

// The packets stamped from 320,160 to 367,840 are lost, and copies of the one before them come just
// before the outage ends. It returns how many samples each ask gave, by its time.
fn asks_with_copies(copies: Int) -> Map<Int, Int> {
  packets = healthy_packets()
  newest = packets.first_where(bytes => stamp_of(bytes) == 320_000) else never
  var call = healthy_call(packets, stamp => if 320_160 <= stamp <= 367_840 { none } else { 5000 })
  var counts = Map<Int, Int>()
  for now in 5160..=last_ask by 160 {
    if now == 372_840 {
      for _ in 0..copies { expect call.listener.receive(newest, now) == :late }
    }

    counts[now] = call.audio_at(now).samples.size
  }

  counts
}

test "after 99 late copies of the newest packet, a call still comes back from an outage" {
  counts = asks_with_copies(99)
  expect [373_000, 373_160, 373_320].map(now => counts[now]) == [16_000, 16_000, 13_600]
  for now in 373_480..=last_ask by 160 { expect counts[now] == 160 }
}

test "100 late copies of the newest packet put a listener behind" {
  counts = asks_with_copies(100)
  for now in 327_880..=375_400 by 160 { expect counts[now] == 0 }
  expect counts[375_560] == 34
  for now in 375_720..=last_ask by 160 { expect counts[now] == 162 }
}

test "a second listener's reports undo what the first one's asked for" {
  var speaker = Speaker(healthy, 160)
  for _ in 0..96 { speaker.speak(160) }  // That ends a group, so a new spread shows at once.
  var weak =
    healthy_call(speaker.timed_packets, stamp => if 8000 <= stamp < 8640 { none } else { 5000 })
  var strong = healthy_call(speaker.timed_packets, _ => 5000)
  _ = weak.ask(20_000)
  _ = strong.ask(20_160)
  expect speaker.sender.hear(weak.listener.report()) and speaker.sender.spread == 8
  expect speaker.sender.hear(strong.listener.report()) and speaker.sender.spread == 2
}
