// A floor under the spread, as a user sees it.

import random
import spreader { BadFloor, Receiver, Sender, Settings }

import ./drawn { Frames }
import ./speaker { Speaker, push_voice, take_waiting, voice_at }
import ./wire { forged_report, samples_of, spread_of }

const settings = Settings(160, 4960)

// One group of the widest spread.
const opening = 2560

// Pushes some of the voice, and returns the packets that it completes.
fn packets_made(edit sender: Sender, count: Size) -> ignorable List<List<u8>> {
  push_voice(edit sender, count)
  take_waiting(edit sender)
}

// Expects each packet to begin with the sample that was spoken at a position.
fn expect_starts(packets: [List<u8>], positions: [Int]) {
  expect packets.map(plain => samples_of(plain)[0]) == positions.map(voice_at)
}

// A sender that was given a floor before the opening, and has since heard of no losses.
fn calm_sender(floor: Int) -> Sender {
  var sender = Sender(settings)
  sender.set_floor(floor)
  expect packets_made(edit sender, opening).size == 16 and sender.spread == 16
  expect sender.hear(forged_report(burst: 0, position: 160))
  sender
}

test "the floor starts at 1, and raising or lowering it doesn't wait for a report" {
  var sender = Sender(settings)
  packets_made(edit sender, opening)
  expect sender.floor == 1 and sender.spread == 16
  expect sender.hear(forged_report(burst: 0, position: 160)) and sender.spread == 2

  sender.set_floor(8)
  expect sender.floor == 8 and sender.spread == 8
  expect packets_made(edit sender, 1280).size == 8

  sender.set_floor(1)
  expect sender.floor == 1 and sender.spread == 2
  expect packets_made(edit sender, 320).size == 2
}

test "reports widen the spread above the floor, and narrow it only as far as the floor" {
  var sender = calm_sender(floor: 4)
  expect sender.spread == 4
  expect_starts(packets_made(edit sender, 640), [2560, 2562, 2561, 2563])
  expect sender.hear(forged_report(burst: 3, position: 320)) and sender.spread == 8
  expect sender.hear(forged_report(burst: 1, position: 480)) and sender.spread == 4
}

test "a floor that isn't a spread is refused" {
  var sender = calm_sender(floor: 4)
  packets_made(edit sender, 640)
  expect sender.set_floor(each(0, 3, 32, -1, Int.min_value(), Int.max_value())) fails BadFloor {}
  expect sender.floor == 4 and sender.spread == 4
}

test "lowering the floor goes back to the last report that was used" {
  var sender = Sender(settings)
  sender.set_floor(16)
  packets_made(edit sender, opening)
  expect sender.hear(forged_report(burst: 3, position: 320)) and sender.spread == 16
  expect not sender.hear(forged_report(burst: 0, position: 160))

  sender.set_floor(2)
  expect sender.spread == 8
  expect not sender.hear(forged_report(burst: 0, position: 320)) and sender.spread == 8
}

test "a floor turns a burst's dropout into holes of one sample" {
  (has_floor, step) = each((true, 2), (false, 1))
  var sender = Sender(settings), receiver = Receiver(settings)
  if has_floor { sender.set_floor(8) }
  for bytes in packets_made(edit sender, opening) { receiver.receive(bytes) }
  sender.hear(forged_report(burst: 0, position: 160))
  packets = packets_made(edit sender, 1280)
  for bytes in packets[4..] { receiver.receive(bytes) }

  var expected = List.filled(3840, false)
  for i in 0..640 { expected[2560 + i * step] = true }
  expect receiver.play(3840).estimated == expected
}

test "a floor that the delay limit doesn't allow reads back, and gives the widest spread allowed" {
  (limit, widest) = each((160, 1), (480, 2), (2399, 4), (2400, 8), (4959, 8))
  var sender = Sender(Settings(160, limit))
  sender.set_floor(16)
  expect packets_made(edit sender, opening).map(spread_of) == List.filled(16, widest)
  expect sender.hear(forged_report(burst: 0, position: 160))
  expect sender.floor == 16 and sender.spread == widest
}

test "a new floor waits for the end of the group that has begun" {
  (before, after, spreads) = each((2, 4, [2, 2, 4, 4, 4, 4]), (4, 2, [4, 4, 4, 4, 2, 2]))
  var sender = calm_sender(floor: before)
  packets_made(edit sender, 1)
  sender.set_floor(after)
  expect sender.floor == after and sender.spread == before and sender.next_packet() is none
  expect packets_made(edit sender, 959).map(spread_of) == spreads
}

test "a flush makes a new floor apply from the next sample" {
  var sender = calm_sender(floor: 1)
  packets_made(edit sender, 160)
  sender.set_floor(4)
  sender.flush()
  expect_starts(packets_made(edit sender, 640), [2560, 2561, 2720, 2722, 2721, 2723])
}

test "a floor of 8 takes the six dropouts out of a minute's call with a burst every ten seconds" {
  (floor, expected) = each((1, 6), (8, 0))
  weak = Settings(160, 2400)
  var speaker = Speaker(weak, 160), receiver = Receiver(weak), estimated = List<Bool>()
  speaker.sender.set_floor(floor)
  for tick in 1..=6000 {
    for bytes in speaker.speak(160) {
      if not (900 <= tick % 1000 < 904) { receiver.receive(bytes) }
    }

    if tick >= 15 { estimated.extend(receiver.play(160).estimated) }
    if tick % 25 == 0 { speaker.sender.hear(receiver.report()) }
  }

  expect estimated.chunks_by(it => it).filter(run => run[0] and run.size >= 160).size == expected
}

// The rules for the spread, a sample at a time, for packets of one sample.
type Model {
  limit: Int,
  floor: Int = 1,
  burst: Int? = none,  // That of the last report that was used.
  reported: Int = 0,
  pushed: Int = 0,
  group: List<Int> = [],  // The spread that was wanted as each sample of this group was pushed.
}

fn Model.wanted(self) -> Int {
  allowed = [1, 2, 4, 8, 16].filter(spread => 2 * spread - 1 <= @limit)
  for spread in allowed {
    if @burst is some(burst) and spread >= max(2, 2 * burst) and spread >= @floor { return spread }
  }

  allowed[allowed.size - 1]
}

fn Model.hear(edit self, burst: Int, position: Int) -> Bool {
  if not (@reported < position <= @pushed) { return false }
  @burst = burst
  @reported = position
  true
}

// Returns the spread of each packet that's made.
fn Model.push(edit self, count: Int) -> List<Int> {
  var spreads = List<Int>()
  for _ in 0..count {
    @pushed += 1
    @group.push(@wanted())
    if @group.size == @group[0] {
      spreads.grow_by(@group.size, @group[0])
      @group.clear()
    }
  }

  spreads
}

test "the spread agrees with the model, whatever the order of pushes, reports and floors" (
  seed: u64,
  limit: Frames,
) {
  var rng = random.new(seed), sender = Sender(Settings(1, limit)), model = Model { limit }
  for _ in 0..200 {
    match rng.below(3) {
      0 => {
        count = rng.below(20)
        expect packets_made(edit sender, count).map(spread_of) == model.push(count)
      }
      1 => {
        (burst, position) = (rng.below(7), max(sender.position() + 2 - rng.below(20), 0))
        expect sender.hear(forged_report(burst, position)) == model.hear(burst, position)
      }
      else => {
        floor = rng.below(19) - 1
        if floor is 1 | 2 | 4 | 8 | 16 {
          sender.set_floor(floor)
          model.floor = floor
        } else {
          expect sender.set_floor(floor) fails BadFloor {}
        }
      }
    }

    expect sender.floor == model.floor
    expect sender.spread == (model.group.first() else model.wanted())
  }
}
