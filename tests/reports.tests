// What a receiver reports when packets are held up, and what the sender makes of it.

import spreader { Arrival, Receiver, Sender, Settings }

import ./speaker { push_voice, take_waiting }
import ./wire { burst_of }

// Both ends of a call at 160 samples to a packet. Each packet is held until a test lets it through.
type HeldCall { sender: Sender, receiver: Receiver, packets: List<List<u8>> }

fn HeldCall.new(pushed: Size, delay_limit: Int = 1120) -> HeldCall {
  settings = Settings(160, delay_limit)
  var sender = Sender(settings)
  push_voice(edit sender, pushed)
  sender.flush()
  packets = take_waiting(edit sender)
  HeldCall { sender, receiver: Receiver(settings), packets }
}

fn HeldCall.play(edit self, count: Size) { _ = @receiver.play(count) }

// Packets are numbered from 1, in sending order.
fn HeldCall.receive(edit self, first: Int, last: Int, arrival: Arrival = :stored) {
  for number in first..=last { expect @receiver.receive(@packets[number - 1]) == arrival }
}

fn HeldCall.burst(self) -> Int { burst_of(@receiver.report()) }

fn HeldCall.spread_after_report(edit self) -> Int {
  expect @sender.hear(@receiver.report())
  @sender.spread
}

test "packets that were only held up aren't lost" {
  var call = HeldCall(640)
  call.play(480)
  call.receive(1, 4)
  call.play(160)
  expect call.burst() == 0 and call.spread_after_report() == 2
}

test "the missing packets of a held-up group count once" {
  var call = HeldCall(640)
  call.play(480)
  call.receive(4, 4)
  call.play(160)
  expect call.burst() == 3
}

test "a stall doesn't keep the sender at its widest spread" {
  var call = HeldCall(2560, delay_limit: 4960)
  call.play(800)
  call.receive(1, 16)
  call.play(1760)
  expect call.burst() == 0 and call.spread_after_report() == 2
}

test "a stall doesn't lengthen the burst before it" {
  var call = HeldCall(1280)
  call.receive(1, 3)
  call.play(960)
  call.receive(5, 8)
  call.play(320)
  expect call.burst() == 1
}

test "a group that was lost before a held-up one still counts" {
  var call = HeldCall(1280)
  call.play(960)
  call.receive(5, 8)
  call.play(320)
  expect call.burst() == 4
}

test "a half-played packet that's a whole group isn't lost" {
  var call = HeldCall(160, delay_limit: 160)
  call.play(80)
  call.receive(1, 1)
  call.play(80)
  expect call.burst() == 0
}

test "once a group has a packet, none of it counts until it has finished playing" {
  var call = HeldCall(640)
  call.play(480)
  expect call.burst() == 3
  call.receive(1, 1)
  expect call.burst() == 0
  call.play(160)
  expect call.burst() == 3
}

test "packets that come with no sample due are late, and lost" {
  var call = HeldCall(640)
  call.play(640)
  call.receive(1, 4, :late)
  expect call.burst() == 4
}

test "a burst before a held-up group is remembered from where it ended" {
  // Periods are 250 frames. In the first case, one ends between the burst and the next arrival.
  (lost_to, forgotten_at) = each((248, 500), (252, 750))
  var call = HeldCall(1000 * 160)
  call.receive(1, lost_to - 4)
  call.play((lost_to + 3) * 160)
  call.receive(lost_to + 1, 1000)
  call.play((forgotten_at - lost_to - 3) * 160 - 1)
  expect call.burst() == 4
  call.play(1)
  expect call.burst() == 0
}

test "an outage that's too long to report still ends where a held-up group starts" {
  (first, burst) = each((253, 252), (257, 255))
  var call = HeldCall(260 * 160)
  call.play((first + 2) * 160 + 1)
  expect call.burst() == 255
  call.receive(first, first + 3)
  expect call.burst() == burst
}

test "each missing packet of a flushed group counts, however short it is" {
  // A spread of 16 makes 16 packets, or one for each sample if there are fewer.
  (size, burst, spread) = each((160, 15, 16), (4, 3, 8), (1, 0, 2))
  var call = HeldCall(size, delay_limit: 4960)
  call.receive(1, 1)
  call.play(size)
  expect call.burst() == burst and call.spread_after_report() == spread
}
