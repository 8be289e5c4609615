// The sending end of the calls in these tests.

import spreader { Sender, Settings }

import ./wire { positions_of }

// The voice counts up to this and starts again, so a sample shows where it came from. It's never 0,
// which is silence.
pub const voice_period = 30_011

pub fn voice_at(position: Int) -> i16 { i16(1 + position % voice_period) }

pub fn voice(from: Int, to: Int) -> List<i16> { List.filled_by(to - from, i => voice_at(from + i)) }

pub fn push_voice(edit sender: Sender, count: Size) {
  sender.push(voice(sender.position(), sender.position() + count))
}

// Takes every packet that's waiting, whether or not it's due.
pub fn take_waiting(edit sender: Sender) -> List<List<u8>> {
  var packets = List<List<u8>>()
  while sender.next_packet() is some(plain) { packets.push(plain) }
  packets
}

// A live call's sender, used as README.md says. It pushes up to `largest_push` samples at a time.
pub data Speaker {
  settings: Settings,
  largest_push: Size,
  sender: Sender,
  timed_packets: List<List<u8>> = [],  // All that have left, each stamped as it did.
  longest_wait: Int = 0,               // Of any sample, until its packet came due.
}

pub fn Speaker.new(settings: Settings, largest_push: Size) -> Speaker {
  Speaker { settings, largest_push, sender: Sender(settings) }
}

// Sends all that's due, and returns those packets.
pub fn Speaker.send_due(edit self) -> ignorable List<List<u8>> {
  var packets = List<List<u8>>()
  while @sender.due_packet(@largest_push) is some(plain) {
    @longest_wait = max(@longest_wait, @sender.position() - positions_of(plain)[0])
    @timed_packets.push(@sender.stamp(plain))
    packets.push(plain)
  }

  packets
}

// Pushes some of the voice, and returns the packets that leave then.
pub fn Speaker.speak(edit self, count: Size) -> ignorable List<List<u8>> {
  require count <= @largest_push

  push_voice(edit @sender, count)
  @send_due()
}

// Ends the stream, and returns the timed packets of the whole call.
pub fn Speaker.hang_up(take self) -> List<List<u8>> {
  var sender = take @sender, packets = take @timed_packets
  sender.flush()
  for plain in take_waiting(edit sender) { packets.push(sender.stamp(plain)) }
  packets
}

// The timed packets of a call in which the voice is pushed evenly, and no report is heard.
pub fn steady_speech(
  settings: Settings,
  length: Int,
  push: Size = 160,
  flush_every: Int = Int.max_value(),
) -> List<List<u8>> {
  var speaker = Speaker(settings, push)
  for pushes in 1..=length.ceil_div(push) {
    push_voice(edit speaker.sender, min(push, length - speaker.sender.position()))
    if pushes % flush_every == 0 { speaker.sender.flush() }
    speaker.send_due()
  }

  speaker.hang_up()
}
