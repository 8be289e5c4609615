// A receiving end that keeps time by itself. It decides how much is due, and a receiver plays that.
//
// Times are in samples, by the caller's own clock. They change only how much each answer holds, so
// the answers always join up into the stream.

import ./packet { Position }
import ./receiver { Arrival, Audio, BadPacket, Receiver }
import ./spread { Settings }
import ./timed
import ./timekeeper { Timekeeper }

pub type Listener {
  settings: Settings,
  max_lead: Int,
  joins: Bool,
  receiver: Receiver,  // It has no lead limit of its own, since it doesn't know the time.
  timekeeper: Timekeeper,
  furthest_end: Position = 0,  // Of the groups that a counted packet belongs to.
}

// The oldest samples that were due, and how many more are.
pub data Answer { audio: Audio, more_due: Int }

// `margin` is how much longer than the quickest packets the others may take. `max_lead` is how far
// a group may start beyond both the playing position and the clock's point. A listener that
// `joins` starts at the group of its first packet, and any other at sample 0.
pub fn Listener.new(
  settings: Settings,
  margin: Int,
  max_lead: Int = Int.max_value(),
  joins: Bool = false,
) -> Listener {
  require margin >= 0, max_lead >= 0

  timekeeper = Timekeeper(settings.delay_limit, margin)
  Listener { settings, max_lead, joins, receiver: Receiver(settings), timekeeper }
}

// The position in the stream of the next sample to be played.
pub fn Listener.position(self) -> Position { @receiver.position }

// Takes a timed packet, with the time that it arrived. One that's stored or late counts, and any
// other changes nothing.
pub fn Listener.receive(edit self, bytes: [u8], time: Int) -> ignorable Arrival fails BadPacket {
  arriving = timed.decode(bytes) else fail :malformed
  if @is_waiting_to_join() {
    @receiver = Receiver.starting_at(@settings, arriving.shape.start)
  }

  if arriving.shape.start - @lead_origin(time) > @max_lead { fail :too_early }

  arrival = @receiver.receive(arriving.plain)
  if arrival != :repeated {
    @timekeeper.note_packet(time, arriving.stamp)
    @furthest_end = max(@furthest_end, arriving.shape.end())
  }

  arrival
}

// Once a packet has counted or a sample has been played, it's too late to join.
fn Listener.is_waiting_to_join(self) -> Bool { @joins and @furthest_end == 0 and @position() == 0 }

// Where the lead limit counts from. Playing stops in an outage, but the clock's point goes on.
fn Listener.lead_origin(self, time: Int) -> i128 {
  point = @timekeeper.point_at(time) else return @position()
  max(point, @position())
}

// Plays what's due at a time, up to `most` samples. That may be more or fewer than have passed
// since the last ask.
pub fn Listener.ask(edit self, time: Int, most: Size) -> Answer {
  @timekeeper.note_ask(time)
  due = @due_at(time)
  count = min(due, most)
  if count > 0 { @timekeeper.note_playing() }
  Answer { audio: @receiver.play(count), more_due: due - count }
}

// Nothing is due beyond the last known group, since the speaker may have stopped there.
fn Listener.due_at(self, time: Int) -> Position {
  point = @timekeeper.point_at(time) else return 0
  Int(max(min(point, @furthest_end) - @position(), 0))
}

// Plays the next `count` samples, whether or not they're due, as at the end of a call whose last
// groups were lost.
pub fn Listener.play(edit self, count: Size) -> Audio { @receiver.play(count) }

// Like play, but fills the caller's buffers, which have to be the same size.
pub fn Listener.play_into(edit self, edit samples: [i16], edit estimated: [Bool]) {
  require estimated.size == samples.size

  @receiver.play_into(edit samples, edit estimated)
}

// Bytes for the sender's `hear`, which describe the recent losses. Send one a few times a second.
pub fn Listener.report(self) -> List<u8> { @receiver.report() }
