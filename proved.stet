// Rules about whole calls, proved of the real sender and receiver. Users can't import this file.

import ./internals/sender { Sender, short_backlog_keeps_limit }
import ./internals/spread { Settings }

// What can happen at the sender in a live call.
pub type Event = speak(List<i16>) | hear(List<u8>) | pause

// A live call's sender, used as README.md says: it takes a packet each time that the samples it has
// pushed complete a frame, and at a pause it flushes and takes them all. It returns the sender.
//
// However the samples are cut into pushes, and whatever the reports say, each one has left by the
// time that delay_limit samples have been spoken since it began. Any event may be the last, so that
// holds after each of them.
pub fn send_live(settings: Settings, events: [Event]) -> Sender {
  claim result.has_sent_all_older_than(settings.delay_limit)

  frame = settings.samples_per_packet
  var sender = Sender(settings), since_turn = 0
  spec var queued = 0
  for event in events {
    invariant sender.has_settings(settings) and 0 <= since_turn < frame
    invariant sender.backlog() == queued * frame + since_turn and queued < settings.widest_spread()

    match event {
      :speak(samples) => {
        sender.push(samples)
        since_turn += samples.size
        while since_turn >= frame {
          invariant sender.has_settings(settings) and 0 <= since_turn
          invariant sender.backlog() == queued * frame + since_turn
          invariant queued < settings.widest_spread()

          taken = sender.next_packet()
          since_turn -= frame
          spec queued += if taken is none { 1 } else { 0 }
        }
      }
      :hear(bytes) => _ = sender.hear(bytes) catch _ { continue }
      :pause => {
        sender.flush()
        while sender.next_packet() is not none {
          invariant sender.has_settings(settings)
        }

        since_turn = 0
        spec queued = 0
      }
    }
  }

  proof short_backlog_keeps_limit(sender)
  sender
}
