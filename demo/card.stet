// Fits a listener's answers, which may be short or long, to a sound card's fixed buffer.

import spreader { Listener }

// How far behind an even pace the card may ask, which is 20 ms at 16 kHz.
const unevenness = 320

// After an outage, all of it comes due at once. This much is skipped with each buffer.
const most_at_once = 16_000

// Fills the card's next buffer, and returns the answer that it came from.
pub fn fill(edit listener: Listener, now: Int, edit buffer: [i16]) -> spreader.Answer {
  due = listener.ask(now, 0).more_due
  answer = listener.ask(now, count_to_take(due, buffer.size))
  fit(answer.audio.samples, edit buffer)
  answer
}

// Some of what's due is left in the listener, so that an ask that comes sooner than the last finds
// enough. That reserve swings by the unevenness, and is steered to stay between one and two times
// it. Only a backlog that no uneven ask could explain is skipped.
fn count_to_take(due: Int, size: Size) -> Size {
  spare = due - size
  if spare > 4 * unevenness { return size + min(spare - unevenness, most_at_once) }
  reserve = spare.clamp(unevenness, 2 * unevenness)
  (due - reserve).clamp(size - size / 8, size + size / 8)
}

// An answer within an eighth of the buffer's size is stretched or squeezed. A longer one loses its
// oldest samples first, and a shorter one is followed by silence.
fn fit(samples: [i16], edit buffer: [i16]) {
  slack = buffer.size / 8
  newest = samples.last_items(buffer.size + slack)
  if newest.size >= buffer.size - slack {
    for i in 0..buffer.size { buffer[i] = newest[i * newest.size / buffer.size] }
  } else {
    buffer.fill(0)
    buffer[..newest.size].copy_from(newest)
  }
}
