// Fits a listener's answers, which may be short or long, to a sound card's fixed buffer.

import spreader { Listener }

// After an outage, all of it comes due at once. This much is skipped with each buffer.
const most_at_once = 16_000

// Fills the card's next buffer, and returns the answer that it came from.
pub fn fill(edit listener: Listener, now: Int, edit buffer: [i16]) -> spreader.Answer {
  answer = listener.ask(now, most_at_once)
  fit(answer.audio.samples, edit buffer)
  answer
}

// An answer within an eighth of the buffer's size is stretched or squeezed. A longer one loses its
// oldest samples first, and a shorter one is followed by silence.
fn fit(samples: [i16], edit buffer: [i16]) {
  slack = buffer.size / 8
  newest = samples.last_items(buffer.size + slack)
  if newest.size >= buffer.size - slack {
    for i in 0..buffer.size { buffer[i] = newest[i * newest.size / buffer.size] }
  } else {
    buffer.fill(0)
    buffer[..newest.size].copy_from(newest)
  }
}
