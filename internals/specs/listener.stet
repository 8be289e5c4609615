// The terms that the listener's claims use.

part of listener

pub spec fn Listener.start(self) -> Int { @receiver.start }

// The plain packets inside those that were stored.
pub spec fn Listener.stored(self) -> [List<u8>] { @receiver.stored }

pub spec fn Listener.lead_limit(self) -> Int { @receiver.lead_limit() }

// Whether some output is the stream from the playing position on: each sample that was stored, in
// its place, and a marked estimate for each of the others.
pub spec fn Listener.is_played_as(self, samples: [i16], estimated: [Bool]) -> Bool {
  estimated.size == samples.size and every i, sample in samples {
    position = @position() + i
    if estimated[i] {
      not are_covering(@stored(), position) and is_estimate_from(@stored(), sample, position)
    } else {
      are_carrying(@stored(), position, sample)
    }
  }
}

// The clock's point, once a packet has counted.
spec fn Listener.point_at(self, time: Int) -> Int? {
  lag = try @timekeeper.lag_in_use
  max(time, @timekeeper.latest) - lag - @settings.delay_limit - @timekeeper.margin
}

spec fn Listener.is_beyond_lead(self, start: Int, time: Int) -> Bool {
  start - @position() > @lead_limit()
    and if @point_at(time) is some(point) { start - point > @lead_limit() }
}

// Whether a packet with a later stamp than this one has counted.
spec fn Listener.has_counted_after(self, stamp: Int) -> Bool {
  any bytes in @counted { stamp_in(bytes) > stamp }
}

// Whether a packet is given on arrival, left within the delay limit, and has a lag that's no more
// than the margin above that of any packet that has counted.
spec fn Listener.is_within_margin(self, bytes: [u8], time: Int) -> Bool {
  first_sample = header_in(bytes).start + header_in(bytes).lane
  time >= @timekeeper.latest
    and stamp_in(bytes) - first_sample <= @settings.delay_limit
    and every lag in @timekeeper.all_lags { time - stamp_in(bytes) - lag <= @timekeeper.margin }
}
