// The network and the listening end of the live calls in these tests.

import spreader { Answer, Arrival, BadPacket, Listener, Settings }

import ./speaker { voice }
import ./wire { stamp_of }

// More than is ever due in these calls.
pub const plenty = 1 << 32

// A healthy call has these settings, which are a limit of 150 ms, and a listener that joins.
pub const healthy = Settings(160, 2400)

pub fn new_listener(settings: Settings, joins: Bool = false) -> Listener {
  Listener(settings, margin: 320, max_lead: 160_000, joins)
}

// What became of a packet, whether or not it was refused.
pub type Outcome = stored | repeated | late | malformed | conflicting | too_early

pub fn outcome_of(receive: fn() -> Arrival fails BadPacket) -> Outcome {
  arrival = receive() catch problem { return Outcome.from_name(problem.name) else never }
  Outcome.from_name(arrival.name) else never
}

// A timed packet that's on its way, and when it will arrive.
pub data Flight { time: Int, bytes: List<u8> }

// The packets in order of arrival. `lag_of` gives the lag for a stamp, or none to lose the packet.
pub fn flights_of(packets: [List<u8>], lag_of: fn(Int) -> Int?) -> List<Flight> {
  var flights = List<Flight>()
  for bytes in packets {
    stamp = stamp_of(bytes)
    if lag_of(stamp) is some(lag) { flights.push(Flight { time: stamp + lag, bytes }) }
  }

  flights.sort_by_int(flight => flight.time)
  flights
}

// A listener, and the packets that are on their way to it. `jump` is added to each time that the
// listener is given.
pub data Call { listener: Listener, in_flight: Deque<Flight>, jump: Int = 0 }

pub fn Call.new(take listener: Listener, packets: [List<u8>], lag_of: fn(Int) -> Int?) -> Call {
  Call { listener, in_flight: Deque.of(flights_of(packets, lag_of)) }
}

pub fn healthy_call(packets: [List<u8>], lag_of: fn(Int) -> Int?) -> Call {
  Call(new_listener(healthy, joins: true), packets, lag_of)
}

// Gives the listener each packet that has arrived by a time, and expects one of some outcomes.
pub fn Call.deliver(edit self, now: Int, expected: [Outcome] = [:stored]) {
  while @in_flight.first() is some(flight) and flight.time <= now {
    expect expected.has(outcome_of(() => @listener.receive(flight.bytes, flight.time + @jump)))
    @in_flight.pop_front()
  }
}

pub fn Call.ask(edit self, now: Int, most: Size = plenty) -> Answer {
  @deliver(now)
  @listener.ask(now + @jump, most)
}

// Expects an ask to give all that's due, which is the next `count` samples just as they were
// spoken.
pub fn Call.hears(edit self, now: Int, count: Size) {
  @deliver(now)  // A packet may make the listener join.
  from = @listener.position()
  answer = @ask(now)
  expect answer.audio.samples == voice(from, from + count) and answer.more_due == 0
  expect answer.audio.estimated == List.filled(count, false)
  expect @listener.position() == from + count
}
