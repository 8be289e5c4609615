// Only proofs read the headers.
spec fn no_header() -> Header { Header { start: 0, size: 0, spread: 0, lane: 0 } }

fn Losses.lose(edit self, samples: Position, now: Position) {
  @note_loss(samples, now, proof_only(no_header()))
}

fn Losses.arrive(edit self) { @note_arrival(proof_only(no_header())) }

test "an arrival ends a burst, and part of a packet counts as one" {
  var losses = Losses(10)
  losses.lose(10, 10)
  losses.lose(11, 21)
  losses.arrive()
  losses.lose(20, 51)
  expect losses.longest_burst(51) == 3
}

test "a burst is remembered to the end of the next period" {
  var losses = Losses(10)
  losses.lose(40, 2499)
  losses.arrive()
  expect losses.longest_burst(4999) == 4 and losses.longest_burst(5000) == 0

  losses.lose(10, 2500)
  losses.arrive()
  expect losses.longest_burst(4999) == 4 and losses.longest_burst(5000) == 1

  losses.lose(20, 7500)
  expect losses.longest_burst(7500) == 2
}

test "a long outage is reported as 255" {
  var losses = Losses(10)
  losses.lose(2560, 2560)
  expect losses.longest_burst(2560) == 255
}
