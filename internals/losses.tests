test "an arrival ends a burst, and part of a packet counts as one" {
  var losses = Losses(10)
  losses.note_loss(10, 10)
  losses.note_loss(11, 21)
  losses.note_arrival()
  losses.note_loss(20, 51)
  expect losses.longest_burst(51) == 3
}

test "a burst is remembered to the end of the next period" {
  var losses = Losses(10)
  losses.note_loss(40, 2499)
  losses.note_arrival()
  expect losses.longest_burst(4999) == 4 and losses.longest_burst(5000) == 0

  losses.note_loss(10, 2500)
  losses.note_arrival()
  expect losses.longest_burst(4999) == 4 and losses.longest_burst(5000) == 1

  losses.note_loss(20, 7500)
  expect losses.longest_burst(7500) == 2
}

test "a long outage is reported as 255" {
  var losses = Losses(10)
  losses.note_loss(2560, 2560)
  expect losses.longest_burst(2560) == 255
}
