// How the errors read.

import spreader { BadFloor, BadPacket, BadReport, BadSettings }

test "each error says what was wrong" {
  expect BadSettings.all.map(error => "{error}") == [
    "samples_per_packet must be from 1 to 4095",
    "delay_limit must be at least samples_per_packet",
  ]

  expect BadPacket.all.map(error => "{error}") == [
    "the bytes aren't a voice packet",
    "the packet's group overlaps a different one",
    "the packet's group starts more than max_lead samples ahead",
  ]

  expect BadReport {}.text() == "the bytes aren't a loss report"
  expect BadFloor {}.text() == "the floor must be 1, 2, 4, 8 or 16"
}
