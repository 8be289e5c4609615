test "the format, worked by hand" {
  expect Report { position: 258, longest_burst: 3 }.encode() == ['R', 3, 2, 1, 0, 0, 0, 0, 0, 0]
}

test "decoding undoes encoding" (report: Report) { expect decode(report.encode()) == report }

test "anything else is refused" {
  bytes = Report { position: 258, longest_burst: 3 }.encode()
  expect decode(bytes[..each(0..bytes.size)]) is none
  expect decode(bytes + [0]) is none
  expect decode(['V', 3, 2, 1, 0, 0, 0, 0, 0, 0]) is none
  expect decode(['R', 3, 2, 1, 0, 0, 0, 0, 0, 0xff]) is none
}
