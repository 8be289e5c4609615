import ./report

const shape = Shape { start: 253, size: 5, spread: 4 }
const plain: List<u8> = packet.encode(shape, 1, [7])

test "the format, worked by hand" {
  expect encode(258, plain) == ['T', 2, 1, 0, 0, 0, 0, 0, 0] + plain
}

test "a stamp may be anything from its group's end to the last" {
  stamp = each(258, 259, max_stamp)
  bytes = encode(u64(stamp), plain)
  expect decode(bytes) == Timed { stamp, shape, plain }
}

test "any other stamp is refused" {
  expect decode(encode(each<u64>(0, 257, max_stamp + 1, u64.max_value()), plain)) is none
}

test "a timed packet of the wrong length is refused" {
  bytes = encode(258, plain)
  expect decode(bytes[..each(0..bytes.size)]) is none
  expect decode(bytes + [0, 0]) is none
}

test "a timed packet isn't a plain one or a report, and can't carry another" {
  bytes = encode(258, plain)
  expect packet.decode(bytes) is none and report.decode(bytes) is none
  expect decode(plain) is none and decode(encode(258, bytes)) is none
}
