// Fits the samples 1, 2, 3 and so on to a buffer of eight.
fn fitted(count: Size) -> List<i16> {
  var buffer = List.filled(8, i16(-1))
  fit(List.filled_by(count, i => i16(i + 1)), edit buffer)
  buffer
}

test fitted {
  0  => [0, 0, 0, 0, 0, 0, 0, 0]
  6  => [1, 2, 3, 4, 5, 6, 0, 0]
  7  => [1, 1, 2, 3, 4, 5, 6, 7]
  8  => [1, 2, 3, 4, 5, 6, 7, 8]
  9  => [1, 2, 3, 4, 5, 6, 7, 8]
  99 => [91, 92, 93, 94, 95, 96, 97, 98]
}
