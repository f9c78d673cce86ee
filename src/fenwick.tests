test slots_to_add {
  0  => []
  1  => [1]
  8  => [8]
  13 => [13, 12, 8]
}

test slots_covering {
  1, 0  => []
  1, 8  => [1, 2, 4, 8]
  5, 15 => [5, 6, 8]
  5, 16 => [5, 6, 8, 16]
  7, 7  => [7]
}

test "a total or a correction touches no more slots than the size has bits" (
  meeting: Number,
  size: Size,
) {
  expect slots_to_add(size).size <= size.bit_width()
  expect slots_covering(meeting, size).size <= size.bit_width()
}
