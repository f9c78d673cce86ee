import codec

test "a block reads back as it was written" (at: Size, numbers: List<Int>) {
  bytes = encode(at, numbers)
  expect bytes.size == size_for(numbers.size)
  expect decode(at, bytes) == numbers
}

test "a block is refused if any one bit is wrong" {
  var bytes = encode(64, [1, -2, 3])
  for bit in 0..8 * bytes.size {
    bytes[bit / 8] ^= u8(1) << (bit % 8)
    expect decode(64, bytes) is none
    bytes[bit / 8] ^= u8(1) << (bit % 8)
  }
}

test "a block is refused if it's cut short, in the wrong place or all zeros" {
  bytes = encode(64, [1, -2, 3])
  for size in 0..bytes.size { expect decode(64, bytes[..size]) is none }
  expect decode(128, bytes) is none
  expect decode(64, List.filled(bytes.size, u8(0))) is none
}

test "the layout stays the same, so that saved files can still be read" {
  expect codec.hex(encode(64, [1, -2])) == "0100000000000000feffffffffffffff4d494e318f528829"
}
