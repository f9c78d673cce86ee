// Checksummed blocks of numbers. Apart from the minutes' text, both files are made of these.
//
// A block is some little-endian 64-bit numbers, the format's tag, and a CRC-32C. The checksum also
// covers the block's offset, so a block that was written in the wrong place doesn't pass.
import crc
import io

const tag = "MIN1"
const trailer_size = 8

// Returns the size in bytes of a block of this many numbers.
pub fn size_for(count: Size) -> Size { 8 * count + trailer_size }

fn checksum(at: Size, bytes: [u8]) -> u32 { crc.crc32c(crc.crc32c(0, u64(at).le_bytes()), bytes) }

pub fn encode(at: Size, numbers: [Int]) -> List<u8> {
  claim result.size == size_for(numbers.size)

  var bytes = List<u8>()
  for number in numbers { bytes.put_le64(u64.wrap(number)) }
  bytes.extend(tag)
  bytes.put_le32(checksum(at, bytes))
  bytes
}

// Returns none unless these bytes are a whole, undamaged block for this offset.
pub fn decode(at: Size, bytes: [u8]) -> List<Int>? {
  if bytes.size < trailer_size or bytes.size % 8 != 0 { return none }
  checked = bytes[..bytes.size - 4]
  numbers = try checked.strip_suffix(tag)  // This comes first, as salvage tries every offset.
  if bytes.load_le32(checked.size) != checksum(at, checked) { return none }
  numbers.load_le64s(bits => Int.wrap(bits))
}

// Reads a block of `count` numbers. Returns none if it's damaged, or the file ends too soon.
pub fn read(file: io.File, at: Size, count: Size) -> List<Int>? {
  decode(at, try file.read_exact(at, size_for(count)))
}

pub fn write(file: io.File, at: Size, numbers: [Int]) { file.write_at(at, encode(at, numbers)) }
