// The start of a plain stream:
//
//   2 bytes  "S1", which names the format and its version
//   1 byte   the number of bit planes, from 0 to 64
//   8 bytes  the number of values, highest byte first

must not panic

import ./plain_digits { fits, magnitude_of }
import ./walks { Digits }

pub const plain_header_size = 11

pub data PlainHeader { planes: Digits, value_count: u64 }

pub fn PlainHeader.describing(values: [Int]) -> PlainHeader {
  claim result.describes(values)

  var largest = u64(0)
  for value in values { largest = max(largest, magnitude_of(value)) }
  PlainHeader { planes: largest.bit_width(), value_count: u64(values.size) }
}

// Whether the count is these values', and the planes are the fewest that hold them all.
pub spec fn PlainHeader.describes(self, values: [Int]) -> Bool {
  @value_count == values.size
    and (every value in values { fits(value, @planes) })
    and (@planes == 0 or any value in values { not fits(value, @planes - 1) })
}

pub fn PlainHeader.bytes(self) -> List<u8> {
  claim result.size == plain_header_size and PlainHeader.parse(result) == self

  var bytes: List<u8> = ['S', '1', u8(@planes)]
  bytes.put_be64(@value_count)
  bytes
}

// Returns none unless the bytes are exactly one header.
pub fn PlainHeader.parse(bytes: [u8]) -> PlainHeader? {
  if bytes.size != plain_header_size or bytes[0] != 'S' or bytes[1] != '1' { return none }
  PlainHeader { planes: try Digits.of(bytes[2]), value_count: bytes.load_be64(3) }
}
