// The start of a stream:
//
//   2 bytes  "S1", which names the format and its version
//   1 byte   the number of bit planes, from 0 to 64
//   8 bytes  the number of values, highest byte first

must not panic

import ./estimate { Digits }

pub const header_size = 11

pub data Header { planes: Digits, value_count: u64 }

pub fn Header.bytes(self) -> List<u8> {
  claim result.size == header_size and Header.parse(result) == self

  var bytes: List<u8> = ['S', '1', u8(@planes)]
  bytes.put_be64(@value_count)
  bytes
}

// Returns none unless the bytes are exactly one header.
pub fn Header.parse(bytes: [u8]) -> Header? {
  if bytes.size != header_size or bytes[0] != 'S' or bytes[1] != '1' { return none }
  Header { planes: try Digits.of(bytes[2]), value_count: bytes.load_be64(3) }
}
