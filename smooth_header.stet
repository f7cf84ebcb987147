// The start of a smooth stream. Each number has its highest byte first.
//
//   3 bytes  "SM1", which names the format and its version
//   8 bytes  the number of values
//   8 bytes  the lowest value, in two's complement, or 0 if there are no values
//   8 bytes  the highest value, likewise
//
// A plain header's second byte is "1", so a viewer that only knows those refuses this one.

must not panic

import ./estimate { ValueRange }

pub const smooth_header_size = 27

pub data SmoothHeader { value_count: u64, range: ValueRange } where is_possible(value_count, range)

// One value is both the lowest and the highest.
fn is_possible(value_count: u64, range: ValueRange) -> Bool {
  match value_count {
    0 => range.low == 0 and range.high == 0
    1 => range.low == range.high
    else => true
  }
}

pub fn SmoothHeader.describing(values: [Int]) -> SmoothHeader {
  claim result.describes(values)

  range = ValueRange { low: values.min() else 0, high: values.max() else 0 }
  SmoothHeader { value_count: u64(values.size), range }
}

// Whether the count is these values', and the range runs from the lowest of them to the highest.
pub spec fn SmoothHeader.describes(self, values: [Int]) -> Bool {
  @value_count == values.size
    and (every value in values { @range.low <= value <= @range.high })
    and (values.is_empty() or (values.has(@range.low) and values.has(@range.high)))
}

pub fn SmoothHeader.bytes(self) -> List<u8> {
  claim result.size == smooth_header_size and SmoothHeader.parse(result) == self

  var bytes: List<u8> = ['S', 'M', '1']
  bytes.put_be64(@value_count)
  bytes.put_be64(u64.wrap(@range.low))
  bytes.put_be64(u64.wrap(@range.high))
  bytes
}

pub fn begins_smooth(bytes: [u8]) -> Bool {
  bytes.size >= 3 and bytes[0] == 'S' and bytes[1] == 'M' and bytes[2] == '1'
}

// Returns none unless the bytes are exactly one header, with a range that an array could have.
pub fn SmoothHeader.parse(bytes: [u8]) -> SmoothHeader? {
  if bytes.size != smooth_header_size or not begins_smooth(bytes) { return none }
  value_count = bytes.load_be64(3)
  (low, high) = (Int.wrap(bytes.load_be64(11)), Int.wrap(bytes.load_be64(19)))
  if low > high { return none }
  range = ValueRange { low, high }
  if is_possible(value_count, range) { SmoothHeader { value_count, range } } else { none }
}
