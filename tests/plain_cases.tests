// The sizes and answers that plain streams have to meet, through the public interface alone.
import sharpen { Decoder, Estimate, encode, header_size }
import ./helpers { decoded, plain_header_of }

test "a plain stream, worked by hand" {
  bytes = encode([0, 1, -5, 0]).bytes
  expect bytes == ['S', '1', 3, 0, 0, 0, 0, 0, 0, 0, 4, 0b10110_000, 0b10010_000]

  expect decoded(bytes[..10]).estimates() is none
  expect decoded(bytes[..11]).size() == 4
  expect decoded(bytes[..11]).estimate_at(2) == Estimate { value: 0, low: -7, high: 7 }
  expect decoded(bytes[..12]).estimate_at(1) == Estimate { value: 0, low: -1, high: 1 }
  expect decoded(bytes[..12]).estimate_at(2) == Estimate { value: -4, low: -5, high: -4 }
  expect decoded(bytes[..each(10, 12)]).exact_values() is none
  expect decoded(bytes).exact_values() == [0, 1, -5, 0]
  expect decoded(bytes).estimate_at(each(-1, 4)) is none
}

test "a plain stream's cuts, worked by hand" {
  // The error bound is 7 after the header, 1 after the next byte, and 0 after the last.
  encoded = encode([0, 1, -5, 0])
  expect encoded.cut_for(each(u64(7), u64.max_value())) == header_size
  expect encoded.cut_for(each(u64(1), u64(6))) == header_size + 1
  expect encoded.cut_for(0) == header_size + 2
  expect encode([]).cut_for(0) == header_size
}

test "a plain stream has no range" {
  bytes = encode([0, 1, -5, 0]).bytes
  expect decoded(bytes[..each(0..=13)]).range() is none
}

test "the lowest Int is estimated as 0 until its sign comes, and is exact only at the end" {
  low = Int.min_value()
  bytes = encode([low]).bytes
  expect bytes[header_size..] == [0b11_000000, 0, 0, 0, 0, 0, 0, 0, 0]

  expect decoded(bytes[..11]).estimate_at(0) == Estimate { value: 0, low, high: Int.max_value() }
  expect decoded(bytes[..19]).estimate_at(0) == Estimate { value: low, low, high: low + 1 }
  expect decoded(bytes).estimate_at(0) == Estimate { value: low, low, high: low }
}

test "an array that's empty or all zeros is just a header" {
  values = List.filled(each(0, 1, 1000), 0)
  bytes = encode(values).bytes
  expect bytes.size == header_size
  expect decoded(bytes).exact_values() == values
}

test "a plain header with planes to spare is accepted" {
  var empty = Decoder.new(8), single = Decoder.new(8)
  empty.push(plain_header_of(5, 0))
  expect empty.is_complete() and empty.exact_values() == List<Int>()

  single.push(plain_header_of(3, 1))
  expect not single.is_complete()
  expect single.estimate_at(0) == Estimate { value: 0, low: -7, high: 7 }
  single.push([48])
  expect single.is_complete() and single.exact_values() == [-1]
}

// These meet the proved limit on a stream's size exactly, so it's no looser than it has to be.
test "one value among zeros takes a bit for each region in each plane" {
  // The search leaves 17 regions. That's 17 bits in each of 8 planes, 16 splits and a sign.
  values = List.filled_by(1 << 16, i => if i == 0 { 255 } else { 0 })
  expect encode(values).bytes.size == header_size + (8 * 17 + 16 + 1).ceil_div(8)
}

test "values that all begin in the first plane take two bits more than their digits" {
  expect encode(List.filled(1000, -255)).bytes.size == header_size + 1000 * (8 + 2) / 8
}

// These meet the proved limit on a cut.
test "a tolerance of 15 saves all of the last four planes" {
  sparse = List.filled_by(1 << 16, i => if i == 0 { 255 } else { 0 })
  expect encode(sparse).cut_for(15) == header_size + (4 * 17 + 16 + 1).ceil_div(8)
  expect encode(List.filled(1000, -255)).cut_for(15) == header_size + 1000 * (4 + 2) / 8
}
