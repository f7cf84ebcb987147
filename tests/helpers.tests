// The arrays and helpers that several files of tests use.
import sharpen { Decoder }

// Its plain stream has 18 bytes.
pub const spikes: List<Int> = [0, 0, 0, 0, 900, -1250, 37, 0]

// Its smooth stream has 31 bytes.
pub const readings: List<Int> = [101_325, 101_300, 101_350, 101_310]

// The size of the long arrays in README.md's table.
pub const long = 262_144

pub fn jitter(i: Int) -> Int { i * i % 1009 % 5 }

pub fn pressure() -> List<Int> {
  List.filled_by(long, i => 100_000 + (i / 6 % 6000 - 3000).abs() + jitter(i))
}

// This allows any test's array. With no limit, a damaged header could fill the memory.
pub const max_values = 1_000_000

pub fn decoded(bytes: [u8]) -> Decoder {
  var decoder = Decoder.new(max_values)
  decoder.push(bytes)
  decoder
}

pub fn zeros(count: Size) -> List<u8> { List.filled(count, u8(0)) }

// These two write a header without the package's code, so it can be one that no encoder would.
pub fn plain_header_of(planes: u8, value_count: u64) -> List<u8> {
  concat(["S1", [planes], value_count.be_bytes()])
}

pub fn smooth_header_of(value_count: u64, low: Int, high: Int) -> List<u8> {
  concat(["SM1", value_count.be_bytes(), u64.wrap(low).be_bytes(), u64.wrap(high).be_bytes()])
}
