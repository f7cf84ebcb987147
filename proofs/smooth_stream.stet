// Lemmas about whole smooth streams.

part of sharpen

// The walk that a stream's first `size` bytes leave, if it's a smooth one.
spec fn Encoded.smooth_walk_at(self, count: ValueCount, size: Int) -> SmoothWalk? {
  require size <= @bytes.size

  head = try @header()
  :smooth(sent) = walk_at(AnyWalk.new(head, count), @bytes, size) else return none
  sent
}

proof fn walks_stay_shifted(
  a: Encoded,
  b: Encoded,
  values: [Int],
  moved: [Int],
  shift: Int,
  size: Int,
) {
  require a.is_smooth_stream_of(values),
    b.is_smooth_stream_of(moved),
    is_shifted(moved, values, shift)
  require values.size <= 1 << 48, smooth_header_size <= size <= a.bytes.size

  claim size <= b.bytes.size
    and a.smooth_walk_at(values.size, size) is some(of_a)
    and b.smooth_walk_at(values.size, size) is some(of_b)
    and of_b.is_shift_of(of_a, shift)

  if size > smooth_header_size {
    walks_stay_shifted(a, b, values, moved, shift, size - 1)
    if a.smooth_walk_at(values.size, size - 1) is some(was_a)
        and b.smooth_walk_at(values.size, size - 1) is some(was_b) {
      prove size <= b.bytes.size
      smooth_walk.byte_keeps_shift(
        was_a,
        was_b,
        values,
        moved,
        shift,
        a.bytes[size - 1],
        b.bytes[size - 1],
      )
    }
  }
}

// Prefixes of the same size give the same error bound, and intervals that differ by the shift.
internal proof fn prefixes_are_shifted(
  a: Encoded,
  b: Encoded,
  values: [Int],
  moved: [Int],
  shift: Int,
  max_values: Size,
  size: Int,
) {
  require a.is_smooth_stream_of(values),
    b.is_smooth_stream_of(moved),
    is_shifted(moved, values, shift)
  require values.size <= min(max_values, 1 << 48), smooth_header_size <= size <= a.bytes.size

  claim b.bytes.size == a.bytes.size
  claim size <= b.bytes.size
    and Decoder.new(max_values)
      .after(b.bytes[..size])
      .is_shift_of(Decoder.new(max_values).after(a.bytes[..size]), shift)

  walks_stay_shifted(a, b, values, moved, shift, a.bytes.size)
  walks_stay_shifted(a, b, values, moved, shift, size)
  decoder_keeps_step(a, values, max_values, size)
  decoder_keeps_step(b, moved, max_values, size)
}

pub spec fn Decoder.is_shift_of(self, other: Decoder, shift: Int) -> Bool {
  @error_bound() == other.error_bound() and every index: Int {
    if other.estimate_at(index) is some(was) {
      @estimate_at(index) is some(now)
        and now.low == was.low + shift
        and now.high == was.high + shift
    }
  }
}
