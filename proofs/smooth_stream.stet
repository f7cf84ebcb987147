// Lemmas about whole smooth streams.

part of sharpen

pub spec fn Encoded.is_smooth_stream_of(self, values: [Int]) -> Bool {
  @is_stream_of(values) and @header() is some(:smooth(head)) and head.describes(values)
}

// The walk that a stream's first `size` bytes leave, if it's a smooth one.
spec fn Encoded.smooth_walk_at(self, count: ValueCount, size: Int) -> SmoothWalk? {
  require size <= @bytes.size

  head = try @header()
  :smooth(sent) = walk_at(AnyWalk.new(head, count), @bytes, size) else return none
  sent
}

proof fn walks_stay_shifted(
  a: Encoded,
  b: Encoded,
  values: [Int],
  moved: [Int],
  shift: Int,
  size: Int,
) {
  require a.is_smooth_stream_of(values),
    b.is_smooth_stream_of(moved),
    is_shifted(moved, values, shift)
  require values.size <= max_list_size, smooth_header_size <= size <= a.bytes.size

  claim size <= b.bytes.size
    and a.smooth_walk_at(values.size, size) is some(of_a)
    and b.smooth_walk_at(values.size, size) is some(of_b)
    and of_b.is_shift_of(of_a, shift)

  if size > smooth_header_size {
    walks_stay_shifted(a, b, values, moved, shift, size - 1)
    if a.smooth_walk_at(values.size, size - 1) is some(was_a)
        and b.smooth_walk_at(values.size, size - 1) is some(was_b) {
      smooth_walk.byte_keeps_shift(
        was_a,
        was_b,
        values,
        moved,
        shift,
        a.bytes[size - 1],
        b.bytes[size - 1],
      )
    }
  }
}

// Prefixes of the same size give the same error bound, and intervals that differ by the shift.
internal proof fn prefixes_are_shifted(
  a: Encoded,
  b: Encoded,
  values: [Int],
  moved: [Int],
  shift: Int,
  max_values: Size,
  size: Int,
) {
  require a.is_smooth_stream_of(values),
    b.is_smooth_stream_of(moved),
    is_shifted(moved, values, shift)
  require values.size <= min(max_values, max_list_size), smooth_header_size <= size <= a.bytes.size

  claim b.bytes.size == a.bytes.size
  claim size <= b.bytes.size
    and Decoder.new(max_values)
      .after(b.bytes[..size])
      .is_shift_of(Decoder.new(max_values).after(a.bytes[..size]), shift)

  walks_stay_shifted(a, b, values, moved, shift, a.bytes.size)
  walks_stay_shifted(a, b, values, moved, shift, size)
  decoder_keeps_step(a, values, max_values, size)
  decoder_keeps_step(b, moved, max_values, size)
}

pub spec fn Decoder.is_shift_of(self, other: Decoder, shift: Int) -> Bool {
  @error_bound() == other.error_bound() and every index: Int {
    if other.estimate_at(index) is some(was) {
      @estimate_at(index) is some(now)
        and now.low == was.low + shift
        and now.high == was.high + shift
    }
  }
}

proof fn prefix_uses_bits(start: SmoothWalk, stream: [u8], size: Int) {
  require smooth_header_size <= size <= stream.size
  require every shorter in smooth_header_size..=size {
    not walk_at(:smooth(start), stream, shorter).is_complete()
  }

  claim walk_at(:smooth(start), stream, size) is :smooth(sent)
    and sent.bits_left() <= start.bits_left() - 8 * (size - smooth_header_size)

  if size > smooth_header_size {
    prefix_uses_bits(start, stream, size - 1)
    if walk_at(:smooth(start), stream, size - 1) is :smooth(before) {
      smooth_walk.byte_uses_eight_bits(before, stream[size - 1])
    }
  }
}

internal proof fn smooth_cut_has_few_bits(
  encoded: Encoded,
  values: [Int],
  digits: Digits,
  ignored: Digits,
  tolerance: u64,
) {
  require encoded.is_smooth_stream_of(values), values.size <= max_list_size
  require every a in values {
    every b in values { a - b < 1 << digits }
  }

  require ignored <= digits, tolerance >= (1 << ignored) - 1

  spec cut = encoded.cut_for(tolerance)
  claim 8 * (cut - smooth_header_size) - 7 <= (digits + 2 - ignored) * values.size

  if encoded.header() is some(:smooth(head)) and cut > smooth_header_size {
    // One byte short of the cut, the walk is still in a plane that isn't ignored.
    spec start = SmoothWalk.new(values.size, head.range)
    smooth_walk.new_walk_has_few_bits(values.size, head.range, digits)
    prefix_uses_bits(start, encoded.bytes, cut - 1)
    if walk_at(:smooth(start), encoded.bytes, cut - 1) is :smooth(sent) {
      prove error_at(:smooth(start), encoded.bytes, cut - 1) == sent.error_bound()
      smooth_walk.error_leaves_planes(sent, ignored)
    }
  }
}

// allow(not-assumed): it's about arrays that code can hold, and no user can cite it.
internal proof fn header_gives_range(encoded: Encoded, values: [Int], max_values: Size, size: Int) {
  require encoded.is_smooth_stream_of(values), values.size <= min(max_values, max_list_size)
  require smooth_header_size <= size <= encoded.bytes.size

  spec decoder = Decoder.new(max_values).after(encoded.bytes[..size])
  claim (decoder.range() is none) == values.is_empty()
  claim if decoder.range() is some(range) {
    values.min() == range.low and values.max() == range.high and every index in 0..values.size {
      if size == smooth_header_size {
        decoder.estimate_at(index) is some(shown)
          and (shown.low, shown.high) == (range.low, range.high)
      }
    }
  }

  decoder_keeps_step(encoded, values, max_values, size)
}

proof fn prefix_uses_region_bits(
  start: SmoothWalk,
  stream: [u8],
  values: [Int],
  regions: Int,
  size: Int,
) {
  require smooth_header_size <= size <= stream.size, start.stays_within(regions, values)
  require is_written_for(values, :smooth(start), stream)
  require every shorter in smooth_header_size..=size {
    sent = walk_at(:smooth(start), stream, shorter)
    sent.is_true_of(values) and not sent.is_complete()
  }

  claim walk_at(:smooth(start), stream, size) is :smooth(sent)
    and sent.stays_within(regions, values)
    and sent.region_bits_left(regions)
      <= start.region_bits_left(regions) - 8 * (size - smooth_header_size)

  if size > smooth_header_size {
    prefix_uses_region_bits(start, stream, values, regions, size - 1)
    if walk_at(:smooth(start), stream, size - 1) is :smooth(before) {
      smooth_walk.byte_uses_region_bits(before, stream[size - 1], values, regions)
    }
  }
}

internal proof fn few_changes_take_few_bits(
  encoded: Encoded,
  values: [Int],
  digits: Digits,
  depth: Digits,
) {
  require encoded.is_smooth_stream_of(values),
    values.size <= max_list_size,
    values.size <= 1 << depth
  require every a in values {
    every b in values { a - b < 1 << digits }
  }

  spec regions = 1 + smooth_walk.count_changes(values, 0, values.size) * depth
  claim 8 * (encoded.bytes.size - smooth_header_size) - 7 <= 2 * (digits + 1) * regions

  spec last = encoded.bytes.size - 1
  if encoded.header() is some(:smooth(head)) and last >= smooth_header_size {
    spec start = SmoothWalk.new(values.size, head.range)
    smooth_walk.new_walk_has_few_regions(values, head.range, digits, depth)
    prefix_uses_region_bits(start, encoded.bytes, values, regions, last)
    if walk_at(:smooth(start), encoded.bytes, last) is :smooth(sent) {
      smooth_walk.region_bits_remain(sent, values, regions)
    }
  }
}
