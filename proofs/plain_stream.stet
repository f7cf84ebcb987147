// Lemmas about whole plain streams.

part of sharpen

pub spec fn Encoded.is_plain_stream_of(self, values: [Int]) -> Bool {
  @is_stream_of(values) and @header() is some(:plain(head)) and head.describes(values)
}

// Each byte after the header has eight answers, except that the last may have as few as one.
proof fn prefix_takes_answers(
  start: PlainWalk,
  stream: [u8],
  size: Int,
  planes: Digits,
  depth: Digits,
) {
  require plain_header_size <= size <= stream.size, start.can_have_taken(0, planes, depth)
  require every shorter in plain_header_size..size {
    not walk_at(:plain(start), stream, shorter).is_complete()
  }

  spec sent = walk_at(:plain(start), stream, size)
  spec padding = if size > plain_header_size and sent.is_complete() { 7 } else { 0 }
  claim sent is :plain(inner)
    and inner.can_have_taken(8 * (size - plain_header_size) - padding, planes, depth)

  if size > plain_header_size {
    prefix_takes_answers(start, stream, size - 1, planes, depth)
    spec answers = 8 * (size - 1 - plain_header_size)
    if walk_at(:plain(start), stream, size - 1) is :plain(before) {
      plain_walk.byte_takes_answers(before, stream[size - 1], answers, planes, depth)
    }
  }
}

internal proof fn plain_cut_has_few_answers(
  encoded: Encoded,
  values: [Int],
  digits: Digits,
  depth: Digits,
  ignored: Digits,
  tolerance: u64,
) {
  require encoded.is_plain_stream_of(values),
    values.size <= max_list_size,
    values.size <= 1 << depth
  require every value in values { plain_digits.fits(value, digits) }
  require ignored <= digits, tolerance >= (1 << ignored) - 1

  spec cut = encoded.cut_for(tolerance)
  claim 8 * (cut - plain_header_size) - 7 <= plain_walk.answer_limit(values, digits, depth, ignored)

  spec stream = encoded.bytes
  if encoded.header() is some(:plain(head)) {
    spec start = PlainWalk.new(values.size, head.planes)

    // The stream has no spare plane, so it has no more than the values have digits.
    prove head.planes <= digits
    if cut > plain_header_size {
      // One byte short of the cut, the walk is still in a plane that isn't ignored.
      plain_walk.new_walk_took_none(values.size, head.planes, depth)
      prefix_takes_answers(start, stream, cut - 1, head.planes, depth)
      if walk_at(:plain(start), stream, cut - 1) is :plain(sent) {
        prove error_at(:plain(start), stream, cut - 1) == sent.error_bound()
        plain_walk.error_fits_planes(sent, ignored)
        spec answers = 8 * (cut - 1 - plain_header_size)
        plain_walk.walk_is_short(sent, values, answers, head.planes, depth, ignored)
      }
    }
  }
}
