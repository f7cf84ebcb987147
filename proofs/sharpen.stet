// The terms that the encoder's and decoder's claims use, and lemmas about streams of either kind.

part of sharpen

// The walk that a stream's first `size` bytes leave, if its header leaves `start`.
spec fn walk_at(start: AnyWalk, stream: [u8], size: Int) -> AnyWalk {
  require size <= stream.size
  claim result.header_size() == start.header_size() and result.range() == start.range()

  if size <= start.header_size() {
    start
  } else {
    walk_at(start, stream, size - 1).after_byte(stream[size - 1])
  }
}

spec fn error_at(start: AnyWalk, stream: [u8], size: Int) -> u64 {
  opaque

  require size <= stream.size

  walk_at(start, stream, size).error_bound()
}

// Whether the milestones are in order, and have the error bound of every prefix short of the whole.
spec fn are_milestones(milestones: [Milestone], start: AnyWalk, stream: [u8]) -> Bool {
  (every milestone in milestones {
    start.header_size() <= milestone.size < stream.size
      and error_at(start, stream, milestone.size) == milestone.error_bound
  })
    and (every j in 0..milestones.size {
      every i in 0..j { milestones[i].size < milestones[j].size }
    })
    and every size in start.header_size()..stream.size {
      any milestone in milestones {
        milestone.size <= size and milestone.error_bound == error_at(start, stream, size)
      }
    }
}

proof fn milestones_keep_up(
  were: [Milestone],
  milestones: [Milestone],
  start: AnyWalk,
  stream: [u8],
  longer: [u8],
) {
  require stream.is_prefix_of(longer),
    start.header_size() <= stream.size,
    longer.size == stream.size + 1
  require are_milestones(were, start, stream), stream.size <= max_list_size

  spec error_bound = walk_at(start, stream, stream.size).error_bound()

  require milestones
    == (if were.last()?.error_bound == error_bound {
      were
    } else {
      were + [Milestone { size: stream.size, error_bound }]
    })

  claim are_milestones(milestones, start, longer)
}

// Whether each byte after the header has the true answers for these values.
spec fn is_written_for(values: [Int], start: AnyWalk, stream: [u8]) -> Bool {
  opaque

  every size in start.header_size()..stream.size {
    walk_at(start, stream, size).would_write(stream[size], values)
  }
}

proof fn writing_keeps_up(values: [Int], start: AnyWalk, stream: [u8], longer: [u8]) {
  require stream.is_prefix_of(longer), longer.size == stream.size + 1
  require is_written_for(values, start, stream)
  require walk_at(start, stream, stream.size).would_write(longer[stream.size], values)

  claim is_written_for(values, start, longer)
}

pub spec fn Encoded.header_size(self) -> Size { header_size_of(@bytes) }

spec fn Encoded.header(self) -> AnyHeader? {
  if @bytes.size < @header_size() { none } else { AnyHeader.parse(@bytes[..@header_size()]) }
}

// Whether each prefix leaves a walk that's true of the values, and only the whole completes it.
pub spec fn Encoded.is_stream_of(self, values: [Int]) -> Bool {
  if values.size > max_list_size { return false }
  head = @header() else return false
  start = AnyWalk.new(head, values.size)
  are_milestones(@milestones, start, @bytes)
    and is_written_for(values, start, @bytes)
    and head.value_count() == values.size
    and every size in start.header_size()..=@bytes.size {
      sent = walk_at(start, @bytes, size)
      sent.is_true_of(values) and sent.is_complete() == (size == @bytes.size)
    }
}

spec fn Decoder.after_byte(self, byte: u8) -> Decoder {
  opaque

  if @first_refusal is not none { return self }
  match @stage {
    :in_header(start) if start.size + 1 < header_size_of(start + [byte]) => Decoder {
      ..self,
      stage: :in_header(start + [byte]),
    }
    :in_header(start) => decoder_for(start + [byte], @max_values)
    :in_planes(received) if not received.is_complete() => Decoder {
      ..self,
      stage: :in_planes(received.after_byte(byte)),
    }
    :in_planes(_) => if byte == 0 {
      self
    } else {
      Decoder { ..self, first_refusal: :bytes_after_end }
    }
  }
}

// The decoder that a whole header leaves.
spec fn decoder_for(bytes: [u8], max_values: Size) -> Decoder {
  require bytes.size <= smooth_header_size

  fresh = Decoder.new(max_values)
  head = AnyHeader.parse(bytes) else return Decoder { ..fresh, first_refusal: :not_a_stream }
  value_count = head.value_count()
  if value_count > min(max_values, max_list_size) {
    return Decoder { ..fresh, first_refusal: :too_many_values(value_count) }
  }

  Decoder { ..fresh, stage: :in_planes(AnyWalk.new(head, value_count)) }
}

spec fn Decoder.accepts_byte(self, byte: u8) -> Bool { @after_byte(byte).refusal() is none }

// The decoder that these bytes leave, if they're pushed one at a time.
pub spec fn Decoder.after(self, bytes: [u8]) -> Decoder {
  last = bytes.last() else return self
  @after(bytes[..bytes.size - 1]).after_byte(last)
}

// Whether none of these bytes is refused, if they're pushed one at a time.
pub spec fn Decoder.accepts(self, bytes: [u8]) -> Bool {
  every at in 0..bytes.size { @after(bytes[..at]).accepts_byte(bytes[at]) }
}

proof fn after_one_more(decoder: Decoder, bytes: [u8], at: Int) {
  require 0 <= at < bytes.size

  claim decoder.after(bytes[..at + 1]) == decoder.after(bytes[..at]).after_byte(bytes[at])
}

// The refusal that this decoder has for every byte, or none if it hasn't refused one.
pub spec fn Decoder.refusal(self) -> Refusal? { @first_refusal }

// A decoder that has refused a byte isn't changed by any more.
pub proof fn stays_stopped(decoder: Decoder, bytes: [u8]) {
  claim if decoder.refusal() is not none {
    decoder.after(bytes) == decoder and decoder.accepts(bytes) == bytes.is_empty()
  }

  if bytes.size > 0 { stays_stopped(decoder, bytes[..bytes.size - 1]) }
}

// So a push that stops at a refused byte leaves the decoder that the rest of its bytes would.
proof fn refusal_is_final(decoder: Decoder, bytes: [u8], at: Int) {
  require 0 <= at < bytes.size

  spec before = decoder.after(bytes[..at])
  claim if before.refusal() is not none { decoder.after(bytes) == before }
}

// After the end, bytes leave the walk alone, and zeros leave the whole decoder alone.
pub proof fn end_is_final(decoder: Decoder, bytes: [u8]) {
  require decoder.is_complete()

  claim decoder.after(bytes).stage == decoder.stage
  claim if every byte in bytes { byte == 0 } {
    decoder.after(bytes) == decoder and decoder.accepts(bytes)
  }

  if bytes.size > 0 { end_is_final(decoder, bytes[..bytes.size - 1]) }
}

// Two pieces do the same as one that holds them both.
pub proof fn pieces_join(decoder: Decoder, first: [u8], second: [u8]) {
  claim decoder.after(first).after(second) == decoder.after(first + second)
  claim (decoder.accepts(first) and decoder.after(first).accepts(second))
    == decoder.accepts(first + second)
}

// Whatever the bytes are, the header alone settles whether there are values, and how many.
pub proof fn header_decides(bytes: [u8], max_values: Size) {
  require bytes.size <= max_list_size

  spec fresh = Decoder.new(max_values)
  spec decoder = fresh.after(bytes)
  claim decoder.max_values == max_values
  spec head_size = header_size_of(bytes)
  claim if bytes.size < head_size {
    fresh.accepts(bytes) and decoder.stage is :in_header(start) and start == bytes
  }

  claim if bytes.size >= head_size {
    judged = decoder_for(bytes[..head_size], max_values)
    if judged.stage is :in_planes(start) {
      decoder.size() == start.size()
        and decoder.range() == start.range()
        and (decoder.refusal() is none or decoder.refusal() is some(:bytes_after_end))
    } else {
      decoder == judged and not fresh.accepts(bytes)
    }
  }

  if bytes.size > 0 {
    header_decides(bytes[..bytes.size - 1], max_values)
    after_one_more(fresh, bytes, bytes.size - 1)
  }
}

// A decoder accepts any prefix of a stream, and its walk is then where the encoder's was.
proof fn decoder_keeps_step(encoded: Encoded, values: [Int], max_values: Size, size: Int) {
  require encoded.is_stream_of(values), values.size <= max_values, 0 <= size <= encoded.bytes.size

  spec stream = encoded.bytes
  spec fresh = Decoder.new(max_values)
  spec stage = fresh.after(stream[..size]).stage
  claim fresh.accepts(stream[..size]) and fresh.after(stream[..size]).max_values == max_values
  claim if size < encoded.header_size() { stage is :in_header(start) and start == stream[..size] }
  claim if size >= encoded.header_size() and encoded.header() is some(head) {
    stage == :in_planes(walk_at(AnyWalk.new(head, values.size), stream, size))
  }

  if size > 0 { decoder_keeps_step(encoded, values, max_values, size - 1) }
}

// Whether the decoder has an interval for each value, with the value inside it.
pub spec fn Decoder.holds(self, values: [Int]) -> Bool {
  @size() == values.size and every index, value in values {
    @estimate_at(index) is some(shown) and shown.low <= value <= shown.high
  }
}

pub proof fn prefix_holds_values(encoded: Encoded, values: [Int], max_values: Size, size: Int) {
  require encoded.is_stream_of(values), values.size <= max_values, 0 <= size <= encoded.bytes.size

  spec decoder = Decoder.new(max_values).after(encoded.bytes[..size])
  claim Decoder.new(max_values).accepts(encoded.bytes[..size])
  claim if size < encoded.header_size() { decoder.size() is none } else { decoder.holds(values) }
  claim decoder.is_complete() == (size == encoded.bytes.size)

  decoder_keeps_step(encoded, values, max_values, size)
  if decoder.stage is :in_planes(received) { kinds.intervals_hold_values(received, values) }
}

pub proof fn prefix_gives_middles(encoded: Encoded, values: [Int], max_values: Size, size: Int) {
  require encoded.is_stream_of(values), values.size <= max_values, 0 <= size <= encoded.bytes.size

  spec decoder = Decoder.new(max_values).after(encoded.bytes[..size])
  claim every index, value in values {
    if decoder.estimate_at(index) is some(shown) {
      if encoded.header_size() == plain_header_size {
        shown.is_middle_for(value)
      } else {
        shown.value == (shown.low + shown.high) / 2
      }
    }
  }

  decoder_keeps_step(encoded, values, max_values, size)
  if decoder.stage is :in_planes(:plain(received)) {
    plain_walk.estimates_are_middles(received, values)
  }
}

pub proof fn cut_is_shortest(
  encoded: Encoded,
  values: [Int],
  max_values: Size,
  tolerance: u64,
  size: Int,
) {
  require encoded.is_stream_of(values),
    values.size <= max_values,
    0 <= size <= encoded.cut_for(tolerance)

  claim (Decoder.new(max_values).after(encoded.bytes[..size]).error_bound() is some(bound)
      and bound <= tolerance)
    == (size == encoded.cut_for(tolerance))

  decoder_keeps_step(encoded, values, max_values, size)
  if encoded.header() is some(head) {
    spec start = AnyWalk.new(head, values.size)
    prove error_at(start, encoded.bytes, size) == walk_at(start, encoded.bytes, size).error_bound()
  }
}

// A stream and then zeros, cut anywhere, leave the decoder that the stream's part alone would.
pub proof fn filler_adds_nothing(encoded: Encoded, values: [Int], max_values: Size, sent: [u8]) {
  require encoded.is_stream_of(values), values.size <= max_values
  require every at, byte in sent { byte == (encoded.bytes.get(at) else 0) }

  spec fresh = Decoder.new(max_values)
  spec end = min(sent.size, encoded.bytes.size)
  claim fresh.accepts(sent) and fresh.after(sent) == fresh.after(encoded.bytes[..end])

  prefix_holds_values(encoded, values, max_values, end)
  if sent.size > end {
    end_is_final(fresh.after(sent[..end]), sent[end..])
    pieces_join(fresh, sent[..end], sent[end..])
  }
}
