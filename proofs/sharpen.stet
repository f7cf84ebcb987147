// The terms that the encoder's and decoder's claims use, and lemmas about them.

part of sharpen

spec fn Decoder.after_byte(self, byte: u8) -> Decoder {
  opaque

  stage: Stage = match @stage {
    :in_header(start) if start.size + 1 < header_size => :in_header(start + [byte])
    :in_header(start) if start.size + 1 == header_size => stage_for(start + [byte], @max_values)
    :in_planes(received) if not received.is_complete() => :in_planes(received.after_byte(byte))
    else => @stage
  }

  Decoder { ..self, stage }
}

spec fn stage_for(bytes: [u8], max_values: Size) -> Stage {
  require bytes.size == header_size

  Header { planes, value_count } = Header.parse(bytes) else return :refused(:not_a_stream)

  // No list holds over 2^48 items, so a push that would make a longer one doesn't return.
  if value_count > min(max_values, 1 << 48) { return :refused(:too_many_values(value_count)) }
  :in_planes(Walk.new(value_count, planes))
}

spec fn Decoder.accepts_byte(self, byte: u8) -> Bool {
  not @is_complete() and @after_byte(byte).stage is not :refused(_)
}

// The decoder that these bytes leave, if they're pushed one at a time.
pub spec fn Decoder.after(self, bytes: [u8]) -> Decoder {
  last = bytes.last() else return self
  @after(bytes[..bytes.size - 1]).after_byte(last)
}

// Whether none of these bytes is refused, if they're pushed one at a time.
pub spec fn Decoder.accepts(self, bytes: [u8]) -> Bool {
  every at in 0..bytes.size { @after(bytes[..at]).accepts_byte(bytes[at]) }
}

proof fn after_one_more(decoder: Decoder, bytes: [u8], at: Int) {
  require 0 <= at < bytes.size

  claim decoder.after(bytes[..at + 1]) == decoder.after(bytes[..at]).after_byte(bytes[at])
}

// Two pieces do the same as one that holds them both.
pub proof fn pieces_join(decoder: Decoder, first: [u8], second: [u8]) {
  claim decoder.after(first).after(second) == decoder.after(first + second)
  claim (decoder.accepts(first) and decoder.after(first).accepts(second))
    == decoder.accepts(first + second)
}
