// Encodes an array of integers from its most significant bits downward, so that any prefix of the
// bytes gives an estimate of each value, and an interval that the value is sure to be in.
//
// A stream is a header, and then one bit for each answer of a walk through the planes. A plain one
// (plain_header.stet, plain_walk.stet) is for arrays that are mostly zero, and a smooth one
// (smooth_header.stet, smooth_walk.stet) for those whose neighbors are close. There's no checksum,
// so a changed byte can give wrong intervals.

pub module

part proofs/sharpen, proofs/plain_stream, proofs/smooth_stream

// A strict importer, which makes these demands too, proves them of this package again. That can
// fail where a `proved require` calls a function, so none here does (test/importers.sh).
must not panic
must terminate

import ./estimate
import ./kinds { AnyHeader, AnyWalk, header_size_of }
import ./plain_digits
import ./plain_header { PlainHeader, plain_header_size }
import ./plain_walk { PlainWalk }
import ./smooth_header { SmoothHeader }
import ./smooth_walk { SmoothWalk, is_shifted }
import ./walks { Digits, ValueCount, max_list_size }

pub type Estimate = estimate.Estimate
pub type ValueRange = estimate.ValueRange

// The size of the shortest prefix that gives any estimates, for a plain stream and a smooth one.
pub const header_size = plain_header_size
pub const smooth_header_size = smooth_header.smooth_header_size

const max_packet_size = 65_535

// The byte that may follow a complete stream, any number of times.
const filler: u8 = 0

// The shortest prefix that has this error bound.
data Milestone { size: Size, error_bound: u64 }

// The bound changes at most twice in a plane, so there are few milestones.
pub type Encoded { pub readonly bytes: List<u8>, milestones: List<Milestone> }
  claim every milestone in @milestones { milestone.size <= @bytes.size }

// Encodes any array of Ints as a plain stream, in which zeros are cheap. What the claim means for a
// decoder is spelled out in proved.stet.
pub fn encode(values: [Int]) -> Encoded {
  claim result.is_plain_stream_of(values)
  claim terminates

  stream_with(:plain(PlainHeader.describing(values)), values)
}

// Encodes any array of Ints as a smooth stream, in which a baseline is free and close neighbors are
// cheap.
pub fn encode_smooth(values: [Int]) -> Encoded {
  claim result.is_smooth_stream_of(values)
  claim terminates

  stream_with(:smooth(SmoothHeader.describing(values)), values)
}

fn stream_with(head: AnyHeader, values: [Int]) -> Encoded {
  require head.value_count() == values.size
  claim result.header() == head
  claim if AnyWalk.new(head, values.size).is_true_of(values) { result.is_stream_of(values) }

  var bytes = head.bytes()
  var sent = AnyWalk.new(head, values.size)
  var milestones = List<Milestone>()
  spec start = sent
  spec head_bytes = bytes
  while not sent.is_complete() {
    decreases (sent.work_left().0, sent.work_left().1, sent.work_left().2)
    invariant bytes.size >= start.header_size() and bytes[..start.header_size()] == head_bytes
    invariant sent.size() == values.size and sent == walk_at(start, bytes, bytes.size)
    invariant every size in start.header_size()..bytes.size {
      not walk_at(start, bytes, size).is_complete()
    }

    invariant every size in start.header_size()..=bytes.size {
      if start.is_true_of(values) { walk_at(start, bytes, size).is_true_of(values) }
    }

    invariant are_milestones(milestones, start, bytes) and is_written_for(values, start, bytes)

    error_bound = sent.error_bound()
    spec were = milestones
    if milestones.last()?.error_bound != error_bound {
      milestones.push(Milestone { size: bytes.size, error_bound })
    }

    spec earlier = bytes
    bytes.push(sent.write_byte(values))
    proof milestones_keep_up(were, milestones, start, earlier, bytes)
    proof writing_keeps_up(values, start, earlier, bytes)
  }

  Encoded { bytes, milestones }
}

// Returns the size of the shortest prefix that gives a decoder an error bound of at most the
// tolerance. For a tolerance of 0, that's the whole stream.
pub fn Encoded.cut_for(self, tolerance: u64) -> Size {
  claim result <= @bytes.size

  // An earlier prefix's bound is over the tolerance, and this one's isn't.
  claim every start: AnyWalk {
    if @bytes.size >= start.header_size() and are_milestones(@milestones, start, @bytes) {
      start.header_size() <= result
        and (result == @bytes.size or error_at(start, @bytes, result) <= tolerance)
        and every size in start.header_size()..result { error_at(start, @bytes, size) > tolerance }
    }
  }

  @milestones.first_where(milestone => milestone.error_bound <= tolerance)?.size else @bytes.size
}

// Returns the bytes to send over a link that only carries packets of one size, or none unless that
// size is from 1 to 65,535. They're the fewest packets that hold the cut for the tolerance. Spare
// room in the last one has more of the stream, and then zeros if the stream has ended.
pub fn Encoded.packets_for(self, tolerance: u64, packet_size: Int) -> List<u8>? {
  claim (result is not none) == (1 <= packet_size <= 65_535)
  claim if result is some(packets) {
    packets.size % packet_size == 0
      and packets.size - packet_size < @cut_for(tolerance) <= packets.size
  }

  claim if result is some(packets) {
    every at, byte in packets { byte == (@bytes.get(at) else 0) }
  }

  if not (1 <= packet_size <= max_packet_size) { return none }
  size = @cut_for(tolerance).round_up(packet_size)

  // Filler can't start at the cut, since a decoder would read it as more of the stream, and its
  // intervals would then miss the true values.
  var packets = copy @bytes.first_items(size)
  packets.grow_to(size, filler)
  packets
}

pub type Refusal = not_a_stream | too_many_values(u64) | bytes_after_end

Refusal is Shown {
  fn text(self) -> Text {
    match self {
      :not_a_stream => "the bytes don't begin with a sharpen header"
      :too_many_values(count) if ValueCount.of(count) is none =>
        "the stream has {count} values, which is more than any list can hold"
      :too_many_values(count) => "the stream has {count} values, which is more than max_values"
      :bytes_after_end => "there are more bytes after the end of the stream"
    }
  }
}

type Stage = in_header(List<u8>) | in_planes(AnyWalk)

// Receives one stream. It has no estimates until the header has arrived.
pub type Decoder {
  max_values: Size,
  stage: Stage,
  // Once this is set, nothing changes. It isn't a stage, since the estimates outlast it, and
  // looking for them in two stages would slow estimate_at.
  first_refusal: Refusal? = none,
}
  // A refusal comes either in the header or after the end.
  claim if @first_refusal is some(refusal) {
    match @stage {
      :in_header(_) => refusal is not :bytes_after_end
      :in_planes(received) => refusal is :bytes_after_end and received.is_complete()
    }
  }
  claim if @stage is :in_header(start) { start.size < header_size_of(start) }
  // It never holds more values than its user allowed.
  claim if @stage is :in_planes(received) { received.size() <= @max_values }

// A header alone can stand for any number of values, and the decoder takes up to 10 bytes of memory
// for each, or 34 with the list from estimates(). So it refuses a stream of more than max_values.
pub fn Decoder.new(max_values: Size) -> Decoder { Decoder { max_values, stage: :in_header([]) } }

// Takes the stream's next bytes, in pieces of any size. Zeros after its end are filler, and change
// nothing. After a failure, every later byte is refused too, and the decoder isn't complete. It
// keeps the estimates that it had just before the refused byte, but they can't be trusted.
pub fn Decoder.push(edit self, bytes: [u8]) fails Refusal {
  claim @is_no_wider_than(old self)
  claim terminates

  // What happens depends only on the bytes, and not on how they're split among calls.
  claim succeeds == (old self).accepts(bytes)
  claim self == (old self).after(bytes)
  claim if fails refusal { @refusal() == refusal }

  for at, byte in bytes {
    invariant self == (old self).after(bytes[..at])

    proof refusal_is_final(old self, bytes, at)
    if @first_refusal is not none { break }
    @push_byte(byte)
  }

  if @first_refusal is some(refusal) and not bytes.is_empty() { fail refusal }
}

// Whether this decoder keeps any size that the earlier one shows, and stays inside its intervals.
pub spec fn Decoder.is_no_wider_than(self, earlier: Decoder) -> Bool {
  (earlier.size() is none or @size() == earlier.size()) and every index: Int {
    if earlier.estimate_at(index) is some(was) {
      @estimate_at(index) is some(now) and was.low <= now.low and now.high <= was.high
    }
  }
}

fn Decoder.push_byte(edit self, byte: u8) {
  require @first_refusal is none
  claim @is_no_wider_than(old self)
  claim self == (old self).after_byte(byte)

  match edit @stage {
    :in_header(start) => {
      start.push(byte)
      if start.size == header_size_of(start) { self = decoder_after_header(start, @max_values) }
    }
    :in_planes(received) => {
      if not received.is_complete() {
        received.read_byte(byte)
      } else if byte != filler {
        @first_refusal = :bytes_after_end
      }
    }
  }
}

fn decoder_after_header(bytes: [u8], max_values: Size) -> Decoder {
  fresh = Decoder.new(max_values)
  head = AnyHeader.parse(bytes) else return Decoder { ..fresh, first_refusal: :not_a_stream }
  if ValueCount.of(head.value_count()) is some(size) and size <= max_values {
    Decoder { ..fresh, stage: :in_planes(AnyWalk.new(head, size)) }
  } else {
    Decoder { ..fresh, first_refusal: :too_many_values(head.value_count()) }
  }
}

// Returns the number of values in the array, or none if the header hasn't arrived.
pub fn Decoder.size(self) -> Size? {
  :in_planes(received) = @stage else return none
  received.size()
}

// Returns the array's lowest and highest values. That's none if the header hasn't arrived, the
// array is empty or the stream is a plain one.
pub fn Decoder.range(self) -> ValueRange? {
  // No interval reaches outside it, whatever bytes have come.
  claim if result is some(range) {
    every index: Int {
      if @estimate_at(index) is some(shown) { range.low <= shown.low and shown.high <= range.high }
    }
  }

  :in_planes(received) = @stage else return none
  received.range()
}

// Says whether the whole stream has arrived and no byte has been refused. A lost or repeated packet
// can make a stream seem to end early, and a refusal may be the only sign of that.
pub fn Decoder.is_complete(self) -> Bool {
  @first_refusal is none and @stage is :in_planes(received) and received.is_complete()
}

// Returns the largest error bound of any estimate, or none if the header hasn't arrived. It takes
// constant time.
pub fn Decoder.error_bound(self) -> u64? {
  claim (result is none) == (@size() is none)
  claim every tolerance: u64 {
    (result is some(bound) and bound <= tolerance) == @meets(tolerance)
  }

  :in_planes(received) = @stage else return none
  received.error_bound()
}

// Whether there are estimates, and each is within the tolerance of both ends of its interval.
pub spec fn Decoder.meets(self, tolerance: u64) -> Bool {
  @size() is some(size) and every index in 0..size {
    @estimate_at(index) is some(shown)
      and shown.value - shown.low <= tolerance
      and shown.high - shown.value <= tolerance
  }
}

// Returns none if the header hasn't arrived, or the index is outside the array.
pub fn Decoder.estimate_at(self, index: Int) -> Estimate? {
  claim (result is not none) == (@size() is some(size) and 0 <= index < size)
  claim if result is some(shown) { shown.is_in_middle() }

  :in_planes(received) = @stage else return none
  if 0 <= index < received.size() { received.estimate_at(index) } else { none }
}

// Returns an estimate of each value, or none if the header hasn't arrived.
pub fn Decoder.estimates(self) -> List<Estimate>? {
  claim result?.size == @size()
  claim if result is some(all) {
    every index, shown in all { @estimate_at(index) == shown }
  }

  :in_planes(received) = @stage else return none
  List.filled_by(received.size(), index => received.estimate_at(index))
}

// Returns the array that was encoded, or none if the stream isn't complete or a byte was refused.
pub fn Decoder.exact_values(self) -> List<Int>? {
  claim (result is not none) == @is_complete()
  claim every values: List<Int> {
    if @is_complete() and @holds(values) { result == values }
  }

  :in_planes(received) = @stage else return none
  if not @is_complete() { return none }
  List.filled_by(received.size(), index => received.estimate_at(index).value)
}
