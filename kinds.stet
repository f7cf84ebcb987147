// A header and a walk of either kind, so that one encoder and one decoder serve both.

part proofs/kinds

must not panic

import ./estimate { Estimate, ValueRange }
import ./plain_header { PlainHeader, plain_header_size }
import ./plain_walk { PlainWalk }
import ./smooth_header { SmoothHeader, begins_smooth, smooth_header_size }
import ./smooth_walk { SmoothWalk }
import ./walks { ValueCount }

pub type AnyHeader = plain(PlainHeader) | smooth(SmoothHeader)

// Returns the size of the header that these bytes begin. Any but a smooth one is taken for plain.
pub fn header_size_of(bytes: [u8]) -> Size {
  if begins_smooth(bytes) { smooth_header_size } else { plain_header_size }
}

// Returns none unless the bytes are exactly one header.
pub fn AnyHeader.parse(bytes: [u8]) -> AnyHeader? {
  if begins_smooth(bytes) {
    AnyHeader.smooth(try SmoothHeader.parse(bytes))
  } else {
    AnyHeader.plain(try PlainHeader.parse(bytes))
  }
}

pub fn AnyHeader.bytes(self) -> List<u8> {
  claim AnyHeader.parse(result) == self

  match self {
    :plain(head) => head.bytes()
    :smooth(head) => head.bytes()
  }
}

pub fn AnyHeader.value_count(self) -> u64 {
  match self {
    :plain(head) => head.value_count
    :smooth(head) => head.value_count
  }
}

pub type AnyWalk = plain(PlainWalk) | smooth(SmoothWalk)

// Starts the walk that follows a header. The size is its count, once that's known to fit a list.
pub fn AnyWalk.new(head: AnyHeader, size: ValueCount) -> AnyWalk {
  match head {
    :plain(PlainHeader { planes, .. }) => :plain(PlainWalk.new(size, planes))
    :smooth(SmoothHeader { range, .. }) => :smooth(SmoothWalk.new(size, range))
  }
}

pub fn AnyWalk.size(self) -> Size {
  match self {
    :plain(inner) => inner.size()
    :smooth(inner) => inner.size()
  }
}

pub fn AnyWalk.range(self) -> ValueRange? {
  match self {
    :plain(_) => none
    :smooth(inner) => if inner.size() == 0 { none } else { inner.range }
  }
}

pub fn AnyWalk.is_complete(self) -> Bool {
  match self {
    :plain(inner) => inner.is_complete()
    :smooth(inner) => inner.is_complete()
  }
}

pub fn AnyWalk.estimate_at(self, index: Size) -> Estimate {
  require index < @size()

  match self {
    :plain(inner) => inner.estimate_at(index)
    :smooth(inner) => inner.estimate_at(index)
  }
}

pub fn AnyWalk.error_bound(self) -> u64 {
  match self {
    :plain(inner) => inner.error_bound()
    :smooth(inner) => inner.error_bound()
  }
}

pub fn AnyWalk.read_byte(edit self, byte: u8) {
  claim @is_no_wider_than(old self)
  claim self == (old self).after_byte(byte)

  spec earlier = self
  match edit self {
    :plain(inner) => inner.read_byte(byte)
    :smooth(inner) => inner.read_byte(byte)
  }

  proof intervals_narrow(self, earlier)
}

pub fn AnyWalk.write_byte(edit self, values: [Int]) -> u8 {
  require values.size == @size()
  claim @size() == values.size
  claim if (old self).is_true_of(values) { @is_true_of(values) }
  claim self == (old self).after_byte(result)
  claim (old self).would_write(result, values)
  claim (old self).is_complete() or @work_left() < (old self).work_left()

  match edit self {
    :plain(inner) => inner.write_byte(values)
    :smooth(inner) => inner.write_byte(values)
  }
}
