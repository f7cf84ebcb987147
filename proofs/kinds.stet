// The terms that claims use for a walk of either kind, and lemmas about them.

part of kinds

pub spec fn AnyWalk.header_size(self) -> Size {
  if self is :smooth(_) { smooth_header_size } else { plain_header_size }
}

pub spec fn AnyWalk.after_byte(self, byte: u8) -> AnyWalk {
  match self {
    :plain(inner) => :plain(inner.after_byte(byte))
    :smooth(inner) => :smooth(inner.after_byte(byte))
  }
}

pub spec fn AnyWalk.is_true_of(self, values: [Int]) -> Bool {
  match self {
    :plain(inner) => inner.is_true_of(values)
    :smooth(inner) => inner.is_true_of(values)
  }
}

// No proof needs to know which byte a plain walk writes.
pub spec fn AnyWalk.would_write(self, byte: u8, values: [Int]) -> Bool {
  if self is :smooth(inner) { inner.would_write(byte, values) }
}

pub spec fn AnyWalk.work_left(self) -> (Int, Int, Int) {
  match self {
    :plain(inner) => inner.work_left()
    :smooth(inner) => (0, 0, inner.bits_left())
  }
}

pub spec fn AnyWalk.is_no_wider_than(self, earlier: AnyWalk) -> Bool {
  @size() == earlier.size()
    and every index in 0..@size() { @estimate_at(index).is_inside(earlier.estimate_at(index)) }
}

proof fn intervals_narrow(later: AnyWalk, earlier: AnyWalk) {
  require match later {
    :plain(now) => earlier is :plain(was) and now.extends(was)
    :smooth(now) => earlier is :smooth(was) and now.extends(was)
  }

  claim later.is_no_wider_than(earlier)

  if later is :plain(now) and earlier is :plain(was) { plain_walk.intervals_narrow(now, was) }
}

pub proof fn intervals_hold_values(either: AnyWalk, values: [Int]) {
  require either.is_true_of(values)

  claim either.size() == values.size and every index, value in values {
    either.estimate_at(index).low <= value <= either.estimate_at(index).high
  }

  if either is :plain(inner) { plain_walk.intervals_hold_values(inner, values) }
}
