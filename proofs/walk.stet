// The terms that the walk's claims use, and lemmas about them.

part of walk

// Whether this walk has all the digits that an earlier one had.
pub spec fn Walk.extends(self, earlier: Walk) -> Bool {
  @size() == earlier.size()
    and every index in 0..@size() { @leading(index).extends(earlier.leading(index)) }
}

pub proof fn intervals_narrow(later: Walk, earlier: Walk) {
  require later.extends(earlier)

  claim every index in 0..later.size() {
    later.estimate_at(index).is_inside(earlier.estimate_at(index))
  } by {
    estimate.more_digits_narrow(later.leading(index), earlier.leading(index))
  }
}
