// Shows that a plain walk's regions tile the array, whatever its answers are. It doesn't store
// where its regions start, so the proofs carry that beside it, as a Bool for each value.

part of plain_walk

spec fn PlainWalk.region_end(self, start: Int) -> Int {
  require 0 <= start < @size()

  min(start + (1 << @levels[start]), @size())
}

// Whether the next region after the one at `start` begins at `end`, unless the array stops there.
spec fn is_next_start(starts: [Bool], start: Int, end: Int) -> Bool {
  opaque

  0 <= start < end <= starts.size
    and (end == starts.size or starts[end])
    and every index in start + 1..end { not starts[index] }
}

// Whether the walk's regions start at just these places.
spec fn PlainWalk.has_regions(self, starts: [Bool]) -> Bool {
  starts.size == @size()
    and @size() > 0
    and starts[0]
    and starts[@cursor]
    and (every index in 0..@size() {
      if starts[index] { is_next_start(starts, index, @region_end(index)) }
    })
    // A value that has had a 1 is a region by itself, so every larger region is still zero.
    and (every index in 0..@size() {
      if @known[index] != 0 { starts[index] and @region_end(index) == index + 1 }
    })
    and if @search_end is some(end) { end == @region_end(@cursor) and @known[@cursor] == 0 }
}

spec fn PlainWalk.after_answer(self, answer: Bool) -> PlainWalk {
  require not @is_complete()

  var next = self
  next.learn(answer)
  next
}

// Each question of a search but the last splits a region, whatever its answer is.
spec fn PlainWalk.starts_after_answer(self, starts: [Bool]) -> [Bool] {
  require starts.size == @size()

  if @search_end is some(end) and end > @cursor + 1 {
    starts.with_item_at(@cursor + (1 << level_of_half(end - @cursor)), true)
  } else {
    starts
  }
}

proof fn answer_keeps_regions(walk: PlainWalk, starts: [Bool], answer: Bool) {
  require not walk.is_complete(), walk.has_regions(starts)

  claim walk.after_answer(answer).has_regions(walk.starts_after_answer(starts))
}
