// What the walks of both kinds of stream have in common.
//
// A walk holds what the receiver knows, and from that alone it picks the next yes-or-no question.
// The encoder answers from the array and sends the answer as one bit. The decoder gives that bit
// to its own walk, so the two stay in step, and the questions are never sent.

must not panic

// A number of values that a list can hold. Asking for a longer list stops the program as out of
// memory, which no claim would notice, so it takes a type to rule that out.
pub type ValueCount = Int where 0 <= it <= Size.max_items()

// Size.max_items(), for the proofs. It's written out so that they don't share ValueCount's limit,
// and so check it.
pub const max_list_size = 1 << 48

// A number of binary digits. The magnitude of the lowest Int needs all 64.
pub type Digits = Int where 0 <= it <= 64

// Returns one of a byte's answers, where 0 is the first.
pub fn bit_of(byte: u8, position: Int) -> Bool {
  require 0 <= position < 8

  (u64(byte) >> (7 - position)) & 1 == 1
}
