// The rules that take several calls to state. Each is a function that makes the real calls, and is
// proved to return true for every input. This file has no "pub module" line, so the package's users
// can't import it.
import ./sharpen { Decoder }

// Any bytes leave a decoder the same whether they come in two pieces or one, and are refused in the
// same cases.
pub fn pieces_make_no_difference(decoder: Decoder, first: [u8], second: [u8]) -> Bool {
  claim result

  proof sharpen.pieces_join(decoder, first, second)
  in_two = if pushed(decoder, first) is some(next) { pushed(next, second) } else { none }
  in_two == pushed(decoder, first + second)
}

fn pushed(take decoder: Decoder, bytes: [u8]) -> Decoder? {
  var next = decoder
  next.push(bytes) catch _ { return none }
  next
}
