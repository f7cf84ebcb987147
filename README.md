# sharpen
Encodes an array of integers from its most significant bits downward, so that any prefix of the bytes gives an approximation with a guaranteed error bound. A viewer on a slow link can show a rough version of a large array at once, and sharpen it as more bytes come.

Add it to a program with `stet add PATH_TO_THIS_FOLDER local/sharpen`.

```stet
import local/sharpen

fn main() {
  // The sender asks how many bytes it takes for every value to be right to within 100.
  encoded = sharpen.encode([0, 0, 0, 0, 900, -1250, 37, 0])
  cut = encoded.cut_for(100)

  // The viewer takes bytes whenever they come, in pieces of any size.
  var decoder = sharpen.Decoder.new(max_values: 1_000_000)
  decoder.push(encoded.bytes[..cut])
  if decoder.estimate_at(5) is some(shown) {
    Console.print("about {shown.value}, between {shown.low} and {shown.high}")
  }

  decoder.push(encoded.bytes[cut..])
  if decoder.exact_values() is some(values) { Console.print("exactly {values[5]}") }
}
```
```text
about -1247, between -1279 and -1216
exactly -1250
```

demo/main.stet draws a signal of 72,000 values as it sharpens. Build it with `stet build demo/main.stet -o tmp/demo`, and run tmp/demo.

| Call | What it does |
|-|-|
| `encode(values)` | Encodes any array of Ints. The result's `bytes` are the stream. |
| `encoded.cut_for(tolerance)` | Returns the size of the shortest prefix whose estimates are all within the tolerance of both ends of their intervals. |
| `Decoder.new(max_values)` | Makes a decoder for one stream. It takes 10 bytes of memory for each value, and the list from `estimates()` takes 24 more, or 8 from `exact_values()`. A header alone can ask for all of that, so choose a limit that you can afford. |
| `decoder.push(bytes)` | Takes the next bytes. It fails with `:not_a_stream`, `:too_many_values` or `:bytes_after_end`. |
| `decoder.estimate_at(index)`, `estimates()` | Return one estimate or all of them. Each has a `value`, a `low`, a `high` and an `error_bound()`. |
| `decoder.error_bound()` | Returns the largest error bound of any estimate, in constant time. |
| `decoder.size()` | Returns the number of values. |
| `decoder.is_complete()`, `exact_values()` | Say whether the whole stream has come, and return the array if it has. |

The decoder's size, estimates and error bound are none until the header has arrived, which is the first 11 bytes (`header_size`). Tolerances and error bounds are u64s, since a bound can be 2^63.

## How it works
The stream has one bit plane after another: the same binary digit of every value's magnitude, from the highest digit down. One bit dismisses a whole region that's still zero, and a value's sign follows its first 1. header.stet and walk.stet describe the format.

Only zeros are cheap, so subtract any large baseline first. There's no checksum: the guarantees are for bytes that arrive unchanged and in order.

Ten million 16-bit values take about a second to encode on one core, and 64-bit ones two to five. Decoding is quicker. test/large.stet times that when it's built and given the number of values.

## What's proved
For every array of Ints, and any decoder whose `max_values` allows it (proved.stet):
- Every prefix of the stream is accepted. If it has the header, every true value lies inside its interval.
- An estimate with two middle values to choose from is the one nearer to zero, or the lower one for the lowest Int once its sign has come.
- The complete stream restores the array exactly, and no shorter prefix counts as complete.
- The suggested cut meets the tolerance, and no shorter prefix does.
- The stream is short. Say that the array has n values, that k of them aren't zero, and that no magnitude has over d binary digits. With r = min(n, 1 + k⌈log₂ n⌉), which allows for the regions, what follows the header is at most dr + r − 1 + k bits, rounded up to a byte. That's never over d + 2 bits for each value. An array of zeros is just the header, and one 16-bit value among a million zeros takes at most 56 bytes in all.
- The rough version comes early. The cut for a tolerance of 2^j − 1 or more has that same limit, with the last j digits of every magnitude left off. So a million 16-bit values are right to within 4095 after at most 6 bits each.

For any bytes at all, even damaged ones:
- More bytes never move either end of an interval outward.
- Splitting the bytes into pieces doesn't change the decoder that they leave, whether they're refused, or the first refusal that they get.
- Bytes get `:not_a_stream` just when the first 11 aren't a header, and `:too_many_values`, with the header's number, just when that's over `max_values` or over 2^48, the longest that a list can be.
- After a header that's accepted, a byte is refused only if the stream is already complete, and then always, with `:bytes_after_end`.
- A refused byte changes nothing that the decoder shows, and every later byte gets the same refusal.
- Each estimate is a middle value of its interval.
- `error_bound()` is that of the worst estimate.
- A decoder never holds more than `max_values` values.

Every call is also proved to finish, and never to panic unless memory runs out, so no rule rests on a check at run time.

## Where the proofs stop
- They don't cover running out of memory. If `max_values` is more than the machine can hold, 11 hostile or damaged bytes can end the program.
- A damaged stream may well be accepted, and its intervals then needn't hold the true values. It can even count as complete, with `exact_values()` that are wrong.
- The limits on size go by whole planes. Which values sharpen first within a plane follows from the format, which is only tested.
- Nothing is proved about speed or memory. The times above, and the memory for each value, were measured by hand.

## What's only tested
- That the bytes are in the format described. The encoder is compared with a plain one, and with streams worked by hand. For arrays of a million values, test/large.stet checks each stream's exact size against a separate count.
- That each interval shows every digit that has come. At every prefix, the intervals are compared with those that the plain encoder's bits allow.
- That the bits which pad the last byte are zeros, and are ignored when they're read.
- That `error_bound()` and a small push stay cheap in a large array. test/large.stet calls both for every byte, against a loose deadline.
- The wording of each refusal's message.
