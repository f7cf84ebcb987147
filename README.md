# sharpen
Sharpen is a Stet package for sending a large array of integers over a slow link. The viewer can show a rough version of the whole array at once, and sharpen it as more bytes come.

The sender encodes the array as a *stream* of bytes, with the most significant bits first. From any *prefix*, meaning the bytes from the start up to some point, the viewer gets an estimate of each value and an interval that the value is sure to be in. The sender can also ask where to *cut* the stream for a *tolerance*, which is the furthest that any estimate may be from either end of its interval.

## Sending an array
Make a program, unless you have one, and add the package to it:

```sh
stet new viewer tool empty
cd viewer
stet add PATH_TO_THIS_FOLDER local/sharpen
```

Then save this as src/main.stet, and run it with `stet run src/main.stet`.

```stet
import local/sharpen

fn main() {
  // The sender asks how many bytes it takes for every value to be right to within 100.
  encoded = sharpen.encode([0, 0, 0, 0, 900, -1250, 37, 0])
  cut = encoded.cut_for(100)

  // The viewer takes bytes whenever they come, in pieces of any size.
  var decoder = sharpen.Decoder.new(max_values: 1_000_000)
  decoder.push(encoded.bytes[..cut])
  if decoder.estimate_at(5) is some(shown) {
    Console.print("about {shown.value}, between {shown.low} and {shown.high}")
  }

  decoder.push(encoded.bytes[cut..])
  if decoder.exact_values() is some(values) { Console.print("exactly {values[5]}") }
}
```
```text
about -1247, between -1279 and -1216
exactly -1250
```

For a larger example, demo/main.stet draws a signal of 72,000 values as it sharpens. In this folder, build it with `stet build demo/main.stet -o tmp/demo`, and run tmp/demo.

## Two kinds of stream
The sender chooses between two kinds of stream, and the viewer's calls are the same for both.

- `encode` makes a **plain** stream. Choose it if the values are mostly zero, or are noise around zero.
- `encode_smooth` makes a **smooth** stream. Choose it if the values sit on a baseline, or change little from one to the next, or if the viewer needs their range first.

Each stream begins with a *header*, which gives its kind and the number of values. That's the first 11 bytes of a plain stream (`header_size`), or the first 27 of a smooth one (`smooth_header_size`), which also give the lowest and highest values. The rest comes in *planes*, each of which passes over the whole array and narrows every interval.

In a plain stream, a plane is the same binary digit of every value's magnitude, from the highest digit down. One bit dismisses a whole region that's still zero, and a value's sign follows its first 1. plain_header.stet and plain_walk.stet describe the format.

In a smooth stream, every interval starts as the array's range, and each plane halves them all. Two bits move a whole region of neighbors to the lower, upper or middle half of their interval, or split the region if none of those holds them all. A value that's on its own takes one bit. smooth_header.stet and smooth_walk.stet describe the format.

These sizes are in bytes. The arrays are those of tests/smooth_cases.tests, and have 262,144 values unless the table says otherwise.

| Array | Tolerance | Plain cut | Smooth cut | Plain whole | Smooth whole |
|-|-:|-:|-:|-:|-:|
| Pressure, from 100,000 to 103,004 | 300 | 327,691 | 175 | 622,603 | 168,787 |
| The same | 30 | 458,763 | 1,487 | 622,603 | 168,787 |
| Terrain, row by row | 150 | 165,221 | 7,240 | 427,365 | 262,516 |
| Timestamps, about 20 apart | 5,000 | 983,051 | 811 | 1,409,035 | 328,534 |
| A million values in ten flat stretches | 1,000 | 1,875,011 | 119 | 3,125,011 | 493 |
| Two spikes among a million zeros | 1,000 | 44 | 76 | 89 | 180 |
| 16-bit noise around zero | 1,000 | 248,127 | 257,484 | 543,594 | 585,929 |

| Cost | Plain | Smooth |
|-|-:|-:|
| The decoder's memory for each value, from the header on | 10 bytes | 9 bytes |
| The encoder's, besides the array and the stream | 10 bytes | 9 bytes |
| Encoding ten million 16-bit values, on one core | about 1 s | about 2 s |
| Encoding ten million rough 64-bit values | 2 to 5 s | 6 to 9 s |

With either kind, the list from `estimates()` takes 24 more bytes for each value, and that from `exact_values()` takes 8. `packets_for` returns its own copy of the bytes to send. Decoding is quicker than encoding. test/large.stet times both when it's built and given the number of values.

## The calls
| Call | What it does |
|-|-|
| `encode(values)`, `encode_smooth(values)` | Encode any array of Ints, as a plain stream or a smooth one. The result's `bytes` are the stream. |
| `encoded.cut_for(tolerance)` | Returns the size of the shortest prefix that meets the tolerance. Even the loosest tolerance needs the whole header. |
| `encoded.packets_for(tolerance, packet_size)` | Returns the bytes of the fewest whole packets that hold that cut, or none unless the size is from 1 to 65,535. |
| `Decoder.new(max_values)` | Makes a decoder for one stream, of either kind. A header alone can ask for the memory for `max_values` values, so choose a limit that your machine can hold. |
| `decoder.push(bytes)` | Takes the next bytes, and accepts zeros after the stream's end as filler. It fails with `:not_a_stream`, `:too_many_values` or `:bytes_after_end`. |
| `decoder.estimate_at(index)`, `estimates()` | Return one estimate or all of them. Each has a `value`, a `low`, a `high` and an `error_bound()`. |
| `decoder.error_bound()` | Returns the largest error bound of any estimate, in constant time. |
| `decoder.size()` | Returns the number of values. |
| `decoder.range()` | Returns the array's lowest and highest values, as `low` and `high`, to fix an axis or a color scale. It's none for a plain stream or an empty array. |
| `decoder.is_complete()`, `exact_values()` | Say whether the whole stream has come with no byte refused, and return the array if it has. |

The decoder's size, range, estimates and error bound are none until the header has arrived. An error bound is the furthest that a true value can be from its estimate. Tolerances and error bounds are u64s, since a bound can be 2^63.

## Sending in packets
If the link only carries packets of one size, ask for whole packets, of either kind of stream. The viewer pushes them as they come, and needn't know their size.

```stet
import local/sharpen

fn main() {
  encoded = sharpen.encode([0, 0, 0, 0, 900, -1250, 37, 0])
  var decoder = sharpen.Decoder.new(max_values: 1_000_000), sent = 0
  for tolerance in [u64(100), 0] {
    bytes = encoded.packets_for(tolerance, 8) else panic("8 is from 1 to 65,535")

    // A tighter tolerance's packets begin with a looser one's, so only the new ones are sent.
    for packet in bytes[sent..].chunks(8) { decoder.push(packet) }
    sent = bytes.size
    if decoder.estimate_at(5) is some(shown) {
      Console.print("after {sent / 8} packets, between {shown.low} and {shown.high}")
    }
  }
}
```
```text
after 2 packets, between -1255 and -1248
after 3 packets, between -1250 and -1250
```

Spare room in the last packet holds more of the stream, so the viewer may do better than the tolerance. Once the stream has ended, the rest is filled with zeros. The viewer accepts any number of zeros after the end, and refuses any other byte there with `:bytes_after_end`.

## Refusals and damage
**The link has to deliver the bytes unchanged, once each and in order.** A stream has no checksum, and the intervals are only sure to hold the true values if nothing was damaged. A changed byte is damage, and so is a packet that's lost, repeated or out of order.

- **On a lossy link, the viewer has to put the packets in order itself, and stop at the first that's missing.** Packets aren't numbered, so that takes numbers from the link or from your own program. What came before the gap is a prefix, so its intervals hold.
- **Don't add zeros to a cut yourself.** Before the stream's end, the viewer reads them as part of it, and shows wrong intervals.
- **Some damage causes no refusal,** and the stream may even count as complete. Send the smooth stream of [101325, 101300, 101350, 101310] in its 11 packets of 3, and lose the tenth. The viewer accepts the rest, is complete, and gives [101318, 101318, 101318, 101318] as the exact array.
- **The estimates can't be trusted after a refusal,** even if the error bound is 0, and nor can an array that was taken before it came. Damage can make a stream seem to end early, and the viewer can't tell that from a stray byte after a good stream.

Once a viewer has refused a byte, it refuses every later one for the same reason, even a zero. It isn't complete, and gives no exact array. Its size, range, estimates and error bound stay as they were just before the refused byte.

## In a strict program
Your program can say `must not panic`, `must terminate` or both, whichever calls it uses, and needn't trust the package. Its release proves them of the package again, which takes about ten seconds the first time. Neither demand covers running out of memory.

```stet
must not panic
must terminate

import local/sharpen

fn main() {
  encoded = sharpen.encode_smooth([0, 900, -1250])
  var decoder = sharpen.Decoder.new(max_values: 1_000_000)
  decoder.push(encoded.bytes[..encoded.cut_for(100)])
  if decoder.estimate_at(1) is some(shown) {
    Console.print("between {shown.low} and {shown.high}")
  }
}
```
```text
between 766 and 900
```

Your own lines have to meet the demands too. The first example's `values[5]` and the second's `panic` wouldn't.

## Older viewers
A viewer that was built before smooth streams refuses one as `:not_a_stream` at its eleventh byte, so send it a plain one. A viewer that was built before packets refuses the zeros after the end with `:bytes_after_end`, but keeps its array. Neither is proved. A test checks that a smooth header doesn't read as a plain one, and the refusal of zeros was checked by hand on the older code.

## What's proved
`stet prove` checks these claims. Those that take several calls are in proved.stet, under the same headings, and the others are in sharpen.stet. They cover both kinds of stream unless they name one. A claim about an array covers every array of Ints, sent undamaged to any new decoder whose `max_values` allows it.

### The four promises
1. **Every true value lies inside its interval.** Every prefix is accepted, and has those intervals if it has the header.
2. **More bytes never widen an interval,** or move either of its ends outward. This holds for any bytes at all.
3. **The complete stream restores the array exactly,** and no shorter prefix counts as complete.
4. **The suggested cut is the shortest prefix that meets the tolerance.**

Every call is also proved to finish, and never to panic unless memory runs out, so no rule rests on a check at run time.

### Estimates
- Each estimate is a middle value of its interval, whatever bytes have come.
- If an interval in an array's stream has two middle values, the estimate is the one nearer to zero. The exception is the lowest Int in a plain stream, which gets the lower one once its sign has come.
- The decoder's `error_bound()` is that of the worst estimate, whatever bytes have come.

### Packets
- `packets_for` gives an answer just when the packet size is from 1 to 65,535. It's a whole number of packets that hold the cut, and one packet fewer couldn't.
- The packets have the stream's bytes for as far as they reach, and zeros after its end.
- Every prefix of them is accepted. If it has the header, every true value lies inside its interval.
- All of them together meet the tolerance, and for a tolerance of 0 they restore the array exactly.

### The size of a plain stream
Here the array has n values, and no magnitude has over d binary digits.
- What follows the header is at most d + 2 bits for each value, rounded up to a byte.
- Zeros are cheap. An array of zeros is just the header, and one 16-bit value among a million zeros takes at most 56 bytes in all. In general, if k values aren't zero, what follows the header is at most dr + r − 1 + k bits, rounded up to a byte, where r = min(n, 1 + k⌈log₂ n⌉).
- The rough version comes early. The cut for a tolerance of 2^j − 1 or more meets both of those limits as if every magnitude had its last j digits left off. So a million 16-bit values are right to within 4095 after at most 6 bits each.

### Smooth streams
Here the array has n values, and the highest less the lowest has d binary digits.
- From the header on, `range()` runs from the lowest value to the highest, or is none for an empty array. With just the header, that's every value's interval.
- An array that's empty, or whose values are all equal, is just the header.
- Adding the same number to every value moves each interval by that number at every prefix, and changes neither the stream's length nor any cut.
- What follows the header is at most d + 2 bits for each value, rounded up to a byte. The cut for a tolerance of 2^j − 1 or more needs at most d + 2 − j bits for each value, for any j up to d.
- Stretches of equal values are cheap. If k values differ from the one before them, what follows the header is at most 2(d + 1)(1 + k⌈log₂ n⌉) bits, rounded up to a byte. So a million 16-bit values in ten stretches take at most 797 bytes in all.

### Any bytes at all
- Splitting the bytes into pieces doesn't change the decoder that they leave, whether they're refused, or the first refusal that they get.
- A decoder never holds more than `max_values` values.
- No interval reaches outside `range()`, which is the header's, whatever follows it.
- Bytes get `:not_a_stream` just when they don't begin with a valid header. That's judged once 27 have come if they begin with "SM1", and otherwise once 11 have. A smooth header isn't valid if no array of its size could have its range.
- A valid header gets `:too_many_values`, with its number of values, just when that's over `max_values` or over 2^48, the longest that a list can be.
- After a header that's accepted, the first byte to be refused is the first that comes after the stream's end and isn't a zero. It gets `:bytes_after_end`.
- Nothing that comes after the end changes the size, range, estimates or error bound. Until a byte is refused, any number of zeros there are accepted, and change nothing at all.

### After a refusal
- A refused byte leaves the size, range, estimates and error bound as they were.
- Every later byte gets the same refusal, and changes nothing.
- The decoder is never complete, and never gives an exact array.

## Where the proofs stop
- They don't cover running out of memory. If `max_values` is more than the machine can hold, a hostile or damaged header can end the program.
- The limits on size go by whole planes. Which values sharpen first within a plane follows from the format, which is only tested.
- Slowly changing data is only proved to cost no more than rough data. That it gets a good picture early is only tested.
- Nothing is proved about speed or memory. The tables above were measured by hand.

## What's only tested
`stet test --scripts` runs the tests, which check these things too:
- That the bytes are in the formats described. Each encoder is compared with a slow, simple one, and with streams worked by hand. For arrays of a million values, test/large.stet checks each stream's exact size against a separate count.
- That each interval shows all that has come. At every prefix, the intervals are compared with those that the simple encoder's bits allow.
- That the smooth streams of pressure, terrain and timestamps stay under set sizes (tests/smooth_cases.tests).
- That the bits which pad the last byte are zeros, and are ignored when they're read.
- That `error_bound()` and a small push stay cheap in a large array. test/large.stet calls both for every byte, against a loose deadline. In a smooth stream that's an average, since a byte that moves a long region passes over its values.
- That a separate program releases with either demand or both. test/importers.sh releases one that makes every call. slow/publish.sh, which `stet test` doesn't run, checks that publishing lists no errors or warnings.
- That a lost or repeated packet is refused in the cases of tests/refusals.tests.
- The wording of each refusal's message.
