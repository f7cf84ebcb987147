# Reviews

## 2027-01-07, at 4f024c5 (issue 17)
**No bug found.**

### What was tried
All but the demo went through a separate program that imports the package by `stet add`.
- 100,000 random arrays of up to 129 values, each as both kinds of stream: sparse ones, ties, powers of two, baselines and the extreme Ints. At every prefix the intervals held the values and never widened, and the error bound was the worst estimate's. The cut was the shortest at every bound that occurs, and at one below it. The packets were right at sizes around the header, the cut and the stream's end.
- The same streams with flipped bits and added bytes. None caused a panic.
- Twelve shapes of ten million values, such as ramps, lone spikes and alternating extremes, in packets of 25. All came back exactly, and no encoding or decoding took over 7 s.
- Two streams back to back, a zero before the header, and text that begins with "S1". Each is refused.
- The viewers from before packets and before smooth streams do what README.md says. Its two examples print what it shows, its sizes for pressure are right, and the demo runs.

### Known gaps that could hurt a user, for the owner to decide
README.md or NOTES.md names each of these, so none counts as a bug. A and B are the arrays of the ticket "Send it in whole packets", and packets count from 0.
1. **A lost packet can give a wrong "exact" array, with no refusal.** Should a stream have a checksum, now that it's meant for radio links?
   - Send the ticket's pressure array as a smooth stream, with a tolerance of 0 and packets of 1,200, and lose packet 106. The viewer accepts the rest, is complete with an error bound of 0, and has 35,845 values that are off by 1. Of the 139 packets between the first and the last, losing any one of 24 ends in a wrong array and no refusal. Without the filler, that's still so for 20.
   - B in packets of 3, without packet 9, is accepted as exactly [101318, 101318, 101318, 101318].
   - One changed bit can do the same. With the lowest bit of byte 2 flipped, A is accepted as exactly [0, 0, 0, 0, 450, −625, 18, 0].
2. **After a repeated packet, the viewer can keep a wrong array as exact.** Send A's packets of 8 for a tolerance of 100, and then all of those for 0, without skipping what has gone. The push fails with `:bytes_after_end`, but `exact_values()` is [0, 1, 0, 0, 903, −1250, 36, 0]. Repeating any one of those 139 pressure packets also gives that refusal and a wrong array. A caller can't tell this from a stray byte after a good stream, where the array is right.
3. **Zeros after a cut are read as stream.** A's first 14 bytes and 6 zeros are accepted as exactly [0, 0, 0, 0, 896, −1216, 0, 0]. `packets_for` never sends that, but a modem that pads a short packet would. So the departure from the ticket that's first in NOTES.md is needed, and still awaits the owner's answer.
4. **Eleven bytes can end a viewer whose limit is too high.** With `Decoder.new(Size.largest())`, a plain header for 2^47 values stops the program as out of memory.

## 2027-01-07, at 3fd81cf (issue 20)
**No bug found.** This review looked where the one above didn't. As the issue asks, it didn't go through README.md's list of what's proved again.

### What was tried
All of it went through separate programs that import the package by `stet add`.
- **A model in Python, and other targets.** The model follows the formats' descriptions, with unbounded integers. It was compared with development, optimized, release, JavaScript and Wasm builds, on 3,000 arrays as both kinds of stream, with values around 2^31, 2^32, 2^53 and 2^63. All five gave its bytes, cuts and packets. For arrays of up to 40 values, they also gave its estimates, bounds, range and refusal messages after every byte, even with random bodies, damaged headers and counts up to 2^64 − 1.
- **README.md's tables.** All 28 sizes are exact. With ten million values, peak memory is within a byte a value of what it gives, or lower.
- **Slow cases.** Ten million values in shapes meant to slow the searches, such as one new spike in each plane, took under 5 s each way, and forged streams for that many took under 1 s. In Wasm, the slowest round trip tried, of ten million rough 64-bit values, took 11 s.
- **Changing one argument.** Packets from 1 to 65,535 bytes, and a `max_values` from the array's size to the largest, give the same array in about the same time. A gigabyte of filler takes about 1 s and changes nothing.
- **Keeping a decoder.** One that's in a map, a list or an optional field stays cheap a byte at a time. Copies made mid-stream are independent, and finish correctly in four tasks at once.

### A gap for the owner to decide
**A program that imports the package can't rely on its proofs that calls finish and never panic.** Should it be able to? This gives no wrong answer and no panic, so it doesn't count as a bug. But README.md says that every call is proved to do both, and `stet release` rejects this program, with "`encode` may panic":
```stet
must not panic

import local/sharpen

fn main() { Console.print("{sharpen.encode([0, 900, -1250]).bytes.size}") }
```
- It says the same of `decoder.push`. With `must terminate` as the first line, it can't prove that the encoder's loop ends, and says that the package's author needs to fix that.
- All three programs release from a folder inside the package, and `stet prove deps` passes in the importer. Neither marking the package `trusted` nor claiming `never panics` on the caller helps.
- `must only panic explicitly` works, if the caller writes `bytes.first_items(cut)` for README.md's `bytes[..cut]`.
- `stet publish` passes, but lists five `malformed-claim` errors, and says that programs which trust the package will have to prove its claims for themselves.

This was with stet 20270105. Whether the package or the toolchain is at fault wasn't worked out.

The four gaps above still stand. For the first and the fourth, the owner has already ruled that there will be no checksum, and that the viewer must choose a limit that its machine can hold (TICKET.md at df9af3e). That was before the ticket about packets.
