# Reviews

## 2027-01-07, at 4f024c5 (issue 17)
**No bug found.**

### What was tried
All but the demo went through a separate program that imports the package by `stet add`.
- 100,000 random arrays of up to 129 values, each as both kinds of stream: sparse ones, ties, powers of two, baselines and the extreme Ints. At every prefix the intervals held the values and never widened, and the error bound was the worst estimate's. The cut was the shortest at every bound that occurs, and at one below it. The packets were right at sizes around the header, the cut and the stream's end.
- The same streams with flipped bits and added bytes. None caused a panic.
- Twelve shapes of ten million values, such as ramps, lone spikes and alternating extremes, in packets of 25. All came back exactly, and no encoding or decoding took over 7 s.
- Two streams back to back, a zero before the header, and text that begins with "S1". Each is refused.
- The viewers from before packets and before smooth streams do what README.md says. Its two examples print what it shows, its sizes for pressure are right, and the demo runs.

### Known gaps that could hurt a user, for the owner to decide
README.md or NOTES.md names each of these, so none counts as a bug. A and B are the arrays of the ticket "Send it in whole packets", and packets count from 0.
1. **A lost packet can give a wrong "exact" array, with no refusal.** Should a stream have a checksum, now that it's meant for radio links?
   - Send the ticket's pressure array as a smooth stream, with a tolerance of 0 and packets of 1,200, and lose packet 106. The viewer accepts the rest, is complete with an error bound of 0, and has 35,845 values that are off by 1. Of the 139 packets between the first and the last, losing any one of 24 ends in a wrong array and no refusal. Without the filler, that's still so for 20.
   - B in packets of 3, without packet 9, is accepted as exactly [101318, 101318, 101318, 101318].
   - One changed bit can do the same. With the lowest bit of byte 2 flipped, A is accepted as exactly [0, 0, 0, 0, 450, −625, 18, 0].
2. **After a repeated packet, the viewer can keep a wrong array as exact.** Send A's packets of 8 for a tolerance of 100, and then all of those for 0, without skipping what has gone. The push fails with `:bytes_after_end`, but `exact_values()` is [0, 1, 0, 0, 903, −1250, 36, 0]. Repeating any one of those 139 pressure packets also gives that refusal and a wrong array. A caller can't tell this from a stray byte after a good stream, where the array is right.
3. **Zeros after a cut are read as stream.** A's first 14 bytes and 6 zeros are accepted as exactly [0, 0, 0, 0, 896, −1216, 0, 0]. `packets_for` never sends that, but a modem that pads a short packet would. So the departure from the ticket that's first in NOTES.md is needed, and still awaits the owner's answer.
4. **Eleven bytes can end a viewer whose limit is too high.** With `Decoder.new(Size.largest())`, a plain header for 2^47 values stops the program as out of memory.
