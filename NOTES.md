# Notes

## Open questions about the spec
- **What does a tolerance measure?** The spec doesn't say. Here it's the furthest that any one
  estimate may be from either end of its interval, so a tolerance of 5 means "right to within 5,
  either way". It isn't an interval's width, or an average over the array.
- **What does a prefix give before it says how long the array is?** Nothing: there are no estimates
  until the header has arrived, so even the loosest tolerance needs the header.
- **Should damage be noticed?** There's no checksum, so one flipped bit usually gives a stream that
  counts as complete, with wrong "exact" values. A checksum at the end would catch that, but would
  change the format, and wouldn't protect a prefix. For now the link has to deliver bytes unchanged.
- **Should a decoder survive a `max_values` that the machine can't hold?** It sets memory aside for
  every value when the header comes, so with such a limit 11 bytes can end the program, in spite of
  rule 6. It could keep only the regions instead, and grow with the bytes that have come, but
  `estimate_at` would then be a search, and `estimates()` would still need room for every value.

## Rules that must always hold
1. Wherever the stream is cut, every true value lies inside the interval that I'm shown.
2. More bytes never widen an interval, or move either of its ends outward.
3. The complete stream gives me back my array exactly, whatever integers it holds.
4. The suggested cut meets my tolerance, and no shorter prefix does.
5. What I see depends only on which bytes have come, and not on how the link split them up.
6. Bytes that aren't a stream can't crash the viewer, or make it hold more values than I allowed.
7. One bit dismisses a region that's still zero in a plane, however large it is, so a mostly zero
   array has a short stream.
8. A rough version comes early: the cut for a tolerance of 2^j − 1 doesn't wait for the last j planes.

## Other rules that a user would notice
- When an interval has two middle values, the estimate is the one nearer to zero.
- Once the lowest Int's sign has come, its interval reaches upward from it, with the same width as
  any other's, so it only becomes exact with the last plane. Its estimate is the lower middle value.
- A failed push keeps all that came before the byte that was refused, and every later byte is
  refused too, for the same reason. A push of no bytes always succeeds.
- The bits that pad the last byte are written as zeros, and are ignored when they're read.
