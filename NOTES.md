# Notes

## Open questions about the spec
None.

## Rules that must always hold
These hold for both kinds of stream, plain and smooth, unless they name one.

1. Wherever the stream is cut, every true value lies inside the interval that I'm shown.
2. More bytes never widen an interval, or move either of its ends outward.
3. The complete stream gives me back my array exactly, whatever integers it holds. Zeros after its
   end, however many, never change what the viewer shows. They're accepted, unless some other byte
   has come after the end.
4. The suggested cut meets my tolerance, and no shorter prefix does.
5. What I see depends only on which bytes have come, and not on how the link split them up.
6. Bytes that aren't a stream can't make the viewer hold more values than I allowed, and can't crash
   it. For that, I have to choose a limit that my machine can hold.
7. In a plain stream, one bit dismisses a region that's still zero in a plane, however large it is,
   so a mostly zero array has a short stream.
8. A rough version comes early: the cut for a tolerance of 2^j − 1 doesn't wait for the last j planes.
9. Adding the same number to every value moves each interval of a smooth stream by that number, and
   changes no cut.
10. With just a smooth stream's header, every interval runs exactly from my lowest value to my
    highest, and none ever reaches outside the range that I'm given, even if the bytes are damaged.
    If those two values are equal, or the array is empty, the header is the whole stream.
11. In a smooth stream, a stretch of equal values costs very little, however long it is and whatever
    its value.
12. If my highest value less my lowest has d binary digits, a smooth stream has at most d + 2 bits
    for each value after its header, rounded up to a byte.
13. For a packet size from 1 to 65,535, I'm given the fewest whole packets that hold the cut, and any
    other size gets no answer. They carry the stream for as far as they reach, even past the cut, and
    have zeros as filler only after its end, so rule 1 holds after every packet.
14. A viewer that has refused a byte never says that it's complete, and never gives me an exact array,
    whatever comes later.
15. My own program can demand that nothing it calls can panic, that everything finishes, or both, and
    still be released, whichever calls it uses and without trusting the package.

## Other rules that a user would notice
- In a plain stream, once the lowest Int's sign has come, its interval reaches upward from it, with
  the same width as any other's, so it only becomes exact with the last plane.
- A smooth header's range is impossible if its low end is above its high end, if it has two
  different ends for one value, or if it's anything but 0 to 0 for no values. That header is refused
  as not a stream, even if it has too many values as well.
- A push of no bytes always succeeds, even after a refusal.
