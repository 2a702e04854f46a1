# Notes

## Open questions
None.

## Rules that must always hold
1. The total is the true sum of the values and products, rounded once to the nearest double, with
   ties going to even.
2. The total has the same bits however the values, pairs or factors were ordered, and however they
   were shared among threads.
3. Nothing is lost: not a subnormal, not a small value beside huge ones that cancel, and not a bit
   of a product of finite doubles, however large or small. Merging, subtracting and multiplying
   never round.
4. No limb ever overflows, however long its carries have waited. There's room for 2^64 of the
   largest products at least. Past its room a sum panics, and never wraps.
5. A NaN, or infinities of both signs, make the total NaN. Otherwise an infinity is the total.
6. A product is NaN if either factor is, or if it's zero times an infinity. Otherwise an infinite
   factor makes it an infinity, signed as in multiplication. Finite factors never do. A sum that's
   multiplied is one factor, and counts as what it holds, whatever it would total.
7. A sum that's exactly zero totals +0, whatever zeros went into it. One that's too small for any
   double totals a zero with its own sign, and still says that it's positive or negative.
8. A quotient of two sums is the true one, rounded once, and neither sum changes. So with finite
   values and finite positive weights, a mean never lies outside its values. Signs, division by
   zero, infinities and NaN follow IEEE 754, taking an exact zero as +0 and a finite sum as finite.
9. Two lists of different lengths are refused, and never cut short.
10. Adding a value or a product allocates nothing, and a hundred million ordinary ones take two
    seconds at most.
11. A program that uses no products, signs or quotients pays nothing for them, and one that
    multiplies no sums pays nothing for that.
12. Multiplying a sum by a double gives the true multiple, and leaves the sum as it was. It fails
    only if that multiple has a bit below 2^-2148 or is past the room, so never for a plain sum.
    A multiple that doesn't fit is never rounded, whatever the sum's size.
13. A sum that's within its room, times 1, is an equal sum, and times -1 is its opposite.
14. Multiplying allocates nothing, and a million multiplications take a few seconds at most.
15. A program that uses any of the public calls, alone or together, can be released with no change
    on its side, and then gives the same answers as when it's run.

## Other rules
- A row of limbs has a fixed size, with room for 2^75 times the largest double, or in a
  WideAccumulator, 2^89 times the largest product. Only merging a sum with its own copy over and
  over, or adding to one that was multiplied nearly that far, can pass that. Then it panics, and
  never wraps.
