# Notes

## Open questions
None.

## Rules that must always hold
1. The total is the true sum of the values and products, rounded once to the nearest double, with
   ties going to even.
2. The total has the same bits however the values, pairs or factors were ordered, and however they
   were shared among threads.
3. Nothing is lost: not a subnormal, not a small value beside huge ones that cancel, and not a bit
   of a product of finite doubles, however large or small. Merging and subtracting never round.
4. No limb ever overflows, however long its carries have waited. A sum has a fixed size, with room
   for 2^75 times the largest double, or in a WideAccumulator, 2^89 times the largest product. Past
   its room a sum panics, and never wraps.
5. A NaN, or infinities of both signs, make the total NaN. Otherwise an infinity is the total.
6. A product is NaN if either factor is, or if it's zero times an infinity. Otherwise an infinite
   factor makes it an infinity, signed as in multiplication. Finite factors never do. A sum that's
   multiplied is one factor, and counts as what it holds, whatever it would total.
7. A sum that's exactly zero totals +0, whatever zeros went into it. One that's too small for any
   double totals a zero with its own sign, and still says that it's positive or negative.
8. A quotient of two sums is the true one, rounded once, and neither sum changes. So with finite
   values and finite positive weights, a mean never lies outside its values. Signs, division by
   zero, infinities and NaN follow IEEE 754, taking an exact zero as +0 and a finite sum as finite.
9. Multiplying a sum by a double never rounds, and leaves the sum as it was. It gives the true
   multiple, or fails if that has a bit below 2^-2148 or is past the room, so never for a plain sum.
   A sum that's within its room, times 1, is an equal sum, and times -1 is its opposite.
10. Two lists of different lengths are refused, and never cut short.
11. Adding a value or a product, or multiplying a sum, allocates nothing. A hundred million ordinary
    additions take two seconds at most, and a million multiplications a few seconds at most.
12. A program pays nothing for products, signs, quotients or multiples unless it uses them.
13. A program that uses any of the public calls, alone or together, can be released, and then gives
    the same answers as when it's run.
