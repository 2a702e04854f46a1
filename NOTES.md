# Notes

## Open questions
- SPEC.md doesn't say which zero a sum of zero is. Here it's always +0, even if every value was -0,
  where IEEE 754 addition would give -0.

## Rules that must always hold
1. The total is the true sum, rounded once to the nearest double, with ties going to even.
2. The total has the same bits however the values were ordered or shared among threads.
3. Nothing is lost: not a subnormal, and not a small value beside huge ones that cancel.
4. No limb ever overflows, however long its carries have waited.
5. A NaN, or infinities of both signs, make the total NaN. Otherwise an infinity is the total.
6. Adding a value allocates nothing, and a hundred million take no more than a second or two.

## Other rules
- A row of limbs has a fixed size, with room for 2^75 times the largest double. Only merging a sum
  with its own copy over and over can pass that, and then it panics, and never wraps.
