# Notes

## Open questions
- Should a result's count of clipped entries include those that its operands had already lost? For
  now it counts only what its own operation clipped. Its error bound does cover the earlier steps.
- The spec doesn't say how small a "small integer" is. A width is 2 to 16 bits, since one bit can't
  hold zero and both signs.
- The spec doesn't say who chooses a result's range. The package fits one to each block, unless the
  caller fixes one for the whole vector.
- May a result be a little outside a fixed range? For now it's stored at the nearest step, so 1.0 in
  a range of 0 to 1 comes back as 1.00005 at 8 bits. The alternative is to end the range at the last
  step inside it, which would clip some numbers that are in range.
- Must `:fit` reach the largest floats? For now it stops at about 4.5e307, so that every code stands
  for a finite float. 1e308 is clipped and counted, though no one asked to clip outliers. The
  alternatives are to refuse such numbers, or to give the last two powers of two special handling.

## Rules that always hold
1. A zero comes back as exactly zero.
2. A number that's past the end of its range comes back as that end. It never wraps, and it's never
   more than half a step outside a range that I fixed.
3. Every clipped entry is counted, and no other entry is.
4. Outliers are clipped only when that lowers their block's squared error.
5. No result is further than its error bound from what exact arithmetic on my floats would give,
   however many operations it took.
6. An entry that isn't clipped is off by at most half a step of its block's scale.

## Other rules
- A sum or a product is rounded once, from the exact result for the stored values. `:clip_outliers`
  measures its squared error against that result too.
- A tie goes to the value that's an even number of steps from zero.
- Negative zero comes back as zero.
- A range reaches no further than about 2^1022 (4.5e307). Larger numbers saturate and are counted,
  with any scaling.
- The smallest step is about 2^-1060 (8e-320). What's under half of that rounds to zero.
- A dot product that's too large for a float is the largest float of its sign, and counts 1 as
  clipped. Its error bound is infinite.
- An error bound is a worst case, and is worked out in floats that round up. It's infinite if it's
  too large for a float, and it's never NaN.
- A block's bound is the worst error that one of its entries may have inherited, plus the furthest
  that one was moved. For an entry that's over 2^17 steps outside the range, that distance may be
  counted up to twice over.
- `:clip_outliers` may miss the best range. It may also choose a better scale that clips nothing. It
  does no search in a block that has a number of 2^1022 or more.
- A vector may be empty, and its last block may be short.
