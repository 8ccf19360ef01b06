# Notes

## Open questions
- Which reason should a header get if its checksum is right, but it claims far more entries than
  follow? For now it's *cut short*, since the beginning of a huge vector looks the same. So if a
  faulty writer puts one in a log, a logger would throw away the sound vectors after it.

## Rules that always hold
1. A zero comes back as exactly zero.
2. A number that's past the end of its range comes back as that end. It never wraps, and it's never
   more than half a step outside a range that I fixed.
3. Every clipped entry is counted, and no other entry is.
4. Outliers are clipped only when that lowers their block's squared error.
5. No result is further than its error bound from what exact arithmetic on my floats would give,
   however many operations it took.
6. An entry that isn't clipped is off by at most half a step of its block's scale.
7. A loaded vector can't be told from the one that I saved, and whatever loads is saved again as the
   same bytes.
8. No bytes crash my program, or give me a vector on which the package's operations break their
   rules.
9. A log that's cut off at any byte gives back exactly the vectors that were written whole.
10. A saved vector with one byte changed is refused, and is never called cut short.
11. Every later release loads what this one saves. That includes the scale that a fixed range gets.

## Other rules
- A clipped count covers only the operation that made the result. Loading isn't such an operation.
- A result's range is fitted to each block, unless the caller fixes one for the whole vector.
- A result is stored at the nearest step, even if that's up to half a step outside a fixed range. So
  1.0 in a range of 0 to 1 comes back as 1.00005 at 8 bits.
- A sum or a product is rounded once, from the exact result for the stored values. `:clip_outliers`
  measures its squared error against that result too.
- A tie goes to the value that's an even number of steps from zero.
- Negative zero comes back as zero.
- A range reaches no further than about 2^1022 (4.5e307). Larger numbers saturate and are counted,
  with any scaling.
- The smallest step is about 2^-1060 (8e-320). What's under half of that rounds to zero.
- A dot product that's too large for a float is the largest float of its sign, and counts 1 as
  clipped. Its error bound is infinite.
- An error bound is a worst case, and is worked out in floats that round up. It's infinite if it's
  too large for a float, and it's never NaN.
- A block's bound is the worst error that one of its entries may have inherited, plus the furthest
  that one was moved. For an entry that's over 2^17 steps outside the range, that distance may be
  counted up to twice over.
- `:clip_outliers` may miss the best range. It may also choose a better scale that clips nothing. It
  does no search in a block that has a number of 2^1022 or more.
- A vector may be empty, and its last block may be short.
- A saved vector takes at most 56 bytes more than the memory that it reports.
- Loading refuses as damaged a block that reaches 2^1023 (9e307), though its codes may be finite, and
  a bound of -0.0. No operation makes either.
