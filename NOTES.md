# Notes

## Open questions
- Should a result's count of clipped entries include those that its operands had already lost? For
  now it counts only what its own operation clipped. Its error bound does cover the earlier steps.
- The spec doesn't say how small a "small integer" is. A width is 2 to 16 bits, since one bit can't
  hold zero and both signs.
- The spec doesn't say who chooses a result's range. The package fits one to each block, unless the
  caller fixes one for the whole vector.

## Rules that always hold
1. A zero comes back as exactly zero.
2. A number that's past the end of its range comes back as that end. It never wraps.
3. Every clipped entry is counted, and no other entry is.
4. Outliers are clipped only when that lowers their block's squared error.
5. No result is further than its error bound from what exact arithmetic on my floats would give,
   however many operations it took.
6. An entry that isn't clipped is off by at most half a step of its block's scale.
