# Notes

## Open questions
There are none.

## Rules that always hold
1. A zero of either sign comes back as exactly 0.0.
2. A number that's past the end of its range comes back as that end. It never wraps, and it's never
   more than half a step outside a range that I fixed, widened to include zero.
3. An entry is off by at most half a step of its block's scale, unless it's clipped. Every clipped
   entry is counted, and no other entry is.
4. Outliers are clipped only when that lowers their block's squared error.
5. No result is further than its error bound from what exact arithmetic on my floats would give,
   however many operations it took.
6. A loaded vector can't be told from the one that I saved, in this release or any later one. That
   includes the scale that a fixed range gets. Whatever loads is saved again as the same bytes.
7. No bytes crash my program, or give me a vector on which the package's operations break their
   rules.
8. A log that's cut off at any byte gives back exactly the vectors that were written whole.
9. A saved vector with one byte changed is refused, and is never called cut short.
10. A program that uses any of the package's calls can be released on a new machine, even if it says
    that it must not panic.
11. Adding zeros to `a`, multiplying it by exact ones or rescaling it, with the result in its own
    format, changes no stored value, however often I do it, if all its magnitudes are under 2^1022.
    Multiplying means `a.multiply(ones)`, since the left operand's scale is kept when both qualify.
12. What README.md shows me never throws away a sound vector or a negative difference.

## Other rules
- A vector may be empty, and its last block may be short.
- A number that's halfway between two values goes to the one that's an even number of steps from
  zero, unless a gain goes into its block's scale. A scale that's halfway between two goes to the
  larger.
- The smallest step is about 2^-1060 (8e-320). What's under half of that rounds to zero.
- `:clip_outliers` may miss the best range. It may also choose a better scale that clips nothing. It
  does no search in a block that has a number of 2^1022 or more.
- A gain that's NaN or infinite fails even for an empty vector.
- A dot product that's too large for a float is the largest float of its sign, and counts 1 as
  clipped. Its error bound is infinite.
- An error bound is a worst case, and is worked out in floats that round up. It's infinite if it's
  too large for a float, and it's never NaN.
- A block's bound is the worst error that one of its entries may have inherited, plus the furthest
  that one was moved. For an entry that's over 2^17 steps outside the range, that distance may be
  counted up to twice over.
- A product's entries that share a block in both operands and the result inherit one error, which is
  worked out from each operand's largest magnitude among them. That can be twice any one entry's.
- A gain of 1 changes no bound, and a gain of 0 or -0 gives a bound of 0 even after an infinite one.
