# Notes

## Open questions
- Should `ones.multiply(a)` keep `a`'s scale when both operands qualify? For now it keeps the left
  one's, as the rule for two operands says, and that can round `a`'s values. It takes ones that are
  stored exactly without a fixed range, which quantizing ones never gives, and a block of `a` that
  reaches from 0 to exactly 1. `a.multiply(ones)` always keeps rule 13.

## Rules that always hold
1. A zero comes back as exactly zero.
2. A number that's past the end of its range comes back as that end. It never wraps, and it's never
   more than half a step outside a range that I fixed, widened to include zero.
3. Every clipped entry is counted, and no other entry is.
4. Outliers are clipped only when that lowers their block's squared error.
5. No result is further than its error bound from what exact arithmetic on my floats would give,
   however many operations it took.
6. An entry that isn't clipped is off by at most half a step of its block's scale.
7. A loaded vector can't be told from the one that I saved, and whatever loads is saved again as the
   same bytes.
8. No bytes crash my program, or give me a vector on which the package's operations break their
   rules.
9. A log that's cut off at any byte gives back exactly the vectors that were written whole.
10. A saved vector with one byte changed is refused, and is never called cut short.
11. Every later release loads what this one saves. That includes the scale that a fixed range gets.
12. A program that uses any of the package's calls can be released on a new machine, even if it says
    that it must not panic.
13. Adding zeros, multiplying by exact ones or rescaling, with the result in the vector's own format,
    changes no stored value, however often I do it, if all its magnitudes are under 2^1022.
14. What README.md shows me never throws away a sound vector or a negative difference.

## Other rules
- A clipped count covers only the operation that made the result. Loading isn't such an operation.
- A result's range is fitted to each block or kept from an operand, unless the caller fixes one for
  the whole vector.
- A result is stored at the nearest step, even if that's up to half a step outside a fixed range. So
  1.0 in a range of 0 to 1 comes back as 1.00005 at 8 bits.
- A sum or a product is rounded once, from the exact result for the stored values. `:clip_outliers`
  measures its squared error against that result too.
- A gain gives each block the scale that's nearest to its old one times the gain's magnitude, or the
  larger of two that are as near. A positive gain keeps the codes and the zero point, and a negative
  one subtracts each from the top code.
- The rules that always hold win over keeping a block's codes. A block that can't keep them is rounded
  once, from the exact products. Unless its range is fixed, it's fitted to them, even with
  `:clip_outliers`.
- A gain multiplies each block's bound by its magnitude, and adds the furthest that an entry is from
  its exact product. A gain of 1 changes no value and no bound.
- A gain of 0 or -0 gives zeros with a bound of 0, even if the old bound was infinite.
- A gain that's NaN or infinite fails, even for an empty vector.
- A tie goes to the value that's an even number of steps from zero, unless a gain keeps its code.
- Negative zero comes back as zero.
- A range reaches no further than about 2^1022 (4.5e307). Larger numbers saturate and are counted,
  with any scaling. Only a gain takes a range further, to just under 2^1023 (9e307), in a block that
  keeps its codes.
- The smallest step is about 2^-1060 (8e-320). What's under half of that rounds to zero.
- A dot product that's too large for a float is the largest float of its sign, and counts 1 as
  clipped. Its error bound is infinite.
- An error bound is a worst case, and is worked out in floats that round up. It's infinite if it's
  too large for a float, and it's never NaN.
- A block's bound is the worst error that one of its entries may have inherited, plus the furthest
  that one was moved. For an entry that's over 2^17 steps outside the range, that distance may be
  counted up to twice over.
- A product's entries that share a block in both operands and the result inherit one error, which is
  worked out from each operand's largest magnitude among them. That can be twice any one entry's.
- `:clip_outliers` may miss the best range. It may also choose a better scale that clips nothing. It
  does no search in a block that has a number of 2^1022 or more.
- A vector may be empty, and its last block may be short.
- A saved vector takes at most 56 bytes more than the memory that it reports.
- A header whose checksum is right, and that claims more entries than follow, is cut short.
- Loading refuses as damaged a block that reaches 2^1023 (9e307), though its codes may be finite, and
  a bound of -0.0. No operation makes either.
