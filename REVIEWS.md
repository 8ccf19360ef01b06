# Reviews

## 2027-01-08, after gains were added
No bug found.

### What was tried
All of it was run from a separate project, which added the package with `stet add`.
- About a million calls in chains of 14, against exact fractions. They had every width and scaling,
  block sizes from 1 to 2^63 - 1, empty vectors, many ties, and floats and gains from the smallest to
  the largest. Every value, code, clipped count, dot product and saved byte was as README.md and
  NOTES.md say, and every bound held. A gain kept or mirrored the codes wherever they say that it does.
- Among those, forged vectors with right checksums, at the smallest and largest scales that load, and
  with infinite bounds, as operands of every call.
- Times on a million entries, with zeros, ties, one outlier and scales 1,900 binary places apart, in
  blocks of one entry up to one block for all. No call took over 0.35 s.
- README.md's first example and its ways to subtract, the demo, the benchmark, repeated operations and
  torn logs.

### For the owner to decide
These break no rule, and every bound holds, but they could hurt a user. The worst is first.
1. **Adding zeros again and again shrinks a block whose lowest and highest entries are opposites.**
   Fit [-1, 1, 0.5] at 8 bits in blocks of 4, and add three zeros to it 100 times. It becomes
   [-0.674, 0.674, 0.339], with a bound of 0.326 and none clipped. A sine wave loses a third of its
   height in the same way, and repeating `rescale` to the vector's own format shrinks it too. A user
   would expect no change. The ticket on gains shows one such step and says that the other calls answer
   as before, so this isn't counted as a bug. Should the steps add up like this?
2. **README.md's way to subtract a fixed range loses negative differences, if both vectors have that
   range.** Take `a` = [10, 200, 50] and `b` = [20, 100, 50], both fixed from 0 to 255 at 8 bits, whose
   difference is [-10, 100, 0]. Fitting `b` first gives [0, 100, 0] with 1 clipped, since the sum has
   `a`'s format. Passing `fitted.format` to `add` gives [-10.001, 100, 0]. Should README.md show that?
   The plain `a.add(b.times(-1.0))`, which it warns of, gives `a` unchanged and reports none clipped.
   Only its bound of 100 shows the loss.
3. **A torn write can cost a log its later vectors, even if every header is honest.** Take a saved
   vector of 75 bytes, then the first 100 bytes of one with 1,000 entries at 8 bits, then three more of
   75 bytes. A logger that carries on after a full disk could write that. `load_all` gives one vector
   and `:cut_short`, so README.md's way to reopen a log deletes the three sound ones. That's the
   settled rule, but README.md warns only of a writer that's faulty or can't be trusted.
4. **A gain that's very near 1 does nothing, however often it's applied.** Fit [0, 100, 255] at 8 bits,
   and multiply it by 0.99999 a hundred thousand times. It's still [0, 100, 255], with a bound of 161,
   where exact arithmetic gives [0, 36.8, 93.8]. Each call gets the nearest scale, as the ticket asks.
5. **At 16 bits a positive gain can change codes,** which is the open question in NOTES.md. With a gain
   of 1.1, the codes of [0, 1000, 65535] become [0, 1000, 65533], and the bound is 0.2.
