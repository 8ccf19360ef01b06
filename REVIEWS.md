# Reviews
The bug and the cases below have all been fixed or settled. README.md and NOTES.md say what holds today.

## 2027-01-08, after gains were added
No bug found.

### What was tried
All of it was run from a separate project, which added the package with `stet add`.
- About a million calls in chains of 14, against exact fractions. They had every width and scaling,
  block sizes from 1 to 2^63 - 1, empty vectors, many ties, and floats and gains from the smallest to
  the largest. Every value, code, clipped count, dot product and saved byte was as README.md and
  NOTES.md say, and every bound held. A gain kept or mirrored the codes wherever they say that it does.
- Among those, forged vectors with right checksums, at the smallest and largest scales that load, and
  with infinite bounds, as operands of every call.
- Times on a million entries, with zeros, ties, one outlier and scales 1,900 binary places apart, in
  blocks of one entry up to one block for all. No call took over 0.35 s.
- README.md's first example and its ways to subtract, the demo, the benchmark, repeated operations and
  torn logs.

### For the owner to decide
These break no rule, and every bound holds, but they could hurt a user. The worst is first.
1. **Adding zeros again and again shrinks a block whose lowest and highest entries are opposites.**
   Fit [-1, 1, 0.5] at 8 bits in blocks of 4, and add three zeros to it 100 times. It becomes
   [-0.674, 0.674, 0.339], with a bound of 0.326 and none clipped. A sine wave loses a third of its
   height in the same way, and repeating `rescale` to the vector's own format shrinks it too. A user
   would expect no change. The ticket on gains shows one such step and says that the other calls answer
   as before, so this isn't counted as a bug. Should the steps add up like this?
2. **README.md's way to subtract a fixed range loses negative differences, if both vectors have that
   range.** Take `a` = [10, 200, 50] and `b` = [20, 100, 50], both fixed from 0 to 255 at 8 bits, whose
   difference is [-10, 100, 0]. Fitting `b` first gives [0, 100, 0] with 1 clipped, since the sum has
   `a`'s format. Passing `fitted.format` to `add` gives [-10.001, 100, 0]. Should README.md show that?
   The plain `a.add(b.times(-1.0))`, which it warns of, gives `a` unchanged and reports none clipped.
   Only its bound of 100 shows the loss.
3. **A torn write can cost a log its later vectors, even if every header is honest.** Take a saved
   vector of 75 bytes, then the first 100 bytes of one with 1,000 entries at 8 bits, then three more of
   75 bytes. A logger that carries on after a full disk could write that. `load_all` gives one vector
   and `:cut_short`, so README.md's way to reopen a log deletes the three sound ones. That's the
   settled rule, but README.md warns only of a writer that's faulty or can't be trusted.
4. **A gain that's very near 1 does nothing, however often it's applied.** Fit [0, 100, 255] at 8 bits,
   and multiply it by 0.99999 a hundred thousand times. It's still [0, 100, 255], with a bound of 161,
   where exact arithmetic gives [0, 36.8, 93.8]. Each call gets the nearest scale, as the ticket asks.
5. **At 16 bits a positive gain can change codes,** which is the open question in NOTES.md. With a gain
   of 1.1, the codes of [0, 1000, 65535] become [0, 1000, 65533], and the bound is 0.2.

## 2027-01-08, a second look, at what the first left out
One bug found, in shipping a program that uses the package. No call gave a wrong value.

### Bug: a program that calls `times` can't be released from an empty cache
Make a project whose package.stet is `stet 2`, add the package as README.md says, and put this in
src/main.stet. Then run `stet release`, with `STET_CACHE` set to an empty folder, as on a new machine.

```stet
import local/quantized { Format, quantize }

fn main() {
  a = quantize([1.0], Format { bits: 8, block_size: 64 })
  Console.print("{a.times(0.3).to_floats()}")
}
```

**The right answer** is a release. SPEC.md asks for a package that other programs import, and `times`
is also README.md's only way to subtract. README.md's first example does release from an empty cache,
and so does a caller of `rescale`, `add`, `multiply`, `dot`, `save`, `load` and `load_all`.

**What it did,** with Stet 20270105-b000e3838, was to work for about three minutes and build nothing:

```
deps/local.quantized/src/clipping.stet:12: not proved: the step on proofs/gain.stet:43 isn't proved. The search reached its limit at proofs/gain.stet:43.
release: FAILED: the claim at deps/local.quantized/src/clipping.stet:12 isn't proved.
```

- It failed in all three new projects that were tried that way. It also fails with `--fresh`, with
  `--thorough --fresh`, on a second try, and after `stet prove deps`, which passes.
- A warm cache can hide it. One of those three programs had released with this machine's usual cache.
- The package's own `stet prove --thorough` passes. So does the caller's `stet build`, whose program
  gives the right answer.

### What was tried
All of it was run from separate projects.
- 126,000 calls, with sizes on each side of 8, 16, 32, 64 and 512. A plain build, a development build
  and one without AVX-512 gave the same bytes, floats and bounds. So did the package from before gains
  (3eb415c), for every call but `times`.
- 200,000 saved vectors, most with changed bytes and mended checksums, and 20,000 logs, against a
  second reader that follows README.md's layout. Every value, reason and count of bytes agreed.
- `:clip_outliers` against a search of up to 600 ranges, on nine kinds of data. It was never worse than
  `:fit`. Its worst miss had 1.9 times the search's squared error, at 2 bits.
- Times on up to a million entries under `stet run`, in a caller's test and release, and through a
  Python library, with many small blocks going into one large one. No call took over 0.5 s.
- Tasks that share a vector, unit lengths, a gain of -1 twice over, and README.md's way to reopen a log.
- JavaScript, Wasm and other processors weren't tried.

### For the owner to decide
These are new since the first review, and every bound holds. The worst is first.
1. **A caller that says `must not panic` can't be released, even without `times`.** Take the program
   above, with that line at its top and no gain. `stet release` says that `quantize` may panic, at
   quantized.stet:128. In a longer caller it says the same of `rescale`, `times`, `save` and `load_all`.
   No panic was seen, and the package's own proof that there's none passes, so this may be Stet's limit.
   Should such callers be supported, or warned in README.md?
2. **A running total can lose every small addition.** Fit [1000, 0] at 8 bits in blocks of 64, and add
   [0, 1] to it 1,000 times. It ends as [1000.02, 0] with none clipped, where exact arithmetic gives
   [1000, 1000]. Only its bound of 1000.1 shows the loss. Should README.md warn against keeping a total
   in few bits?
3. **Symmetric data that the width could hold exactly comes back shrunk.** Fitted at 2 bits, [-1, 0, 1]
   becomes [-0.667, 0, 0.667], and 256 entries of 1 or -1 have a dot product with themselves of 113.8,
   not 256. At 8 bits, whole numbers from -127 to 127 come back up to 0.496 off, whether that range is
   fitted or fixed. Fixed ranges of -2 to 1 and of -128 to 127 hold them exactly. It's the step behind
   the first review's first case, but it takes only one call. Should README.md show those ranges?
4. **A product's bound can be twice what NOTES.md describes.** Fit [255, 0.5] and [0.5, 255] at 8 bits
   in blocks of 2, and multiply them. Each entry may have inherited 127.75 and none is moved, but the
   bound is 255.25. tests/tightness.tests allows that on purpose. Should NOTES.md say so?
5. **A fixed range that leaves out zero doesn't clip at its nearer end.** Fixed from 250 to 350 at 8 bits,
   100 comes back as 100.2, with none clipped. README.md says that a range is widened to include zero,
   but rule 2 of NOTES.md says "never more than half a step outside a range that I fixed". Which is meant?
