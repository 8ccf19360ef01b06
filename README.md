# quantized
This Stet package saves memory by storing lists of floats as small integers. It's meant for sensor buffers, similarity indexes and other data that doesn't need all 64 bits of a float. At 8 bits an entry, in blocks of 64, a long vector takes about a sixth of the memory that its floats would.

You can add, multiply and dot the stored vectors without turning them back into floats, since that work is done with integer multipliers and shifts. You can also multiply one by a gain, or save it as bytes and load it back just as it was. Every result tells you how far it may be from the exact answer, and how many of its entries didn't fit.

## Getting started
Add the package to your project with `stet add PATH_TO_THIS_FOLDER local/quantized`. Put this in src/main.stet, and run it with `stet run src/main.stet`.

```stet
import local/quantized { Format, Range, load, quantize }

fn main() {
  // Store a sensor's readings in 8 bits each, with a scale for every 64 of them.
  readings = List.filled_by(1000, i => 20.0 + 5.0 * (F64(i) / 50.0).sin())
  stored = quantize(readings, Format { bits: 8, block_size: 64 })
  Console.print("{readings.size * 8} bytes of floats now take {stored.byte_size()}.")

  // Vectors of different formats can be combined. The result has the left one's format.
  drift = quantize(List.filled(1000, 0.25), Format { bits: 4, block_size: 100 })
  sum = stored.add(drift)
  first = sum.to_floats()[0]
  Console.print("The first sum is {first.to_fixed(2)} ± {sum.error_bound().to_fixed(2)}.")

  // You can give a result another format. This one clips whatever is over 24.
  gauge = Format { bits: 8, block_size: 64, scaling: :fixed(Range { low: 0.0, high: 24.0 }) }
  Console.print("{stored.add(drift, gauge).clipped} sums are too high for the gauge.")

  // A dot product is what a similarity index compares vectors by.
  dot = stored.dot(drift)
  Console.print("The dot product is {dot.value.to_fixed(1)} ± {dot.error_bound.to_fixed(1)}.")

  loaded = load(stored.save())
  Console.print("Saving and loading changed nothing: {loaded.to_floats() == stored.to_floats()}.")
}
```

It prints this.

```text
8000 bytes of floats now take 1264.
The first sum is 20.21 ± 0.09.
228 sums are too high for the gauge.
The dot product is 5036.8 ± 10.8.
Saving and loading changed nothing: true.
```

demo/main.stet is a longer example, which mixes two sensors and searches an index. Build it with `stet build demo/main.stet -o tmp/demo`.

## Choosing a format
A vector is split into *blocks*, and each entry is stored as an integer *code*. Each block has a *scale*, which is the *step* from one code's value to the next, and a *zero point*, which is the code that stands for zero. A `Format` says how those are chosen.

- `bits` is the width of a code, from 2 to 16. Each extra bit about halves the step, and so the error.
- `block_size` is how many entries share a scale. Smaller blocks follow your data more closely, but each block takes 16 bytes.
- `scaling` chooses each block's range, which always includes zero. The table gives its three choices.

| Scaling | The range |
|-|-|
| `:fit`, the default | It reaches from the block's lowest entry to its highest, or is [kept from an operand](#keeping-an-operands-scale). |
| `:clip_outliers` | It's narrower than that, where this lowers the block's squared error. That helps most with few bits and large blocks, and it can raise the error bound. |
| `:fixed(range)` | It's the same for every block. Its ends may move by up to half a step, so that zero has a code. That can leave the highest codes unused. |

An entry is *clipped* if it's more than half a step past an end of its range. It's stored as that end, and counted. No scaling chooses a range that reaches past about 4.5e307, so larger numbers are clipped.

## Limits to know about
In each of these cases the error bound is still right, so look at it whenever accuracy matters.

- **A running total in few bits can lose every small addition.** Each sum is rounded, so an addition of under half a step vanishes. If you add [0, 1] to [1000, 0] a thousand times at 8 bits, you get [1000.02, 0], with none clipped and a bound of about 1000. Keep a total in 16 bits, which here gives [1000.01, 1007.05] with a bound of about 7. If that isn't enough, keep it in floats and quantize it at the end.
- **Fitted symmetric data comes back shrunk.** There's an even number of codes and one of them is zero, so the range can't be centered, and both ends of the data fall about half a step from a code. At 2 bits, [-1, 0, 1] comes back as [-0.667, 0, 0.667], and 256 entries of 1 and -1 have a dot product with themselves of 113.8 instead of 256. Fix a range that has a code for each whole number, such as -2 to 1 at 2 bits, or -128 to 127 at 8. Those hold whole numbers exactly.
- **A gain that's very near 1 does nothing, however often it's applied.** A scale has only 15 bits, so the nearest one may be the one that the block already has. After a thousand gains of 1.00001, [0, 100, 255] is still [0, 100, 255], with a bound of about 2.6. Multiply such gains together as floats, and apply their product once.
- **Multiplying by exact ones can round a vector if the ones are on the left.** When [either operand's scale could be kept](#keeping-an-operands-scale), the left one's is. If `ones` has a scale of 1 and `a` holds [0, 0.75, 1], then `ones.multiply(a)` is [0, 1, 1], with a bound of 0.25. That takes ones that are stored exactly without a fixed range, as loaded ones may be, and a block of `a` that reaches from 0 to exactly 1. Write `a.multiply(ones)`, which changes no stored value.
- **A fixed range stays fixed, so subtracting can lose a negative difference.** Subtract in the way that's [shown below](#gains-and-subtraction).

## What's proved
Stet's prover has shown, for every input, that entries are rounded to the nearest step and never wrap, that clipping is counted exactly, that saved bytes are checked as they're loaded, and that nothing panics. It hasn't shown that the steps are small or that the error bounds hold, which are [only tested](#whats-only-tested). Here is exactly what it covers.

These hold for every vector that `quantize`, `rescale`, `add`, `multiply` or `times` returns. An entry's *number* is what the call had to store: your float, or the exact result for the operands' stored values and any gain.
- The vector has the format that you asked for, and an entry for each number.
- Zero is stored as exactly zero.
- Each entry is the nearest value that its block can hold, so a number past an end is stored as that end. Nothing wraps: no number changes to the opposite sign, and no two in a block swap order.
- `clipped` is exactly the count of entries that moved by more than half a step.
- `:fit` clips nothing, if the numbers are all smaller than 2^1022.
- `:fit` keeps an operand's scale and zero point in each block that [qualifies](#keeping-an-operands-scale), and the left one's if both do. It gives any other block of a sum, a product or a rescaling the ones that `quantize` would choose for its numbers.
- `:fixed` gives every block the same scale and zero point. It stores nothing more than half a step outside your range, widened to include zero, and clips nothing inside it that's smaller than 2^1022.
- With `:clip_outliers`, each block either has the scale and zero point that `:fit` gives it, or has less squared error. That leaves out `times`, which follows the rule for `:fit` instead.

**How large a step is, and so how accurate a result is, is only tested.** So are the error bounds. Each rule above is about one call. One that moves a block's lowest or highest value may choose another scale and round all its entries again, and those moves can add up.

It's also proved that:
- `a.add(zeros)`, `a.multiply(ones)` and `a.rescale(a.format)` change no stored value, with any scaling, if the ones are stored exactly and all of `a`'s magnitudes are under 2^1022. Having the zeros on the left is only tested.
- A gain of 1 changes no stored value, scale or zero point.
- `dot` always gets its answer by rounding a total that's exactly the sum of the stored values' products.
- `quantize` and `times` fail exactly when a float isn't finite, and `add`, `multiply` and `dot` fail exactly when the sizes differ.
- All those calls end, as do `rescale`, `save`, `load` and `load_all`. Nothing in the package panics, whatever bytes it's given, if there's enough memory.

Of saving and loading, it's proved that:
- `save` gives [the layout below](#the-saved-layout), in 48 bytes more than `byte_size()`.
- A saved vector loads as an identical one. If more bytes follow it, they're left over.
- Whatever loads is saved again as the same bytes.
- Whatever loads is sound. No zero point or code is over its top code, the top code suits the width, no code stands for 2^1023 or more, a fixed range has its own scale, no bound is negative or NaN, and no more entries are clipped than there are. So the rules above still hold when you compute with it.
- Every shorter beginning of a saved vector is cut short. With any one byte changed, a saved vector is damaged or an unknown version.
- `load_all` gives every vector before the first that can't be loaded, the bytes that they took, and the reason that `load` would give for the rest. So a log that's cut at any byte gives exactly the vectors that were written whole.

The proofs that a saved vector loads, alone or from a log, assume that none of its error bounds is negative or NaN. That no operation makes such a bound is only tested.

The claims are in quantized.stet and proved.stet, and src/rules.stet and src/layout.stet define their terms. They cover the whole way from a float's bits to the packed codes, and assume the claims of Stet's own libraries. They stop at the exact value that a code stands for, `(code - zero_point) * multiplier * 2^exponent`.

## What's only tested
These are checked by tests, and not by proofs.
- Turning a code's exact value into a float, in `get`, `to_floats` and `scale`, and rounding a dot product's total to one, which includes its saturation and its `clipped`.
- All the error bounds, both that they hold and that they're no looser than they need be.
- That `:clip_outliers` finds a better range at all. The proof would allow it never to clip.
- That a scale is as fine as its range allows, and that a tie goes to an even number of steps.
- That a gain other than 1 gives a block the nearest scale, and keeps or mirrors its codes, wherever it can. Without a fixed range, the proof would allow any scale that clips nothing, even one so coarse that every entry became zero.
- That a program that uses the package releases from an empty cache, even if it says `must not panic`. test/release.sh tries one that makes every call. slow/release.sh tries each call alone, so run it after you change code or a proof.
- The example and the limits above, and the ways to subtract and to reopen a log that are shown below.
- `byte_size`, and the index or sizes that a failure reports.
- Which of `:damaged` and `:unknown_version` some bytes get, and the memory that loading takes.
- That the five steps for a fixed range, as they're written below, give the package's blocks.

The tests check the rules of NOTES.md from end to end, in exact arithmetic, on chains of operations across the whole range of floats.

## What's checked at run time
Your own code has to keep to the limits of a `Format` and a `Range`, and give `a.code(i)` an index that's in range. Where Stet can't prove that of your code, it checks, and panics if you haven't. Your program may say `must not panic`, whichever calls it makes. Stet then refuses such code instead, so use `a.get(i)`, or test the size before you index a result.

## Calls
The rest of this page is the reference.

| Call | What it gives |
|-|-|
| `quantize(floats, format)` | A vector. It fails with `NotFinite` for a NaN or an infinity. |
| `a.add(b)`, `a.multiply(b)` | A vector, worked out entry by entry. A second argument sets its format. |
| `a.times(gain)` | A vector of the same size and format, with every entry multiplied by that float. It fails with `GainNotFinite` for a NaN or an infinity. |
| `a.dot(b)` | A `value`, with its `error_bound` and `clipped`. It's summed exactly and rounded once. |
| `a.rescale(format)` | The same numbers in another format. |
| `a.to_floats()`, `a.get(i)`, `a.size()` | The stored values. |
| `a.error_bound()` | How far any entry can be from what exact arithmetic on your floats would give. It covers every operation that led to `a`. |
| `a.clipped` | How many entries were clipped by the operation that made `a`. |
| `a.code(i)`, `a.blocks` | The stored integers, and each block's `scale()`, `zero_point`, `top_code` and `error_bound`. |
| `a.byte_size()` | The memory that it points to, which is `bits` for each entry, 16 bytes for each block and 8 more. The `Vector` itself and the allocator's rounding are extra. |
| `a.save()` | Its bytes, which are the same on any machine. There are 48 more than `byte_size()`. |
| `load(bytes)` | The vector that was saved as those bytes. Nothing is rounded again. |
| `load_all(bytes)` | The `vectors` that are saved end to end there, with `bytes_used` and why it `stopped`. |

`add`, `multiply` and `dot` fail with `SizeMismatch` if the two vectors have different sizes.

A sum or a product is rounded once, from the exact result for the stored values. `:clip_outliers` measures its squared error against that result too.

## Keeping an operand's scale
A sum, a product or a rescaling **keeps an operand's scale and zero point** in each block whose exact results have the same lowest and highest values as that operand's block holds, counting zero among both. The operand has to have the result's width and block size, neither may have a fixed range, and the block's magnitudes have to be under 2^1022 (4.5e307). If both operands qualify, it keeps the left one's. `:clip_outliers` departs from them only where that lowers the block's squared error.

So under that limit, if you add zeros to a vector, multiply it by exact ones or rescale it, with the result in its own format, no stored value changes, however often you do it. Multiplying means `a.multiply(ones)`. With the ones on the left, their scale may be the one that's kept.

## Gains and subtraction
`a.times(gain)` puts the gain into each block's scale, as nearly as a scale can hold it, so the entries aren't rounded again. A positive gain leaves the codes and zero points alone, and a negative one subtracts each from its block's top code. A block's bound is multiplied by the gain's magnitude, and then grows by whatever the scale couldn't hold. A gain of 1 changes no stored value, and a gain of 0 gives zeros with a bound of 0.

To subtract `b` from `a`, add its opposite, with a fitted range for both that and the result. This works whatever scaling either vector has:

```stet
fitted = b.rescale(Format { ..b.format, bits: 16, scaling: :fit })
difference = a.add(fitted.times(-1.0), fitted.format)
```

The difference has 16 bits and `b`'s block size. Don't leave out either format, since **a fixed range stays fixed.** If `b` has one from 0 to 255, then `b.times(-1.0)` clips every entry to 0. If `a` has, then a sum in `a`'s format clips every negative difference to 0.

Three kinds of block can't keep their codes under a gain. They're rounded once from the exact products, and unless their range is fixed it's fitted to those, even with `:clip_outliers`.

| Block | Why |
|-|-|
| One with a fixed range | The range decides its scale. What the gain takes outside the range is clipped and counted. |
| One of 15 or 16 bits, if an entry would be over half a step off | A scale has only 15 bits, so the nearest can leave an entry up to two steps off. At 16 bits that's common, unless the gain is a power of two. |
| One whose step would be under about 8e-320, or whose range would reach 2^1023 (9e307) | No block has such a scale. A tiny product may round to zero, and one that's past about 4.5e307 is clipped and counted. |

## Saving and loading
The calls work on bytes, and you do any reading and writing. `load` fails with a `LoadError`.

| Reason | When |
|-|-|
| `:cut_short` | The bytes end too soon. Every shorter beginning of a saved vector gets this reason, even an empty one. A saved vector with one byte changed never does. |
| `:left_over` | More bytes follow a whole, sound vector. |
| `:unknown_version` | The layout's version isn't one that this release knows. |
| `:damaged` | Anything else. That includes bytes that have the right checksums, but break a rule of the layout below. |

`load_all` never fails. It gives every vector before the first that can't be loaded, in order, and how many bytes those took. `stopped` is that one's reason, which is never `:left_over`, or none if all the bytes were used. To reopen a log, cut it back to the vectors that loaded, and keep what you cut off. Here `set_aside` is a `List<List<u8>>`:

```stet
log = load_all(bytes)
match log.stopped {
  none => {}
  some(:cut_short) => set_aside.push(bytes.split_off(log.bytes_used))  // It may hide vectors.
  some(reason) => fail reason  // Sound vectors may follow, so nothing is thrown away.
}
```

If the log is a file, save that piece to a new file before you shorten the log.

**A torn write can hide later vectors.** If only the beginning of a vector is written, as on a full disk, then whatever is written next looks like the rest of it. `load_all` stops there, with `:cut_short` if the header claims more bytes than are left, and otherwise usually with `:damaged`. A faulty writer's header that claims too many entries does the same. The bytes can't settle whether sound vectors follow, so never just delete them. To recover those, try `load_all` from each later `QUANT` in the piece.

**A writer must cut the log back after a failed write,** to the size that it had before, and write nothing more until it has.

**Error bounds and clipped counts are taken as given.** Nobody can check them against floats that they never saw, and the same goes for whether a fitted range suits those floats. The checksums catch accidents, and anyone can forge them. So trust a loaded vector's bounds as far as you trust its writer.

## The saved layout
This is version 1, which later releases will go on loading. Integers are little-endian, and unsigned unless it says otherwise. A float is the 64 bits of an IEEE 754 double, stored as an integer.

| Offset | Bytes | Field |
|-|-|-|
| 0 | 5 | `QUANT` in ASCII. Every version starts with this, and then its number. |
| 5 | 1 | The version, 1 |
| 6 | 1 | The width, `bits`, from 2 to 16 |
| 7 | 1 | The scaling: 0 for `:fit`, 1 for `:clip_outliers` or 2 for `:fixed` |
| 8 | 8 | The block size, from 1 to 2^63 - 1 |
| 16 | 8 | The number of entries, `size`, up to 2^56 |
| 24 | 8 | The clipped count, up to `size` |
| 32 | 8 | A fixed range's `low`, a finite float. With another scaling, zero bytes. |
| 40 | 8 | A fixed range's `high`, a finite float that's over `low`. With another scaling, zero bytes. |
| 48 | 4 | The CRC-32 of bytes 0 to 47 |
| 52 | 16 each | The blocks. Their number is `size` divided by the block size, rounded up. |
| Next | `size * bits / 8`, rounded up | The codes |
| Last | 4 | The CRC-32 of bytes 0 to 47 followed by the blocks and the codes. It skips bytes 48 to 51. |

The CRC-32 is that of gzip and zlib. Its polynomial is 0xedb88320 with the lowest bit first, it starts from 0xffffffff and is inverted at the end, and it gives 0xcbf43926 for `123456789`.

| Offset in a block | Bytes | Field |
|-|-|-|
| 0 | 2 | `multiplier`, from 2^14 + 1 to 2^15 |
| 2 | 2 | `exponent`, in two's complement, from -1074 up |
| 4 | 2 | `zero_point`, up to `top_code` |
| 6 | 2 | `top_code`, which is 2^bits - 1 unless the range is fixed |
| 8 | 8 | `error_bound`, a float that may be infinite. It isn't NaN, and its sign bit is 0. |

Code `i` is the `bits` bits from bit `i * bits` on, lowest first, counting from the lowest bit of the codes' first byte. Any bits after the last code are 0. The code belongs to block `i / block size`, rounded down, is at most its `top_code`, and stands for `(code - zero_point) * multiplier * 2^exponent`. In each block, code 0 and `top_code` stand for numbers whose magnitudes are under 2^1023.

With a fixed range, every block has just this scale, zero point and top code. The arithmetic is exact, and `//` rounds down.
1. Find the least `p` for which `low` and `high` both have magnitudes under 2^p. Limit it to between -1032 and 1022, and let `unit` be `p - 44`.
2. Let `below` be `max(-low, 0) / 2^unit`, and `above` be `max(high, 0) / 2^unit`. Replace each that isn't whole with the nearest odd integer, and then limit each to 2^44.
3. Let `t` be `max((below + above - 1) // (2^bits - 1), 2^16)`, and `shift` be its number of binary digits less 15.
4. `multiplier` is `t // 2^shift + 1`, and `exponent` is `unit + shift`. Let `step` be `multiplier * 2^shift`.
5. `zero_point` is `(below + step / 2) // step`, and `top_code` is `min(zero_point + (above + step / 2) // step, 2^bits - 1)`.

A reader checks these in order, and the first that fails gives the reason.
1. As many of the first five bytes as it has match `QUANT`, or they're damaged.
2. The sixth, if it has one, is 1, or the version is unknown.
3. It has 52 bytes, or they're cut short.
4. Their checksum and their fields are right, or they're damaged.
5. It has all the bytes that those fields call for, or they're cut short.
6. The last checksum, the blocks and the codes are right, or they're damaged.
7. It has no more bytes, or they're left over.

## Speed
On a million entries, on one core with AVX2, each entry takes about 6 ns to quantize (15 to 40 ns with `:clip_outliers`), 3 to 6 ns to add or multiply, and 0.3 to 1.4 ns in a dot product. A gain takes 0.4 to 2.5 ns, or 2 to 5 ns at 16 bits, where many blocks are rounded again. bench/main.stet measures these. Saving and loading take time and memory in proportion to the bytes, whatever size those claim.
