# Reviews

## 2027-01-06, of b23328c
**No bug was found.**

### What I tried
I added the package to a separate program, built it, and compared its answers with a model in Python's exact arithmetic. None differed.
- All four floats, bit for bit, and `part`, of 253,125 fractions. They had every denominator under 200, the edges at powers of 2, 3, 5 and 7, ties, and near misses of ties in both widths.
- 70 samplers of 0 to 1,100 dimensions, with each count of random bits from 1 to 64, and sources stuck at all zeros or all ones.
- 11,450 cursors, across carries, the end of an axis's digits and the last index.
- 11,455 grids, by levels and by sizes, with their cells, sample numbers, places and cursors. 1,361 of them were rightly refused.

Without the model, I tried these, and saw nothing wrong:
- The centered floats of all three places of 1920 by 1080 by 16 samples. None was 0 or 1, though two F32s that aren't centered were 0, as the ticket says.
- Going from the last index to its cell and back, in up to a million dimensions, which took under half a second.
- Estimating the mean product of neighboring coordinates from 100 seeds, on both sides of dimension 1,028, where the tables end.
- Negative and oversized arguments, and fractions that aren't valid.

### For the owner to decide
README.md or NOTES.md already names each of these gaps, but they could hurt a user. "Plain" is a sampler whose source always has all of its bits set.
1. **A narrow `u64` source without a count loses its seed, with no warning.** `Sampler.new(3, () => u64(rng.below(1 << 31)))` gives the same point 7 for the seeds 1, 2 and 3, so comparing seeds would show no error. An earlier ticket accepted this.
2. **The highest centers don't get the nearest float, which is 1.** (2^53 - 1)/2^53 gives 1 - 2^-53 and 1 - 2^-24. The ticket asks for the nearest, but a 1 would break the logarithm of 1 - x. This is NOTES.md's open question.
3. **Converting an F64 to an F32 yourself can give 1.** Plain's dimension 0 does at index 2^25 - 1, centered or not. The package's own F32s stay below 1.
4. **A float can fall in the wrong cell, even early on.** Plain's index 133 is in part 1,413 of 2,187 in dimension 1, but its F64 times 2,187 is 1412.9999999999998. `part` is right.
5. **An axis repeats with no warning.** Dimension 5,499,999 has the same coordinate at the indexes 0 and 95,189,089. In the first 5.4 million dimensions, the soonest repeat is after 43 billion points.

### What README.md calls proved
The rules about points, cells, places and floats match their claims. I corrected these words:
- It called going from an index to its sample number free of digit work, but `number_of` has no claim about cost. In a scratch copy, it still proved with a whole `cell_of` added. Today's code is one division, and test/work.stet covers it.
- It limited every "division by the base", but the claims count only the one that splits off a digit. `Axis.mirror` still proved with a second, plain division for each digit.
- The two bounds of 2e-7 read alike, though the one for `to_f32` is a distance, and the centered one is a share of the value.
- The caller's bugs left out a level over 2^56. It isn't a `Size`, so it panics in the caller's conversion, before `block_size` can refuse it as too fine. No real grid has such a level, so I don't count it as a bug.
