# Reviews

## 2027-01-06, of b23328c
**No bug was found.**

### What I tried
I added the package to a separate program, built it, and compared its answers with a model in Python's exact arithmetic. None differed.
- All four floats, bit for bit, and `part`, of 253,125 fractions. They had every denominator under 200, the edges at powers of 2, 3, 5 and 7, ties, and near misses of ties in both widths.
- 70 samplers of 0 to 1,100 dimensions, with each count of random bits from 1 to 64, and sources stuck at all zeros or all ones.
- 11,450 cursors, across carries, the end of an axis's digits and the last index.
- 11,455 grids, by levels and by sizes, with their cells, sample numbers, places and cursors. 1,361 of them were rightly refused.

Without the model, I tried these, and saw nothing wrong:
- The centered floats of all three places of 1920 by 1080 by 16 samples. None was 0 or 1, though two F32s that aren't centered were 0, as the ticket says.
- Going from the last index to its cell and back, in up to a million dimensions, which took under half a second.
- Estimating the mean product of neighboring coordinates from 100 seeds, on both sides of dimension 1,028, where the tables end.
- Negative and oversized arguments, and fractions that aren't valid.

### For the owner to decide
README.md or NOTES.md already names each of these gaps, but they could hurt a user. "Plain" is a sampler whose source always has all of its bits set.
1. **A narrow `u64` source without a count loses its seed, with no warning.** `Sampler.new(3, () => u64(rng.below(1 << 31)))` gives the same point 7 for the seeds 1, 2 and 3, so comparing seeds would show no error. An earlier ticket accepted this.
2. **The highest centers don't get the nearest float, which is 1.** (2^53 - 1)/2^53 gives 1 - 2^-53 and 1 - 2^-24. The ticket asks for the nearest, but a 1 would break the logarithm of 1 - x. This is NOTES.md's open question.
3. **Converting an F64 to an F32 yourself can give 1.** Plain's dimension 0 does at index 2^25 - 1, centered or not. The package's own F32s stay below 1.
4. **A float can fall in the wrong cell, even early on.** Plain's index 133 is in part 1,413 of 2,187 in dimension 1, but its F64 times 2,187 is 1412.9999999999998. `part` is right.
5. **An axis repeats with no warning.** Dimension 5,499,999 has the same coordinate at the indexes 0 and 95,189,089. In the first 5.4 million dimensions, the soonest repeat is after 43 billion points.

### What README.md calls proved
The rules about points, cells, places and floats match their claims. I corrected these words:
- It called going from an index to its sample number free of digit work, but `number_of` has no claim about cost. In a scratch copy, it still proved with a whole `cell_of` added. Today's code is one division, and test/work.stet covers it.
- It limited every "division by the base", but the claims count only the one that splits off a digit. `Axis.mirror` still proved with a second, plain division for each digit.
- The two bounds of 2e-7 read alike, though the one for `to_f32` is a distance, and the centered one is a share of the value.
- The caller's bugs left out a level over 2^56. It isn't a `Size`, so it panics in the caller's conversion, before `block_size` can refuse it as too fine. No real grid has such a level, so I don't count it as a bug.

## 2027-01-06, of 8c5136e
**One bug was found.** The review above compared answers with a model, so this one measured how evenly the points spread, and tried other generators and builds. It didn't go through what README.md calls proved.

### Bug: in some high dimensions, the points clump far more than random samples do
**Input.** Count how many of the first 30,000 points fall in each tenth of dimension 9,112:

```stet
var rng = random.new(2027)
sampler = Sampler.new(10_000, () => rng.next())
var counts = List.filled(10, 0)
for index in 0..30_000 { counts[sampler.exact_coordinate(index, 9_112).part(10)] += 1 }
```

**Right answer.** About 3,000 in each, and no more scattered than random samples, whose counts have a standard deviation of 52. SPEC.md says that "Random samples clump, and Halton points cover a unit cube more evenly", and README.md says that they do so "in any number of dimensions". In 1,000 runs, random samples gave counts from 2,796 to 3,185, and true shuffles of that base's 94,483 digits gave 2,850 to 3,170.

**What it did.** The counts were 2,363, 2,680, 3,138, 3,626, 3,709, 3,634, 3,269, 2,900, 2,453 and 2,228. The last is 15 standard deviations low.

That was the worst of 1,000 dimensions, but it isn't the only one. Each row below covers a sampler's last 1,000 dimensions, from index 0. A dimension is "clumped" if random samples would be as uneven less than once in a million runs (the tenths' chi-square is over 44.81). I ran random samples beside each dimension, and none were clumped. The last column is the root-mean-square error of a dimension's mean coordinate, where that of random samples is 1.

| Seed | Dimensions | Points | Clumped, of 1,000 | Error |
|-|-|-|-|-|
| 2027 | 5,000 | 16,000 | 1 | 0.8 |
| 2027 | 10,000 | 30,000 | 6 | 1.0 |
| 2027 | 50,000 | 100,000 | 25 | 1.2 |
| 2027 | 200,000 | 1,000 | 0 | 1.0 |
| 2027 | 200,000 | 100,000 | 47 | 1.9 |
| 2027 | 200,000 | 1,000,000 | 52 | 4.0 |
| 1 | 200,000 | 1,000,000 | 43 | 2.3 |
| 2 | 200,000 | 1,000,000 | 51 | 1.8 |
| 2027 | 1,000,000 | 1,000,000 | 170 | 3.1 |

It gives wrong estimates with no warning. With the seed 2027, the first million coordinates of dimension 199,203 average 0.4780, where random samples give 0.5000, give or take 0.0003.

I saw no clumping in the dimensions 528 to 1,527, with 100, 2,000 or 100,000 points, nor in 49,800 to 49,999 with 5 million. Every clumped run had fewer points than its dimension's base, so the proved rule about blocks doesn't cover it.

### What else I tried
I added the package to a separate program, and saw nothing wrong in these:
- README.md's three examples, as they're written, and the demo.
- A native, a development, a JavaScript and a WebAssembly build. They gave the same hashes of all four floats and `part`, for points and cursors in 1,030 dimensions, the last samples of 2,000 pixels, and 5,800 fractions beside a tie in 32 bits.
- A sampler that's a constant, a copy of a cursor, changing the levels and the cell after passing them, and editing a fraction so that it isn't valid, which panics.
- Six functions of a caller's own with `claim never panics`, on points, cursors, grids and centered floats. All were proved.
- Six linear congruential generators of 31 to 64 bits, with 1,000 seeds each. Four gave nearly as many different points as seeds, and the other two are below.

### For the owner to decide
1. **Mending the bug would change saved points.** NOTES.md's rules 5 and 8 say that a seed gives the same points in later versions, and that includes the clumped ones.
2. **A generator whose lowest bits are weak loses most of its seed, even with a count.** Take `x = (1103515245 * x + 12345) % 2^31`, with `random_bits: 31`. Its 1,000 seeds gave just 4 scramblings of dimension 0. The seeds 100, 200 and 300 all give 4278419646001971/2^53 at index 7, so comparing them would show no error there. `x = (2806196910506780709 * x + 1) % 2^63`, with a count of 63, gave just 2. I don't count it as a bug, since an earlier ticket set the order of the bits, and those bits aren't truly random. But a user could well give these counts, and README.md has no warning.
