# Notes

## Open questions about the spec
- **One permutation for a dimension, or one for each of its digits?** The spec only says "permuting the digits". Each digit position gets its own, since base 2 would otherwise have just two scramblings, and a point wouldn't be equally likely to fall anywhere.
- **Is there a most dimensions?** The spec says "any number", so there's no limit but memory. Shuffled tables grow with the square of the number of dimensions, so large bases use a permutation that's computed from a random key. Finding the primes takes longer than in proportion, so a count from untrusted input needs a limit of the caller's own.

## Rules that must always hold
1. Cut each axis into equal parts numbering a power of its base, and every aligned block of as many samples as there are cells puts exactly one exact point in each, whatever random numbers I gave.
2. Asking for an index directly gives me the same point as stepping to it.
3. Each dimension has its own prime base, and my coordinate is the index's digits in that base, permuted and mirrored.
4. A coordinate is never below 0 and never reaches 1, even as a float.
5. My random numbers are drawn once, when the sampler is made, and the same numbers give me the same points, in later versions too.
6. A point costs me no more than dimensions times digits, however far along its index is.

## Other rules
- If the source of random numbers fails, `Sampler.new` fails with the same failure.
- How many random numbers a sampler takes depends only on its dimensions, and doesn't change between versions.
- A sampler may have no dimensions, and its points are then empty.
- A source that always returns `u64.max_value()` leaves the first 1,028 dimensions unscrambled.
- A cursor that can't advance stays where it was.
- If a grid is both too fine and too large, `block_size` reports the problem that it meets first, in the order of the dimensions.
