# Notes

## Open questions about the spec
There are none.

## Rules that must always hold
1. Cut each axis into equal parts numbering a power of its base, and every aligned block of as many samples as there are cells puts exactly one exact point in each, whatever random numbers I gave. If I cut one cell further, by powers of the bases and within the digits, any run of as many of its samples as there are smaller cells puts one in each of those.
2. Asking for an index directly gives me the same point as stepping to it.
3. Each dimension has its own prime base, and my coordinate is the index's digits in that base, permuted and mirrored.
4. A coordinate, or a place within a cell, is never below 0 and never reaches 1, even as a float. A centered float is never 0 either.
5. Of two coordinates in one dimension, the larger never has the smaller centered float.
6. My random numbers are drawn once, when the sampler is made, and the same numbers give me the same points in later versions too, with any type of source and count of bits. The one exception is that the dimensions from 1,028 on changed in January 2027.
7. If every bit that I count is random, the lowest too, my points are scrambled as well as a 64-bit source would scramble them.
8. With good random numbers, no dimension's points clump more than random samples would. A run of consecutive points spreads as evenly as if its digits had been truly shuffled, however large the base and wherever the run starts.
9. A cell's samples are exactly the indexes whose exact points lie in it, each once and in order, whatever the scrambling.
10. A point, or any answer from a grid that's set up, costs me no more than dimensions times digits, however far along it is, however many cells there are, and however large the bases.

## Other rules
- How many random numbers a sampler takes depends only on its dimensions and the count of random bits, and doesn't change between versions.
- A sampler may have no dimensions, and its points are then empty.
- There's no limit on dimensions but memory, and no cost is set for making a sampler. So a number of dimensions from untrusted input needs a limit of the caller's own.
- A source that always has all of its random bits set leaves the first 1,028 dimensions unscrambled.
- A cursor that can't advance stays where it was.
- If a grid is both too fine and too large, the problem that's met first is reported, in the order of the dimensions. That goes for `block_size`, and for setting up a grid by levels or by sizes.
- A caller's bug among a grid's levels or sizes panics, even if the grid would be refused too.
