// Stet looks for a file with just this name, and proves what it imports along with the package.
// Without it, `stet prove deps` in a user's program would leave out the module below.

import ./proofs/every_source
