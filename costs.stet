// The claims about cost are written in terms of these definitions, which are never compiled.

part of halton

// Whether a call has worked on no more than this many digits. Each takes a division to find, and a
// lookup to permute it or undo that. test/work.stet counts the work that does neither.
spec fn costs_at_most(digits: Int) -> Bool {
  Divisor.quotient.calls.size <= digits
    and Permutation.apply.calls.size + Inverse.apply.calls.size <= digits
}

// How many digits these axes have in all. For a sampler's axes, that's the digits of a whole point.
spec fn digits_in(axes: [Axis]) -> Int { axes.sum(axis => axis.digits()) }

// How many digits there are in the axes that carry on a step to this index. Each does that once in
// `base` steps.
spec fn carrying_digits(axes: [Axis], index: Int) -> Int {
  // This is why advancing a cursor has the same limit as asking for a point.
  claim result <= digits_in(axes)

  axes.sum(axis => if index % axis.base == 0 { axis.digits() } else { 0 })
}
