// A source of random numbers that fails at one draw, and would go on working after it.

// The position counts from 1.
pub data FailedDraw { position: Int }

pub data FailingSource { fails_at: Int, taken: Int = 0 }

pub fn FailingSource.next(edit self) -> u64 {
  @taken += 1
  if @taken == @fails_at { fail FailedDraw { position: @taken } }
  0
}
