// Measures how evenly some coordinates fall into the tenths of their axis.

// Takes the count in each tenth. For random samples, the result averages 9.
pub fn chi_square(tenths: [Int]) -> F64 {
  expected = F64(tenths.sum()) / 10.0
  tenths.sum(count => (F64(count) - expected).powi(2) / expected)
}
