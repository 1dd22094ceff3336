// This is a .stet file so that the benchmarks can use it, as well as the tests.

// The rows of a chain with one stray value. A pair's similarity is the width less the difference of
// their dates, and at least 0. But the pair with the stray dates is as alike as neighbors are.
pub fn with_stray(dates: [Int], width: Int, stray: (Int, Int)) -> List<List<F64>> {
  dates.map(a => dates.map(b => {
    is_stray = (a, b) == stray or (b, a) == stray
    F64(if is_stray { width - 1 } else { max(width - (a - b).abs(), 0) })
  }))
}
