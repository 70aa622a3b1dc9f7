// A row holds one number for each SIMD lane. Call these from a `simd fn`.
pub const lanes = 16

pub type Row = [F32; lanes]

pub type Wide = [F64; lanes]

pub const zeros: Row = [0.0; lanes]

// A depth, or a distance east or north, in each lane.
pub type Metres = [i32; lanes]

// These take one instruction, where `min` and `max` take several to pass on a NaN.
pub inline fn lesser<T: Float + Ordered>(a: T, b: T) -> T {
  if a < b { a } else { b }
}

pub inline fn greater<T: Float + Ordered>(a: T, b: T) -> T {
  if a > b { a } else { b }
}

// An F32 that's no less than a number that isn't negative, and one that's no more.
pub fn rounded_up(x: F64) -> F32 { F32(x * (1.0 + 1e-7) + 1e-30) }

pub fn rounded_down(x: F64) -> F32 { F32(x * (1.0 - 1e-7) - 1e-30) }

// Each lane takes the number from the lane that's `by` further on, going round at the end.
pub inline fn rotated(row: Row, by: Size) -> Row {
  var next = [F32(0); lanes]
  for k in 0..lanes { next[k] = row[(k + by) % lanes] }
  next
}

inline fn combined(row: Row, by: Size, combine: fn(F32, F32) -> F32) -> Row {
  var both = rotated(row, by)
  for k in 0..lanes { both[k] = combine(both[k], row[k]) }
  both
}

inline fn reduce(row: Row, combine: fn(F32, F32) -> F32) -> F32 {
  quarter = combined(combined(row, 8, combine), 4, combine)
  combined(combined(quarter, 2, combine), 1, combine)[0]
}

pub inline fn least(row: Row) -> F32 { reduce(row, (a, b) => lesser(a, b)) }

pub inline fn greatest(row: Row) -> F32 { reduce(row, (a, b) => greater(a, b)) }

pub inline fn total(row: Row) -> F32 { reduce(row, (a, b) => a + b) }

// Two rows to put in order, in every lane.
data Exchange { low: u32, high: u32 }

// The exchanges that sort a number of rows. Which rows they compare doesn't depend on their values,
// so they sort all the lanes at once.
pub type Sorter { exchanges: List<Exchange> }

// Batcher's merge exchange (Knuth's algorithm 5.2.2 M).
pub fn Sorter.new(count: Size) -> Sorter {
  var sorter = Sorter { exchanges: [] }, top_bit = 1
  while 2 * top_bit < count { top_bit *= 2 }

  var bit = top_bit
  while bit > 0 {
    sorter.add_pass(count, bit, bit, 0)
    var span = top_bit
    while span > bit {
      sorter.add_pass(count, span - bit, bit, bit)
      span /= 2
    }

    bit /= 2
  }

  sorter
}

// Adds each pair of rows that are `gap` apart, if the first one's `bit` is as wanted.
fn Sorter.add_pass(edit self, count: Size, gap: Int, bit: Int, wanted: Int) {
  for index in 0..count - gap {
    if (index & bit) == wanted {
      @exchanges.push(Exchange { low: u32(index), high: u32(index + gap) })
    }
  }
}

// Sorts each lane, and returns its median.
pub inline fn Sorter.medians<T: Float + Ordered>(self, edit rows: [[T; lanes]]) -> [T; lanes] {
  for exchange in @exchanges {
    var low = rows[exchange.low], high = rows[exchange.high]
    for k in 0..lanes {
      (low[k], high[k]) = (lesser(high[k], low[k]), greater(low[k], high[k]))
    }

    (rows[exchange.low], rows[exchange.high]) = (low, high)
  }

  rows[rows.size / 2]
}
