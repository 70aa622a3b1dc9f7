// A row holds one number for each SIMD lane. Call these from a `simd fn`.
pub const lanes = 16

pub type Row = [F32; lanes]

pub type Wide = [F64; lanes]

pub const zeros: Row = [0.0; lanes]

// A depth, or a distance east or north, in each lane.
pub type Metres = [i32; lanes]

// These take one instruction, where `min` and `max` take several to pass on a NaN.
pub inline fn lesser<T: Float + Ordered>(a: T, b: T) -> T {
  if a < b { a } else { b }
}

pub inline fn greater<T: Float + Ordered>(a: T, b: T) -> T {
  if a > b { a } else { b }
}

// An F32 that's no less than a number that isn't negative, and one that's no more.
pub fn rounded_up(x: F64) -> F32 {
  claim if 0.0 <= x <= 1e38 { F64(result) >= x }

  F32(x * (1.0 + 1e-7) + 1e-30)
}

pub fn rounded_down(x: F64) -> F32 {
  claim if 0.0 <= x <= 1e38 { F64(result) <= x }

  F32(x * (1.0 - 1e-7) - 1e-30)
}

// Each lane takes the number from the lane that's `by` further on, going round at the end.
pub inline fn rotated(row: Row, by: Size) -> Row {
  var next = [F32(0); lanes]
  for k in 0..lanes { next[k] = row[(k + by) % lanes] }
  next
}

inline fn combined(row: Row, by: Size, combine: fn(F32, F32) -> F32) -> Row {
  var both = rotated(row, by)
  for k in 0..lanes { both[k] = combine(both[k], row[k]) }
  both
}

inline fn reduce(row: Row, combine: fn(F32, F32) -> F32) -> F32 {
  quarter = combined(combined(row, 8, combine), 4, combine)
  combined(combined(quarter, 2, combine), 1, combine)[0]
}

pub inline fn least(row: Row) -> F32 {
  claim any k in 0..lanes { identical(row[k], result) }

  reduce(row, (a, b) => lesser(a, b))
}

pub inline fn greatest(row: Row) -> F32 {
  claim any k in 0..lanes { identical(row[k], result) }
  claim if every x in row { not x.is_nan() } {
    every x in row { x <= result }
  }

  reduce(row, (a, b) => greater(a, b))
}

pub spec fn has_lane(mask: u16, lane: Int) -> Bool { 0 <= lane < lanes and (mask >> lane) & 1 == 1 }

pub inline fn total(row: Row) -> F32 { reduce(row, (a, b) => a + b) }

// Two rows to put in order, in every lane.
data Exchange { low: u32, high: u32 }

inline fn Exchange.apply<T: Float + Ordered>(self, edit rows: [[T; lanes]]) {
  var low = rows[@low], high = rows[@high]
  for k in 0..lanes {
    (low[k], high[k]) = (lesser(high[k], low[k]), greater(low[k], high[k]))
  }

  (rows[@low], rows[@high]) = (low, high)
}

// The exchanges that sort a number of rows. Which rows they compare doesn't depend on their values,
// so they sort all the lanes at once.
pub type Sorter { exchanges: List<Exchange> }

// Batcher's merge exchange (Knuth's algorithm 5.2.2 M).
pub fn Sorter.new(count: Size) -> Sorter {
  var sorter = Sorter { exchanges: [] }, top_bit = 1
  while 2 * top_bit < count { top_bit *= 2 }

  var bit = top_bit
  while bit > 0 {
    sorter.add_pass(count, bit, bit, 0)
    var span = top_bit
    while span > bit {
      sorter.add_pass(count, span - bit, bit, bit)
      span /= 2
    }

    bit /= 2
  }

  sorter
}

// Adds each pair of rows that are `gap` apart, if the first one's `bit` is as wanted.
fn Sorter.add_pass(edit self, count: Size, gap: Int, bit: Int, wanted: Int) {
  for index in 0..count - gap {
    if (index & bit) == wanted {
      @exchanges.push(Exchange { low: u32(index), high: u32(index + gap) })
    }
  }
}

// Sorts each lane, and returns its median.
pub inline fn Sorter.medians<T: Float + Ordered>(self, edit rows: [[T; lanes]]) -> [T; lanes] {
  for exchange in @exchanges { exchange.apply(edit rows) }
  rows[rows.size / 2]
}

// The sum of each lane's distances from its median, for twice as many rows as the sorter sorts, or
// one more. That's the sum of the upper half of its numbers less that of the lower. If two halves
// are each in order, then the first of one and the last of the other are on either side of the
// median, and so on inward. So the halves needn't be merged.
pub inline fn Sorter.spread(self, edit rows: [Row]) -> Row {
  half = rows.size / 2
  for exchange in @exchanges {
    exchange.apply(edit rows[..half])
    exchange.apply(edit rows[half..])
  }

  // A row that's left over sinks to its place.
  if rows.size % 2 == 1 {
    for index in reverse half..rows.size - 1 {
      Exchange { low: u32(index), high: u32(index + 1) }.apply(edit rows)
    }
  }

  var sum = copy zeros
  for index in 0..half {
    (early, lower, upper) = (rows[index], rows[2 * half - 1 - index], rows[rows.size - 1 - index])
    for k in 0..lanes {
      sum[k] += greater(early[k], upper[k]) - lesser(early[k], lower[k])
    }
  }

  sum
}
