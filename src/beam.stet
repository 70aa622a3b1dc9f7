// Decides from bounds alone which of a shell's cells are among its best, and which can't be. Only
// those that are left in doubt have to be scored. Each lane has a cell, or else an endless low.
import masks
import ./rows { Row, greater, has_lane, lanes }

// How many cells of each shell are split. Keeping many follows a long valley, or several separate
// sources, where narrowing around the best cell alone would settle on the wrong one.
pub const width = 128

// The first misfit to miss the beam is from `under` to `over`. Cells whose lows are below `enough`
// are the ones that show it's no more.
pub data Cut { under: F32, enough: F32, over: F32 }

spec fn below(rows: [Row], bar: F32) -> Int { rows.sum(row => row.count(x => x < bar)) }

inline fn count_below(lows: [Row], bar: F32) -> Int {
  claim result == below(lows, bar)

  var count = 0
  for low in lows { count += count_in_row(low, bar) }

  count
}

inline fn count_in_row(row: Row, bar: F32) -> Int {
  claim result == row.count(x => x < bar)

  masks.bitmask_x16(k => row[k] < bar).count_ones()
}

// Two numbers that are close together. No more than a beam of the lows are below the first, and
// more than that are below the second, unless it's endless.
inline fn bracket(lows: [Row], highest: F32, count: Int) -> (F32, F32) {
  claim below(lows, result.0) <= width
  claim below(lows, result.1) > width or result.1 == F32.infinity()

  var under = F32(0), over = highest * 1.001 + 0.001, enough = F32.infinity(), few = 0, many = count
  if count_below(lows, under) > width { return (-F32.infinity(), under) }
  for _ in 0..20 {
    if many - few <= 4 { break }
    middle = 0.5 * (under + over)
    found = count_below(lows, middle)
    if found > width {
      (over, enough, many) = (middle, middle, found)
    } else {
      (under, few) = (middle, found)
    }
  }

  (under, enough)
}

spec fn Cut.suits(self, lows: [Row], highs: [Row]) -> Bool {
  lows.size == highs.size
    and not @over.is_nan()
    and below(lows, @under) <= width
    and (below(lows, @enough) > width or @enough == F32.infinity())
    and every at in 0..lows.size {
      every k in 0..lanes {
        if lows[at][k] < @enough { highs[at][k] <= @over }
      }
    }
}

// `highest` and `count` are the greatest of the cells' lows, and how many cells there are. They
// only guide the search. Call this from a `simd fn`.
pub inline fn cut(lows: [Row], highs: [Row], highest: F32, count: Int) -> Cut {
  require lows.size == highs.size
  claim if has_no_nan(highs) { result.suits(lows, highs) }

  (under, enough) = bracket(lows, highest, count)
  var most = [F32(0); lanes]
  for at, low in lows {
    invariant if has_no_nan(highs) {
      every k in 0..lanes {
        not most[k].is_nan() and every done in 0..at {
          if lows[done][k] < enough { highs[done][k] <= most[k] }
        }
      }
    }

    high = highs[at]
    for k in 0..lanes {
      most[k] = if low[k] < enough { greater(high[k], most[k]) } else { most[k] }
    }
  }

  Cut { under, enough, over: rows.greatest(most) }
}

spec fn has_no_nan(rows: [Row]) -> Bool {
  every at in 0..rows.size {
    every k in 0..lanes { not rows[at][k].is_nan() }
  }
}

// The lanes that are sure of a place, and those that are in doubt. The rest are skipped.
pub inline fn Cut.sort(self, low: Row, high: Row) -> (u16, u16) {
  claim every k in 0..lanes {
    has_lane(result.0, k) == (low[k] <= @over and high[k] < @under)
      and has_lane(result.1, k) == (low[k] <= @over and not high[k] < @under)
  }

  in_reach = masks.bitmask_x16(k => low[k] <= @over)
  sure = in_reach & masks.bitmask_x16(k => high[k] < @under)
  (sure, in_reach & ~sure)
}

// Whether each misfit is within its bounds. A lane with no cell has an endless misfit.
spec fn are_within(misfits: [Row], lows: [Row], highs: [Row]) -> Bool {
  misfits.size == lows.size and highs.size == lows.size and every at in 0..lows.size {
    every k in 0..lanes {
      lows[at][k] <= misfits[at][k]
        and (misfits[at][k] <= highs[at][k] or lows[at][k] == F32.infinity())
    }
  }
}

// Whatever the misfits are within their bounds, a cell that's skipped is beaten by more than a
// whole beam of others. And one that's kept unscored is among the best, even if it loses every tie.
pub proof fn no_cell_is_misjudged(
  misfits: [Row],
  lows: [Row],
  highs: [Row],
  made: Cut,
  at: Size,
  k: masks.Lane16,
) {
  require are_within(misfits, lows, highs) and made.suits(lows, highs)
  require at < lows.size and lows[at][k] < F32.infinity()

  spec sorted = made.sort(lows[at], highs[at])
  spec own = misfits[at][k]
  claim has_lane(sorted.0, k) or has_lane(sorted.1, k) or below(misfits, own) > width
  claim if has_lane(sorted.0, k) { own < made.under and below(misfits, made.under) <= width }

  no_more_below(misfits, made.under, lows, made.under)
  if lows[at][k] > made.over { no_more_below(lows, made.enough, misfits, own) }
}

proof fn no_more_below(some_rows: [Row], bar: F32, others: [Row], other_bar: F32) {
  require some_rows.size == others.size and every at in 0..others.size {
    every k in 0..lanes {
      if some_rows[at][k] < bar { others[at][k] < other_bar }
    }
  }

  claim below(some_rows, bar) <= below(others, other_bar)
}
