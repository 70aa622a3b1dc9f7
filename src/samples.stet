// The cells that a search has come across, and that may fit. Only bounds on their misfits are kept,
// since few of them can be the best or the outermost, and only those are ever scored.
import masks
import cpu/simd512
import ./estimates { Block, Estimates }
import ./grid { Grid }
import ./misfit { Point, Scorer, Trial }
import ./rows { Row, greater, has_lane, lanes, lesser, rounded_down, rounded_up }

data Sample { block: Block, depth: Int, bounds: Estimates }

// A list that doubled as it grew would leave ever larger blocks behind it.
const page_size = 32

// If the picks are hours apart, the bounds settle nothing and every sample has to be scored. So
// points are only saved up until there are this many.
const batch_size = 256

// They're in the order that they were found in, which settles ties.
pub type Samples { pages: List<List<Sample>> = [], least_high: F32 = F32.infinity() }
  // Some cell that's here is sure to meet the bar that the best is held to.
  claim @least_high == F32.infinity() or has_high(@pages, @least_high)

spec fn has_high(pages: [List<Sample>], high: F32) -> Bool {
  any page in 0..pages.size {
    any at in 0..pages[page].size {
      any k in 0..lanes { identical(pages[page][at].bounds.high[k], high) }
    }
  }
}

pub fn Samples.new() -> Samples { Samples {} }

inline fn push(edit pages: List<List<Sample>>, sample: Sample) {
  claim every high: F32 {
    if has_high(old pages, high) { has_high(pages, high) }
  }

  claim every k in 0..lanes { has_high(pages, sample.bounds.high[k]) }

  if pages.is_empty() or pages[pages.size - 1].size == page_size {
    pages.push([])
    pages[pages.size - 1].reserve(page_size)
  }

  pages[pages.size - 1].push(sample)
}

inline fn Samples.each(self, visit: fn(Sample)) {
  for page in @pages {
    for sample in page { visit(sample) }
  }
}

// The lanes whose misfits may be within a bar.
inline fn may_meet(bounds: Estimates, bar: F32) -> u16 {
  claim every k in 0..lanes { has_lane(result, k) == (bounds.low[k] <= bar) }

  masks.bitmask_x16(k => bounds.low[k] <= bar)
}

pub simd fn Samples.add(edit self, grid: Grid, limit: F64) {
  simd512.enable()
  bar = rounded_up(limit)
  var index = 0, least_high = [@least_high; lanes]
  for plane in grid.planes {
    invariant every k in 0..lanes {
      least_high[k] == F32.infinity() or has_high(@pages, least_high[k])
    }

    for block in grid.blocks[plane.first_block..plane.first_block + plane.block_count] {
      bounds = grid.estimates[index]
      index += 1
      if may_meet(bounds, bar) == 0 { continue }
      push(edit @pages, Sample { block, depth: plane.depth, bounds })
      for k in 0..lanes { least_high[k] = lesser(bounds.high[k], least_high[k]) }
    }
  }

  @least_high = rows.least(least_high)
}

// Scores the lanes that `choose` picks out, a few pages at a time.
inline fn Samples.score(self, edit scorer: Scorer, choose: fn(Sample) -> u16, visit: fn(Trial)) {
  var points = List<Point>()
  for page_index, page in @pages {
    for sample in page {
      var left = u64(choose(sample))
      while left != 0 {
        lane = masks.first_set_bit(left)
        block = sample.block
        points.push(Point { east: block.east[lane], north: block.north[lane], depth: sample.depth })
        left = masks.clear_first_set_bit(left)
      }
    }

    if points.size < batch_size and page_index < @pages.size - 1 { continue }
    for trial in scorer.score(points) { visit(trial) }
    points.clear()
  }
}

pub simd fn Samples.best(self, edit scorer: Scorer) -> Trial {
  simd512.enable()
  var best: Trial? = none
  @score(
    edit scorer,
    sample => may_meet(sample.bounds, @least_high),
    trial => {
      if not (best is some(leader) and leader.misfit <= trial.misfit) { best = trial }
    },
  )

  best else panic("something was tried")
}

// How far a sample lies toward each end of each axis. Its origin time can shift until that uses up
// the misfit that it has to spare. With a `side` of -1 that's the least it can be, and with 1 the
// most.
inline fn Sample.advances(self, limit: F32, per_weight: F32, side: F32) -> [Row; 8] {
  var advances = [[F32(0); lanes]; 8]
  misfit = if side < 0.0 { @bounds.high } else { @bounds.low }
  for k in 0..lanes {
    (east, north, depth) = (F32(@block.east[k]), F32(@block.north[k]), F32(@depth))
    shift = (greater(limit - misfit[k], 0.0) * per_weight).sqrt()
    spare = shift + side * (@bounds.origin_error[k] + 1e-6 * shift)
    (advances[0][k], advances[1][k], advances[2][k], advances[3][k]) = (-east, east, -north, north)
    (advances[4][k], advances[5][k]) = (-depth, depth)
    (advances[6][k], advances[7][k]) = (spare - @bounds.origin[k], spare + @bounds.origin[k])
  }

  advances
}

// Visits the samples within a limit, less those that are sure not to be the outermost toward any
// end of any axis.
pub simd fn Samples.each_outer(self, edit scorer: Scorer, limit: F64, visit: fn(Trial)) {
  simd512.enable()
  (within, beyond, per_weight) =
    (rounded_down(limit), rounded_up(limit), F32(1.0 / scorer.total_weight))
  var reached = [[-F32.infinity(); lanes]; 8]
  @each(sample => {
    advances = sample.advances(within, per_weight, -1.0)
    for end in 0..8 {
      for k in 0..lanes {
        further = greater(advances[end][k], reached[end][k])
        reached[end][k] = if sample.bounds.high[k] <= within { further } else { reached[end][k] }
      }
    }
  })

  var bars = [F32(0); 8]
  for end in 0..8 { bars[end] = rows.greatest(reached[end]) }
  @score(
    edit scorer,
    sample => {
      advances = sample.advances(beyond, per_weight, 1.0)
      var chosen: u16 = 0
      for end in 0..8 {
        chosen |= masks.bitmask_x16(k => advances[end][k] >= bars[end])
      }

      chosen & may_meet(sample.bounds, beyond)
    },
    trial => if trial.misfit <= limit { visit(trial) },
  )
}
