// Picks out the points of a walker's grid that may be its next move, so that only those are scored.
//
// The grid is five points each way. A point is passed over if bounds on its misfit show that it
// gains less than staying put, or less than another point.
import masks
import cpu/simd512
import ./anchor { Anchor, Switches }
import ./descent { Footprint, Gain, Walker }
import ./estimates { Block, Estimates, Estimator, Plane }
import ./expansion { Bundle, depth_count }
import ./layers { Depth }
import ./misfit { Point, Scorer, Trial }
import ./rays { Band }
import ./rows { Metres, Row, greater, lanes, lesser, rounded_up, zeros }
import ./search { Volume }

// The 25 points at one depth fill two rows, going east and then north. Spare lanes are the centre.
const level_size = 25
const whole_level: u32 = (1 << level_size) - 1
const middle: u32 = 1 << (level_size / 2)

fn steps_out(place: fn(Int) -> Int) -> [Metres; 2] {
  var steps = [[i32(0); lanes]; 2]
  for index in 0..level_size { steps[index / lanes][index % lanes] = i32(place(index) - 2) }
  steps
}

const steps_east = steps_out(index => index % 5)
const steps_north = steps_out(index => index / 5)

// One depth of the grid, with the points that are still in the running. `anchor` is the last that
// it was sifted by.
data Level { depth: Depth, band: Band, running: u32, anchor: Size = 0 }

// A grid around a walker. Some point is sure to gain `bar`.
data Stencil { centre: Trial, step: Int, gain: Gain, blocks: [Block; 2], bar: F32 }

// Anchors and bundles are kept for later steps, up to this many of each.
const anchors_kept = 16

// An anchor costs about as much as scoring this many points.
const anchor_cost = 6

// Over steps as short as this, rounding decides which point is best, so many have to be scored.
const short_step = 8

data Bundles { band: Band, rows: List<Bundle> }

pub type Guide {
  levels: List<Level> = [],
  most: List<[Row; 2]> = List.filled(depth_count, [zeros; 2]),  // the most that each point can gain
  switches: Switches = Switches(),
  anchors: List<Anchor> = [],
  last_used: [Int; anchors_kept] = [0; anchors_kept],
  clock: Int = 0,
  bundles: List<Bundles> = [],
  estimator: Estimator = Estimator(),
  estimates: List<Estimates> = [],
}

pub fn Guide.new() -> Guide { Guide {} }

// Adds the points in order of depth, north and east, which settles ties.
pub simd fn Guide.add_contenders(
  edit self,
  edit scorer: Scorer,
  volume: Volume,
  walker: Walker,
  edit points: List<Point>,
) {
  simd512.enable()
  (centre, step, gain) = (walker.current, walker.step, walker.gain())
  @clock += 1
  var stencil = Stencil {
    centre,
    step,
    gain,
    blocks: blocks_around(centre.point, step, volume),
    bar: F32(gain.spare * (gain.limit - centre.misfit).sqrt() * (1.0 - 1e-6)),
  }

  @levels.clear()
  var band = scorer.band(centre.point.depth)
  for down in -2..=2 {
    depth = (centre.point.depth + down * step).clamp(volume.top, volume.floor)
    if @levels.last()?.depth == depth { continue }
    if not band.has(depth) { band = scorer.band(depth) }
    running = if depth == centre.point.depth { whole_level & ~middle } else { whole_level }
    @levels.push(Level { depth, band, running })
  }

  // No point that the walker has tried is better than where it is.
  if step <= short_step {
    for footprint in walker.footprints { @drop_tried(stencil.blocks, footprint) }
  }

  match scorer.norm {
    :squares => @sift_by_anchors(edit scorer, edit stencil)
    :absolute => @sift_by_estimates(edit scorer, stencil)
  }

  for level in @levels {
    var running = u64(level.running)
    while running != 0 {
      index = masks.first_set_bit(running)
      block = stencil.blocks[index / lanes]
      points.push(Point {
        east: block.east[index % lanes],
        north: block.north[index % lanes],
        depth: level.depth,
      })

      running = masks.clear_first_set_bit(running)
    }
  }
}

inline fn blocks_around(centre: Point, step: Int, volume: Volume) -> [Block; 2] {
  (east, north, stride, reach) = (i32(centre.east), i32(centre.north), i32(step), i32(volume.reach))
  var blocks = [Block { east: [0; lanes], north: [0; lanes] }; 2]
  for row in 0..2 {
    for k in 0..lanes {
      blocks[row].east[k] = max(min(east + steps_east[row][k] * stride, reach), -reach)
      blocks[row].north[k] = max(min(north + steps_north[row][k] * stride, reach), -reach)
    }
  }

  blocks
}

inline fn Guide.drop_tried(edit self, blocks: [Block; 2], footprint: Footprint) {
  (east, north, step) =
    (F32(footprint.centre.east), F32(footprint.centre.north), F32(footprint.step))
  var tried: u32 = 0
  for row in 0..2 {
    block = blocks[row]
    along = masks.bitmask_x16(k => is_on_grid(F32(block.east[k]) - east, step))
    across = masks.bitmask_x16(k => is_on_grid(F32(block.north[k]) - north, step))
    tried |= u32(along & across) << (row * lanes)
  }

  for edit level in @levels {
    level.running &= ~(tried * u32(is_on_grid(F32(level.depth - footprint.centre.depth), step)))
  }
}

inline fn is_on_grid(offset: F32, step: F32) -> Bool {
  (offset == 0.0) | (offset.abs() == step) | (offset.abs() == 2.0 * step)
}

// The absolute norm is only ever asked for its best fit.
simd fn Guide.sift_by_estimates(edit self, edit scorer: Scorer, stencil: Stencil) {
  simd512.enable()
  planes = @levels.map(level => Plane { depth: level.depth, first_block: 0, block_count: 2 })
  @estimator.estimate(edit scorer, stencil.blocks, planes, 3, edit @estimates)
  bar = sure_to_be_met(rounded_up(stencil.centre.misfit), @estimates)
  for index, edit level in @levels {
    level.running =
      still_running(level.running, [@estimates[2 * index].low, @estimates[2 * index + 1].low], bar)
  }
}

// A misfit that staying put, or else one of the points, is sure to meet.
inline fn sure_to_be_met(staying: F32, estimates: [Estimates]) -> F32 {
  claim identical(result, staying) or any bounds in estimates {
    any k in 0..lanes { identical(bounds.high[k], result) }
  }

  var bar = staying
  for bounds in estimates { bar = lesser(rows.least(bounds.high), bar) }

  bar
}

inline fn still_running(running: u32, lows: [Row; 2], bar: F32) -> u32 {
  // A point only drops out if it's sure to miss the bar.
  claim every k in 0..2 * lanes {
    ((result >> k) & 1 == 1) == ((running >> k) & 1 == 1 and not lows[k / lanes][k % lanes] > bar)
  }

  running & ~masks.bitmask_x32(k => lows[k / lanes][k % lanes] > bar)
}

// Sifts the levels in each band by the nearest anchor there. Where that leaves many points, it
// tries again with a new anchor. A band of a single depth has none, so all its points are scored.
inline fn Guide.sift_by_anchors(edit self, edit scorer: Scorer, edit stencil: Stencil) {
  @most.fill([[F32.infinity(); lanes]; 2])
  var first = 0
  while first < @levels.size {
    band = @levels[first].band
    end = @band_end(first)
    if not band.is_single_depth() {
      depth = stencil.centre.point.depth.clamp(@levels[first].depth, @levels[end - 1].depth)
      point = Point { ..stencil.centre.point, depth }
      anchor = @nearest_anchor(band, point) else @drop_anchor(edit scorer, band, point)
      @sift(first, end, anchor, edit stencil)
    }

    first = end
  }

  for _ in 0..@levels.size {
    index = @most_crowded(stencil.centre.point) else return
    Level { depth, band, .. } = @levels[index]
    anchor = @drop_anchor(edit scorer, band, Point { ..stencil.centre.point, depth })
    first = @levels.find_where(level => level.band == band) else index
    @sift(first, @band_end(first), anchor, edit stencil)
  }
}

// Where the run of levels that share a band ends.
inline fn Guide.band_end(self, first: Size) -> Size {
  var end = first + 1
  while end < @levels.size and @levels[first].band.has(@levels[end].depth) { end += 1 }
  end
}

// The level that a new anchor would help most, if it would be worth its cost.
inline fn Guide.most_crowded(self, centre: Point) -> Size? {
  var most = anchor_cost, found: Size? = none
  for index, level in @levels {
    count = level.running.count_ones()
    if count <= most or level.band.is_single_depth() { continue }
    if @anchors[level.anchor].staleness(Point { ..centre, depth: level.depth }) > 1.5 {
      (most, found) = (count, index)
    }
  }

  found
}

inline fn Guide.nearest_anchor(self, band: Band, point: Point) -> Size? {
  var least = Int.max_value(), found: Size? = none
  for index, anchor in @anchors {
    (east, north, down) = (
      anchor.point.east - point.east,
      anchor.point.north - point.north,
      anchor.point.depth - point.depth,
    )
    apart = east * east + north * north + down * down
    if band.has(anchor.point.depth) & (apart < least) { (least, found) = (apart, index) }
  }

  found
}

// Sets an anchor at a point, in place of the one that has gone longest without being used.
fn Guide.drop_anchor(edit self, edit scorer: Scorer, band: Band, point: Point) -> Size {
  kept = @bundles.find_where(each => each.band == band) else {
    if @bundles.size == anchors_kept { @bundles.clear() }
    @bundles.push(Bundles { band, rows: expansion.bundles(edit scorer, band) })
    @bundles.size - 1
  }

  index = @last_used.find_min_by(time => time) else panic("anchors are kept")
  if index == @anchors.size { @anchors.push(Anchor()) }
  @anchors[index].set(scorer, @bundles[kept].rows, band, point)
  index
}

// Lowers the most that each point in a run of levels can gain, raises the stencil's bar, and drops
// the points that can't reach it. A forecast that's too large for an F32 is a NaN, which drops
// none.
simd fn Guide.sift(edit self, first: Size, end: Size, anchor_index: Size, edit stencil: Stencil) {
  simd512.enable()
  anchor = @anchors[anchor_index]
  @last_used[anchor_index] = @clock
  (gain, centre, from) = (stencil.gain, stencil.centre.point, anchor.point)
  var downs = [F32(0); depth_count]
  for level in 0..depth_count {
    downs[level] = F32(@levels[min(first + level, end - 1)].depth - from.depth) * 0.001
  }

  far_east = F32((centre.east - from.east).abs() + 2 * stencil.step) * 0.001
  far_north = F32((centre.north - from.north).abs() + 2 * stencil.step) * 0.001
  far_down = greater(downs[0].abs(), downs[depth_count - 1].abs())
  longest = (far_east * far_east + far_north * far_north + far_down * far_down).sqrt()
  (slack, spare) = (F32(gain.limit - anchor.misfit), F32(gain.spare))
  head_start = gain.origin * F32(anchor.origin - stencil.centre.origin)

  var bar = [stencil.bar; lanes]
  for row in 0..2 {
    var east = copy zeros, north = copy zeros, moved = copy zeros
    for k in 0..lanes {
      (x, y) = (F32(stencil.blocks[row].east[k]), F32(stencil.blocks[row].north[k]))
      (east[k], north[k]) = ((x - F32(from.east)) * 0.001, (y - F32(from.north)) * 0.001)
      moved[k] =
        gain.east * (x - F32(centre.east)) + gain.north * (y - F32(centre.north)) + head_start
    }

    anchor.forecast(east, north, downs, end - first, longest, edit @switches, (at, forecast) => {
      level = first + at
      sunk = gain.depth * F32(@levels[level].depth - centre.depth)
      edit most = @most[level][row]
      for k in 0..lanes {
        advance = gain.origin.mul_add(forecast.origin[k], moved[k] + sunk)
        advance_error = gain.origin.abs().mul_add(forecast.origin_error[k], 1e-6 * advance.abs())
        (left, left_error) =
          (slack - forecast.misfit[k], forecast.misfit_error[k] + 2e-7 * slack.abs())
        (most_left, least_left) = (left + left_error, left - left_error)
        high = (spare * 1.000001).mul_add(most_left.abs().sqrt(), advance + advance_error)
        low = (spare * 0.999999).mul_add(least_left.abs().sqrt(), advance - advance_error)
        most[k] = if most_left < 0.0 { -F32.infinity() } else { lesser(high, most[k]) }
        bar[k] = if least_left >= 0.0 { greater(low, bar[k]) } else { bar[k] }
      }
    })
  }

  for edit level in @levels[first..end] { level.anchor = anchor_index }
  stencil.bar = rows.greatest(bar)
  for index, edit level in @levels {
    for row in 0..2 {
      beaten = masks.bitmask_x16(k => @most[index][row][k] < stencil.bar)
      level.running &= ~(u32(beaten) << (row * lanes))
    }
  }
}
