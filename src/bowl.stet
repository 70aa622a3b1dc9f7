// Chi-square around a source, as it would be if travel times changed in proportion to a move.
// Unlike a grid, this shows the way to a pit however small the picks' errors are.
import cpu/simd512
import ./misfit { Point, Scorer, Trial }
import ./rays { Fans, Rays }
import ./rows { Row, Wide, greater, lanes }
import ./slopes { Scale, Sums }

// A number each for east, north and down.
pub type Triple = [F64; 3]

// A move `m`, in metres, lowers the source's misfit by 2 * pull . m - m . curve . m.
pub data Bowl { source: Trial, pull: Triple, curve: [Triple; 3] }

pub fn Bowl.gain(self, move: Triple) -> F64 {
  var gain = 0.0
  for a in 0..3 {
    gain += 2.0 * @pull[a] * move[a]
    for b in 0..3 { gain -= move[a] * @curve[a][b] * move[b] }
  }

  gain
}

// The move that gains most, if each square metre of it costs `damping`. Along an axis where that
// isn't from `least` to `most`, it stops at the bound, and the other axes make up for it.
pub fn Bowl.best_move(self, least: Triple, most: Triple, damping: F64) -> Triple {
  var factors = copy @curve, sums = copy @pull

  // Without this, a direction that changes no time would have no best move.
  stiffness = 1e-13 * (@curve[0][0] + @curve[1][1] + @curve[2][2]) + 1e-30
  for axis in 0..3 { factors[axis][axis] += damping + stiffness }

  var move = solve(factors, sums)
  for axis in reverse 0..3 {
    if least[axis] <= move[axis] <= most[axis] { continue }
    factors[axis] = [0.0; 3]
    (factors[axis][axis], sums[axis]) = (1.0, move[axis].clamp(least[axis], most[axis]))
    move = solve(factors, sums)
  }

  move
}

// Gauss-Jordan elimination. A bowl's equations need no reordering.
fn solve(take factors: [Triple; 3], take sums: Triple) -> Triple {
  for pivot in 0..3 {
    for other in 0..3 {
      if other == pivot { continue }
      share = factors[other][pivot] / factors[pivot][pivot]
      for column in 0..3 { factors[other][column] -= share * factors[pivot][column] }
      sums[other] -= share * sums[pivot]
    }
  }

  [sums[0] / factors[0][0], sums[1] / factors[1][1], sums[2] / factors[2][2]]
}

// Returns a bowl for each point, in order. It's quickest if they're in order of depth. The scorer
// must use least squares.
pub fn around(edit scorer: Scorer, points: [Point]) -> List<Bowl> {
  var bowls = List<Bowl>()
  while bowls.size < points.size {
    add_row(edit scorer, slopes.first_row(scorer, points[bowls.size..]), edit bowls)
  }

  bowls
}

// Adds the bowls of some points in one band.
simd fn add_row(edit scorer: Scorer, points: [Point], edit bowls: List<Bowl>) {
  simd512.enable()
  (east, north, depth) = slopes.in_lanes(points)
  (origin, misfit) = scorer.score_row(east, north, depth)
  band = scorer.band_index(points[0].depth)
  var sums = Sums<3>()
  for pick, target in scorer.targets {
    (rays, site) = (scorer.volley.rays[pick], scorer.sites_on_map[target.site])
    [eastward, northward] = slopes.across(rays, east, north, site, scale)
    downward = slope_down(scorer, scorer.bands[band], pick, rays)
    sums.add(target, rays.time, origin, [eastward, northward, downward])
  }

  for k, point in points {
    source = Trial { point, origin: origin[k], misfit: misfit[k] }
    var bowl = Bowl { source, pull: [0.0; 3], curve: [[0.0; 3]; 3] }
    for a in 0..3 {
      bowl.pull[a] = sums.pull[a][k]
      for b in 0..3 { bowl.curve[a][b] = sums.curve(a, b, k, scorer.total_weight) }
    }

    bowls.push(bowl)
  }
}

// A bowl's slopes are for each metre. Its pits may be only metres wide, and its nudge is 10 cm.
const scale = Scale { unit: 0.001, nudge: 0.0001 }

// The slope downward of a pick's time, from each source that the scorer has just scored.
inline fn slope_down(scorer: Scorer, fans: Fans, pick: Size, rays: Rays) -> Wide {
  receiver = scorer.receivers[pick]
  in_rock = F32(1.0 / scorer.model.layers[fans.band.layer].speed(receiver.phase))
  upward = leaves_upward(fans, pick, rays, receiver.depth)
  var slope = [0.0; lanes]
  for k in 0..lanes {
    across = rays.slowness(k)
    slope[k] =
      scale.unit * F64(upward[k] * greater(in_rock * in_rock - across * across, 0.0).sqrt())
  }

  slope
}

// This is 1 where a ray sets out upward, to its station or to the underside of a fast layer, and -1
// where it sets out downward.
inline fn leaves_upward(fans: Fans, pick: Size, rays: Rays, station: Int) -> Row {
  direct: F32 = if station < fans.band.deepest { 1.0 } else { -1.0 }
  var signs = [F32(0); lanes]
  for k in 0..lanes {
    signs[k] = if rays.head_slowness[k] > 0.0 { -1.0 } else { direct }
  }

  for wave in fans.fans[pick].head_waves {
    if fans.halves[wave.source_half].boundary >= fans.band.deepest { continue }
    for k in 0..lanes {
      signs[k] = if rays.head_slowness[k] == wave.slowness { 1.0 } else { signs[k] }
    }
  }

  signs
}
