// Looks for good fits that the narrowing grid can miss.
//
// Travel times have a crease at each boundary, so the misfit may have a pit there that's too thin
// for a coarse grid to see. So this sets a ladder of depths through every layer, with a rung at
// each end, and slides an epicentre along each rung to where it fits best. Where a pit may lie
// between two rungs, it sets a finer ladder.
import cpu/simd512
import ./layers { Model }
import ./misfit { Point, Scorer }
import ./rows { Metres, Wide, lanes }
import ./search { Volume }
import ./slopes { Scale, Sums }

// In metres. Further below the last boundary, the misfit is smooth.
const last_layer_span = 30_000

// A slide is given up after this many steps. Most take two or three.
const most_steps = 12

// A layer's rungs, from the top down. A depth on a boundary goes with the layer above.
pub fn rungs(model: Model, volume: Volume, layer: Size) -> List<Int> {
  top = model.layers[layer].top
  bottom = if layer + 1 < model.layers.size { model.bottom(layer) } else { top + last_layer_span }
  (first, last) = (max(top + Int(layer > 0), volume.top), min(bottom, volume.floor))
  if first > last { [] } else { spread(first, last) }
}

// As many depths as there are lanes for, from one to another.
fn spread(first: Int, last: Int) -> List<Int> {
  var depths = List.filled_by(lanes, rung => first + (last - first) * rung / (lanes - 1))
  depths.dedup()
  depths
}

data Rung { point: Point, misfit: F64 }

// A dip whose misfit is over the limit by less than this may have a pit beside it that isn't.
const near_miss = 4.0

// Whether a pit may be hiding beside a rung. That's likeliest where the misfit dips, and where it
// crosses the limit.
fn Rung.may_hide_a_pit(self, above: Rung, below: Rung, limit: F64) -> Bool {
  @misfit <= min(limit + near_miss, min(above.misfit, below.misfit))
    or @misfit <= limit < max(above.misfit, below.misfit)
}

// Returns the points on the ladder that fit within a limit. One depth can have several pits, so
// slides start from the centre of the search as well as from the best source's epicentre. The
// scorer must use least squares.
pub fn fits(edit scorer: Scorer, volume: Volume, best: Point, limit: F64) -> List<Point> {
  var tried = List<Rung>()
  for layer in 0..scorer.model.layers.size {
    depths = rungs(scorer.model, volume, layer)
    for start in [best, Point { ..best, east: 0, north: 0 }] {
      ladder = climb(edit scorer, volume, start, depths, limit + near_miss)
      for index, rung in ladder {
        (above, below) = (ladder[max(index - 1, 0)], ladder[min(index + 1, ladder.size - 1)])
        if rung.may_hide_a_pit(above, below, limit) {
          finer = spread(above.point.depth, below.point.depth)
          tried.append(climb(edit scorer, volume, rung.point, finer, limit))
        }
      }

      tried.append(ladder)
    }
  }

  tried.filter(rung => rung.misfit <= limit).map(rung => rung.point)
}

// Slides from one epicentre at each of some depths, which are in order.
fn climb(
  edit scorer: Scorer,
  volume: Volume,
  start: Point,
  depths: [Int],
  limit: F64,
) -> List<Rung> {
  starts = depths.map(depth => Point { ..start, depth })
  var ladder = List<Rung>()
  while ladder.size < starts.size {
    points = slopes.first_row(scorer, starts[ladder.size..])
    var row = Sliders(points)
    row.slide(edit scorer, volume, limit)
    for k in 0..points.size {
      point = Point { east: row.east[k], north: row.north[k], depth: row.depth[k] }
      ladder.push(Rung { point, misfit: row.misfit[k] })
    }
  }

  ladder
}

// A move east and north in km, and how much it should lower the misfit.
data Steps { east: Wide = [0.0; lanes], north: Wide = [0.0; lanes], gain: Wide = [0.0; lanes] }

// The best epicentre so far on each lane's rung. The rungs are in one band.
data Sliders { east: Metres, north: Metres, depth: Metres, misfit: Wide = [F64.infinity(); lanes] }

fn Sliders.new(points: [Point]) -> Sliders {
  (east, north, depth) = slopes.in_lanes(points)
  Sliders { east, north, depth }
}

// Takes steps for as long as one may lead to a fit. A step that makes things worse is halved.
fn Sliders.slide(edit self, edit scorer: Scorer, volume: Volume, limit: F64) {
  var steps = Steps {}
  for _ in 0..most_steps {
    var east = copy @east, north = copy @north
    for k in 0..lanes {
      east[k] = moved(east[k], steps.east[k], volume)
      north[k] = moved(north[k], steps.north[k], volume)
    }

    (origin, misfit) = scorer.score_row(east, north, @depth)
    next = newton_steps(scorer, east, north, origin)
    for k in 0..lanes {
      if misfit[k] < @misfit[k] {
        (@east[k], @north[k], @misfit[k]) = (east[k], north[k], misfit[k])
        (steps.east[k], steps.north[k], steps.gain[k]) = (next.east[k], next.north[k], next.gain[k])
      } else {
        (steps.east[k], steps.north[k], steps.gain[k]) =
          (steps.east[k] / 2.0, steps.north[k] / 2.0, steps.gain[k] / 2.0)
      }
    }

    if every k in 0..lanes { not slopes.has_hope(@misfit[k], steps.gain[k], limit) } { return }
  }
}

fn moved(metres: i32, step_km: F64, volume: Volume) -> i32 {
  i32((F64(metres) + 1000.0 * step_km).round().to_int_clamped(-volume.reach, volume.reach))
}

// A slide's slopes are for each km, with a nudge of a metre.
const scale = Scale { unit: 1.0, nudge: 0.001 }

// The Gauss-Newton step from each source that the scorer has just scored: the move that would fit
// best if times changed in proportion to it.
simd fn newton_steps(scorer: Scorer, east: Metres, north: Metres, origin: Wide) -> Steps {
  simd512.enable()
  var sums = Sums<2>()
  for pick, target in scorer.targets {
    (rays, site) = (scorer.volley.rays[pick], scorer.sites_on_map[target.site])
    sums.add(target, rays.time, origin, slopes.across(rays, east, north, site, scale))
  }

  var steps = Steps {}
  for k in 0..lanes {
    // This keeps the step finite, in case the stations are in a line.
    damping = 1e-7 * (sums.products[0][0][k] + sums.products[1][1][k]) + 1e-12
    a = sums.curve(0, 0, k, scorer.total_weight) + damping
    b = sums.curve(0, 1, k, scorer.total_weight)
    c = sums.curve(1, 1, k, scorer.total_weight) + damping
    (pull_east, pull_north) = (sums.pull[0][k], sums.pull[1][k])
    steps.east[k] = (c * pull_east - b * pull_north) / (a * c - b * b)
    steps.north[k] = (a * pull_north - b * pull_east) / (a * c - b * b)
    steps.gain[k] = steps.east[k] * pull_east + steps.north[k] * pull_north
  }

  steps
}
