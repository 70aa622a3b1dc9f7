// Looks for good fits that the narrowing grid can miss.
//
// Travel times have a crease at each boundary, so the misfit may have a pit there that's too thin
// for a coarse grid to see. So this sets a ladder of depths through every layer, with a rung at
// each end, and slides an epicentre along each rung to where it fits best. Where a pit may lie
// between two rungs, it sets a finer ladder.
import cpu/simd512
import ./layers { Model }
import ./misfit { Point, Scorer }
import ./rows { Metres, Wide, lanes }
import ./search { Volume }

// In metres. Further below the last boundary, the misfit is smooth.
const last_layer_span = 30_000

// A slide is given up after this many steps. Most take two or three.
const most_steps = 12

// A layer's rungs, from the top down. A depth on a boundary goes with the layer above.
pub fn rungs(model: Model, volume: Volume, layer: Size) -> List<Int> {
  top = model.layers[layer].top
  bottom = if layer + 1 < model.layers.size { model.bottom(layer) } else { top + last_layer_span }
  (first, last) = (max(top + Int(layer > 0), volume.top), min(bottom, volume.floor))
  if first > last { [] } else { spread(first, last) }
}

// As many depths as there are lanes for, from one to another.
fn spread(first: Int, last: Int) -> List<Int> {
  var depths = List.filled_by(lanes, rung => first + (last - first) * rung / (lanes - 1))
  depths.dedup()
  depths
}

data Rung { point: Point, misfit: F64 }

// A dip whose misfit is over the limit by less than this may have a pit beside it that isn't.
const near_miss = 4.0

// Whether a pit may be hiding beside a rung. That's likeliest where the misfit dips, and where it
// crosses the limit.
fn Rung.may_hide_a_pit(self, above: Rung, below: Rung, limit: F64) -> Bool {
  @misfit <= min(limit + near_miss, min(above.misfit, below.misfit))
    or @misfit <= limit < max(above.misfit, below.misfit)
}

// Returns the points on the ladder that fit within a limit. One depth can have several pits, so
// slides start from the centre of the search as well as from the best source's epicentre. The
// scorer must use least squares.
pub fn fits(edit scorer: Scorer, volume: Volume, best: Point, limit: F64) -> List<Point> {
  sites = scorer.sites.map(site => scorer.frame.on_map(site.to_f64()))
  var tried = List<Rung>()
  for layer in 0..scorer.model.layers.size {
    depths = rungs(scorer.model, volume, layer)
    for start in [best, Point { ..best, east: 0, north: 0 }] {
      ladder = climb(edit scorer, sites, volume, start, depths, limit + near_miss)
      for index, rung in ladder {
        (above, below) = (ladder[max(index - 1, 0)], ladder[min(index + 1, ladder.size - 1)])
        if rung.may_hide_a_pit(above, below, limit) {
          finer = spread(above.point.depth, below.point.depth)
          tried.append(climb(edit scorer, sites, volume, rung.point, finer, limit))
        }
      }

      tried.append(ladder)
    }
  }

  tried.filter(rung => rung.misfit <= limit).map(rung => rung.point)
}

// Slides from one epicentre at each of some depths, which are in order.
fn climb(
  edit scorer: Scorer,
  sites: [(F64, F64)],
  volume: Volume,
  start: Point,
  depths: [Int],
  limit: F64,
) -> List<Rung> {
  var ladder = List<Rung>()
  while ladder.size < depths.size {
    left = depths[ladder.size..]
    band = scorer.band(left[0])
    count = left.count(depth => band.has(depth))
    var row = Sliders(start, left[..count])
    row.slide(edit scorer, sites, volume, limit)
    for k in 0..count {
      point = Point { east: row.east[k], north: row.north[k], depth: row.depth[k] }
      ladder.push(Rung { point, misfit: row.misfit[k] })
    }
  }

  ladder
}

// A move east and north in km, and how much it should lower the misfit.
data Steps { east: Wide = [0.0; lanes], north: Wide = [0.0; lanes], gain: Wide = [0.0; lanes] }

// The best epicentre so far on each lane's rung. The rungs are in one band.
data Sliders { east: Metres, north: Metres, depth: Metres, misfit: Wide = [F64.infinity(); lanes] }

// Spare lanes repeat the last rung.
fn Sliders.new(start: Point, depths: [Int]) -> Sliders {
  var depth = [i32(0); lanes]
  for k in 0..lanes { depth[k] = i32(depths[min(k, depths.size - 1)]) }
  Sliders { east: [i32(start.east); lanes], north: [i32(start.north); lanes], depth }
}

// Whether a lane's next step is worth taking. It may gain somewhat more than it promises.
fn Sliders.has_hope(self, steps: Steps, limit: F64) -> Bool {
  any k in 0..lanes {
    steps.gain[k] > 0.01 and @misfit[k] - 1.5 * steps.gain[k] <= limit
  }
}

// Takes steps for as long as one may lead to a fit. A step that makes things worse is halved.
fn Sliders.slide(edit self, edit scorer: Scorer, sites: [(F64, F64)], volume: Volume, limit: F64) {
  var steps = Steps {}
  for _ in 0..most_steps {
    var east = copy @east, north = copy @north
    for k in 0..lanes {
      east[k] = moved(east[k], steps.east[k], volume)
      north[k] = moved(north[k], steps.north[k], volume)
    }

    (origin, misfit) = scorer.score_row(east, north, @depth)
    next = newton_steps(scorer, sites, east, north, origin)
    for k in 0..lanes {
      if misfit[k] < @misfit[k] {
        (@east[k], @north[k], @misfit[k]) = (east[k], north[k], misfit[k])
        (steps.east[k], steps.north[k], steps.gain[k]) = (next.east[k], next.north[k], next.gain[k])
      } else {
        (steps.east[k], steps.north[k], steps.gain[k]) =
          (steps.east[k] / 2.0, steps.north[k] / 2.0, steps.gain[k] / 2.0)
      }
    }

    if not @has_hope(steps, limit) { return }
  }
}

fn moved(metres: i32, step_km: F64, volume: Volume) -> i32 {
  i32((F64(metres) + 1000.0 * step_km).round().to_int_clamped(-volume.reach, volume.reach))
}

// The Gauss-Newton step from each source that the scorer has just scored: the move that would fit
// best if times changed in proportion to it.
simd fn newton_steps(
  scorer: Scorer,
  sites: [(F64, F64)],
  east: Metres,
  north: Metres,
  origin: Wide,
) -> Steps {
  simd512.enable()

  // Weighted sums of x and y, the seconds that a km east or north adds, and of r, the residual.
  var x = [0.0; lanes], y = [0.0; lanes], xx = [0.0; lanes], xy = [0.0; lanes], yy = [0.0; lanes]
  var xr = [0.0; lanes], yr = [0.0; lanes]
  for index, target in scorer.targets {
    (rays, (site_east, site_north)) = (scorer.volley.rays[index], sites[target.site])
    for k in 0..lanes {
      per_km = F64(rays.slowness(k) / (rays.distance[k] + 0.001))
      (dx, dy) =
        (per_km * (F64(east[k]) * 0.001 - site_east), per_km * (F64(north[k]) * 0.001 - site_north))
      (wx, wy) = (target.weight * dx, target.weight * dy)
      residual = target.seconds - F64(rays.time[k]) - origin[k]
      (x[k], y[k]) = (x[k] + wx, y[k] + wy)
      (xx[k], xy[k], yy[k]) = (xx[k] + wx * dx, xy[k] + wx * dy, yy[k] + wy * dy)
      (xr[k], yr[k]) = (xr[k] + wx * residual, yr[k] + wy * residual)
    }
  }

  var steps = Steps {}
  for k in 0..lanes {
    // The origin time takes up what the picks have in common. The last term damps the step, in case
    // the stations are in a line.
    damping = 1e-7 * (xx[k] + yy[k]) + 1e-12
    a = xx[k] - x[k] * x[k] / scorer.total_weight + damping
    b = xy[k] - x[k] * y[k] / scorer.total_weight
    c = yy[k] - y[k] * y[k] / scorer.total_weight + damping
    steps.east[k] = (c * xr[k] - b * yr[k]) / (a * c - b * b)
    steps.north[k] = (a * yr[k] - b * xr[k]) / (a * c - b * b)
    steps.gain[k] = steps.east[k] * xr[k] + steps.north[k] * yr[k]
  }

  steps
}
