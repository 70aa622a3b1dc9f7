// What the ladder and the dives share. Both score a row of trial sources, and use the slopes of the
// travel times there to work out the move that would fit best if times changed in proportion to it.
//
// The rest differs. A ladder's slide keeps its depth and runs for every event, so it solves for two
// unknowns in all the lanes at once. A dive also moves in depth and keeps inside walls, so it
// solves for three, a source at a time.
import ./misfit { Point, Scorer, Target }
import ./rays { Rays }
import ./rows { Metres, Row, Wide, lanes }

// As many of the first points as can be scored together, which takes their being in one band.
pub inline fn first_row(scorer: Scorer, points: [Point]) -> [Point] {
  from points

  band = scorer.band(points[0].depth)
  most = points.first_items(lanes)
  most[..most.find_where(point => not band.has(point.depth)) else most.size]
}

// A row's metres east, north and down. Spare lanes repeat the last point.
pub inline fn in_lanes(points: [Point]) -> (Metres, Metres, Metres) {
  var east = [i32(0); lanes], north = [i32(0); lanes], depth = [i32(0); lanes]
  for k in 0..lanes {
    point = points[min(k, points.size - 1)]
    (east[k], north[k], depth[k]) = (i32(point.east), i32(point.north), i32(point.depth))
  }

  (east, north, depth)
}

// How slopes are measured, in km. A slope is the time that a move of one `unit` adds. `nudge` is
// added to a station's distance, so that a source right beneath it has no slope, and not 0 / 0.
//
// Any nudge far below a pit's width would do. The ladder and the dives keep their own units and
// nudges, since a change would round some steps to another metre, and so change some reports.
pub data Scale { unit: F64, nudge: F32 }

// The slopes east and north of one pick's time, from each lane's epicentre. `site` is where its
// station is on the map, in km.
pub inline fn across(
  rays: Rays,
  east: Metres,
  north: Metres,
  site: (F64, F64),
  scale: Scale,
) -> [Wide; 2] {
  var slopes = [[0.0; lanes]; 2]
  for k in 0..lanes {
    per_km = scale.unit * F64(rays.slowness(k) / (rays.distance[k] + scale.nudge))
    slopes[0][k] = per_km * (F64(east[k]) * 0.001 - site.0)
    slopes[1][k] = per_km * (F64(north[k]) * 0.001 - site.1)
  }

  slopes
}

// Weighted sums over the picks, for a move along `n` axes: of the slopes, of their products with
// the residual, and of their products with each other.
pub type Sums<n> {
  total: [Wide; n] = [[0.0; lanes]; n],
  pub readonly pull: [Wide; n] = [[0.0; lanes]; n],
  pub readonly products: [[Wide; n]; n] = [[[0.0; lanes]; n]; n],
}

pub inline fn Sums.new<n>() -> Sums<n> { Sums {} }

// Adds a pick's slopes. `time` is its travel time from each lane's source.
pub inline fn Sums.add(edit self, target: Target, time: Row, origin: Wide, slopes: [Wide; n]) {
  for a in 0..n {
    for k in 0..lanes {
      @total[a][k] += target.weight * slopes[a][k]
      @pull[a][k] += target.weight * slopes[a][k] * (target.seconds - F64(time[k]) - origin[k])
    }

    for b in 0..n {
      for k in 0..lanes {
        @products[a][b][k] += target.weight * slopes[a][k] * slopes[b][k]
      }
    }
  }
}

// How a lane's chi-square curves along two axes, once the origin time has taken up what the picks
// have in common.
pub inline fn Sums.curve(self, a: Size, b: Size, lane: Size, total_weight: F64) -> F64 {
  @products[a][b][lane] - @total[a][lane] * @total[b][lane] / total_weight
}

// A step that promises to lower chi-square by no more than this has as good as reached the bottom.
const least_gain = 0.01

// Times don't quite change in proportion to a move, so a step may gain more than it promises. It's
// given credit for this many times as much.
const gain_margin = 1.5

// Whether a step that promises some gain is worth taking, in a search for misfits within a limit.
pub inline fn has_hope(misfit: F64, gain: F64, limit: F64) -> Bool {
  (gain > least_gain) & (misfit - gain_margin * gain <= limit)
}
