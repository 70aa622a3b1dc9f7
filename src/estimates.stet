// Bounds on the misfit of many sources at once, from far fewer rays than it takes to score them.
//
// From each depth, rays are shot to a few distances that span the sources. Those are the knots, and
// times in between are read off a straight line. The slowness at the knots limits how far a true
// time can stray from that line, so the bounds always hold the misfit that scoring would give.
import cpu/simd512
import ./layers { Depth }
import ./misfit { Scorer }
import ./rays { Rays }
import ./rows { Metres, Row, greater, lanes, lesser, rotated, zeros }

// Epicentres, in metres from the centre of the search. Spare lanes repeat one of the others.
pub data Block { east: Metres, north: Metres }

// The sources that lie at one depth beneath a run of blocks.
pub data Plane { depth: Depth, first_block: Size, block_count: Size }

// What's known of the sources beneath one block. Each misfit is from `low` to `high`. By least
// squares, each origin time is within `origin_error` of `origin`.
pub data Estimates { low: Row, high: Row, origin: Row, origin_error: Row }

// The origin time that a pick implies, as a line over each gap between knots, and how far that may
// be out. By least squares, they're in units of the pick's error, and `error` is squared.
data Lines { start: Row, slope: Row, error: Row }

// Where a station's knots are, in km.
data Knots { nearest: F32, spacing: F32 }

// The room that it takes to make estimates.
pub type Estimator {
  places: List<Row> = [],  // for each block and each station, how many knots out its sources are
  knots: List<Knots> = [],
  lines: List<Lines> = [],
  origins: List<Row> = [],
}

pub fn Estimator.new() -> Estimator { Estimator {} }

// Gives an estimate for each block of each plane, in order. The planes must be in order of depth.
// More knots cost more rays, and give closer bounds.
pub fn Estimator.estimate(
  edit self,
  edit scorer: Scorer,
  blocks: [Block],
  planes: [Plane],
  knot_count: Int,
  edit found: List<Estimates>,
) {
  require 2 <= knot_count <= lanes

  found.clear()
  @measure(scorer, blocks, knot_count)
  var done = 0
  while done < planes.size {
    // One volley serves as many of a band's planes as there are lanes for.
    band = scorer.band(planes[done].depth)
    var count = 1
    while (count + 1) * knot_count <= lanes
        and planes.get(done + count) is some(next)
        and band.has(next.depth) {
      count += 1
    }

    @draw_lines(edit scorer, planes[done..done + count], knot_count)
    for index, plane in planes[done..done + count] {
      @read_lines(scorer, plane, i32(index * knot_count), edit found)
    }

    done += count
  }
}

// Places each station's knots so that they span the blocks, and each block among the knots.
simd fn Estimator.measure(edit self, scorer: Scorer, blocks: [Block], knot_count: Int) {
  sites = scorer.sites
  @places.grow_to(blocks.size * sites.size, [0.0; lanes])
  for index, block in blocks {
    epicentres = scorer.offsets(block.east, block.north)
    edit places = @places.chunk(index, sites.size)
    for site, offset in sites { places[site] = epicentres.distances(offset) }
  }

  @knots.clear()
  for site in 0..sites.size {
    var nearest = [F32.infinity(); lanes], farthest = [F32(0); lanes]
    for index in 0..blocks.size {
      distance = @places[index * sites.size + site]
      for k in 0..lanes {
        nearest[k] = lesser(distance[k], nearest[k])
        farthest[k] = greater(distance[k], farthest[k])
      }
    }

    // The last knot is a little beyond the farthest source, so that each source is in a gap.
    start = rows.least(nearest)
    spacing = ((rows.greatest(farthest) - start) * 1.001 + 0.001) / F32(knot_count - 1)
    @knots.push(Knots { nearest: start, spacing })
    per_km = 1.0 / spacing
    for index in 0..blocks.size {
      edit place = @places[index * sites.size + site]
      for k in 0..lanes { place[k] = (place[k] - start) * per_km }
    }
  }
}

// Shoots rays from some planes to the knots. Each plane has a run of `knot_count` lanes.
fn Estimator.draw_lines(edit self, edit scorer: Scorer, planes: [Plane], knot_count: Int) {
  var depths = [i32(planes[0].depth); lanes], knot = [F32(0); lanes]
  for index, plane in planes {
    for k in 0..knot_count {
      (depths[index * knot_count + k], knot[index * knot_count + k]) = (i32(plane.depth), F32(k))
    }
  }

  @aim(edit scorer, knot)
  scorer.shoot(depths)
  @join_knots(scorer, knot)
}

simd fn Estimator.aim(self, edit scorer: Scorer, knot: Row) {
  simd512.enable()
  for index, target in scorer.targets {
    Knots { nearest, spacing } = @knots[target.site]
    edit distance = scorer.volley.rays[index].distance
    for k in 0..lanes { distance[k] = knot[k].mul_add(spacing, nearest) }
  }
}

simd fn Estimator.join_knots(edit self, scorer: Scorer, knot: Row) {
  simd512.enable()

  // Both the knots' times and the score's are rounded.
  rounding = 2.0 * rays.rounding(scorer.model)
  @lines.grow_to(scorer.targets.size, Lines { start: zeros, slope: zeros, error: zeros })
  for index, target in scorer.targets {
    spacing = @knots[target.site].spacing
    lines = lines_through(scorer.volley.rays[index], F32(target.seconds), knot, spacing, rounding)
    unit = if scorer.norm is :squares { target.precision } else { 1.0 }
    edit scaled = @lines[index]
    for k in 0..lanes {
      error = lines.error[k] * unit
      (scaled.start[k], scaled.slope[k]) = (lines.start[k] * unit, lines.slope[k] * unit)
      scaled.error[k] = if scorer.norm is :squares { error * error } else { error }
    }
  }
}

// A curve strays from its chord by at most a quarter of its length times the range of its slope.
// Outward, the direct ray's slowness rises, until head waves of ever less slowness take over.
inline fn lines_through(near: Rays, seconds: F32, knot: Row, spacing: F32, rounding: F32) -> Lines {
  far_time = rotated(near.time, 1)
  (far_head, far_direct) = (rotated(near.head_slowness, 1), rotated(near.direct_slowness, 1))
  var lines = Lines { start: [0.0; lanes], slope: [0.0; lanes], error: [0.0; lanes] }
  for k in 0..lanes {
    (starts_direct, ends_direct) = (near.head_slowness[k] == 0.0, far_head[k] == 0.0)
    first = if starts_direct { near.direct_slowness[k] } else { near.head_slowness[k] }
    last = if ends_direct { far_direct[k] } else { far_head[k] }

    // A ray lands a little short, so it's a little steeper than it should be.
    most = if starts_direct { far_direct[k] * (1.0 + 2.0 * rays.landing_slack) } else { first }
    stray = 0.25 * spacing * (most - lesser(first, last)).abs()

    // The direct ray's curve only sags below the chord, and that of head waves only bulges.
    half = if starts_direct == ends_direct { 0.5 * stray } else { 0.0 }
    lift = if starts_direct { -half } else { half }
    lines.slope[k] = near.time[k] - far_time[k]
    lines.start[k] = (seconds - near.time[k] - lift) - knot[k] * lines.slope[k]
    lines.error[k] = stray - half + rounding * far_time[k] + 3.0 * F32.epsilon() * seconds.abs()
  }

  lines
}

// The lane of the gap that a source is in.
inline fn gap_lane(place: F32, first_lane: i32) -> Int {
  Int((i32(place.to_int_clamped(0, lanes - 1)) +% first_lane) & (lanes - 1))
}

fn Estimator.read_lines(
  edit self,
  scorer: Scorer,
  plane: Plane,
  first_lane: i32,
  edit found: List<Estimates>,
) {
  match scorer.norm {
    :squares => @least_squares(scorer, plane, first_lane, edit found)
    :absolute => @least_absolute(scorer, plane, first_lane, edit found)
  }
}

// The root of chi-square is a length, so it's out by no more than the length of the errors.
simd fn Estimator.least_squares(
  self,
  scorer: Scorer,
  plane: Plane,
  first_lane: i32,
  edit found: List<Estimates>,
) {
  per_weight = F32(1.0 / scorer.total_weight)
  rounding = F32(scorer.targets.size + 8) * 2.0 * F32.epsilon()
  for block in plane.first_block..plane.first_block + plane.block_count {
    places = @places.chunk(block, scorer.sites.size)

    // Origin times are taken from the first pick's, so that little cancels out of the squares.
    var base = [F32(0); lanes]
    (first, first_lines) = (scorer.targets[0], @lines[0])
    for k in 0..lanes {
      place = places[first.site][k]
      gap = gap_lane(place, first_lane)
      base[k] = first_lines.slope[gap].mul_add(place, first_lines.start[gap]) / first.precision
    }

    var sum = [F32(0); lanes], squares = [F32(0); lanes], errors = [F32(0); lanes]
    for index, target in scorer.targets {
      (place, start, slope, error) =
        (places[target.site], @lines[index].start, @lines[index].slope, @lines[index].error)
      for k in 0..lanes {
        gap = gap_lane(place[k], first_lane)
        late = (-target.precision).mul_add(base[k], slope[gap].mul_add(place[k], start[gap]))
        sum[k] = target.precision.mul_add(late, sum[k])
        squares[k] = late.mul_add(late, squares[k])
        errors[k] += error[gap]
      }
    }

    var each = Estimates {
      low: [0.0; lanes],
      high: [0.0; lanes],
      origin: [0.0; lanes],
      origin_error: [0.0; lanes],
    }

    for k in 0..lanes {
      mean = sum[k] * per_weight
      misfit = squares[k] - mean * sum[k]
      lost = rounding * squares[k]
      error = errors[k].sqrt()
      root = greater(misfit + lost, 0.0).sqrt()
      shortest = greater(root - error, 0.0)
      each.low[k] = shortest * shortest - 2.0 * lost
      each.high[k] = (root + error) * (root + error)
      each.origin[k] = base[k] + mean
      each.origin_error[k] = (error + rounding * root) * per_weight.sqrt() + rounding * mean.abs()
    }

    found.push(each)
  }
}

// The sum of the distances from the median is out by no more than the sum of the errors.
simd fn Estimator.least_absolute(
  edit self,
  scorer: Scorer,
  plane: Plane,
  first_lane: i32,
  edit found: List<Estimates>,
) {
  rounding = F32(scorer.targets.size + 8) * F32.epsilon()
  @origins.grow_to(scorer.targets.size, [0.0; lanes])
  edit origins = @origins[..scorer.targets.size]
  for block in plane.first_block..plane.first_block + plane.block_count {
    places = @places.chunk(block, scorer.sites.size)
    var errors = [F32(0); lanes]
    for index, target in scorer.targets {
      (place, start, slope, error) =
        (places[target.site], @lines[index].start, @lines[index].slope, @lines[index].error)
      var origin = [F32(0); lanes]
      for k in 0..lanes {
        gap = gap_lane(place[k], first_lane)
        origin[k] = slope[gap].mul_add(place[k], start[gap])
        errors[k] += error[gap]
      }

      origins[index] = origin
    }

    misfit = scorer.half_sorter.spread(edit origins)
    var each = Estimates {
      low: [0.0; lanes],
      high: [0.0; lanes],
      origin: zeros,
      origin_error: [F32.infinity(); lanes],
    }

    for k in 0..lanes {
      error = errors[k] + rounding * misfit[k]
      (each.low[k], each.high[k]) = (misfit[k] - error, misfit[k] + error)
    }

    found.push(each)
  }
}
