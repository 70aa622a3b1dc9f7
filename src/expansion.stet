// The travel times near one source, as Taylor series in the move away from it. Each lane has a
// pick.
//
// A move is in km: east, north and down. It must keep the source in its band.
import masks
import vectors { Vec3 }
import cpu/simd512
import ./globe { mean_radius_km }
import ./layers { km }
import ./misfit { Point, Scorer }
import ./rays { Band, Fans, inverse_sqrt }
import ./rows { Row, Wide, greater, lanes, lesser, zeros }

// The factors of a move's terms. The first five are east, north and their products. The next three
// are down, and its products with east and north. The last is its square.
pub type Series<T> = [T; 9]

// The terms of a move of 1 km down.
pub inline fn terms_of(east: F32, north: F32) -> Series<F32> {
  [east, north, east * east, east * north, north * north, 1.0, east, north, 1.0]
}

// A series beneath one epicentre, as the factors of each power of the move down.
pub inline fn by_depth(factors: Series<F32>, terms: Series<F32>) -> [F32; 3] {
  var level = factors[0] * terms[0]
  for term in 1..5 { level = factors[term].mul_add(terms[term], level) }
  [level, factors[7].mul_add(terms[7], factors[6].mul_add(terms[6], factors[5])), factors[8]]
}

pub inline fn at_depth(powers: [F32; 3], down: F32) -> F32 {
  powers[2].mul_add(down, powers[1]).mul_add(down, powers[0])
}

// Moves are taken for five depths at once.
pub const depth_count = 5

pub type Downs = [F32; depth_count]

data LegRows { spread: Row = zeros, bend: Row = zeros, vertical_time: Row = zeros }

// A head wave from the band's deepest source, and what it gains for each km deeper. A lane that has
// no such wave has an endless critical distance.
data WaveRows {
  slowness: Row = zeros,
  delay: Wide = [0.0; lanes],
  critical_distance: Row = [F32.infinity(); lanes],
  delay_per_km: Wide = [0.0; lanes],
  critical_per_km: Row = zeros,
}

// The paths from a band to a row of picks. Spare lanes repeat the last pick, with no weight.
pub type Bundle {
  site: [Row; 3] = [zeros; 3],
  seconds: Wide = [0.0; lanes],
  pub readonly weight: Wide = [0.0; lanes],
  pub readonly precision: Row = zeros,
  fast_slowness: Row = zeros,
  spread: Row = zeros,
  fast_thickness: Row = zeros,
  slow_reach: Row = zeros,
  legs: List<LegRows> = [],
  last_leg: LegRows = LegRows {},  // for each km of it
  last_start: Row = zeros,         // in metres
  waves: List<WaveRows> = [],
}

// A bundle for each row of the scorer's picks.
pub fn bundles(edit scorer: Scorer, band: Band) -> List<Bundle> {
  index = scorer.band_index(band.deepest)
  List.filled_by(
    scorer.targets.size.ceil_div(lanes),
    row => Bundle(scorer, scorer.bands[index], row * lanes),
  )
}

fn Bundle.new(scorer: Scorer, fans: Fans, first: Size) -> Bundle {
  require not fans.band.is_single_depth()

  var bundle = Bundle {}
  for k in 0..lanes {
    index = min(first + k, scorer.targets.size - 1)
    (target, fan) = (scorer.targets[index], fans.fans[index])
    site = scorer.sites[target.site]
    (bundle.site[0][k], bundle.site[1][k], bundle.site[2][k]) = (site.x, site.y, site.z)
    bundle.seconds[k] = target.seconds
    if index == first + k {
      (bundle.weight[k], bundle.precision[k]) = (target.weight, target.precision)
    }

    bundle.set_direct(k, fan.direct)
    bundle.waves.grow_to(fan.head_waves.size, WaveRows {})
    for at, wave in fan.head_waves {
      (deepest, per_km) = fans.halves[wave.source_half].as_line(fans.band)
      edit rows = bundle.waves[at]
      rows.slowness[k] = wave.slowness
      rows.delay[k] = deepest.delay + F64(wave.delay)
      rows.critical_distance[k] = F32(deepest.critical_distance) + wave.critical_distance
      (rows.delay_per_km[k], rows.critical_per_km[k]) =
        (per_km.delay, F32(per_km.critical_distance))
    }
  }

  bundle
}

fn LegRows.set(edit self, lane: Size, spread: F32, bend: F32, vertical_time: F32) {
  (@spread[lane], @bend[lane], @vertical_time[lane]) = (spread, bend, vertical_time)
}

fn Bundle.set_direct(edit self, lane: Size, ray: rays.DirectRay) {
  (@fast_slowness[lane], @spread[lane]) = (ray.fast_slowness, ray.spread)
  (@fast_thickness[lane], @slow_reach[lane]) = (ray.fast_thickness, ray.slow_reach)
  @legs.grow_to(ray.slow_legs.size + Int(ray.fast_thickness > 0.0), LegRows {})
  for at, leg in ray.slow_legs { @legs[at].set(lane, leg.spread, leg.bend, leg.vertical_time) }
  if ray.fast_thickness > 0.0 {
    @legs[ray.slow_legs.size].set(
      lane,
      ray.fast_thickness,
      0.0,
      ray.fast_thickness * ray.fast_slowness,
    )
  }

  last = ray.last_leg
  slowness = if last.is_slow { F32(1.0 / last.speed) } else { ray.fast_slowness }
  @last_leg.set(lane, F32(last.ratio), last.bend(), slowness)
  @last_start[lane] = F32(last.start)
}

// How far the stations are, and how that grows with a move east or north.
pub data Bearings { distance: Row = zeros, east: Row = zeros, north: Row = zeros }

// An epicentre as an offset from the centre of the search, and what a km east or north adds to it.
pub data Spot { offset: Vec3<F64>, east: Vec3<F64>, north: Vec3<F64> }

pub fn Spot.of(frame: globe.Frame, point: Point) -> Spot {
  (east, north, nudge) = (km(point.east), km(point.north), 1.0 / 1024.0)
  position = frame.position(east, north)
  Spot {
    offset: position - frame.origin,
    east: (frame.position(east + nudge, north) - position).scale(1024.0),
    north: (frame.position(east, north + nudge) - position).scale(1024.0),
  }
}

inline fn Bundle.bearings(self, spot: Spot) -> (Wide, Bearings) {
  var distance = [0.0; lanes], bearings = Bearings {}
  for k in 0..lanes {
    (x, y, z) = (
      spot.offset.x - F64(@site[0][k]),
      spot.offset.y - F64(@site[1][k]),
      spot.offset.z - F64(@site[2][k]),
    )
    square = x * x + y * y + z * z
    curve = square * (1.0 / (mean_radius_km * mean_radius_km))
    chord = square.sqrt()
    distance[k] = chord * (1.0 + curve * (1.0 / 24.0 + curve * (3.0 / 640.0)))
    per_chord = F32(1.0 + curve * (3.0 / 24.0 + curve * (15.0 / 640.0))) / (F32(chord) + 1e-20)
    bearings.distance[k] = F32(distance[k])
    bearings.east[k] = F32(x * spot.east.x + y * spot.east.y + z * spot.east.z) * per_chord
    bearings.north[k] = F32(x * spot.north.x + y * spot.north.y + z * spot.north.z) * per_chord
  }

  (distance, bearings)
}

// A direct ray at some slope, in the terms of rays.stet. The sums leave out its last leg.
data Shot { slope: Row, spread: Row, rate: Row }

// These rays land far closer than a score's do, since here their angles matter too.
inline fn Bundle.shoot(self, distance: Row, last: LegRows) -> Shot {
  var shot = Shot { slope: zeros, spread: zeros, rate: zeros }
  for k in 0..lanes {
    steep = distance[k] / (@spread[k] + last.spread[k])
    grazing = (distance[k] - @slow_reach[k]) / (@fast_thickness[k] + last.spread[k])
    shot.slope[k] = greater(grazing, steep)
  }

  for _ in 0..rays.max_shots {
    (shot.spread, shot.rate) = (zeros, zeros)
    for leg in @legs {
      for k in 0..lanes {
        inverse = inverse_sqrt(leg.bend[k].mul_add(shot.slope[k] * shot.slope[k], 1.0))
        shot.spread[k] += leg.spread[k] * inverse
        shot.rate[k] += leg.spread[k] * inverse * (inverse * inverse)
      }
    }

    var miss = copy zeros, corrected = copy zeros
    for k in 0..lanes {
      inverse = inverse_sqrt(last.bend[k].mul_add(shot.slope[k] * shot.slope[k], 1.0))
      miss[k] = distance[k] - shot.slope[k] * (shot.spread[k] + last.spread[k] * inverse)
      rate = shot.rate[k] + last.spread[k] * inverse * (inverse * inverse)
      corrected[k] = shot.slope[k] + miss[k] / rate
    }

    if masks.bitmask_x16(k => miss[k] > 2e-6 * distance[k]) == 0 { return shot }
    for k in 0..lanes {
      shot.slope[k] = if miss[k] > 2e-6 * distance[k] { corrected[k] } else { shot.slope[k] }
    }
  }

  panic("every ray lands")
}

inline fn Bundle.direct_time(self, distance: Wide, slope: Row, thickness: Wide) -> Wide {
  var time = [0.0; lanes], square = [0.0; lanes]
  for k in 0..lanes {
    square[k] = F64(slope[k]) * F64(slope[k])
    last = thickness[k] * F64(@last_leg.vertical_time[k])
      * F64(@last_leg.bend[k]).mul_add(square[k], 1.0).sqrt()
    time[k] = distance[k] * F64(slope[k]) * F64(@fast_slowness[k]) + last
  }

  for leg in @legs {
    for k in 0..lanes {
      time[k] += F64(leg.vertical_time[k]) * F64(leg.bend[k]).mul_add(square[k], 1.0).sqrt()
    }
  }

  for k in 0..lanes { time[k] /= (square[k] + 1.0).sqrt() }
  time
}

// How one path's time changes. A move out from the station adds `slowness` for each km, and one
// down adds `sinking`. A move that leaves the path `radial` km long or short, and `sideways` km off
// to one side, adds half of each curvature times its square.
data Slopes {
  slowness: F32,
  sinking: F32,
  tangent: F32,  // a km down takes the place of this many out
  radial: F32,
  sideways: F32,
}

inline fn Slopes.series(self, east: F32, north: F32) -> Series<F32> {
  (along, tilt) = (0.5 * (@radial - @sideways), -@radial * @tangent)
  [
    @slowness * east,
    @slowness * north,
    along * east * east + 0.5 * @sideways,
    2.0 * along * east * north,
    along * north * north + 0.5 * @sideways,
    @sinking,
    tilt * east,
    tilt * north,
    -0.5 * tilt * @tangent,
  ]
}

inline fn Slopes.greatest_curvature(self) -> F32 {
  greater(@radial * (1.0 + @tangent * @tangent), @sideways)
}

// After a move of `a` km across and `b` km down, a series is out by no more than the cube of
// (a * cbrt(across) + b * cbrt(down)). Such bounds add up part by part.
pub data Remainders { across: Row = zeros, down: Row = zeros }

inline fn cube(x: F32) -> F32 { x * x * x }

// A straight leg's time is out by under 0.3 of itself times the cube of how far one end moves from
// the other, as a share of its length. The rest is a margin for the legs' shares of a move
// changing.
const leg_remainder: F32 = 0.4

data Direct { slopes: [Row; 5] = [zeros; 5], remainders: Remainders = Remainders {} }

inline fn Direct.lane(self, k: Size) -> Slopes {
  Slopes {
    slowness: @slopes[0][k],
    sinking: @slopes[1][k],
    tangent: @slopes[2][k],
    radial: @slopes[3][k],
    sideways: @slopes[4][k],
  }
}

// The direct ray's slopes, and how far its series may be out. A move is shared among the legs, each
// of which takes it up in proportion to its part in the ray's rate, or sideways in its spread.
inline fn Bundle.direct(self, shot: Shot, last: LegRows, thickness: Row) -> Direct {
  var direct = Direct {}, cosine = copy zeros, per_rate = copy zeros, per_spread = copy zeros
  for k in 0..lanes {
    slope = shot.slope[k]
    cosine[k] = inverse_sqrt(slope.mul_add(slope, 1.0))
    square = last.bend[k].mul_add(slope * slope, 1.0)
    inverse = inverse_sqrt(square)
    (own_spread, own_rate) = (last.spread[k] * inverse, last.spread[k] * cube(inverse))
    (per_rate[k], per_spread[k]) =
      (1.0 / (shot.rate[k] + own_rate), 1.0 / (shot.spread[k] + own_spread))

    own_cosine = cosine[k] * square * inverse
    tangent = @last_leg.spread[k] * slope * inverse
    radial = @fast_slowness[k] * cube(cosine[k]) * per_rate[k]
    sideways = @fast_slowness[k] * cosine[k] * per_spread[k]
    direct.slopes[0][k] = @fast_slowness[k] * slope * cosine[k]
    direct.slopes[1][k] = @last_leg.vertical_time[k] * own_cosine
    (direct.slopes[2][k], direct.slopes[3][k], direct.slopes[4][k]) = (tangent, radial, sideways)

    // The source's own leg also takes all of a move down.
    per_thickness = 1.0 / thickness[k]
    per_length = own_cosine * per_thickness
    (radial_share, side_share) = (own_rate * per_rate[k], own_spread * per_spread[k])
    share = greater(radial_share, side_share)
    time = leg_remainder * last.vertical_time[k] * inverse / cosine[k]
    across = time * cube(share * per_length)

    // As that tilts it, the other legs slide its far end along, by more the more they can stretch.
    rest = shot.rate[k] * per_rate[k]
    stretch = (rest * tangent).mul_add(rest * tangent, 1.0)
    down = time * cube(per_length) * stretch * (stretch.sqrt() + 0.8 * rest.sqrt() * tangent)

    // That's far too much for a short leg, which only adds to the ray's curvature as it grows.
    lean = greater(tangent, 1.0)
    growth = 0.5 * greater(radial * radial_share, sideways * side_share) * per_thickness
      / cube(1.0 - share)
    short_down = time * cube(radial_share * tangent * per_length) + growth * lean * lean
    is_short = (share < 0.5) & (short_down + growth < down)
    direct.remainders.across[k] = if is_short { across + growth } else { across }
    direct.remainders.down[k] = if is_short { short_down } else { down }
  }

  for leg in @legs {
    for k in 0..lanes {
      inverse = inverse_sqrt(leg.bend[k].mul_add(shot.slope[k] * shot.slope[k], 1.0))
      radial = inverse * inverse * per_rate[k]
      time = leg_remainder * leg.vertical_time[k] * inverse * (1.0001 - leg.bend[k])
        * (cosine[k] * cosine[k])
      direct.remainders.across[k] += time * cube(greater(radial, per_spread[k]))
      direct.remainders.down[k] += time * cube(radial * direct.slopes[2][k])
    }
  }

  direct
}

// A head wave, measured from the earliest arrival before the move.
pub data HeadPath {
  lag: Row = zeros,
  slowness: Row = zeros,
  sinking: Row = zeros,
  margin: Row = zeros,  // how far it is past its critical distance
  critical_per_km: Row = zeros,
  reach: Row = zeros,  // it isn't the earliest after any shorter move
}

// The times of a row of picks. `earliest` is the series of the path that's first before the move.
// After a move of `reach` or more, that may be the direct ray or one of the head paths.
pub type Expansion {
  pub readonly origin: Wide = [0.0; lanes],  // the origin time that each pick implies
  pub readonly earliest: Series<Row> = [zeros; 9],
  pub readonly reach: Row = zeros,
  pub readonly bearings: Bearings = Bearings {},
  pub readonly direct_lag: Row = zeros,
  pub readonly direct: Series<Row> = [zeros; 9],
  pub readonly head_paths: List<HeadPath> = [],

  // How far a time may be out: by rounding in its score, by the square of the move, and by its
  // cube.
  pub readonly rounded: Row = zeros,  // the seconds that rounding is a share of
  pub readonly warp: Row = zeros,
  pub readonly remainders: Remainders = Remainders {},
}

pub fn Expansion.new() -> Expansion { Expansion {} }

// Moves the expansion to a source in the bundle's band.
pub simd fn Expansion.set(edit self, bundle: Bundle, band: Band, spot: Spot, depth: Int) {
  simd512.enable()
  (distance, bearings) = bundle.bearings(spot)
  @bearings = bearings
  (direct, direct_time) = bundle.direct_from(depth, distance, bearings.distance)
  below = km(depth - band.deepest)
  first = @choose_earliest(bundle, distance, below, direct_time)
  @build_series(direct, first)
  @bound_errors(bundle, direct, first, F32(spot.offset.length()))
  @find_reach(bundle, direct, first, distance, below)
}

// The direct ray from a depth, and its time. `rounded` is the distance again, in F32.
inline fn Bundle.direct_from(self, depth: Int, distance: Wide, rounded: Row) -> (Direct, Wide) {
  var thickness = [0.0; lanes], last = LegRows { bend: @last_leg.bend }, last_km = copy zeros
  for k in 0..lanes {
    thickness[k] = (F64(depth) - F64(@last_start[k])) * 0.001
    last_km[k] = F32(thickness[k])
    last.spread[k] = last_km[k] * @last_leg.spread[k]
    last.vertical_time[k] = last_km[k] * @last_leg.vertical_time[k]
  }

  shot = @shoot(rounded, last)
  (@direct(shot, last, last_km), @direct_time(distance, shot.slope, thickness))
}

// The path that's first before the move. It's a head wave in the lanes where `head_slowness` isn't
// zero. `per_km` is one over the distance, which has a millimetre added so that it's never zero.
data First {
  time: Wide,
  head_slowness: Row = zeros,
  head_sinking: Row = zeros,
  per_km: Row = zeros,
}

inline fn First.is_head(self, k: Size) -> Bool { @head_slowness[k] > 0.0 }

inline fn First.lane(self, k: Size, ray: Slopes) -> Slopes {
  is_head = @is_head(k)
  Slopes {
    slowness: if is_head { @head_slowness[k] } else { ray.slowness },
    sinking: if is_head { @head_sinking[k] } else { ray.sinking },
    tangent: ray.tangent,
    radial: if is_head { 0.0 } else { ray.radial },
    sideways: if is_head { @head_slowness[k] * @per_km[k] } else { ray.sideways },
  }
}

// Lists the head paths, and takes the earliest of the direct ray and those that are past their
// critical distances. `below` is the source's km below the band's deepest.
inline fn Expansion.choose_earliest(
  edit self,
  bundle: Bundle,
  distance: Wide,
  below: F64,
  direct_time: Wide,
) -> First {
  var first = First { time: direct_time }
  rounded = copy @bearings.distance
  @head_paths.clear()
  for wave in bundle.waves {
    var path = HeadPath { slowness: wave.slowness, critical_per_km: wave.critical_per_km }
    for k in 0..lanes {
      path.sinking[k] = F32(wave.delay_per_km[k])
      path.margin[k] =
        rounded[k] - (wave.critical_distance[k] + F32(below) * wave.critical_per_km[k])
      arrival = wave.time(k, distance[k], below)
      is_first = (path.margin[k] >= 0.0) & (arrival < first.time[k])
      first.time[k] = if is_first { arrival } else { first.time[k] }
      first.head_slowness[k] = if is_first { wave.slowness[k] } else { first.head_slowness[k] }
      first.head_sinking[k] = if is_first { path.sinking[k] } else { first.head_sinking[k] }
    }

    @head_paths.push(path)
  }

  for k in 0..lanes {
    first.per_km[k] = 1.0 / (rounded[k] + 1e-6)
    @origin[k] = bundle.seconds[k] - first.time[k]
    @direct_lag[k] = F32(direct_time[k] - first.time[k])
  }

  first
}

inline fn Expansion.build_series(edit self, direct: Direct, first: First) {
  for k in 0..lanes {
    (ray, east, north) = (direct.lane(k), @bearings.east[k], @bearings.north[k])
    (direct_series, first_series) =
      (ray.series(east, north), first.lane(k, ray).series(east, north))
    for term in 0..9 {
      (@direct[term][k], @earliest[term][k]) = (direct_series[term], first_series[term])
    }
  }
}

// The next three are allowances, and aren't proved. anchor.tests checks the bounds that they make.
//
// A score keeps its epicentre in F32, as an offset from the centre of the search. That's out by up
// to 6e-8 of itself, which is about this share of `rays.rounding`. So a time is rounded as if its
// ray had gone this share of the offset further.
const offset_share: F32 = 0.15

// In radians. The map is never taken to fit the globe better than this, even at its centre, where
// the vertical can be 0.0034 from the line to the middle of the Earth.
const least_tilt: F32 = 0.004

// A margin for the ray's angles and the series' factors, which aren't exact. For each square km of
// a move, it's this share of the time that a wave takes to go a km.
const least_warp: F32 = 3e-5

// `off_centre` is the source's km from the centre of the search.
inline fn Expansion.bound_errors(
  edit self,
  bundle: Bundle,
  direct: Direct,
  first: First,
  off_centre: F32,
) {
  for k in 0..lanes {
    (slowness, per_km) = (bundle.last_leg.vertical_time[k], first.per_km[k])
    @rounded[k] = F32(first.time[k]) + offset_share * off_centre * slowness

    // The series take the map to be flat, but the globe tilts away from it on the way to the
    // station. That puts out both the ray's curvature and the distance that a move adds.
    tilt = (off_centre + @bearings.distance[k]) * F32(1.0 / mean_radius_km) + least_tilt
    @warp[k] = 1.5 * tilt * tilt * direct.lane(k).greatest_curvature()
      + (3.0 * tilt * F32(1.0 / mean_radius_km) + least_warp) * slowness

    head_across = leg_remainder * first.head_slowness[k] * per_km * per_km
    @remainders.across[k] =
      greater(direct.remainders.across[k], if first.is_head(k) { head_across } else { 0.0 })
  }

  @remainders.down = direct.remainders.down
}

// A reach is cut short by a hundredth, so that rounding can't hide a change of path.
const reach_share: F32 = 0.99

// The shortest move that can close a gap in time, for two paths whose slopes differ by this much.
inline fn closing_move(gap: F32, slope: F32, curvature: F32) -> F32 {
  reach_share * gap / (slope + (0.5 * curvature * gap).sqrt() + 1e-20)
}

// Finds how long a move has to be before the direct ray, or each head path, could be the earliest
// in place of the first.
inline fn Expansion.find_reach(
  edit self,
  bundle: Bundle,
  direct: Direct,
  first: First,
  distance: Wide,
  below: F64,
) {
  var slowness = copy zeros, sinking = copy zeros, curvature = copy zeros
  for k in 0..lanes {
    ray = direct.lane(k)
    own = first.lane(k, ray)
    (slowness[k], sinking[k], curvature[k]) = (own.slowness, own.sinking, own.greatest_curvature())
    apart = (ray.slowness - own.slowness).abs() + (ray.sinking - own.sinking).abs()
    to_direct = closing_move(@direct_lag[k], apart, curvature[k])
    @reach[k] = if first.is_head(k) { to_direct } else { F32.infinity() }
  }

  for at, wave in bundle.waves {
    edit path = @head_paths[at]
    for k in 0..lanes {
      path.lag[k] = F32(wave.time(k, distance[k], below) - first.time[k])
      apart = (path.slowness[k] - slowness[k]).abs() + (path.sinking[k] - sinking[k]).abs()
      to_critical = reach_share * path.margin[k] / (1.0 + path.critical_per_km[k].abs())
      path.reach[k] =
        greater(closing_move(greater(path.lag[k], 0.0), apart, curvature[k]), -to_critical)

      // The earliest wave can't overtake itself, but it ends at its critical distance.
      is_first = (path.lag[k] == 0.0) & (apart == 0.0) & (path.margin[k] >= 0.0)
      @reach[k] = lesser(if is_first { to_critical } else { path.reach[k] }, @reach[k])
    }
  }
}

inline fn WaveRows.time(self, k: Size, distance: F64, below: F64) -> F64 {
  distance * F64(@slowness[k]) + (@delay[k] + below * @delay_per_km[k])
}

pub inline fn lane_of(series: Series<Row>, pick: masks.Lane16) -> Series<F32> {
  var factors = [F32(0); 9]
  for term in 0..9 { factors[term] = series[term][pick] }
  factors
}

// How much sooner one pick arrives at each depth than it would if it kept to its path. `longest` is
// the length of the longest move, or more.
pub inline fn Expansion.savings(
  self,
  pick: masks.Lane16,
  east: Row,
  north: Row,
  downs: Downs,
  longest: F32,
) -> [Row; depth_count] {
  var earliest = [zeros; depth_count], farther = copy zeros
  (distance, direct) = (@bearings.distance[pick], lane_of(@direct, pick))
  for k in 0..lanes {
    terms = terms_of(east[k], north[k])
    outward = @bearings.east[pick].mul_add(east[k], @bearings.north[pick] * north[k])
    rise = (2.0 * distance).mul_add(outward, terms[2] + terms[4])
    farther[k] = rise / (distance.mul_add(distance, rise).abs().sqrt() + (distance + 1e-20))

    [level_time, slope, curve] = by_depth(direct, terms)
    for level in 0..depth_count {
      earliest[level][k] = at_depth([level_time + @direct_lag[pick], slope, curve], downs[level])
    }
  }

  for path in @head_paths {
    if path.reach[pick] > longest { continue }
    for k in 0..lanes {
      lag = path.slowness[pick].mul_add(farther[k], path.lag[pick])
      margin = path.margin[pick] + farther[k]
      for level in 0..depth_count {
        time = lesser(path.sinking[pick].mul_add(downs[level], lag), earliest[level][k])
        has_begun = margin >= path.critical_per_km[pick] * downs[level]
        earliest[level][k] = if has_begun { time } else { earliest[level][k] }
      }
    }
  }

  var savings = [zeros; depth_count]
  kept = lane_of(@earliest, pick)
  for k in 0..lanes {
    assumed = by_depth(kept, terms_of(east[k], north[k]))
    for level in 0..depth_count {
      savings[level][k] = at_depth(assumed, downs[level]) - earliest[level][k]
    }
  }

  savings
}
