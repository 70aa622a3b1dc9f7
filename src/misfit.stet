// How well trial sources explain an event's picks. This is the hot loop: it takes a trial source
// in each lane, and shoots their rays to one station after another.
import vectors { Vec3 }
import cpu/simd512
import ./globe { Frame, Place, Position }
import ./layers { Depth, Model, Phase, km }
import ./rays { Band, Fans, Receiver, Route, Volley }
import ./readings { Pick }
import ./rows { Metres, Row, Sorter, Wide, lanes }

// A trial source, in metres from the centre of the search.
pub data Point { east: Int, north: Int, depth: Int }

// A trial source with the origin time that suits it best, in seconds after the scorer's epoch.
pub data Trial { point: Point, origin: F64, misfit: F64 }

// What a source predicts for a pick. The residual is how many seconds later the pick was.
pub data Prediction { distance_km: F64, route: Route, travel_time: F64, residual: F64 }

// A source on the globe and the clock, which means the same outside the search that found it.
pub data Source { epicentre: Position, depth: Depth, time: Moment }

pub fn Source.predict(self, model: Model, pick: Pick) -> Prediction {
  distance = globe.distance_km(@epicentre, pick.station.place.position())
  arrival = rays.arrival(model, pick.phase, @depth, pick.station.depth, distance)
  Prediction {
    distance_km: F64(distance),
    route: arrival.route,
    travel_time: F64(arrival.seconds),
    residual: (pick.time - @time).float_seconds() - F64(arrival.seconds),
  }
}

// A pick, at one of a scorer's sites. Its precision is one over its error.
pub data Target { site: Size, seconds: F64, weight: F64, precision: F32 }

// Times of day need F64, since a mistyped pick may be years from the rest.
type Seconds = [F64; lanes]

// How residuals add up to a misfit. Weighted squares give the best estimate from sound picks, while
// a sum of absolute seconds is hardly swayed by a wild one.
pub type Norm = squares | absolute

// How many bands' paths a scorer remembers. A table of many layers would fill memory with them all.
const bands_kept = 12

pub type Scorer {
  pub readonly norm: Norm,
  pub readonly model: read Model,
  pub readonly frame: Frame,
  epoch: Moment,

  // Where the stations are, measured from the centre of the search so that F32 keeps its precision.
  pub readonly sites: List<Vec3<F32>>,
  pub readonly sites_on_map: List<(F64, F64)>,  // in km east and north
  positions: List<Position>,
  pub readonly targets: List<Target>,
  pub readonly total_weight: F64,
  phase_weights: [F64; 2],  // how much the picks of each phase count for in the norm
  sorter: Sorter,
  pub readonly half_sorter: Sorter,
  pub readonly receivers: List<Receiver>,
  lowest_station: Depth,
  pub readonly bands: List<Fans> = [],
  bands_made: Size = 0,
  pub volley: Volley,
  distances: List<Row>,    // from each lane's source to each site
  origins: List<Seconds>,  // the origin time that each pick implies, for each lane's source
}

pub fn Scorer.new(model: Model, picks: [Pick], centre: Place, norm: Norm = :squares) -> Scorer {
  require picks.size > 0

  frame = Frame.around(centre)
  epoch = picks[0].time
  var places = List<Place>(), targets = List<Target>(), phase_weights = [0.0; 2]
  for pick in picks {
    site = places.find(pick.station.place) else places.size
    if site == places.size { places.push(pick.station.place) }
    weight = 1.0 / (pick.error * pick.error)
    phase_weights[Int(pick.phase)] += if norm is :squares { weight } else { 1.0 }
    targets.push(Target {
      site,
      seconds: (pick.time - epoch).float_seconds(),
      weight,
      precision: F32(1.0 / pick.error),
    })
  }

  positions = places.map(place => place.position())
  sites = positions.map(position => (position - frame.origin).to_f32())
  Scorer {
    norm,
    model,
    frame,
    epoch,
    sites_on_map: sites.map(site => frame.on_map(site.to_f64())),
    sites,
    positions,
    total_weight: targets.sum(target => target.weight),
    targets,
    phase_weights,
    sorter: Sorter(if norm is :absolute { picks.size } else { 0 }),
    half_sorter: Sorter(if norm is :absolute { picks.size / 2 } else { 0 }),
    receivers: picks.map(pick => Receiver(model, pick.phase, pick.station.depth)),
    lowest_station: picks.map(pick => pick.station.depth).max() else panic("there are picks"),
    volley: Volley(picks.size),
    distances: List.filled(places.size, [0.0; lanes]),
    origins: List.filled(picks.size, [0.0; lanes]),
  }
}

pub fn Scorer.pick_count(self) -> Size { @targets.size }

pub fn Scorer.source(self, trial: Trial) -> Source {
  offset = Duration.from_float_seconds(trial.origin) else panic("an origin time is near its picks")
  Source {
    epicentre: @frame.position(km(trial.point.east), km(trial.point.north)),
    depth: trial.point.depth,
    time: @epoch + offset,
  }
}

// By how many seconds a source misses each of the picks that the scorer was made from.
pub fn Scorer.misses(edit self, source: Source, picks: [Pick]) -> List<F64> {
  require picks.size == @targets.size

  distances = @positions.map(position => globe.distance_km(source.epicentre, position))
  for index, target in @targets {
    @volley.rays[index].distance = [distances[target.site]; lanes]
  }

  @shoot([i32(source.depth); lanes])
  List.filled_by(picks.size, index => {
    ((picks[index].time - source.time).float_seconds() - F64(@volley.rays[index].time[0])).abs()
  })
}

// The largest misfit that a source can have, if it's this close to one with the given misfit, and
// both are between two depths. A travel time can't change by more than the slowest rock there takes
// to carry a wave between them.
pub fn Scorer.worst_within(
  self,
  distance_km: F64,
  misfit: F64,
  upper: Int = Int.min_value(),
  lower: Int = Int.max_value(),
) -> F64 {
  var shift = 0.0
  for phase in Phase.all {
    seconds = distance_km / @model.slowest(phase, upper, lower)
    shift += @phase_weights[Int(phase)]
      * if @norm is :squares { seconds * seconds } else { seconds }
  }

  match @norm {
    :squares => (misfit.sqrt() + shift.sqrt()).powi(2)
    :absolute => misfit + shift
  }
}

pub fn Scorer.band(self, depth: Depth) -> Band { Band.around(@model, depth, @lowest_station) }

// Shoots the volley's rays from depths that are all in one band.
pub fn Scorer.shoot(edit self, depths: Metres) {
  index = @band_index(depths[0])
  @bands[index].shoot(depths, edit @volley)
}

// Where the paths from a depth's band are kept.
pub fn Scorer.band_index(edit self, depth: Depth) -> Size {
  if @bands.find_where(fans => fans.band.has(depth)) is some(index) { return index }
  fans = Fans(@model, @band(depth), @receivers)
  index = @bands_made % bands_kept
  if index == @bands.size { @bands.push(fans) } else { @bands[index] = fans }
  @bands_made += 1
  index
}

// Trial sources in one band, with each one's place in the caller's list.
data Batch {
  east: Metres = [0; lanes],
  north: Metres = [0; lanes],
  depth: Metres,
  places: [Int; lanes] = [0; lanes],
  size: Size = 0,
}

// Points are sorted into bands by going over those that are left, so only this many wait at once.
const most_waiting = 256

// Returns a trial for each point, in order.
pub fn Scorer.score(edit self, points: [Point]) -> List<Trial> {
  var trials = points.map(point => Trial { point, origin: 0.0, misfit: 0.0 })
  for first in 0..trials.size by most_waiting {
    @fill_in(edit trials[first..min(first + most_waiting, trials.size)])
  }

  trials
}

fn Scorer.fill_in(edit self, edit trials: [Trial]) {
  var waiting = List.filled_by(trials.size, place => place)
  while waiting.first() is some(first) {
    band = @band(trials[first].point.depth)
    var batch = Batch { depth: [i32(band.deepest); lanes] }, left = 0
    for turn in 0..waiting.size {
      place = waiting[turn]
      point = trials[place].point
      if not band.has(point.depth) {
        waiting[left] = place
        left += 1
        continue
      }

      lane = batch.size
      (batch.east[lane], batch.north[lane]) = (i32(point.east), i32(point.north))
      (batch.depth[lane], batch.places[lane]) = (i32(point.depth), place)
      batch.size += 1
      if batch.size == lanes { @score_batch(edit batch, edit trials) }
    }

    if batch.size > 0 { @score_batch(edit batch, edit trials) }
    waiting.truncate(left)
  }
}

// Fills in the trials of a batch, and empties it.
fn Scorer.score_batch(edit self, edit batch: Batch, edit trials: [Trial]) {
  // Spare lanes repeat the first point, so that they take no extra shots.
  for k in batch.size..lanes {
    (batch.east[k], batch.north[k], batch.depth[k]) =
      (batch.east[0], batch.north[0], batch.depth[0])
  }

  (origin, misfit) = @score_row(batch.east, batch.north, batch.depth)
  for k in 0..batch.size {
    edit trial = trials[batch.places[k]]
    (trial.origin, trial.misfit) = (origin[k], misfit[k])
  }

  batch.size = 0
}

// Each lane's origin time and misfit, for sources in one band. Their rays are left in the volley.
pub fn Scorer.score_row(edit self, east: Metres, north: Metres, depth: Metres) -> (Wide, Wide) {
  @measure(east, north)
  @shoot(depth)
  if @norm is :squares { @least_squares() } else { @least_absolute() }
}

// Gives the volley the distances from a row of epicentres.
simd fn Scorer.measure(edit self, east: Metres, north: Metres) {
  simd512.enable()
  epicentres = @offsets(east, north)
  for site, offset in @sites { @distances[site] = epicentres.distances(offset) }
  for index, target in @targets { @volley.rays[index].distance = @distances[target.site] }
}

// Each lane's epicentre, as an offset from the centre.
pub type Offsets { x: Row, y: Row, z: Row }

pub inline fn Scorer.offsets(self, east: Metres, north: Metres) -> Offsets {
  var x = [F32(0); lanes], y = [F32(0); lanes], z = [F32(0); lanes]
  for k in 0..lanes {
    offset = @frame.position(F64(east[k]) * 0.001, F64(north[k]) * 0.001) - @frame.origin
    (x[k], y[k], z[k]) = (F32(offset.x), F32(offset.y), F32(offset.z))
  }

  Offsets { x, y, z }
}

pub inline fn Offsets.distances(self, station: Vec3<F32>) -> Row {
  var distance = [F32(0); lanes]
  for k in 0..lanes {
    (dx, dy, dz) = (@x[k] - station.x, @y[k] - station.y, @z[k] - station.z)
    distance[k] = globe.arc_km(dx * dx + dy * dy + dz * dz)
  }

  distance
}

// The origin time that a pick implies, for each lane's source.
inline fn implied_origin(target: Target, travel_time: Row) -> Seconds {
  var origin = [0.0; lanes]
  for k in 0..lanes { origin[k] = target.seconds - F64(travel_time[k]) }
  origin
}

// Each lane's weighted mean, and the chi-square around it.
simd fn Scorer.least_squares(edit self) -> (Seconds, Seconds) {
  simd512.enable()
  var mean = [0.0; lanes], misfit = [0.0; lanes]
  for index, target in @targets {
    origin = implied_origin(target, @volley.rays[index].time)
    for k in 0..lanes { mean[k] += origin[k] * target.weight }
    @origins[index] = origin
  }

  for k in 0..lanes { mean[k] /= @total_weight }
  for index, target in @targets {
    origin = @origins[index]
    for k in 0..lanes {
      residual = origin[k] - mean[k]
      misfit[k] += residual * residual * target.weight
    }
  }

  (mean, misfit)
}

// Each lane's median, and the sum of the distances from it.
simd fn Scorer.least_absolute(edit self) -> (Seconds, Seconds) {
  simd512.enable()
  for index, target in @targets {
    @origins[index] = implied_origin(target, @volley.rays[index].time)
  }

  median = @sorter.medians(edit @origins)
  var misfit = [0.0; lanes]
  for origin in @origins {
    for k in 0..lanes { misfit[k] += (origin[k] - median[k]).abs() }
  }

  (median, misfit)
}
