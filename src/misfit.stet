// How well trial sources explain an event's picks. This is the hot loop: it takes a trial source
// in each lane, and shoots their rays to one station after another.
import vectors { Vec3 }
import ./globe { Frame, Place, Position }
import ./layers { Depth, Model, Phase, km }
import ./rays { Band, Depths, Fans, Receiver, Route, Row, Volley, lanes }
import ./readings { Pick }

// A trial source, in metres from the centre of the search.
pub data Point { east: Int, north: Int, depth: Int }

// A trial source with the origin time that suits it best, in seconds after the scorer's epoch.
pub data Trial { point: Point, origin: F64, misfit: F64 }

// What a source predicts for a pick. The residual is how many seconds later the pick was.
pub data Prediction { distance_km: F64, route: Route, travel_time: F64, residual: F64 }

// A source on the globe and the clock, which means the same outside the search that found it.
pub data Source { epicentre: Position, depth: Depth, time: Moment }

pub fn Source.predict(self, model: Model, pick: Pick) -> Prediction {
  distance = globe.distance_km(@epicentre, pick.station.place.position())
  arrival = rays.arrival(model, pick.phase, @depth, pick.station.depth, distance)
  Prediction {
    distance_km: F64(distance),
    route: arrival.route,
    travel_time: arrival.seconds,
    residual: (pick.time - @time).float_seconds() - arrival.seconds,
  }
}

// A pick, measured from the centre of the search so that F32 keeps its precision.
data Target { offset: Vec3<F32>, phase: Phase, seconds: F64, weight: F64 }

// Times of day need F64, since a mistyped pick may be years from the rest.
type Seconds = [F64; lanes]

// How residuals add up to a misfit. Weighted squares give the best estimate from sound picks, while
// a sum of absolute seconds is hardly swayed by a wild one.
pub type Norm = squares | absolute

// How many bands' paths a scorer remembers. A table of many layers would fill memory with them all.
const bands_kept = 12

pub type Scorer {
  norm: Norm,
  model: read Model,
  frame: Frame,
  epoch: Moment,
  targets: List<Target>,
  pub readonly total_weight: F64,
  receivers: List<Receiver>,
  lowest_station: Depth,
  bands: List<Fans> = [],
  bands_made: Size = 0,
  volley: Volley,
  origins: List<Seconds>,  // the origin time that each pick implies, for each lane's source
}

pub fn Scorer.new(model: Model, picks: [Pick], centre: Place, norm: Norm = :squares) -> Scorer {
  require picks.size > 0

  frame = Frame.around(centre)
  epoch = picks[0].time
  targets = picks.map(pick => Target {
    offset: (pick.station.place.position() - frame.origin).to_f32(),
    phase: pick.phase,
    seconds: (pick.time - epoch).float_seconds(),
    weight: 1.0 / (pick.error * pick.error),
  })

  Scorer {
    norm,
    model,
    frame,
    epoch,
    total_weight: targets.sum(target => target.weight),
    targets,
    receivers: picks.map(pick => Receiver(model, pick.phase, pick.station.depth)),
    lowest_station: picks.map(pick => pick.station.depth).max() else panic("there are picks"),
    volley: Volley(picks.size),
    origins: List.filled(picks.size, [0.0; lanes]),
  }
}

pub fn Scorer.pick_count(self) -> Size { @targets.size }

pub fn Scorer.source(self, trial: Trial) -> Source {
  offset = Duration.from_float_seconds(trial.origin) else panic("an origin time is near its picks")
  Source {
    epicentre: @frame.position(km(trial.point.east), km(trial.point.north)),
    depth: trial.point.depth,
    time: @epoch + offset,
  }
}

// The largest misfit that a source can have, if it's this close to one with the given misfit. A
// travel time can't change by more than the slowest rock takes to carry a wave between them.
pub fn Scorer.worst_within(self, distance_km: F64, misfit: F64) -> F64 {
  match @norm {
    :squares => {
      shift =
        @targets.sum(target => target.weight * (distance_km / @model.slowest(target.phase)).powi(2))
      (misfit.sqrt() + shift.sqrt()).powi(2)
    }
    :absolute => misfit + @targets.sum(target => distance_km / @model.slowest(target.phase))
  }
}

// Where the paths from a depth's band are kept.
fn Scorer.band_index(edit self, depth: Depth) -> Size {
  if @bands.find_where(fans => fans.band.has(depth)) is some(index) { return index }
  fans = Fans(@model, Band.around(@model, depth, @lowest_station), @receivers)
  index = @bands_made % bands_kept
  if index == @bands.size { @bands.push(fans) } else { @bands[index] = fans }
  @bands_made += 1
  index
}

// Trial sources in one band, with each one's place in the caller's list.
data Batch {
  east: [i32; lanes] = [0; lanes],
  north: [i32; lanes] = [0; lanes],
  depth: Depths,
  places: [Int; lanes] = [0; lanes],
  size: Size = 0,
}

// Returns a trial for each point, in order.
pub fn Scorer.score(edit self, points: [Point]) -> List<Trial> {
  var trials = points.map(point => Trial { point, origin: 0.0, misfit: 0.0 })
  var waiting = List.filled_by(points.size, place => place)
  while waiting.first() is some(first) {
    band_index = @band_index(points[first].depth)
    band = @bands[band_index].band
    var batch = Batch { depth: [i32(band.deepest); lanes] }, left = 0
    for turn in 0..waiting.size {
      place = waiting[turn]
      point = points[place]
      if not band.has(point.depth) {
        waiting[left] = place
        left += 1
        continue
      }

      lane = batch.size
      (batch.east[lane], batch.north[lane]) = (i32(point.east), i32(point.north))
      (batch.depth[lane], batch.places[lane]) = (i32(point.depth), place)
      batch.size += 1
      if batch.size == lanes { @score_batch(band_index, edit batch, edit trials) }
    }

    if batch.size > 0 { @score_batch(band_index, edit batch, edit trials) }
    waiting.truncate(left)
  }

  trials
}

// Fills in the trials of a batch, and empties it.
simd fn Scorer.score_batch(edit self, band_index: Size, edit batch: Batch, edit trials: [Trial]) {
  // Spare lanes repeat the first point, so that they take no extra shots.
  for k in batch.size..lanes {
    (batch.east[k], batch.north[k], batch.depth[k]) =
      (batch.east[0], batch.north[0], batch.depth[0])
  }

  epicentres = @offsets(batch.east, batch.north)
  var distance = [F32(0); lanes]
  for index, target in @targets {
    if index == 0 or target.offset != @targets[index - 1].offset {
      distance = epicentres.distances(target.offset)
    }

    @volley.rays[index].distance = distance
  }

  @bands[band_index].shoot(batch.depth, edit @volley)
  for index, target in @targets {
    time = @volley.rays[index].time
    edit implied = @origins[index]
    for k in 0..lanes { implied[k] = target.seconds - F64(time[k]) }
  }

  (origin, misfit) = match @norm {
    :squares => @least_squares(@origins)
    :absolute => least_absolute(edit @origins)
  }

  for k in 0..batch.size {
    edit trial = trials[batch.places[k]]
    (trial.origin, trial.misfit) = (origin[k], misfit[k])
  }

  batch.size = 0
}

// Each lane's epicentre, as an offset from the centre.
data Offsets { x: Row, y: Row, z: Row }

inline fn Scorer.offsets(self, east: [i32; lanes], north: [i32; lanes]) -> Offsets {
  var x = [F32(0); lanes], y = [F32(0); lanes], z = [F32(0); lanes]
  for k in 0..lanes {
    offset = @frame.position(F64(east[k]) * 0.001, F64(north[k]) * 0.001) - @frame.origin
    (x[k], y[k], z[k]) = (F32(offset.x), F32(offset.y), F32(offset.z))
  }

  Offsets { x, y, z }
}

inline fn Offsets.distances(self, station: Vec3<F32>) -> Row {
  var distance = [F32(0); lanes]
  for k in 0..lanes {
    (dx, dy, dz) = (@x[k] - station.x, @y[k] - station.y, @z[k] - station.z)
    distance[k] = globe.arc_km(dx * dx + dy * dy + dz * dz)
  }

  distance
}

// Each lane's weighted mean, and the chi-square around it.
inline fn Scorer.least_squares(self, origins: [Seconds]) -> (Seconds, Seconds) {
  var mean = [0.0; lanes], misfit = [0.0; lanes]
  for index, target in @targets {
    for k in 0..lanes { mean[k] += origins[index][k] * target.weight }
  }

  for k in 0..lanes { mean[k] /= @total_weight }
  for index, target in @targets {
    for k in 0..lanes {
      residual = origins[index][k] - mean[k]
      misfit[k] += residual * residual * target.weight
    }
  }

  (mean, misfit)
}

// Each lane's median, and the sum of the distances from it.
inline fn least_absolute(edit origins: [Seconds]) -> (Seconds, Seconds) {
  sort_each_lane(edit origins)
  median = origins[origins.size / 2]
  var misfit = [0.0; lanes]
  for origin in origins {
    for k in 0..lanes { misfit[k] += (origin[k] - median[k]).abs() }
  }

  (median, misfit)
}

// Batcher's merge exchange (Knuth's algorithm 5.2.2 M). Which rows it compares doesn't depend on
// their values, so it sorts all the lanes at once.
inline fn sort_each_lane(edit rows: [Seconds]) {
  var top_bit = 1
  while 2 * top_bit < rows.size { top_bit *= 2 }

  var bit = top_bit
  while bit > 0 {
    exchange_pass(edit rows, bit, bit, 0)
    var span = top_bit
    while span > bit {
      exchange_pass(edit rows, span - bit, bit, bit)
      span /= 2
    }

    bit /= 2
  }
}

// Puts in order each pair of rows that are `gap` apart, if the first one's `bit` is as wanted.
inline fn exchange_pass(edit rows: [Seconds], gap: Int, bit: Int, wanted: Int) {
  for index in 0..rows.size - gap {
    if (index & bit) != wanted { continue }
    var low = rows[index], high = rows[index + gap]
    for k in 0..lanes {
      (a, b) = (low[k], high[k])
      low[k] = if b < a { b } else { a }
      high[k] = if b < a { a } else { b }
    }

    (rows[index], rows[index + gap]) = (low, high)
  }
}
