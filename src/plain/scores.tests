// The misfit as it was before tuning.
import vectors { Vec3 }
import ../globe { Frame, Place, Position }
import ../layers { Depth, Model, Phase, km }
import ../misfit { Norm, Point, Prediction, Source, Trial }
import ./fans { Endpoint, Fan, Row, lanes }
import ../readings { Pick }

pub fn predict(source: Source, model: Model, pick: Pick) -> Prediction {
  distance = globe.distance_km(source.epicentre, pick.station.place.position())
  arrival = Fan(model, pick.phase, source.depth, pick.station.depth).arrival(distance)
  Prediction {
    distance_km: F64(distance),
    route: arrival.route,
    travel_time: arrival.seconds,
    residual: (pick.time - source.time).float_seconds() - arrival.seconds,
  }
}

// A pick, measured from the centre of the search so that F32 keeps its precision.
data Target { offset: Vec3<F32>, phase: Phase, station: Endpoint, seconds: F64, weight: F64 }

// Times of day need F64, since a mistyped pick may be years from the rest.
type Seconds = [F64; lanes]

pub type Scorer {
  norm: Norm,
  model: read Model,
  frame: Frame,
  epoch: Moment,
  targets: List<Target>,
  pub readonly total_weight: F64,
}

pub fn Scorer.new(model: Model, picks: [Pick], centre: Place, norm: Norm = :squares) -> Scorer {
  require picks.size > 0

  frame = Frame.around(centre)
  epoch = picks[0].time
  targets = picks.map(pick => Target {
    offset: (pick.station.place.position() - frame.origin).to_f32(),
    phase: pick.phase,
    station: Endpoint(model, pick.phase, pick.station.depth),
    seconds: (pick.time - epoch).float_seconds(),
    weight: 1.0 / (pick.error * pick.error),
  })

  Scorer { norm, model, frame, epoch, total_weight: targets.sum(target => target.weight), targets }
}

pub fn Scorer.pick_count(self) -> Size { @targets.size }

pub fn Scorer.source(self, trial: Trial) -> Source {
  offset = Duration.from_float_seconds(trial.origin) else panic("an origin time is near its picks")
  Source {
    epicentre: @frame.position(km(trial.point.east), km(trial.point.north)),
    depth: trial.point.depth,
    time: @epoch + offset,
  }
}

// The largest misfit that a source can have, if it's this close to one with the given misfit. A
// travel time can't change by more than the slowest rock takes to carry a wave between them.
pub fn Scorer.worst_within(self, distance_km: F64, misfit: F64) -> F64 {
  match @norm {
    :squares => {
      shift =
        @targets.sum(target => target.weight * (distance_km / @model.slowest(target.phase)).powi(2))
      (misfit.sqrt() + shift.sqrt()).powi(2)
    }
    :absolute => misfit + @targets.sum(target => distance_km / @model.slowest(target.phase))
  }
}

// Returns a trial for each point, in order. Keep points of one depth together, to fill the lanes.
pub fn Scorer.score(self, points: [Point]) -> List<Trial> {
  var trials = List<Trial>()
  trials.reserve(points.size)
  for level in points.chunks_by(point => point.depth) {
    sources = Phase.all.map(phase => Endpoint(@model, phase, level[0].depth))
    fans = @targets.map(target => Fan.between(@model, sources[Int(target.phase)], target.station))
    @score_level(level, fans, edit trials)
  }

  trials
}

simd fn Scorer.score_level(self, level: [Point], fans: [Fan], edit trials: List<Trial>) {
  // The origin time that each pick implies, for each lane's source.
  var origins = List.filled(@targets.size, [0.0; lanes])
  for block in level.chunks(lanes) {
    (x, y, z) = @offsets(block)
    for index, target in @targets {
      var distance = [F32(0); lanes]
      for k in 0..lanes {
        (dx, dy, dz) = (x[k] - target.offset.x, y[k] - target.offset.y, z[k] - target.offset.z)
        distance[k] = globe.arc_km(dx * dx + dy * dy + dz * dz)
      }

      travel_time = fans[index].earliest_times(distance)
      edit implied = origins[index]
      for k in 0..lanes { implied[k] = target.seconds - F64(travel_time[k]) }
    }

    (origin, misfit) = match @norm {
      :squares => @least_squares(origins)
      :absolute => least_absolute(edit origins)
    }

    for k, point in block {
      trials.push(Trial { point, origin: origin[k], misfit: misfit[k] })
    }
  }
}

// Each lane's offset from the centre. Spare lanes repeat the last point.
inline fn Scorer.offsets(self, block: [Point]) -> (Row, Row, Row) {
  var east = [0.0; lanes], north = [0.0; lanes]
  for k in 0..lanes {
    point = block[min(k, block.size - 1)]
    (east[k], north[k]) = (km(point.east), km(point.north))
  }

  var x = [F32(0); lanes], y = [F32(0); lanes], z = [F32(0); lanes]
  for k in 0..lanes {
    offset = @frame.position(east[k], north[k]) - @frame.origin
    (x[k], y[k], z[k]) = (F32(offset.x), F32(offset.y), F32(offset.z))
  }

  (x, y, z)
}

// Each lane's weighted mean, and the chi-square around it.
inline fn Scorer.least_squares(self, origins: [Seconds]) -> (Seconds, Seconds) {
  var mean = [0.0; lanes], misfit = [0.0; lanes]
  for index, target in @targets {
    for k in 0..lanes { mean[k] += origins[index][k] * target.weight }
  }

  for k in 0..lanes { mean[k] /= @total_weight }
  for index, target in @targets {
    for k in 0..lanes {
      residual = origins[index][k] - mean[k]
      misfit[k] += residual * residual * target.weight
    }
  }

  (mean, misfit)
}

// Each lane's median, and the sum of the distances from it.
inline fn least_absolute(edit origins: [Seconds]) -> (Seconds, Seconds) {
  sort_each_lane(edit origins)
  median = origins[origins.size / 2]
  var misfit = [0.0; lanes]
  for origin in origins {
    for k in 0..lanes { misfit[k] += (origin[k] - median[k]).abs() }
  }

  (median, misfit)
}

// Batcher's merge exchange (Knuth's algorithm 5.2.2 M). Which rows it compares doesn't depend on
// their values, so it sorts all the lanes at once.
inline fn sort_each_lane(edit rows: [Seconds]) {
  var top_bit = 1
  while 2 * top_bit < rows.size { top_bit *= 2 }

  var bit = top_bit
  while bit > 0 {
    exchange_pass(edit rows, bit, bit, 0)
    var span = top_bit
    while span > bit {
      exchange_pass(edit rows, span - bit, bit, bit)
      span /= 2
    }

    bit /= 2
  }
}

// Puts in order each pair of rows that are `gap` apart, if the first one's `bit` is as wanted.
inline fn exchange_pass(edit rows: [Seconds], gap: Int, bit: Int, wanted: Int) {
  for index in 0..rows.size - gap {
    if (index & bit) != wanted { continue }
    var low = rows[index], high = rows[index + gap]
    for k in 0..lanes {
      (a, b) = (low[k], high[k])
      low[k] = if b < a { b } else { a }
      high[k] = if b < a { a } else { b }
    }

    (rows[index], rows[index + gap]) = (low, high)
  }
}
