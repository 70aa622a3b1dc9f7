// The rays as they were before tuning, for one depth at a time. The tuned ones must match them to
// the last bit.
import ../layers { Depth, Model, Phase, km }
import ../rays { Route }

// A row is several vectors wide, to hide their latency. Rows of 16 and of 64 were slower.
pub const lanes = 32

pub type Row = [F32; lanes]

pub data Arrival { seconds: F64, route: Route }

// A ray has landed once it's short by less than this share of its distance. The error that this
// leaves in its time is the square of that share.
const landing_slack: F32 = 0.0005

// Rays land within about ten shots, so only a bug can use these up.
const max_shots = 100

// The direct ray's way through one layer. By Snell's law, the sine of its angle here is `ratio`
// times the sine in the fastest layer, where `ratio` is that of their speeds.
data Leg {
  spread: F32,  // thickness * ratio
  bend: F32,    // 1 - ratio^2
  vertical_time: F32,
}

// The ray that goes from one depth to the other without turning back. The fastest layers that it
// crosses are kept apart from the slow ones, since they need no square root.
data DirectRay {
  fast_slowness: F32,
  fast_thickness: F32 = 0.0,
  slow_legs: List<Leg> = [],
  spread: F32 = 0.0,      // how far a steep ray goes, for each unit of its slope
  slow_reach: F32 = 0.0,  // the farthest that the slow legs can carry any ray
}

data HeadWave { boundary: Depth, slowness: F32, delay: F32, critical_distance: F32 }

// A source or a station, with its half of the head wave in each layer. These take the longest to
// work out, and don't depend on the other end.
pub type Endpoint { phase: Phase, depth: Depth, halves: List<HeadWave?> }

pub fn Endpoint.new(model: Model, phase: Phase, depth: Depth) -> Endpoint {
  halves = List.filled_by(model.layers.size, index => half_head_wave(model, phase, depth, index))
  Endpoint { phase, depth, halves }
}

// Every path that's considered between two depths.
pub type Fan { direct: DirectRay, head_waves: List<HeadWave> }

pub fn Fan.new(model: Model, phase: Phase, source: Depth, station: Depth) -> Fan {
  Fan.between(model, Endpoint(model, phase, source), Endpoint(model, phase, station))
}

pub fn Fan.between(model: Model, source: Endpoint, station: Endpoint) -> Fan {
  require source.phase == station.phase

  var head_waves = List<HeadWave>()
  for index, half in source.halves {
    if half is some(going)
        and station.halves[index] is some(coming)
        and going.boundary == coming.boundary {
      head_waves.push(HeadWave {
        ..going,
        delay: going.delay + coming.delay,
        critical_distance: going.critical_distance + coming.critical_distance,
      })
    }
  }

  Fan { direct: direct_ray(model, source.phase, source.depth, station.depth), head_waves }
}

fn direct_ray(model: Model, phase: Phase, source: Depth, station: Depth) -> DirectRay {
  first = model.layers.find_last_where(layer => layer.top <= min(source, station)) else 0
  var fastest = model.layers[first].speed(phase)
  for index, layer in model.layers {
    if model.metres_between(index, source, station) > 0 {
      fastest = max(fastest, layer.speed(phase))
    }
  }

  var ray = DirectRay { fast_slowness: F32(1.0 / fastest) }
  for index, layer in model.layers {
    thickness = km(model.metres_between(index, source, station))
    if thickness == 0.0 { continue }
    speed = layer.speed(phase)
    ratio = speed / fastest
    spread = F32(thickness * ratio)
    ray.spread += spread
    if speed == fastest {
      ray.fast_thickness += spread
    } else {
      bend = F32(1.0 - ratio * ratio)
      ray.slow_legs.push(Leg { spread, bend, vertical_time: F32(thickness / speed) })
      ray.slow_reach += spread / bend.sqrt()
    }
  }

  ray
}

// The edge of a layer that faces a depth, or none if the depth is inside the layer.
fn facing_boundary(model: Model, index: Size, depth: Depth) -> Depth? {
  top = model.layers[index].top
  if index > 0 and top >= depth { return top }
  below = try model.layers.get(index + 1)
  if below.top <= depth { below.top } else { none }
}

fn half_head_wave(model: Model, phase: Phase, depth: Depth, refractor: Size) -> HeadWave? {
  boundary = try facing_boundary(model, refractor, depth)
  refractor_speed = model.layers[refractor].speed(phase)
  var delay = 0.0, critical_distance = 0.0
  for index, layer in model.layers {
    metres = model.metres_between(index, depth, boundary)
    if metres == 0 { continue }
    sine = layer.speed(phase) / refractor_speed
    if sine >= 1.0 { return none }
    cosine = (1.0 - sine * sine).sqrt()
    delay += km(metres) * cosine / layer.speed(phase)
    critical_distance += km(metres) * sine / cosine
  }

  HeadWave {
    boundary,
    slowness: F32(1.0 / refractor_speed),
    delay: F32(delay),
    critical_distance: F32(critical_distance),
  }
}

// A head wave never arrives closer than its critical distance.
inline fn HeadWave.time(self, distance: F32) -> F32 {
  time = distance * @slowness + @delay
  if distance >= @critical_distance { time } else { F32.infinity() }
}

// 1 / sqrt(x), without the processor's slow divider. It halves the exponent for a guess that's
// within 4%, and corrects that twice by a series.
inline fn inverse_sqrt(x: F32) -> F32 {
  guess = F32.from_bits(0x5f37_5a86 -% (x.bits() >> 1))
  error = (-x * guess).mul_add(guess, 1.0)
  better = (guess * error).mul_add(error.mul_add(0.375, 0.5), guess)
  (0.5 * better).mul_add((-x * better).mul_add(better, 1.0), better)
}

// Adjusts each lane's takeoff angle until its ray lands at that lane's distance, and returns the
// travel times.
//
// The angle is held as a slope: its tangent, from the vertical, in the fastest layer. The distance
// that a ray covers is a rising, concave function of that. So Newton's method, begun with a shot
// that can't be long, closes in from one side and needs no bracket, even for a grazing ray.
inline fn DirectRay.shoot(self, distance: Row) -> Row {
  var time = [F32(0); lanes]
  if @fast_thickness == 0.0 {
    // Both ends are at one depth, so the ray is level.
    for k in 0..lanes { time[k] = distance[k] * @fast_slowness }
    return time
  }

  var slope = @first_slopes(distance)
  for _ in 0..max_shots {
    // A ray lands at slope * spread, and `rate` is the derivative of that by its slope.
    var spread = [@fast_thickness; lanes], rate = [@fast_thickness; lanes]
    var delay = [@fast_thickness * @fast_slowness; lanes]
    for leg in @slow_legs {
      for k in 0..lanes {
        // This is the square of the leg's cosine over that in the fastest layer.
        square = leg.bend.mul_add(slope[k] * slope[k], 1.0)
        inverse = inverse_sqrt(square)
        spread[k] = leg.spread.mul_add(inverse, spread[k])
        rate[k] = (leg.spread * inverse).mul_add(inverse * inverse, rate[k])
        delay[k] = (leg.vertical_time * square).mul_add(inverse, delay[k])
      }
    }

    // A ray that has landed keeps its angle, so its time doesn't depend on the other lanes.
    var any_short: u32 = 0
    for k in 0..lanes {
      miss = distance[k] - slope[k] * spread[k]
      is_short = miss > landing_slack * distance[k]
      corrected = slope[k] + miss / rate[k]
      slope[k] = if is_short { corrected } else { slope[k] }
      any_short |= if is_short { u32(1) } else { 0 }
    }

    if any_short == 0 {
      // This is p * distance + tau(p), which barely changes with a small error in the angle.
      for k in 0..lanes {
        cosine = inverse_sqrt(slope[k].mul_add(slope[k], 1.0))
        time[k] = (distance[k] * slope[k] * @fast_slowness + delay[k]) * cosine
      }

      return time
    }
  }

  panic("every ray lands")
}

// The better of two shots that can't be long. One suits a steep ray, and the other a grazing one.
inline fn DirectRay.first_slopes(self, distance: Row) -> Row {
  (per_spread, per_thickness) = (1.0 / @spread, 1.0 / @fast_thickness)
  var slope = [F32(0); lanes]
  for k in 0..lanes {
    steep = distance[k] * per_spread
    grazing = (distance[k] - @slow_reach) * per_thickness
    slope[k] = if grazing > steep { grazing } else { steep }
  }

  slope
}

// The time of the earliest arrival at each lane's distance. Call it from a `simd fn`.
pub inline fn Fan.earliest_times(self, distance: Row) -> Row {
  var earliest = @direct.shoot(distance)
  for wave in @head_waves {
    for k in 0..lanes {
      time = wave.time(distance[k])
      earliest[k] = if time < earliest[k] { time } else { earliest[k] }
    }
  }

  earliest
}

// The earliest arrival at one distance, and which way it came.
pub simd fn Fan.arrival(self, distance: F32) -> Arrival {
  time = @earliest_times([distance; lanes])[0]
  route: Route = match @head_waves.first_where(wave => wave.time(distance) == time) {
    some(wave) => :head_wave(wave.boundary)
    none => :direct
  }

  Arrival { seconds: F64(time), route }
}
