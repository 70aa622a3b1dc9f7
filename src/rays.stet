// Travel times through flat layers, with one ray in each SIMD lane.
//
// The lanes share a station and a phase, and their sources are in one band of depths. So they cross
// the same rock, and differ only in their last leg and in how far away they have to land. Distances
// are in km, and times in seconds.
//
// A search turns on the last bit of these times, so any change to the arithmetic changes reports.
import masks
import ./layers { Depth, Model, Phase, km }
import ./rows { Metres, Row, lanes }

// A head wave runs along the edge of a layer that's faster than all the rock on the way to it.
pub type Route = direct | head_wave(boundary: Depth)

pub data Arrival { seconds: F64, route: Route }

// A ray has landed once it's short by less than this share of its distance. The error that this
// leaves in its time is the square of that share.
pub const landing_slack: F32 = 0.0005

// The most that rounding can put a time out by, as a share of it. Each layer adds a term to a sum.
pub fn rounding(model: Model) -> F32 { F32(model.layers.size + 10) * 0.5 * F32.epsilon() }

// The most that it's been seen to, in a time and its distance together.
pub fn usual_rounding(model: Model) -> F32 { 3e-7 + 5e-8 * F32(model.layers.size).sqrt() }

// Rays land within about ten shots, so only a bug can use these up.
pub const max_shots = 100

// Source depths whose rays all cross the same layers. That's the part of a layer that's below every
// station, or else a single depth.
pub data Band { layer: Size, shallowest: Int, deepest: Int }

pub fn Band.around(model: Model, depth: Depth, lowest_station: Depth) -> Band {
  layer = model.layers.find_last_where(each => each.top < depth) else 0
  if depth <= lowest_station { return Band { layer, shallowest: depth, deepest: depth } }
  top = if layer == 0 { lowest_station } else { max(lowest_station, model.layers[layer].top) }
  Band { layer, shallowest: top + 1, deepest: model.bottom(layer) }
}

pub fn Band.has(self, depth: Int) -> Bool { (@shallowest <= depth) & (depth <= @deepest) }

pub fn Band.is_single_depth(self) -> Bool { @shallowest == @deepest }

// The direct ray's way through one layer. By Snell's law, the sine of its angle here is `ratio`
// times the sine in the fastest layer, where `ratio` is that of their speeds.
pub data Leg {
  spread: F32,  // thickness * ratio
  bend: F32,    // 1 - ratio^2
  vertical_time: F32,
}

// The leg from a depth that all the lanes pass, down to each one's own source.
pub data LastLeg { start: i32, is_slow: Bool = false, ratio: F64 = 1.0, speed: F64 = 1.0 }

pub fn LastLeg.bend(self) -> F32 { F32(1.0 - @ratio * @ratio) }

// The ray that goes from a station to a source without turning back. The fastest layers that it
// crosses are kept apart from the slow ones, since they need no square root. The sums leave out the
// last leg.
pub data DirectRay {
  fast_slowness: F32,
  last_leg: LastLeg,
  is_level: Bool,
  fast_thickness: F32 = 0.0,
  slow_legs: List<Leg> = [],
  spread: F32 = 0.0,         // how far a steep ray goes, for each unit of its slope
  slow_reach: F32 = 0.0,     // the farthest that the slow legs can carry any ray
  grazing_delay: F32 = 0.0,  // the least time that they add to a run along the fastest layer
}

fn DirectRay.new(model: Model, phase: Phase, band: Band, station: Depth) -> DirectRay {
  first = model.layers.find_last_where(layer => layer.top <= min(band.deepest, station)) else 0
  var fastest = model.layers[first].speed(phase)
  for index in first + 1..model.layers.size {
    if model.layers[index].top >= max(band.deepest, station) { break }
    fastest = max(fastest, model.layers[index].speed(phase))
  }

  var last_leg = LastLeg { start: i32(band.deepest) }
  if not band.is_single_depth() {
    layer = model.layers[band.layer]
    last_leg.start = i32(if first == band.layer { station } else { layer.top })
    if layer.speed(phase) < fastest {
      speed = layer.speed(phase)
      last_leg = LastLeg { ..last_leg, is_slow: true, ratio: speed / fastest, speed }
    }
  }

  var ray = DirectRay {
    fast_slowness: F32(1.0 / fastest),
    last_leg,
    is_level: band.deepest == station,
  }

  for index in first..model.layers.size {
    thickness = km(model.metres_between(index, last_leg.start, station))
    if thickness == 0.0 { break }
    speed = model.layers[index].speed(phase)
    ratio = speed / fastest
    spread = F32(thickness * ratio)
    ray.spread += spread
    if speed == fastest {
      ray.fast_thickness += spread
    } else {
      leg = Leg { spread, bend: F32(1.0 - ratio * ratio), vertical_time: F32(thickness / speed) }
      ray.slow_legs.push(leg)
      ray.slow_reach += spread / leg.bend.sqrt()
      ray.grazing_delay += leg.vertical_time * leg.bend.sqrt()
    }
  }

  ray
}

// What some rock adds to a head wave's time, and to the distance at which it first arrives.
pub data Toll { delay: F64 = 0.0, critical_distance: F64 = 0.0 }

fn Toll.plus(self, other: Toll) -> Toll {
  Toll {
    delay: @delay + other.delay,
    critical_distance: @critical_distance + other.critical_distance,
  }
}

// A head wave's angle in a layer on the way to its refractor.
data Slant { speed: F64 = 1.0, sine: F64 = 0.0, cosine: F64 = 1.0 }

fn Slant.toward(speed: F64, refractor_speed: F64) -> Slant? {
  sine = speed / refractor_speed
  if sine >= 1.0 { return none }
  Slant { speed, sine, cosine: (1.0 - sine * sine).sqrt() }
}

inline fn Slant.toll(self, thickness: F64) -> Toll {
  Toll { delay: thickness * @cosine / @speed, critical_distance: thickness * @sine / @cosine }
}

// The edge of a layer that faces a depth, or none if the depth is inside the layer.
fn facing_boundary(model: Model, index: Size, depth: Depth) -> Depth? {
  top = model.layers[index].top
  if index > 0 and top >= depth { return top }
  below = try model.layers.get(index + 1)
  if below.top <= depth { below.top } else { none }
}

// Passes on the toll of each layer between two depths, from the top down. Returns false if one of
// them is too fast for the head wave.
inline fn each_toll(
  model: Model,
  phase: Phase,
  refractor: Size,
  ends: (Depth, Depth),
  add: fn(Toll),
) -> Bool {
  refractor_speed = model.layers[refractor].speed(phase)
  for index, layer in model.layers {
    metres = model.metres_between(index, ends.0, ends.1)
    if metres == 0 { continue }
    slant = Slant.toward(layer.speed(phase), refractor_speed) else return false
    add(slant.toll(km(metres)))
  }

  true
}

// The part of a head wave that's between a station and the refractor.
pub data StationHalf { boundary: Depth, delay: F32, critical_distance: F32 }

fn StationHalf.of(model: Model, phase: Phase, depth: Depth, refractor: Size) -> StationHalf? {
  boundary = try facing_boundary(model, refractor, depth)
  var sum = Toll {}
  if not each_toll(model, phase, refractor, (depth, boundary), toll => { sum = sum.plus(toll) }) {
    return none
  }

  StationHalf { boundary, delay: F32(sum.delay), critical_distance: F32(sum.critical_distance) }
}

// A station that's listening for one phase, with its half of the head wave in each layer.
pub type Receiver {
  pub readonly phase: Phase,
  pub readonly depth: Depth,
  pub readonly halves: List<StationHalf?>,
}

pub fn Receiver.new(model: Model, phase: Phase, depth: Depth) -> Receiver {
  halves = List.filled_by(model.layers.size, index => StationHalf.of(model, phase, depth, index))
  Receiver { phase, depth, halves }
}

// The part of a head wave that's between a band's sources and the refractor. Tolls are added from
// the top down, so those above and below the source's own leg are kept apart.
pub data SourceHalf {
  refractor: Size,
  boundary: Depth,
  slowness: F32,
  edge: i32,  // where the source's own leg ends
  slant: Slant,
  above: Toll = Toll {},
  below: List<Toll> = [],
  least_critical_distance: F32 = 0.0,
}

fn SourceHalf.of(model: Model, phase: Phase, band: Band, refractor: Size) -> SourceHalf? {
  boundary = try facing_boundary(model, refractor, band.deepest)
  speed = model.layers[refractor].speed(phase)
  var edge = band.deepest, slant = Slant {}
  if not band.is_single_depth() {
    slant = try Slant.toward(model.layers[band.layer].speed(phase), speed)
    if boundary < band.deepest { edge = model.layers[band.layer].top }
  }

  var half = SourceHalf { refractor, boundary, slowness: F32(1.0 / speed), edge: i32(edge), slant }
  var sum = Toll {}
  is_open = each_toll(model, phase, refractor, (edge, boundary), toll => {
    sum = sum.plus(toll)
    if boundary < edge or band.is_single_depth() { half.above = sum } else { half.below.push(toll) }
  })

  half.least_critical_distance = F32(sum.critical_distance)
  if is_open { half } else { none }
}

// The toll from a band's deepest source, and what each km deeper adds to it.
pub fn SourceHalf.as_line(self, band: Band) -> (Toll, Toll) {
  var deepest = @above.plus(@slant.toll(km_apart(i32(band.deepest), @edge)))
  for toll in @below { deepest = deepest.plus(toll) }
  (deepest, @slant.toll(if @edge < band.deepest { 1.0 } else { -1.0 }))
}

// A SourceHalf for each lane's own depth.
data HalfRows { delay: Row, critical_distance: Row }

inline fn SourceHalf.rows(self, depths: Metres) -> HalfRows {
  var delay = [0.0; lanes], critical = [0.0; lanes]
  for k in 0..lanes {
    sum = @above.plus(@slant.toll(km_apart(depths[k], @edge)))
    (delay[k], critical[k]) = (sum.delay, sum.critical_distance)
  }

  for toll in @below {
    for k in 0..lanes {
      delay[k] += toll.delay
      critical[k] += toll.critical_distance
    }
  }

  var rows = HalfRows { delay: [0.0; lanes], critical_distance: [0.0; lanes] }
  for k in 0..lanes {
    (rows.delay[k], rows.critical_distance[k]) = (F32(delay[k]), F32(critical[k]))
  }

  rows
}

inline fn km_apart(a: i32, b: i32) -> F64 { (F64(a) - F64(b)).abs() * 0.001 }

// A station's half of a head wave, and which of the band's halves goes with it.
pub data HeadWave {
  source_half: Size,
  slowness: F32,
  delay: F32,
  critical_distance: F32,
  nearest: F32,  // no source in the band has a shorter critical distance
}

// A head wave never arrives closer than its critical distance.
inline fn HeadWave.time(self, distance: F32, source_delay: F32, source_critical: F32) -> F32 {
  time = distance * @slowness + (source_delay + @delay)
  if distance >= source_critical + @critical_distance { time } else { F32.infinity() }
}

// Every path that's considered between a band and a receiver.
pub data Fan { direct: DirectRay, head_waves: List<HeadWave> }

// The paths from a band to each of some receivers.
pub type Fans {
  pub readonly band: Band,
  pub readonly halves: List<SourceHalf>,
  pub readonly fans: List<Fan>,
}

pub fn Fans.new(model: Model, band: Band, receivers: [Receiver]) -> Fans {
  var halves = List<SourceHalf>(), starts = [0; 3]
  for phase in Phase.all {
    if receivers.any(receiver => receiver.phase == phase) {
      for refractor in 0..model.layers.size {
        if SourceHalf.of(model, phase, band, refractor) is some(half) { halves.push(half) }
      }
    }

    starts[Int(phase) + 1] = halves.size
  }

  fans = receivers.map(receiver => {
    var head_waves = List<HeadWave>()
    for index in starts[Int(receiver.phase)]..starts[Int(receiver.phase) + 1] {
      going = halves[index]
      if receiver.halves[going.refractor] is some(coming) and going.boundary == coming.boundary {
        head_waves.push(HeadWave {
          source_half: index,
          slowness: going.slowness,
          delay: coming.delay,
          critical_distance: coming.critical_distance,
          nearest: going.least_critical_distance + coming.critical_distance,
        })
      }
    }

    Fan { direct: DirectRay(model, receiver.phase, band, receiver.depth), head_waves }
  })

  Fans { band, halves, fans }
}

// 1 / sqrt(x), without the processor's slow divider. It halves the exponent for a guess that's
// within 4%, and corrects that twice by a series.
pub inline fn inverse_sqrt(x: F32) -> F32 {
  guess = F32.from_bits(0x5f37_5a86 -% (x.bits() >> 1))
  error = (-(x * guess)).mul_add(guess, 1.0)
  better = (guess * error).mul_add(error.mul_add(0.375, 0.5), guess)
  (0.5 * better).mul_add((-(x * better)).mul_add(better, 1.0), better)
}

// The rays from each lane's source to one receiver. A slowness is how fast a time grows with the
// distance.
pub type Rays {
  pub distance: Row = [0.0; lanes],
  pub readonly time: Row = [0.0; lanes],           // of the earliest arrival
  pub readonly head_slowness: Row = [0.0; lanes],  // 0 if the direct ray is the earliest

  // Until the direct ray lands, this is its slope. If it's never the earliest, it isn't shot.
  pub readonly direct_slowness: Row = [0.0; lanes],
  delay: Row = [0.0; lanes],
}

// A last leg's numbers, in each lane.
data LastRows { spread: Row, vertical_time: Row }

// Rays to every receiver, and the room that it takes to shoot them.
pub type Volley {
  pub rays: List<Rays>,
  last_legs: List<LastRows>,
  halves: List<HalfRows> = [],
  has_half: List<Bool> = [],
  shot: List<u32>,       // the receivers whose direct rays are needed
  in_flight: List<u32>,  // those of them with a ray that hasn't landed
}

pub fn Volley.new(receiver_count: Size) -> Volley {
  Volley {
    rays: List.filled(receiver_count, Rays {}),
    last_legs: List.filled(receiver_count, LastRows {
      spread: [0.0; lanes],
      vertical_time: [0.0; lanes],
    }),
    shot: List.filled(receiver_count, u32(0)),
    in_flight: List.filled(receiver_count, u32(0)),
  }
}

// Finds the earliest arrivals at the volley's distances. Every depth must be in the band.
//
// A shot has to wait for the one before it, so the receivers take turns. That keeps the processor
// busy, and it needn't guess when a ray will land.
pub simd fn Fans.shoot(self, depths: Metres, edit volley: Volley) {
  require volley.rays.size == @fans.size

  volley.halves.grow_to(@halves.size, HalfRows {
    delay: [0.0; lanes],
    critical_distance: [0.0; lanes],
  })

  volley.has_half.grow_to(@halves.size, false)
  volley.has_half.fill(false)

  var shot_count = 0
  for index, fan in @fans {
    @time_head_waves(fan, depths, edit volley.rays[index], edit volley.halves, edit volley.has_half)
    volley.shot[shot_count] = u32(index)
    shot_count += Int(fan.direct.may_be_first(volley.rays[index]))
  }

  var flying = 0
  for index in volley.shot[..shot_count] {
    direct = @fans[index].direct
    if direct.is_level { continue }
    direct.aim(depths, edit volley.rays[index], edit volley.last_legs[index])
    volley.in_flight[flying] = index
    flying += 1
  }

  for _ in 0..max_shots {
    if flying == 0 { break }
    var still_flying = 0
    for turn in 0..flying {
      index = volley.in_flight[turn]
      is_short = @fans[index].direct.try_shot(volley.last_legs[index], edit volley.rays[index])
      volley.in_flight[still_flying] = index
      still_flying += Int(is_short)
    }

    flying = still_flying
  }

  if flying > 0 { panic("every ray lands") }
  for index in volley.shot[..shot_count] { @fans[index].direct.land(edit volley.rays[index]) }
}

inline fn Fans.time_head_waves(
  self,
  fan: Fan,
  depths: Metres,
  edit rays: Rays,
  edit halves: [HalfRows],
  edit has_half: [Bool],
) {
  distance = rays.distance
  var earliest = [F32.infinity(); lanes], slowness = [F32(0); lanes]
  for wave in fan.head_waves {
    if masks.bitmask_x16(k => distance[k] >= wave.nearest) == 0 { continue }
    if not has_half[wave.source_half] {
      halves[wave.source_half] = @halves[wave.source_half].rows(depths)
      has_half[wave.source_half] = true
    }

    half = halves[wave.source_half]
    for k in 0..lanes {
      time = wave.time(distance[k], half.delay[k], half.critical_distance[k])
      slowness[k] = if time < earliest[k] { wave.slowness } else { slowness[k] }
      earliest[k] = if time < earliest[k] { time } else { earliest[k] }
    }
  }

  (rays.time, rays.head_slowness) = (earliest, slowness)
}

// No direct ray is quicker than a grazing one. The margin is ten times what rounding can do.
inline fn DirectRay.may_be_first(self, rays: Rays) -> Bool {
  masks.bitmask_x16(k => {
    rays.distance[k].mul_add(@fast_slowness, @grazing_delay) * 0.9999 <= rays.time[k]
  }) != 0
}

// Starts each lane with the better of two shots that can't be long. One suits a steep ray, and the
// other a grazing one.
inline fn DirectRay.aim(self, depths: Metres, edit rays: Rays, edit last: LastRows) {
  var spread = [F32(0); lanes], fast_thickness = [@fast_thickness; lanes]
  var slow_reach = [@slow_reach; lanes]
  for k in 0..lanes {
    spread[k] = F32(km_apart(depths[k], @last_leg.start) * @last_leg.ratio)
  }

  if @last_leg.is_slow {
    root = @last_leg.bend().sqrt()
    for k in 0..lanes {
      slow_reach[k] += spread[k] / root
      last.vertical_time[k] = F32(km_apart(depths[k], @last_leg.start) / @last_leg.speed)
    }
  } else {
    for k in 0..lanes { fast_thickness[k] += spread[k] }
  }

  last.spread = spread
  for k in 0..lanes {
    steep = rays.distance[k] * (1.0 / (@spread + spread[k]))
    grazing = (rays.distance[k] - slow_reach[k]) * (1.0 / fast_thickness[k])
    rays.direct_slowness[k] = if grazing > steep { grazing } else { steep }
  }
}

// A ray lands at slope * spread, and `rate` is the derivative of that by its slope.
data Flight { spread: F32, rate: F32, delay: F32 }

inline fn Flight.through(self, leg: Leg, slope: F32) -> Flight {
  // This is the square of the leg's cosine over that in the fastest layer.
  square = leg.bend.mul_add(slope * slope, 1.0)
  inverse = inverse_sqrt(square)
  Flight {
    spread: leg.spread.mul_add(inverse, @spread),
    rate: (leg.spread * inverse).mul_add(inverse * inverse, @rate),
    delay: (leg.vertical_time * square).mul_add(inverse, @delay),
  }
}

// Shoots each lane's ray, and adjusts its takeoff angle if it falls short. Returns whether any did.
//
// The angle is held as a slope: its tangent, from the vertical, in the fastest layer. The distance
// that a ray covers is a rising, concave function of that. So Newton's method, begun with a shot
// that can't be long, closes in from one side and needs no bracket, even for a grazing ray.
inline fn DirectRay.try_shot(self, last: LastRows, edit rays: Rays) -> Bool {
  slope = rays.direct_slowness
  var spread = [@fast_thickness; lanes], delay = [F32(0); lanes]
  if not @last_leg.is_slow {
    for k in 0..lanes { spread[k] += last.spread[k] }
  }

  var rate = copy spread
  for k in 0..lanes { delay[k] = spread[k] * @fast_slowness }
  for leg in @slow_legs {
    for k in 0..lanes {
      next = Flight { spread: spread[k], rate: rate[k], delay: delay[k] }.through(leg, slope[k])
      (spread[k], rate[k], delay[k]) = (next.spread, next.rate, next.delay)
    }
  }

  if @last_leg.is_slow {
    bend = @last_leg.bend()
    for k in 0..lanes {
      leg = Leg { spread: last.spread[k], bend, vertical_time: last.vertical_time[k] }
      next = Flight { spread: spread[k], rate: rate[k], delay: delay[k] }.through(leg, slope[k])
      (spread[k], rate[k], delay[k]) = (next.spread, next.rate, next.delay)
    }
  }

  // A ray that has landed keeps its angle, so its time doesn't depend on the other lanes.
  distance = rays.distance
  var miss = [F32(0); lanes], adjusted = [F32(0); lanes]
  for k in 0..lanes {
    miss[k] = distance[k] - slope[k] * spread[k]
    corrected = slope[k] + miss[k] / rate[k]
    adjusted[k] = if miss[k] > landing_slack * distance[k] { corrected } else { slope[k] }
  }

  (rays.direct_slowness, rays.delay) = (adjusted, delay)
  masks.bitmask_x16(k => miss[k] > landing_slack * distance[k]) != 0
}

// Takes the direct ray's time wherever it's the earliest.
inline fn DirectRay.land(self, edit rays: Rays) {
  var time = [F32(0); lanes], slowness = [@fast_slowness; lanes]
  if @is_level {
    for k in 0..lanes { time[k] = rays.distance[k] * @fast_slowness }
  } else {
    // This is p * distance + tau(p), which barely changes with a small error in the angle.
    for k in 0..lanes {
      slope = rays.direct_slowness[k]
      cosine = inverse_sqrt(slope.mul_add(slope, 1.0))
      time[k] = (rays.distance[k] * slope * @fast_slowness + rays.delay[k]) * cosine
      slowness[k] *= slope * cosine
    }
  }

  rays.direct_slowness = slowness
  for k in 0..lanes {
    rays.head_slowness[k] = if rays.time[k] < time[k] { rays.head_slowness[k] } else { 0.0 }
    rays.time[k] = if rays.time[k] < time[k] { rays.time[k] } else { time[k] }
  }
}

// The earliest arrival from one depth at each receiver's distance, and which way it came.
pub fn Fans.arrivals(self, depth: Depth, distances: [F32], edit volley: Volley) -> List<Arrival> {
  for index, distance in distances { volley.rays[index].distance = [distance; lanes] }
  @shoot([i32(depth); lanes], edit volley)
  List.filled_by(distances.size, index => {
    (distance, time) = (distances[index], volley.rays[index].time[0])
    first = @fans[index].head_waves.first_where(wave => {
      half = volley.halves[wave.source_half]
      distance >= wave.nearest
        and wave.time(distance, half.delay[0], half.critical_distance[0]) == time
    })

    route: Route = match first {
      some(wave) => :head_wave(@halves[wave.source_half].boundary)
      none => :direct
    }

    Arrival { seconds: F64(time), route }
  })
}

// The earliest arrival at one station.
pub fn arrival(
  model: Model,
  phase: Phase,
  source: Depth,
  station: Depth,
  distance: F32,
) -> Arrival {
  fans = Fans(model, Band.around(model, source, station), [Receiver(model, phase, station)])
  var volley = Volley(1)
  fans.arrivals(source, [distance], edit volley)[0]
}
