// Travel times through flat layers, with one ray in each SIMD lane.
//
// The lanes share a station and a phase, and their sources are in one band of depths. So they cross
// the same rock, and differ only in their last leg and in how far away they have to land. Distances
// are in km, and times in seconds.
//
// A search turns on the last bit of these times, so any change to the arithmetic changes reports.
part earliest

import masks
import ./layers { Depth, Model, Phase, km }
import ./plain_rays
import ./rows { Metres, Row, greater, lanes, zeros }

// A head wave runs along the edge of a layer that's faster than all the rock on the way to it.
pub type Route = direct | head_wave(boundary: Depth)

pub data Arrival { seconds: F32, route: Route }

// A ray has landed once it's short by less than this share of its distance. The error that this
// leaves in its time is the square of that share.
pub const landing_slack: F32 = 0.0005

// The most that rounding has been seen to put a time out by, along with its distance, as a share of
// it. That's five or six standard deviations. Each layer adds a term to a sum.
pub fn rounding(model: Model) -> F32 { 3e-7 + 5e-8 * F32(model.layers.size).sqrt() }

// Rays land within about ten shots, so only a bug can use these up.
pub const max_shots = 100

// Source depths whose rays all cross the same layers. That's the part of a layer that's below every
// station, or else a single depth.
pub data Band { layer: Size, shallowest: Int, deepest: Int }

pub fn Band.around(model: Model, depth: Depth, lowest_station: Depth) -> Band {
  claim result.is_in(model) and result.holds(model, depth, lowest_station)

  layer = model.layers.find_last_where(each => each.top < depth) else 0
  if depth <= lowest_station { return Band { layer, shallowest: depth, deepest: depth } }
  top = if layer == 0 { lowest_station } else { max(lowest_station, model.layers[layer].top) }
  Band { layer, shallowest: top + 1, deepest: model.bottom(layer) }
}

pub fn Band.has(self, depth: Int) -> Bool { (@shallowest <= depth) & (depth <= @deepest) }

pub fn Band.is_single_depth(self) -> Bool { @shallowest == @deepest }

// The direct ray's way through one layer. By Snell's law, the sine of its angle here is `ratio`
// times the sine in the fastest layer, where `ratio` is that of their speeds.
pub data Leg {
  spread: F32,  // thickness * ratio
  bend: F32,    // 1 - ratio^2
  vertical_time: F32,
}

// The leg from a depth that all the lanes pass, down to each one's own source.
pub data LastLeg { start: i32, is_slow: Bool = false, ratio: F64 = 1.0, speed: F64 = 1.0 }

pub fn LastLeg.bend(self) -> F32 { F32(1.0 - @ratio * @ratio) }

// The ray that goes from a station to a source without turning back. The fastest layers that it
// crosses are kept apart from the slow ones, since they need no square root. The sums leave out the
// last leg.
pub data DirectRay {
  fast_slowness: F32,
  last_leg: LastLeg,
  is_level: Bool,
  shape: Int = 0,  // twice the number of slow legs, and one more if the last leg is slow
  fast_thickness: F32 = 0.0,
  slow_legs: List<Leg> = [],
  spread: F32 = 0.0,         // how far a steep ray goes, for each unit of its slope
  slow_reach: F32 = 0.0,     // the farthest that the slow legs can carry any ray
  grazing_delay: F32 = 0.0,  // the least time that they add to a run along the fastest layer
}

fn DirectRay.new(model: Model, phase: Phase, band: Band, station: Depth) -> DirectRay {
  first = model.layers.find_last_where(layer => layer.top <= min(band.deepest, station)) else 0
  var fastest = model.layers[first].speed(phase)
  for index in first + 1..model.layers.size {
    if model.layers[index].top >= max(band.deepest, station) { break }
    fastest = max(fastest, model.layers[index].speed(phase))
  }

  var last_leg = LastLeg { start: i32(band.deepest) }
  if not band.is_single_depth() {
    layer = model.layers[band.layer]
    last_leg.start = i32(if first == band.layer { station } else { layer.top })
    if layer.speed(phase) < fastest {
      speed = layer.speed(phase)
      last_leg = LastLeg { ..last_leg, is_slow: true, ratio: speed / fastest, speed }
    }
  }

  var ray = DirectRay {
    fast_slowness: F32(1.0 / fastest),
    last_leg,
    is_level: band.deepest == station,
  }

  for index in first..model.layers.size {
    thickness = km(model.metres_between(index, last_leg.start, station))
    if thickness == 0.0 { break }
    speed = model.layers[index].speed(phase)
    ratio = speed / fastest
    spread = F32(thickness * ratio)
    ray.spread += spread
    if speed == fastest {
      ray.fast_thickness += spread
    } else {
      leg = Leg { spread, bend: F32(1.0 - ratio * ratio), vertical_time: F32(thickness / speed) }
      ray.slow_legs.push(leg)
      ray.slow_reach += spread / leg.bend.sqrt()
      ray.grazing_delay += leg.vertical_time * leg.bend.sqrt()
    }
  }

  ray.shape = 2 * ray.slow_legs.size + Int(last_leg.is_slow)
  ray
}

// What some rock adds to a head wave's time, and to the distance at which it first arrives.
pub data Toll { delay: F64 = 0.0, critical_distance: F64 = 0.0 }

fn Toll.plus(self, other: Toll) -> Toll {
  Toll {
    delay: @delay + other.delay,
    critical_distance: @critical_distance + other.critical_distance,
  }
}

// A head wave's angle in a layer on the way to its refractor.
data Slant { speed: F64 = 1.0, sine: F64 = 0.0, cosine: F64 = 1.0 }

fn Slant.toward(speed: F64, refractor_speed: F64) -> Slant? {
  claim if 0.01 <= speed <= 20.0
      and 0.01 <= refractor_speed <= 20.0
      and speed < refractor_speed * clearly {
    result is not none
  }

  claim if 0.01 <= speed <= 20.0 and 0.01 <= refractor_speed <= 20.0 and result is not none {
    speed < refractor_speed / clearly
  }

  // It keeps Snell's law for a ray that grazes the refractor.
  claim if 0.01 <= speed <= 20.0 and 0.01 <= refractor_speed <= 20.0 and result is some(slant) {
    (slant.sine * refractor_speed - speed).abs() <= 1e-13
      and (slant.sine * slant.sine + slant.cosine * slant.cosine - 1.0).abs() <= 1e-14
  }

  sine = speed / refractor_speed
  if sine >= 1.0 { return none }
  Slant { speed, sine, cosine: (1.0 - sine * sine).sqrt() }
}

inline fn Slant.toll(self, thickness: F64) -> Toll {
  Toll { delay: thickness * @cosine / @speed, critical_distance: thickness * @sine / @cosine }
}

// The edge of a layer that faces a depth, or none if the depth is inside the layer.
fn facing_boundary(model: Model, index: Size, depth: Depth) -> Depth? {
  claim every boundary: Depth { (result == boundary) == faces(model, index, boundary, depth) }

  top = model.layers[index].top
  if index > 0 and top >= depth { return top }
  below = try model.layers.get(index + 1)
  if below.top <= depth { below.top } else { none }
}

// Passes on the toll of each layer between two depths, from the top down. Returns false if one of
// them is too fast for the head wave.
inline fn each_toll(
  model: Model,
  phase: Phase,
  refractor: Size,
  ends: (Depth, Depth),
  add: fn(Toll),
) -> Bool {
  claim if refractor < model.layers.size
      and is_slower(model, phase, ends.0, ends.1, model.layers[refractor].speed(phase) * clearly) {
    result
  }

  claim if result { is_no_faster(model, phase, ends.0, ends.1, refractor) }

  refractor_speed = model.layers[refractor].speed(phase)
  for index, layer in model.layers {
    metres = model.metres_between(index, ends.0, ends.1)
    if metres == 0 { continue }
    slant = Slant.toward(layer.speed(phase), refractor_speed) else return false
    add(slant.toll(km(metres)))
  }

  true
}

// The part of a head wave that's between a station and the refractor.
pub data StationHalf { boundary: Depth, delay: F32, critical_distance: F32 }

fn StationHalf.of(model: Model, phase: Phase, depth: Depth, refractor: Size) -> StationHalf? {
  claim every boundary: Depth {
    if can_reach(model, phase, depth, refractor, boundary) {
      result is some(half) and half.boundary == boundary
    }
  }

  // There's none through rock that's too fast, where it would arrive too soon.
  claim if result is some(half) {
    faces(model, refractor, half.boundary, depth)
      and is_no_faster(model, phase, depth, half.boundary, refractor)
  }

  boundary = try facing_boundary(model, refractor, depth)
  var sum = Toll {}
  if not each_toll(model, phase, refractor, (depth, boundary), toll => { sum = sum.plus(toll) }) {
    return none
  }

  StationHalf { boundary, delay: F32(sum.delay), critical_distance: F32(sum.critical_distance) }
}

// A station that's listening for one phase, with its half of the head wave in each layer.
pub type Receiver {
  pub readonly phase: Phase,
  pub readonly depth: Depth,
  pub readonly halves: List<StationHalf?>,
}

pub fn Receiver.new(model: Model, phase: Phase, depth: Depth) -> Receiver {
  claim result.phase == phase and result.depth == depth and result.has_every_half(model)

  halves = List.filled_by(model.layers.size, index => StationHalf.of(model, phase, depth, index))
  Receiver { phase, depth, halves }
}

// The part of a head wave that's between a band's sources and the refractor. Tolls are added from
// the top down, so those above and below the source's own leg are kept apart.
pub data SourceHalf {
  refractor: Size,
  boundary: Depth,
  slowness: F32,
  edge: i32,  // where the source's own leg ends
  slant: Slant,
  above: Toll = Toll {},
  below: List<Toll> = [],
  least_critical_distance: F32 = 0.0,
}

fn SourceHalf.of(model: Model, phase: Phase, band: Band, refractor: Size) -> SourceHalf? {
  claim every boundary: Depth {
    if band.can_reach(model, phase, refractor, boundary) {
      result is some(half) and half.boundary == boundary and half.refractor == refractor
    }
  }

  claim if result is some(half) {
    faces(model, refractor, half.boundary, band.deepest)
      and Depth.of(half.edge) is some(edge)
      and is_no_faster(model, phase, edge, half.boundary, refractor)
  }

  boundary = try facing_boundary(model, refractor, band.deepest)
  speed = model.layers[refractor].speed(phase)
  var edge = band.deepest, slant = Slant {}
  if not band.is_single_depth() {
    slant = try Slant.toward(model.layers[band.layer].speed(phase), speed)
    if boundary < band.deepest { edge = model.layers[band.layer].top }
  }

  var half = SourceHalf { refractor, boundary, slowness: F32(1.0 / speed), edge: i32(edge), slant }
  var sum = Toll {}
  is_open = each_toll(model, phase, refractor, (edge, boundary), toll => {
    sum = sum.plus(toll)
    if boundary < edge or band.is_single_depth() { half.above = sum } else { half.below.push(toll) }
  })

  half.least_critical_distance = F32(sum.critical_distance)
  if is_open { half } else { none }
}

// The toll from a band's deepest source, and what each km deeper adds to it.
pub fn SourceHalf.as_line(self, band: Band) -> (Toll, Toll) {
  var deepest = @above.plus(@slant.toll(km_apart(i32(band.deepest), @edge)))
  for toll in @below { deepest = deepest.plus(toll) }
  (deepest, @slant.toll(if @edge < band.deepest { 1.0 } else { -1.0 }))
}

// A SourceHalf for each lane's own depth.
data HalfRows { delay: Row, critical_distance: Row }

inline fn SourceHalf.rows(self, depths: Metres) -> HalfRows {
  var delay = [0.0; lanes], critical = [0.0; lanes]
  for k in 0..lanes {
    sum = @above.plus(@slant.toll(km_apart(depths[k], @edge)))
    (delay[k], critical[k]) = (sum.delay, sum.critical_distance)
  }

  for toll in @below {
    for k in 0..lanes {
      delay[k] += toll.delay
      critical[k] += toll.critical_distance
    }
  }

  var rows = HalfRows { delay: [0.0; lanes], critical_distance: [0.0; lanes] }
  for k in 0..lanes {
    (rows.delay[k], rows.critical_distance[k]) = (F32(delay[k]), F32(critical[k]))
  }

  rows
}

inline fn km_apart(a: i32, b: i32) -> F64 { (F64(a) - F64(b)).abs() * 0.001 }

// A station's half of a head wave, and which of the band's halves goes with it.
pub data HeadWave {
  source_half: Size,
  slowness: F32,
  delay: F32,
  critical_distance: F32,
  nearest: F32,  // no source in the band has a shorter critical distance
}

// A head wave never arrives closer than its critical distance.
inline fn HeadWave.time(self, distance: F32, source_delay: F32, source_critical: F32) -> F32 {
  // Adding up its parts in F32 takes no more than a twentieth of the tolerance.
  spec exact = F64(distance) * F64(@slowness) + F64(source_delay) + F64(@delay)
  claim if 0.0 <= distance <= 20_100.0
      and 0.05 <= @slowness <= 100.0
      and 0.0 <= source_delay <= 1e6
      and 0.0 <= @delay <= 1e6
      and distance >= source_critical + @critical_distance {
    (F64(result) - exact).abs() <= 5e-7 * exact + 1e-12
  }

  time = distance * @slowness + (source_delay + @delay)
  if distance >= source_critical + @critical_distance { time } else { F32.infinity() }
}

// Every path that's considered between a band and a receiver.
pub data Fan { direct: DirectRay, head_waves: List<HeadWave> }

// The paths from a band to each of some receivers.
pub type Fans {
  pub readonly band: Band,
  pub readonly halves: List<SourceHalf>,
  pub readonly fans: List<Fan>,
}
  claim every fan in @fans {
    every wave in fan.head_waves { wave.source_half < @halves.size }
  }

pub fn Fans.new(model: Model, band: Band, receivers: [Receiver]) -> Fans {
  claim result.fans.size == receivers.size and result.band == band
  claim every index, receiver in receivers {
    if receiver.has_every_half(model) {
      has_every_wave(model, band, result.halves, receiver, result.fans[index].head_waves)
    }
  }

  // Those of the P waves come first.
  var halves = List<SourceHalf>()
  if receivers.any(receiver => receiver.phase is :p) { add_halves(model, :p, band, edit halves) }
  p_count = halves.size
  if receivers.any(receiver => receiver.phase is :s) { add_halves(model, :s, band, edit halves) }

  var fans = List<Fan>()
  fans.reserve(receivers.size)
  for index, receiver in receivers {
    invariant every at in 0..index {
      if receivers[at].has_every_half(model) {
        has_every_wave(model, band, halves, receivers[at], fans[at].head_waves)
      }
    }

    (from, to) = if receiver.phase is :p { (0, p_count) } else { (p_count, halves.size) }
    prove has_every_start(model, receiver.phase, band, halves, from, to, model.layers.size)
    head_waves = receiver.head_waves(halves, from, to)
    prove if receiver.has_every_half(model) {
      has_every_wave(model, band, halves, receiver, head_waves)
    }

    fans.push(Fan { direct: DirectRay(model, receiver.phase, band, receiver.depth), head_waves })
  }

  Fans { band, halves, fans }
}

fn add_halves(model: Model, phase: Phase, band: Band, edit halves: List<SourceHalf>) {
  claim halves.size >= old halves.size
    and every at in 0..old halves.size { identical(halves[at], (old halves)[at]) }
  claim has_every_start(model, phase, band, halves, old halves.size, halves.size, model.layers.size)

  for refractor in 0..model.layers.size {
    if SourceHalf.of(model, phase, band, refractor) is some(half) { halves.push(half) }
  }
}

// Joins each of a run of halves to the receiver's, if they meet.
fn Receiver.head_waves(self, halves: [SourceHalf], from: Size, to: Size) -> List<HeadWave> {
  claim every wave in result { wave.source_half < halves.size }
  claim every index in from..to {
    if @meets(halves, index) {
      any wave in result { wave.source_half == index }
    }
  }

  var waves = List<HeadWave>()
  for index in from..to {
    going = halves[index]
    if @halves[going.refractor] is some(coming) and going.boundary == coming.boundary {
      waves.push(HeadWave {
        source_half: index,
        slowness: going.slowness,
        delay: coming.delay,
        critical_distance: coming.critical_distance,
        nearest: going.least_critical_distance + coming.critical_distance,
      })
    }
  }

  waves
}

// 1 / sqrt(2 * half) takes three steps, without the processor's slow divider. The first halves the
// exponent, for a guess that's within 4%, and the others correct that by a series. It's only asked
// about numbers from 1 up, and saying so lets `bits` skip its test for a NaN.
inline fn guess_root(half: F32) -> F32 {
  F32.from_bits(0x5ef7_5a86 -% (greater(half, 0.5).bits() >> 1))
}

inline fn root_error(half: F32, guess: F32) -> F32 { (-(half * guess)).mul_add(guess, 0.5) }

inline fn better_root(guess: F32, error: F32) -> F32 {
  (guess * error).mul_add(error.mul_add(1.5, 1.0), guess)
}

pub inline fn inverse_sqrt(x: F32) -> F32 {
  guess = guess_root(0.5 * x)
  better = better_root(guess, root_error(0.5 * x, guess))
  better.mul_add(root_error(0.5 * x, better), better)
}

// The rays from each lane's source to one receiver. A slowness is how fast a time grows with the
// distance.
pub type Rays {
  pub distance: Row = [0.0; lanes],
  pub readonly time: Row = [0.0; lanes],           // of the earliest arrival
  pub readonly head_slowness: Row = [0.0; lanes],  // 0 if the direct ray is the earliest

  // Until the direct ray lands, this is its slope. If it's never the earliest, it isn't shot.
  pub readonly direct_slowness: Row = [0.0; lanes],
  delay: Row = [0.0; lanes],
  direct_time: ProofOnly<Row?> = proof_only(none),  // none until it has landed
}

// The slowness of a lane's earliest arrival.
pub inline fn Rays.slowness(self, k: masks.Lane16) -> F32 {
  if @head_slowness[k] > 0.0 { @head_slowness[k] } else { @direct_slowness[k] }
}

// The numbers that depend on each lane's last leg. The first two are only set if it's slow.
data LastRows { spread: Row = zeros, vertical_time: Row = zeros, fast_thickness: Row = zeros }

// Rays to every receiver, and the room that it takes to shoot them.
pub type Volley {
  pub rays: List<Rays>,
  last_legs: List<LastRows>,
  halves: List<HalfRows> = [],
  has_half: List<Bool> = [],
  shot: List<u32>,       // the receivers whose direct rays are needed
  in_flight: List<u32>,  // those of them with a ray that hasn't landed
}

pub fn Volley.new(receiver_count: Size) -> Volley {
  Volley {
    rays: List.filled(receiver_count, Rays {}),
    last_legs: List.filled(receiver_count, LastRows {}),
    shot: List.filled(receiver_count, u32(0)),
    in_flight: List.filled(receiver_count, u32(0)),
  }
}

// Finds the earliest arrivals at the volley's distances. Every depth must be in the band.
pub simd fn Fans.shoot(self, depths: Metres, edit volley: Volley) {
  require volley.rays.size == @fans.size
  claim volley.rays.size == @fans.size
  claim every index, fan in @fans {
    has_earliest(self, fan, depths, volley.rays[index])
      and identical(volley.rays[index].distance, (old volley.rays)[index].distance)
  }

  shot_count = @time_all_head_waves(depths, edit volley)
  @fly(depths, shot_count, edit volley)
  @land_all(volley.shot[..shot_count], edit volley.rays, proof_only(depths))
}

// Also lists the receivers whose direct rays are needed, and returns how many there are.
inline fn Fans.time_all_head_waves(self, depths: Metres, edit volley: Volley) -> Size {
  proved require volley.rays.size == @fans.size
  claim volley.rays.size == @fans.size and result <= volley.shot.size
  claim lists_the_needed(self, volley.rays, volley.shot[..result], @fans.size)
  claim every index, fan in @fans {
    has_first_waves(self, fan, depths, volley.rays[index])
      and identical(volley.rays[index].distance, (old volley.rays)[index].distance)
  }

  volley.halves.grow_to(@halves.size, HalfRows {
    delay: [0.0; lanes],
    critical_distance: [0.0; lanes],
  })

  volley.has_half.grow_to(@halves.size, false)
  volley.has_half.fill(false)

  var shot_count = 0
  for index, fan in @fans {
    @time_head_waves(fan, depths, edit volley.rays[index], edit volley.halves, edit volley.has_half)
    volley.shot[shot_count] = u32(index)
    shot_count += Int(fan.direct.may_be_first(volley.rays[index]))
  }

  shot_count
}

// Adjusts the direct rays until they all reach their receivers.
//
// A shot has to wait for the one before it, so the receivers take turns. That keeps the processor
// busy, and it needn't guess when a ray will land.
inline fn Fans.fly(self, depths: Metres, shot_count: Size, edit volley: Volley) {
  claim keeps_times(volley.rays, old volley.rays) and volley.shot == old volley.shot

  var flying = 0
  for index in volley.shot[..shot_count] {
    direct = @fans[index].direct
    if direct.is_level { continue }
    direct.aim(depths, edit volley.rays[index], edit volley.last_legs[index])
    volley.in_flight[flying] = index
    flying += 1
  }

  for _ in 0..max_shots {
    if flying == 0 { break }
    var turn = 0, still_flying = 0
    while turn < flying {
      if turn + 3 <= flying and @are_alike(volley.in_flight[turn..turn + 3]) {
        @try_shots<3>(turn, edit volley, edit still_flying)
        turn += 3
      } else {
        @try_shots<1>(turn, edit volley, edit still_flying)
        turn += 1
      }
    }

    flying = still_flying
  }

  if flying > 0 { panic("every ray lands") }
}

inline fn Fans.land_all(self, shot: [u32], edit rays: [Rays], depths: ProofOnly<Metres>) {
  proved require rays.size == @fans.size and lists_the_needed(self, rays, shot, @fans.size)
  proved require every index, fan in @fans { has_first_waves(self, fan, depths, rays[index]) }
  claim every index, fan in @fans {
    has_earliest(self, fan, depths, rays[index])
      and identical(rays[index].distance, (old rays)[index].distance)
  }

  for turn, index in shot {
    invariant every at in 0..rays.size {
      if any done in 0..turn { shot[done] == at } {
        has_earliest(self, @fans[at], depths, rays[at])
          and identical(rays[at].distance, (old rays)[at].distance)
      } else {
        identical(rays[at], (old rays)[at])
      }
    }

    spec before = rays[index]
    prove has_first_waves(self, @fans[index], depths, before)
    @fans[index].direct.land(edit rays[index])
    prove has_earliest(self, @fans[index], depths, rays[index])
  }
}

inline fn Fans.time_head_waves(
  self,
  fan: Fan,
  depths: Metres,
  edit rays: Rays,
  edit halves: [HalfRows],
  edit has_half: [Bool],
) {
  proved require is_fresh(self, depths, halves, has_half)
  proved require halves.size >= @halves.size and has_half.size >= @halves.size
  proved require every wave in fan.head_waves { wave.source_half < @halves.size }
  claim is_fresh(self, depths, halves, has_half) and identical(rays.distance, old rays.distance)
  claim has_first_waves(self, fan, depths, rays)

  distance = rays.distance
  var earliest = [F32.infinity(); lanes], slowness = [F32(0); lanes]
  for at, wave in fan.head_waves {
    invariant is_fresh(self, depths, halves, has_half)
    invariant every k in 0..lanes {
      is_first_wave(self, fan.head_waves[..at], depths, k, distance[k], earliest[k])
    }

    if masks.bitmask_x16(k => distance[k] >= wave.nearest) == 0 { continue }
    if not has_half[wave.source_half] {
      halves[wave.source_half] = @halves[wave.source_half].rows(depths)
      has_half[wave.source_half] = true
    }

    half = halves[wave.source_half]
    for k in 0..lanes {
      time = wave.time(distance[k], half.delay[k], half.critical_distance[k])
      slowness[k] = if time < earliest[k] { wave.slowness } else { slowness[k] }
      earliest[k] = if time < earliest[k] { time } else { earliest[k] }
    }
  }

  (rays.time, rays.head_slowness) = (earliest, slowness)
  rays.direct_time = proof_only(none)
}

// No direct ray is quicker than a grazing one. The margin is ten times what rounding can do.
inline fn DirectRay.may_be_first(self, rays: Rays) -> Bool {
  claim result or every k in 0..lanes { outruns(rays.time[k], self, rays.distance[k]) }

  masks.bitmask_x16(k => {
    rays.distance[k].mul_add(@fast_slowness, @grazing_delay) * 0.9999 <= rays.time[k]
  }) != 0
}

// Starts each lane with the better of two shots that can't be long. One suits a steep ray, and the
// other a grazing one.
inline fn DirectRay.aim(self, depths: Metres, edit rays: Rays, edit last: LastRows) {
  var spread = [F32(0); lanes], fast_thickness = [@fast_thickness; lanes]
  var slow_reach = [@slow_reach; lanes]
  for k in 0..lanes {
    spread[k] = F32(km_apart(depths[k], @last_leg.start) * @last_leg.ratio)
  }

  if @last_leg.is_slow {
    last.spread = spread
    root = @last_leg.bend().sqrt()
    for k in 0..lanes {
      slow_reach[k] += spread[k] / root
      last.vertical_time[k] = F32(km_apart(depths[k], @last_leg.start) / @last_leg.speed)
    }
  } else {
    for k in 0..lanes { fast_thickness[k] += spread[k] }
  }

  last.fast_thickness = fast_thickness
  for k in 0..lanes {
    steep = rays.distance[k] * (1.0 / (@spread + spread[k]))
    grazing = (rays.distance[k] - slow_reach[k]) * (1.0 / fast_thickness[k])
    rays.direct_slowness[k] = if grazing > steep { grazing } else { steep }
  }
}

// Rays to `n` receivers, part of the way through a shot. A ray lands at slope * spread, and `rate`
// is the derivative of that by its slope. The delay is held at half its size until the ray lands,
// which saves work and rounds the same.
data Flight<n> {
  half_slope_squared: [Row; n] = [zeros; n],
  spread: [Row; n] = [zeros; n],
  rate: [Row; n] = [zeros; n],
  delay: [Row; n] = [zeros; n],
}

inline fn each_ray<n>(step: fn(Size, masks.Lane16)) {
  for each in 0..n {
    for k in 0..lanes { step(each, k) }
  }
}

// Takes each ray through a leg. Each step is taken for all of them before the next, since a step
// has to wait for the one before it.
inline fn Flight.cross<n>(edit self, leg: fn(Size, masks.Lane16) -> Leg) {
  // This is half the square of the leg's cosine over that in the fastest layer.
  var half = [zeros; n], inverse = [zeros; n], error = [zeros; n]
  each_ray<n>((i, k) => {
    half[i][k] = leg(i, k).bend.mul_add(@half_slope_squared[i][k], 0.5)
  })

  each_ray<n>((i, k) => { inverse[i][k] = guess_root(half[i][k]) })
  each_ray<n>((i, k) => { error[i][k] = root_error(half[i][k], inverse[i][k]) })
  each_ray<n>((i, k) => { inverse[i][k] = better_root(inverse[i][k], error[i][k]) })
  each_ray<n>((i, k) => { error[i][k] = root_error(half[i][k], inverse[i][k]) })
  each_ray<n>((i, k) => {
    inverse[i][k] = inverse[i][k].mul_add(error[i][k], inverse[i][k])
  })

  each_ray<n>((i, k) => {
    (own, root) = (leg(i, k), inverse[i][k])
    @spread[i][k] = own.spread.mul_add(root, @spread[i][k])
    @rate[i][k] = (own.spread * root).mul_add(root * root, @rate[i][k])
    @delay[i][k] = (own.vertical_time * half[i][k]).mul_add(root, @delay[i][k])
  })
}

// Whether three receivers' direct rays have the same number of legs, of the same kinds.
inline fn Fans.are_alike(self, three: [u32]) -> Bool {
  shape = @fans[three[0]].direct.shape
  (@fans[three[1]].direct.shape == shape) & (@fans[three[2]].direct.shape == shape)
}

// Shoots each lane's ray to the next `n` receivers in flight, and adjusts its takeoff angle if it
// falls short. A receiver with such a ray stays in flight.
//
// The angle is held as a slope: its tangent, from the vertical, in the fastest layer. The distance
// that a ray covers is a rising, concave function of that. So Newton's method, begun with a shot
// that can't be long, closes in from one side and needs no bracket, even for a grazing ray.
inline fn Fans.try_shots<n>(self, turn: Size, edit volley: Volley, edit still_flying: Int) {
  claim keeps_times(volley.rays, old volley.rays)

  var indexes = [u32(0); n], flight = Flight<n> {}
  for each in 0..n {
    index = volley.in_flight[turn + each]
    indexes[each] = index
    (slope, fast) = (volley.rays[index].direct_slowness, volley.last_legs[index].fast_thickness)
    half_slowness = 0.5 * @fans[index].direct.fast_slowness
    var square = copy zeros, delay = copy zeros
    for k in 0..lanes {
      (square[k], delay[k]) = (slope[k] * slope[k] * 0.5, fast[k] * half_slowness)
    }

    (flight.half_slope_squared[each], flight.delay[each]) = (square, delay)
    (flight.spread[each], flight.rate[each]) = (fast, fast)
  }

  first = @fans[indexes[0]].direct
  var paths = [first.slow_legs[..]; n]
  for each in 0..n {
    paths[each] = @fans[indexes[each]].direct.slow_legs[..first.slow_legs.size]
  }

  for at in 0..first.slow_legs.size {
    var legs = [first.slow_legs[at]; n]
    for each in 0..n { legs[each] = paths[each][at] }
    flight.cross((each, _) => legs[each])
  }

  if first.last_leg.is_slow {
    var bends = [F32(0); n], lasts = [volley.last_legs[indexes[0]]; n]
    for each in 0..n {
      bends[each] = @fans[indexes[each]].direct.last_leg.bend()
      lasts[each] = volley.last_legs[indexes[each]]
    }

    flight.cross((each, k) => Leg {
      spread: lasts[each].spread[k],
      bend: bends[each],
      vertical_time: lasts[each].vertical_time[k],
    })
  }

  // A ray that has landed keeps its angle, so its time doesn't depend on the other lanes.
  for each in 0..n {
    edit rays = volley.rays[indexes[each]]
    (distance, slope) = (rays.distance, rays.direct_slowness)
    var miss = copy zeros, adjusted = copy zeros
    for k in 0..lanes {
      miss[k] = distance[k] - slope[k] * flight.spread[each][k]
      corrected = slope[k] + miss[k] / flight.rate[each][k]
      adjusted[k] = if miss[k] > landing_slack * distance[k] { corrected } else { slope[k] }
    }

    (rays.direct_slowness, rays.delay) = (adjusted, flight.delay[each])
    volley.in_flight[still_flying] = indexes[each]
    still_flying += Int(masks.bitmask_x16(k => miss[k] > landing_slack * distance[k]) != 0)
  }
}

// Takes the direct ray's time wherever it's the earliest.
inline fn DirectRay.land(self, edit rays: Rays) {
  claim identical(rays.distance, old rays.distance)
  claim rays.direct_time is some(direct) and every k in 0..lanes {
    identical(
      rays.time[k],
      if (old rays.time)[k] < direct[k] { (old rays.time)[k] } else { direct[k] },
    )
  }

  var time = [F32(0); lanes], slowness = [@fast_slowness; lanes]
  if @is_level {
    for k in 0..lanes { time[k] = rays.distance[k] * @fast_slowness }
  } else {
    // This is p * distance + tau(p), which barely changes with a small error in the angle.
    for k in 0..lanes {
      slope = rays.direct_slowness[k]
      cosine = inverse_sqrt(slope.mul_add(slope, 1.0))
      time[k] = rays.delay[k].mul_add(2.0, rays.distance[k] * slope * @fast_slowness) * cosine
      slowness[k] *= slope * cosine
    }
  }

  rays.direct_slowness = slowness
  rays.direct_time = proof_only(some(time))
  for k in 0..lanes {
    rays.head_slowness[k] = if rays.time[k] < time[k] { rays.head_slowness[k] } else { 0.0 }
    rays.time[k] = if rays.time[k] < time[k] { rays.time[k] } else { time[k] }
  }
}

// The paths between two depths.
fn Fans.between(model: Model, phase: Phase, source: Depth, station: Depth) -> Fans {
  // There's a head wave along every edge of a layer that's faster than all the rock on the way.
  claim result.fans.size == 1 and every refractor in 0..model.layers.size {
    every boundary: Depth {
      if can_reach(model, phase, source, refractor, boundary)
          and can_reach(model, phase, station, refractor, boundary) {
        any wave in result.fans[0].head_waves {
          is_half_along(result.halves, wave.source_half, refractor, boundary)
        }
      }
    }
  }

  band = Band.around(model, source, station)
  prove every refractor in 0..model.layers.size {
    every boundary: Depth {
      if can_reach(model, phase, source, refractor, boundary)
          and can_reach(model, phase, station, refractor, boundary) {
        band.can_reach(model, phase, refractor, boundary)
      }
    }
  } by {
    a_band_loses_no_wave(model, phase, band, source, station, refractor, boundary)
  }

  Fans(model, band, [Receiver(model, phase, station)])
}

// The earliest arrival at the only receiver, and which way it came.
fn Fans.arrival(self, depth: Depth, distance: F32) -> Arrival {
  require @fans.size == 1
  claim none_beats(self, @fans[0].head_waves, [i32(depth); lanes], 0, distance, result.seconds)

  var volley = Volley(1)
  volley.rays[0].distance = [distance; lanes]
  @shoot([i32(depth); lanes], edit volley)
  time = volley.rays[0].time[0]
  first = @fans[0].head_waves.first_where(wave => {
    half = volley.halves[wave.source_half]
    distance >= wave.nearest
      and wave.time(distance, half.delay[0], half.critical_distance[0]) == time
  })

  route: Route = match first {
    some(wave) => :head_wave(@halves[wave.source_half].boundary)
    none => :direct
  }

  Arrival { seconds: time, route }
}

spec fn is_within_tolerance(seconds: F32, plain: F64) -> Bool {
  (F64(seconds) - plain).abs() <= 1e-5 * plain + 1e-12
}

// The earliest arrival at one station.
pub fn arrival(
  model: Model,
  phase: Phase,
  source: Depth,
  station: Depth,
  distance: F32,
) -> Arrival {
  // No two places on the globe are farther apart than this. The picosecond is for times so short
  // that an F32 can't hold them.
  tested claim if 0.0 <= distance <= 20_100.0 {
    is_within_tolerance(
      result.seconds,
      plain_rays.earliest_time(model, phase, source, station, F64(distance)),
    )
  }

  Fans.between(model, phase, source, station).arrival(source, distance)
}
