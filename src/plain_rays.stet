// A plain ray solver, for tests and claims to compare with. It traces one ray at a time in F64,
// finds its angle by bisection, and adds up the time along it. It must share no code with
// rays.stet.
import math { pi }
import ./layers { Model, Phase }

data Slab { thickness: F64, speed: F64 }

// The rock between two depths, which are in metres.
fn slabs(model: Model, phase: Phase, a: Int, b: Int) -> List<Slab> {
  var found = List<Slab>(), depth = min(a, b)
  while depth < max(a, b) {
    boundary = model.layers.first_where(layer => depth < layer.top < max(a, b))
    next: Int = if boundary is some(layer) { layer.top } else { max(a, b) }
    found.push(Slab {
      thickness: F64(next - depth) / 1000.0,
      speed: speed_below(model, phase, depth),
    })

    depth = next
  }

  found
}

pub fn speed_below(model: Model, phase: Phase, depth: Int) -> F64 {
  layer = model.layers.last_where(each => each.top <= depth) else model.layers[0]
  if phase is :p { layer.p_speed } else { layer.s_speed }
}

// The distance and time of a ray that would dip by this angle in rock of this speed.
fn follow(path: [Slab], dip: F64, speed: F64) -> (F64, F64) {
  var distance = 0.0, time = 0.0
  for slab in path {
    ratio = slab.speed / speed
    cosine = (1.0 - ratio.powi(2) + (ratio * dip.sin()).powi(2)).sqrt()
    length = slab.thickness / cosine
    distance += length * ratio * dip.cos()
    time += length / slab.speed
  }

  (distance, time)
}

fn direct_time(path: [Slab], distance: F64) -> F64? {
  fastest = try path.map(slab => slab.speed).max()
  var flat = 0.0, steep = pi / 2.0
  for _ in 0..80 {
    dip = (flat + steep) / 2.0
    if follow(path, dip, fastest).0 > distance { flat = dip } else { steep = dip }
  }

  follow(path, steep, fastest).1
}

fn head_wave_time(path: [Slab], speed: F64, distance: F64) -> F64? {
  if path.any(slab => slab.speed >= speed) { return none }
  (covered, time) = follow(path, 0.0, speed)
  if covered > distance { return none }
  time + (distance - covered) / speed
}

// The earliest of the direct ray and the head waves on either side of every boundary.
pub fn earliest_time(model: Model, phase: Phase, source: Int, station: Int, distance: F64) -> F64 {
  level_time = distance / speed_below(model, phase, source)
  var earliest = direct_time(slabs(model, phase, source, station), distance) else level_time
  for layer in model.layers[1..] {
    path = slabs(model, phase, source, layer.top) + slabs(model, phase, layer.top, station)
    for side in [layer.top - 1, layer.top] {
      if head_wave_time(path, speed_below(model, phase, side), distance) is some(time) {
        earliest = min(earliest, time)
      }
    }
  }

  earliest
}
