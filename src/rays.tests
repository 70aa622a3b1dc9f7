import random
import ./layers { Layer }
import ./plain/fans
import ./plain_rays

fn model_of(rows: [(Int, F64)]) -> Model {
  Model { layers: rows.map(((top, speed)) => Layer { top, p_speed: speed, s_speed: speed / 2.0 }) }
}

fn p_arrival(rows: [(Int, F64)], source: Depth, station: Depth, distance: F32) -> (Text, Route) {
  first = arrival(model_of(rows), :p, source, station, distance)
  (first.seconds.to_fixed(4), first.route)
}

test "a ray through one layer is straight" {
  expect p_arrival([(0, 5.0)], 3000, 0, 4.0) == ("1.0000", :direct)
  expect p_arrival([(0, 5.0)], 3000, -2000, 0.0) == ("1.0000", :direct)
  expect p_arrival([(0, 5.0)], 0, 0, 10.0) == ("2.0000", :direct)
  expect p_arrival([(0, 5.0)], 0, 0, 0.0) == ("0.0000", :direct)
}

// The sines are 3/5 and 4/5, so each leg is 5 km long.
test "a ray bends by Snell's law" {
  expect p_arrival([(0, 3.0), (4000, 4.0)], 7000, 0, 7.0) == ("2.9167", :direct)
}

test "a head wave overtakes the direct ray at the crossover, which is 16 km here" {
  expect p_arrival([(0, 3.0), (4000, 5.0)], 0, 0, 15.9) == ("5.3000", :direct)
  expect p_arrival([(0, 3.0), (4000, 5.0)], 0, 0, 16.1) == ("5.3533", :head_wave(4000))
}

test "no head wave arrives inside its critical distance, though its formula is earlier" {
  expect p_arrival([(0, 3.0), (4000, 5.0)], 4000, 0, 0.0) == ("1.3333", :direct)
}

test "a head wave can run beneath a fast lid" {
  expect p_arrival([(0, 5.0), (1000, 3.0)], 5000, 5000, 26.0) == ("7.3333", :head_wave(1000))
}

// A number whose logarithm is spread evenly, so that small ones come up as often as large ones.
fn any_scale(edit rng: random.Rng, low: F64, high: F64) -> F64 {
  low * (high / low).pow(rng.float())
}

// Has slivers, slow layers under fast ones, and neighbours of the same speed or nearly so.
fn awkward_model(edit rng: random.Rng) -> Model {
  var rows = List<(Int, F64)>(), top = 0, speed = 5.0
  for _ in 0..=rng.below(12) {
    speed = match rng.below(5) {
      0 => speed
      1 => speed * (1.0 - any_scale(edit rng, 1e-15, 1e-3))
      2 => any_scale(edit rng, 0.021, 20.0)
      else => any_scale(edit rng, 2.0, 9.0)
    }

    rows.push((top, speed))
    top += any_scale(edit rng, 1.0, 400_000.0).to_int_clamped()
  }

  model_of(rows)
}

fn awkward_depth(edit rng: random.Rng, model: Model) -> Depth {
  boundary = model.layers[rng.below(model.layers.size)].top
  boundary + if rng.chance(0.5) { rng.below(3) - 1 } else { rng.below(20_000) - 10_000 }
}

test "every lane matches the plain solver, whatever its neighbours do" (seed: u32, phase: Phase) {
  var rng = random.new(seed)
  for _ in 0..10 {
    model = awkward_model(edit rng)
    source = awkward_depth(edit rng, model)
    station = awkward_depth(edit rng, model)
    band = Band.around(model, source, station)
    var volley = Volley(1), depths = [i32(source); lanes]
    for k in 1..lanes {
      volley.rays[0].distance[k] = F32(any_scale(edit rng, 0.001, 20_000.0))
      other = awkward_depth(edit rng, model).clamp(band.shallowest, band.deepest)
      if k % 2 == 0 and other < 5_000_000 { depths[k] = i32(other) }
    }

    Fans(model, band, [Receiver(model, phase, station)]).shoot(depths, edit volley)
    for k, time in volley.rays[0].time {
      distance = volley.rays[0].distance[k]
      plain = plain_rays.earliest_time(model, phase, depths[k], station, F64(distance))
      expect (F64(time) - plain).abs() <= 1e-5 * plain

      alone = arrival(model, phase, depths[k], station, distance)
      untuned = fans.Fan(model, phase, depths[k], station).arrival(distance)
      expect alone.seconds == time
      expect (F64(alone.seconds), alone.route) == (untuned.seconds, untuned.route)
    }
  }
}

// Receivers whose rays are alike are shot three at a time, and share the source's head waves.
test "each of many receivers matches the plain solver, in a volley that's used again" (seed: u32) {
  var rng = random.new(seed), volley = Volley(7)
  for _ in 0..3 {
    model = awkward_model(edit rng)
    (usual, source) = (awkward_depth(edit rng, model), awkward_depth(edit rng, model))
    receivers = List.filled_by(7, _ => {
      depth = if rng.chance(0.7) { usual } else { awkward_depth(edit rng, model) }
      Receiver(model, Phase.all[rng.below(2)], depth)
    })

    lowest = receivers.map(receiver => receiver.depth).max() else panic("there are receivers")
    for edit rays in volley.rays {
      for k in 0..lanes { rays.distance[k] = F32(any_scale(edit rng, 0.001, 20_000.0)) }
    }

    Fans(model, Band.around(model, source, lowest), receivers)
      .shoot([i32(source); lanes], edit volley)
    for index, receiver in receivers {
      (rays, k) = (volley.rays[index], rng.below(lanes))
      plain = plain_rays.earliest_time(
        model,
        receiver.phase,
        source,
        receiver.depth,
        F64(rays.distance[k]),
      )
      expect (F64(rays.time[k]) - plain).abs() <= 1e-5 * plain
    }
  }
}

// Newton's method is slowest where the slow legs run out, and a sliver has to carry the rest.
test "a ray that grazes a sliver of fast rock lands" {
  thickness = each(1, 1000, 30_000, 6_000_000)
  slow = each(0.02, 3.0, 7.9, 7.99999)
  model = model_of([(0, slow), (thickness, 8.0)])
  ray = DirectRay(model, :p, Band.around(model, thickness + 1, 0), 0)
  for step in -50..=50 {
    distance = ray.slow_reach * (1.0 + F32(step) * 0.0001)
    plain = plain_rays.earliest_time(model, :p, thickness + 1, 0, F64(distance))
    expect (F64(arrival(model, :p, thickness + 1, 0, distance).seconds) - plain).abs()
      <= 1e-5 * plain
  }
}

const mesh_columns = 121
const mesh_step = 0.5

// The quickest time to each point of a mesh, by any chain of straight hops along a level or to the
// next one. This knows nothing of Snell's law or of head waves.
fn quickest_hops(model: Model, levels: [Int], source_level: Size) -> List<List<F64>> {
  var times = List.filled(levels.size, List.filled(mesh_columns, F64.infinity()))
  times[source_level][0] = 0.0
  downward = List.filled_by(levels.size - 1, upper => upper)
  for column in 0..mesh_columns {
    for upper in downward + downward.reversed() {
      speed = plain_rays.speed_below(model, :p, levels[upper])
      for (from, to) in [
        (upper, upper),
        (upper + 1, upper + 1),
        (upper, upper + 1),
        (upper + 1, upper),
      ] {
        rise = F64(levels[from] - levels[to]) / 1000.0
        for start in 0..=column {
          run = F64(column - start) * mesh_step
          hop = (rise * rise + run * run).sqrt() / speed
          times[to][column] = min(times[to][column], times[from][start] + hop)
        }
      }
    }
  }

  times
}

test "no way through the rock is quicker than the prediction, and one is about as quick" (
  seed: u32,
) {
  var rng = random.new(seed)
  model = model_of([0, 6000, 12_000].map(top => (top, any_scale(edit rng, 3.0, 8.0))))
  levels = [0, 3000, 6000, 9000, 12_000, 15_000]
  source = rng.below(levels.size)
  for station, times in quickest_hops(model, levels, source) {
    for column, quickest in times {
      distance = F32(F64(column) * mesh_step)
      predicted = F64(arrival(model, :p, levels[source], levels[station], distance).seconds)
      expect quickest * 0.995 <= predicted <= quickest * 1.00001
    }
  }
}

test "inverse_sqrt is right to the last bit or so" {
  var x: F32 = 1.0
  while x < 1e16 {
    expect (F64(inverse_sqrt(x)) * F64(x).sqrt()).is_near(1.0, 1.5e-7)
    x *= 1.0001
  }
}
