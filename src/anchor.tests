import random
import ./globe { Frame, Place }
import ./quakes
import ./readings { Pick }
import ./stations { Station }

// Returns the largest share of its bound that any forecast's error takes up.
simd fn worst_share(edit scorer: Scorer, point: Point, edit rng: random.Rng) -> F64 {
  band = scorer.band(point.depth)
  if band.is_single_depth() { return 0.0 }
  var anchor = Anchor(), worst = 0.0
  bundles = expansion.bundles(edit scorer, band)
  anchor.set(scorer, bundles, band, point)
  for scale in 0..15 {
    span = 1 << scale
    depth =
      (point.depth + rng.below(2) * rng.between(-span, span)).clamp(band.shallowest, band.deepest)
    var east = copy zeros, north = copy zeros, points = List<Point>()
    for k in 0..lanes {
      (x, y) = (rng.between(-span, span) >> (k / 4), rng.between(-span, span) >> (k / 4))
      (east[k], north[k]) = (F32(x) * 0.001, F32(y) * 0.001)
      points.push(Point { east: point.east + x, north: point.north + y, depth })
    }

    var downs = [F32(0); depth_count], forecast = Forecast {}, switches = Switches()
    level = rng.below(depth_count)
    downs[level] = F32(depth - point.depth) * 0.001
    anchor.forecast(
      east,
      north,
      downs,
      level + 1,
      F32(span) * 0.00174,
      edit switches,
      (_, made) => { forecast = made },
    )
    for k, trial in scorer.score(points) {
      misfit_error = (trial.misfit - anchor.misfit - F64(forecast.misfit[k])).abs()
      origin_error = (trial.origin - anchor.origin - F64(forecast.origin[k])).abs()
      worst = max(
        worst,
        max(
          misfit_error / F64(forecast.misfit_error[k]),
          origin_error / F64(forecast.origin_error[k]),
        ),
      )
    }
  }

  worst
}

fn scene_share(seed: u32) -> F64 {
  var rng = random.new(seed)
  scene = quakes.random_scene(edit rng)
  model = scene.locator.model

  // With few picks, one pick's slip can't hide behind the margins of the others.
  picks = scene.picks.first_items(if rng.chance(0.5) { 2 } else { 20 })
  var scorer = Scorer(model, picks, quakes.centre)
  boundary = model.layers[rng.below(model.layers.size)].top
  depths: List<Int> = [scene.source.depth, boundary, boundary + 1, boundary + rng.below(500)]
  depths.map(depth => worst_share(edit scorer, Point { ..scene.source, depth }, edit rng)).max()
    else panic("there are depths")
}

test "a score is within the forecast's bounds, after a move of any length" (seed: u32) {
  expect scene_share(seed) <= 1.0
}

test "a ray that's close to its critical angle bends more than its own leg would" {
  expect scene_share(each(36836, 6773, 1417, 14366)) <= 1.0
}

// Three arrays of 40 stations each, which are within so many km of one another.
fn array_share(seed: u32, width: F64) -> F64 {
  var rng = random.new(seed), picks = List<Pick>()
  scene = quakes.random_scene(edit rng)
  for pick in scene.picks.first_items(3) {
    frame = Frame.around(pick.station.place)
    for _ in 0..40 {
      place = Place.at(frame.position(width * rng.float(), width * rng.float()))
      picks.push(Pick { ..pick, station: Station { ..pick.station, place } })
    }
  }

  var scorer = Scorer(scene.locator.model, picks, quakes.centre)
  worst_share(edit scorer, scene.source, edit rng)
}

test "the bounds hold for an array, whose stations are all rounded alike" (seed: u32) {
  set_time_limit(120s)
  expect array_share(seed, [0.0, 0.03, 2.0][seed % 3]) <= 1.0
}

test "the rounding in 40 stations at one site doesn't average out" {
  expect array_share(each(0, 1, 2, 3), 0.0) <= 1.0
}
