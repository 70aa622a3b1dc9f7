import random
import ./quakes { centre, close_sites, crust, exact_picks, picks_at, usual_source }

test "the true source has no misfit, and the true origin time" {
  picks = picks_at(6)
  var scorer = Scorer(crust, picks, centre)
  trial = scorer.score([usual_source])[0]
  expect trial.misfit < 1e-6
  expect (scorer.source(trial).time - quakes.origin_time).abs() < 20us

  late = Pick { ..picks[3], time: picks[3].time + 2s }
  expect scorer.source(trial).predict(crust, late).residual.is_near(2.0, 1e-4)
}

test "scores match a plain sum, however the points fill the lanes" (seed: u32) {
  var rng = random.new(seed), points = List<Point>()
  for depth in [0, 16_000, rng.below(60_000)] {
    for _ in 0..rng.below(2 * lanes + 2) {
      points.push(Point {
        east: rng.between(-200_000, 200_000),
        north: rng.between(-9000, 9000),
        depth,
      })
    }
  }

  sites = close_sites[..2]
  picks = picks_at(sites.size)
  var scorer = Scorer(crust, picks, centre)
  trials = scorer.score(points)
  expect trials.map(trial => trial.point) == points
  for trial in trials {
    var weights = 0.0, sum = 0.0, squares = 0.0
    for index, predicted in exact_picks(trial.point, sites, Phase.all) {
      late = (picks[index].time - predicted.time).float_seconds()
      weight = predicted.error.powi(-2)
      (weights, sum, squares) =
        (weights + weight, sum + weight * late, squares + weight * late * late)
    }

    expect trial.misfit.sqrt().is_near((squares - sum * sum / weights).sqrt(), 0.001)
  }
}

test "a wild pick doesn't move the origin time of the absolute norm" {
  var picks = picks_at(6)
  picks[each(0, 5)].time -= 24h
  var scorer = Scorer(crust, picks, centre, :absolute)
  trial = scorer.score([usual_source])[0]
  expect trial.misfit.is_near(86_400.0, 1e-4)
  expect (scorer.source(trial).time - quakes.origin_time).abs() < 20us
}

test "no move raises a misfit past its bound" (east: i16, north: i16, depth: u16, norm: Norm) {
  start = Point { east: 0, north: 9000, depth: 0 }
  var scorer = Scorer(crust, exact_picks(start, close_sites[..3], Phase.all), centre, norm)
  moved = km(east).hypot(km(north)).hypot(km(depth))
  trials = scorer.score([start, Point { east, north: start.north + north, depth }])
  expect trials[1].misfit <= scorer.worst_within(moved, trials[0].misfit) + 1e-9
}

// The grid drops a whole shell by this bound, with the rock at each cell's own depths.
test "no move within a cell raises a misfit past the bound for its own rock" (
  seed: u32,
  norm: Norm,
) {
  var rng = random.new(seed)
  scene = quakes.inverted_scene(edit rng)
  model = scene.locator.model
  var scorer = Scorer(model, scene.picks, centre, norm)
  for scale in 4..16 {
    half = 1 << scale
    boundary = model.layers[rng.below(model.layers.size)].top
    near = if rng.chance(0.5) { scene.source.depth } else { boundary }
    depth = max(near + rng.between(-half, half), half)
    inside = Point { ..scene.source, depth: depth + rng.between(-half, half) }
    middle = Point {
      east: inside.east + half * (2 * rng.below(2) - 1),
      north: inside.north - half,
      depth,
    }

    trials = scorer.score([inside, middle])
    expect trials[1].misfit
      <= scorer.worst_within(km(2 * half) * 0.87, trials[0].misfit, depth - half, depth + half)
  }
}
