import random
import ./layers { Phase }
import ./misfit { Point }
import ./quakes { centre, close_sites, crust, exact_picks, far_sites, southern_source, volume }

fn solve(take scorer: Scorer, within: Volume) -> Solution {
  var begun = Search(scorer, within)
  begun.solution()
}

test "the limit is 4 above the best misfit, or more if the picks disagree" {
  expect misfit_limit(0.0, 4) == 4.0
  expect misfit_limit(1.0, 10) == 5.0
  expect misfit_limit(18.0, 10) == 30.0
}

// How far a value lies outside a span, as a share of its width. It's negative for one inside.
fn Span.overshoot(self, value: F64) -> F64 { max(@low - value, value - @high) / (@high - @low) }

fn Span.is_near(self, values: [F64], tolerance: F64) -> Bool {
  ordered = values.sorted()
  @low.is_near(ordered[0], tolerance) and @high.is_near(ordered[ordered.size - 1], tolerance)
}

test "the range matches a plain scan of every 100 m" {
  var scorer = Scorer(crust, exact_picks(southern_source, close_sites, Phase.all), centre)
  var points = List<Point>()
  for depth in 8000..14_000 by 100 {
    for east in 2500..5500 by 100 {
      for north in -10_500..-7500 by 100 { points.push(Point { east, north, depth }) }
    }
  }

  fitting = scorer.score(points).filter(trial => trial.misfit <= 4.0)
  found = solve(scorer, volume)
  expect found.east.is_near(fitting.map(trial => F64(trial.point.east)), 100.0)
  expect found.north.is_near(fitting.map(trial => F64(trial.point.north)), 100.0)
  expect found.depth.is_near(fitting.map(trial => F64(trial.point.depth)), 100.0)

  // Shifting the origin adds to the residuals of six P picks of 0.1 s and six S picks of 0.2 s.
  var origins = List<F64>()
  for trial in fitting {
    for ms in -100..=100 {
      shift = F64(ms) / 1000.0
      if trial.misfit + 750.0 * shift * shift <= 4.0 { origins.push(trial.origin + shift) }
    }
  }

  expect found.origin.is_near(origins, 0.003)
}

test "head waves alone leave the whole crust in range" {
  found = solve(Scorer(crust, exact_picks(southern_source, far_sites, [:p]), centre), volume)
  expect found.depth.low == 0.0 and found.depth.high > 33_000.0
}

test "stations in a line leave the source's mirror image in range" {
  line = [(0.0, 0.0), (-20.0, 0.0), (15.0, 0.0), (35.0, 0.0)]
  found = solve(Scorer(crust, exact_picks(southern_source, line, Phase.all), centre), volume)
  expect found.north.low < -9000.0 and found.north.high > 9000.0
}

// The edges are found by a search, which can stop a little short of the tip of a thin region.
test "a random walk among the sources that fit stays within a tenth of the range" (seed: u32) {
  set_time_limit(120s)
  var rng = random.new(seed)
  quake = quakes.random_quake(edit rng)
  var scorer = Scorer(crust, quake.picks, centre)
  found = solve(scorer, volume)
  var at = quake.source
  for _ in 0..1000 {
    stride = 1 << rng.below(15)
    point = Point {
      east: (at.east + rng.between(-stride, stride)).clamp(-volume.reach, volume.reach),
      north: (at.north + rng.between(-stride, stride)).clamp(-volume.reach, volume.reach),
      depth: (at.depth + rng.between(-stride, stride)).clamp(volume.top, volume.floor),
    }

    trial = scorer.score([point])[0]
    if trial.misfit > misfit_limit(found.best.misfit, quake.picks.size) { continue }
    at = point
    expect found.east.overshoot(F64(at.east)) <= 0.1 and found.north.overshoot(F64(at.north)) <= 0.1
    expect found.depth.overshoot(F64(at.depth)) <= 0.1
      and found.origin.overshoot(trial.origin) <= 0.1
  }
}
