import random
import ./layers { Phase }
import ./misfit { Point }
import ./quakes { close_sites, exact_picks, far_sites, locator }

const source = Point { east: 14_000, north: -9000, depth: 11_000 }

test "close stations pin down the depth" {
  found = locator.locate(exact_picks(source, close_sites, Phase.all))
  expect found.verdict is :pinned_down and found.warnings.is_empty()
  expect globe.distance_km(found.source.epicentre, quakes.place(14.0, -9.0).position()) < 0.005
  expect (found.source.depth - source.depth).abs() <= 5
  expect (found.source.time - quakes.origin_time).abs() < 1ms
}

test "distant stations don't, though they fit perfectly" {
  found = locator.locate(exact_picks(source, far_sites, [:p]))
  expect found.solution.best.misfit < 1e-3
  expect found.verdict is :too_wide
}

test "S picks at distant stations narrow the range, but with a warning" {
  found = locator.locate(exact_picks(source, far_sites, Phase.all))
  expect found.verdict is :pinned_down and found.warnings == [:no_close_station]
}

test "a range that's only narrow because the search ended isn't pinned down" {
  volume =
    each(Volume { ..locator.volume, floor: 5000 }, Volume { ..locator.volume, reach: 13_900 })
  found = Locator { ..locator, volume }.locate(exact_picks(source, close_sites, Phase.all))
  expect found.solution.depth.high - found.solution.depth.low < locator.depth_span
  expect found.verdict is :cut_short
}

test "two stations leave a ring of sources, and four in one spot leave a dome" {
  sites: List<(F64, F64)> = if each(true, false) {
    copy close_sites[..2]
  } else {
    List.filled(4, (0.0, 0.0))
  }

  found = locator.locate(exact_picks(source, sites, Phase.all))
  expect found.verdict is :too_wide and found.warnings.has(:few_stations)
}

test "picks that no source explains get a warning" {
  var picks = exact_picks(source, close_sites[..3], Phase.all)
  picks[0].time += each(10s, 24h * 365_000)
  found = locator.locate(picks)
  expect found.warnings.has(:poor_fit) and found.verdict is not :pinned_down
}

test "a source above the first layer gets a warning" {
  volume = Volume { ..locator.volume, top: 11_500 }
  found = Locator { ..locator, volume }.locate(exact_picks(source, close_sites, Phase.all))
  expect found.warnings == [:at_surface]
}

test "a narrow range around a source that doesn't fit isn't pinned down" {
  var picks = exact_picks(source, close_sites, Phase.all)
  for edit pick in picks { pick.error = 0.005 }
  picks[0].time += 300ms
  found = locator.locate(picks)
  expect found.solution.depth.high - found.solution.depth.low < locator.depth_span
  expect found.verdict is :nothing_fits
}

// The stations are 2.5 km up a volcano, and the table starts at sea level.
test "a source inside a volcano isn't pinned down at the top of the table" {
  sites = close_sites.map(((east, north)) => (east / 5.0, north / 5.0))
  picks = exact_picks(Point { east: 500, north: 500, depth: -1000 }, sites, Phase.all, 2500)
  found = locator.locate(picks)
  expect found.solution.depth.low == 0.0 and found.solution.depth.high < 1000.0
  expect found.verdict is :cut_at_top

  // A search that starts at the stations finds it.
  higher = Locator { ..locator, volume: Volume { ..locator.volume, top: -2500 } }.locate(picks)
  expect higher.verdict is :pinned_down and (higher.source.depth + 1000).abs() <= 5
}

test "a range may reach the top if there's little or no rock above it" {
  (elevation, verdict) = each(
    (0, DepthVerdict.pinned_down),
    (100, DepthVerdict.pinned_down),
    (1000, DepthVerdict.cut_at_top),
  )
  sites = close_sites.map(((east, north)) => (east / 5.0, north / 5.0))
  picks = exact_picks(Point { east: 1500, north: 1500, depth: 500 }, sites, Phase.all, elevation)
  found = locator.locate(picks)
  expect found.solution.depth.low == 0.0 and found.verdict == verdict
}

// The times are exact, so the true source is in any range that's complete.
test "a range that's pinned down holds the true depth, wherever the search ends" (seed: u32) {
  set_time_limit(120s)
  var rng = random.new(seed)
  elevation = rng.below(3000)
  truth = Point {
    east: rng.between(-3000, 3000),
    north: rng.between(-3000, 3000),
    depth: rng.between(-elevation, 6000),
  }

  top = rng.between(-3000, 3000)
  volume = Volume { reach: rng.between(1000, 9000), top, floor: top + rng.between(1000, 12_000) }
  sites = close_sites.map(((east, north)) => (east / 5.0, north / 5.0))
  found = Locator { ..locator, volume }.locate(exact_picks(truth, sites, Phase.all, elevation))
  depths = found.solution.depth
  slack = 0.1 * (depths.high - depths.low)
  expect found.verdict is not :pinned_down
    or depths.low - slack <= F64(truth.depth) <= depths.high + slack
}
