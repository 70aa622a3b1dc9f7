import random
import ./layers { Phase }
import ./misfit { Norm, Point }
import ./plain/grids
import ./plain/scores
import ./quakes { centre, close_sites, crust, exact_picks, volume }

fn find(source: Point, sites: quakes.Sites, phases: [Phase], within: Volume = volume) -> Point {
  var scorer = Scorer(crust, exact_picks(source, sites, phases), centre)
  best_source(edit scorer, within).point
}

fn metres_apart(a: Point, b: Point) -> Int {
  max(max((a.east - b.east).abs(), (a.north - b.north).abs()), (a.depth - b.depth).abs())
}

test "exact times lead back to their source" {
  source = each(
    Point { east: 4321, north: -2987, depth: 11_111 },
    Point { east: -900, north: 750, depth: 0 },
    Point { east: 8000, north: 8000, depth: 33_000 },
    Point { east: 40_000, north: -150_000, depth: 120_000 },
  )
  expect metres_apart(find(source, close_sites, Phase.all), source) <= 5
}

test "a source is found inside a network that's far smaller than the first cells" {
  source = Point { east: 310, north: -220, depth: 640 }
  sites = close_sites.map(((east, north)) => (east / 20.0, north / 20.0))
  expect metres_apart(find(source, sites, [:p]), source) <= 5
}

test "the search stays in its volume, even if that's a single cell" {
  source = Point { east: 9000, north: 0, depth: 20_000 }
  size = each(1, 3000)
  found = find(source, close_sites, Phase.all, Volume { reach: size, top: 0, floor: size })
  expect found.east == size and found.north.abs() <= size and 0 <= found.depth <= size
}

// How much worse the search does than a descent from the true source.
fn shortfall(seed: u32) -> F64 {
  var rng = random.new(seed)
  quake = quakes.random_quake(edit rng)
  var scorer = Scorer(crust, quake.picks, centre)
  truth = scorer.score([quake.source])[0]
  var guide = Guide()
  near_truth = settle(edit scorer, edit guide, volume, truth)
  best_source(edit scorer, volume).misfit - near_truth.misfit
}

test "the best source fits no worse than the best point near the true one" (seed: u32) {
  set_time_limit(120s)
  expect shortfall(seed) <= 0.1
}

test "a wide plain of fair fits doesn't hide a small pit of better ones" {
  expect shortfall(each(1574887800, 9035, 2270)) <= 0.1
}

test "the best cell is the one that scoring every cell finds" (seed: u32, norm: Norm) {
  set_time_limit(120s)
  var rng = random.new(seed)
  scene = quakes.random_scene(edit rng)
  (model, within) = (scene.locator.model, scene.locator.volume)
  var scorer = Scorer(model, scene.picks, centre, norm)
  samples = narrow(edit scorer, within, best => best)
  plain = grids.narrow(scores.Scorer(model, scene.picks, centre, norm), within, best => best)
  expect samples.best(edit scorer) == grids.best_of(plain)
}
