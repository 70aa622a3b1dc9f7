import random
import ./layers { Phase }
import ./misfit { Point }
import ./quakes { close_sites, exact_picks, locator, picks_at, usual_source }

// Delays some of the picks, and returns the positions of those that are then rejected.
fn rejected(take picks: List<Pick>, delays: [(Int, Duration)]) -> List<Int> {
  for (index, delay) in delays { picks[index].time += delay }
  outliers = find(picks, locator).outliers
  List.filled_by(picks.size, index => index).filter(index => outliers.has(picks[index]))
}

test "one wild pick is rejected, and no other" {
  index = each(0, 1, 11)
  expect rejected(picks_at(6), [(index, each(2s, -1m, 24h * 365))]) == [index]
}

test "wild picks can't hide each other" {
  expect rejected(picks_at(6), [(2, 7h), (3, 7h), (8, -3s)]) == [2, 3, 8]
}

test "a pick that's late by less than five of its errors is kept" {
  expect rejected(picks_at(6), [(5, each(0s, 950ms))]) == []
  expect rejected(picks_at(6), [(5, 1050ms)]) == [5]
}

test "if all the picks are rough, none is singled out" {
  delays = List.filled_by(12, index => (index, 400ms * (index * 7 % 5)))
  expect rejected(picks_at(6), delays) == []
}

test "it takes six picks to say which is wrong" {
  expect rejected(exact_picks(usual_source, close_sites[..5], [:p]), [(1, 1m)]) == []
  expect rejected(exact_picks(usual_source, close_sites, [:p]), [(1, 1m)]) == [1]
}

test "an early pick from a distant station doesn't drag the search there" {
  picks = picks_at(6) + exact_picks(usual_source, [(1500.0, 0.0)], [:p])
  expect rejected(picks, [(12, -5m)]) == [12]
}

test "picks from one source never clash, but one that's a minute late does" (seed: u32) {
  var rng = random.new(seed)
  far = Point { east: rng.between(-9_000_000, 9_000_000), north: 0, depth: rng.below(50_000) }
  expect not has_clash(exact_picks(far, close_sites, Phase.all), locator.model)

  var picks = picks_at(6)
  picks[rng.below(picks.size)].time += 1m
  expect has_clash(picks, locator.model)
}

test "picks that all but miss one source never clash, in any table" (seed: u32) {
  var rng = random.new(seed)
  quakes.Scene { locator: setting, source: truth, picks: noisy } = quakes.random_scene(edit rng)
  epicentre = quakes.place(km(truth.east), km(truth.north)).position()
  found = misfit.Source { epicentre, depth: truth.depth, time: quakes.origin_time }
  picks = noisy.map(pick => {
    miss = agreement * pick.error * if rng.chance(0.5) { 1.0 } else { -1.0 }
    shift = Duration.from_float_seconds(miss - found.predict(setting.model, pick).residual)
      else panic("it's finite")
    Pick { ..pick, time: pick.time + shift }
  })

  expect not has_clash(picks, setting.model)
}

test "a pick that's out by a few seconds clashes with the other phase at its station" {
  var picks = picks_at(6)
  picks[each(0..12)].time += each(-4s, 4s)
  expect has_clash(picks, locator.model)
}

test "the P at a station isn't rejected in place of its wild S" {
  expect rejected(picks_at(4), [(5, each(-4s, -7s))]) == [5]
}

test "the P at a station isn't rejected along with its wild S" {
  (index, delay) = each((1, -4s), (5, -10s))
  expect rejected(picks_at(4), [(index, delay)]) == [index]
}

// One of eight exact picks is made wild. It may go unnoticed, but no other should take the blame.
fn check_blame(edit rng: random.Rng) {
  truth = Point {
    east: rng.between(-8000, 8000),
    north: rng.between(-8000, 8000),
    depth: rng.between(1000, 30_000),
  }

  var picks = exact_picks(truth, close_sites[..4], Phase.all)
  wild = rng.below(picks.size)
  picks[wild].time += 1ms * rng.between(3000, 15_000) * if rng.chance(0.5) { 1 } else { -1 }
  outliers = find(picks, locator).outliers
  found = locator.locate(picks.filter(pick => not outliers.has(pick)))
  for pick in outliers {
    expect found.source.predict(locator.model, pick).residual.abs() > 3.0 * pick.error
    expect pick == picks[wild] or not found.warnings.has(:poor_fit)
  }
}

test "a rejected pick disagrees with the location, and isn't blamed for another's fault" (
  seed: u32,
) {
  set_time_limit(120s)
  var rng = random.new(seed)
  check_blame(edit rng)
}

test "a clash never rules out the chi-square that a search finds" (seed: u32) {
  set_time_limit(120s)
  var rng = random.new(seed)
  scene = if rng.chance(0.5) { quakes.small_scene(edit rng) } else { quakes.random_scene(edit rng) }
  misfit = scene.locator.search(scene.picks).best.misfit
  expect not has_clash(scene.picks, scene.locator.model, misfit.sqrt())
}
