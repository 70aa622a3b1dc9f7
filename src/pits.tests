// Looks for the places that a search has missed, in tables where the misfit has separate pits. This
// shares nothing with the search but the scorer, and it's told where the event really was.
import random
import ./layers { Model, km }
import ./misfit { Point, Scorer, Trial }
import ./quakes { Scene }
import ./solution { Solution, Span }

// The best fit at the start's depth that a square of 25 points can walk to.
fn slide(edit scorer: Scorer, start: Point, reach: Int) -> Trial {
  var best = scorer.score([start])[0], step = 2048
  for _ in 0..200 {
    points = List.filled_by(25, index => Point {
      east: (best.point.east + (index / 5 - 2) * step).clamp(-reach, reach),
      north: (best.point.north + (index % 5 - 2) * step).clamp(-reach, reach),
      depth: start.depth,
    })

    next = scorer.score(points).min_by(trial => trial.misfit) else panic("there are points")
    if next.misfit < best.misfit { (best, step) = (next, step + step / 2 + 1) } else { step /= 2 }
    if step == 0 { break }
  }

  best
}

// Depths through each layer, and just inside each of its ends.
fn depths_to_try(model: Model) -> List<Int> {
  var depths = List<Int>()
  for index, layer in model.layers {
    bottom = min(model.bottom(index), layer.top + 20_000)
    for part in 0..16 { depths.push(layer.top + (bottom - layer.top) * part / 16) }
    depths.append([layer.top + 10, bottom - 10])
  }

  depths
}

// The best fits at many depths, near the true epicentre and near the one that was found.
fn probe(scene: Scene, found: Point) -> List<Trial> {
  var scorer = quakes.scorer_for(scene.picks, scene.locator.model), trials = List<Trial>()
  truth = quakes.place(km(scene.source.east), km(scene.source.north)).position()
  (east, north) = scorer.frame.on_map(truth - scorer.frame.origin)
  reach = scene.locator.volume.reach
  metres = [east, north].map(each => (each * 1000.0).to_int_clamped(-reach, reach))
  for depth in [scene.source.depth] + depths_to_try(scene.locator.model) {
    trials.push(slide(edit scorer, Point { east: metres[0], north: metres[1], depth }, reach))
    trials.push(slide(edit scorer, Point { ..found, depth }, reach))
  }

  trials
}

// Whether a span reaches a coordinate, give or take a tenth of its width.
fn reaches(span: Span, metres: Int) -> Bool {
  slack = 0.1 * (span.high - span.low + 1.0)
  span.low - slack <= F64(metres) <= span.high + slack
}

fn check_scene(scene: Scene) {
  Solution { best, east, north, depth, .. } = scene.locator.locate(scene.picks).solution
  expect depth.low <= F64(best.point.depth) <= depth.high
  limit = best.misfit + 4.0 * max(1.0, best.misfit / F64(max(scene.picks.size - 4, 1)))
  for Trial { point, misfit, .. } in probe(scene, best.point) {
    expect misfit >= best.misfit - 0.1
    if misfit > limit { continue }
    expect reaches(east, point.east) and reaches(north, point.north) and reaches(depth, point.depth)
  }
}

fn check_nothing_is_missed(seed: u32) {
  var rng = random.new(seed)
  check_scene(quakes.inverted_scene(edit rng))
}

fn check_ordinary_crust(seed: u32) {
  var rng = random.new(seed)
  check_scene(quakes.uneven_scene(edit rng))
}

// About one seed in 5,000 fails, and each is a real miss, which rule 5 allows. The worst known are
// 52342 here, and 21834 in the ordinary crust.
test "no pit fits clearly better than the best source, or lies outside its range" (seed: u32) {
  set_time_limit(120s)
  check_nothing_is_missed(seed)
}

test "a better fit in a thin pit is found" {
  set_time_limit(120s)
  check_nothing_is_missed(each(5593, 787, 5826))
}

test "the range takes in a thin pit at a boundary" {
  set_time_limit(120s)
  check_nothing_is_missed(each(1445, 1898, 23154))
}

test "a pit between two rungs of the ladder is found" {
  set_time_limit(120s)
  check_nothing_is_missed(each(17737, 31670))
}

test "nothing is missed in an ordinary crust, where only some picks are sharp" (seed: u32) {
  set_time_limit(120s)
  check_ordinary_crust(seed)
}

test "a pit far from the best epicentre, or only just within the limit, is found" {
  set_time_limit(120s)
  check_ordinary_crust(each(6517, 5122, 5391))
}

fn check_sharp_picks(seed: u32) {
  var rng = random.new(seed)
  check_scene(quakes.sharp_scene(edit rng))
}

test "nothing is missed, however small the errors are" (seed: u32) {
  set_time_limit(120s)
  check_sharp_picks(seed)
}

test "a pit that slips between the cells and the rungs is found" {
  set_time_limit(120s)
  check_sharp_picks(13_009_278)
}

test "the range reaches the tip of a pit that's too thin to walk along" {
  set_time_limit(120s)
  check_sharp_picks(each(443, 908, 2372, 4481))
}
