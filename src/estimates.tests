import random
import ./misfit { Norm, Point }
import ./quakes

test "the bounds hold every score, however far the sources spread" (seed: u32, norm: Norm) {
  var rng = random.new(seed)
  scene = quakes.random_scene(edit rng)
  var scorer = Scorer(scene.locator.model, scene.picks, quakes.centre, norm)
  var estimator = Estimator(), found = List<Estimates>()
  for scale in 0..20 {
    span = 1 << scale
    var block = Block { east: [0; lanes], north: [0; lanes] }
    for k in 0..lanes {
      block.east[k] = i32(scene.source.east + rng.between(-span, span))
      block.north[k] = i32(scene.source.north + rng.between(-span, span))
    }

    boundary = scene.locator.model.layers[rng.below(scene.locator.model.layers.size)].top
    depths: List<Depth> = [boundary, scene.source.depth, scene.source.depth + rng.below(span)]
    planes = depths.sorted().map(depth => Plane { depth, first_block: 0, block_count: 1 })
    estimator.estimate(edit scorer, [block], planes, rng.between(2, 8), edit found)
    for index, plane in planes {
      bounds = found[index]
      points = List.filled_by(lanes, k => Point {
        east: block.east[k],
        north: block.north[k],
        depth: plane.depth,
      })

      for k, trial in scorer.score(points) {
        expect F64(bounds.low[k]) <= trial.misfit <= F64(bounds.high[k])
        expect trial.origin.is_near(F64(bounds.origin[k]), F64(bounds.origin_error[k]))
      }
    }
  }
}

test "the bounds are close, or they'd save no work" {
  var scorer = Scorer(quakes.crust, quakes.picks_at(6), quakes.centre, each(Norm.all))
  var estimator = Estimator(), found = List<Estimates>()
  var block = Block { east: [0; lanes], north: [-3000; lanes] }
  for k in 0..lanes { block.east[k] = i32(5000 + 200 * k) }
  estimator.estimate(
    edit scorer,
    [block],
    [Plane { depth: 11_000, first_block: 0, block_count: 1 }],
    8,
    edit found,
  )
  for k in 0..lanes { expect found[0].high[k] < 1.02 * found[0].low[k] }
}
