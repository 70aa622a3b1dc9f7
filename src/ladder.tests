import ./quakes { centre, close_sites, crust, exact_picks, volume }

test "there's a rung at each end of a layer, and none outside the volume" {
  shallow = Volume { ..volume, floor: 3002 }
  ends = List
    .filled_by(4, layer => rungs(crust, volume, layer))
    .map(depths => (depths.first(), depths.last()))
  expect ends == [(0, 3000), (3001, 16_000), (16_001, 33_000), (33_001, 63_000)]
  expect rungs(crust, shallow, 1) == [3001, 3002]
  expect rungs(crust, shallow, 2) == []
}

test "an epicentre slides to a source on a rung, from far away" {
  source = Point { east: 4000, north: -9000, depth: each(0, 3000, 16_001) }
  var scorer = Scorer(crust, exact_picks(source, close_sites, [:p, :s]), centre)
  found = fits(edit scorer, volume, Point { east: -10_000, north: 10_000, depth: 0 }, 4.0)
  expect scorer.score(found).all(trial => trial.misfit <= 4.0)
  expect found.any(
    point => point.depth == source.depth
      and (point.east - source.east).abs() <= 30
      and (point.north - source.north).abs() <= 30
  )
}
