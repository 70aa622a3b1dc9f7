import random
import ./layers { Layer, Model }
import ./quakes { centre, close_sites, crust, exact_picks, origin_time }
import ./readings { Pick }
import ./stations { Station }

const unbounded = [1e9; 3]
const backward = [-1e9; 3]

fn moved(point: Point, move: Triple) -> Point {
  metres = move.map(each => each.round().to_int_clamped())
  Point {
    east: point.east + metres[0],
    north: point.north + metres[1],
    depth: point.depth + metres[2],
  }
}

test "the best move from near a source leads to it, by direct rays or head waves" {
  source = quakes.southern_source
  sites = each(close_sites[..], [(0.0, 0.0), (190.0, 0.0), (60.0, 200.0), (-170.0, 130.0)][..])
  var scorer = Scorer(crust, exact_picks(source, sites, [:p, :s]), centre)
  bowl = around(edit scorer, [moved(source, [60.0, -40.0, 50.0])])[0]
  move = bowl.best_move(backward, unbounded, 0.0)
  expect moved(bowl.source.point, move) == source
  expect bowl.gain(move).is_near(bowl.source.misfit, 0.01 * bowl.source.misfit)
}

test "a move stops at a bound, and the other axes make up for it" {
  source = Trial { point: Point { east: 0, north: 0, depth: 0 }, origin: 0.0, misfit: 100.0 }
  curve = [[2.0, 0.0, 1.0], [0.0, 0.0, 0.0], [1.0, 0.0, 2.0]]
  bowl = Bowl { source, pull: [6.0, 0.0, 12.0], curve }
  expect moved(source.point, bowl.best_move(backward, unbounded, 0.0))
    == Point { east: 0, north: 0, depth: 6 }
  expect moved(source.point, bowl.best_move(backward, [9.0, 9.0, 2.0], 0.0))
    == Point { east: 2, north: 0, depth: 2 }
}

// The stations are above the source, below it, and in boreholes under a fast lid.
test "a bowl foretells the misfit, whichever way the rays set out" (seed: u32) {
  var rng = random.new(seed)
  layers = [(0, 7.0), (1000, 3.0), (9000, 5.0)].map(((top, speed)) => Layer {
    top,
    p_speed: speed,
    s_speed: speed / 1.7,
  })

  model = Model { layers }
  picks = [(1.0, -500), (2.0, 8000), (25.0, 1500), (-30.0, 1200), (-3.0, 7000)].map(
    ((east, depth)) => Pick {
      station: Station { place: quakes.place(east, 0.3 * F64(depth % 7)), depth },
      phase: :p,
      time: origin_time + 1ms * rng.below(5000),
      error: 0.1,
    }
  )
  var scorer = Scorer(model, picks, centre)
  start = Point { east: rng.between(-500, 500), north: 900, depth: rng.between(2000, 3000) }
  bowl = around(edit scorer, [start])[0]
  for move in [[10.0, 0.0, 0.0], [0.0, 10.0, 0.0], [0.0, 0.0, 10.0]] {
    gain = bowl.source.misfit - scorer.score([moved(start, move)])[0].misfit
    expect bowl.gain(move).is_near(gain, 0.001 * bowl.source.misfit.sqrt())
  }
}
