// The search for a source. A narrowing grid finds the parts of the volume that fit well, and then a
// small moving grid settles on the best point.
import ./estimates { Estimator }
import ./grid { Grid, finest_cell }
import ./misfit { Point, Scorer, Trial }
import ./samples { Samples }

// The box that's searched, in metres. It goes `reach` each way from the centre.
pub data Volume { reach: Int, top: Int, floor: Int } where reach > 0 and top < floor

fn Volume.nearest(self, point: Point) -> Point {
  Point {
    east: point.east.clamp(-@reach, @reach),
    north: point.north.clamp(-@reach, @reach),
    depth: point.depth.clamp(@top, @floor),
  }
}

// Tries ever finer grids, and returns the cells whose misfit may be within a limit. `limit_for`
// gives that limit from the best misfit, and must rise with it.
pub fn narrow(edit scorer: Scorer, volume: Volume, limit_for: fn(F64) -> F64) -> Samples {
  var grid = Grid.covering(volume), parts = Grid.covering(volume), estimator = Estimator()
  var found = Samples(), limit = F64.infinity()
  while not grid.planes.is_empty() {
    limit = min(limit, limit_for(grid.estimate(edit scorer, edit estimator, volume)))
    found.add(grid, limit)
    if grid.size == finest_cell { break }

    grid.choose(edit scorer, limit)
    grid.split(volume, edit parts)
    swap(edit grid, edit parts)
  }

  found
}

fn neighbours(point: Point, step: Int, volume: Volume) -> List<Point> {
  var points = List<Point>()
  for down in -2..=2 {
    for north in -2..=2 {
      for east in -2..=2 {
        points.push(volume.nearest(Point {
          east: point.east + east * step,
          north: point.north + north * step,
          depth: point.depth + down * step,
        }))
      }
    }
  }

  points
}

// Moves a small grid to wherever the cost is least, until no step of a metre lowers it. The grid
// widens after each move, and narrows when it finds nothing better.
pub fn descend(
  edit scorer: Scorer,
  volume: Volume,
  start: Trial,
  first_step: Int,
  cost: fn(Trial) -> F64,
) -> Trial {
  var current = start, step = first_step
  while step > 0 {
    before = cost(current)
    for trial in scorer.score(neighbours(current.point, step, volume)) {
      if cost(trial) < cost(current) { current = trial }
    }

    step = if cost(current) < before { min(step + step / 2 + 1, first_step) } else { step / 2 }
  }

  current
}

// Moves from a good trial to the best point near it.
pub fn settle(edit scorer: Scorer, volume: Volume, start: Trial) -> Trial {
  descend(edit scorer, volume, start, 32 * finest_cell, trial => trial.misfit)
}

pub fn best_source(edit scorer: Scorer, volume: Volume) -> Trial {
  samples = narrow(edit scorer, volume, best => best)
  start = samples.best(edit scorer)
  settle(edit scorer, volume, start)
}
