// The search for a source. A narrowing grid finds the parts of the volume that fit well, and then a
// small moving grid settles on the best point. solution.stet says how the later stages follow.
import ./descent { Walker }
import ./estimates { Estimator }
import ./grid { Grid, finest_cell }
import ./guide { Guide }
import ./misfit { Scorer, Trial }
import ./samples { Samples }

// The box that's searched, in metres. It goes `reach` each way from the centre.
pub data Volume { reach: Int, top: Int, floor: Int } where reach > 0 and top < floor

// Tries ever finer grids, and returns the cells whose misfit may be within a limit. `limit_for`
// gives that limit from the best misfit, and must rise with it.
pub fn narrow(edit scorer: Scorer, volume: Volume, limit_for: fn(F64) -> F64) -> Samples {
  var grid = Grid.covering(volume), parts = Grid.covering(volume), estimator = Estimator()
  var found = Samples(), limit = F64.infinity()
  while not grid.planes.is_empty() {
    limit = min(limit, limit_for(grid.estimate(edit scorer, edit estimator, volume)))
    found.add(grid, limit)
    if grid.size == finest_cell { break }

    grid.choose(edit scorer, limit)
    grid.split(volume, edit parts)
    swap(edit grid, edit parts)
  }

  found
}

// Moves from a good trial to the best point near it.
pub fn settle(edit scorer: Scorer, edit guide: Guide, volume: Volume, start: Trial) -> Trial {
  var walkers = [Walker(:best_fit, start, 32 * finest_cell)]
  descent.descend(edit walkers, edit scorer, edit guide, volume)
  walkers[0].current
}

pub fn best_source(edit scorer: Scorer, volume: Volume) -> Trial {
  samples = narrow(edit scorer, volume, best => best)
  start = samples.best(edit scorer)
  var guide = Guide()
  settle(edit scorer, edit guide, volume, start)
}
