// The search as it was before tuning. It shoots rays from every point that it comes across.
import sorted
import ../layers { km }
import ../misfit { Point, Trial }
import ../search { Volume }
import ./scores { Scorer }

// How many cells of each shell are split. Keeping many follows a long valley, or several separate
// sources, where narrowing around the best cell alone would settle on the wrong one.
const beam_width = 128

// In metres. Sizes are powers of two, so that a cell's centre is a whole number.
const finest_cell = 32

fn nearest(volume: Volume, point: Point) -> Point {
  Point {
    east: point.east.clamp(-volume.reach, volume.reach),
    north: point.north.clamp(-volume.reach, volume.reach),
    depth: point.depth.clamp(volume.top, volume.floor),
  }
}

// Cubes of one size, by their centres, in order of depth.
data Grid { size: Int, cells: List<Point> }

fn Grid.covering(volume: Volume) -> Grid {
  var size = finest_cell
  while size < max(2 * volume.reach, volume.floor - volume.top) { size *= 2 }
  Grid { size, cells: [Point { east: 0, north: 0, depth: volume.top + size / 2 }] }
}

// The volume is divided into shells around its centre, each twice as wide as the last.
fn shell_of(volume: Volume, point: Point) -> Int {
  u64(max(max(point.east.abs(), point.north.abs()), point.depth - volume.top)).bit_width()
}

// The cells that are worth a closer look. Each shell keeps its own best, or a wide plain of fair
// fits far from the stations would crowd out a small pit of good ones among them.
fn Grid.promising(self, trials: [Trial], volume: Volume, hopeless: F64) -> Grid {
  var shells = List.filled(64, List<F64>())
  for index, cell in @cells {
    if trials[index].misfit < hopeless { shells[shell_of(volume, cell)].push(trials[index].misfit) }
  }

  var cutoffs = List.filled(shells.size, hopeless)
  for shell, edit misfits in shells {
    if misfits.size <= beam_width { continue }
    sorted.select_nth(edit misfits, beam_width, (a, b) => a < b)
    cutoffs[shell] = misfits[beam_width]
  }

  var cells = List<Point>()
  for index, cell in @cells {
    if trials[index].misfit < cutoffs[shell_of(volume, cell)] { cells.push(cell) }
  }

  Grid { size: @size, cells }
}

// Cuts each cell in eight, and drops the parts that are wholly outside the volume.
fn Grid.split(self, volume: Volume) -> Grid {
  step = @size / 4
  var cells = List<Point>()
  for level in @cells.chunks_by(cell => cell.depth) {
    for depth in [level[0].depth - step, level[0].depth + step] {
      if depth - step >= volume.floor { continue }
      for cell in level {
        for east in [cell.east - step, cell.east + step] {
          for north in [cell.north - step, cell.north + step] {
            if max(east.abs(), north.abs()) - step < volume.reach {
              cells.push(Point { east, north, depth })
            }
          }
        }
      }
    }
  }

  Grid { size: @size / 2, cells }
}

// Scores ever finer grids, and returns the trials whose misfit is within a limit. `limit_for` gives
// that limit from the best misfit, and must rise with it.
pub fn narrow(scorer: Scorer, volume: Volume, limit_for: fn(F64) -> F64) -> List<Trial> {
  var grid = Grid.covering(volume), found = List<Trial>(), limit = F64.infinity()
  while not grid.cells.is_empty() {
    trials = scorer.score(grid.cells.map(cell => nearest(volume, cell)))
    limit = min(limit, limit_for(best_of(trials).misfit))
    found.append(trials.filter(trial => trial.misfit <= limit))
    if grid.size == finest_cell { break }

    half_diagonal = km(grid.size) * 0.87
    grid = grid.promising(trials, volume, scorer.worst_within(half_diagonal, limit)).split(volume)
  }

  found.filter(trial => trial.misfit <= limit)
}

fn neighbours(point: Point, step: Int, volume: Volume) -> List<Point> {
  var points = List<Point>()
  for down in -2..=2 {
    for north in -2..=2 {
      for east in -2..=2 {
        points.push(nearest(volume, Point {
          east: point.east + east * step,
          north: point.north + north * step,
          depth: point.depth + down * step,
        }))
      }
    }
  }

  points
}

// Moves a small grid to wherever the cost is least, until not even its least step lowers it. The
// grid widens after each move, and narrows when it finds nothing better.
pub fn descend(
  scorer: Scorer,
  volume: Volume,
  start: Trial,
  first_step: Int,
  least_step: Int,
  cost: fn(Trial) -> F64,
) -> Trial {
  var current = start, step = first_step
  while step >= least_step {
    before = cost(current)
    for trial in scorer.score(neighbours(current.point, step, volume)) {
      if cost(trial) < cost(current) { current = trial }
    }

    step = if cost(current) < before { min(step + step / 2 + 1, first_step) } else { step / 2 }
  }

  current
}

pub fn best_of(trials: [Trial]) -> Trial {
  trials.min_by(trial => trial.misfit) else panic("something was tried")
}

// Moves from a good trial to the best point near it.
pub fn settle(scorer: Scorer, volume: Volume, start: Trial) -> Trial {
  descend(scorer, volume, start, 32 * finest_cell, 1, trial => trial.misfit)
}

pub fn best_source(scorer: Scorer, volume: Volume) -> Trial {
  settle(scorer, volume, best_of(narrow(scorer, volume, best => best)))
}
