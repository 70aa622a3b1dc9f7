// The search for a source. A narrowing grid finds the parts of the volume that fit well, and then a
// small moving grid settles on the best point.
import sorted
import ./layers { km }
import ./misfit { Point, Scorer, Trial }

// How many cells of each shell are split. Keeping many follows a long valley, or several rival
// sources, where narrowing around the best cell alone would settle on the wrong one.
const beam_width = 128

// In metres. Sizes are powers of two, so that a cell's centre is a whole number.
const finest_cell = 32

// The box that's searched, in metres. It goes `reach` each way from the centre.
pub data Volume { reach: Int, top: Int, floor: Int } where reach > 0 and top < floor

fn Volume.nearest(self, point: Point) -> Point {
  Point {
    east: point.east.clamp(-@reach, @reach),
    north: point.north.clamp(-@reach, @reach),
    depth: point.depth.clamp(@top, @floor),
  }
}

// Cubes of one size, by their centres, in order of depth.
data Grid { size: Int, cells: List<Point> }

fn Grid.covering(volume: Volume) -> Grid {
  var size = finest_cell
  while size < max(2 * volume.reach, volume.floor - volume.top) { size *= 2 }
  Grid { size, cells: [Point { east: 0, north: 0, depth: volume.top + size / 2 }] }
}

// The volume is divided into shells around its centre, each twice as wide as the last.
fn Volume.shell(self, point: Point) -> Int {
  u64(max(max(point.east.abs(), point.north.abs()), point.depth - @top)).bit_width()
}

// The cells that are worth a closer look. Each shell keeps its own best, or a wide plain of fair
// fits far from the stations would crowd out a small pit of good ones among them.
fn Grid.promising(self, trials: [Trial], volume: Volume, hopeless: F64) -> Grid {
  var shells = List.filled(64, List<F64>())
  for index, cell in @cells {
    if trials[index].misfit < hopeless { shells[volume.shell(cell)].push(trials[index].misfit) }
  }

  var cutoffs = List.filled(shells.size, hopeless)
  for shell, edit misfits in shells {
    if misfits.size <= beam_width { continue }
    sorted.select_nth(edit misfits, beam_width, (a, b) => a < b)
    cutoffs[shell] = misfits[beam_width]
  }

  var cells = List<Point>()
  for index, cell in @cells {
    if trials[index].misfit < cutoffs[volume.shell(cell)] { cells.push(cell) }
  }

  Grid { size: @size, cells }
}

// Cuts each cell in eight, and drops the parts that are wholly outside the volume.
fn Grid.split(self, volume: Volume) -> Grid {
  step = @size / 4
  var cells = List<Point>()
  for level in @cells.chunks_by(cell => cell.depth) {
    for depth in [level[0].depth - step, level[0].depth + step] {
      if depth - step >= volume.floor { continue }
      for cell in level {
        for east in [cell.east - step, cell.east + step] {
          for north in [cell.north - step, cell.north + step] {
            if max(east.abs(), north.abs()) - step < volume.reach {
              cells.push(Point { east, north, depth })
            }
          }
        }
      }
    }
  }

  Grid { size: @size / 2, cells }
}

// Scores ever finer grids, and returns the trials whose misfit is within a limit. `limit_for` gives
// that limit from the best misfit, and must rise with it.
pub fn narrow(edit scorer: Scorer, volume: Volume, limit_for: fn(F64) -> F64) -> List<Trial> {
  var grid = Grid.covering(volume), found = List<Trial>(), limit = F64.infinity()
  while not grid.cells.is_empty() {
    trials = scorer.score(grid.cells.map(cell => volume.nearest(cell)))
    limit = min(limit, limit_for(best_of(trials).misfit))
    found.append(trials.filter(trial => trial.misfit <= limit))
    if grid.size == finest_cell { break }

    half_diagonal = km(grid.size) * 0.87
    grid = grid.promising(trials, volume, scorer.worst_within(half_diagonal, limit)).split(volume)
  }

  found.filter(trial => trial.misfit <= limit)
}

fn neighbours(point: Point, step: Int, volume: Volume) -> List<Point> {
  var points = List<Point>()
  for down in -2..=2 {
    for north in -2..=2 {
      for east in -2..=2 {
        points.push(volume.nearest(Point {
          east: point.east + east * step,
          north: point.north + north * step,
          depth: point.depth + down * step,
        }))
      }
    }
  }

  points
}

// Moves a small grid to wherever the cost is least, until no step of a metre lowers it. The grid
// widens after each move, and narrows when it finds nothing better.
pub fn descend(
  edit scorer: Scorer,
  volume: Volume,
  start: Trial,
  first_step: Int,
  cost: fn(Trial) -> F64,
) -> Trial {
  var current = start, step = first_step
  while step > 0 {
    before = cost(current)
    for trial in scorer.score(neighbours(current.point, step, volume)) {
      if cost(trial) < cost(current) { current = trial }
    }

    step = if cost(current) < before { min(step + step / 2 + 1, first_step) } else { step / 2 }
  }

  current
}

pub fn best_of(trials: [Trial]) -> Trial {
  trials.min_by(trial => trial.misfit) else panic("something was tried")
}

// Moves from a good trial to the best point near it.
pub fn settle(edit scorer: Scorer, volume: Volume, start: Trial) -> Trial {
  descend(edit scorer, volume, start, 32 * finest_cell, trial => trial.misfit)
}

pub fn best_source(edit scorer: Scorer, volume: Volume) -> Trial {
  start = best_of(narrow(edit scorer, volume, best => best))
  settle(edit scorer, volume, start)
}
