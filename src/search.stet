// The search for a source. A narrowing grid finds the parts of the volume that fit well, and then a
// small moving grid settles on the best point.
import sorted
import ./misfit { Point, Scorer, Trial }

// How many cells of each shell are split. Keeping many follows a long valley, or several rival
// sources, where narrowing around the best cell alone would settle on the wrong one.
const beam_width = 128

// In metres. Sizes are powers of two, so that a cell's centre is a whole number.
const finest_cell = 32

// The box that's searched, in metres. It goes `reach` each way from the centre.
pub data Volume { reach: Int, top: Int, floor: Int } where reach > 0 and top < floor

fn Volume.nearest(self, point: Point) -> Point {
  Point {
    east: point.east.clamp(-@reach, @reach),
    north: point.north.clamp(-@reach, @reach),
    depth: point.depth.clamp(@top, @floor),
  }
}

// Cubes of one size, by their centres, in order of depth.
data Grid { size: Int, cells: List<Point> }

fn Grid.covering(volume: Volume) -> Grid {
  var size = finest_cell
  while size < max(2 * volume.reach, volume.floor - volume.top) { size *= 2 }
  Grid { size, cells: [Point { east: 0, north: 0, depth: volume.top + size / 2 }] }
}

// The volume is divided into shells around its centre, each twice as wide as the last.
fn Volume.shell(self, point: Point) -> Int {
  u64(max(max(point.east.abs(), point.north.abs()), point.depth - @top)).bit_width()
}

// The cells that are worth a closer look. Each shell keeps its own best, or a wide plain of fair
// fits far from the stations would crowd out a small pit of good ones among them.
fn Grid.promising(self, trials: [Trial], volume: Volume) -> Grid {
  var shells = List.filled(64, List<F64>())
  for index, cell in @cells { shells[volume.shell(cell)].push(trials[index].misfit) }

  var cutoffs = List.filled(shells.size, F64.infinity())
  for shell, edit misfits in shells {
    if misfits.size <= beam_width { continue }
    sorted.select_nth(edit misfits, beam_width, (a, b) => a < b)
    cutoffs[shell] = misfits[beam_width]
  }

  var cells = List<Point>()
  for index, cell in @cells {
    if trials[index].misfit < cutoffs[volume.shell(cell)] { cells.push(cell) }
  }

  Grid { size: @size, cells }
}

// Cuts each cell in eight, and drops the parts that are wholly outside the volume.
fn Grid.split(self, volume: Volume) -> Grid {
  step = @size / 4
  var cells = List<Point>()
  for level in @cells.chunks_by(cell => cell.depth) {
    for depth in [level[0].depth - step, level[0].depth + step] {
      if depth - step >= volume.floor { continue }
      for cell in level {
        for east in [cell.east - step, cell.east + step] {
          for north in [cell.north - step, cell.north + step] {
            if max(east.abs(), north.abs()) - step < volume.reach {
              cells.push(Point { east, north, depth })
            }
          }
        }
      }
    }
  }

  Grid { size: @size / 2, cells }
}

// Scores ever finer grids, and passes on the trials of each.
pub fn narrow(scorer: Scorer, volume: Volume, visit: fn([Trial])) {
  var grid = Grid.covering(volume)
  loop {
    trials = scorer.score(grid.cells.map(cell => volume.nearest(cell)))
    visit(trials)
    if grid.size == finest_cell { return }
    grid = grid.promising(trials, volume).split(volume)
  }
}

fn neighbours(point: Point, step: Int, volume: Volume) -> List<Point> {
  var points = List<Point>()
  for down in -2..=2 {
    for north in -2..=2 {
      for east in -2..=2 {
        points.push(volume.nearest(Point {
          east: point.east + east * step,
          north: point.north + north * step,
          depth: point.depth + down * step,
        }))
      }
    }
  }

  points
}

// Moves a small grid to wherever the cost is least, until no step of a metre lowers it. The grid
// widens after each move, and narrows when it finds nothing better.
pub fn descend(
  scorer: Scorer,
  volume: Volume,
  start: Trial,
  first_step: Int,
  cost: fn(Trial) -> F64,
) -> Trial {
  var current = start, step = first_step
  while step > 0 {
    before = cost(current)
    for trial in scorer.score(neighbours(current.point, step, volume)) {
      if cost(trial) < cost(current) { current = trial }
    }

    step = if cost(current) < before { min(step + step / 2 + 1, first_step) } else { step / 2 }
  }

  current
}

pub fn best_of(trials: [Trial]) -> Trial {
  trials.min_by(trial => trial.misfit) else panic("a grid always has cells around its centre")
}

// Moves from a good trial to the best point near it.
pub fn settle(scorer: Scorer, volume: Volume, start: Trial) -> Trial {
  descend(scorer, volume, start, 32 * finest_cell, trial => trial.misfit)
}

pub fn best_source(scorer: Scorer, volume: Volume) -> Trial {
  var leaders = List<Trial>()
  narrow(scorer, volume, trials => leaders.push(best_of(trials)))
  settle(scorer, volume, best_of(leaders))
}
