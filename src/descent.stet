// A small grid that moves to wherever the cost is least, until not even its least step lowers it.
// The grid widens after each move, and narrows when it finds nothing better.
import ./guide { Guide }
import ./misfit { Point, Scorer, Trial }
import ./search { Volume }

pub type Axis = east | north | depth | origin

pub table End | sign: F64 {
  low         | -1.0
  high        | 1.0
}

// The sources whose misfit is within the limit.
pub data Region { best_misfit: F64, limit: F64, total_weight: F64 }

// One end of a region, along an axis.
pub data Edge { region: Region, axis: Axis, end: End }

// How far a source in the region lies toward the edge. Its origin time can shift until that uses up
// the misfit that it has to spare.
pub fn Edge.advance(self, trial: Trial) -> F64 {
  match @axis {
    :east => @end.sign * F64(trial.point.east)
    :north => @end.sign * F64(trial.point.north)
    :depth => @end.sign * F64(trial.point.depth)
    :origin =>
      @end.sign * trial.origin + ((@region.limit - trial.misfit) / @region.total_weight).sqrt()
  }
}

// A grid that's only pushed toward an edge jams against the region's side. So it's also pulled
// toward good fits.
pub type Goal = best_fit | edge(Edge, pull: F64)

fn Goal.cost(self, trial: Trial) -> F64 {
  :edge(edge, pull) = self else return trial.misfit
  Region { best_misfit, limit, .. } = edge.region
  if trial.misfit > limit { return F64.infinity() }
  room = (limit - trial.misfit) / (limit - best_misfit)
  -edge.advance(trial) - pull * room.sqrt()
}

// A goal's cost with its sign changed, give or take a constant. It's the sum of each coordinate
// times its factor, and of `spare` times the root of the misfit that's left below `limit`.
pub data Gain {
  east: F32 = 0.0,
  north: F32 = 0.0,
  depth: F32 = 0.0,
  origin: F32 = 0.0,
  spare: F64,
  limit: F64,
}

fn Goal.gain(self, current: Trial) -> Gain {
  :edge(edge, pull) = self else return Gain { spare: 1.0, limit: current.misfit }
  Region { best_misfit, limit, total_weight } = edge.region
  (sign, spare) = (F32(edge.end.sign), pull / (limit - best_misfit).sqrt())
  match edge.axis {
    :east => Gain { east: sign, spare, limit }
    :north => Gain { north: sign, spare, limit }
    :depth => Gain { depth: sign, spare, limit }
    :origin => Gain { origin: sign, spare: spare + 1.0 / total_weight.sqrt(), limit }
  }
}

// Where a walker's grid has stood.
pub data Footprint { centre: Point, step: Int }

pub type Walker {
  goal: Goal,
  pub readonly current: Trial,
  first_step: Int,
  least_step: Int,
  pub readonly step: Int,
  pub readonly footprints: [Footprint; 3],  // the latest first
}

pub fn Walker.new(goal: Goal, start: Trial, first_step: Int, least_step: Int = 1) -> Walker {
  footprints = [Footprint { centre: start.point, step: 0 }; 3]
  Walker { goal, current: start, first_step, least_step, step: first_step, footprints }
}

pub fn Walker.gain(self) -> Gain { @goal.gain(@current) }

fn Walker.move(edit self, trials: [Trial]) {
  @footprints = [Footprint { centre: @current.point, step: @step }, @footprints[0], @footprints[1]]
  before = @goal.cost(@current)
  var least = before
  for trial in trials {
    cost = @goal.cost(trial)
    if cost < least { (@current, least) = (trial, cost) }
  }

  @step = if least < before { min(@step + @step / 2 + 1, @first_step) } else { @step / 2 }
  if @step < @least_step { @step = 0 }
}

// Takes each walker as far as it will go. They move in step, so that their points fill the lanes.
pub fn descend(edit walkers: [Walker], edit scorer: Scorer, edit guide: Guide, volume: Volume) {
  var points = List<Point>(), ends = List.filled(walkers.size + 1, 0)
  while walkers.any(walker => walker.step > 0) {
    points.clear()
    for index, walker in walkers {
      if walker.step > 0 {
        guide.add_contenders(edit scorer, volume, walker, edit points)
      }

      ends[index + 1] = points.size
    }

    trials = scorer.score(points)
    for index, edit walker in walkers { walker.move(trials[ends[index]..ends[index + 1]]) }
  }
}
