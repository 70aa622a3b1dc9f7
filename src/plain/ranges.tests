// The best source and its range, from a search that scores every point that it comes across.
import ../dives
import ../ladder
import ../misfit { Trial }
import ../search { Volume }
import ../solution { Solution, Span }
import ./grids
import ./scores { Scorer }

// A rise of 4 in chi-square is two standard errors, or about 95% for each coordinate by itself.
const allowed_rise = 4.0

// How many times larger the residuals' variance is than the picks' errors say it should be.
fn excess_variance(best_misfit: F64, pick_count: Size) -> F64 {
  best_misfit / F64(max(pick_count - 4, 1))
}

// The largest misfit that fits almost as well. Picks that disagree widen the range, but picks that
// agree by luck don't narrow it.
fn misfit_limit(best_misfit: F64, pick_count: Size) -> F64 {
  best_misfit + allowed_rise * max(1.0, excess_variance(best_misfit, pick_count))
}

type Axis = east | north | depth | origin

table End | sign: F64 {
  low     | -1.0
  high    | 1.0
}

// The sources whose misfit is within the limit, and those of them that the search has come across.
type Region {
  scorer: read Scorer,
  volume: Volume,
  best: Trial,
  limit: F64,
  samples: List<Trial>,
  other_fits: List<Trial>,
}

// How far a source in the region lies toward one end of an axis. Its origin time can shift until
// that uses up the misfit that it has to spare.
fn Region.advance(self, trial: Trial, axis: Axis, end: End) -> F64 {
  match axis {
    :east => end.sign * F64(trial.point.east)
    :north => end.sign * F64(trial.point.north)
    :depth => end.sign * F64(trial.point.depth)
    :origin => end.sign * trial.origin + ((@limit - trial.misfit) / @scorer.total_weight).sqrt()
  }
}

fn Region.outermost(self, trials: [Trial], axis: Axis, end: End) -> Trial {
  trials.max_by(trial => @advance(trial, axis, end)) else panic("a region holds the best source")
}

// Pushes a source on to the region's tip, and returns how far it got. A grid that's only pushed
// outward jams against the region's side. So it's also pulled toward good fits, by less each round.
fn Region.push_out(self, start: Trial, axis: Axis, end: End) -> F64 {
  var current = start, reached: List<Trial> = [start]
  extent = @advance(current, axis, end) - @advance(@best, axis, end)
  for (pull, least_step) in [(extent / 4.0, 4), (extent / 16.0, 1)] {
    current = grids.descend(@scorer, @volume, current, 2048, least_step, trial => {
      if trial.misfit > @limit { return F64.infinity() }
      room = (@limit - trial.misfit) / (@limit - @best.misfit)
      -@advance(trial, axis, end) - pull * room.sqrt()
    })

    reached.push(current)
  }

  @advance(@outermost(reached, axis, end), axis, end)
}

// Starts from the outermost sample, and again from another fit that lies beyond where that led.
fn Region.edge(self, axis: Axis, end: End) -> F64 {
  farthest = @push_out(@outermost(@samples, axis, end), axis, end)
  other = @outermost([@best] + @other_fits, axis, end)
  end.sign
    * if @advance(other, axis, end) > farthest { @push_out(other, axis, end) } else { farthest }
}

fn Region.span(self, axis: Axis) -> Span {
  Span { low: @edge(axis, :low), high: @edge(axis, :high) }
}

// The ladder and the dives give more points to try, by the tuned scorer. They have no plain
// version, and pits.tests checks them.
pub fn solve(scorer: Scorer, volume: Volume, edit tuned: misfit.Scorer) -> Solution {
  var samples = grids.narrow(scorer, volume, least => misfit_limit(least, scorer.pick_count()))
  var best = grids.settle(scorer, volume, grids.best_of(samples))
  first_limit = misfit_limit(best.misfit, scorer.pick_count())
  var other_fits = scorer.score(ladder.fits(edit tuned, volume, best.point, first_limit))
  other_fits.append(scorer.score(dives.pits(edit tuned, volume, best.point, first_limit)))
  if other_fits.any(other => other.misfit < best.misfit - 0.01) {
    best = grids.settle(scorer, volume, grids.best_of(other_fits))
  }

  limit = misfit_limit(best.misfit, scorer.pick_count())
  samples.retain(trial => trial.misfit <= limit)
  samples.push(best)
  other_fits.retain(trial => trial.misfit <= limit)
  fits = other_fits.map(trial => trial.point) + [best.point]
  other_fits.append(scorer.score(dives.tips(edit tuned, volume, fits, limit)))

  region = Region { scorer, volume, best, limit, samples, other_fits }
  Solution {
    best,
    excess_variance: excess_variance(best.misfit, scorer.pick_count()),
    east: region.span(:east),
    north: region.span(:north),
    depth: region.span(:depth),
    origin: region.span(:origin),
  }
}
