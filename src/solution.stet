// The best source for an event, with the range of sources that fit almost as well.
import ./misfit { Scorer, Source, Trial }
import ./samples { Samples }
import ./search { Volume }

pub data Span { low: F64, high: F64 }

// Each span lets the other three vary. They're in the units of a Trial: metres, and seconds.
pub data Solution {
  best: Trial,
  excess_variance: F64,
  east: Span,
  north: Span,
  depth: Span,
  origin: Span,
}

// A rise of 4 in chi-square is two standard errors, or about 95% for each coordinate by itself.
const allowed_rise = 4.0

// How many times larger the residuals' variance is than the picks' errors say it should be.
fn excess_variance(best_misfit: F64, pick_count: Size) -> F64 {
  best_misfit / F64(max(pick_count - 4, 1))
}

// The largest misfit that fits almost as well. Picks that disagree widen the range, but picks that
// agree by luck don't narrow it.
fn misfit_limit(best_misfit: F64, pick_count: Size) -> F64 {
  best_misfit + allowed_rise * max(1.0, excess_variance(best_misfit, pick_count))
}

type Axis = east | north | depth | origin

table End | sign: F64 {
  low     | -1.0
  high    | 1.0
}

// The sources whose misfit is within the limit, and those of them that the search has come across.
type Region { total_weight: F64, volume: Volume, best: Trial, limit: F64, samples: List<Trial> }

// How far a source in the region lies toward one end of an axis. Its origin time can shift until
// that uses up the misfit that it has to spare.
fn Region.advance(self, trial: Trial, axis: Axis, end: End) -> F64 {
  match axis {
    :east => end.sign * F64(trial.point.east)
    :north => end.sign * F64(trial.point.north)
    :depth => end.sign * F64(trial.point.depth)
    :origin => end.sign * trial.origin + ((@limit - trial.misfit) / @total_weight).sqrt()
  }
}

fn Region.outermost(self, trials: [Trial], axis: Axis, end: End) -> Trial {
  trials.max_by(trial => @advance(trial, axis, end)) else panic("a region holds the best source")
}

// Takes the outermost sample, and pushes it on to the region's tip. A grid that's only pushed
// outward jams against the region's side. So it's also pulled toward good fits, by less each round.
fn Region.edge(self, edit scorer: Scorer, axis: Axis, end: End) -> F64 {
  var current = @outermost(@samples, axis, end), reached: List<Trial> = [current]
  extent = @advance(current, axis, end) - @advance(@best, axis, end)
  for pull in [extent / 4.0, extent / 16.0] {
    current = search.descend(edit scorer, @volume, current, 2048, trial => {
      if trial.misfit > @limit { return F64.infinity() }
      room = (@limit - trial.misfit) / (@limit - @best.misfit)
      -@advance(trial, axis, end) - pull * room.sqrt()
    })

    reached.push(current)
  }

  end.sign * @advance(@outermost(reached, axis, end), axis, end)
}

fn Region.span(self, edit scorer: Scorer, axis: Axis) -> Span {
  Span { low: @edge(edit scorer, axis, :low), high: @edge(edit scorer, axis, :high) }
}

// A search that has found the best source, and can go on to find the range around it.
pub type Search { scorer: Scorer, volume: Volume, best: Trial, samples: Samples }

pub fn Search.new(take scorer: Scorer, volume: Volume) -> Search {
  pick_count = scorer.pick_count()
  samples = search.narrow(edit scorer, volume, least => misfit_limit(least, pick_count))
  start = samples.best(edit scorer)
  best = search.settle(edit scorer, volume, start)
  Search { scorer, volume, best, samples }
}

pub fn Search.source(self) -> Source { @scorer.source(@best) }

pub fn Search.solution(edit self) -> Solution {
  limit = misfit_limit(@best.misfit, @scorer.pick_count())
  var samples = @samples.outer(edit @scorer, limit)
  samples.push(@best)

  region = Region {
    total_weight: @scorer.total_weight,
    volume: @volume,
    best: @best,
    limit,
    samples,
  }

  Solution {
    best: @best,
    excess_variance: excess_variance(@best.misfit, @scorer.pick_count()),
    east: region.span(edit @scorer, :east),
    north: region.span(edit @scorer, :north),
    depth: region.span(edit @scorer, :depth),
    origin: region.span(edit @scorer, :origin),
  }
}
