// The best source for an event, with the range of sources that fit almost as well.
//
// The misfit is chi-square, and a pit is a place where it's lower than all around. There may be
// several pits, so the search has stages, each of which catches what those before it can miss.
// `Search.new` takes the first four:
// 1. The grid (grid.stet, by way of `search.narrow`) covers the whole volume, and keeps cutting its
//    most promising cells in eight. The cells that may fit are kept as samples.
// 2. The descent (descent.stet, by way of `search.settle`) walks from the best sample to the bottom
//    of its pit. That sets the limit on what fits almost as well.
// 3. The ladder (ladder.stet) tries depths all through each layer, for thin pits at boundaries that
//    the grid steps over.
// 4. The dives (dives.stet) follow the slopes down from many starts, for pits that slip between
//    both cells and rungs. They only run where errors are small or the rock is very slow. If the
//    ladder or the dives have found a better fit, the descent goes again from there.
// `Search.solution` then finds the range:
// 5. Descents push outward from the outermost samples to each end of each axis. They go again from
//    any fit of the ladder's or the dives' that lies further out.
//
// Every stage scores its sources by misfit.stet. Bounds from estimates.stet and anchor.stet only
// let the grid and the descents skip sources that couldn't be chosen. The search for outliers uses
// just the first two stages (`search.best_source`).
import ./descent { Axis, Edge, End, Region, Walker }
import ./dives
import ./guide { Guide }
import ./ladder
import ./location { min_picks }
import ./misfit { Scorer, Source, Trial }
import ./readings { Pick }
import ./samples { Samples }
import ./search { Volume }

pub data Span { low: F64, high: F64 }

// Each span lets the other three vary. They're in the units of a Trial: metres, and seconds.
pub data Solution {
  best: Trial,
  excess_variance: F64,
  east: Span,
  north: Span,
  depth: Span,
  origin: Span,
}

// A rise of 4 in chi-square is two standard errors, or about 95% for each coordinate by itself.
const allowed_rise = 4.0

// Another fit that's better by less than this is as good as tied, and isn't worth a descent.
const clear_lead = 0.01

// How many times larger the residuals' variance is than the picks' errors say it should be. A fit
// uses up one pick for each unknown.
fn excess_variance(best_misfit: F64, pick_count: Size) -> F64 {
  best_misfit / F64(max(pick_count - min_picks, 1))
}

// The largest misfit that fits almost as well. Picks that disagree widen the range, but picks that
// agree by luck don't narrow it.
pub fn misfit_limit(best_misfit: F64, pick_count: Size) -> F64 {
  best_misfit + allowed_rise * max(1.0, excess_variance(best_misfit, pick_count))
}

// A search that has found the best source, and can go on to find the range around it.
pub type Search {
  scorer: Scorer,
  guide: Guide,
  volume: Volume,
  pub readonly best: Trial,
  samples: Samples,
  other_fits: List<Trial>,  // from the ladder and the dives
}

pub fn Search.new(take scorer: Scorer, volume: Volume) -> Search {
  pick_count = scorer.pick_count()
  samples = search.narrow(edit scorer, volume, least => misfit_limit(least, pick_count))
  start = samples.best(edit scorer)
  var guide = Guide()
  var best = search.settle(edit scorer, edit guide, volume, start)
  limit = misfit_limit(best.misfit, pick_count)
  on_ladder = ladder.fits(edit scorer, volume, best.point, limit)
  in_pits = dives.pits(edit scorer, volume, best.point, limit)
  other_fits = scorer.score(on_ladder + in_pits)
  if other_fits.min_by(trial => trial.misfit) is some(other)
      and other.misfit < best.misfit - clear_lead {
    best = search.settle(edit scorer, edit guide, volume, other)
  }

  Search { scorer, guide, volume, best, samples, other_fits }
}

pub fn Search.source(self) -> Source {
  claim result.depth == @best.point.depth

  @scorer.source(@best)
}

pub fn Search.misses(edit self, picks: [Pick]) -> List<F64> { @scorer.misses(@source(), picks) }

// The first trial to lie as far toward an edge as any has.
data Leader { trial: Trial, advance: F64 }

fn challenge(edit leaders: [Leader], edges: [Edge], trial: Trial) {
  for index, edge in edges {
    advance = edge.advance(trial)
    if advance > leaders[index].advance { leaders[index] = Leader { trial, advance } }
  }
}

// Pushes each edge's leader on to the region's tip, with less of a pull toward good fits in each
// round. The first only leads to the second, so it skips the last few metres, which cost most.
// Returns how far each got.
fn Search.push_out(edit self, edges: [Edge], leaders: [Leader]) -> List<F64> {
  var reached = leaders.map(leader => leader.trial)
  var farthest = leaders.map(leader => leader.advance)
  extents = List.filled_by(edges.size, index => farthest[index] - edges[index].advance(@best))
  for (share, least_step) in [(4.0, 4), (16.0, 1)] {
    var walkers = List.filled_by(
      edges.size,
      index => Walker(
        :edge(edges[index], extents[index] / share),
        reached[index],
        2048,
        least_step,
      ),
    )
    descent.descend(edit walkers, edit @scorer, edit @guide, @volume)
    for index, walker in walkers {
      reached[index] = walker.current
      farthest[index] = max(farthest[index], edges[index].advance(walker.current))
    }
  }

  farthest
}

// Starts from the outermost sample at each edge, and again from any other fit or tip of a pit that
// lies beyond where that led. Returns each edge's coordinate.
fn Search.find_edges(edit self, edges: [Edge], limit: F64) -> List<F64> {
  var leaders = List.filled(edges.size, Leader { trial: @best, advance: -F64.infinity() })
  @samples.each_outer(edit @scorer, limit, trial => challenge(edit leaders, edges, trial))
  challenge(edit leaders, edges, @best)
  var farthest = @push_out(edges, leaders)
  fits = @other_fits.filter(fit => fit.misfit <= limit) + [@best]
  tips = dives.tips(edit @scorer, @volume, fits.map(fit => fit.point), limit)
  for trial in fits + @scorer.score(tips) { challenge(edit leaders, edges, trial) }

  for index, leader in leaders {
    if leader.advance > farthest[index] { farthest[index] = @push_out([edges[index]], [leader])[0] }
  }

  List.filled_by(edges.size, index => edges[index].end.sign * farthest[index])
}

pub fn Search.solution(edit self) -> Solution {
  claim identical(result.best, @best) and identical(@best, old @best)

  limit = misfit_limit(@best.misfit, @scorer.pick_count())
  region = Region { best_misfit: @best.misfit, limit, total_weight: @scorer.total_weight }
  edges = Axis.all.flat_map(axis => End.all.map(end => Edge { region, axis, end }))
  spans = @find_edges(edges, limit).chunks(2).map(ends => Span { low: ends[0], high: ends[1] })
  Solution {
    best: @best,
    excess_variance: excess_variance(@best.misfit, @scorer.pick_count()),
    east: spans[Int(Axis.east)],
    north: spans[Int(Axis.north)],
    depth: spans[Int(Axis.depth)],
    origin: spans[Int(Axis.origin)],
  }
}
