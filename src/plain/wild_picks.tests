// The outliers, as they were found before tuning.
import ../globe { Place }
import ../layers { Model, km }
import ../location { Locator, min_picks }
import ../misfit { Source }
import ../readings { Pick }
import ./grids
import ./scores { Scorer }

// A pick is an outlier if it misses by this many times both its own error and the typical miss.
const outlier_ratio = 5.0

// Four picks can be fitted exactly. A fifth can show that one is wrong, but only a sixth says
// which.
const min_picks_to_judge = min_picks + 2

fn miss(source: Source, model: Model, pick: Pick) -> F64 {
  scores.predict(source, model, pick).residual.abs()
}

// The source that most picks agree on. The earliest pick may be the wild one, so if its station is
// far from that of the middle pick, this searches around both.
fn robust_source(picks: [Pick], locator: Locator) -> Source {
  in_order = picks.sorted_by(pick => pick.time)
  (first, middle) = (in_order[0].station.place, in_order[picks.size / 2].station.place)
  is_far = globe.distance_km(first.position(), middle.position()) > km(locator.volume.reach) / 2.0
  centres: List<Place> = if is_far { [first, middle] } else { [first] }
  rivals = centres.map(centre => {
    scorer = Scorer(locator.model, picks, centre, :absolute)
    best = grids.best_source(scorer, locator.volume)
    (best.misfit, scorer.source(best))
  })

  (_, source) = rivals.min_by(((total_miss, _)) => total_miss) else panic("there's a centre")
  source
}

pub fn scorer_for(picks: [Pick], locator: Locator) -> Scorer {
  first = picks.min_by(pick => pick.time) else panic("there are picks")
  Scorer(locator.model, picks, first.station.place)
}

fn all_agree(picks: [Pick], locator: Locator) -> Bool {
  scorer = scorer_for(picks, locator)
  source = scorer.source(grids.best_source(scorer, locator.volume))
  picks.all(pick => miss(source, locator.model, pick) <= 3.0 * pick.error)
}

// The worst of the outliers, if there are any.
fn wildest(picks: [Pick], locator: Locator) -> List<Pick> {
  if picks.size < min_picks_to_judge or all_agree(picks, locator) { return [] }
  source = robust_source(picks, locator)
  misses = picks.map(pick => miss(source, locator.model, pick))

  // The four smallest misses say nothing, since the source was chosen to make them zero.
  typical = misses.sorted()[(min_picks + picks.size - 1) / 2]
  ratios =
    List.filled_by(picks.size, index => misses[index] / max(F64(picks[index].error), typical))
  worst = ratios.max() else panic("there are picks")

  var found = List<Pick>()
  for index, ratio in ratios {
    if ratio > max(outlier_ratio, worst / 2.0) { found.push(picks[index]) }
  }

  found
}

// A wild pick at a close station can pull the source away from sound ones. So only the worst are
// dropped in each round, and the rest are judged afresh.
pub fn find(take picks: List<Pick>, locator: Locator) -> List<Pick> {
  var outliers = List<Pick>()
  loop {
    dropped = wildest(picks, locator)
    if dropped.is_empty() { return outliers }
    picks.retain(pick => not dropped.has(pick))
    outliers.append(dropped)
  }
}
