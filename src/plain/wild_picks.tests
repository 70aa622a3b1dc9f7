// The outliers, by searches that score every point.
import ../globe { Place }
import ../layers { Model, km }
import ../location { Locator, min_picks }
import ../misfit { Source }
import ../readings { Pick }
import ./grids
import ./scores { Scorer }

// A pick is an outlier if it misses by this many times both its own error and the typical miss.
const outlier_ratio = 5.0

// Four picks can be fitted exactly. A fifth can show that one is wrong, but only a sixth says
// which.
const min_picks_to_judge = min_picks + 2

fn miss(source: Source, model: Model, pick: Pick) -> F64 {
  scores.predict(source, model, pick).residual.abs()
}

// The source that most picks agree on. The earliest pick may be the wild one, so if its station is
// far from that of the middle pick, this searches around both.
fn robust_source(picks: [Pick], locator: Locator) -> Source {
  in_order = picks.sorted_by(pick => pick.time)
  (first, middle) = (in_order[0].station.place, in_order[picks.size / 2].station.place)
  is_far = globe.distance_km(first.position(), middle.position()) > km(locator.volume.reach) / 2.0
  centres: List<Place> = if is_far { [first, middle] } else { [first] }
  tries = centres.map(centre => {
    scorer = Scorer(locator.model, picks, centre, :absolute)
    best = grids.best_source(scorer, locator.volume)
    (best.misfit, scorer.source(best))
  })

  (_, source) = tries.min_by(((total_miss, _)) => total_miss) else panic("there's a centre")
  source
}

pub fn scorer_for(picks: [Pick], locator: Locator) -> Scorer {
  first = picks.min_by(pick => pick.time) else panic("there are picks")
  Scorer(locator.model, picks, first.station.place)
}

fn all_agree(picks: [Pick], locator: Locator) -> Bool {
  scorer = scorer_for(picks, locator)
  source = scorer.source(grids.best_source(scorer, locator.volume))
  picks.all(pick => miss(source, locator.model, pick) <= 3.0 * pick.error)
}

// The worst of the outliers, if there are any.
fn wildest(picks: [Pick], locator: Locator) -> List<Pick> {
  if picks.size < min_picks_to_judge or all_agree(picks, locator) { return [] }
  source = robust_source(picks, locator)
  misses = picks.map(pick => miss(source, locator.model, pick))

  // The four smallest misses say nothing, since the source was chosen to make them zero.
  typical = misses.sorted()[(min_picks + picks.size - 1) / 2]
  ratios =
    List.filled_by(picks.size, index => misses[index] / max(F64(picks[index].error), typical))
  worst = ratios.max() else panic("there are picks")

  var found = List<Pick>()
  for index, ratio in ratios {
    if ratio > max(outlier_ratio, worst / 2.0) { found.push(picks[index]) }
  }

  found
}

// A wild pick at a close station can pull the source away from sound ones. So only the worst are
// dropped in each round, and the rest are judged afresh.
fn sift(take picks: List<Pick>, locator: Locator) -> List<Pick> {
  var outliers = List<Pick>()
  loop {
    dropped = wildest(picks, locator)
    if dropped.is_empty() { return outliers }
    picks.retain(pick => not dropped.has(pick))
    outliers.append(dropped)
  }
}

// The best source of the picks that aren't outliers, and its misfit.
fn fit_without(picks: [Pick], outliers: [Pick], locator: Locator) -> (Source, F64) {
  scorer = scorer_for(picks.filter(pick => not outliers.has(pick)), locator)
  best = grids.best_source(scorer, locator.volume)
  (scorer.source(best), best.misfit)
}

// Lets each outlier change places with the other phase at its station, and then takes back any that
// agree with the rest.
pub fn find(picks: [Pick], locator: Locator) -> List<Pick> {
  var outliers = sift(picks, locator)
  kept_count = picks.size - outliers.size
  for index in 0..outliers.size {
    (_, misfit) = fit_without(picks, outliers, locator)
    if kept_count > 16 or misfit <= 2.0 * F64(kept_count - min_picks) { break }
    var others = copy outliers
    others[index] = picks.first_where(
      pick => pick.station == outliers[index].station and not outliers.has(pick)
    ) else continue
    if fit_without(picks, others, locator).1 < misfit - 4.0 { outliers = others }
  }

  while not outliers.is_empty() {
    (source, _) = fit_without(picks, outliers, locator)
    left = outliers.filter(pick => miss(source, locator.model, pick) > 3.0 * pick.error)
    if left == outliers { break }
    outliers = left
  }

  outliers
}
