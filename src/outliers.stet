// Finds picks that can't belong with the rest, such as one with the wrong minute or phase.
import ./globe { Place }
import ./layers { Model, Phase, km }
import ./location { Locator, min_picks }
import ./misfit { Scorer }
import ./readings { Pick }
import ./search
import ./solution { Search }

// A pick is an outlier if it misses by this many times both its own error and the typical miss.
const outlier_ratio = 5.0

// Outliers are only looked for if a pick misses the best fit by more than this many of its errors.
const agreement = 3.0

// Four picks can be fitted exactly. A fifth can show that one is wrong, but only a sixth says
// which.
const min_picks_to_judge = min_picks + 2

// How far each pick misses the source that most agree on. The earliest pick may be the wild one, so
// if its station is far from that of the middle pick, this searches around both.
fn robust_misses(picks: [Pick], locator: Locator) -> List<F64> {
  in_order = picks.sorted_by(pick => pick.time)
  (first, middle) = (in_order[0].station.place, in_order[picks.size / 2].station.place)
  is_far = globe.distance_km(first.position(), middle.position()) > km(locator.volume.reach) / 2.0
  centres: List<Place> = if is_far { [first, middle] } else { [first] }
  tries = centres.map(centre => {
    var scorer = Scorer(locator.model, picks, centre, :absolute)
    best = search.best_source(edit scorer, locator.volume)
    (best.misfit, scorer.misses(scorer.source(best), picks))
  })

  (_, misses) = tries.min_by(((total_miss, _)) => total_miss) else panic("there's a centre")
  misses
}

fn all_agree(picks: [Pick], edit search: Search) -> Bool {
  for index, miss in search.misses(picks) {
    if not miss <= agreement * picks[index].error { return false }
  }

  true
}

// Whether two picks are so far apart in time that they can't both agree with any source. A wave
// that has reached one station takes no longer to reach the other than the slowest rock would.
fn has_clash_of_arrivals(picks: [Pick], model: Model, errors: F64) -> Bool {
  positions = picks.map(pick => pick.station.place.position())
  slowness = Phase.all.map(phase => 1.0 / model.slowest(phase))
  for index, pick in picks {
    for earlier, other in picks[..index] {
      if other.phase != pick.phase { continue }

      // Half a world apart, a distance comes out a quarter short. The extra km is for rounding.
      apart = 1.3 * F64(globe.distance_km(positions[index], positions[earlier])) + 1.0
      rise = km((pick.station.depth - other.station.depth).abs())
      longest = (apart + rise) * slowness[Int(pick.phase)] + errors * (pick.error + other.error)
      if (pick.time - other.time).float_seconds().abs() > longest { return true }
    }
  }

  false
}

// Whether the stations that have both phases can't agree on an origin time. In each layer an S wave
// takes so many times as long as a P wave, and its whole time is within the range of those ratios.
// So the delay between the two says roughly how long they've been on their way.
fn has_clash_of_delays(picks: [Pick], model: Model, errors: F64) -> Bool {
  ratios = model.layers.map(layer => layer.p_speed / layer.s_speed).sorted()
  (least, most) = (ratios[0] * 0.9999, ratios[ratios.size - 1] * 1.0001)
  if least < 1.001 { return false }

  var earliest = -F64.infinity(), latest = F64.infinity()
  for p in picks {
    if p.phase is not :p { continue }
    s = picks.first_where(each => each.phase is :s and each.station == p.station) else continue
    (p_time, s_time) =
      ((p.time - picks[0].time).float_seconds(), (s.time - picks[0].time).float_seconds())

    // The extra millisecond is for rounding.
    (p_slack, s_slack) = (errors * p.error + 0.001, errors * s.error + 0.001)
    earliest = max(earliest, (least * (p_time - p_slack) - (s_time + s_slack)) / (least - 1.0))
    latest = min(latest, (most * (p_time + p_slack) - (s_time - s_slack)) / (most - 1.0))
  }

  earliest > latest
}

// Whether it's plain without a search that every source misses some pick by more than so many of
// its errors.
pub fn has_clash(picks: [Pick], model: Model, errors: F64 = agreement) -> Bool {
  has_clash_of_delays(picks, model, errors) or has_clash_of_arrivals(picks, model, errors)
}

// The worst of the outliers, if there are any.
fn wildest(picks: [Pick], locator: Locator) -> List<Pick> {
  misses = robust_misses(picks, locator)

  // The four smallest misses say nothing, since the source was chosen to make them zero.
  typical = misses.sorted()[(min_picks + picks.size - 1) / 2]
  ratios =
    List.filled_by(picks.size, index => misses[index] / max(F64(picks[index].error), typical))
  worst = ratios.max() else panic("there are picks")

  var found = List<Pick>()
  for index, ratio in ratios {
    if ratio > max(outlier_ratio, worst / 2.0) { found.push(picks[index]) }
  }

  found
}

// The picks to reject, and the search for the source of the rest, if it took one to judge them.
pub data Sifted { outliers: List<Pick>, search: Search? }

// Whether the search, if there is one, is of just the picks that aren't outliers.
pub spec fn Sifted.is_of(self, picks: [Pick], locator: Locator) -> Bool {
  if @search is some(made) {
    locator.finds(made.best, picks.filter(pick => not @outliers.has(pick)))
  } else {
    true
  }
}

proof fn rounds_add_up(picks: [Pick], earlier: [Pick], later: [Pick]) {
  claim identical(
    picks.filter(pick => not earlier.has(pick)).filter(pick => not later.has(pick)),
    picks.filter(pick => not (earlier + later).has(pick)),
  )

  if picks.size > 0 { rounds_add_up(picks[..picks.size - 1], earlier, later) }
}

// A wild pick at a close station can pull the source away from sound ones. So only the worst are
// dropped in each round, and the rest are judged afresh.
fn sift(take picks: List<Pick>, locator: Locator) -> Sifted {
  from locator
  claim result.is_of(old picks, locator)

  var outliers = List<Pick>()
  while picks.size >= min_picks_to_judge {
    invariant identical(picks, (old picks).filter(pick => not outliers.has(pick)))

    var search = if has_clash(picks, locator.model) { none } else { some(locator.search(picks)) }
    is_sound = if edit search is some(made) { all_agree(picks, edit made) } else { false }
    dropped: List<Pick> = if is_sound { [] } else { wildest(picks, locator) }
    if dropped.is_empty() { return Sifted { outliers, search } }
    proof rounds_add_up(old picks, outliers, dropped)
    picks.retain(pick => not dropped.has(pick))
    outliers.append(dropped)
  }

  Sifted { outliers, search: none }
}

// Among more picks than this, no one of them can pull the source far enough to frame another.
const most_to_frame = 16

// A rise of 4 in chi-square is two standard errors.
pub const clear_gain = 4.0

fn search_without(picks: [Pick], outliers: [Pick], locator: Locator) -> Search {
  from locator

  locator.search(picks.filter(pick => not outliers.has(pick)))
}

// An S wave is slower, so it pulls harder than the P at its station, and a wild one can get that
// blamed in its place. So where the rest fit poorly, an outlier changes places with the other phase
// at its station if that's clearly better.
fn shift_blame(picks: [Pick], edit outliers: List<Pick>, edit search: Search, locator: Locator) {
  from locator
  proved require locator.finds(search.best, picks.filter(pick => not outliers.has(pick)))
  claim locator.finds(search.best, picks.filter(pick => not outliers.has(pick)))

  kept_count = picks.size - outliers.size
  if kept_count > most_to_frame { return }
  for index in 0..outliers.size {
    if search.best.misfit <= max(clear_gain, 2.0 * F64(kept_count - min_picks)) { return }
    var others = copy outliers
    others[index] = picks.first_where(
      pick => pick.station == outliers[index].station and not outliers.has(pick)
    ) else continue
    retried = search_without(picks, others, locator)
    if retried.best.misfit < search.best.misfit - clear_gain {
      (outliers, search) = (others, retried)
    }
  }
}

// Sifting goes by a source that the wild picks have had a pull on. So its verdicts are checked
// against the best fit of the rest, and a pick that agrees with that is taken back.
pub fn find(picks: [Pick], locator: Locator) -> Sifted {
  from locator
  claim result.is_of(picks, locator)

  sifted = sift(picks, locator)
  if sifted.outliers.is_empty() { return sifted }
  Sifted { outliers: blamed, search: begun } = take sifted
  var outliers = blamed
  var search = begun else search_without(picks, outliers, locator)
  shift_blame(picks, edit outliers, edit search, locator)
  loop {
    (source, count) = (search.source(), outliers.size)
    outliers.retain(pick => {
      source.predict(locator.model, pick).residual.abs() > agreement * pick.error
    })

    if outliers.size == count { return Sifted { outliers, search } }
    search = search_without(picks, outliers, locator)
  }
}
