// Where and when an event happened, and how far that can be trusted.
import ./globe { Place }
import ./layers { Depth, Model, km }
import ./misfit { Scorer, Source, Trial }
import ./readings { Pick }
import ./search { Volume }
import ./solution { Search, Solution }

// One for each unknown: east, north, depth and origin time.
pub const min_picks = 4

// `depth_span` is the widest range of depths, in metres, that counts as pinned down.
pub data Locator { model: Model, volume: Volume, depth_span: F64 }

pub type DepthVerdict =
  | pinned_down
  | too_wide
  | cut_short
  | cut_at_top
  | nothing_fits
  | unclear_blame

pub type Warning = poor_fit | few_stations | no_close_station | at_surface

// A used line that could be the wild one, since rejecting it in place of another fits almost as
// well.
pub data Rival { line: Int, in_place_of: Int }

// `ground` is the depth of the highest station that was used, so there's rock at least up to there.
pub data Location {
  source: Source,
  solution: Solution,
  ground: Depth,
  verdict: DepthVerdict,
  warnings: List<Warning>,
  rivals: List<Rival>,
}

// A range that reaches the floor or a side of the volume may go on outside it, to any depth. One
// that reaches the top may go on up to the ground, which is let pass only if it would add little.
// And if even the best source misses by five errors, a narrow range around it means nothing. The
// numbers are written out, so that a slip in the constants below would fail the proof.
spec fn pins_down(found: Solution, ground: Depth, volume: Volume, depth_span: F64) -> Bool {
  found.depth.high - found.depth.low <= depth_span
    and (found.depth.low > F64(volume.top)
      or ground >= volume.top
      or found.depth.high - F64(ground) <= depth_span
        and found.depth.high - F64(ground) <= 1.1 * (found.depth.high - found.depth.low))
    and found.excess_variance <= 25.0
    and found.depth.high < F64(volume.floor)
    and -F64(volume.reach) < found.east.low
    and found.east.high < F64(volume.reach)
    and -F64(volume.reach) < found.north.low
    and found.north.high < F64(volume.reach)
}

// Whether a location's verdict is the one that its own ranges and rivals call for, and they're
// around its own depth.
pub spec fn Location.is_judged_by(self, locator: Locator) -> Bool {
  is_narrow = pins_down(@solution, @ground, locator.volume, locator.depth_span)
  (@verdict is :pinned_down) == (is_narrow and @rivals.is_empty())
    and (@verdict is :unclear_blame) == (is_narrow and not @rivals.is_empty())
    and @source.depth == @solution.best.point.depth
}

// Readings get a warning if they scatter by over twice their errors. At over five times, nothing
// fits them. A solution's excess variance is the square of that ratio.
const poor_scatter = 2.0
const hopeless_scatter = 5.0

// The rock above the top of the search is let pass if it would add no more than a tenth to a range.
const unsearched_share = 0.1

fn judge_depth(found: Solution, ground: Depth, volume: Volume, depth_span: F64) -> DepthVerdict {
  claim (result is :pinned_down) == pins_down(found, ground, volume, depth_span)
  claim result is not :unclear_blame

  reach = F64(volume.reach)
  clears_sides = [found.east, found.north].all(span => -reach < span.low and span.high < reach)
  if not (clears_sides and found.depth.high < F64(volume.floor)) { return :cut_short }
  if not found.excess_variance <= hopeless_scatter * hopeless_scatter { return :nothing_fits }
  width = found.depth.high - found.depth.low
  if not width <= depth_span { return :too_wide }
  if found.depth.low > F64(volume.top) or ground >= volume.top { return :pinned_down }
  to_ground = found.depth.high - F64(ground)
  adds_little = to_ground <= (1.0 + unsearched_share) * width
  if to_ground <= depth_span and adds_little { :pinned_down } else { :cut_at_top }
}

fn site_count(picks: [Pick]) -> Size {
  var sites = List<Place>()
  for pick in picks { _ = sites.push_unique(pick.station.place) }
  sites.size
}

// The usual rule of thumb asks for a station within twice the depth. Any within 10 km will do.
fn is_close(site: Place, source: Source) -> Bool {
  globe.distance_km(site.position(), source.epicentre) <= max(2.0 * km(source.depth), 10.0)
}

fn warnings(found: Solution, source: Source, picks: [Pick], volume: Volume) -> List<Warning> {
  var raised = List<Warning>()
  if found.excess_variance > poor_scatter * poor_scatter { raised.push(:poor_fit) }
  if site_count(picks) < 3 { raised.push(:few_stations) }
  if not picks.any(pick => is_close(pick.station.place, source)) { raised.push(:no_close_station) }
  if source.depth == volume.top { raised.push(:at_surface) }
  raised
}

// Searches by least squares, around the station that felt the event first.
pub fn Locator.search(self, picks: [Pick]) -> Search {
  from self

  first = picks.min_by(pick => pick.time) else panic("there are picks")
  Search(Scorer(@model, picks, first.station.place), @volume)
}

// Whether a trial is the best that a search of just these picks finds.
pub spec fn Locator.finds(self, best: Trial, picks: [Pick]) -> Bool {
  @search(picks) returns _ and identical(best, @search(picks).best)
}

// `begun` is the search for these picks, if one has been made already.
pub fn Locator.locate(
  self,
  picks: [Pick],
  take begun: Search? = none,
  take rivals: List<Rival> = [],
) -> Location {
  proved require picks.size >= min_picks
  proved require if begun is some(made) { @finds(made.best, picks) }
  claim @finds(result.solution.best, picks)
  claim result.is_judged_by(self) and result.rivals == old rivals
  claim every pick in picks { result.ground <= pick.station.depth }
  claim any pick in picks { result.ground == pick.station.depth }

  var search = begun else @search(picks)
  (found, source) = (search.solution(), search.source())
  ground = picks.map(pick => pick.station.depth).min() else panic("there are picks")
  verdict = judge_depth(found, ground, @volume, @depth_span)
  Location {
    source,
    solution: found,
    ground,
    verdict: if verdict is :pinned_down and not rivals.is_empty() {
      :unclear_blame
    } else {
      verdict
    },
    warnings: warnings(found, source, picks, @volume),
    rivals,
  }
}
