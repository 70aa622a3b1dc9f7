// The text that the analyst reads.
part catalogue

import csv
import printf
import unicode
import ./corrections { Corrections }
import ./events { Entry, Event, Rejection, printed_rms, used_predictions }
import ./globe { Place }
import ./layers { km }
import ./location { DepthVerdict, Location, Locator, Rival, Warning }
import ./messages
import ./misfit { Prediction }
import ./rays { Route }
import ./readings { Fault, Repeat, longest_repeat }
import ./solution { Span }

table verdict_text(verdict: DepthVerdict) -> Str {
  :pinned_down   => "The depth is pinned down."
  :too_wide      => "DEPTH NOT PINNED DOWN: a wide range of depths fits almost as well."
  :cut_short     => "DEPTH NOT PINNED DOWN: the range reaches the edge of the search, and may go on."
  :cut_at_top    => "DEPTH NOT PINNED DOWN: the range may go on above the top of the first layer."
  :nothing_fits  => "DEPTH NOT PINNED DOWN: no source in the search fits these readings."
  :unclear_blame => "DEPTH NOT PINNED DOWN: it isn't clear which reading is wild."
}

table warning_text(warning: Warning) -> Str {
  :poor_fit         => "the readings disagree by more than their errors allow."
  :few_stations     => "with fewer than three stations, the position is ambiguous."
  :no_close_station => "no station is close, so the depth leans heavily on the table of speeds."
  :at_surface       => "the best fit is at the top of the first layer. Nothing higher was tried."
}

fn rival_text(rival: Rival) -> Text {
  "line {rival.line} could be the wild reading, in place of line {rival.in_place_of}."
}

fn fault_text(fault: Fault) -> Text {
  match fault {
    :malformed => "too many cells, or a stray quote"
    :no_event => "no event name"
    :unknown_station => "unknown station"
    :unknown_phase => "the phase isn't P or S"
    :bad_time => "the time isn't like 2027-01-08T03:14:15.92Z"
    :bad_error => "error_s isn't from 0.001 to 1000"
    :repeats(line) => "repeats line {line}"
  }
}

fn rejection_text(rejection: Rejection) -> Text {
  match rejection {
    :faulty(fault) => fault_text(fault)
    :outlier(_) => "disagrees with the rest"
    :too_few => "too few usable readings"
  }
}

fn route_text(route: Route) -> Text {
  match route {
    :direct => "direct"
    :head_wave(boundary) => "head {km(boundary).round_to(3)} km"
  }
}

// Adding zero drops the sign of a negative zero.
fn fixed(value: F64, places: Int) -> Text { (value.round_to(places) + 0.0).to_fixed(places) }

// A span's ends in hundredths of a unit, rounded outward so that it never looks narrower than it
// is.
fn rounded_outward(low: F64, high: F64, unit: F64) -> (F64, F64) {
  ((low * 100.0 / unit).floor() / 100.0, (high * 100.0 / unit).ceil() / 100.0)
}

// How far a span goes below the best value, and how far above.
fn either_side(span: Span, best: F64, unit: F64) -> (Text, Text) {
  (low, high) = rounded_outward(span.low - best, span.high - best, unit)
  (fixed(-low, 2), fixed(high, 2))
}

// The range of depths that's printed, in km.
fn printed_depths(span: Span) -> (F64, F64) {
  // It takes in the whole range, and each end moves by no more than 10 m.
  claim if span.low.abs() <= 1e7 and span.high.abs() <= 1e7 {
    -1e-6 <= span.low - result.0 * 1000.0 <= 10.000001
      and -1e-6 <= result.1 * 1000.0 - span.high <= 10.000001
  }

  rounded_outward(span.low, span.high, 1000.0)
}

// The analyst never reads that a depth is pinned down beside a range that's too wide, but for the
// 20 m that rounding outward can add.
pub proof fn a_pinned_range_looks_narrow(found: Location, locator: Locator) {
  require found.is_judged_by(locator) and locator.depth_span <= 1e7
  require found.solution.depth.low.abs() <= 1e7 and found.solution.depth.high.abs() <= 1e7

  spec printed = printed_depths(found.solution.depth)
  claim if verdict_text(found.verdict) == "The depth is pinned down." {
    (printed.1 - printed.0) * 1000.0 <= locator.depth_span + 20.001
  }
}

// The numbers that a report and a row both show, without their units.
data Figures {
  origin: Text,
  latitude: Text,
  longitude: Text,
  depth: Text,
  shallowest: Text,
  deepest: Text,
  south: Text,
  north: Text,
  west: Text,
  east: Text,
}

fn figures(found: Location) -> Figures {
  place = Place.at(found.source.epicentre)
  spans = found.solution
  (shallowest, deepest) = printed_depths(spans.depth)
  (south, north) = either_side(spans.north, F64(spans.best.point.north), 1000.0)
  (west, east) = either_side(spans.east, F64(spans.best.point.east), 1000.0)
  Figures {
    origin: "{(found.source.time + 500us).round_down(1ms)}",
    latitude: fixed(place.latitude, 4),
    longitude: fixed(place.longitude, 4),
    depth: fixed(km(found.source.depth), 2),
    shallowest: fixed(shallowest, 2),
    deepest: fixed(deepest, 2),
    south,
    north,
    west,
    east,
  }
}

fn location_rows(found: Location) -> List<List<Text>> {
  spec depths = printed_depths(found.solution.depth)
  claim result.size == 5
    and result[3].size == 3
    and result[3][0] == "depth"
    and result[3][2] == "{fixed(depths.0, 2)} to {fixed(depths.1, 2)} km"

  shown = figures(found)
  (earlier, later) = either_side(found.solution.origin, found.solution.best.origin, 1.0)
  [
    ["", "best fit", "fits almost as well"],
    ["latitude", shown.latitude, "{shown.south} km south to {shown.north} km north"],
    ["longitude", shown.longitude, "{shown.west} km west to {shown.east} km east"],
    ["depth", "{shown.depth} km", "{shown.shallowest} to {shown.deepest} km"],
    ["origin", shown.origin, "{earlier} s earlier to {later} s later"],
  ]
}

fn location_table(found: Location) -> Text { unicode.format_table(location_rows(found), []) }

fn fit_summary(entries: [Entry]) -> Text {
  spec count = used_predictions(entries).size
  claim result.starts_with(
    "Used {count} of {entries.size} readings, with an RMS residual of {printed_rms(entries)} s. "
  )

  used = used_predictions(entries)
  nearest = used.map(each => each.distance_km).min() else panic("a location uses readings")
  "Used {used.size} of {entries.size} readings, with an RMS residual of {printed_rms(entries)} s. "
    + "The nearest station is {fixed(nearest, 1)} km away."
}

fn prediction_cells(prediction: Prediction) -> List<Text> {
  Prediction { distance_km, route, travel_time, residual } = prediction
  [fixed(distance_km, 1), route_text(route), fixed(travel_time, 3), fixed(residual, 3)]
}

// With corrections, a table has one more column, which goes after the travel time.
const correction_column = 6

fn correction_cell(entry: Entry, corrections: Corrections) -> Text {
  if entry.outcome is not (:used(_) | :rejected(:outlier(some(_)))) { return "" }
  pick = entry.reading.pick() else panic("only a usable reading has a travel time")
  "{corrections.at(entry.reading.station, pick.phase)}"
}

// Whether a row begins with an entry's line number, and ends with what became of it.
spec fn shows(row: [Text], entry: Entry, corrections: Corrections?) -> Bool {
  last = if corrections is none { 7 } else { 8 }
  row.size == last + 1
    and row[0] == signed_decimal(entry.reading.line)
    and if entry.outcome is :used(_) {
      row[last] == "used"
    } else {
      row[last].starts_with("rejected: ")
    }
}

fn entry_row(entry: Entry, corrections: Corrections?) -> List<Text> {
  claim shows(result, entry, corrections)

  var row: List<Text> = ["{entry.reading.line}", entry.reading.station, entry.reading.phase]
  row.append(match entry.outcome {
    :used(prediction) | :rejected(:outlier(some(prediction))) => prediction_cells(prediction)
    :rejected(_) => ["", "", "", ""]
  })

  if corrections is some(given) { row.insert(correction_column, correction_cell(entry, given)) }
  row.push(if entry.outcome is :rejected(why) { "rejected: {rejection_text(why)}" } else { "used" })
  row
}

fn entry_rows(entries: [Entry], corrections: Corrections?) -> List<List<Text>> {
  claim result.size == entries.size + 1
  claim every index, entry in entries { shows(result[index + 1], entry, corrections) }

  var rows: List<List<Text>> = [
    ["line", "station", "phase", "km", "path", "travel s", "residual s", "status"],
  ]
  if corrections is not none { rows[0].insert(correction_column, "correction s") }
  rows.append(entries.map(entry => entry_row(entry, corrections)))
  rows
}

fn entry_table(entries: [Entry], corrections: Corrections?) -> Text {
  var sides: List<unicode.Align> = [:right, :left, :left, :right, :left, :right, :right, :left]
  if corrections is not none { sides.insert(correction_column, :right) }
  unicode.format_table(entry_rows(entries, corrections), sides)
}

fn printed_name(event: Event) -> Text { printf.replace_control_chars(event.name) }

fn title(event: Event) -> Text {
  name = printed_name(event)
  if name.is_empty() { "Readings with no event" } else { "Event {name}" }
}

fn heading(event: Event) -> Text { "{title(event)}\n" }

pub fn far_repeat_text(event: Str, repeat: Repeat) -> Text {
  "Event {printf.replace_control_chars(event)} may be two earthquakes: "
    + "line {repeat.line} repeats line {repeat.of}, over {longest_repeat.seconds()} s apart."
}

const not_located: Text = "NOT LOCATED: fewer than {location.min_picks} readings are usable.\n"

fn warning_lines(found: Location) -> List<Text> {
  claim result.size == found.warnings.size + found.rivals.size

  warnings = found.warnings.map(warning => "Warning: {warning_text(warning)}\n")
  warnings + found.rivals.map(rival => "Warning: {rival_text(rival)}\n")
}

fn remarks(found: Location, entries: [Entry]) -> Text {
  "{warning_lines(found).join("")}{fit_summary(entries)}\n"
}

pub fn event_text(event: Event, corrections: Corrections? = none) -> Text {
  // An event's own verdict follows its own ranges, and one with no location shows none.
  claim if event.location is some(found) {
    result.starts_with(heading(event) + location_table(found) + verdict_text(found.verdict))
      and result.contains(remarks(found, event.entries))
  } else {
    result == heading(event) + not_located + "\n" + entry_table(event.entries, corrections)
  }

  claim result.ends_with(entry_table(event.entries, corrections))

  summary: Text = if event.location is some(found) {
    "{location_table(found)}{verdict_text(found.verdict)}\n{remarks(found, event.entries)}"
  } else {
    not_located
  }

  "{heading(event)}{summary}\n{entry_table(event.entries, corrections)}"
}

expect fixed(-0.0004, 3) == "0.000"
expect rounded_outward(-1201.0, 3001.0, 1000.0) == (-1.21, 3.01)

expect either_side(Span { low: 500.0, high: 1701.0 }, 500.0, 1000.0) == ("0.00", "1.21")
