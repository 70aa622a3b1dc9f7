// The text that the analyst reads.
import printf
import unicode
import ./events { Entry, Event, Rejection }
import ./globe { Place }
import ./layers { km }
import ./location { DepthVerdict, Location, Warning }
import ./misfit { Prediction }
import ./rays { Route }
import ./readings { Fault }
import ./solution { Span }

table verdict_text(verdict: DepthVerdict) -> Str {
  :pinned_down  => "The depth is pinned down."
  :too_wide     => "DEPTH NOT PINNED DOWN: a wide range of depths fits almost as well."
  :cut_short    => "DEPTH NOT PINNED DOWN: the range reaches the edge of the search, and may go on."
  :nothing_fits => "DEPTH NOT PINNED DOWN: no source in the search fits these readings."
}

table warning_text(warning: Warning) -> Str {
  :poor_fit         => "the readings disagree by more than their errors allow."
  :few_stations     => "with fewer than three stations, the position is ambiguous."
  :no_close_station => "no station is close, so the depth leans heavily on the table of speeds."
  :at_surface       => "the best fit is at the top of the first layer. Nothing higher was tried."
}

fn fault_text(fault: Fault) -> Text {
  match fault {
    :malformed => "too many cells, or a stray quote"
    :no_event => "no event name"
    :unknown_station => "unknown station"
    :unknown_phase => "the phase isn't P or S"
    :bad_time => "the time isn't like 2027-01-08T03:14:15.92Z"
    :bad_error => "error_s isn't from 0.001 to 1000"
    :repeats(line) => "repeats line {line}"
  }
}

fn rejection_text(rejection: Rejection) -> Text {
  match rejection {
    :faulty(fault) => fault_text(fault)
    :outlier(_) => "disagrees with the rest"
    :too_few => "too few usable readings"
  }
}

fn route_text(route: Route) -> Text {
  match route {
    :direct => "direct"
    :head_wave(boundary) => "head {km(boundary).round_to(3)} km"
  }
}

// Adding zero drops the sign of a negative zero.
fn fixed(value: F64, places: Int) -> Text { (value.round_to(places) + 0.0).to_fixed(places) }

// A span's ends in hundredths of a unit, rounded outward so that it never looks narrower than it
// is.
fn rounded_outward(low: F64, high: F64, unit: F64) -> (F64, F64) {
  ((low * 100.0 / unit).floor() / 100.0, (high * 100.0 / unit).ceil() / 100.0)
}

fn either_side(span: Span, best: F64, unit: F64, less: Str, more: Str) -> Text {
  (low, high) = rounded_outward(span.low - best, span.high - best, unit)
  "{fixed(-low, 2)} {less} to {fixed(high, 2)} {more}"
}

fn location_table(found: Location) -> Text {
  place = Place.at(found.source.epicentre)
  spans = found.solution
  north = either_side(spans.north, F64(spans.best.point.north), 1000.0, "km south", "km north")
  east = either_side(spans.east, F64(spans.best.point.east), 1000.0, "km west", "km east")
  origin = either_side(spans.origin, spans.best.origin, 1.0, "s earlier", "s later")
  (shallowest, deepest) = rounded_outward(spans.depth.low, spans.depth.high, 1000.0)
  depths = "{fixed(shallowest, 2)} to {fixed(deepest, 2)} km"
  rows: List<List<Text>> = [
    ["", "best fit", "fits almost as well"],
    ["latitude", fixed(place.latitude, 4), north],
    ["longitude", fixed(place.longitude, 4), east],
    ["depth", "{fixed(km(found.source.depth), 2)} km", depths],
    ["origin", "{(found.source.time + 500us).round_down(1ms)}", origin],
  ]
  unicode.format_table(rows, [])
}

fn fit_summary(entries: [Entry]) -> Text {
  used = entries.filter_map(entry => if entry.outcome is :used(prediction) {
    some(prediction)
  } else {
    none
  })

  rms = (used.sum(each => each.residual * each.residual) / F64(used.size)).sqrt()
  nearest = used.map(each => each.distance_km).min() else panic("a location uses readings")
  "Used {used.size} of {entries.size} readings, with an RMS residual of {fixed(rms, 3)} s. "
    + "The nearest station is {fixed(nearest, 1)} km away."
}

fn prediction_cells(prediction: Prediction) -> List<Text> {
  Prediction { distance_km, route, travel_time, residual } = prediction
  [fixed(distance_km, 1), route_text(route), fixed(travel_time, 3), fixed(residual, 3)]
}

fn entry_row(entry: Entry) -> List<Text> {
  var row: List<Text> = ["{entry.reading.line}", entry.reading.station, entry.reading.phase]
  row.append(match entry.outcome {
    :used(prediction) | :rejected(:outlier(some(prediction))) => prediction_cells(prediction)
    :rejected(_) => ["", "", "", ""]
  })

  row.push(if entry.outcome is :rejected(why) { "rejected: {rejection_text(why)}" } else { "used" })
  row
}

fn entry_table(entries: [Entry]) -> Text {
  var rows: List<List<Text>> = [
    ["line", "station", "phase", "km", "path", "travel s", "residual s", "status"],
  ]
  rows.append(entries.map(entry_row))
  unicode.format_table(rows, [:right, :left, :left, :right, :left, :right, :right, :left])
}

pub fn event_text(event: Event) -> Text {
  name = printf.replace_control_chars(event.name)
  var text: Text = if name.is_empty() { "Readings with no event\n" } else { "Event {name}\n" }
  if event.location is some(found) {
    text.add("{location_table(found)}{verdict_text(found.verdict)}\n")
    for warning in found.warnings { text.add("Warning: {warning_text(warning)}\n") }
    text.add("{fit_summary(event.entries)}\n")
  } else {
    text.add("NOT LOCATED: fewer than {location.min_picks} readings are usable.\n")
  }

  "{text}\n{entry_table(event.entries)}"
}

expect fixed(-0.0004, 3) == "0.000"
expect rounded_outward(-1201.0, 3001.0, 1000.0) == (-1.21, 3.01)

expect either_side(Span { low: 500.0, high: 1701.0 }, 500.0, 1000.0, "west", "east")
  == "0.00 west to 1.21 east"
