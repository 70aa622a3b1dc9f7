// What `--catalogue` prints in place of the reports: a row of CSV for each located event.
part of report

pub const sheet_header: Text = "event,origin,latitude,longitude,depth_km,depth_from_km,depth_to_km,"
  + "pinned,warnings,rms_s,used_lines,rejected_lines\n"

fn used_lines(entries: [Entry]) -> List<Int> {
  entries.filter(entry => entry.outcome is :used(_)).map(entry => entry.reading.line)
}

fn rejected_lines(entries: [Entry]) -> List<Int> {
  entries.filter(entry => entry.outcome is :rejected(_)).map(entry => entry.reading.line)
}

fn spaced(lines: [Int]) -> Text { lines.map(line => "{line}").join(" ") }

fn sheet_cells(event: Event, found: Location) -> List<Text> {
  Figures { origin, latitude, longitude, depth, shallowest, deepest } = figures(found)
  [
    printed_name(event),
    origin,
    latitude,
    longitude,
    depth,
    shallowest,
    deepest,
    if found.verdict is :pinned_down { "yes" } else { "no" },
    "{warning_lines(found).size}",
    "{printed_rms(event.entries)}",
    spaced(used_lines(event.entries)),
    spaced(rejected_lines(event.entries)),
  ]
}

// An event's row, with its line ending. It's empty if the event isn't located.
pub fn sheet_row(event: Event) -> Text {
  var row = ""
  if event.location is some(found) {
    csv.add_exact_row(edit row, sheet_cells(event, found), ',', line_ending: :lf)
  }

  row
}

// An event that has no row is named on a line of its own, or its readings would be listed nowhere.
pub fn rowless_line(event: Event) -> Text {
  if event.location is not none { return "" }
  lines = spaced(rejected_lines(event.entries))
  "locate: {title(event)}: NOT LOCATED. Rejected lines: {lines}\n"
}
