// What `--catalogue` prints in place of the reports: a row of CSV for each located event.
part of report

pub const catalogue_header: Text =
  "event,origin,latitude,longitude,depth_km,depth_from_km,depth_to_km,"
    + "pinned,warnings,rms_s,used_lines,rejected_lines,south_km,north_km,west_km,east_km\n"

fn used_lines(entries: [Entry]) -> List<Int> {
  claim every line: Int {
    result.count(each => each == line)
      == entries.count(entry => entry.reading.line == line and entry.outcome is :used(_))
  }

  entries.filter(entry => entry.outcome is :used(_)).map(entry => entry.reading.line)
}

fn rejected_lines(entries: [Entry]) -> List<Int> {
  claim every line: Int {
    result.count(each => each == line)
      == entries.count(entry => entry.reading.line == line and entry.outcome is not :used(_))
  }

  entries.filter(entry => entry.outcome is :rejected(_)).map(entry => entry.reading.line)
}

fn spaced(lines: [Int]) -> Text { lines.map(line => "{line}").join(" ") }

fn catalogue_cells(event: Event, found: Location) -> List<Text> {
  claim result.size == 16

  // The name, the time and the numbers are the ones in the report's own heading and table.
  claim event.name.is_empty() or heading(event) == "Event {result[0]}\n"
  spec shown = location_rows(found)
  claim shown[4][0] == "origin" and shown[4][1] == result[1]
  claim shown[1][0] == "latitude" and shown[1][1] == result[2]
  claim shown[2][0] == "longitude" and shown[2][1] == result[3]
  claim shown[3][1] == "{result[4]} km" and shown[3][2] == "{result[5]} to {result[6]} km"
  claim shown[1][2] == "{result[12]} km south to {result[13]} km north"
  claim shown[2][2] == "{result[14]} km west to {result[15]} km east"
  claim result[9] == "{printed_rms(event.entries)}"

  // It says yes just when the report does.
  claim result[7]
    == if verdict_text(found.verdict) == "The depth is pinned down." { "yes" } else { "no" }

  // A rival is a warning too.
  claim result[8] == signed_decimal(found.warnings.size + found.rivals.size)
  claim result[10] == spaced(used_lines(event.entries))
    and result[11] == spaced(rejected_lines(event.entries))

  Figures { origin, latitude, longitude, depth, shallowest, deepest, south, north, west, east } =
    figures(found)
  [
    printed_name(event),
    origin,
    latitude,
    longitude,
    depth,
    shallowest,
    deepest,
    if found.verdict is :pinned_down { "yes" } else { "no" },
    "{warning_lines(found).size}",
    "{printed_rms(event.entries)}",
    spaced(used_lines(event.entries)),
    spaced(rejected_lines(event.entries)),
    south,
    north,
    west,
    east,
  ]
}

// An event's row, with its line ending. It's empty if the event isn't located.
pub fn catalogue_row(event: Event) -> Text {
  claim if event.location is some(found) {
    result == csv.format_row(catalogue_cells(event, found), 16, ',') + "\n"
  } else {
    result == ""
  }

  var row = ""
  if event.location is some(found) {
    csv.add_exact_row(edit row, catalogue_cells(event, found), ',', line_ending: :lf)
  }

  row
}

// An event that has no row is named on a line of its own, or its readings would be listed nowhere.
pub fn rowless_line(event: Event) -> Text {
  claim if event.location is none {
    result.ends_with("Rejected lines: {spaced(rejected_lines(event.entries))}\n")
  } else {
    result == ""
  }

  if event.location is not none { return "" }
  lines = spaced(rejected_lines(event.entries))
  messages.prefixed("{title(event)}: NOT LOCATED. Rejected lines: {lines}\n")
}

// An event's row has each of its lines once. If it has no row, the line that names it does.
pub proof fn no_reading_is_left_out(event: Event, line: Int) {
  spec used = used_lines(event.entries).count(each => each == line)
  spec rejected = rejected_lines(event.entries).count(each => each == line)
  claim used + rejected == event.times_listed(line)
  claim event.location is not none or used == 0
}
