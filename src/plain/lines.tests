// The readings as they were parsed before tuning, from the whole text at once.
import csv
import time
import ../layers { Phase }
import ../readings { Pick, Status, TimingError }
import ../stations { Network }

pub type BadHeader {}

// A line's cells, as they were written.
pub data Cells { event: Text, station: Text, phase: Text, time: Text, error: Text }

pub data Reading { line: Int, cells: Cells, status: Status }

// A line's trimmed cells. If its quotes are wrong, it's cut at every comma, so that it can still be
// listed under its event.
data Row { cells: List<Text>, is_valid: Bool }

fn Row.new(line: Str) -> Row {
  rows = csv.rows(line, ',') catch _ {
    return Row { cells: line.split(',').map(cell => copy cell.trim()), is_valid: false }
  }

  Row { cells: rows.flat_map(row => row.map(cell => copy cell.trim())), is_valid: true }
}

fn Row.cell(self, header: Row, name: Str) -> Text {
  if header.cells.find_where(each => each == name) is some(column) and column < @cells.size {
    @cells[column]
  } else {
    ""
  }
}

fn Row.named(self, header: Row) -> Cells {
  event = @cell(header, "event")
  Cells {
    event: if @is_valid { event } else { copy event.trim_chars("\"") },
    station: @cell(header, "station"),
    phase: @cell(header, "phase"),
    time: @cell(header, "time"),
    error: @cell(header, "error_s"),
  }
}

fn Cells.status(self, network: Network, default_error: TimingError) -> Status {
  if @event.is_empty() { return :faulty(:no_event) }
  station = network.get(@station) else return :faulty(:unknown_station)
  phase = Phase.all.first_where(each => each.letter == @phase) else return :faulty(:unknown_phase)
  moment = time.parse(@time) else return :faulty(:bad_time)
  seconds = if @error.is_empty() {
    F64(default_error)
  } else {
    @error.to_float() else return :faulty(:bad_error)
  }

  error = TimingError.of(seconds) else return :faulty(:bad_error)
  :usable(Pick { station, phase, time: moment, error })
}

type Parser {
  header: Row,
  network: read Network,
  default_error: TimingError,
  first_lines: Map<(Text, Text, Text), Int> = Map(),  // by event, station and phase
}

fn Parser.read_line(edit self, line: Int, text: Str) -> Reading {
  row = Row(text)
  cells = row.named(@header)
  if not row.is_valid or row.cells.size > @header.cells.size {
    return Reading { line, cells, status: :faulty(:malformed) }
  }

  var status = cells.status(@network, @default_error)
  if status is :usable(_) {
    first = @first_lines.get_or_insert((cells.event, cells.station, cells.phase), line)
    if first != line { status = :faulty(:repeats(first)) }
  }

  Reading { line, cells, status }
}

fn parse_header(line: Str) -> Row {
  if line.has('\r') { fail BadHeader {} }
  header = Row(line)
  for name in ["event", "station", "phase", "time"] {
    if header.cells.count(cell => cell == name) != 1 { fail BadHeader {} }
  }

  if header.cells.count(cell => cell == "error_s") > 1 { fail BadHeader {} }
  like_errors = header.cells.filter(cell => cell.first_bytes(3).upper_ascii() == "ERR")
  if not like_errors.is_empty() and not like_errors.has("error_s") { fail BadHeader {} }
  header
}

pub fn parse(lines: [Str], network: Network, default_error: TimingError) -> List<Reading> {
  header = parse_header(lines.first() else fail BadHeader {})
  var parser = Parser { header, network, default_error }, readings = List<Reading>()
  for index in 1..lines.size {
    if not lines[index].is_blank() { readings.push(parser.read_line(index + 1, lines[index])) }
  }

  readings
}
