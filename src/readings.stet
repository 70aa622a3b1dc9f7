// The analyst's readings, one on each line of a CSV file. A bad line never stops the others from
// being read: it becomes a reading that's rejected, with the reason.
import csv
import time
import ./layers { Phase }
import ./stations { Network, Station }

// The standard error of an arrival time, in seconds.
pub type TimingError = F64 where 0.001 <= it <= 1000.0, "must be from 0.001 to 1000 seconds"

// All that the search needs to know of a usable reading.
pub data Pick { station: Station, phase: Phase, time: Moment, error: TimingError }

pub type Fault =
  | malformed
  | no_event
  | unknown_station
  | unknown_phase
  | bad_time
  | bad_error
  | repeats(line: Int)

pub type Status = usable(Pick) | faulty(Fault)

// The station and the phase are as they were written.
pub data Reading { line: Int, station: Text, phase: Text, status: Status }

pub fn Reading.pick(self) -> Pick? {
  if @status is :usable(pick) { pick } else { none }
}

pub type BadHeader {}

pub BadHeader is Shown {
  fn text(self) -> Text {
    "line 1: expected one column each for event, station, phase and time"
  }
}

// Passes on a line's trimmed cells, and whether its quotes are right. If they're wrong, it's cut at
// every comma, so that it can still be listed under its event.
inline fn with_cells<R: Owned, E>(line: Str, use: fn([Str], Bool) -> R fails E) -> R {
  is_plain = line.find_in(csv_marks) is none and not line.starts_with(byte_order_mark)
  rows = if is_plain {
    none
  } else {
    some(csv.rows(line, ',')) catch _ { none }
  }

  if rows is some(parsed) {
    return use(parsed.flat_map(row => row.map(cell => cell.trim())), true)
  }

  use(line.split(',').map(cell => cell.trim()), is_plain)
}

const csv_marks = ascii_set("\"\r\n")
const byte_order_mark = "\u{feff}"

// Which column has each cell.
data Header { size: Size, event: Size, station: Size, phase: Size, time: Size, error: Size? }

fn only_column(names: [Str], name: Str) -> Size {
  if names.count(each => each == name) != 1 { fail BadHeader {} }
  names.find(name) else fail BadHeader {}
}

fn Header.new(line: Str) -> Header {
  with_cells(line, (names, _) => Header {
    size: names.size,
    event: only_column(names, "event"),
    station: only_column(names, "station"),
    phase: only_column(names, "phase"),
    time: only_column(names, "time"),
    error: names.find("error_s"),
  })
}

// A row may be shorter than the header.
fn cell(cells: [Str], column: Size?) -> Str {
  if column is some(at) and at < cells.size { cells[at] } else { "" }
}

type Flaw = sound | malformed | bad_time | bad_error

// A reading, kept small until its event's turn comes. `label` is where its station and phase are
// among the catalogue's. If it has a flaw, its time and error mean nothing.
data Note { line: Int, time: Moment, error: TimingError, label: u32, flaw: Flaw }

// The readings, by event. The events are in the order in which the lines first name them.
pub type Catalogue {
  network: Network,
  default_error: TimingError,
  header: Header? = none,
  pub readonly line_count: Size = 0,
  labels: Map<(Text, Text), Bool> = Map(),
  events: Map<Text, List<Note>> = Map(),
}

pub fn Catalogue.new(take network: Network, default_error: TimingError) -> Catalogue {
  claim result.line_count == 0
  claim every line: Int { result.times_noted(line) == 0 }

  Catalogue { network, default_error }
}

pub fn Catalogue.event_count(self) -> Size { @events.size }

pub fn Catalogue.name(self, event: Size) -> Str { @events.key_at(event) }

pub spec fn is_blank(line: [u8]) -> Bool {
  every code in utf8_chars(line.utf8_lossy()) { is_blank_char(code) }
}

spec fn times_among(notes: List<Note>, line: Int) -> Int {
  notes.sum(note => Int(note.line == line))
}

pub spec fn Catalogue.times_noted(self, line: Int) -> Int {
  @events.values().sum(notes => times_among(notes, line))
}

pub spec fn Catalogue.times_under(self, event: Size, line: Int) -> Int {
  times_among(@events.value_at(event), line)
}

// Adds a line, without its LF. If it had one, a CR before that is part of its ending. A byte that
// isn't UTF-8 spoils only the cell that it's in.
pub fn Catalogue.add_line(edit self, bytes: [u8], had_lf: Bool = true) {
  // Each line below the header makes exactly one reading, unless it's blank.
  claim if succeeds {
    @line_count == old @line_count + 1 and every line: Int {
      @times_noted(line)
        == (old self).times_noted(line)
          + Int(line == @line_count and line >= 2 and not is_blank(bytes))
    }
  }

  claim if fails { identical(self, old self) }

  whole = bytes.utf8_lossy()
  text = if had_lf { whole.trim_suffix("\r") } else { whole[..] }
  if @line_count == 0 { @header = Header(text.trim_prefix(byte_order_mark)) }
  @line_count += 1
  if @line_count == 1 or whole.is_blank() { return }
  (event, note) = @note(text)
  @file(event, note)
}

// A line's event, and the note of its reading.
fn Catalogue.note(edit self, text: Str) -> (Text, Note) {
  claim result.1.line == @line_count and @line_count == old @line_count
  claim identical(@events, old @events)

  header = @header else panic("the first line was the header")
  with_cells(text, (cells, is_valid) => {
    label =
      @labels.position_or_insert((cell(cells, header.station), cell(cells, header.phase)), true)
    moment = time.parse(cell(cells, header.time))
    error_text = cell(cells, header.error)
    error = if error_text.is_empty() { some(@default_error) } else { error_of(error_text) }
    flaw = flaw_of(is_valid and cells.size <= header.size, moment is not none, error is not none)
    note = Note {
      line: @line_count,
      time: moment else Moment.epoch(),
      error: error else @default_error,
      label: u32(label),
      flaw,
    }

    (copy cell(cells, header.event), note)
  })
}

fn error_of(text: Str) -> TimingError? { TimingError.of(try text.to_float()) }

table flaw_of(is_well_formed: Bool, has_time: Bool, has_error: Bool) -> Flaw {
  false | _     | _     => :malformed
  true  | false | _     => :bad_time
  true  | true  | false => :bad_error
  true  | true  | true  => :sound
}

fn Catalogue.file(edit self, event: Str, note: Note) {
  claim @line_count == old @line_count
  claim every line: Int {
    @times_noted(line) == (old self).times_noted(line) + Int(note.line == line)
  }

  // An event's lines are usually together, so when a new one begins, the last has stopped growing.
  if not @events.has(event) { trim_last(edit @events) }
  add_note(edit @events, event, note)
}

fn trim_last(edit events: Map<Text, List<Note>>) {
  claim identical(events, old events)

  if events.size > 0 { events.value_at(events.size - 1).shrink_to_fit() }
}

fn add_note(edit events: Map<Text, List<Note>>, event: Str, note: Note) {
  claim every line: Int {
    events.values().sum(notes => times_among(notes, line))
      == (old events).values().sum(notes => times_among(notes, line)) + Int(note.line == line)
  }

  events.get_or_insert(event, []).push(note)
}

fn Catalogue.status(self, event: Str, note: Note) -> Status {
  if note.flaw is :malformed { return :faulty(:malformed) }
  if event.is_empty() { return :faulty(:no_event) }
  (code, letter) = @labels.key_at(note.label)
  station = @network.get(code) else return :faulty(:unknown_station)
  phase = Phase.all.first_where(each => each.letter == letter) else return :faulty(:unknown_phase)
  if note.flaw is :bad_time { return :faulty(:bad_time) }
  if note.flaw is :bad_error { return :faulty(:bad_error) }
  :usable(Pick { station, phase, time: note.time, error: note.error })
}

pub fn Catalogue.readings(self, event: Size) -> List<Reading> {
  require event < @event_count()
  claim every line: Int {
    result.sum(reading => Int(reading.line == line)) == @times_under(event, line)
  }

  notes = @events.value_at(event)
  var first_lines = Map<u32, Int>()
  statuses = notes.map(note => {
    status = @status(@name(event), note)
    if status is not :usable(_) { return status }
    first = first_lines.get_or_insert(note.label, note.line)
    if first == note.line { status } else { :faulty(:repeats(first)) }
  })

  List.filled_by(notes.size, index => {
    (station, phase) = @labels.key_at(notes[index].label)
    Reading { line: notes[index].line, station, phase, status: statuses[index] }
  })
}
