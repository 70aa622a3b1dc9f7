// The analyst's readings, one on each line of a CSV file. A bad line never stops the others from
// being read: it becomes a reading that's rejected, with the reason.
import csv
import system
import time
import ./layers { Phase }
import ./stations { Network, Station }

// The standard error of an arrival time, in seconds.
pub type TimingError = F64 where 0.001 <= it <= 1000.0, "must be from 0.001 to 1000 seconds"

// All that the search needs to know of a usable reading.
pub data Pick { station: Station, phase: Phase, time: Moment, error: TimingError }

pub type Fault =
  | malformed
  | no_event
  | unknown_station
  | unknown_phase
  | bad_time
  | bad_error
  | repeats(line: Int)

pub type Status = usable(Pick) | faulty(Fault)

// The station and the phase are as they were written.
pub data Reading { line: Int, station: Text, phase: Text, status: Status }

pub fn Reading.pick(self) -> Pick? {
  if @status is :usable(pick) { pick } else { none }
}

pub type BadHeader = unclear_columns | two_errors | misspelt_errors(column: Text) | bare_cr

pub BadHeader is Shown {
  fn text(self) -> Text {
    problem: Text = match self {
      :unclear_columns => "expected one column each for event, station, phase and time"
      :two_errors => "error_s is named twice"
      :misspelt_errors(column) =>
        "there's a column named {column}, but errors are only read from error_s"
      :bare_cr => "lines must end in LF or CR LF"
    }

    "line 1: {problem}"
  }
}

// Passes on a line's trimmed cells, and whether its quotes are right. If they're wrong, it's cut at
// every comma, so that it can still be listed under its event.
inline fn with_cells<R: Owned, E>(line: Str, use: fn([Str], Bool) -> R fails E) -> R {
  is_plain = line.find_in(csv_marks) is none and not line.starts_with(byte_order_mark)
  rows = if is_plain {
    none
  } else {
    some(csv.rows(line, ',')) catch _ { none }
  }

  if rows is some(parsed) {
    return use(parsed.flat_map(row => row.map(cell => cell.trim())), true)
  }

  use(line.split(',').map(cell => cell.trim()), is_plain)
}

const csv_marks = ascii_set("\"\r\n")
const byte_order_mark = "\u{feff}"

// Which column has each cell.
data Header { size: Size, event: Size, station: Size, phase: Size, time: Size, error: Size? }

fn only_column(names: [Str], name: Str) -> Size {
  if names.count(each => each == name) != 1 { fail BadHeader.unclear_columns }
  names.find(name) else fail BadHeader.unclear_columns
}

fn error_column(names: [Str]) -> Size? {
  if names.count(each => each == "error_s") > 1 { fail BadHeader.two_errors }
  if names.find("error_s") is some(column) { return column }

  // Or else every reading would get the default, and a depth could look surer than it is.
  misspelt = try names.first_where(name => name.lower_ascii().starts_with("err"))
  fail BadHeader.misspelt_errors(misspelt)
}

fn Header.new(line: Str) -> Header {
  // Any readings that followed a CR here would never be listed.
  if line.has('\r') { fail BadHeader.bare_cr }

  with_cells(line, (names, _) => Header {
    size: names.size,
    event: only_column(names, "event"),
    station: only_column(names, "station"),
    phase: only_column(names, "phase"),
    time: only_column(names, "time"),
    error: error_column(names),
  })
}

// A row may be shorter than the header.
fn cell(cells: [Str], column: Size?) -> Str {
  if column is some(at) and at < cells.size { cells[at] } else { "" }
}

type Flaw = sound | malformed | bad_time | bad_error

// A reading, kept small until its event's turn comes. `label` is where its station and phase are
// among the logbook's. If it has a flaw, its time and error mean nothing.
data Note { line: Int, time: Moment, error: TimingError, label: u32, flaw: Flaw }

// All the readings that were read, by event. The events are in the order in which the lines first
// name them.
pub type Logbook {
  pub readonly network: Network,
  default_error: TimingError,
  header: Header? = none,
  pub readonly line_count: Size = 0,
  labels: Map<(Text, Text), Bool> = Map(),
  events: Map<Text, List<Note>> = Map(),
}
  claim are_in_order(@events, @line_count)

// Whether each event's notes are in order of their lines, and none is past a last line.
spec fn are_in_order(events: Map<Text, List<Note>>, last: Int) -> Bool {
  every _, notes in events {
    every later, note in notes {
      note.line <= last and every earlier in 0..later { notes[earlier].line < note.line }
    }
  }
}

pub fn Logbook.new(take network: Network, default_error: TimingError) -> Logbook {
  claim result.line_count == 0
  claim every line: Int { result.times_noted(line) == 0 }

  Logbook { network, default_error }
}

pub fn Logbook.event_count(self) -> Size { @events.size }

pub fn Logbook.name(self, event: Size) -> Str { @events.key_at(event) }

pub spec fn is_blank(line: [u8]) -> Bool {
  every code in utf8_chars(line.utf8_lossy()) { is_blank_char(code) }
}

spec fn times_among(notes: List<Note>, line: Int) -> Int {
  notes.sum(note => Int(note.line == line))
}

pub spec fn Logbook.times_noted(self, line: Int) -> Int {
  @events.values().sum(notes => times_among(notes, line))
}

pub spec fn Logbook.times_under(self, event: Size, line: Int) -> Int {
  times_among(@events.value_at(event), line)
}

// Adds a line, without its LF. If it had one, a CR before that is part of its ending. A byte that
// isn't UTF-8 is kept in an escaped form, so that different names stay different.
pub fn Logbook.add_line(edit self, bytes: [u8], had_lf: Bool = true) {
  // Each line below the header makes exactly one reading, unless it's blank.
  claim if succeeds {
    @line_count == old @line_count + 1 and every line: Int {
      @times_noted(line)
        == (old self).times_noted(line)
          + Int(line == @line_count and line >= 2 and not is_blank(bytes))
    }
  }

  claim if fails { identical(self, old self) }

  whole = system.decode_file_name(bytes)
  text = if had_lf { whole.trim_suffix("\r") } else { whole[..] }
  if @line_count == 0 { @header = Header(text.trim_prefix(byte_order_mark)) }
  @line_count += 1
  if @line_count == 1 or bytes.utf8_lossy().is_blank() { return }
  (event, note) = @note(text)
  @file(event, note)
}

// A line's event, and the note of its reading.
fn Logbook.note(edit self, text: Str) -> (Text, Note) {
  claim result.1.line == @line_count and @line_count == old @line_count
  claim identical(@events, old @events)

  // The note says what the line does.
  claim if @header is some(header) and header.cells(text) returns cells {
    result.0 == cells.event
      and result.1.label < @labels.size
      and @labels.key_at(result.1.label) == (cells.station, cells.phase)
      and (result.1.flaw is :sound)
        == (cells.is_well_formed and cells.time is not none and cells.error is not :bad)
      and (cells.time is none or cells.time == result.1.time)
  }

  header = @header else panic("the first line was the header")
  Cells { event, station, phase, time: moment, error, is_well_formed } = header.cells(text)
  note = Note {
    line: @line_count,
    time: moment else Moment.epoch(),
    error: if error is :given(seconds) { seconds } else { @default_error },
    label: u32(@labels.position_or_insert((station, phase), true)),
    flaw: flaw_of(is_well_formed, moment is not none, error is not :bad),
  }

  (event, note)
}

type ErrorCell = empty | given(TimingError) | bad

// What a line says. It's well formed if its quotes are right, and it has no cells to spare.
data Cells {
  event: Text,
  station: Text,
  phase: Text,
  time: Moment?,
  error: ErrorCell,
  is_well_formed: Bool,
}

fn Header.cells(self, text: Str) -> Cells {
  with_cells(text, (cells, is_valid) => Cells {
    event: if is_valid { cell(cells, @event) } else { cell(cells, @event).trim_chars("\"") },
    station: cell(cells, @station),
    phase: cell(cells, @phase),
    time: time.parse(cell(cells, @time)),
    error: error_of(cell(cells, @error)),
    is_well_formed: is_valid and cells.size <= @size,
  })
}

fn error_of(text: Str) -> ErrorCell {
  if text.is_empty() { return :empty }
  seconds = text.to_float() else return :bad
  :given(TimingError.of(seconds) else return :bad)
}

table flaw_of(is_well_formed: Bool, has_time: Bool, has_error: Bool) -> Flaw {
  false | _     | _     => :malformed
  true  | false | _     => :bad_time
  true  | true  | false => :bad_error
  true  | true  | true  => :sound
}

fn Logbook.file(edit self, event: Str, note: Note) {
  proved require note.line == @line_count and are_in_order(@events, @line_count - 1)
  claim @line_count == old @line_count
  claim every line: Int {
    @times_noted(line) == (old self).times_noted(line) + Int(note.line == line)
  }

  // An event's lines are usually together, so when a new one begins, the last has stopped growing.
  if not @events.has(event) { trim_last(edit @events) }
  add_note(edit @events, event, note)
}

fn trim_last(edit events: Map<Text, List<Note>>) {
  claim identical(events, old events)

  if events.size > 0 { events.value_at(events.size - 1).shrink_to_fit() }
}

fn add_note(edit events: Map<Text, List<Note>>, event: Str, note: Note) {
  claim every line: Int {
    events.values().sum(notes => times_among(notes, line))
      == (old events).values().sum(notes => times_among(notes, line)) + Int(note.line == line)
  }

  // The note goes last under its own event, and the others are left alone.
  claim events.get(event) is some(notes)
    and identical(notes, ((old events).get(event) else []) + [note])
  claim every other: Text {
    other == event or identical(events.get(other), (old events).get(other))
  }

  events.get_or_insert(event, []).push(note)
}

spec fn Logbook.is_sound(self, event: Str, note: Note) -> Bool {
  note.flaw is :sound
    and not event.is_empty()
    and note.label < @labels.size
    and @network.has(@labels.key_at(note.label).0)
    and (@labels.key_at(note.label).1 == "P" or @labels.key_at(note.label).1 == "S")
}

// A reading's status if it's the first of its phase at its station.
fn Logbook.status(self, event: Str, note: Note) -> Status {
  claim (result is :usable(_)) == @is_sound(event, note)
  claim result is not :faulty(:repeats(_))
  claim if result is :usable(pick) {
    pick.time == note.time
      and identical(pick.error, note.error)
      and @network.get(@labels.key_at(note.label).0) is some(station)
      and identical(pick.station, station)
      and pick.phase.letter == @labels.key_at(note.label).1
  }

  if note.flaw is :malformed { return :faulty(:malformed) }
  if event.is_empty() { return :faulty(:no_event) }
  (code, letter) = @labels.key_at(note.label)
  station = @network.get(code) else return :faulty(:unknown_station)
  phase = Phase.all.first_where(each => each.letter == letter) else return :faulty(:unknown_phase)
  if note.flaw is :bad_time { return :faulty(:bad_time) }
  if note.flaw is :bad_error { return :faulty(:bad_error) }
  :usable(Pick { station, phase, time: note.time, error: note.error })
}

// Whether a note is sound, and no sound one before it has its station and phase.
spec fn Logbook.counts(self, event: Str, notes: [Note], index: Int) -> Bool {
  0 <= index < notes.size and @is_sound(event, notes[index]) and every earlier in 0..index {
    not (@is_sound(event, notes[earlier]) and notes[earlier].label == notes[index].label)
  }
}

fn Logbook.statuses(self, event: Str, notes: [Note]) -> List<Status> {
  claim result.size == notes.size
  claim every index, status in result { (status is :usable(_)) == @counts(event, notes, index) }

  var statuses = List<Status>(), first_lines = Map<u32, Int>()
  for index, note in notes {
    invariant every label: u32 {
      first_lines.has(label)
        == any at in 0..index { notes[at].label == label and @is_sound(event, notes[at]) }
    }

    var status = @status(event, note)
    if status is :usable(_) {
      if first_lines.get(note.label) is some(first) {
        status = :faulty(:repeats(first))
      } else {
        first_lines[note.label] = note.line
      }
    }

    statuses.push(status)
  }

  statuses
}

// Whether no two usable readings are of one phase at one station.
pub spec fn has_no_repeats(readings: [Reading]) -> Bool {
  every later in 0..readings.size {
    every earlier in 0..later {
      if readings[earlier].status is :usable(_) and readings[later].status is :usable(_) {
        readings[earlier].station != readings[later].station
          or readings[earlier].phase != readings[later].phase
      }
    }
  }
}

// Whether the readings are in order of their lines, so that a line names just one of them.
pub spec fn are_in_file_order(readings: [Reading]) -> Bool {
  every later in 0..readings.size {
    every earlier in 0..later { readings[earlier].line < readings[later].line }
  }
}

pub fn Logbook.readings(self, event: Size) -> List<Reading> {
  require event < @event_count()
  claim every line: Int {
    result.sum(reading => Int(reading.line == line)) == @times_under(event, line)
  }

  claim every index, reading in result {
    (reading.status is :usable(_)) == @counts(@events.key_at(event), @events.value_at(event), index)
  }

  claim has_no_repeats(result) and are_in_file_order(result)

  notes = @events.value_at(event)
  statuses = @statuses(@name(event), notes)
  readings = List.filled_by(notes.size, index => {
    (station, phase) = @labels.key_at(notes[index].label)
    Reading { line: notes[index].line, station, phase, status: statuses[index] }
  })

  // Two labels are never the same station and phase.
  prove every label in 0..@labels.size { @labels.position(@labels.key_at(label)) == label }

  readings
}

// A repeat that's further than this from the line that it repeats may be of another earthquake.
pub const longest_repeat = 60s

// A line that's rejected as a repeat, and the line that it repeats.
pub data Repeat { line: Int, of: Int }

// The first of an event's repeats that may be of another earthquake.
pub fn Logbook.far_repeat(self, event: Size) -> Repeat? {
  require event < @event_count()

  notes = @events.value_at(event)
  for index, status in @statuses(@name(event), notes) {
    :faulty(:repeats(line)) = status else continue
    first = notes[notes.partition_point(note => note.line < line)]
    if (notes[index].time - first.time).abs() > longest_repeat {
      return Repeat { line: notes[index].line, of: line }
    }
  }

  none
}
