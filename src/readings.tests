import random
import ./intake
import ./plain/lines
import ./stations { two_stations }

// Each event's name and readings, from input that comes in pieces of some size.
fn parse_events(input: [u8], piece_size: Size) -> List<(Text, List<Reading>)> {
  var taken = intake.Intake(two_stations(), 0.1)
  for piece in input.chunks(piece_size) { taken.add(piece) }
  logbook = taken.finish()
  List.filled_by(
    logbook.event_count(),
    event => (copy logbook.name(event), logbook.readings(event)),
  )
}

fn parse_text(text: Str) -> List<Reading> {
  parse_events(text, 1000).flat_map(((_, readings)) => readings).sorted_by(reading => reading.line)
}

fn faults(rows: [Str]) -> List<Fault?> {
  parse_text("event,station,phase,time,error_s\n{rows.join("\n")}")
    .map(reading => if reading.status is :faulty(fault) { some(fault) } else { none })
}

test "columns are found by name, and local time is converted" {
  readings = parse_text(
    "time, phase, note, station, event\r\n\r\n2027-01-08T07:00:01.25+07:00, S,\"weak, late\", B, e1"
  )
  expect readings.map(reading => reading.line) == [3]
  pick = readings[0].pick() else panic("the reading is usable")
  expect (pick.phase, pick.error, pick.station.place.latitude) == (:s, 0.1, -8.0)
  expect pick.time == time.parse("2027-01-08T00:00:01.250Z")
}

test "a reading may have its own error" {
  readings = parse_text("event,station,phase,time,error_s\ne,A,P,2027-01-08T00:00:00Z,0.02")
  expect readings[0].pick()?.error == 0.02
}

test faults {
  ["e,A,P,2027-01-08T00:00:00Z"]                                       => [none]
  ["e,A,P,2027-01-08T00:00:00Z,0,5"]                                   => [:malformed]
  ["e,\"A,P,2027-01-08T00:00:00Z", "e,B,P,2027-01-08T00:00:00Z,"]      => [:malformed, none]
  [",A,P,2027-01-08T00:00:00Z"]                                        => [:no_event]
  ["e,C,P,2027-01-08T00:00:00Z"]                                       => [:unknown_station]
  ["e,A,pP,2027-01-08T00:00:00Z"]                                      => [:unknown_phase]
  ["e,A,P,2027-01-08T00:00:00", "e,A,P,2027-02-30T00:00:00Z", "e,A,P"] => [:bad_time, :bad_time, :bad_time]
  ["e,A,P,2027-01-08T00:00:00Z,0", "e,A,P,2027-01-08T00:00:00Z,nan"]   => [:bad_error, :bad_error]
}

test "only the first usable reading of a phase at a station counts for an event" {
  expect faults([
    "e,A,P,soon",
    "e,A,P,2027-01-08T00:00:01Z",
    "e,A,S,2027-01-08T00:00:02Z",
    "f,A,P,2027-01-08T00:00:03Z",
    "e,A,P,2027-01-08T00:00:00Z",
  ]) == [:bad_time, none, none, none, :repeats(3)]
}

test "a file without a clear header is refused" {
  expect parse_text(
    each("", "event,station,time", "event,station,phase,time,time")
  ) fails BadHeader.unclear_columns
}

test "no column that's read may be named twice, though another may" {
  header = "event,station,phase,time,error_s,note"
  expect parse_text(
    "{header},{each("event", "station", "phase", "time", "error_s")}"
  ) fails BadHeader(_)
  expect parse_text("{header},note") == []
}

// Which error a reading gets under some more columns, whose cells all say 0.5, or else the refusal.
fn error_under(columns: [Text]) -> Text {
  header = "event,station,phase,time{columns.map(name => ", {name}").join("")}"
  line = "e,A,P,2027-01-08T00:00:00Z{",0.5".repeat(columns.size)}"
  readings = parse_text("{header}\n{line}") catch e { return "{e}" }
  "{readings[0].pick()?.error else 0.0}"
}

test "no column that may be meant for the errors is passed over in silence" (seed: u32) {
  var rng = random.new(seed), columns = List<Text>(), suspects = List<Text>()
  for _ in 0..rng.below(4) {
    is_suspect = rng.chance(0.4)
    starts = if is_suspect { ["err", "Err", "ERR", "eRr"] } else { ["er_", "terr", "_err", "é"] }
    columns.push(starts[rng.below(4)] + ["", "or", "or_S", "ors", "or s", "ör"][rng.below(6)])
    if is_suspect { suspects.push(columns[columns.size - 1]) }
  }

  if suspects.first() is some(first) {
    expect error_under(columns).contains(" {first}, ") and error_under(columns).contains("error_s")
  } else {
    expect error_under(columns) == "0.1"
  }

  columns.insert(rng.below(columns.size + 1), "error_s")
  expect error_under(columns) == "0.5"
}

test "a line with a stray quote is listed under its event, even if that's in quotes" {
  events = parse_events("event,station,phase,time\n\"e\",\"A\",\"P\"\n\"e\",\"A\",\"S", 1000)
  expect events.map(((name, readings)) => (name, readings.size)) == [("e", 2)]
}

test "a quoted line stays with its event, whichever quote is lost or wherever it's cut off" {
  line = `"e","A","P","2027-01-08T00:00:00Z"`
  at = each(0..line.size)
  damaged = if line[at] == '"' { line[..at] + line[at + 1..] } else { copy line[..max(at, 2)] }
  events = parse_events("event,station,phase,time\n{line}\n{damaged}", 1000)
  expect events.map(((name, readings)) => (name, readings.size)) == [("e", 2)]
}

// Lines that are mostly sound, with awkward bytes dropped in anywhere.
fn awkward_input(edit rng: random.Rng) -> List<u8> {
  var input =
    concat([if rng.chance(0.3) { byte_order_mark } else { "" }, "event,station,phase,time,error_s"])
  awkward: List<List<u8>> = ["\"", "\"\"", ",", " ", "\r", "\n", "\r\n", byte_order_mark, "é"].map(
    text => copy text.bytes
  ) + [[0xff], [0xe2, 0x82]]
  for _ in 0..rng.below(12) {
    input.extend(if rng.chance(0.3) { "\r\n" } else { "\n" })
    for choices in [
      ["e,", "e,", "f,", "\"e\",", ","],
      ["A,", "A,", "B,", " B ,", "C,"],
      ["P,", "P,", "S,", "S,", "s,"],
      ["2027-01-08T00:00:01Z", "2027-01-08T00:00:02Z", "2027-01-08T07:00:02.5+07:00", "soon", ""],
      ["", ",", ",0.5", ",0", ",1,2"],
    ] {
      if rng.chance(0.1) { input.extend(awkward[rng.below(awkward.size)]) }
      input.extend(choices[rng.below(choices.size)])
    }
  }

  if rng.chance(0.1) { input = awkward[rng.below(awkward.size)] + input }
  if rng.chance(0.5) { input.extend(awkward[rng.below(awkward.size)]) }
  input
}

test "the readings are the plain parser's, wherever the input is cut" (seed: u32) {
  var rng = random.new(seed)
  for _ in 0..20 {
    input = awkward_input(edit rng)
    piece_size = 1 + rng.below(100)
    plain = lines.parse(system.decode_file_name(input).lines(), two_stations(), 0.1) catch _ {
      expect parse_events(input, piece_size) fails BadHeader(_)
      continue
    }

    expect parse_events(input, piece_size)
      == plain.group_by(each => each.cells.event).map((name, group) => {
        (
          copy name,
          group.map(each => Reading {
            line: each.line,
            station: each.cells.station,
            phase: each.cells.phase,
            status: each.status,
          }),
        )
      })
  }
}

type Ending = lf | cr_lf | cr

table ending_text(ending: Ending) -> Str {
  :lf    => "\n"
  :cr_lf => "\r\n"
  :cr    => "\r"
}

// The spare columns leave room for one reading to be taken for another's cells.
test "no reading goes unnoticed, however the lines end" (endings: List<Ending>) {
  var text = "event,station,phase,time,a,b,c,d,e,f,g,h", line = 1, written = List<Int>()
  for index, ending in endings {
    text.add("{ending_text(ending)}e{index},A,P,2027-01-08T00:00:00Z")
    line += Int(ending is not :cr)
    written.push(line)
  }

  listed = parse_text(text) catch _ {
    expect endings.first() == :cr
    return
  }

  // Each one's line is listed, and it's usable just when it has that line to itself.
  for own in written {
    reading = listed.first_where(each => each.line == own)
    expect reading is some(found)
      and (found.status is :usable(_)) == (written.count(other => other == own) == 1)
  }
}
