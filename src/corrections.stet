// Station corrections: how steadily late each station reads, for each phase.
import csv
import ./layers { Phase }
import ./readings { Pick, Reading }
import ./stations { Network }

pub type Seconds = Decimal(3)

// It's positive if the station reads late.
pub type Correction = Seconds where -60 <= it <= 60

// A station's code, and one of its phases.
pub type Channel = (Text, Phase)

pub data Corrections { listed: Map<Channel, Correction> = Map() }

pub fn Corrections.at(self, station: Str, phase: Phase) -> Correction {
  @listed.get((station, phase)) else 0
}

// Whether a reading is another with its correction taken off its time, and nothing else changed.
pub spec fn is_corrected(after: Reading, before: Reading, corrections: Corrections?) -> Bool {
  if corrections is some(given) and before.status is :usable(pick) {
    time = pick.time - 1ms * given.at(before.station, pick.phase).units
    identical(after, Reading { ..before, status: :usable(Pick { ..pick, time }) })
  } else {
    identical(after, before)
  }
}

// Takes each usable reading's correction off its time. What comes after can't tell that the times
// weren't written that way.
pub fn apply(corrections: Corrections?, take readings: List<Reading>) -> List<Reading> {
  claim result.size == (old readings).size
    and every at, reading in result { is_corrected(reading, (old readings)[at], corrections) }

  given = corrections else return readings
  for edit reading in readings {
    if edit reading.status is :usable(pick) {
      pick.time -= Duration.from_ms(given.at(reading.station, pick.phase).units)
    }
  }

  readings
}

data CorrectionRow { station: Text, phase: Text, correction_s: F64 }

CorrectionRow is csv.Csv

pub table Problem | message: Str {
  no_columns      | "expected a column each for station, phase and correction_s"
  unknown_station | "this station isn't in the stations file"
  unknown_phase   | "the phase isn't P or S"
  bad_correction  | "correction_s must be from -60 to 60"
  repeated        | "this station and phase are already listed"
}

pub data BadTable { line: Size, problem: Problem }

pub BadTable is Shown {
  fn text(self) -> Text { "line {@line}: {@problem.message}" }
}

fn Corrections.add_row(edit self, row: CorrectionRow, network: Network) {
  if not network.has(row.station) { fail Problem.unknown_station }
  phase = Phase.all.first_where(each => each.letter == row.phase) else fail Problem.unknown_phase
  if not -60.0 <= row.correction_s <= 60.0 { fail Problem.bad_correction }
  if @listed.has((row.station, phase)) { fail Problem.repeated }
  @listed[(row.station, phase)] =
    Seconds.from_float(row.correction_s, :half_up) else panic("a minute fits")
}

pub fn parse(text: Str, network: Network) -> Corrections {
  var reader = csv.named_reader(text, ','), found = Corrections {}

  // Or else an empty file would pass for one in which no station needs correcting.
  for column in csv.column_names<CorrectionRow>() {
    if not reader.names.any(name => name.trim() == column) {
      fail BadTable { line: 1, problem: :no_columns }
    }
  }

  while reader.next() {
    row = reader.decode<CorrectionRow>(csv.RecordOptions { trim_cells: true })
    found.add_row(row, network) catch problem { fail BadTable { line: reader.line, problem } }
  }

  found
}
