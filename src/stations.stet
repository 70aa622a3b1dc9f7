// The list of stations.
import csv
import ./globe { Place }
import ./layers { Depth }

pub data Station { place: Place, depth: Depth }

// The stations, by their codes.
pub type Network = Map<Text, Station>

data StationRow { station: Text, latitude: F64, longitude: F64, elevation_m: F64 }

StationRow is csv.Csv

pub table Problem | message: Str {
  no_code         | "the station has no code"
  repeated        | "this station is already listed"
  bad_latitude    | "latitude must be from -90 to 90"
  bad_longitude   | "longitude must be from -180 to 360"
  bad_elevation   | "elevation_m must be from -15000 to 10000"
}

pub data BadTable { line: Size, problem: Problem }

pub BadTable is Shown {
  fn text(self) -> Text { "line {@line}: {@problem.message}" }
}

fn add_row(edit network: Network, row: StationRow) {
  StationRow { station: code, latitude, longitude, elevation_m } = row
  if code.is_empty() { fail Problem.no_code }
  if network.has(code) { fail Problem.repeated }
  if not -90.0 <= latitude <= 90.0 { fail Problem.bad_latitude }
  if not -180.0 <= longitude <= 360.0 { fail Problem.bad_longitude }
  elevation = elevation_m.round().to_int(-15_000, 10_000) else fail Problem.bad_elevation
  network[code] = Station { place: Place { latitude, longitude }, depth: -elevation }
}

pub fn parse(text: Str) -> Network {
  var reader = csv.named_reader(text, ','), network = Map<Text, Station>()
  while reader.next() {
    row = reader.decode<StationRow>(csv.RecordOptions { trim_cells: true })
    add_row(edit network, row) catch problem { fail BadTable { line: reader.line, problem } }
  }

  network
}
