fn parse_rows(rows: Str) -> Network { parse("station,latitude,longitude,elevation_m\n{rows}") }

pub fn two_stations() -> Network { parse_rows("A,-7,110,0\nB,-8,110,0") }

test "a station on a mountain has a negative depth" {
  expect parse_rows("PEAK, -7.54, 110.44, 2910.4").get("PEAK")
    == Station { place: Place { latitude: -7.54, longitude: 110.44 }, depth: -2910 }
}

test "refuses a station that's nowhere, or in two places" {
  expect parse_rows(",-7,110,0") fails BadTable { line: 2, problem: :no_code }
  expect parse_rows("A,110,-7,0") fails BadTable { line: 2, problem: :bad_latitude }
  expect parse_rows("A,-7,1100,0") fails BadTable { line: 2, problem: :bad_longitude }
  expect parse_rows("A,-7,110,1e300") fails BadTable { line: 2, problem: :bad_elevation }
  expect parse_rows("A,-7,110,0\nA,-8,110,0") fails BadTable { line: 3, problem: :repeated }
}
