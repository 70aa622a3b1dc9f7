import ./stations { two_stations }

fn parse_rows(rows: Str) -> Corrections {
  parse("station,phase,correction_s\n{rows}", two_stations())
}

test "columns are found by name, and a correction that isn't listed is 0" {
  found = parse("phase, note, correction_s, station\r\nS,\"ash, wet\", -0.25, B", two_stations())
  expect found.at("B", :s) == -0.25
  expect found.at("B", :p) == 0 and found.at("A", :s) == 0
  expect parse_rows("") == Corrections {}
}

fn as_read(cell: Str) -> Text { "{parse_rows("A,P,{cell}").at("A", :p)}" }

test as_read {
  "0.4306"  => "0.431"
  "0.4304"  => "0.430"
  "1.0005"  => "1.001"
  "-1.0005" => "-1.001"
  "-0.0004" => "0.000"
  "1e-300"  => "0.000"
  "+2"      => "2.000"
  "59.9999" => "60.000"
  "-60"     => "-60.000"
}

test "a bad row is refused by its line" {
  expect parse_rows("A,P,1\n\nC,P,1") fails BadTable { line: 4, problem: :unknown_station }
  expect parse_rows("A,{each("p", "Pn", "")},1") fails BadTable { line: 2, problem: :unknown_phase }
  expect parse_rows("A,P,{each("60.0004", "-60.001", "1e300")}") fails BadTable {
    line: 2,
    problem: :bad_correction,
  }

  expect parse_rows("A,P,0\nA,S,0\nB,P,0\nA,P,0") fails BadTable { line: 5, problem: :repeated }
}

test "a correction that isn't a number is refused by its line" {
  _ = parse_rows("A,P,1\nA,S,{each("", "late", "nan", "inf", "1e999", "0,5")}") catch e {
    expect "{e}".contains("line 3")
    return
  }

  expect false
}

test "a file without its columns is refused, even if it has no rows" {
  expect parse(each("", "station,phase", "A,P,0.1"), two_stations()) fails BadTable {
    line: 1,
    problem: :no_columns,
  }
}
