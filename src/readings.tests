fn parse_text(text: Str) -> List<Reading> {
  network = stations.parse("station,latitude,longitude,elevation_m\nA,-7,110,0\nB,-8,110,0")
  parse(text.lines(), network, 0.1)
}

fn faults(rows: [Str]) -> List<Fault?> {
  parse_text("event,station,phase,time,error_s\n{rows.join("\n")}")
    .map(reading => if reading.status is :faulty(fault) { some(fault) } else { none })
}

test "columns are found by name, and local time is converted" {
  readings = parse_text(
    "time, phase, note, station, event\r\n\r\n2027-01-08T07:00:01.25+07:00, S,\"weak, late\", B, e1"
  )
  expect readings.map(reading => reading.line) == [3]
  pick = readings[0].pick() else panic("the reading is usable")
  expect (pick.phase, pick.error, pick.station.place.latitude) == (:s, 0.1, -8.0)
  expect pick.time == time.parse("2027-01-08T00:00:01.250Z")
}

test "a reading may have its own error" {
  readings = parse_text("event,station,phase,time,error_s\ne,A,P,2027-01-08T00:00:00Z,0.02")
  expect readings[0].pick()?.error == 0.02
}

test faults {
  ["e,A,P,2027-01-08T00:00:00Z"]                                       => [none]
  ["e,A,P,2027-01-08T00:00:00Z,0,5"]                                   => [:malformed]
  ["e,\"A,P,2027-01-08T00:00:00Z", "e,B,P,2027-01-08T00:00:00Z,"]      => [:malformed, none]
  [",A,P,2027-01-08T00:00:00Z"]                                        => [:no_event]
  ["e,C,P,2027-01-08T00:00:00Z"]                                       => [:unknown_station]
  ["e,A,pP,2027-01-08T00:00:00Z"]                                      => [:unknown_phase]
  ["e,A,P,2027-01-08T00:00:00", "e,A,P,2027-02-30T00:00:00Z", "e,A,P"] => [:bad_time, :bad_time, :bad_time]
  ["e,A,P,2027-01-08T00:00:00Z,0", "e,A,P,2027-01-08T00:00:00Z,nan"]   => [:bad_error, :bad_error]
}

test "only the first usable reading of a phase at a station counts for an event" {
  expect faults([
    "e,A,P,soon",
    "e,A,P,2027-01-08T00:00:01Z",
    "e,A,S,2027-01-08T00:00:02Z",
    "f,A,P,2027-01-08T00:00:03Z",
    "e,A,P,2027-01-08T00:00:00Z",
  ]) == [:bad_time, none, none, none, :repeats(3)]
}

test "a file without a clear header is refused" {
  expect parse_text(
    each("", "event,station,time", "event,station,phase,time,time")
  ) fails BadHeader {}
}
