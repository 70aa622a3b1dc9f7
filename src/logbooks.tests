// Turns made-up picks into readings, and into the logbook of a file that has them.
import ./readings { Logbook, Pick, Reading }
import ./stations { Station }

// Each pick's line and its station's code are its position.
pub fn usable_readings(picks: [Pick]) -> List<Reading> {
  List.filled_by(picks.size, line => Reading {
    line,
    station: "{line}",
    phase: "",
    status: :usable(picks[line]),
  })
}

// It has read only the header, so its first reading will be line 2. The stations' codes are 0, 1
// and so on.
pub fn empty_logbook(sites: [Station]) -> Logbook {
  codes = List.filled_by(sites.size, code => code)
  var logbook = Logbook(Map.of(codes, code => ("{code}", sites[code])), 0.1)
  logbook.add_line("event,station,phase,time,error_s")
  logbook
}

// `event` is the cell as it's written, with any quotes.
pub fn line_of(event: Str, code: Int, pick: Pick) -> Text {
  "{event},{code},{pick.phase.letter},{pick.time},{pick.error}"
}

// One event, in which each pick has a station of its own.
pub fn logbook_of(picks: [Pick], event: Str = "e") -> Logbook {
  var logbook = empty_logbook(picks.map(pick => pick.station))
  for code, pick in picks { logbook.add_line(line_of(event, code, pick)) }
  logbook
}
