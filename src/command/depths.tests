// The best fit, its range of depths, and the verdict on that.
import server/scenarios { CommandResult, run_command, write_file }
import ../main { case_file, check_report, reading_file, tables, with_example }

// One event's readings, from the seconds of its P and S at each station.
fn readings_at(times: [(Str, Str, Str)]) -> Text {
  var input = "event,station,phase,time\n"
  for (station, p, s) in times {
    input.add("q,{station},P,2027-01-07T00:00:{p}Z\nq,{station},S,2027-01-07T00:00:{s}Z\n")
  }

  input
}

// Whether the range in a run's only report takes in two depths.
fn takes_in(ran: CommandResult, shallow: F64, deep: F64) -> Bool {
  words = ran.stdout.lines()[4].words().list()
  words[3].to_float() is some(from)
    and from <= shallow
    and words[5].to_float() is some(to)
    and deep <= to
}

test "a source far outside the network is reached by head waves, and gets a warning"
    with scenarios {
  check_report("far_offshore")
}

test "a source above the first layer is put at its top, and isn't pinned down" with scenarios {
  layers = "top_km,vp_km_s,vs_km_s\n0,3.0,1.7\n4,5.0,2.9\n"
  check_report("volcano", layers, case_file("volcano_stations.csv"))
}

test "two stations leave the position ambiguous" with scenarios { check_report("two_stations") }

test "stations may be on the sea floor, and on both sides of the date line" with scenarios {
  check_report("date_line", stations: case_file("date_line_stations.csv"))
}

test "each option can change the verdict" with scenarios {
  (option, verdict) = each(
    ("", "The depth is pinned down"),
    ("--depth-span 0.5", "a wide range of depths"),
    ("--error 2", "a wide range of depths"),
    ("--reach 2", "the edge of the search"),
    ("--max-depth 11", "the edge of the search"),
  )
  input = reading_file.lines()[..8].join("\n").replace("error_s", "note")
  with_example(() => {
    ran = run_command("{tables} - {option}", input: input)
    expect ran.exit_code == 0 and ran.stdout.contains(verdict)
  })
}

test "with small errors, the range takes in both of two depths that fit" with scenarios {
  far_apart = [
    ("WATE", "06.480", "11.240"),
    ("PRAM", "06.439", "11.169"),
    ("BARO", "03.998", "06.934"),
  ]
  closer = [
    ("WATE", "03.361", "05.825"),
    ("PRAM", "06.062", "10.513"),
    ("BARO", "06.739", "11.688"),
  ]
  with_example(() => {
    ran = run_command("--error 0.002 {tables} -", input: readings_at(far_apart))
    expect takes_in(ran, 0.33, 12.7) and ran.stdout.contains("NOT PINNED DOWN: a wide range")
    expect takes_in(run_command("--error 0.002 {tables} -", input: readings_at(closer)), 1.7, 9.48)
  })
}

test "with small errors, a source in a volcano isn't taken for its mirror image" with scenarios {
  error = each("0.001", "0.003")
  input = readings_at([
    ("TOP", "01.484", "02.619"),
    ("MID", "01.112", "01.962"),
    ("LOW", "01.080", "01.907"),
  ])
  with_example(() => {
    write_file("layers", "top_km,vp_km_s,vs_km_s\n-2.9,3.0,1.7")
    write_file(
      "stations",
      "station,latitude,longitude,elevation_m\n"
        + "TOP,-7.541,110.446,2900\nMID,-7.560,110.430,1500\nLOW,-7.570,110.470,1100",
    )
    expect takes_in(run_command("--error {error} {tables} -", input: input), -2.82, 1.0)
  })
}
