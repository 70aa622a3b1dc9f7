// Lines that are rejected, and files that are refused.
import server/scenarios { CommandResult, run_command, write_file }
import ../main {
  case_file, catalogue_of, reading_file, refusal, station_file, tables, with_example,
  with_five_stations,
}

test "every bad line is listed with its reason" with scenarios {
  input = """
    event,station,phase,time,error_s
    a,IMOG,P,2027-01-07T22:13:22Z
    ,IMOG,P,2027-01-07T22:13:22Z
    a,IMOG,P,2027-01-07T22:13:23Z

    a,IMOG,Lg,2027-01-07T22:13:24Z
    a,WONO,P,22:13:23
    a,WONO,S,2027-01-07T22:13:26Z,-1
    a,"BARO,P,2027-01-07T22:13:24Z
    """
  with_example(() => {
    ran = run_command("{tables} -", input: input)
    expect ran.exit_code == 1
    expect ran.stdout.lines().filter(line => line != "").map(line => line.words().list().join(" "))
      == [
        "Event a",
        "NOT LOCATED: fewer than 4 readings are usable.",
        "line station phase km path travel s residual s status",
        "2 IMOG P rejected: too few usable readings",
        "4 IMOG P rejected: repeats line 2",
        "6 IMOG Lg rejected: the phase isn't P or S",
        "7 WONO P rejected: the time isn't like 2027-01-08T03:14:15.92Z",
        "8 WONO S rejected: error_s isn't from 0.001 to 1000",
        "9 \"BARO P rejected: too many cells, or a stray quote",
        "Readings with no event",
        "NOT LOCATED: fewer than 4 readings are usable.",
        "line station phase km path travel s residual s status",
        "3 IMOG P rejected: no event name",
      ]
  })
}

// The file has a byte-order mark, CR LF, local times, short rows and its columns in another order.
test "a spreadsheet's file is read, and just its bad lines are rejected" with scenarios {
  with_example(() => {
    expect run_command("--error 0.08 {tables} -", input: case_file("spreadsheet.csv"))
      == CommandResult { exit_code: 1, stdout: case_file("spreadsheet.txt") }
  })
}

test "layers that are out of order stop the run" with scenarios {
  with_example(() => {
    write_file("layers", "top_km,vp_km_s,vs_km_s\n0,4.5,2.6\n16,6.6,3.8\n3,5.9,3.4\n")
    expect run_command("{tables} -", input: case_file("one_unlocated.csv"))
      == refusal("layers: line 4: each layer must start at least a metre below the one before")
  })
}

test "a station that's listed twice stops the run" with scenarios {
  with_example(() => {
    write_file("stations", "{station_file}WONO,-7.97,110.6,200\n")
    expect run_command("{tables} -", input: case_file("one_unlocated.csv"))
      == refusal("stations: line 11: this station is already listed")
  })
}

test "input that can't be used is refused" with scenarios {
  with_example(() => {
    expect run_command("{tables} x") == refusal("\"x\": no such file or folder")
    expect run_command("{tables} layers")
      == refusal("layers: line 1: expected one column each for event, station, phase and time")
    expect run_command("{tables} -", input: "event,station,phase,time\n")
      == CommandResult { exit_code: 1, stderr: "locate: there are no readings\n" }
    expect run_command("{tables} readings --reach 0").exit_code == 2

    write_file("stations", "station,latitude,longitude,elevation_m\nA,110,-7,0")
    expect run_command("{tables} readings")
      == refusal("stations: line 2: latitude must be from -90 to 90")

    write_file("layers", "top_km,vp_km_s,vs_km_s\n4,5.8,3.4")
    expect run_command("{tables} readings --max-depth 4")
      == refusal("--max-depth must be below the top of the first layer")

    write_file("layers", "top_km,vp_km_s,vs_km_s\n0,5800,3400")
    expect run_command("{tables} readings")
      == refusal("layers: line 2: a speed must be from 0.01 to 20 km/s")
  })
}

test "events whose names differ only in a byte that isn't UTF-8 are kept apart" with scenarios {
  lines = reading_file.lines()
  var input = concat([lines[0]])
  for (line, accent) in [(1, 0xe9), (2, 0xe9), (3, 0xe8), (5, 0xe8)] {
    input.extend("\ncaf")
    input.push(u8(accent))
    input.extend(lines[line].trim_prefix("opak-1"))
  }

  // A station's code is shown as safely as an event's name.
  input.extend("\nother,B")
  input.push(0xe9)
  with_example(() => {
    write_file("readings", input)
    ran = run_command("{tables} readings")
    expect ran.exit_code == 1 and ran.stdout.count("Event caf\u{fffd}\nNOT LOCATED") == 2
    expect ran.stdout.contains(" B\u{fffd} ")
  })
}

test "a file whose lines end in CR alone is refused, and not taken to be empty" with scenarios {
  with_example(() => {
    ran = run_command("{tables} -", input: reading_file.replace("\n", "\r"))
    expect ran == refusal("-: line 1: lines must end in LF or CR LF")
  })
}

test "a misspelt column of errors stops the run, unless error_s is there too" with scenarios {
  lines =
    reading_file.lines()[1..11].map(line => line.replace(",0.05", ",0.5").replace(",0.1", ",1"))
  misspelt = "event,station,phase,time,Error_s\n{lines.join("\n")}"
  noted = "event,station,phase,time,error_s,Error_note\n{lines.join(",noisy\n")},noisy"
  row = "opak-1,2027-01-07T22:13:19.984Z,-7.9606,110.4591,12.23,0.00,21.47,no,0,0.039,2 3 4 5 6 8 9 10,7 11,4.46,4.35,3.91,4.18"
  with_five_stations(() => {
    expect run_command("{tables} -", input: misspelt)
      == refusal("-: line 1: there's a column named Error_s, but errors are only read from error_s")
    expect run_command("--catalogue {tables} -", input: noted) == catalogue_of(row)
  })
}
