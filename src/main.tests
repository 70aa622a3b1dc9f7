// These tests run the real main on a simulated machine.
import server/scenarios { CommandResult, run_command, start_command, write_file }

const layer_file: Str = embed "../example/layers.csv"
const station_file: Str = embed "../example/stations.csv"
const reading_file: Str = embed "../example/readings.csv"
const expected_report: Str = embed "../example/report.txt"
const tables = "--layers layers --stations stations"

fn with_example(scene: fn()) {
  scenarios.run(
    main,
    autostart: false,
    files: [("layers", layer_file), ("stations", station_file), ("readings", reading_file)],
    scene,
  )
}

fn refusal(message: Str) -> CommandResult {
  CommandResult { exit_code: 2, stderr: "locate: {message}\n" }
}

test "the example" with scenarios {
  with_example(() => {
    expect run_command("{tables} readings")
      == CommandResult { exit_code: 1, stdout: expected_report }
  })
}

test "each option can change the verdict" with scenarios {
  (option, verdict) = each(
    ("", "The depth is pinned down"),
    ("--depth-span 0.5", "a wide range of depths"),
    ("--error 2", "a wide range of depths"),
    ("--reach 2", "the edge of the search"),
    ("--max-depth 11", "the edge of the search"),
  )
  input = reading_file.lines()[..8].join("\n").replace("error_s", "note")
  with_example(() => {
    ran = run_command("{tables} - {option}", input: input)
    expect ran.exit_code == 0 and ran.stdout.contains(verdict)
  })
}

test "every bad line is listed with its reason" with scenarios {
  input = """
    event,station,phase,time,error_s
    a,IMOG,P,2027-01-07T22:13:22Z
    ,IMOG,P,2027-01-07T22:13:22Z
    a,IMOG,P,2027-01-07T22:13:23Z

    a,IMOG,Lg,2027-01-07T22:13:24Z
    a,WONO,P,22:13:23
    a,WONO,S,2027-01-07T22:13:26Z,-1
    a,"BARO,P,2027-01-07T22:13:24Z
    """
  with_example(() => {
    ran = run_command("{tables} -", input: input)
    expect ran.exit_code == 1
    expect ran.stdout.lines().filter(line => line != "").map(line => line.words().list().join(" "))
      == [
        "Event a",
        "NOT LOCATED: fewer than 4 readings are usable.",
        "line station phase km path travel s residual s status",
        "2 IMOG P rejected: too few usable readings",
        "4 IMOG P rejected: repeats line 2",
        "6 IMOG Lg rejected: the phase isn't P or S",
        "7 WONO P rejected: the time isn't like 2027-01-08T03:14:15.92Z",
        "8 WONO S rejected: error_s isn't from 0.001 to 1000",
        "9 \"BARO P rejected: too many cells, or a stray quote",
        "Readings with no event",
        "NOT LOCATED: fewer than 4 readings are usable.",
        "line station phase km path travel s residual s status",
        "3 IMOG P rejected: no event name",
      ]
  })
}

test "repeats of three readings don't add up to a location" with scenarios {
  lines = reading_file.lines()
  input = [lines[0], lines[1], lines[2], lines[3], lines[1], " {lines[2]}", lines[3]].join("\n")
  with_example(() => {
    ran = run_command("{tables} -", input: input)
    expect ran.exit_code == 1 and ran.stdout.contains("NOT LOCATED")
    expect ran.stdout.count("rejected: repeats line") == 3
  })
}

test "input that can't be used is refused" with scenarios {
  with_example(() => {
    expect run_command("{tables} x") == refusal("\"x\": no such file or folder")
    expect run_command("{tables} layers")
      == refusal("layers: line 1: expected one column each for event, station, phase and time")
    expect run_command("{tables} -", input: "event,station,phase,time\n")
      == CommandResult { exit_code: 1, stderr: "locate: there are no readings\n" }
    expect run_command("{tables} readings --reach 0").exit_code == 2

    write_file("stations", "station,latitude,longitude,elevation_m\nA,110,-7,0")
    expect run_command("{tables} readings")
      == refusal("stations: line 2: latitude must be from -90 to 90")

    write_file("layers", "top_km,vp_km_s,vs_km_s\n4,5.8,3.4")
    expect run_command("{tables} readings --max-depth 4")
      == refusal("--max-depth must be below the top of the first layer")

    write_file("layers", "top_km,vp_km_s,vs_km_s\n0,5800,3400")
    expect run_command("{tables} readings")
      == refusal("layers: line 2: a speed must be from 0.01 to 20 km/s")
  })
}

test "a reader that goes away ends the tool with 141" with scenarios {
  with_example(() => {
    process = start_command("{tables} readings")
    process.close_output()
    expect process.wait_for_exit(1m) == 141
  })
}

test "events whose names differ only in a byte that isn't UTF-8 are kept apart" with scenarios {
  lines = reading_file.lines()
  var input = concat([lines[0]])
  for (line, accent) in [(1, 0xe9), (2, 0xe9), (3, 0xe8), (5, 0xe8)] {
    input.extend("\ncaf")
    input.push(u8(accent))
    input.extend(lines[line].trim_prefix("opak-1"))
  }

  // A station's code is shown as safely as an event's name.
  input.extend("\nother,B")
  input.push(0xe9)
  with_example(() => {
    write_file("readings", input)
    ran = run_command("{tables} readings")
    expect ran.exit_code == 1 and ran.stdout.count("Event caf\u{fffd}\nNOT LOCATED") == 2
    expect ran.stdout.contains(" B\u{fffd} ")
  })
}

test "a file whose lines end in CR alone is refused, and not taken to be empty" with scenarios {
  with_example(() => {
    ran = run_command("{tables} -", input: reading_file.replace("\n", "\r"))
    expect ran == refusal("-: line 1: lines must end in LF or CR LF")
  })
}
