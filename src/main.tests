// Runs the real main on a simulated machine. The tests that do so are in command/, a file for each
// subject. Their longer inputs and whole reports are in test/cases/.
import server/scenarios {
  CommandResult, check_concurrent, main_host, read_file, run_command, start_command, write_file,
}

const case_files = embed "../test/cases/"
const layer_file: Str = embed "../example/layers.csv"
const station_file: Str = embed "../example/stations.csv"
pub const reading_file: Str = embed "../example/readings.csv"
const expected_report: Str = embed "../example/report.txt"

// Event a has stations that read steadily early or late, which these corrections put right. It also
// has a wild reading and an unknown station. Event b has too few readings.
pub const station_delays: Str = embed "../test/cases/station_delays.csv"
pub const station_corrections: Str = embed "../test/cases/station_delays_corrections.csv"

// Nothing is located, which keeps a run short.
pub const one_reading = "event,station,phase,time\na,IMOG,P,2027-01-07T22:13:22Z\n"

pub const tables = "--layers layers --stations stations"

pub fn with_example(scene: fn()) {
  scenarios.run(
    main,
    autostart: false,
    files: [("layers", layer_file), ("stations", station_file), ("readings", reading_file)],
    scene,
  )
}

pub fn with_five_stations(scene: fn()) {
  with_example(() => {
    write_file("stations", station_file.lines()[..6].join("\n"))
    scene()
  })
}

pub fn case_file(name: Str) -> Text {
  (_, bytes) = case_files.first_where(((each, _)) => each == name) else panic("the case exists")
  bytes.utf8() else panic("a case is text")
}

// The readings in NAME.csv have to give just the report in NAME.txt.
pub fn check_report(name: Str) {
  with_example(() => {
    expect run_command("{tables} -", input: case_file("{name}.csv"))
      == CommandResult { exit_code: 0, stdout: case_file("{name}.txt") }
  })
}

pub fn refusal(message: Str) -> CommandResult {
  CommandResult { exit_code: 2, stderr: "locate: {message}\n" }
}

test "the example" with scenarios {
  with_example(() => {
    expect run_command("{tables} readings")
      == CommandResult { exit_code: 1, stdout: expected_report }
  })
}

test "a reader that goes away ends the tool with 141" with scenarios {
  with_example(() => {
    process = start_command("{tables} readings")
    process.close_output()
    expect process.wait_for_exit(1m) == 141
  })
}

const one_round_readings: Str = embed "../test/one_round/readings.csv"
const one_round_report: Str = embed "../test/one_round/report.txt"

fn unsettled(seconds: Str) -> Text {
  "locate: the corrections haven't settled: the last round moved one by {seconds} s\n"
}

test "a round of learning writes a new file, which gives the same reports" with scenarios {
  set_time_limit(120s)
  expected = """
    station,phase,correction_s,readings
    IMOG,P,-0.028,6
    IMOG,S,-0.033,6
    WONO,P,0.042,6
    WONO,S,0.105,6
    PRAM,P,-0.033,6
    PRAM,S,0.028,5
    WATE,P,0.029,6
    WATE,S,-0.040,4
    BARO,P,1.437,6
    BARO,S,1.558,6
    """
  with_five_stations(() => {
    write_file("readings", one_round_readings)
    write_file("start", "station,phase,correction_s\nBARO,P,1.500\nBARO,S,1.500\nWATE,S,-0.040\n")
    expect run_command(
      "--max-depth 40 --corrections start --learn out --rounds 1 {tables} readings"
    )
      == CommandResult {
        stdout: one_round_report,
        stderr: "locate: learned 9 of 10 corrections\n{unsettled("0.105")}",
      }

    expect read_file("out") == "{expected}\n"

    expect run_command("--learn out {tables} readings") == refusal("\"out\": it already exists")
    expect run_command("--max-depth 40 --corrections out {tables} readings")
      == CommandResult { stdout: one_round_report }
    expect read_file("out") == "{expected}\n"
  })
}

const swarm_file: Str = embed "../example/swarm.csv"
const swarm_report: Str = embed "../example/swarm_report.txt"

test "learning goes on until it settles, and reads standard input just once" with scenarios {
  set_time_limit(120s)
  with_five_stations(() => {
    expect run_command("--learn out {tables} -", input: swarm_file)
      == CommandResult { stdout: swarm_report, stderr: "locate: learned 10 of 10 corrections\n" }
  })
}

const mixed_readings = """
    mixed,IMOG,P,2027-01-01T01:20:03.810Z,0.05
    mixed,IMOG,S,2027-01-01T01:20:02.080Z,0.1
    mixed,WONO,P,2027-01-01T01:20:02.660Z,0.05
    mixed,WONO,S,2027-01-01T01:20:06.950Z,0.1
    mixed,PRAM,P,2027-01-01T01:20:03.000Z,0.05
    mixed,PRAM,S,2027-01-01T01:20:07.780Z,0.1
    mixed,WATE,P,2027-01-01T01:20:06.740Z,0.05
    mixed,WATE,S,2027-01-01T01:20:10.010Z,0.1
    mixed,BARO,P,2027-01-01T01:20:02.510Z,0.05
    mixed,BARO,S,2027-01-01T01:20:08.050Z,0.1
    """

test "a mixed-up event teaches nothing, and the rest learn as they would without it"
    with scenarios {
  set_time_limit(120s)
  mixed_report = """
    Event mixed
               best fit                  fits almost as well
    latitude   -7.9506                   11.12 km south to 10.91 km north
    longitude  110.4932                  8.94 km west to 13.25 km east
    depth      17.47 km                  0.00 to 38.08 km
    origin     2027-01-01T01:19:58.780Z  2.80 s earlier to 1.85 s later
    DEPTH NOT PINNED DOWN: no source in the search fits these readings.
    Warning: the readings disagree by more than their errors allow.
    Used 10 of 10 readings, with an RMS residual of 1.333 s. The nearest station is 11.3 km away.

    line  station  phase    km  path    travel s  correction s  residual s  status
      72  IMOG     P      11.3  direct     3.694        -0.108       1.444  used
      73  IMOG     S      11.3  direct     6.407        -0.141      -2.966  used
      74  WONO     P      12.1  direct     3.796         0.089      -0.005  used
      75  WONO     S      12.1  direct     6.584         0.250       1.336  used
      76  PRAM     P      22.0  direct     4.956        -0.013      -0.723  used
      77  PRAM     S      22.0  direct     8.597         0.058       0.345  used
      78  WATE     P      38.4  direct     7.311        -0.085       0.735  used
      79  WATE     S      38.4  direct    12.685        -0.069      -1.385  used
      80  BARO     P      20.2  direct     4.705         0.052      -1.026  used
      81  BARO     S      20.2  direct     8.161         0.138       0.971  used
    """
  rows = """
    e1,2027-01-01T00:10:00.061Z,-7.9507,110.4593,10.70,9.76,11.61,yes,0,0.009,2 3 4 5 6 7 8 9 10 11,,0.38,0.38,0.34,0.34
    e2,2027-01-01T00:20:00.088Z,-7.8600,110.3293,6.00,2.53,7.44,yes,0,0.034,12 13 14 15 16 17 18 19 20 21,,0.43,0.43,0.29,0.29
    e3,2027-01-01T00:30:00.095Z,-8.0205,110.5183,13.54,12.43,14.59,yes,0,0.016,22 23 24 25 26 27 28 29 30 31,,0.42,0.41,0.47,0.48
    e4,2027-01-01T00:40:00.077Z,-7.8212,110.4692,8.79,7.58,9.89,yes,0,0.023,32 33 34 35 36 37 38 39 40 41,,0.41,0.42,0.35,0.36
    e5,2027-01-01T00:50:00.023Z,-7.9324,110.5490,6.31,4.45,7.66,yes,0,0.009,42 43 44 45 46 47 48 49 50 51,,0.35,0.35,0.47,0.49
    e6,2027-01-01T01:00:00.083Z,-7.9010,110.2706,11.54,10.36,12.67,yes,0,0.038,52 53 54 55 56 57 58 59 60 61,,0.55,0.55,0.37,0.36
    e7,2027-01-01T01:10:00.092Z,-7.9925,110.4088,17.10,16.24,18.02,yes,0,0.031,62 63 64 65 66 67 68 69 70 71,,0.49,0.48,0.41,0.41
    mixed,2027-01-01T01:19:58.780Z,-7.9506,110.4932,17.47,0.00,38.08,no,1,1.333,72 73 74 75 76 77 78 79 80 81,,11.12,10.91,8.94,13.25
    """
  with_five_stations(() => {
    write_file("readings", "{swarm_file}{mixed_readings}\n")
    expect run_command("--learn out {tables} readings") == CommandResult {
      stdout: "{swarm_report}\n{mixed_report}\n",
      stderr: "locate: learned 10 of 10 corrections\n",
    }

    expect read_file("out") is some(text) and text.count(",7\n") == 10
    expect run_command("--catalogue --corrections out {tables} readings") == catalogue_of(rows)
  })
}

test "with too few readings nothing is learned, but the file is written" with scenarios {
  set_time_limit(120s)
  expected = """
    Event a
               best fit                  fits almost as well
    latitude   -7.9518                   1.15 km south to 1.14 km north
    longitude  110.4522                  0.78 km west to 0.77 km east
    depth      10.30 km                  8.15 to 12.37 km
    origin     2027-01-01T00:10:00.106Z  0.21 s earlier to 0.20 s later
    The depth is pinned down.
    Warning: the readings disagree by more than their errors allow.
    Used 8 of 10 readings, with an RMS residual of 0.113 s. The nearest station is 7.2 km away.

    line  station  phase    km  path    travel s  correction s  residual s  status
       2  IMOG     P       7.2  direct     2.330         0.000      -0.056  used
       3  IMOG     S       7.2  direct     4.039         0.000      -0.005  used
       4  WONO     P      16.6  direct     3.591         0.000       0.073  used
       5  WONO     S      16.6  direct     6.228         0.000       0.236  used
       6  PRAM     P      22.5  direct     4.498         0.000      -0.094  used
       7  PRAM     S      22.5  direct     7.801         0.000       7.893  rejected: disagrees with the rest
       8  WATE     P      34.1  direct     6.359         0.000       0.085  used
       9  WATE     S      34.1  direct    11.030         0.000       0.114  used
      10  BARO     P      21.9  direct     4.379         0.000      -0.095  used
      11  WTAE     S                                                        rejected: unknown station

    Event b
    NOT LOCATED: fewer than 4 readings are usable.

    line  station  phase  km  path  travel s  correction s  residual s  status
      12  IMOG     P                                                    rejected: too few usable readings
      13  IMOG     S                                                    rejected: too few usable readings
      14  WONO     P                                                    rejected: too few usable readings
    """
  with_five_stations(() => {
    expect run_command("--learn out {tables} -", input: station_delays) == CommandResult {
      exit_code: 1,
      stdout: "{expected}\n",
      stderr: "locate: learned 0 of 10 corrections\n",
    }

    expect read_file("out") is some(text) and text.contains("PRAM,P,0.000,1\nPRAM,S,0.000,0\n")
  })
}

pub const catalogue_header =
  "event,origin,latitude,longitude,depth_km,depth_from_km,depth_to_km,pinned,warnings,"
    + "rms_s,used_lines,rejected_lines,south_km,north_km,west_km,east_km\n"

pub fn catalogue_of(rows: Str) -> CommandResult {
  CommandResult { stdout: "{catalogue_header}{rows}\n" }
}

const station_delays_row = "a,2027-01-01T00:10:00.106Z,-7.9518,110.4522,10.30,8.15,12.37,yes,1,0.113,2 3 4 5 6 8 9 10,7 11,1.15,1.14,0.78,0.77"

test "a catalogue has a row in place of a report, and goes by the other options" with scenarios {
  (options, row) = each(
    ("", station_delays_row[..]),
    (
      "--depth-span 1 --corrections given",
      "a,2027-01-01T00:10:00.014Z,-7.9506,110.4601,10.94,10.00,11.87,no,0,0.026,2 3 4 5 6 8 9 10,7 11,0.51,0.50,0.35,0.35",
    ),
  )
  with_five_stations(() => {
    write_file("readings", station_delays.lines()[..11].join("\n"))
    write_file("given", station_corrections)
    expect run_command("--catalogue {options} {tables} readings") == catalogue_of(row)
  })
}

test "rows are in the reports' order, though the events' lines are mixed" with scenarios {
  input = """
    event,station,phase,time,error_s
    sea,IMOG,P,2027-01-01T00:20:18.960Z,0.05
    sea,IMOG,S,2027-01-01T00:20:32.830Z,0.1
    "Opak, \"\"felt\"\"\",IMOG,P,2027-01-01T00:10:01.850Z,0.05
    "Opak, \"\"felt\"\"\",IMOG,S,2027-01-01T00:10:03.220Z,0.1
    "Opak, \"\"felt\"\"\",WONO,P,2027-01-01T00:10:04.250Z,0.05
    "Opak, \"\"felt\"\"\",WONO,S,2027-01-01T00:10:07.340Z,0.1
    "Opak, \"\"felt\"\"\",PRAM,P,2027-01-01T00:10:03.710Z,0.05
    "Opak, \"\"felt\"\"\",PRAM,S,2027-01-01T00:10:06.470Z,0.1

    sea,WATE,P,2027-01-01T00:20:19.290Z,0.05
    sea,WATE,S,2027-01-01T00:20:33.490Z,0.1
    sea,BARO,P,2027-01-01T00:20:16.780Z,0.05
    sea,BARO,S,2027-01-01T00:20:29.070Z,0.1
    "Opak, \"\"felt\"\"\",WATE,P,2027-01-01T00:10:05.500Z,0.05
    "Opak, \"\"felt\"\"\",WATE,S,2027-01-01T00:10:09.520Z,0.1
    "Opak, \"\"felt\"\"\",BARO,P,2027-01-01T00:10:05.410Z,0.05
    "Opak, \"\"felt\"\"\",BARO,S,2027-01-01T00:10:09.380Z,0.1
    sea,IMOG,P,2027-01-01T00:20:18.960Z,0.05
    """
  rows = """
    sea,2027-01-01T00:20:00.102Z,-8.9138,110.1008,20.65,0.00,23.19,no,1,0.004,2 3 11 12 13 14,19,1.32,9.47,3.20,3.08
    "Opak, \"\"felt\"\"\",2027-01-01T00:09:59.978Z,-7.8994,110.4198,9.23,8.50,9.97,yes,0,0.016,4 5 6 7 8 9 15 16 17 18,,0.37,0.37,0.32,0.32
    """
  with_five_stations(() => {
    expect run_command("--catalogue {tables} -", input: input) == catalogue_of(rows)
  })
}

test "a rival counts as a warning, and its row doesn't say yes" with scenarios {
  with_five_stations(() => {
    expect run_command("--catalogue {tables} -", input: case_file("rival.csv")) == catalogue_of(
      "doubt,2027-01-06T08:14:06.139Z,-8.2232,110.3951,48.98,46.23,51.68,no,1,0.007,3 4 5 6 7,2,1.84,1.79,1.38,1.44"
    )
  })
}

test "the readings of an event with no row are still listed, on standard error" with scenarios {
  with_five_stations(() => {
    expect run_command("--catalogue {tables} -", input: "{station_delays},IMOG,P\n\nb,x")
      == CommandResult {
        exit_code: 1,
        stdout: "{catalogue_header}{station_delays_row}\n",
        stderr: "locate: Event b: NOT LOCATED. Rejected lines: 12 13 14 17\n"
          + "locate: Readings with no event: NOT LOCATED. Rejected lines: 15\n",
      }
  })
}

test "a catalogue has its header though nothing is located" with scenarios {
  with_example(() => {
    expect run_command("--catalogue {tables} -", input: one_reading) == CommandResult {
      exit_code: 1,
      stdout: catalogue_header,
      stderr: "locate: Event a: NOT LOCATED. Rejected lines: 2\n",
    }
  })
}

test "a run that stops before its reports prints no header" with scenarios {
  (options, input, exit_code, reason) = each(
    ("--corrections given", station_delays, 2, "line 2"),
    ("", "event,station\n", 2, "line 1"),
    ("", "event,station,phase,time\n", 1, "no readings"),
    ("--learn given", one_reading, 2, "already exists"),
    ("--learn missing/out", one_reading, 3, "weren't saved"),
  )
  with_example(() => {
    write_file("given", "station,phase,correction_s\nIMOG,P,61\n")
    ran = run_command("--catalogue {options} {tables} -", input: input)
    expect ran.exit_code == exit_code and ran.stdout == "" and ran.stderr.contains(reason)
  })
}

const large_delays: Str = embed "../test/large_delays.csv"

test "large delays are learned though nothing fits, but not from a mixed-up event" with scenarios {
  set_time_limit(120s)
  rows = """
    d1,2027-01-01T00:09:59.143Z,-7.9666,110.4923,17.82,15.99,19.78,yes,1,0.124,2 3 4 5 6 7 8 9 10 11,,0.90,0.89,0.94,0.98
    d2,2027-01-01T00:19:59.098Z,-8.0118,110.5028,16.42,15.66,17.48,yes,0,0.027,12 13 16 17 18 19 20 21,14 15,0.51,0.51,0.61,0.63
    d3,2027-01-01T00:29:59.017Z,-7.8138,110.5176,13.83,12.43,15.19,yes,0,0.092,22 23 24 25 26 27 28 29 30 31,,0.71,0.74,0.68,0.70
    d4,2027-01-01T00:39:59.155Z,-7.8176,110.4155,12.93,11.98,13.86,yes,0,0.014,32 33 34 35 36 37 38 39 40 41,,0.44,0.45,0.35,0.35
    d5,2027-01-01T00:49:59.209Z,-7.9364,110.3252,15.02,14.06,15.97,yes,0,0.065,42 43 44 45 46 47 48 49 50 51,,0.53,0.53,0.38,0.38
    d6,2027-01-01T00:59:59.339Z,-7.9200,110.3337,10.32,9.07,11.55,yes,0,0.096,52 53 54 55 56 57 58 59 60 61,,0.66,0.65,0.46,0.46
    mixed,2027-01-01T01:09:59.111Z,-7.9392,110.4305,0.00,0.00,94.66,no,2,3.046,62 63 64 65 66 67 68 69 70 71,,39.18,48.22,24.84,51.40
    """
  with_five_stations(() => {
    write_file("readings", large_delays)
    expect run_command("--catalogue --learn out --rounds 1 {tables} readings") == CommandResult {
      ..catalogue_of(rows),
      stderr: "locate: learned 10 of 10 corrections\n{unsettled("0.850")}",
    }

    expect run_command("--catalogue --corrections out {tables} readings") == catalogue_of(rows)
  })
}

test "a row shows that stations in a line leave the epicentre in doubt" with scenarios {
  in_a_line = """
    station,latitude,longitude,elevation_m
    L0,-7.9,110.2,100
    L1,-7.8997,110.3,100
    L2,-7.9,110.4,100
    L3,-7.8997,110.5,100
    L4,-7.9,110.6,100
    """
  input = """
    event,station,phase,time,error_s
    e0,L0,P,2027-01-01T00:10:06.119Z,0.05
    e0,L0,S,2027-01-01T00:10:10.517Z,0.05
    e0,L1,P,2027-01-01T00:10:04.919Z,0.05
    e0,L1,S,2027-01-01T00:10:08.518Z,0.05
    e0,L2,P,2027-01-01T00:10:04.263Z,0.05
    e0,L2,S,2027-01-01T00:10:07.531Z,0.05
    e0,L3,P,2027-01-01T00:10:04.555Z,0.05
    e0,L3,S,2027-01-01T00:10:07.915Z,0.05
    e0,L4,P,2027-01-01T00:10:05.583Z,0.05
    e0,L4,S,2027-01-01T00:10:09.662Z,0.05
    e1,L0,P,2027-01-01T00:10:06.493Z,0.05
    e1,L0,S,2027-01-01T00:10:11.299Z,0.05
    e1,L1,P,2027-01-01T00:10:05.211Z,0.05
    e1,L1,S,2027-01-01T00:10:09.043Z,0.05
    e1,L2,P,2027-01-01T00:10:04.430Z,0.05
    e1,L2,S,2027-01-01T00:10:07.698Z,0.05
    e1,L3,P,2027-01-01T00:10:04.473Z,0.05
    e1,L3,S,2027-01-01T00:10:07.656Z,0.05
    e1,L4,P,2027-01-01T00:10:05.240Z,0.05
    e1,L4,S,2027-01-01T00:10:09.084Z,0.05
    e2,L0,P,2027-01-01T00:10:06.664Z,0.05
    e2,L0,S,2027-01-01T00:10:11.544Z,0.05
    e2,L1,P,2027-01-01T00:10:05.327Z,0.05
    e2,L1,S,2027-01-01T00:10:09.239Z,0.05
    e2,L2,P,2027-01-01T00:10:04.486Z,0.05
    e2,L2,S,2027-01-01T00:10:07.741Z,0.05
    e2,L3,P,2027-01-01T00:10:04.409Z,0.05
    e2,L3,S,2027-01-01T00:10:07.698Z,0.05
    e2,L4,P,2027-01-01T00:10:05.122Z,0.05
    e2,L4,S,2027-01-01T00:10:08.837Z,0.05
    """
  expected = """
    event,origin,latitude,longitude,depth_km,depth_from_km,depth_to_km,pinned,warnings,rms_s,used_lines,rejected_lines,south_km,north_km,west_km,east_km
    e0,2027-01-01T00:09:59.994Z,-7.6948,110.4200,2.91,1.55,17.06,no,1,0.030,2 3 4 5 6 7 8 9 10 11,,45.61,0.61,0.26,0.26
    e1,2027-01-01T00:10:00.014Z,-7.7014,110.4493,8.72,1.76,17.32,no,1,0.018,12 13 14 15 16 17 18 19 20 21,,45.01,1.40,0.30,0.28
    e2,2027-01-01T00:10:00.012Z,-8.0640,110.4601,15.91,2.13,17.92,no,0,0.027,22 23 24 25 26 27 28 29 30 31,,5.17,41.34,0.31,0.33
    """
  with_example(() => {
    write_file("stations", in_a_line)
    expect run_command("--catalogue {tables} -", input: input)
      == CommandResult { stdout: "{expected}\n" }
  })
}
