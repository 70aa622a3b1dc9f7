// Runs the real main on a simulated machine. These are the helpers for the tests in command/, which
// has a file for each subject. Their longer inputs and whole reports are in test/cases/.
import server/scenarios { CommandResult, run_command, start_command, write_file }

const case_files = embed "../test/cases/"
const layer_file: Str = embed "../example/layers.csv"
pub const station_file: Str = embed "../example/stations.csv"
pub const reading_file: Str = embed "../example/readings.csv"
const expected_report: Str = embed "../example/report.txt"

// Event a has stations that read steadily early or late, which these corrections put right. It also
// has a wild reading and an unknown station. Event b has too few readings.
pub const station_delays: Str = embed "../test/cases/station_delays.csv"
pub const station_corrections: Str = embed "../test/cases/station_delays_corrections.csv"

// Nothing is located, which keeps a run short.
pub const one_reading = "event,station,phase,time\na,IMOG,P,2027-01-07T22:13:22Z\n"

pub const tables = "--layers layers --stations stations"

pub fn with_example(scene: fn()) {
  scenarios.run(
    main,
    autostart: false,
    files: [("layers", layer_file), ("stations", station_file), ("readings", reading_file)],
    scene,
  )
}

pub fn with_five_stations(scene: fn()) {
  with_example(() => {
    write_file("stations", station_file.lines()[..6].join("\n"))
    scene()
  })
}

pub fn case_file(name: Str) -> Text {
  (_, bytes) = case_files.first_where(((each, _)) => each == name) else panic("the case exists")
  bytes.utf8() else panic("a case is text")
}

// The readings in NAME.csv have to give just the report in NAME.txt.
pub fn check_report(name: Str, layers: Str = layer_file, stations: Str = station_file) {
  with_example(() => {
    write_file("layers", layers)
    write_file("stations", stations)
    expect run_command("{tables} -", input: case_file("{name}.csv"))
      == CommandResult { exit_code: 0, stdout: case_file("{name}.txt") }
  })
}

pub fn refusal(message: Str) -> CommandResult {
  CommandResult { exit_code: 2, stderr: "locate: {message}\n" }
}

pub const catalogue_header =
  "event,origin,latitude,longitude,depth_km,depth_from_km,depth_to_km,pinned,warnings,"
    + "rms_s,used_lines,rejected_lines,south_km,north_km,west_km,east_km\n"

pub fn catalogue_of(rows: Str) -> CommandResult {
  CommandResult { stdout: "{catalogue_header}{rows}\n" }
}

test "the example" with scenarios {
  with_example(() => {
    expect run_command("{tables} readings")
      == CommandResult { exit_code: 1, stdout: expected_report }
  })
}

test "a reader that goes away ends the tool with 141" with scenarios {
  with_example(() => {
    process = start_command("{tables} readings")
    process.close_output()
    expect process.wait_for_exit(1m) == 141
  })
}
