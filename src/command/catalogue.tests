// The rows that `--catalogue` prints in place of the reports.
import server/scenarios { CommandResult, run_command, write_file }
import ../main {
  case_file, catalogue_header, catalogue_of, one_reading, station_corrections, station_delays,
  tables, with_example, with_five_stations,
}

const station_delays_row = "a,2027-01-01T00:10:00.106Z,-7.9518,110.4522,10.30,8.15,12.37,yes,1,0.113,2 3 4 5 6 8 9 10,7 11,1.15,1.14,0.78,0.77"

test "a catalogue has a row in place of a report, and goes by the other options" with scenarios {
  (options, row) = each(
    ("", station_delays_row[..]),
    (
      "--depth-span 1 --corrections given",
      "a,2027-01-01T00:10:00.014Z,-7.9506,110.4601,10.94,10.00,11.87,no,0,0.026,2 3 4 5 6 8 9 10,7 11,0.51,0.50,0.35,0.35",
    ),
  )
  with_five_stations(() => {
    write_file("readings", station_delays.lines()[..11].join("\n"))
    write_file("given", station_corrections)
    expect run_command("--catalogue {options} {tables} readings") == catalogue_of(row)
  })
}

test "rows are in the reports' order, though the events' lines are mixed" with scenarios {
  with_five_stations(() => {
    expect run_command("--catalogue {tables} -", input: case_file("interleaved.csv"))
      == CommandResult { stdout: case_file("interleaved_rows.txt") }
  })
}

test "a rival counts as a warning, and its row doesn't say yes" with scenarios {
  with_five_stations(() => {
    expect run_command("--catalogue {tables} -", input: case_file("rival.csv")) == catalogue_of(
      "doubt,2027-01-06T08:14:06.139Z,-8.2232,110.3951,48.98,46.23,51.68,no,1,0.007,3 4 5 6 7,2,1.84,1.79,1.38,1.44"
    )
  })
}

test "a row shows that stations in a line leave the epicentre in doubt" with scenarios {
  with_example(() => {
    write_file("stations", case_file("in_a_line_stations.csv"))
    expect run_command("--catalogue {tables} -", input: case_file("in_a_line.csv"))
      == CommandResult { stdout: case_file("in_a_line.txt") }
  })
}

test "an event with three readings gets no row, and sets the exit code" with scenarios {
  with_example(() => {
    expect run_command("--catalogue {tables} -", input: case_file("one_unlocated.csv"))
      == CommandResult {
        exit_code: 1,
        stdout: case_file("one_unlocated_rows.txt"),
        stderr: "locate: Event b: NOT LOCATED. Rejected lines: 10 11 12\n",
      }
  })
}

test "the readings of an event with no row are still listed, on standard error" with scenarios {
  with_five_stations(() => {
    expect run_command("--catalogue {tables} -", input: "{station_delays},IMOG,P\n\nb,x")
      == CommandResult {
        exit_code: 1,
        stdout: "{catalogue_header}{station_delays_row}\n",
        stderr: "locate: Event b: NOT LOCATED. Rejected lines: 12 13 14 17\n"
          + "locate: Readings with no event: NOT LOCATED. Rejected lines: 15\n",
      }
  })
}

test "a catalogue has its header though nothing is located" with scenarios {
  with_example(() => {
    expect run_command("--catalogue {tables} -", input: one_reading) == CommandResult {
      exit_code: 1,
      stdout: catalogue_header,
      stderr: "locate: Event a: NOT LOCATED. Rejected lines: 2\n",
    }
  })
}

test "a run that stops before its reports prints no header" with scenarios {
  (options, input, exit_code, reason) = each(
    ("--corrections given", station_delays, 2, "line 2"),
    ("", "event,station\n", 2, "line 1"),
    ("", "event,station,phase,time\n", 1, "no readings"),
    ("--learn given", one_reading, 2, "already exists"),
    ("--learn missing/out", one_reading, 3, "weren't saved"),
  )
  with_example(() => {
    write_file("given", "station,phase,correction_s\nIMOG,P,61\n")
    ran = run_command("--catalogue {options} {tables} -", input: input)
    expect ran.exit_code == exit_code and ran.stdout == "" and ran.stderr.contains(reason)
  })
}
