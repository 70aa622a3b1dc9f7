// Corrections that are given by `--corrections`.
import server/scenarios { CommandResult, run_command, write_file }
import ../main { case_file, refusal, station_corrections, station_delays, tables, with_example }

test "corrections come off the times, and are shown beside each travel time" with scenarios {
  with_example(() => {
    write_file("given", station_corrections)
    expect run_command("--corrections given {tables} -", input: station_delays)
      == CommandResult { exit_code: 1, stdout: case_file("station_delays_corrected.txt") }
  })
}

test "the search goes around the first station reached by the corrected times" with scenarios {
  input = case_file("slow_clock.csv")
  with_example(() => {
    write_file("given", "station,phase,correction_s\nWATE,P,-60.000\nWATE,S,-60.000\n")
    expect run_command("--reach 20 --corrections given {tables} -", input: input)
      == CommandResult { exit_code: 0, stdout: case_file("slow_clock.txt") }
  })
}

test "bad corrections stop the run" with scenarios {
  with_example(() => {
    command = "--corrections given {tables} readings"
    expect run_command(command) == refusal("\"given\": no such file or folder")

    write_file("given", "station,phase,correction_s\nIMOG,P,0.1\nIMOG,S,0.2\nIMOG,P,0.1\n")
    expect run_command(command)
      == refusal("given: line 4: this station and phase are already listed")
  })
}
