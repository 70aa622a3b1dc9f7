// What `--learn` learns, and the reports that it then prints.
import server/scenarios { CommandResult, read_file, run_command, write_file }
import ../main { case_file, refusal, station_delays, tables, with_five_stations }

const swarm_file: Str = embed "../../example/swarm.csv"
const swarm_report: Str = embed "../../example/swarm_report.txt"

fn unsettled(seconds: Str) -> Text {
  "locate: the corrections haven't settled: the last round moved one by {seconds} s\n"
}

test "a round of learning writes a new file, which gives the same reports" with scenarios {
  set_time_limit(120s)
  (reports, learned) = (case_file("one_round.txt"), case_file("one_round_learned.csv"))
  with_five_stations(() => {
    write_file("readings", case_file("one_round.csv"))
    write_file("start", "station,phase,correction_s\nBARO,P,1.500\nBARO,S,1.500\nWATE,S,-0.040\n")
    expect run_command(
      "--max-depth 40 --corrections start --learn out --rounds 1 {tables} readings"
    )
      == CommandResult {
        stdout: reports,
        stderr: "locate: learned 9 of 10 corrections\n{unsettled("0.105")}",
      }

    expect read_file("out") == learned

    expect run_command("--learn out {tables} readings") == refusal("\"out\": it already exists")
    expect run_command("--max-depth 40 --corrections out {tables} readings")
      == CommandResult { stdout: reports }
    expect read_file("out") == learned
  })
}

test "learning goes on until it settles, and reads standard input just once" with scenarios {
  set_time_limit(120s)
  with_five_stations(() => {
    expect run_command("--learn out {tables} -", input: swarm_file)
      == CommandResult { stdout: swarm_report, stderr: "locate: learned 10 of 10 corrections\n" }
  })
}

test "with too few readings nothing is learned, but the file is written" with scenarios {
  set_time_limit(120s)
  with_five_stations(() => {
    expect run_command("--learn out {tables} -", input: station_delays) == CommandResult {
      exit_code: 1,
      stdout: case_file("station_delays_unlearned.txt"),
      stderr: "locate: learned 0 of 10 corrections\n",
    }

    expect read_file("out") is some(text) and text.contains("PRAM,P,0.000,1\nPRAM,S,0.000,0\n")
  })
}

test "a mixed-up event teaches nothing, and the rest learn as they would without it"
    with scenarios {
  set_time_limit(120s)
  rows = case_file("mixed_up_rows.txt")
  with_five_stations(() => {
    write_file("readings", "{swarm_file}{case_file("mixed_up_lines.csv")}")
    expect run_command("--learn out {tables} readings") == CommandResult {
      stdout: "{swarm_report}\n{case_file("mixed_up.txt")}",
      stderr: "locate: learned 10 of 10 corrections\n",
    }

    expect read_file("out") is some(text) and text.count(",7\n") == 10
    expect run_command("--catalogue --corrections out {tables} readings")
      == CommandResult { stdout: rows }
  })
}

test "large delays are learned though nothing fits, but not from a mixed-up event" with scenarios {
  set_time_limit(120s)
  rows = case_file("large_delays_rows.txt")
  with_five_stations(() => {
    write_file("readings", case_file("large_delays.csv"))
    expect run_command("--catalogue --learn out --rounds 1 {tables} readings") == CommandResult {
      stdout: rows,
      stderr: "locate: learned 10 of 10 corrections\n{unsettled("0.850")}",
    }

    expect run_command("--catalogue --corrections out {tables} readings")
      == CommandResult { stdout: rows }
  })
}
