// The file that `--learn` writes, whatever else happens.
import server/scenarios {
  check_concurrent, main_host, read_file, run_command, start_command, write_file,
}
import ../main { one_reading, refusal, station_delays, tables, with_example }

test "a run that's refused leaves no file" with scenarios {
  (options, input, exit_code) = each(
    ("--rounds 20", station_delays, 2),
    ("--learn out --rounds 0", station_delays, 2),
    ("--learn out --rounds 101", station_delays, 2),
    ("--learn out --corrections layers", station_delays, 2),
    ("--learn out", "event,station\n", 2),
    ("--learn out", "event,station,phase,time\n", 1),
  )
  with_example(() => {
    ran = run_command("{options} {tables} -", input: input)
    expect ran.exit_code == exit_code and ran.stdout == "" and read_file("out") is none
  })
}

test "a file that exists is refused before the readings are read" with scenarios {
  name = each("layers", "empty")
  with_example(() => {
    write_file("empty", "")
    before = read_file(name)
    expect run_command("--learn {name} {tables} -") == refusal("\"{name}\": it already exists")
    expect read_file(name) == before
  })
}

test "a file that appears during the run is left alone" with scenarios {
  with_example(() => {
    process = start_command("--learn out {tables} -")
    process.type_text(one_reading)
    scenarios.wait(1s)
    write_file("out", "mine")
    process.close_input()
    expect process.wait_for_exit(1m) == 2 and process.stdout() == ""
    expect read_file("out") == "mine"
  })
}

test "of two runs that write one file, just one does" with scenarios {
  with_example(() => {
    write_file("readings", one_reading)
    write_file("start", "station,phase,correction_s\nBARO,P,1.5\n")
    command = "--learn out {tables} readings"
    check_concurrent(command, "--corrections start {command}")
  })
}

test "a full disk leaves no file and no reports" with scenarios {
  room = each(0, 100)
  with_example(() => {
    main_host().edit_disk(disk => { disk.free_bytes = room })
    ran = run_command("--learn out {tables} -", input: one_reading)
    expect ran.exit_code == 3 and ran.stdout == "" and ran.stderr.contains("weren't saved")
    expect read_file("out") is none
  })
}

test "whatever fails, the file is whole or missing, and missing if it wasn't saved" with scenarios {
  with_example(() => {
    _ = run_command("--learn whole {tables} -", input: one_reading)
    (ran, left) = simulate(() => {
      (run_command("--learn out {tables} -", input: one_reading), read_file("out"))
    })

    // After a failed sync, the simulation cuts the power. `left` is from before that.
    for file in [left, read_file("out")] { expect file is none or file == read_file("whole") }
    if ran.exit_code == 1 { expect left is not none }
    if ran.stderr.contains("the output is incomplete") { expect left is not none }
    if ran.stderr.contains("may not be saved") { expect ran.exit_code == 3 and ran.stdout == "" }
    if ran.stderr.contains("weren't saved") {
      expect ran.exit_code == 3 and left is none and ran.stdout == ""
    }
  })
}

test "the file outlasts a reader that goes away, and then a power cut" with scenarios {
  with_example(() => {
    process = start_command("--learn out {tables} -", piped_input: one_reading.bytes)
    process.close_output()
    expect process.wait_for_exit(1m) == 141 and process.stderr() == ""
    scenarios.power_loss()
    expect read_file("out") is some(text) and text.lines().size == 19
  })
}

test "a file that's whole, in a folder that can't be synced, is kept with a warning"
    with scenarios {
  with_example(() => {
    whole = run_command("--learn whole {tables} -", input: one_reading)
    (ran, left) = simulate(replay: "error(Disk.sync_yielding, 2, failed(other))", () => {
      (run_command("--learn out {tables} -", input: one_reading), read_file("out"))
    })

    expect ran.exit_code == 1 and ran.stdout == whole.stdout
    expect left == read_file("whole") and ran.stderr.contains("a power cut may lose")
  })
}
