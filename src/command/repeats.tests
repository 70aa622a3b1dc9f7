// Readings that repeat an earlier line, and the remark that an event may be two earthquakes.
import random
import server/scenarios { CommandResult, run_command }
import ../main { case_file, catalogue_of, reading_file, tables, with_example, with_five_stations }
import ../quakes

fn two_earthquakes(event: Str, line: Int, first: Int) -> Text {
  "locate: Event {event} may be two earthquakes: line {line} repeats line {first}, over 60 s apart.\n"
}

data Written { event: Text, channel: Text, ms: Int, is_sound: Bool }

// Lines that often repeat, and are often a minute apart or a millisecond more. They have too few
// stations to be located.
fn draw_lines(edit rng: random.Rng) -> List<Written> {
  var lines = List<Written>()
  for _ in 0..=rng.below(16) {
    lines.push(Written {
      event: ["a", "a", "b", ""][rng.below(4)],
      channel: ["IMOG,P", "IMOG,S", "WONO,P", "WTAE,P"][rng.below(4)],
      ms: [0, 0, 1, 60_000, 60_001, -60_000, 2_678_400_000][rng.below(7)],
      is_sound: rng.chance(0.8),
    })
  }

  lines
}

// The remark that's owed for an event, which names its first repeat that's over 60 s from the line
// that it repeats. The first of the lines is line 2.
fn remark_due(lines: [Written], event: Str) -> Text? {
  for at, line in lines {
    if line.event != event or not line.is_sound or line.channel == "WTAE,P" { continue }
    first = try lines.find_where(
      other => other.event == event and other.channel == line.channel and other.is_sound
    )
    if (line.ms - lines[first].ms).abs() > 60_000 {
      return two_earthquakes(event, at + 2, first + 2)
    }
  }

  none
}

test "repeats of three readings don't add up to a location" with scenarios {
  lines = reading_file.lines()
  input = [lines[0], lines[1], lines[2], lines[3], lines[1], " {lines[2]}", lines[3]].join("\n")
  with_example(() => {
    ran = run_command("{tables} -", input: input)
    expect ran.exit_code == 1 and ran.stdout.contains("NOT LOCATED")
    expect ran.stdout.count("rejected: repeats line") == 3
  })
}

test "a name that's used again a month later gets a remark" with scenarios {
  january = reading_file.lines()[..11].join("\n")
  february = reading_file.lines()[1..11].join("\n").replace("2027-01", "2027-02")
  row = "opak-1,2027-01-07T22:13:19.984Z,-7.9606,110.4591,12.23,11.27,13.17,yes,0,0.039,2 3 4 5 6 8 9 10,7 11 12 13 14 15 16 17 18 19 20 21,0.44,0.44,0.39,0.39"
  with_five_stations(() => {
    expect run_command("--catalogue {tables} -", input: "{january}\n{february}")
      == CommandResult { ..catalogue_of(row), stderr: two_earthquakes("opak-1", 12, 2) }
  })
}

test "the remark names the first repeat that's over a minute away, located or not" with scenarios {
  with_five_stations(() => {
    expect run_command("{tables} -", input: case_file("far_repeat.csv")) == CommandResult {
      exit_code: 1,
      stdout: case_file("far_repeat.txt"),
      stderr: two_earthquakes("opak-3", 6, 4),
    }
  })
}

test "just the events with a far repeat get one remark, in any kind of run" (seed: u32)
    with scenarios {
  set_time_limit(120s)
  var rng = random.new(seed), input = "event,station,phase,time,error_s\n"
  lines = draw_lines(edit rng)
  for Written { event, channel, ms, is_sound } in lines {
    input.add("{event},{channel},{quakes.origin_time + 1ms * ms},{if is_sound { 1 } else { 0 }}\n")
  }

  options = ["", "--catalogue", "--learn out --rounds 3", "--learn out --catalogue"][rng.below(4)]
  with_example(() => {
    ran = run_command("{options} {tables} -", input: input)
    remarks = ran.stderr.lines().filter(line => line.contains("two earthquakes"))
    expect ran.exit_code == 1
    expect remarks.map(line => "{line}\n").sorted()
      == ["a", "b"].filter_map(event => remark_due(lines, event))
  })
}
