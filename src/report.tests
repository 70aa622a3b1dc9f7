import random
import ./logbooks { logbook_of }
import ./quakes { locator, picks_at }
import ./readings { Pick }

// Each pick has a station of its own. The last line is faulty.
fn event_of(name: Str, picks: [Pick], searcher: Locator) -> Event {
  cell = "\"{name.replace("\"", "\"\"")}\""
  var logbook = logbook_of(picks, cell)
  logbook.add_line("{cell},nowhere,P")
  events.locate(logbook, 0, searcher)
}

// Makes a row as the analyst used to, by copying it out of a report.
fn copied_by_hand(text: Str) -> List<Text> {
  lines = text.lines()
  words = lines.map(line => line.words().list())
  warnings = lines.count(line => line.starts_with("Warning: "))
  listed = lines[10 + warnings..]
  used = listed.filter(line => line.ends_with("  used"))
  rejected = listed.filter(line => line.contains("  rejected: "))
  [
    lines[0].trim_prefix("Event "),
    words[5][1],
    words[2][1],
    words[3][1],
    words[4][1],
    words[4][3],
    words[4][5],
    if lines[6] == "The depth is pinned down." { "yes" } else { "no" },
    "{warnings}",
    words[7 + warnings][10],
    used.map(line => line.trim().cut(' ').0).join(" "),
    rejected.map(line => line.trim().cut(' ').0).join(" "),
    words[2][2],
    words[2][6],
    words[3][2],
    words[3][6],
  ]
}

test "a row is what would be copied out of its report" (seed: u32) {
  set_time_limit(120s)
  var rng = random.new(seed)
  scene = if rng.chance(0.5) { quakes.small_scene(edit rng) } else { quakes.random_scene(edit rng) }
  event = event_of("e", scene.picks, scene.locator)
  expect csv.rows(catalogue_row(event), ',') == [copied_by_hand(event_text(event))]
}

test "a name is the report's, and is quoted only if it has a comma or a quote" {
  (name, cell) = each(
    ("Opak 1", "Opak 1"),
    ("a,b", "\"a,b\""),
    ("6\" crack", "\"6\"\" crack\""),
    ("-7", "-7"),
    ("a\u{1b}[2J\tb", "a\u{fffd}[2J\u{fffd}b"),
  )
  event = event_of(name, picks_at(3), locator)
  expect catalogue_row(event).starts_with("{cell},2027-")
  expect csv.rows(catalogue_row(event), ',') == [copied_by_hand(event_text(event))]
}

test "a remark on a far repeat shows a name as its report does" {
  expect far_repeat_text("a\u{1b}[2J", Repeat { line: 9, of: 2 })
    .starts_with("Event a\u{fffd}[2J may")
}

test "an event that isn't located has no row" {
  expect catalogue_row(event_of("e", picks_at(2)[..3], locator)) == ""
}
