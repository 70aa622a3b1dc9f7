import random
import ./corrections { Seconds }
import ./layers { Phase }
import ./logbooks { empty_logbook, line_of, logbook_of, usable_readings }
import ./misfit { Point }
import ./plain/ranges
import ./plain/scores
import ./plain/second_look
import ./plain/wild_picks
import ./quakes { close_sites, exact_picks, locator, picks_at, usual_source }
import ./report

type Name = first | second
data Line { event: Name, is_faulty: Bool }
type Lines = List<Line> where it.size <= 12

// The lines as an analyst's file, in which the first of them is line 2.
fn logbook_with(lines: [Line]) -> Logbook {
  picks = picks_at(6)
  var logbook = empty_logbook(picks.map(pick => pick.station))
  for index, line in lines {
    text = line_of(line.event.name, index, picks[index])
    logbook.add_line(
      if line.is_faulty { text.replace("{picks[index].time}", "soon") } else { text }
    )
  }

  logbook
}

fn check_accounts(lines: [Line]) {
  var listed = List<Int>()
  logbook = logbook_with(lines)
  for index in 0..logbook.event_count() {
    event = locate(logbook, index, locator)
    has_enough = lines.count(line => line.event.name == event.name and not line.is_faulty) >= 4
    expect (event.location is not none) == has_enough
    for entry in event.entries {
      line = lines[entry.reading.line - 2]
      expect line.event.name == event.name
      expect (entry.outcome is :used(_)) == (has_enough and not line.is_faulty)
      listed.push(entry.reading.line - 2)
    }
  }

  expect listed.sorted() == List.filled_by(lines.size, index => index)
}

test "each reading is listed once, under its own event" (lines: Lines) {
  set_time_limit(120s)
  check_accounts(lines)
}

test "a location takes four usable readings, however many others there are" {
  usable = List.filled(each(0, 3, 4), Line { event: :first, is_faulty: false })
  faulty = List.filled(4, Line { event: :first, is_faulty: true })
  check_accounts(faulty + usable + [Line { event: :second, is_faulty: false }])
}

test "an outlier is listed with its residual, and has no effect on the location" {
  var all = usable_readings(picks_at(6))
  if edit all[0].status is :usable(pick) { pick.time -= 1m }
  event = Event("first", all, locator)
  expect event.entries[0].outcome is :rejected(:outlier(some(found)))
    and found.residual.is_near(-60.0, 0.001)
  expect event.location == Event("first", all[1..], locator).location
}

test "corrections give the event that taking them off the times by hand would" (seed: u32) {
  set_time_limit(120s)
  var rng = random.new(seed)
  scene = quakes.small_scene(edit rng)
  var late = copy scene.picks, given = Corrections {}
  for code, pick in scene.picks {
    for phase in Phase.all {
      if rng.chance(0.3) { continue }
      delay = rng.between(-60_000, 60_000)
      given.listed[("{code}", phase)] = Seconds.units(delay)
      if phase == pick.phase { late[code].time += 1ms * delay }
    }
  }

  expect locate(logbook_of(late), 0, scene.locator, given)
    == locate(logbook_of(scene.picks), 0, scene.locator)
}

// Each pick's line is its position.
fn event_of(scene: quakes.Scene) -> Event {
  Event("e", usable_readings(scene.picks), scene.locator)
}

// The lines that an event lists as used, and those that it lists as outliers.
fn Event.lines(self) -> (List<Int>, List<Int>) {
  (
    @entries.filter(entry => entry.outcome is :used(_)).map(entry => entry.reading.line),
    @entries
      .filter(entry => entry.outcome is :rejected(:outlier(_)))
      .map(entry => entry.reading.line),
  )
}

fn chi_square(scene: quakes.Scene, lines: [Int]) -> F64 {
  scene.locator.search(lines.sorted().map(line => scene.picks[line])).best.misfit
}

// Tries each small change to what an event has rejected. None may be better, and the report has to
// own up to each exchange that's almost as good.
fn check_blame(scene: quakes.Scene) {
  event = event_of(scene)
  (used, rejected) = event.lines()
  reported = chi_square(scene, used)
  var warnings = List<Text>()
  for outlier in rejected {
    expect chi_square(scene, used + [outlier]) > reported + 4.0
    for other in used {
      exchanged = chi_square(scene, used.filter(line => line != other) + [outlier])
      expect exchanged >= reported - 4.0
      if exchanged <= reported + 4.0 * max(1.0, reported / F64(used.size - 4)) {
        warnings.push(
          "Warning: line {other} could be the wild reading, in place of line {outlier}."
        )
      }
    }
  }

  text = report.event_text(event)
  expect text.count("could be the wild reading") == warnings.size
  expect text.contains(warnings.map(warning => "{warning}\n").join("") + "Used ")
  expect warnings.is_empty() or not text.contains("The depth is pinned down")
}

test "among few readings, no other choice of outliers is better, or as good and unmentioned" (
  seed: u32,
) {
  set_time_limit(120s)
  var rng = random.new(seed)
  check_blame(quakes.small_scene(edit rng))
}

test "a reading that fits with the rest is taken back" {
  var rng = random.new(each(259, 1159, 47152))
  check_blame(quakes.small_scene(edit rng))
}

test "a rejected reading changes places with one that fits far worse" {
  var rng = random.new(each(109, 152, 525288))
  check_blame(quakes.small_scene(edit rng))
}

// The other times are exact, so the truth always fits, whichever reading is blamed.
test "if a sound reading takes the blame, the wild one is named and no depth is pinned down" (
  seed: u32,
) {
  set_time_limit(120s)
  var rng = random.new(seed)
  source = quakes.small_scene(edit rng).source
  s_count = each(1, 3)
  var picks = exact_picks(source, close_sites[..s_count], [:s])
    + exact_picks(source, close_sites[..6 - s_count], [:p])
  wild = rng.below(s_count)
  picks[wild].time += 1ms * rng.between(-15_000, 15_000)
  event = event_of(quakes.Scene { locator, source, picks })
  text = report.event_text(event)
  for line in event.lines().1.filter(line => line != wild) {
    expect text.contains("line {wild} could be the wild reading, in place of line {line}.")
    expect text.contains("DEPTH NOT PINNED DOWN")
  }
}

// Either phase at the first station could be the wild one, however many more stations stand where
// the other two do.
fn scene_with_rival(count: Size) -> quakes.Scene {
  var picks = picks_at(3)
  picks[1].time += 3s
  while picks.size < count { picks.push(picks[picks.size - 4]) }
  quakes.Scene { locator, source: usual_source, picks }
}

test "an event is checked if it has 12 usable readings, but not 13, and faulty ones don't count" {
  count = each(12, 13)
  usable = event_of(scene_with_rival(count)).entries.map(entry => entry.reading)
  faulty = Reading { line: count, station: "", phase: "", status: :faulty(:unknown_station) }
  event = Event("e", usable + [faulty], locator)
  expect event.lines().1.size == 1
  expect event.location?.rivals.size == Int(count == 12)
}

test "equal picks from two stations in one place are judged one at a time" {
  set_time_limit(120s)
  var scene = scene_with_rival(each(6, 7))
  scene.picks.push(scene.picks[each(0, 1, 2)])
  check_blame(scene)
  check_against_plain(scene)
}

// Every number has to be the plain version's, to the last bit.
fn check_against_plain(scene: quakes.Scene) {
  event = event_of(scene)
  wild = wild_picks.find(scene.picks, scene.locator)
  blamed = List.filled_by(scene.picks.size, at => at).filter(at => wild.has(scene.picks[at]))
  rejected = second_look.settle(scene.picks, blamed, scene.locator)
  kept = second_look.used(scene.picks, rejected).map(at => scene.picks[at])
  (scorer, volume) = (wild_picks.scorer_for(kept, scene.locator), scene.locator.volume)
  var tuned = quakes.scorer_for(kept, scene.locator.model)
  plain = ranges.solve(scorer, volume, edit tuned)
  expect event.location?.solution == plain
  for index, pick in scene.picks {
    prediction = scores.predict(scorer.source(plain.best), scene.locator.model, pick)
    outcome: Outcome = if rejected.has(index) {
      :rejected(:outlier(prediction))
    } else {
      :used(prediction)
    }

    expect event.entries[index].outcome == outcome
  }
}

test "an event comes out just as it does from the plain version" (seed: u32) {
  set_time_limit(120s)
  var rng = random.new(seed)
  check_against_plain(quakes.random_scene(edit rng))
}

test "an event under a slow layer matches the plain version" (seed: u32) {
  set_time_limit(120s)
  var rng = random.new(seed)
  check_against_plain(quakes.inverted_scene(edit rng))
}

test "an event with sharp picks matches the plain version" (seed: u32) {
  set_time_limit(120s)
  var rng = random.new(seed)
  check_against_plain(quakes.sharp_scene(edit rng))
}

test "an event whose best fit or range comes from the ladder matches the plain version" {
  set_time_limit(120s)
  var rng = random.new(each(5593, 1445))
  check_against_plain(quakes.inverted_scene(edit rng))
}

test "an event whose outlier changes places, or is taken back, matches the plain version" {
  set_time_limit(120s)
  var picks = picks_at(4)
  picks[5].time -= each(4s, 10s)
  check_against_plain(quakes.Scene { locator, source: usual_source, picks })
}

test "a small event whose outliers get a second look matches the plain version" {
  set_time_limit(120s)
  var rng = random.new(each(259, 1159, 109, 152))
  check_against_plain(quakes.small_scene(edit rng))
}

test "of several exchanges that would do, the plain version makes the same one" {
  set_time_limit(120s)
  var rng = random.new(each(16163, 19115))
  check_against_plain(quakes.small_scene(edit rng))
}

test "an event with more picks than there are lanes matches the plain version" {
  set_time_limit(120s)
  var rng = random.new(each(1, 2))
  sites = List.filled_by(21, _ => (200.0 * rng.float() - 100.0, 200.0 * rng.float() - 100.0))
  source = Point { east: 90_000, north: -20_000, depth: 14_000 }
  var picks = exact_picks(source, sites, Phase.all)
  for edit pick in picks { pick.time += 1ms * rng.between(-150, 150) }
  picks[7].time += 4s
  check_against_plain(quakes.Scene { locator, source, picks })
}

test "an event whose picks are too far apart for bounds to help matches the plain version" {
  set_time_limit(120s)
  source = quakes.southern_source
  var picks = exact_picks(source, close_sites[..each(5, 6)], [:p])
  picks[2].time += 1h * each(1, 9000)
  check_against_plain(quakes.Scene { locator, source, picks })
}
