import random
import ./layers { Phase }
import ./misfit { Point }
import ./plain/ranges
import ./plain/scores
import ./plain/wild_picks
import ./quakes { close_sites, exact_picks, locator }
import ./readings { Cells, Status }

type Name = first | second
data Line { event: Name, is_faulty: Bool }
type Lines = List<Line> where it.size <= 12

fn readings_of(lines: [Line]) -> List<Reading> {
  picks = exact_picks(Point { east: 4000, north: -3000, depth: 11_000 }, close_sites, Phase.all)
  List.filled_by(lines.size, index => {
    status: Status = if lines[index].is_faulty { :faulty(:bad_time) } else { :usable(picks[index]) }
    cells = Cells { event: lines[index].event.name, station: "", phase: "", time: "", error: "" }
    Reading { line: index, cells, status }
  })
}

fn check_accounts(lines: [Line]) {
  var listed = List<Int>()
  for event in locate_all(readings_of(lines), locator) {
    has_enough = lines.count(line => line.event.name == event.name and not line.is_faulty) >= 4
    expect (event.location is not none) == has_enough
    for entry in event.entries {
      line = lines[entry.reading.line]
      expect line.event.name == event.name
      expect (entry.outcome is :used(_)) == (has_enough and not line.is_faulty)
      listed.push(entry.reading.line)
    }
  }

  expect listed.sorted() == List.filled_by(lines.size, index => index)
}

test "each reading is listed once, under its own event" (lines: Lines) {
  set_time_limit(120s)
  check_accounts(lines)
}

test "a location takes four usable readings, however many others there are" {
  usable = List.filled(each(0, 3, 4), Line { event: :first, is_faulty: false })
  faulty = List.filled(4, Line { event: :first, is_faulty: true })
  check_accounts(faulty + usable + [Line { event: :second, is_faulty: false }])
}

test "an outlier is listed with its residual, and has no effect on the location" {
  var all = readings_of(List.filled(12, Line { event: :first, is_faulty: false }))
  if edit all[0].status is :usable(pick) { pick.time -= 1m }
  event = locate_all(all, locator)[0]
  expect event.entries[0].outcome is :rejected(:outlier(some(found)))
    and found.residual.is_near(-60.0, 0.001)
  expect event.location == locate_all(all[1..], locator)[0].location
}

// Every number has to be the plain version's, to the last bit.
fn check_against_plain(scene: quakes.Scene) {
  cells = Cells { event: "e", station: "", phase: "", time: "", error: "" }
  all = scene.picks.map(pick => Reading { line: 0, cells, status: :usable(pick) })
  event = Event("e", all, scene.locator)

  wild = wild_picks.find(scene.picks, scene.locator)
  scorer = wild_picks.scorer_for(scene.picks.filter(pick => not wild.has(pick)), scene.locator)
  plain = ranges.solve(scorer, scene.locator.volume)
  expect event.location?.solution == plain
  for index, pick in scene.picks {
    prediction = scores.predict(scorer.source(plain.best), scene.locator.model, pick)
    outcome: Outcome = if wild.has(pick) {
      :rejected(:outlier(prediction))
    } else {
      :used(prediction)
    }

    expect event.entries[index].outcome == outcome
  }
}

test "an event comes out just as it does from the plain version" (seed: u32) {
  set_time_limit(120s)
  var rng = random.new(seed)
  check_against_plain(quakes.random_scene(edit rng))
}
