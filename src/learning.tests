import random
import ./location { DepthVerdict }
import ./logbooks { empty_logbook, line_of }
import ./quakes { locator, picks_at }
import ./readings { Pick }
import ./search { Volume }

type Copies = Int where 1 <= it <= 5

// The same event some number of times. The picks are P and then S at each station.
fn repeated(picks: [Pick], copies: Copies) -> Logbook {
  var logbook = empty_logbook(picks.chunks(2).map(pair => pair[0].station))
  for event in 0..copies {
    for index, pick in picks { logbook.add_line(line_of("{event}", index / 2, pick)) }
  }

  logbook
}

fn event_of(picks: [Pick], searcher: Locator = locator) -> Event {
  events.locate(repeated(picks, 1), 0, searcher)
}

test "an event teaches if it uses six readings" {
  count = each(3, 5, 6)
  expect lessons_of(event_of(picks_at(3)[..count])).size == if count == 6 { 6 } else { 0 }
}

test "a rejected reading doesn't teach, or count toward the six" {
  count = each(6, 12)
  var picks = copy picks_at(6)[..count]
  picks[4].time -= 1m
  event = event_of(picks)
  expect event.entries[4].outcome is :rejected(:outlier(_)) and event.location?.rivals == []
  expect lessons_of(event).size == if count == 6 { 0 } else { 11 }
  expect lessons_of(event).all(lesson => lesson.channel != ("2", :p))
}

test "an event with a rival doesn't teach, whatever its verdict" {
  var picks = picks_at(3)
  picks[1].time += 3s
  picks.extend(copy picks[2..4])
  event = event_of(picks, Locator { ..locator, depth_span: each(1.0, 1e6) })
  expect event.entries.count(entry => entry.outcome is :used(_)) == 7
  expect event.location?.rivals.size == 1 and not may_teach(event)
}

test "the only verdict that by itself stops an event from teaching is the edge of the search" {
  (verdict, top, floor, depth_span, error) = each(
    (DepthVerdict.pinned_down, 0, 700_000, 10_000.0, 0.1),
    (DepthVerdict.too_wide, 0, 700_000, 1.0, 0.1),
    (DepthVerdict.cut_at_top, 10_900, 700_000, 10_000.0, 0.1),
    (DepthVerdict.nothing_fits, 0, 700_000, 10_000.0, 0.001),
    (DepthVerdict.cut_short, 0, 11_100, 10_000.0, 0.1),
  )
  var picks = picks_at(6)
  for index in 0..picks.size {
    picks[index].time += 20ms * (index * 7 % 5 - 2)
    picks[index].error = error
  }

  volume = Volume { ..locator.volume, top, floor }
  event = event_of(picks, Locator { ..locator, volume, depth_span })
  expect event.location?.verdict == verdict
  expect may_teach(event) == (verdict is not :cut_short)
  expect candidate_of(event)?.nothing_fits
    == if verdict is :cut_short { none } else { some(verdict is :nothing_fits) }
}

// Takes the RMS residuals in ms of events that nothing fits, and of others. Returns those that
// teach.
fn teaching(unfitted: [Int], others: [Int]) -> List<Int> {
  candidates = [(unfitted, true), (others, false)].flat_map(
    ((all, nothing_fits)) => all.map(ms => Candidate {
      lessons: [],
      rms: Seconds.units(ms),
      nothing_fits,
    })
  )
  teachers(candidates).map(each => each.rms.units)
}

test "an event that nothing fits teaches at three times the median, but not over it" {
  // In floats, 0.027 is more than three times 0.009.
  expect teaching([28, 27], [9, 1, 2]) == [27, 9, 1, 2]

  // The median is 10.5, and then 11.
  expect teaching([32, 31], [11, 1, 10, 2]) == [31, 11, 1, 10, 2]
  expect teaching([33, 34], [12, 1, 10, 2]) == [33, 12, 1, 10, 2]
  expect teaching([1], [0, 0]) == [0, 0]
}

test "any other event teaches, however large its RMS residual" {
  expect teaching([900], [10, 900, 10, 10]) == [10, 900, 10, 10]
}

test "events that nothing fits count toward the median, so large delays are learned" {
  expect teaching([700, 3000, 800, 600], [10]) == [700, 800, 600, 10]
  expect teaching([5000], [1]) == [5000, 1]
  expect teaching([5000], []) == [5000]
  expect teaching([], []) == []
}

// Each lesson is a residual and its weight.
fn moved_by(lessons: [(F64, F64)], start: Correction) -> Correction {
  var tally = Tally {}
  for (residual, weight) in lessons { tally.add(Lesson { channel: ("A", :p), residual, weight }) }
  tally.moved(start)
}

test "five lessons move a correction by their weighted mean, as far as a minute" {
  four = List.filled(4, (0.1, 100.0))
  expect moved_by(four, 1.5) == 1.5
  expect moved_by(four + [(-0.3, 400.0)], 1.5) == 1.4
  expect moved_by(four + [(0.103, 100.0)], 0) == 0.101
  expect moved_by(four + four, 59.95) == 60
  expect moved_by(four + [(-3e11, 1.0)], 0) == -60
}

test "a round has settled if it moves no correction by over a millisecond, either way" {
  (start, residual, change) = each(
    (Correction(0), 0.001, Seconds(0.001)),
    (Correction(0), -0.001, Seconds(0.001)),
    (Correction(0), -0.002, Seconds(0.002)),
    (Correction(60), 5.0, Seconds(0)),
  )
  corrections = Corrections { listed: Map.of_pairs([(("A", Phase.p), start)]) }
  var learned = Learned { corrections, largest_change: 9 }, tallies = Map<Channel, Tally>()
  tallies[("A", :p)] = Tally { count: 5, weight: 1.0, weighted_sum: residual }
  tallies[("B", :p)] = Tally { count: 4, weight: 1.0, weighted_sum: 3.0 }
  learned.move(tallies)
  expect learned.largest_change == change and learned.has_settled() == (residual != -0.002)
}

test "a steady delay is learned until the readings agree, and what has no lessons stays" {
  set_time_limit(120s)
  var picks = copy picks_at(6)[..11]
  picks[2].time += 200ms
  logbook = repeated(picks, 5)
  start = Corrections { listed: Map.of_pairs([(("5", Phase.s), Correction(0.25))]) }
  learned = learn(logbook, locator, start, 2).corrections
  expect learned.at("1", :p) > 0.05 and learned.at("5", :s) == 0.25
  for entry in events.locate(logbook, 0, locator, learned).entries {
    expect entry.outcome is :used(found) and found.residual.abs() < 0.002
  }
}

test "the file gives back each correction, however odd a station's code is" (
  codes: List<Text>,
  seed: u32,
) {
  var rng = random.new(seed), file = csv.Writer.for_programs(',')
  file.write_row(["station", "latitude", "longitude", "elevation_m"])
  awkward: List<Text> = ["a,b", "\"q\"", "=1+1", "-7", "#", "two\r\nlines", " gap ", "\u{feff}x"]
  for index, code in codes { file.write_row(["{code}<{index}>{code}", "0", "0", "0"]) }
  for code in awkward { file.write_row([code, "0", "0", "0"]) }
  network = stations.parse(file.take_text())
  var given = Corrections {}
  for station, _ in network {
    for phase in Phase.all {
      limit = if rng.chance(0.5) { 2 } else { 60_000 }
      given.listed[(station, phase)] = Seconds.units(rng.between(-limit, limit))
    }
  }

  expect corrections.parse(Learned { corrections: given }.file_text(network), network) == given
}
