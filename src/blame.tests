import ./logbooks { usable_readings }
import ./quakes { locator, picks_at }

// Twelve exact readings, but for some that are late. Each one's line is its position.
fn readings_with(delays: [(Int, Duration)]) -> List<Reading> {
  var picks = picks_at(6)
  for (line, delay) in delays { picks[line].time += delay }
  usable_readings(picks)
}

test "of two readings that could be taken back, the one that fits better goes first" {
  (better, worse) = each((2, 4), (4, 2))
  readings = readings_with([(better, 50ms), (worse, 150ms)])
  expect try_choice(readings, [better], clear_gain, locator) is not none
  expect take_back(readings, Choice { rejected: [2, 4], misfit: 0.0 }, locator)?.rejected == [worse]
}
