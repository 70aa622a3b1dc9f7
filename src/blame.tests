import ./layers { Phase }
import ./misfit { Point }
import ./quakes { close_sites, exact_picks, locator }

// Twelve exact readings, but for some that are late. Each one's line is its position.
fn readings_with(delays: [(Int, Duration)]) -> List<Reading> {
  var picks = exact_picks(Point { east: 4000, north: -3000, depth: 11_000 }, close_sites, Phase.all)
  for (line, delay) in delays { picks[line].time += delay }
  List.filled_by(picks.size, line => Reading {
    line,
    station: "",
    phase: "",
    status: :usable(picks[line]),
  })
}

test "of two readings that could be taken back, the one that fits better goes first" {
  (better, worse) = each((2, 4), (4, 2))
  readings = readings_with([(better, 50ms), (worse, 150ms)])
  expect try_choice(readings, [better], clear_gain, locator) is not none
  expect take_back(readings, Choice { rejected: [2, 4], misfit: 0.0 }, locator)?.rejected == [worse]
}
