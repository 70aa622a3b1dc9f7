// 320 cells, whose misfits are 0, 1, 2 and so on, each known to within some error.
simd fn tally(error: F32) -> (Int, Int) {
  var lows = List.filled(20, rows.zeros), highs = List.filled(20, rows.zeros)
  for cell in 0..320 {
    (lows[cell % 20][cell / 20], highs[cell % 20][cell / 20]) =
      (F32(cell) - error, F32(cell) + error)
  }

  made = cut(lows, highs, 319.0, 320)
  sorted = List.filled_by(20, at => made.sort(lows[at], highs[at]))
  (sorted.sum(masks => masks.0.count_ones()), sorted.sum(masks => masks.1.count_ones()))
}

test "close bounds leave few cells in doubt" {
  (sure, in_doubt) = tally(0.25)
  expect sure <= width < sure + in_doubt and in_doubt <= 5
}

test "bounds that say nothing leave every cell in doubt" { expect tally(1000.0) == (0, 320) }
