import random

test "every lane is sorted, for any number of rows" {
  var rng = random.new(1), rows = List.filled(each(1..70), [0.0; lanes])
  for edit row in rows {
    for k in 0..lanes { row[k] = F64(rng.below(50)) }
  }

  before = copy rows
  medians = Sorter(rows.size).medians(edit rows)
  for k in 0..lanes {
    in_order = before.map(row => row[k]).sorted()
    expect rows.map(row => row[k]) == in_order and medians[k] == in_order[rows.size / 2]
  }
}

test "every lane counts toward the least, the greatest and the total" {
  var row = [F32(2); lanes]
  lane = each(0..lanes)
  (row[lane], row[(lane + 5) % lanes]) = (-1.0, 7.0)
  expect (least(row), greatest(row), total(row)) == (-1.0, 7.0, 34.0)
}

test "the spread is the sum of the distances from the median, for any number of rows" {
  var rng = random.new(2), rows = List.filled(each(1..70), zeros)
  for edit row in rows {
    for k in 0..lanes { row[k] = F32(rng.below(50)) }
  }

  before = copy rows
  for k, spread in Sorter(rows.size / 2).spread(edit rows) {
    median = before.map(row => row[k]).sorted()[rows.size / 2]
    expect spread == before.sum(row => (row[k] - median).abs())
  }
}
