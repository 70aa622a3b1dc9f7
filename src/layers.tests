fn parse_rows(rows: Str) -> Model { parse("top_km,vp_km_s,vs_km_s\n{rows}") }

test "reads layers, to the nearest metre" {
  expect parse_rows("-1.5, 4.5, 2.6\n12.0004,6.2,3.6\n").layers == [
    Layer { top: -1500, p_speed: 4.5, s_speed: 2.6 },
    Layer { top: 12_000, p_speed: 6.2, s_speed: 3.6 },
  ]
}

test "refuses a table that no rock could have" {
  expect parse_rows("") fails BadTable { line: 1, problem: :no_layers }
  expect parse_rows("35000,8,4") fails BadTable { line: 2, problem: :bad_top }
  expect parse_rows("0,5800,3400") fails BadTable { line: 2, problem: :bad_speed }
  expect parse_rows("0,1.5,0") fails BadTable { line: 2, problem: :bad_speed }
  expect parse_rows("0,3,3") fails BadTable { line: 2, problem: :s_outruns_p }
  expect parse_rows("5,5,3\n5,6,4") fails BadTable { line: 3, problem: :out_of_order }
  expect parse_rows("5,5,3\n2,6,4") fails BadTable { line: 3, problem: :out_of_order }
}

test "a span is cut at the boundaries, and the first layer reaches upward" {
  model = parse_rows("0,4,2\n3,6,3\n30,8,4")
  expect [0, 1, 2].map(index => model.metres_between(index, 10_000, -500)) == [3500, 7000, 0]
}

test "the layers share out every metre between two depths" (a: Depth, b: Depth) {
  model = parse_rows("0,4,2\n0.003,6,3\n30,8,4")
  expect [0, 1, 2].sum(index => model.metres_between(index, a, b)) == (a - b).abs()
}
