// Bounds on chi-square near one source, which take no rays once the source itself has had its own.
//
// The picks' series are summed ahead of time, so most picks cost nothing more. Only those whose
// earliest path may have changed are gone through one by one.
import masks
import cpu/simd512
import ./expansion {
  Bundle, Downs, Expansion, Series, Spot, at_depth, by_depth, depth_count, lane_of, terms_of,
}
import ./misfit { Point, Scorer }
import ./rays { Band, inverse_sqrt }
import ./rows { Row, greater, lanes, lesser, zeros }

// How far the picks' times may be out, all told, in units of their errors. After a move of `a` km
// across and `b` km down it's fixed + warp * (a^2 + b^2) + (across * a + down * b)^3.
data ErrorBound { fixed: F32 = 0.0, warp: F32 = 0.0, across: F32 = 0.0, down: F32 = 0.0 }

inline fn ErrorBound.after(self, across: F32, down: F32, square: F32) -> F32 {
  reach = @across.mul_add(across, @down * down)
  (reach * reach).mul_add(reach, @warp.mul_add(square, @fixed))
}

// The factors of a polynomial in a move across, by its powers of north and of east.
type Plan = [[F32; 5]; 5]

// The powers of east, north and down in each term of a series.
const powers = [
  (1, 0, 0),
  (0, 1, 0),
  (2, 0, 0),
  (1, 1, 0),
  (0, 2, 0),
  (0, 0, 1),
  (1, 0, 1),
  (0, 1, 1),
  (0, 0, 2),
]

// A move adds a change to each residual, in units of the pick's error. Chi-square then grows by the
// sum of the changes' squares, and twice that of their products with the residuals.
pub type Anchor {
  pub readonly point: Point = Point { east: 0, north: 0, depth: 0 },
  pub readonly misfit: F64 = 0.0,
  pub readonly origin: F64 = 0.0,
  per_weight: F32 = 0.0,
  per_root_weight: F32 = 0.0,
  mean: Series<F32> = [0.0; 9],  // the weighted mean of the changes in time
  products: Series<F32> = [0.0; 9],
  squares: [Plan; 5] = [[[0.0; 5]; 5]; 5],  // for each power of the move down

  // The squares may cancel along a valley, so rounding in them goes by the size of their parts.
  // These are its factors for the square of a move, and for the fourth power.
  lost: (F32, F32) = (0.0, 0.0),
  length: ErrorBound = ErrorBound {},    // the root of the sum of their squares
  weighted: ErrorBound = ErrorBound {},  // the sum of their products with the residuals
  reach: F32 = 0.0,                      // no pick's path changes after a shorter move
  expansions: List<Expansion> = [],
  precisions: List<Row> = [],
  residuals: List<Row> = [],
  changes: List<Series<Row>> = [],
}

pub fn Anchor.new() -> Anchor { Anchor {} }

// Moves the anchor to a point in the bundles' band.
pub fn Anchor.set(edit self, scorer: Scorer, bundles: [Bundle], band: Band, point: Point) {
  @point = point
  spot = Spot.of(scorer.frame, point)
  @expansions.grow_to(bundles.size, Expansion())
  for index, bundle in bundles { @expansions[index].set(bundle, band, spot, point.depth) }
  @find_residuals(bundles, scorer.total_weight)
  @sum_series()
  @sum_errors(rays.rounding(scorer.model))
}

simd fn Anchor.find_residuals(edit self, bundles: [Bundle], total_weight: F64) {
  simd512.enable()
  var sums = [0.0; lanes], squares = [0.0; lanes]
  for index, bundle in bundles {
    for k in 0..lanes { sums[k] += @expansions[index].origin[k] * bundle.weight[k] }
  }

  origin = sums.sum() / total_weight
  @precisions.clear()
  @residuals.clear()
  for index, bundle in bundles {
    var residuals = copy zeros
    for k in 0..lanes {
      late = @expansions[index].origin[k] - origin
      squares[k] += late * late * bundle.weight[k]
      residuals[k] = F32(late) * bundle.precision[k]
    }

    @precisions.push(bundle.precision)
    @residuals.push(residuals)
  }

  (@origin, @misfit, @per_weight) = (origin, squares.sum(), F32(1.0 / total_weight))
  @per_root_weight = @per_weight.sqrt()
}

inline fn Anchor.total(self, row_of: fn(Size, masks.Lane16) -> F32) -> F32 {
  var sums = copy zeros
  for index in 0..@expansions.size {
    for k in 0..lanes { sums[k] += row_of(index, k) }
  }

  rows.total(sums)
}

simd fn Anchor.sum_series(edit self) {
  simd512.enable()
  @changes.grow_to(@expansions.size, [zeros; 9])
  for term in 0..9 {
    mean = @per_weight * @total(
      (index, k) => @precisions[index][k] * @precisions[index][k]
        * @expansions[index].earliest[term][k]
    )
    for index, each in @expansions {
      var change = copy each.earliest[term]
      precision = @precisions[index]
      for k in 0..lanes { change[k] = (mean - change[k]) * precision[k] }
      @changes[index][term] = change
    }

    products = @total((index, k) => @changes[index][term][k] * @residuals[index][k])
    (@mean[term], @products[term]) = (mean, products)
  }

  var squares = [[[F32(0); 5]; 5]; 5], lost = [F32(0); 3]
  for first, (east, north, down) in powers {
    for second in first..9 {
      sum = @total((index, k) => @changes[index][first][k] * @changes[index][second][k])
      other = powers[second]
      squares[down + other.2][north + other.1][east + other.0] += if first == second {
        sum
      } else {
        2.0 * sum
      }

      if first == second { lost[east + north + down] += 2e-6 * sum }
    }
  }

  (@squares, @lost) = (squares, (lost[1], lost[2]))
}

// The picks' errors are added in full, as if they all went the worst way. Neighbouring stations are
// rounded much alike, so even rounding can't be left to average out.
simd fn Anchor.sum_errors(edit self, rounding: F32) {
  simd512.enable()
  var squares = [zeros; 4], products = [zeros; 4]
  var reach = [F32.infinity(); lanes]
  for index, each in @expansions {
    for k in 0..lanes {
      (precision, residual) = (@precisions[index][k], @residuals[index][k].abs())
      errors = [
        rounding * each.rounded[k],
        each.warp[k],
        each.remainders.across[k],
        each.remainders.down[k],
      ]
      for part in 0..4 {
        error = errors[part] * precision
        squares[part][k] += error * error
        products[part][k] += error * residual
      }

      reach[k] = lesser(each.reach[k], reach[k])
    }
  }

  @reach = rows.least(reach)
  @length = bound_of(part => rows.total(squares[part]).sqrt())
  @weighted = bound_of(part => rows.total(products[part]))
  @weighted.fixed += @length.fixed * @length.fixed
}

inline fn bound_of(part: fn(Int) -> F32) -> ErrorBound {
  ErrorBound { fixed: part(0), warp: part(1), across: part(2).cbrt(), down: part(3).cbrt() }
}

// How many times as wide the bound is at a point as it would be with an anchor of its own.
pub fn Anchor.staleness(self, point: Point) -> F32 {
  across = F32((point.east - @point.east).abs() + (point.north - @point.north).abs()) * 0.001
  down = F32((point.depth - @point.depth).abs()) * 0.001
  @weighted.after(across, down, across * across + down * down) / @weighted.fixed
}

// How much the anchor's misfit and origin time rise after a move, and how far each may be out.
pub data Forecast {
  misfit: Row = zeros,
  misfit_error: Row = zeros,
  origin: Row = zeros,
  origin_error: Row = zeros,
}

// What's added to each sum at each depth, by the picks whose earliest paths have changed.
pub type Switches {
  mean: [Row; depth_count] = [zeros; depth_count],
  products: [Row; depth_count] = [zeros; depth_count],
  squares: [Row; depth_count] = [zeros; depth_count],
}

pub fn Switches.new() -> Switches { Switches {} }

// The sums of a plan's terms up to each degree, in Horner's form.
inline fn linear(plan: Plan, x: F32, y: F32) -> F32 { plan[1][0].mul_add(y, line(plan[0], x, 0)) }

inline fn line(factors: [F32; 5], x: F32, first: Size) -> F32 {
  factors[first + 1].mul_add(x, factors[first])
}

inline fn parabola(factors: [F32; 5], x: F32, first: Size) -> F32 {
  line(factors, x, first + 1).mul_add(x, factors[first])
}

inline fn quadratic(plan: Plan, x: F32, y: F32) -> F32 {
  plan[2][0].mul_add(y, line(plan[1], x, 0)).mul_add(y, parabola(plan[0], x, 0))
}

inline fn cubic(plan: Plan, x: F32, y: F32) -> F32 {
  northern = plan[3][0].mul_add(y, line(plan[2], x, 0)).mul_add(y, parabola(plan[1], x, 0))
  northern.mul_add(y, parabola(plan[0], x, 1).mul_add(x, plan[0][0]))
}

inline fn quartic(plan: Plan, x: F32, y: F32) -> F32 {
  northern = plan[4][0].mul_add(y, line(plan[3], x, 0)).mul_add(y, parabola(plan[2], x, 0))
  eastern = parabola(plan[0], x, 2).mul_add(x, plan[0][1]).mul_add(x, plan[0][0])
  northern.mul_add(y, parabola(plan[1], x, 1).mul_add(x, plan[1][0])).mul_add(y, eastern)
}

// Forecasts the moves to a row of epicentres, at each of the first `count` depths. `longest` is the
// length of the longest move, or more. Call this from a `simd fn`.
pub inline fn Anchor.forecast(
  self,
  east: Row,
  north: Row,
  downs: Downs,
  count: Int,
  longest: F32,
  edit switches: Switches,
  use: fn(Size, Forecast),
) {
  require count <= depth_count

  has_switches = longest >= @reach
  if has_switches { @find_switches(east, north, downs, longest, edit switches) }

  // These are the factors of each power of the move down.
  var mean = [zeros; 2], products = [zeros; 2], squares = [zeros; 4]
  var flat = copy zeros, across = copy zeros
  for k in 0..lanes {
    (x, y) = (east[k], north[k])
    (means, each) = (by_depth(@mean, terms_of(x, y)), by_depth(@products, terms_of(x, y)))
    (mean[0][k], mean[1][k], products[0][k], products[1][k]) =
      (means[0], means[1], each[0], each[1])
    (squares[0][k], squares[1][k]) = (quartic(@squares[0], x, y), cubic(@squares[1], x, y))
    (squares[2][k], squares[3][k]) = (quadratic(@squares[2], x, y), linear(@squares[3], x, y))
    flat[k] = x.mul_add(x, y * y)
    across[k] = flat[k].sqrt()
  }

  for level in 0..count {
    down = downs[level]
    var shift = copy zeros, product = copy zeros, square = copy zeros, forecast = Forecast {}
    for k in 0..lanes {
      shift[k] = at_depth([mean[0][k], mean[1][k], @mean[8]], down)
      product[k] = at_depth([products[0][k], products[1][k], @products[8]], down)
      rest = at_depth([squares[2][k], squares[3][k], @squares[4][0][0]], down)
      square[k] = at_depth([squares[0][k], squares[1][k], rest], down)
    }

    if has_switches {
      for k in 0..lanes {
        shift[k] += switches.mean[level][k]
        product[k] += switches.products[level][k]
        square[k] += switches.squares[level][k]
      }
    }

    for k in 0..lanes {
      moved = down.mul_add(down, flat[k])
      lost = @lost.1.mul_add(moved, @lost.0) * moved
      length = @length.after(across[k], down.abs(), moved)
      weighted = @weighted.after(across[k], down.abs(), moved)
      changed = (square[k].abs() + lost).sqrt()
      forecast.misfit[k] = product[k].mul_add(2.0, square[k])
      forecast.misfit_error[k] =
        length.mul_add(changed.mul_add(2.0, length), weighted.mul_add(2.0, lost))
      (forecast.origin[k], forecast.origin_error[k]) = (-shift[k], length * @per_root_weight)
    }

    use(level, forecast)
  }
}

simd fn Anchor.find_switches(
  self,
  east: Row,
  north: Row,
  downs: Downs,
  longest: F32,
  edit switches: Switches,
) {
  simd512.enable()
  var extras = [zeros; depth_count], products = [zeros; depth_count], squares = [zeros; depth_count]
  for index, each in @expansions {
    var picks =
      u64(masks.bitmask_x16(k => (each.reach[k] <= longest) & (@precisions[index][k] > 0.0)))
    while picks != 0 {
      pick: masks.Lane16 = masks.first_set_bit(picks)
      picks = masks.clear_first_set_bit(picks)
      (precision, residual) = (@precisions[index][pick], @residuals[index][pick])
      savings = each.savings(pick, east, north, downs, longest)
      factors = lane_of(@changes[index], pick)
      for k in 0..lanes {
        change = by_depth(factors, terms_of(east[k], north[k]))
        for level in 0..depth_count {
          extra = savings[level][k] * precision
          extras[level][k] = extra.mul_add(precision, extras[level][k])
          products[level][k] = extra.mul_add(residual, products[level][k])
          squares[level][k] =
            extra.mul_add(at_depth(change, downs[level]).mul_add(2.0, extra), squares[level][k])
        }
      }
    }
  }

  for level in 0..depth_count {
    var shift = copy extras[level], square = copy squares[level]
    for k in 0..lanes {
      shift[k] *= -@per_weight
      square[k] += shift[k] * extras[level][k]
    }

    (switches.mean[level], switches.products[level], switches.squares[level]) =
      (shift, products[level], square)
  }
}
