// Bounds on chi-square near one source, which take no rays once the source itself has had its own.
//
// The picks' series are summed ahead of time, so most picks cost nothing more. Only those whose
// earliest path may have changed are gone through one by one.
import arrays
import masks
import cpu/simd512
import ./expansion { Bundle, Expansion, Series, Spot, terms_of }
import ./misfit { Point, Scorer }
import ./rays { Band, inverse_sqrt }
import ./rows { Row, greater, lanes, lesser, root, zeros }

// How far the picks' times may be out, all told, in units of their errors. After a move of `a` km
// across and `b` km down it's fixed + warp * (a^2 + b^2) + (across * a + down * b)^3.
data Doubt { fixed: F32 = 0.0, warp: F32 = 0.0, across: F32 = 0.0, down: F32 = 0.0 }

inline fn Doubt.after(self, across: F32, down: F32, square: F32) -> F32 {
  reach = @across.mul_add(across, @down * down)
  (reach * reach).mul_add(reach, @warp.mul_add(square, @fixed))
}

// A move adds a change to each residual, in units of the pick's error. Chi-square then grows by the
// sum of the changes' squares, and twice that of their products with the residuals.
pub type Anchor {
  pub readonly point: Point = Point { east: 0, north: 0, depth: 0 },
  pub readonly misfit: F64 = 0.0,
  pub readonly origin: F64 = 0.0,
  per_weight: F32 = 0.0,
  mean: Series<F32> = [0.0; 9],  // the weighted mean of the changes in time
  products: Series<F32> = [0.0; 9],
  squares: [Series<F32>; 9] = [[0.0; 9]; 9],  // for each pair of terms, with the earlier one first
  length: Doubt = Doubt {},                   // the root of the sum of their squares
  weighted: Doubt = Doubt {},                 // the sum of their products with the residuals
  reach: F32 = 0.0,                           // no pick's path changes after a shorter move
  expansions: List<Expansion> = [],
  precisions: List<Row> = [],
  residuals: List<Row> = [],
}

pub fn Anchor.new() -> Anchor { Anchor {} }

// Moves the anchor to a point in the bundles' band.
pub fn Anchor.set(edit self, scorer: Scorer, bundles: [Bundle], band: Band, point: Point) {
  @point = point
  spot = Spot.of(scorer.frame, point)
  @expansions.grow_to(bundles.size, Expansion())
  for index, bundle in bundles { @expansions[index].set(bundle, band, spot, point.depth) }
  @find_residuals(bundles, scorer.total_weight)
  @sum_series()
  @sum_doubts(rays.usual_rounding(scorer.model))
}

simd fn Anchor.find_residuals(edit self, bundles: [Bundle], total_weight: F64) {
  simd512.enable()
  var sums = [0.0; lanes], squares = [0.0; lanes]
  for index, bundle in bundles {
    for k in 0..lanes { sums[k] += @expansions[index].origin[k] * bundle.weight[k] }
  }

  origin = sums.sum() / total_weight
  @precisions.clear()
  @residuals.clear()
  for index, bundle in bundles {
    var residuals = copy zeros
    for k in 0..lanes {
      late = @expansions[index].origin[k] - origin
      squares[k] += late * late * bundle.weight[k]
      residuals[k] = F32(late) * bundle.precision[k]
    }

    @precisions.push(bundle.precision)
    @residuals.push(residuals)
  }

  (@origin, @misfit, @per_weight) = (origin, squares.sum(), F32(1.0 / total_weight))
}

inline fn Anchor.total(self, row_of: fn(Size, masks.Lane16) -> F32) -> F32 {
  var sums = copy zeros
  for index in 0..@expansions.size {
    for k in 0..lanes { sums[k] += row_of(index, k) }
  }

  rows.total(sums)
}

simd fn Anchor.sum_series(edit self) {
  simd512.enable()
  var changes = List.filled(@expansions.size, [zeros; 9])
  for term in 0..9 {
    mean = @per_weight * @total(
      (index, k) => @precisions[index][k] * @precisions[index][k]
        * @expansions[index].earliest[term][k]
    )
    for index, each in @expansions {
      for k in 0..lanes {
        changes[index][term][k] = (mean - each.earliest[term][k]) * @precisions[index][k]
      }
    }

    products = @total((index, k) => changes[index][term][k] * @residuals[index][k])
    (@mean[term], @products[term]) = (mean, products)
  }

  for first in 0..9 {
    for second in first..9 {
      sum = @total((index, k) => changes[index][first][k] * changes[index][second][k])
      @squares[first][second] = if first == second { sum } else { 2.0 * sum }
    }
  }
}

// A series is out in the same way for neighbouring picks, so those errors are added in full. But
// each pick is rounded in its own way, and the errors add up as random ones do. This many times
// the root of the sum of their squares is eight standard deviations.
const rounding_spread: F32 = 1.5

simd fn Anchor.sum_doubts(edit self, rounding: F32) {
  simd512.enable()
  var squares = [zeros; 4], products = [zeros; 4], scatter = copy zeros, largest = copy zeros
  var reach = [F32.infinity(); lanes]
  for index, each in @expansions {
    for k in 0..lanes {
      (precision, residual) = (@precisions[index][k], @residuals[index][k].abs())
      doubts = [
        rounding * each.rounded[k],
        each.warp[k],
        each.remainders.across[k],
        each.remainders.down[k],
      ]
      for part in 0..4 {
        doubt = doubts[part] * precision
        squares[part][k] += doubt * doubt
        products[part][k] += doubt * residual
      }

      scatter[k] += (doubts[0] * precision * residual) * (doubts[0] * precision * residual)
      largest[k] = greater(doubts[0] * precision, largest[k])
      reach[k] = lesser(each.reach[k], reach[k])
    }
  }

  @reach = rows.least(reach)
  @length = doubt_of(arrays.map(squares, row => rows.total(row).sqrt()))
  @weighted = doubt_of(arrays.map(products, row => rows.total(row)))
  @weighted.fixed = lesser(rounding_spread * rows.total(scatter).sqrt(), @weighted.fixed)
    + @length.fixed * @length.fixed
  @length.fixed = lesser(rounding_spread * rows.greatest(largest), @length.fixed)
}

fn doubt_of(parts: [F32; 4]) -> Doubt {
  Doubt { fixed: parts[0], warp: parts[1], across: parts[2].cbrt(), down: parts[3].cbrt() }
}

// How many times as much doubt there is at a point as there would be with an anchor of its own.
pub fn Anchor.staleness(self, point: Point) -> F32 {
  across = F32((point.east - @point.east).abs() + (point.north - @point.north).abs()) * 0.001
  down = F32((point.depth - @point.depth).abs()) * 0.001
  @weighted.after(across, down, across * across + down * down) / @weighted.fixed
}

// How much the anchor's misfit and origin time rise after a move, and how far each may be out.
pub data Forecast { misfit: Row, misfit_error: Row, origin: Row, origin_error: Row }

inline fn sum_of(factors: Series<F32>, terms: Series<F32>) -> F32 {
  var sum = factors[0] * terms[0]
  for term in 1..9 { sum = factors[term].mul_add(terms[term], sum) }
  sum
}

// `longest` is the length of the longest move, or more. Call this from a `simd fn`.
pub inline fn Anchor.forecast(self, east: Row, north: Row, down: F32, longest: F32) -> Forecast {
  var mean = copy zeros, products = copy zeros, squares = copy zeros
  for k in 0..lanes {
    terms = terms_of(east[k], north[k], down)
    (mean[k], products[k]) = (sum_of(@mean, terms), sum_of(@products, terms))
    for first in 0..9 {
      var sum = @squares[first][first] * terms[first]
      for second in 0..9 {
        if second > first { sum = @squares[first][second].mul_add(terms[second], sum) }
      }

      squares[k] = sum.mul_add(terms[first], squares[k])
    }
  }

  if longest >= @reach {
    switches = @switches(east, north, down, longest, mean)
    for k in 0..lanes {
      shift = switches.sum[k] * @per_weight
      mean[k] -= shift
      products[k] += switches.products[k]
      squares[k] += switches.squares[k] - shift * switches.sum[k]
    }
  }

  // The squares may cancel along a valley, so rounding in them goes by the size of their parts.
  firsts = 2e-6 * (@squares[0][0] + @squares[1][1] + @squares[2][2])
  seconds = 2e-6 * (
    @squares[3][3] + @squares[4][4] + @squares[5][5] + @squares[6][6] + @squares[7][7]
      + @squares[8][8]
  )
  var forecast = Forecast { misfit: zeros, misfit_error: zeros, origin: zeros, origin_error: zeros }
  for k in 0..lanes {
    flat = east[k] * east[k] + north[k] * north[k]
    (across, square) = (root(flat), flat + down * down)
    lost = seconds.mul_add(square, firsts) * square
    length = @length.after(across, down.abs(), square)
    moved = root(squares[k].abs() + lost)
    forecast.misfit[k] = squares[k] + 2.0 * products[k]
    forecast.misfit_error[k] =
      2.0 * @weighted.after(across, down.abs(), square) + length * (2.0 * moved + length) + lost
    forecast.origin[k] = -mean[k]
    forecast.origin_error[k] = length * @per_weight.sqrt()
  }

  forecast
}

// What's added to each sum by the picks whose earliest paths have changed.
data Switches { sum: Row, products: Row, squares: Row }

inline fn Anchor.switches(
  self,
  east: Row,
  north: Row,
  down: F32,
  longest: F32,
  mean: Row,
) -> Switches {
  var switches = Switches { sum: zeros, products: zeros, squares: zeros }
  for index, each in @expansions {
    var picks =
      u64(masks.bitmask_x16(k => (each.reach[k] <= longest) & (@precisions[index][k] > 0.0)))
    while picks != 0 {
      pick: masks.Lane16 = masks.first_set_bit(picks)
      picks = masks.clear_first_set_bit(picks)
      (assumed, earliest) = each.times(pick, east, north, down, longest)
      (precision, residual) = (@precisions[index][pick], @residuals[index][pick])
      for k in 0..lanes {
        (change, extra) =
          ((mean[k] - assumed[k]) * precision, (assumed[k] - earliest[k]) * precision)
        switches.sum[k] = extra.mul_add(precision, switches.sum[k])
        switches.products[k] = extra.mul_add(residual, switches.products[k])
        switches.squares[k] = extra.mul_add(change + change + extra, switches.squares[k])
      }
    }
  }

  switches
}
