// The check on a small event's outliers, which tries every change. Picks go by their positions. The
// chi-squares come from the tuned search, since the plain one is too slow to run this often.
import ../location { Locator }
import ../readings { Pick }

pub fn used(picks: [Pick], rejected: [Int]) -> List<Int> {
  List.filled_by(picks.size, at => at).filter(at => not rejected.has(at))
}

fn chi_square(picks: [Pick], rejected: [Int], locator: Locator) -> F64 {
  locator.search(used(picks, rejected).map(at => picks[at])).best.misfit
}

// The positions to reject in the end, given those that were found to be outliers.
pub fn settle(picks: [Pick], take rejected: List<Int>, locator: Locator) -> List<Int> {
  while picks.size <= 12 and not rejected.is_empty() {
    now = chi_square(picks, rejected, locator)
    fewer = rejected.map(back => rejected.filter(at => at != back))
    var options = fewer.filter(option => chi_square(picks, option, locator) - now <= 4.0)
    if options.is_empty() {
      exchanges = fewer.flat_map(others => used(picks, rejected).map(out => others + [out]))
      options = exchanges.filter(option => now - chi_square(picks, option, locator) > 4.0)
    }

    rejected = options.min_by(option => chi_square(picks, option, locator)) else break
  }

  rejected
}
