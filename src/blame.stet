// Decides which of an event's readings to reject as wild. Among a few readings, a wild one can get
// a sound one blamed, so there the outliers are checked by fitting the event again in other ways.
import ./location { Locator, min_picks }
import ./outliers { Sifted, clear_gain }
import ./readings { Pick, Reading }
import ./solution { Search }

// An event with more usable readings than this isn't checked.
const most_to_review = 12

// The lines to reject, and the search for the source of the rest, if one has been kept.
pub data Blame { rejected: List<Int>, search: Search? }

pub fn picks_without(readings: [Reading], rejected: [Int]) -> List<Pick> {
  readings.filter_map(reading => if rejected.has(reading.line) { none } else { reading.pick() })
}

// Some lines to reject, and the chi-square of the best fit to the rest.
data Choice { rejected: List<Int>, misfit: F64 }

// Tries rejecting some lines, and returns that choice if its chi-square is within a limit.
fn try_choice(
  readings: [Reading],
  take rejected: List<Int>,
  limit: F64,
  locator: Locator,
) -> Choice? {
  misfit = locator.search(picks_without(readings, rejected)).best.misfit
  if misfit <= limit { Choice { rejected, misfit } } else { none }
}

// The best of the choices that take back one line, if any fits about as well.
fn take_back(readings: [Reading], current: Choice, locator: Locator) -> Choice? {
  choices = current.rejected.filter_map(line => {
    others = current.rejected.filter(other => other != line)
    try_choice(readings, others, current.misfit + clear_gain, locator)
  })

  choices.min_by(choice => choice.misfit)
}

// The best of the choices that reject a used line in place of another, if any is clearly better.
fn exchange(readings: [Reading], current: Choice, locator: Locator) -> Choice? {
  used = readings.filter(
    reading => reading.pick() is not none and not current.rejected.has(reading.line)
  )
  choices = current.rejected.flat_map(line => used.filter_map(reading => {
    others = current.rejected.filter(other => other != line) + [reading.line]
    try_choice(readings, others, current.misfit, locator)
  }))

  best = try choices.min_by(choice => choice.misfit)
  if best.misfit < current.misfit - clear_gain { best } else { none }
}

pub fn assign(readings: [Reading], locator: Locator) -> Blame {
  from locator

  picks = readings.filter_map(reading => reading.pick())
  Sifted { outliers: wild, search } = outliers.find(picks, locator)
  rejected = readings
    .filter(reading => reading.pick() is some(pick) and wild.has(pick))
    .map(reading => reading.line)
  if rejected.is_empty() or picks.size > most_to_review or picks.size - rejected.size < min_picks {
    return Blame { rejected, search }
  }

  var current = Choice {
    rejected,
    misfit: search?.best.misfit else panic("outliers are checked by a search"),
  }

  // Each round rejects fewer lines, or as many with a lower chi-square, so this ends.
  loop {
    current =
      take_back(readings, current, locator) else exchange(readings, current, locator) else break
  }

  Blame {
    rejected: current.rejected,
    search: if current.rejected == rejected { search } else { none },
  }
}
