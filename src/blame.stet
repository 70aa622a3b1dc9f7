// Decides which of an event's readings to reject as wild. Among a few readings, a wild one can get
// a sound one blamed, so there the outliers are checked by fitting the event again in other ways.
import ./location { Locator, Rival, min_picks }
import ./outliers { Sifted, clear_gain }
import ./readings { Pick, Reading, are_in_file_order }
import ./solution { Search }

// An event with more usable readings than this isn't checked.
const most_to_review = 12

// The lines to reject, their rivals, and the search for the source of the rest, if one has been
// kept.
pub data Blame { rejected: List<Int>, rivals: List<Rival>, search: Search? }

pub fn picks_without(readings: [Reading], rejected: [Int]) -> List<Pick> {
  readings.filter_map(reading => if rejected.has(reading.line) { none } else { reading.pick() })
}

// Some lines to reject, and the chi-square of the best fit to the rest.
data Choice { rejected: List<Int>, misfit: F64 }

spec fn Choice.is_of(self, readings: [Reading], locator: Locator) -> Bool {
  picks = picks_without(readings, @rejected)
  locator.search(picks) returns _ and identical(@misfit, locator.search(picks).best.misfit)
}

// Whether a clash among some picks, or a search of them, puts their chi-square over a limit.
pub spec fn is_ruled_out(picks: [Pick], limit: F64, locator: Locator) -> Bool {
  opaque
  outliers.has_clash(picks, locator.model, limit.sqrt()) returns _
      and outliers.has_clash(picks, locator.model, limit.sqrt())
    or locator.search(picks) returns _ and not locator.search(picks).best.misfit <= limit
}

// The picks that would be used if a rejected line and a used one changed places.
pub spec fn exchanged(readings: [Reading], rejected: [Int], back: Int, out: Int) -> [Pick] {
  readings.filter_map(
    reading => if reading.line == out or reading.line != back and rejected.has(reading.line) {
      none
    } else {
      reading.pick()
    }
  )
}

// Whether none of those exchanges fits almost as well as a chi-square.
pub spec fn has_no_rival(
  readings: [Reading],
  rejected: [Int],
  misfit: F64,
  locator: Locator,
) -> Bool {
  opaque
  limit = solution.misfit_limit(misfit, picks_without(readings, rejected).size)
  every back in rejected {
    every out in readings {
      if out.pick() is not none and not rejected.has(out.line) {
        is_ruled_out(exchanged(readings, rejected, back, out.line), limit, locator)
      }
    }
  }
}

// Tries rejecting some lines, and returns that choice if its chi-square is within a limit.
fn try_choice(
  readings: [Reading],
  take rejected: List<Int>,
  limit: F64,
  locator: Locator,
) -> Choice? {
  claim if result is some(choice) {
    choice.is_of(readings, locator)
  } else {
    is_ruled_out(picks_without(readings, old rejected), limit, locator)
  }

  picks = picks_without(readings, rejected)

  // Most tries use a wild pick, which makes a search slow. But one miss may use up the whole limit.
  if outliers.has_clash(picks, locator.model, limit.sqrt()) { return none }
  misfit = locator.search(picks).best.misfit
  if misfit <= limit { Choice { rejected, misfit } } else { none }
}

// The best of the choices that take back one line, if any fits about as well.
fn take_back(readings: [Reading], current: Choice, locator: Locator) -> Choice? {
  claim if result is some(choice) { choice.is_of(readings, locator) }

  choices = current.rejected.filter_map(line => {
    others = current.rejected.filter(other => other != line)
    try_choice(readings, others, current.misfit + clear_gain, locator)
  })

  choices.min_by(choice => choice.misfit)
}

// What comes of rejecting a rival, and using the reading that it would stand in for.
data Exchange { rival: Rival, choice: Choice }

fn try_exchange(
  readings: [Reading],
  rejected: [Int],
  rival: Rival,
  limit: F64,
  locator: Locator,
) -> Exchange? {
  claim if result is some(made) {
    made.choice.is_of(readings, locator)
  } else {
    is_ruled_out(exchanged(readings, rejected, rival.in_place_of, rival.line), limit, locator)
  }

  others = rejected.filter(line => line != rival.in_place_of) + [rival.line]
  prove identical(
    picks_without(readings, others),
    exchanged(readings, rejected, rival.in_place_of, rival.line),
  )
  Exchange { rival, choice: try try_choice(readings, others, limit, locator) }
}

// The exchanges that fit almost as well or better, in order of the rejected line and then the used.
fn close_exchanges(readings: [Reading], current: Choice, locator: Locator) -> List<Exchange> {
  claim every each in result { each.choice.is_of(readings, locator) }
  claim if result.is_empty() {
    has_no_rival(readings, current.rejected, current.misfit, locator)
  }

  Choice { rejected, misfit } = current
  used = readings.filter(reading => reading.pick() is not none and not rejected.has(reading.line))
  limit = solution.misfit_limit(misfit, picks_without(readings, rejected).size)
  var found = List<Exchange>()
  in_order = rejected.sorted()
  for done, back in in_order {
    invariant if found.is_empty() {
      every at in 0..done {
        every out in used {
          is_ruled_out(exchanged(readings, rejected, in_order[at], out.line), limit, locator)
        }
      }
    }

    found.append(used.filter_map(out => {
      try_exchange(readings, rejected, Rival { line: out.line, in_place_of: back }, limit, locator)
    }))
  }

  found
}

// Improves on a choice for as long as it can, and returns the last with its rivals. Each round
// rejects fewer lines, or as many with a lower chi-square, so this ends.
fn review(readings: [Reading], take current: Choice, locator: Locator) -> (Choice, List<Rival>) {
  proved require current.is_of(readings, locator)
  claim result.0.is_of(readings, locator)
  claim if result.1.is_empty() {
    has_no_rival(readings, result.0.rejected, result.0.misfit, locator)
  }

  loop {
    while take_back(readings, current, locator) is some(better) { current = better }
    exchanges = close_exchanges(readings, current, locator)
    if exchanges.min_by(each => each.choice.misfit) is some(best)
        and best.choice.misfit < current.misfit - clear_gain {
      current = best.choice
    } else {
      return (current, exchanges.map(each => each.rival))
    }
  }
}

proof fn lines_stand_for_picks(readings: [Reading], lines: [Int], wild: [Pick]) {
  require every reading in readings {
    if reading.pick() is some(pick) { lines.has(reading.line) == wild.has(pick) }
  }

  claim identical(
    readings.filter_map(reading => if lines.has(reading.line) { none } else { reading.pick() }),
    readings.filter_map(reading => reading.pick()).filter(pick => not wild.has(pick)),
  )

  if readings.size > 0 {
    lines_stand_for_picks(readings[..readings.size - 1], lines, wild)
  }
}

pub fn assign(readings: [Reading], locator: Locator) -> Blame {
  from locator
  proved require are_in_file_order(readings)
  claim if result.search is some(made) {
    locator.finds(made.best, picks_without(readings, result.rejected))
  }

  claim if result.rivals.is_empty()
      and readings.count(reading => reading.status is :usable(_)) <= 12 {
    used = picks_without(readings, result.rejected)
    used.size < 4
      or has_no_rival(readings, result.rejected, locator.search(used).best.misfit, locator)
  }

  picks = readings.filter_map(reading => reading.pick())
  Sifted { outliers: wild, search } = outliers.find(picks, locator)
  blamed = readings
    .filter(reading => reading.pick() is some(pick) and wild.has(pick))
    .map(reading => reading.line)
  prove every reading in readings {
    if reading.pick() is some(pick) { blamed.has(reading.line) == wild.has(pick) }
  }

  proof lines_stand_for_picks(readings, blamed, wild)
  prove picks.size == readings.count(reading => reading.status is :usable(_))
  if blamed.is_empty()
      or picks.size > most_to_review
      or picks_without(readings, blamed).size < min_picks {
    return Blame { rejected: blamed, rivals: [], search }
  }

  misfit = search?.best.misfit else panic("outliers are checked against a search of the rest")
  (Choice { rejected, .. }, rivals) = review(readings, Choice { rejected: blamed, misfit }, locator)
  Blame { rejected, rivals, search: if rejected == blamed { search } else { none } }
}
