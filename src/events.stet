// Locates an event, and accounts for each of its readings as used or rejected.
import ./blame { Blame }
import ./corrections { Corrections, Seconds }
import ./layers { Model }
import ./location { Location, Locator, min_picks }
import ./misfit { Prediction, Source }
import ./readings { Logbook, Fault, Pick, Reading, are_in_file_order, has_no_repeats }
import ./solution

pub type Rejection = faulty(Fault) | outlier(Prediction?) | too_few
pub type Outcome = used(Prediction) | rejected(Rejection)

pub data Entry { reading: Reading, outcome: Outcome }

pub type Event {
  pub readonly name: Text,
  pub readonly entries: List<Entry>,
  pub readonly location: Location?,
}
  // A location rests on at least four readings, and without one, no reading is used.
  claim if @location is none {
    every entry in @entries { entry.outcome is :rejected(_) }
  } else {
    @entries.count(entry => entry.outcome is :used(_)) >= 4
  }
  // Only a usable reading is ever used.
  claim every entry in @entries {
    if entry.outcome is :used(_) { entry.reading.status is :usable(_) }
  }
  // So a repeated reading never counts toward the four.
  claim has_no_repeats(@entries.map(entry => entry.reading))

// What's decided about a reading before its event is located.
type Standing = kept(Pick) | outvoted(Pick) | faulty(Fault)

type Screened { reading: Reading, standing: Standing }
  claim if @standing is :kept(pick) { identical(@reading.pick(), some(pick)) }

fn standing_of(reading: Reading, wild: [Int]) -> Standing {
  match reading.status {
    :faulty(fault) => :faulty(fault)
    :usable(pick) => if wild.has(reading.line) { :outvoted(pick) } else { :kept(pick) }
  }
}

fn screen(readings: [Reading], wild: [Int]) -> List<Screened> {
  claim result.count(each => each.standing is :kept(_))
    <= readings.count(reading => reading.status is :usable(_))
  claim identical(kept_picks(result), blame.picks_without(readings, wild))

  readings.map(reading => Screened { reading, standing: standing_of(reading, wild) })
}

fn kept_picks(screened: [Screened]) -> List<Pick> {
  claim result.size == screened.count(each => each.standing is :kept(_))

  screened.filter_map(each => if each.standing is :kept(pick) { some(pick) } else { none })
}

fn outcome_of(standing: Standing, source: Source?, model: Model) -> Outcome {
  claim (result is :used(_)) == (standing is :kept(_) and source is not none)
  claim (result is :rejected(:too_few)) == (standing is :kept(_) and source is none)

  match (standing, source) {
    (:faulty(fault), _) => :rejected(:faulty(fault))
    (:outvoted(pick), _) => :rejected(:outlier(source.map(found => found.predict(model, pick))))
    (:kept(_), none) => :rejected(:too_few)
    (:kept(pick), some(found)) => :used(found.predict(model, pick))
  }
}

fn entries_for(screened: [Screened], source: Source?, model: Model) -> List<Entry> {
  claim if source is not none { identical(used_picks(result), kept_picks(screened)) }
  claim if source is not none {
    result.count(entry => entry.outcome is :used(_))
      == screened.count(each => each.standing is :kept(_))
  }

  claim result.count(entry => entry.outcome is :rejected(:too_few))
    <= screened.count(each => each.standing is :kept(_))

  screened.map(each => Entry {
    reading: each.reading,
    outcome: outcome_of(each.standing, source, model),
  })
}

spec fn used_picks(entries: [Entry]) -> [Pick] {
  entries.filter_map(entry => if entry.outcome is :used(_) { entry.reading.pick() } else { none })
}

spec fn exchanged_picks(entries: [Entry], back: Int, out: Int) -> [Pick] {
  entries.filter_map(
    entry => if entry.reading.line != out
        and (entry.reading.line == back or entry.outcome is :used(_)) {
      entry.reading.pick()
    } else {
      none
    }
  )
}

// Whether some entries are the readings, with just the usable ones used that aren't rejected.
spec fn follow(entries: [Entry], readings: [Reading], rejected: [Int]) -> Bool {
  entries.size == readings.size and every at, entry in entries {
    identical(entry.reading, readings[at])
      and (entry.outcome is :used(_))
        == (entry.reading.pick() is not none and not rejected.has(entry.reading.line))
      and (entry.outcome is not :rejected(:outlier(_)) or rejected.has(entry.reading.line))
  }
}

proof fn exchanges_agree(
  entries: [Entry],
  readings: [Reading],
  rejected: [Int],
  back: Int,
  out: Int,
) {
  require follow(entries, readings, rejected)
  claim identical(
    exchanged_picks(entries, back, out),
    blame.exchanged(readings, rejected, back, out),
  )

  if entries.size > 0 {
    exchanges_agree(entries[..entries.size - 1], readings[..entries.size - 1], rejected, back, out)
  }
}

fn Event.new(name: Str, readings: [Reading], locator: Locator) -> Event {
  proved require has_no_repeats(readings) and are_in_file_order(readings)
  claim every line: Int { result.times_listed(line) == times_read(readings, line) }
  claim result.entries.size == readings.size
    and every at, entry in result.entries { identical(entry.reading, readings[at]) }
  claim if readings.count(reading => reading.status is :usable(_)) < 4 { result.location is none }

  claim if result.location is some(found) { found.is_judged_by(locator) }

  // The best fit is that of just the readings that are listed as used.
  claim if result.location is some(found) {
    locator.finds(found.solution.best, used_picks(result.entries))
  }

  // Among a few readings, a depth isn't pinned down if an outlier could change places with a used
  // reading and fit almost as well.
  claim if result.location is some(found)
      and found.verdict is :pinned_down
      and readings.count(reading => reading.status is :usable(_)) <= 12 {
    limit = solution.misfit_limit(found.solution.best.misfit, used_picks(result.entries).size)
    every back in result.entries {
      every out in result.entries {
        if back.outcome is :rejected(:outlier(_)) and out.outcome is :used(_) {
          blame.is_ruled_out(
            exchanged_picks(result.entries, back.reading.line, out.reading.line),
            limit,
            locator,
          )
        }
      }
    }
  }

  // It's only left unlocated if fewer than four readings are neither faulty nor outliers.
  claim if result.location is none {
    result.entries.count(entry => entry.outcome is :rejected(:too_few)) < 4
  }

  Blame { rejected, rivals, search } = blame.assign(readings, locator)
  screened = screen(readings, rejected)
  picks = kept_picks(screened)
  found = if picks.size >= min_picks { some(locator.locate(picks, search, rivals)) } else { none }
  entries = entries_for(screened, found?.source, locator.model)
  prove if found is not none { follow(entries, readings, rejected) }
  prove every back: Int, out: Int {
    if found is not none {
      identical(exchanged_picks(entries, back, out), blame.exchanged(readings, rejected, back, out))
    }
  } by {
    if found is not none { exchanges_agree(entries, readings, rejected, back, out) }
  }

  Event { name, entries, location: found }
}

spec fn times_read(readings: [Reading], line: Int) -> Int {
  readings.sum(reading => Int(reading.line == line))
}

pub spec fn Event.times_listed(self, line: Int) -> Int {
  @entries.sum(entry => Int(entry.reading.line == line))
}

pub fn locate(
  logbook: Logbook,
  event: Size,
  locator: Locator,
  given: Corrections? = none,
) -> Event {
  require event < logbook.event_count()

  // No reading is lost, and none is listed twice.
  claim every line: Int {
    result.times_listed(line) == logbook.times_under(event, line)
  }

  claim if result.location is some(found) { found.is_judged_by(locator) }

  // It lists each reading, and so fits it, with its own correction taken off its time.
  claim every at, entry in result.entries {
    corrections.is_corrected(entry.reading, logbook.readings(event)[at], given)
  }

  Event(logbook.name(event), corrections.apply(given, logbook.readings(event)), locator)
}

// Events are located this many at a time, so that only what's made from them is held. With fewer,
// the cores would spend longer waiting for the last of each batch.
pub const batch_size = 400

pub fn used_predictions(entries: [Entry]) -> List<Prediction> {
  entries.filter_map(entry => if entry.outcome is :used(made) { some(made) } else { none })
}

// A located event's RMS residual, to the millisecond that's printed.
pub fn printed_rms(entries: [Entry]) -> Seconds {
  used = used_predictions(entries)
  rms = (used.sum(each => each.residual * each.residual) / F64(used.size)).sqrt()
  Seconds.from_float(rms.round_to(3), :half_up) else panic("a location's residuals are finite")
}
