// Sorts readings into events, and accounts for each one as used or rejected.
import parallel
import ./location { Location, Locator, min_picks }
import ./misfit { Prediction }
import ./readings { Fault, Reading }

pub type Rejection = faulty(Fault) | too_few
pub type Outcome = used(Prediction) | rejected(Rejection)

pub data Entry { reading: Reading, outcome: Outcome }

pub type Event {
  pub readonly name: Text,
  pub readonly entries: List<Entry>,
  pub readonly location: Location?,
}
  // A location rests on at least four readings, and without one, no reading is used.
  claim if @location is none {
    every entry in @entries { entry.outcome is :rejected(_) }
  } else {
    @entries.count(entry => entry.outcome is :used(_)) >= 4
  }
  // Only a usable reading is ever used.
  claim every entry in @entries {
    if entry.outcome is :used(_) { entry.reading.status is :usable(_) }
  }

fn outcome_of(reading: Reading, found: Location?, locator: Locator) -> Outcome {
  claim (result is :used(_)) == (reading.status is :usable(_) and found is not none)

  match (reading.status, found?.source) {
    (:faulty(fault), _) => :rejected(:faulty(fault))
    (_, none) => :rejected(:too_few)
    (:usable(pick), some(source)) => :used(source.predict(locator.model, pick))
  }
}

fn Event.new(name: Str, readings: [Reading], locator: Locator) -> Event {
  claim every line: Int { result.times_listed(line) == times_read(readings, line) }
  claim (result.location is none) == (readings.count(reading => reading.status is :usable(_)) < 4)

  picks = readings.filter_map(reading => reading.pick())
  prove picks.size == readings.count(reading => reading.status is :usable(_))
  found = if picks.size >= min_picks { some(locator.locate(picks)) } else { none }
  entries = readings.map(reading => Entry { reading, outcome: outcome_of(reading, found, locator) })
  prove if found is not none {
    entries.count(entry => entry.outcome is :used(_))
      == readings.count(reading => reading.status is :usable(_))
  }

  Event { name, entries, location: found }
}

spec fn times_read(readings: [Reading], line: Int) -> Int {
  readings.sum(reading => Int(reading.line == line))
}

spec fn Event.times_listed(self, line: Int) -> Int {
  @entries.sum(entry => Int(entry.reading.line == line))
}

// The events come in the order in which the readings first name them.
pub fn locate_all(readings: [Reading], locator: Locator) -> List<Event> {
  // No reading is lost, and none is listed twice.
  claim every line: Int {
    result.sum(event => event.times_listed(line)) == readings.count(reading => reading.line == line)
  }

  by_name = readings.group_by(reading => reading.cells.event)
  groups = by_name.entry_list()
  events = parallel.map(groups, group => Event(group.key, group.value, locator))
  prove every line: Int {
    events.sum(event => event.times_listed(line)) == readings.count(reading => reading.line == line)
  } by {
    prove every i in 0..groups.size {
      events[i].times_listed(line) == times_read(groups[i].value, line)
    }

    prove events.sum(event => event.times_listed(line))
      == groups.sum(group => times_read(group.value, line))
    sum_by_groups(
      readings,
      reading => reading.cells.event,
      by_name,
      reading => Int(reading.line == line),
    )
    prove times_read(readings, line) == readings.count(reading => reading.line == line)
  }

  events
}
