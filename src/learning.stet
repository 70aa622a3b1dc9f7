// Works station corrections out from the readings. Each round locates every event, and then moves
// each correction by the mean of the residuals that were left at its station.
import csv
import parallel
import ./corrections { Channel, Correction, Corrections, Seconds }
import ./events { Entry, Event, batch_size, printed_rms }
import ./layers { Phase }
import ./location { Locator }
import ./readings { Logbook }
import ./stations { Network }

const most_rounds = 100

pub type Rounds = Int where 1 <= it <= most_rounds, "must be from 1 to 100"

// An event has to use this many readings to teach.
const min_used = 6

// This many readings have to teach before a correction moves.
const min_lessons = 5

// Whether an event may teach, as far as can be told without the rest of its round.
fn may_teach(event: Event) -> Bool {
  found = event.location else return false
  event.entries.count(entry => entry.outcome is :used(_)) >= min_used
    and found.rivals.is_empty()
    and found.verdict is not :cut_short
}

// What one reading teaches. Its residual is rounded as a report would print it.
data Lesson { channel: Channel, residual: F64, weight: F64 }

fn lesson_of(entry: Entry) -> Lesson? {
  :used(prediction) = entry.outcome else return none
  pick = entry.reading.pick() else panic("a used reading is usable")
  Lesson {
    channel: (entry.reading.station, pick.phase),
    residual: prediction.residual.round_to(3),
    weight: 1.0 / (pick.error * pick.error),
  }
}

fn lessons_of(event: Event) -> List<Lesson> {
  // A wild reading never moves a correction, and nor does an event that can't say which is wild.
  claim result.size <= event.entries.count(entry => entry.outcome is :used(_))
  claim every lesson in result {
    any entry in event.entries {
      entry.outcome is :used(prediction)
        and entry.reading.station == lesson.channel.0
        and identical(lesson.residual, prediction.residual.round_to(3))
    }
  }

  claim result.is_empty() or event.location is some(found) and found.rivals.is_empty()

  if may_teach(event) { event.entries.filter_map(lesson_of) } else { [] }
}

// An event that may teach, and how well it's fitted.
data Candidate { lessons: List<Lesson>, rms: Seconds, nothing_fits: Bool }

fn candidate_of(event: Event) -> Candidate? {
  if not may_teach(event) { return none }
  Candidate {
    lessons: lessons_of(event),
    rms: printed_rms(event.entries),
    nothing_fits: event.location?.verdict == :nothing_fits,
  }
}

// For an even count, the median is the mean of the middle two.
spec fn is_over_three_medians(ms: Int, rising: [Int]) -> Bool {
  half = rising.size / 2
  rising.size > 0
    and if rising.size % 2 == 1 {
      ms > 3 * rising[half]
    } else {
      2 * ms > 3 * (rising[half - 1] + rising[half])
    }
}

// Leaves out each event that nothing fits, if its RMS residual is over three times the median.
// Large delays spoil every event's fit, and so raise the median too.
fn teachers(take candidates: List<Candidate>) -> List<Candidate> {
  spec all_ms = (old candidates).map(each => each.rms.units).sorted()
  claim identical(
    result,
    (old candidates).filter(
      each => not (each.nothing_fits and is_over_three_medians(each.rms.units, all_ms))
    ),
  )

  // However large the delays are, learning never stalls for want of a teacher. Nor is an event left
  // out unless another fits over three times as well.
  claim if (old candidates).all(each => each.rms >= 0) {
    result.is_empty() == (old candidates).is_empty()
  }

  claim result.size == (old candidates).size or any worse in old candidates {
    any better in old candidates { worse.rms.units > 3 * better.rms.units }
  }

  if candidates.is_empty() { return candidates }
  rising = candidates.map(each => each.rms.units).sorted()

  // It's doubled to stay a whole number of milliseconds, so that a tie is exact.
  twice_median = rising[(rising.size - 1) / 2] + rising[rising.size / 2]
  candidates.retain(each => not (each.nothing_fits and 2 * each.rms.units > 3 * twice_median))
  candidates
}

// A round's lessons for one station and phase.
data Tally { count: Int = 0, weight: F64 = 0.0, weighted_sum: F64 = 0.0 }

fn Tally.add(edit self, lesson: Lesson) {
  @count += 1
  @weight += lesson.weight
  @weighted_sum += lesson.weight * lesson.residual
}

fn Tally.moved(self, correction: Correction) -> Correction {
  if @count < min_lessons { return correction }
  mean = Seconds.from_float(@weighted_sum / @weight, :half_up) else panic("a residual is finite")
  (correction + mean).clamp(-60, 60)
}

type Tallies = Map<Channel, Tally>

// The lessons are added in the order of the events, so the sums don't depend on the cores.
fn tally_round(logbook: Logbook, locator: Locator, so_far: Corrections?) -> Tallies {
  var candidates = List<Candidate>()
  for first in 0..logbook.event_count() by batch_size {
    batch = parallel.filled_by(
      min(batch_size, logbook.event_count() - first),
      index => candidate_of(events.locate(logbook, first + index, locator, so_far)),
    )
    for slot in take batch {
      if slot is some(candidate) { candidates.push(candidate) }
    }
  }

  var tallies = Map<Channel, Tally>()
  for teacher in teachers(candidates) {
    for lesson in teacher.lessons { tallies.get_or_insert(lesson.channel, Tally {}).add(lesson) }
  }

  tallies
}

// Some corrections, with the tallies of the round that made them and the most that it changed one
// by.
pub type Learned {
  pub readonly corrections: Corrections,
  tallies: Tallies = Map(),
  pub readonly largest_change: Seconds = 0,
}

pub fn Learned.has_settled(self) -> Bool { @largest_change <= 0.001 }

fn Learned.move(edit self, take tallies: Tallies) {
  // A correction with fewer than five lessons stays as it was.
  claim every station: Text, phase: Phase {
    if (@tallies.get((station, phase))?.count else 0) < 5 {
      @corrections.at(station, phase) == (old @corrections).at(station, phase)
    }
  }

  // They haven't settled if any has moved by over a millisecond.
  claim every station: Text, phase: Phase {
    if @has_settled() {
      -1 <= @corrections.at(station, phase).units - (old @corrections).at(station, phase).units <= 1
    }
  }

  @largest_change = 0
  for (station, phase), tally in tallies {
    invariant @largest_change >= 0 and every code: Text, wave: Phase {
      if _rest.has((code, wave)) {
        @corrections.at(code, wave) == (old @corrections).at(code, wave)
      } else {
        (@corrections.at(code, wave).units - (old @corrections).at(code, wave).units).abs()
          <= @largest_change.units
      }
    }

    before = @corrections.at(station, phase)
    after = tally.moved(before)
    @corrections.listed[(station, phase)] = after
    @largest_change = max(@largest_change, (after - before).abs())
  }

  @tallies = tallies
}

// Takes just so many rounds, or if `rounds` is none, stops after the first that settles.
pub fn learn(logbook: Logbook, locator: Locator, start: Corrections, rounds: Rounds?) -> Learned {
  var learned = Learned { corrections: start }
  for _ in 0..(rounds else most_rounds) {
    learned.move(tally_round(logbook, locator, copy learned.corrections))
    if rounds is none and learned.has_settled() { break }
  }

  learned
}

// The table that `--learn` writes, which `corrections.parse` reads.
pub fn Learned.file_text(self, network: Network) -> Text {
  var file = csv.Writer.for_programs(',', line_ending: :lf)
  file.write_row(["station", "phase", "correction_s", "readings"])
  for station, _ in network {
    for phase in Phase.all {
      count = @tallies.get((station, phase))?.count else 0
      file.write_row([station, phase.letter, "{@corrections.at(station, phase)}", "{count}"])
    }
  }

  file.take_text()
}

pub fn Learned.summary(self, network: Network) -> Text {
  count = @tallies.count((_, tally) => tally.count >= min_lessons)
  "learned {count} of {Phase.all.size * network.size} corrections"
}

pub fn Learned.unsettled_text(self) -> Text {
  "the corrections haven't settled: the last round moved one by {@largest_change} s"
}

pub fn Learned.warning(self) -> Text? {
  if @has_settled() { none } else { @unsettled_text() }
}
