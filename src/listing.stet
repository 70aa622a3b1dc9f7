// Locates every event in a logbook, and prints their reports, in full or as rows of CSV.
import io
import ./corrections { Corrections, is_corrected }
import ./events { Event, batch_size }
import ./location { Locator }
import ./readings { Logbook }
import ./report

// What goes before the first event's text, and between each and the next.
pub table Layout | opening: Str            | gap: Str {
  full           | ""                      | "\n"
  catalogue      | report.catalogue_header | ""
}

// `text` is for standard output, and `aside` for standard error.
pub type Report {
  pub readonly text: Text,
  pub readonly aside: Text,
  is_located: Bool,
  pub readonly event: ProofOnly<Event>,
  pub readonly corrections: ProofOnly<Corrections?>,
  pub readonly layout: ProofOnly<Layout>,
}
  claim if @layout is :full {
    @text == report.event_text(@event, @corrections) and @aside == ""
  } else {
    @text == report.catalogue_row(@event) and @aside == report.rowless_line(@event)
  }
  claim @is_located == (@event.location is not none)

fn Report.new(
  logbook: Logbook,
  index: Size,
  locator: Locator,
  corrections: Corrections?,
  layout: Layout,
) -> Report {
  require index < logbook.event_count()
  claim is_about(result, logbook, index, locator) and identical(result.corrections, corrections)
  claim result.layout == layout

  // The layout makes no difference to the event.
  claim identical(result.event, events.locate(logbook, index, locator, corrections))

  // The corrections that it shows are the ones that came off the times.
  claim every at, entry in result.event.entries {
    is_corrected(entry.reading, logbook.readings(index)[at], corrections)
  }

  event = events.locate(logbook, index, locator, corrections)
  (text, aside): (Text, Text) = match layout {
    :full => (report.event_text(event, corrections), "")
    :catalogue => (report.catalogue_row(event), report.rowless_line(event))
  }

  Report {
    text,
    aside,
    is_located: event.location is not none,
    event: proof_only(event),
    corrections: proof_only(corrections),
    layout: proof_only(layout),
  }
}

// The reports' texts, with the layout's opening and gaps.
pub spec fn joined(reports: [Report], layout: Layout) -> [u8] {
  last = reports.last() else return []
  before = reports[..reports.size - 1]
  if before.is_empty() {
    layout.opening.bytes + last.text
  } else {
    joined(before, layout) + layout.gap.bytes + last.text
  }
}

// All that the reports have for standard error.
pub spec fn asides_of(reports: [Report]) -> [u8] { reports.flat_map(each => each.aside.bytes) }

pub spec fn are_laid_out(reports: [Report], layout: Layout) -> Bool {
  every each in reports { each.layout == layout }
}

pub spec fn times_listed(reports: [Report], line: Int) -> Int {
  reports.sum(each => each.event.times_listed(line))
}

pub spec fn Report.is_judged_by(self, locator: Locator) -> Bool {
  if @event.location is some(found) { found.is_judged_by(locator) } else { true }
}

pub spec fn are_corrected_by(reports: [Report], corrections: Corrections?) -> Bool {
  every each in reports { identical(each.corrections, corrections) }
}

// Whether standard error has taken some text, whole.
pub spec fn has_written(text: [u8]) -> Bool {
  text.is_empty() or any Stderr.write(bytes) returned :done { bytes == text }
}

pub data Listing { are_all_located: Bool, reports: ProofOnly<List<Report>> }

pub fn print(
  logbook: Logbook,
  locator: Locator,
  corrections: Corrections?,
  layout: Layout,
) -> Listing fails io.Error {
  claim if succeeds { io.printed() == joined(result.reports, layout) }
  claim if succeeds {
    are_laid_out(result.reports, layout) and has_written(asides_of(result.reports))
  }

  // No batch is left out or printed twice.
  claim if succeeds {
    every line: Int {
      times_listed(result.reports, line) == logbook.times_noted(line)
    }
  }

  claim if succeeds {
    result.are_all_located == every each in result.reports { each.event.location is not none }
  }

  claim if succeeds {
    every each in result.reports { each.is_judged_by(locator) }
  }

  claim if succeeds { are_corrected_by(result.reports, corrections) }

  var done = 0, are_all_located = true, asides = ""
  spec var shown: List<Report> = []
  while done < logbook.event_count() {
    invariant 0 <= done <= logbook.event_count() and lists_the_first(logbook, shown, done, locator)
    invariant io.printed() == joined(shown, layout) and are_corrected_by(shown, corrections)
    invariant are_laid_out(shown, layout) and asides == asides_of(shown)
    invariant are_all_located == every each in shown { each.is_located }
    invariant io.write_stdout never failed
      and Console.print never called
      and Stdout.write never called

    count = min(batch_size, logbook.event_count() - done)
    reports = batch(logbook, done, count, locator, corrections, layout)
    io.write_stdout(batch_text(reports, layout, done > 0, proof_only(shown)))
    asides.add(batch_asides(reports, proof_only(shown)))
    are_all_located = are_all_located and reports.all(each => each.is_located)
    spec shown = shown + reports
    done += count
  }

  write_stderr(asides)
  Listing { are_all_located, reports: proof_only(shown) }
}

// Unlike a message, a list of readings mustn't be lost unnoticed.
fn write_stderr(text: Str) {
  if text.is_empty() { return }
  if Stderr.write(text) is :failed(reason) { fail io.Error { path: "standard error", reason } }
}

// The reports on a run of events, which are located on all cores. With `parallel.filled_by`, the
// prover would have to show that a search never panics.
fn batch(
  logbook: Logbook,
  first: Size,
  count: Size,
  locator: Locator,
  corrections: Corrections?,
  layout: Layout,
) -> List<Report> {
  require first + count <= logbook.event_count()
  claim result.size == count
    and every index in 0..count { is_about(result[index], logbook, first + index, locator) }
  claim are_corrected_by(result, corrections) and are_laid_out(result, layout)

  var slots = List.filled<Report?>(count, none)
  slots.parallel_each((index, edit slot) => {
    invariant every at in 0..index {
      slots[at] is some(made)
        and is_about(made, logbook, first + at, locator)
        and identical(made.corrections, corrections)
        and made.layout == layout
    }

    slot = Report(logbook, first + index, locator, corrections, layout)
  })

  slots.map(slot => slot else panic("each slot was filled"))
}

// Whether a report lists just the lines of one of a logbook's events, and has a fair verdict.
spec fn is_about(made: Report, logbook: Logbook, event: Int, locator: Locator) -> Bool {
  0 <= event < logbook.event_count() and made.is_judged_by(locator) and every line: Int {
    made.event.times_listed(line) == logbook.times_under(event, line)
  }
}

fn batch_text(
  reports: [Report],
  layout: Layout,
  has_earlier: Bool,
  earlier: ProofOnly<List<Report>>,
) -> Text {
  proved require has_earlier == (earlier.size > 0)
  claim joined(earlier, layout) + result == joined(earlier + reports, layout)

  var text = ""
  for index, each in reports {
    text.add(if has_earlier or index > 0 { layout.gap } else { layout.opening })
    text.add(each.text)
  }

  text
}

fn batch_asides(reports: [Report], earlier: ProofOnly<List<Report>>) -> Text {
  claim asides_of(earlier) + result == asides_of(earlier + reports)

  var text = ""
  for each in reports { text.add(each.aside) }
  text
}

// Whether there's a report for each of a logbook's first events, in order.
spec fn lists_the_first(logbook: Logbook, reports: [Report], count: Int, locator: Locator) -> Bool {
  reports.size == count
    and every index in 0..count { is_about(reports[index], logbook, index, locator) }
}
