// locate --layers FILE --stations FILE READINGS
import cli
import io
import system
import ./corrections { Corrections }
import ./intake
import ./layers
import ./learning { Rounds }
import ./listing { Layout, Listing }
import ./location { Locator }
import ./messages { remark, report_error }
import ./readings { BadHeader, Logbook, TimingError }
import ./report
import ./saving { MaybeSaved, NotSaved }
import ./search { Volume }
import ./stations { Network }

type Kilometres = F64 where 0.001 <= it <= 6371.0, "must be from 0.001 to 6371 km"

// Locates earthquakes from their arrival times, and says when the depth can't be pinned down.
data Options {
  readings: cli.FileOrDash,  // CSV of event, station, phase, time and optionally error_s
  layers: cli.File,  // CSV of top_km, vp_km_s and vs_km_s
  stations: cli.File,  // CSV of station, latitude, longitude and elevation_m
  corrections: cli.File?,  // CSV of station, phase and correction_s, to take off the times
  learn: cli.File?,  // work the corrections out from the readings, and write them to a new file
  rounds: Rounds?,  // how many rounds to learn for, from 1 to 100 (default: until it settles)
  catalogue: Bool,  // print CSV with a row for each located event, in place of the reports
  error: TimingError = 0.1,  // the standard error of a reading that gives none
  depth_span: Kilometres = 10.0,  // the widest range of depths that counts as pinned down
  reach: Kilometres = 300.0,  // how far to search each way from the first station reached
  max_depth: Kilometres = 700.0,  // how deep to search
} where rounds is none or learn is not none, "--rounds needs --learn"

Options is cli.Cli {
  readings as "READINGS",
  rounds as "--rounds N",
  error as "--error SECONDS",
  depth_span as "--depth-span KM",
  reach as "--reach KM",
  max_depth as "--max-depth KM"
}

type BadInput { message: Text }

fn metres(distance: Kilometres) -> Int {
  (distance * 1000.0).round().to_int() else panic("a distance is finite")
}

fn locator_for(options: Options) -> Locator {
  claim if succeeds {
    (result.depth_span - options.depth_span * 1000.0).abs() <= 0.51
  }

  text = io.read_text(options.layers.path())
  model = layers.parse(text) catch e { fail BadInput { message: "{options.layers.text()}: {e}" } }
  floor = metres(options.max_depth)
  if floor <= model.surface() {
    fail BadInput { message: "--max-depth must be below the top of the first layer" }
  }

  volume = Volume { reach: metres(options.reach), top: model.surface(), floor }
  Locator { model, volume, depth_span: F64(metres(options.depth_span)) }
}

fn network_for(options: Options) -> Network {
  text = io.read_text(options.stations.path())
  stations.parse(text) catch e { fail BadInput { message: "{options.stations.text()}: {e}" } }
}

fn corrections_for(options: Options, network: Network) -> Corrections? {
  file = try options.corrections
  text = io.read_text(file.path())
  corrections.parse(text, network) catch e { fail BadInput { message: "{file.text()}: {e}" } }
}

// Where to write the corrections that are learned, and how many rounds to take over them.
data Training { file: cli.File, rounds: Rounds? }

fn training_for(options: Options) -> Training? {
  file = try options.learn
  saving.check_is_free(file.path())
  Training { file, rounds: options.rounds }
}

type NoReadings {}
type LostOutput { cause: io.Error }

// Reads the readings, learns from them if it's asked to, and prints a report on each event.
fn locate_all(
  edit input: io.Reader,
  take network: Network,
  default_error: TimingError,
  locator: Locator,
  given: Corrections?,
  training: Training?,
  layout: Layout,
) -> Listing {
  proved require input.position() == 0 and input.end == system.no_limit
  claim never uses files except [files.read, io.save_new]
  claim if training is none { io.save_new never called }

  // It prints the reports, and nothing else.
  claim if succeeds { io.printed() == listing.joined(result.reports, layout) }

  // They're laid out as was asked, and the events that then have no row go to standard error.
  claim if succeeds {
    listing.are_laid_out(result.reports, layout)
      and listing.has_written(listing.asides_of(result.reports))
  }

  // Among them, each line of readings is listed exactly once, and no other line is.
  claim every contents: List<u8> {
    if succeeds and io.holds(old input.name, contents) {
      every line: Int {
        listing.times_listed(result.reports, line) == intake.times_due(contents.parts('\n'), line)
      }
    }
  }

  // Each verdict on a depth is the one that the ranges in its own report call for.
  claim if succeeds {
    every each in result.reports { each.is_judged_by(locator) }
  }

  // The reports go by the corrections that it was given, or else by those in the text that it
  // saved.
  claim if succeeds and training is none { listing.are_corrected_by(result.reports, given) }
  claim io.save_new.calls.size <= 1
  claim if succeeds and training is not none {
    any saving.save_whole(_, text) returned _ {
      listing.are_corrected_by(result.reports, corrections.parse(text, old network))
    }
  }

  // However the run ends, it says so if learning stopped before the corrections had settled.
  claim after learning.learn(_, _, _, _) returned learned {
    learned.has_settled()
      or any io.print_error(text) returned _ { text == messages.prefixed(learned.unsettled_text()) }
  }

  // It only says that there are no readings if there are none.
  claim every contents: List<u8> {
    if (fails NoReadings) and io.holds(old input.name, contents) {
      every line: Int { intake.times_due(contents.parts('\n'), line) == 0 }
    }
  }

  logbook = read_logbook(edit input, network, default_error)
  plan = training else return print_reports(logbook, locator, given, layout)
  learn_and_print(logbook, locator, given else Corrections {}, plan, layout)
}

// Reads all the readings, and remarks on each event that may be two earthquakes.
fn read_logbook(
  edit input: io.Reader,
  take network: Network,
  default_error: TimingError,
) -> Logbook {
  proved require input.position() == 0 and input.end == system.no_limit

  logbook = intake.read_all(edit input, network, default_error)
  if logbook.event_count() == 0 { fail NoReadings {} }
  for event in 0..logbook.event_count() {
    repeat = logbook.far_repeat(event) else continue
    remark(report.far_repeat_text(logbook.name(event), repeat))
  }

  logbook
}

// Learns corrections, saves them, and prints the reports that they give.
fn learn_and_print(
  logbook: Logbook,
  locator: Locator,
  start: Corrections,
  training: Training,
  layout: Layout,
) -> Listing {
  learned = learning.learn(logbook, locator, start, training.rounds)
  _last_word = LastWord { warning: learned.warning() }
  saved = saving.save_learned(learned, logbook.network, training.file.path())
  listed = print_reports(logbook, locator, saved, layout)
  remark(learned.summary(logbook.network))
  listed
}

// A warning that's given however its function ends. The file of corrections may be there even if
// the save or the reports fail, so the analyst has to hear that they haven't settled.
unique type LastWord { warning: Text? } cleanup warn(warning)

fn warn(warning: Text?) {
  if warning is some(text) { remark(text) }
}

fn print_reports(
  logbook: Logbook,
  locator: Locator,
  given: Corrections?,
  layout: Layout,
) -> Listing {
  listing.print(logbook, locator, given, layout) catch cause { fail LostOutput { cause } }
}

fn run(options: Options) -> Listing {
  (locator, network) = (locator_for(options), network_for(options))
  given = corrections_for(options, network)
  training = training_for(options)
  var input = io.reader_or_stdin(options.readings.path())
  layout: Layout = if options.catalogue { :catalogue } else { :full }
  locate_all(edit input, network, options.error, locator, given, training, layout)
}

// The exit code of a program that SIGPIPE has ended, as after `| head`.
const closed_pipe = 141

fn main() -> u8 {
  // Unless it was only asked for help, it succeeds just when it has printed a location for each
  // event.
  claim if cli.read<Options> returned _ {
    (result == 0) == any locate_all(_, _, _, _, _, _, _) returned listed { listed.are_all_located }
  }

  // The only way that it writes is by a save that refuses any name that's taken.
  claim never uses files except [files.read, io.save_new]

  claim locate_all.calls.size <= 1
  claim never uses Stdout except [locate_all, cli.read, cli.report]

  options = cli.read<Options>(messages.program) catch e { return cli.report(e) }
  listed = run(options) catch failure {
    return match failure {
      BadInput(bad) => report_error(2, bad.message)
      BadHeader(e) => report_error(2, "{options.readings.text()}: {e}")
      io.Error(e) => report_error(2, "{e}")
      NoReadings(_) => report_error(1, "there are no readings")
      NotSaved(failed) if failed.cause.reason is :exists => report_error(2, "{failed.cause}")
      NotSaved(failed) => report_error(3, "the corrections weren't saved: {failed.cause}")
      MaybeSaved(failed) => report_error(3, "the corrections may not be saved: {failed.cause}")
      LostOutput(lost) if lost.cause.reason is :closed => closed_pipe
      LostOutput(lost) => report_error(3, "the output is incomplete: {lost.cause}")
    }
  }

  if listed.are_all_located { 0 } else { 1 }
}
