// locate --layers FILE --stations FILE READINGS
import cli
import io
import parallel
import system
import ./events
import ./intake
import ./layers
import ./location { Locator }
import ./readings { BadHeader, Catalogue, TimingError }
import ./report
import ./search { Volume }
import ./stations

type Kilometres = F64 where 0.001 <= it <= 6371.0, "must be from 0.001 to 6371 km"

// Locates earthquakes from their arrival times, and says when the depth can't be pinned down.
data Options {
  readings: cli.FileOrDash,       // CSV of event, station, phase, time and optionally error_s
  layers: cli.File,               // CSV of top_km, vp_km_s and vs_km_s
  stations: cli.File,             // CSV of station, latitude, longitude and elevation_m
  error: TimingError = 0.1,       // the standard error of a reading that gives none
  depth_span: Kilometres = 10.0,  // the widest range of depths that counts as pinned down
  reach: Kilometres = 300.0,      // how far to search each way from the first station reached
  max_depth: Kilometres = 700.0,  // how deep to search
}

Options is cli.Cli {
  readings as "READINGS",
  error as "--error SECONDS",
  depth_span as "--depth-span KM",
  reach as "--reach KM",
  max_depth as "--max-depth KM"
}

type BadInput { message: Text }

fn metres(distance: Kilometres) -> Int {
  (distance * 1000.0).round().to_int() else panic("a distance is finite")
}

fn locator_for(options: Options) -> Locator {
  text = io.read_text(options.layers.path())
  model = layers.parse(text) catch e { fail BadInput { message: "{options.layers.text()}: {e}" } }
  floor = metres(options.max_depth)
  if floor <= model.surface() {
    fail BadInput { message: "--max-depth must be below the top of the first layer" }
  }

  volume = Volume { reach: metres(options.reach), top: model.surface(), floor }
  Locator { model, volume, depth_span: F64(metres(options.depth_span)) }
}

fn read_catalogue(options: Options) -> Catalogue {
  station_text = io.read_text(options.stations.path())
  network = stations.parse(station_text) catch e {
    fail BadInput { message: "{options.stations.text()}: {e}" }
  }

  var input = io.reader_or_stdin(options.readings.path())
  intake.read_all(edit input, network, options.error) catch BadHeader(e) {
    fail BadInput { message: "{options.readings.text()}: {e}" }
  }
}

// Events are located this many at a time, so that only their reports are held. With fewer, the
// cores would spend longer waiting for the last of each batch.
const batch_size = 400

// Prints each event's report, and returns whether they were all located.
fn print_reports(catalogue: Catalogue, locator: Locator) -> Bool {
  var are_all_located = true
  io.with_stdout(add => {
    for first in 0..catalogue.event_count() by batch_size {
      reports = parallel.filled_by(min(batch_size, catalogue.event_count() - first), index => {
        event = events.locate(catalogue, first + index, locator)
        (report.event_text(event), event.location is not none)
      })

      for index, (text, is_located) in reports {
        if first + index > 0 { add("\n") }
        add(text)
        are_all_located = are_all_located and is_located
      }
    }
  })

  are_all_located
}

fn report_error(exit_code: u8, message: Str) -> u8 {
  io.report(exit_code, "locate: {system.unquoted_line(message)}")
}

fn main() -> u8 {
  options = cli.read<Options>("locate") catch e { return cli.report(e) }
  (locator, catalogue) = (locator_for(options), read_catalogue(options)) catch failure {
    return match failure {
      BadInput(bad) => report_error(2, bad.message)
      io.Error(e) => report_error(2, "{e}")
    }
  }

  if catalogue.event_count() == 0 { return report_error(1, "there are no readings") }
  are_all_located = print_reports(catalogue, locator) catch e {
    return report_error(3, "the output is incomplete: {e}")
  }

  if are_all_located { 0 } else { 1 }
}
