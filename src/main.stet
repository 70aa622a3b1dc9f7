// locate --layers FILE --stations FILE READINGS
import cli
import io
import system
import ./events { Event }
import ./layers
import ./location { Locator }
import ./readings { TimingError }
import ./report
import ./search { Volume }
import ./stations

type Kilometres = F64 where 0.001 <= it <= 6371.0, "must be from 0.001 to 6371 km"

// Locates earthquakes from their arrival times, and says when the depth can't be pinned down.
data Options {
  readings: cli.FileOrDash,       // CSV of event, station, phase, time and optionally error_s
  layers: cli.File,               // CSV of top_km, vp_km_s and vs_km_s
  stations: cli.File,             // CSV of station, latitude, longitude and elevation_m
  error: TimingError = 0.1,       // the standard error of a reading that gives none
  depth_span: Kilometres = 10.0,  // the widest range of depths that counts as pinned down
  reach: Kilometres = 300.0,      // how far to search each way from the first station reached
  max_depth: Kilometres = 700.0,  // how deep to search
}

Options is cli.Cli {
  readings as "READINGS",
  error as "--error SECONDS",
  depth_span as "--depth-span KM",
  reach as "--reach KM",
  max_depth as "--max-depth KM"
}

type BadInput { message: Text }

fn metres(distance: Kilometres) -> Int {
  (distance * 1000.0).round().to_int() else panic("a distance is finite")
}

fn locator_for(options: Options) -> Locator {
  text = io.read_text(options.layers.path())
  model = layers.parse(text) catch e { fail BadInput { message: "{options.layers.text()}: {e}" } }
  floor = metres(options.max_depth)
  if floor <= model.surface() {
    fail BadInput { message: "--max-depth must be below the top of the first layer" }
  }

  volume = Volume { reach: metres(options.reach), top: model.surface(), floor }
  Locator { model, volume, depth_span: F64(metres(options.depth_span)) }
}

fn locate_events(options: Options) -> List<Event> {
  locator = locator_for(options)
  station_text = io.read_text(options.stations.path())
  network = stations.parse(station_text) catch e {
    fail BadInput { message: "{options.stations.text()}: {e}" }
  }

  // A byte that isn't UTF-8 spoils only the cell that it's in.
  text = io.reader_or_stdin(options.readings.path()).read_all().utf8_lossy()
  all = readings.parse(text.lines(), network, options.error) catch e {
    fail BadInput { message: "{options.readings.text()}: {e}" }
  }

  events.locate_all(all, locator)
}

fn report_error(exit_code: u8, message: Str) -> u8 {
  io.report(exit_code, "locate: {system.unquoted_line(message)}")
}

fn main() -> u8 {
  options = cli.read<Options>("locate") catch e { return cli.report(e) }
  located = locate_events(options) catch failure {
    return match failure {
      BadInput(bad) => report_error(2, bad.message)
      io.Error(e) => report_error(2, "{e}")
    }
  }

  if located.is_empty() { return report_error(1, "there are no readings") }
  io.with_stdout(add => add(located.map(report.event_text).join("\n"))) catch e {
    return report_error(3, "the output is incomplete: {e}")
  }

  if located.all(event => event.location is not none) { 0 } else { 1 }
}
