// is-that-light-new ALERTS --observatory CODE
//
// Checks a night's alerts against the star catalog at STARS_URL and the asteroid service at
// ASTEROIDS_URL, and prints a report.
import cli
import client
import error
import io
import settings
import system
import ./alerts { Alert, Name }
import ./evidence
import ./matching { Tolerance }
import ./possibilities { LinkLimit, Rules }
import ./report { ByLight, Report }
import ./services { Service }
import ./settling { Factor }
import ./sky
import ./survey

// Checks a night's sky alerts against the star catalog at STARS_URL and the asteroid service at
// ASTEROIDS_URL, and ranks the ones that nothing known explains.
data Options {
  alerts: cli.FileOrDash,        // a CSV file of alerts, or - for standard input
  observatory: Name,             // the code that the asteroid service knows the observatory by
  sigmas: Tolerance = 5.0,       // how many standard deviations away a match may be
  search_radius: Degrees = 0.5,  // the largest radius of a search that alerts share
  parallel: Parallel = 4,        // how many searches each service is sent at once
  // list an ambiguous alert as known if its other candidates are over N times as far as the nearest
  settle: Factor?,
  lights: Bool,  // rank lights and not alerts, by linking the sightings of each
  at: Moment?,   // with --lights, when they will be observed
  // with --lights, the fastest light, in arcseconds an hour (600 by default)
  link_rate: LinkLimit?,
  link_error: LinkLimit?,  // with --lights, the largest error that may be linked (2 by default)
}
  where lights or at is none, "--at needs --lights",
    lights or link_rate is none, "--link-rate needs --lights",
    lights or link_error is none, "--link-error needs --lights"

Options is cli.Cli {
  alerts as "ALERTS",
  observatory as "--observatory CODE",
  search_radius as "--search-radius DEGREES",
  settle as "--settle N",
  at as "--at TIME",
  link_rate as "--link-rate RATE",
  link_error as "--link-error ARCSECONDS"
}

type Degrees = F64 where 0.0 <= it <= 180.0, "must be 0 to 180"
type Parallel = Int where it >= 1

fn Options.by_light(self) -> ByLight? {
  if not @lights { return none }

  rules = Rules {
    tolerance: @sigmas,
    max_rate: @link_rate else 600.0,
    max_error: @link_error else 2.0,
  }

  ByLight { rules, at: @at }
}

// The ways that a run can end with no report. Each one holds the message for the user.
type Failure = bad_input(Text) | output_lost(Text)

fn connect(observatory: Str) -> (Service, Service) {
  stars = settings.url("STARS_URL") else fail error.other("STARS_URL isn't set")
  asteroids = settings.url("ASTEROIDS_URL") else fail error.other("ASTEROIDS_URL isn't set")
  (services.star_catalog(stars), services.asteroid_service(asteroids, observatory))
}

fn read_alerts(file: cli.FileOrDash) -> List<Alert> {
  bytes = io.reader_or_stdin(file.path()).read_all() catch e { fail Failure.bad_input("{e}") }
  text = bytes.utf8() else fail Failure.bad_input("{file.text()}: it isn't UTF-8")
  alerts.parse(text) catch e { fail Failure.bad_input("{file.text()}: {e}") }
}

fn check(options: Options) -> Report {
  // Each alert that was read is in the report exactly once.
  claim if succeeds {
    any read_alerts(_) returned night {
      every alert in night { result.times_listed(alert.id) == 1 }
    }
  }

  (stars, asteroids) = connect(options.observatory) catch e { fail Failure.bad_input("{e}") }
  night = read_alerts(options.alerts)
  survey_settings = survey.Settings {
    tolerance: options.sigmas,
    search_radius: options.search_radius * sky.arcseconds_per_degree,
    parallel: options.parallel,
  }

  // The report says why each failed search failed, so the client needn't log it too.
  with Http = client.new_pool(quiet: true) {
    gathered = evidence.gather(night, stars, asteroids, survey_settings)
    report.build(gathered, options.sigmas, options.by_light(), options.settle)
  }
}

fn run(options: Options) -> u8 {
  found = check(options)
  io.write_stdout(found.text()) catch e {
    fail Failure.output_lost("the report is incomplete: {e}")
  }

  lights = match found.follow_up {
    :alerts(_) => ""
    :lights([_]) => ", 1 light"
    :lights(entries) => ", {entries.size} lights"
  }

  Log.line(
    "{found.count_new()} new, {found.ambiguous.size} ambiguous, {found.known.size} known, {found.unchecked.size} unchecked{system.unquoted_line(lights)}"
  )
  if found.unchecked.is_empty() { 0 } else { 1 }
}

fn report_error(exit_code: u8, message: Str) -> u8 {
  io.report(exit_code, "is-that-light-new: {system.unquoted_line(message)}")
}

fn main() -> u8 {
  options = cli.read<Options>("is-that-light-new") catch e { return cli.report(e) }
  run(options) catch failure {
    match failure {
      :bad_input(message) => report_error(2, message)
      :output_lost(message) => report_error(3, message)
    }
  }
}
