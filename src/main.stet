// is-that-light-new ALERTS
//
// Reads a night's alerts.
import cli
import io
import system
import ./alerts { Alert }

// Checks a night's sky alerts against a star catalog and an asteroid service.
data Options {
  alerts: cli.FileOrDash,  // a CSV file of alerts, or - for standard input
}

Options is cli.Cli { alerts as "ALERTS" }

// The ways that a run can fail. Each one holds the message for the user.
type Failure = bad_input(Text)

fn read_alerts(file: cli.FileOrDash) -> List<Alert> {
  bytes = io.reader_or_stdin(file.path()).read_all() catch e { fail Failure.bad_input("{e}") }
  text = bytes.utf8() else fail Failure.bad_input("{file.text()}: it isn't UTF-8")
  alerts.parse(text) catch e { fail Failure.bad_input("{file.text()}: {e}") }
}

fn run(options: Options) -> u8 {
  night = read_alerts(options.alerts)
  Log.line("{night.size} alerts")
  0
}

fn report_error(exit_code: u8, message: Str) -> u8 {
  io.report(exit_code, "is-that-light-new: {system.unquoted_line(message)}")
}

fn main() -> u8 {
  options = cli.read<Options>("is-that-light-new") catch e { return cli.report(e) }
  run(options) catch failure {
    match failure {
      :bad_input(message) => report_error(2, message)
    }
  }
}
