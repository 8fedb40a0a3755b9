// dpr SHOOT [--date DATE]
import cli
import io
import system
import time
import ./folder

// Writes a film shoot's daily progress report.
data Options {
  shoot: cli.File,   // the folder with production.txt, breakdown.csv and notes/
  date: time.Date?,  // the day to report on, if not the latest with notes
}

Options is cli.Cli { shoot as "SHOOT", date as "--date YYYY-MM-DD" }

// The ways that a run can fail. Each one holds the message for the user.
type Failure = bad_input(Text) | write_failed(Text)

fn run(options: Options) {
  report = {
    production = folder.read_production(options.shoot.path())
    folder.read_report(options.shoot.path(), production.title, options.date)
  } catch e {
    fail Failure.bad_input(match e {
      folder.BadFile(bad) => bad.message
      io.Error(unread) => unread.unquoted()
    })
  }

  io.with_stdout(add => add(report.body())) catch e { fail Failure.write_failed(e.unquoted()) }
}

fn report_error(exit_code: u8, message: Str) -> u8 {
  io.report(exit_code, "dpr: {system.unquoted_line(message)}")
}

fn main() -> u8 {
  options = cli.read<Options>("dpr") catch e { return cli.report(e) }
  run(options) catch failure {
    return match failure {
      :bad_input(message) => report_error(2, message)
      :write_failed(message) => report_error(3, message)
    }
  }

  0
}
