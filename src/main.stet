// dpr SHOOT [--date DATE] [--preview] [--out FILE]
import cli
import io
import system
import time
import ./email { Draft }
import ./folder
import ./production { Production }
import ./report { Report }

// Writes a film shoot's daily progress report, as an email to its producers.
data Options {
  shoot: cli.File,   // the folder with production.txt, breakdown.csv and notes/
  date: time.Date?,  // the day to report on, if not the latest with notes
  preview: Bool,     // write only the report's text, and no email
  out: cli.File?,    // save to this file, and don't print
}

Options is cli.Cli {
  shoot as "SHOOT", date as "--date YYYY-MM-DD", out as "-o --out"
}

// The ways that a run can fail. Each one holds the message for the user.
type Failure = bad_input(Text) | write_failed(Text)

fn read_shoot(options: Options) -> (Production, Report) {
  shoot = options.shoot.path()
  production = folder.read_production(shoot)
  report = folder.read_report(shoot, production.title, options.date)
  if options.out is some(out) and folder.is_input(shoot, out.path()) {
    fail folder.BadFile { message: "{out.text()}: --out can't be among the files that are read" }
  }

  (production, report)
}

// A mistyped scene number looks just like an added scene, and would lose its credit.
fn warn_of_added_scenes(report: Report) {
  for number in report.scenes_in(:added) {
    io.print_error("dpr: scene {number} isn't in the breakdown, so it's listed as an added scene")
  }
}

fn run(options: Options) {
  (production, report) = read_shoot(options) catch e {
    fail Failure.bad_input(match e {
      folder.BadFile(bad) => bad.message
      io.Error(unread) => unread.unquoted()
    })
  }

  warn_of_added_scenes(report)

  draft = Draft { subject: report.subject(), body: report.body() }
  output = if options.preview { draft.body } else { email.write(production, draft) }
  io.save_or_print(options.out?.path(), add => add(output)) catch e {
    fail Failure.write_failed(e.unquoted())
  }
}

fn report_error(exit_code: u8, message: Str) -> u8 {
  io.report(exit_code, "dpr: {system.unquoted_line(message)}")
}

fn main() -> u8 {
  options = cli.read<Options>("dpr") catch e { return cli.report(e) }
  run(options) catch failure {
    return match failure {
      :bad_input(message) => report_error(2, message)
      :write_failed(message) => report_error(3, message)
    }
  }

  0
}
