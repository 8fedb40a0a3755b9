// dpr SHOOT [--date DATE] [--preview] [--out FILE [--edit]]
import cli
import io
import system
import time
import ./email { Draft }
import ./folder
import ./production { Production }
import ./report { Report }
import ./review

// Writes a film shoot's daily progress report, as an email to its producers.
data Options {
  shoot: cli.File,   // the folder with production.txt, breakdown.csv and notes/
  date: time.Date?,  // the day to report on, if not the latest with notes
  review: Bool,      // open the draft in your editor first (needs --out)
  preview: Bool,     // write only the report's text, and no email
  out: cli.File?,    // save to this file, and don't print
} where not review or out is not none, "--edit needs --out, since the editor uses the screen"

Options is cli.Cli {
  shoot as "SHOOT", date as "--date YYYY-MM-DD", review as "-e --edit", out as "-o --out"
}

// The ways that a run can fail. Each one holds the message for the user.
type Failure = abandoned(Text) | bad_input(Text) | write_failed(Text)

fn read_shoot(options: Options) -> (Production, Report) {
  shoot = options.shoot.path()
  production = folder.read_production(shoot)
  report = folder.read_report(shoot, production.title, options.date)
  if options.out is some(out) and folder.is_input(shoot, out.path()) {
    fail folder.BadFile { message: "{out.text()}: --out can't be among the files that are read" }
  }

  (production, report)
}

// A mistyped scene number looks just like an added scene, and would lose its credit.
fn warn_of_added_scenes(report: Report) {
  for number in report.scenes_in(:added) {
    io.print_error("dpr: scene {number} isn't in the breakdown, so it's listed as an added scene")
  }
}

fn explain(abandoned: review.Abandoned) -> Text {
  match abandoned {
    :no_editor => "neither VISUAL nor EDITOR names an editor"
    :editor_failed => "the editor ended with an error"
    :left_in(file) => "the editor ended with an error and left your changes in {file}"
    :emptied => "the draft is empty"
    :not_utf8(_) => "the editor didn't save the draft as UTF-8"
  }
}

// The editor's file is gone by now, so this is the only copy of the changes.
fn print_lost_draft(text: Str) { io.print_error("dpr: here is your draft:\n{text}") }

fn run(options: Options) {
  // With --edit, nothing is written unless the review was finished, and the email is of its draft.
  claim before io.save_or_print(_, _) { not options.review or review.in_editor returned _ }
  claim before email.write(_, mailed) { not options.review or review.in_editor returned mailed }

  (production, report) = read_shoot(options) catch e {
    fail Failure.bad_input(match e {
      folder.BadFile(bad) => bad.message
      io.Error(unread) => unread.unquoted()
    })
  }

  warn_of_added_scenes(report)

  var draft = Draft { subject: report.subject(), body: report.body() }
  if options.review {
    draft = review.in_editor(draft) catch e {
      if e is review.Abandoned(:not_utf8(text)) { print_lost_draft(text) }
      fail Failure.abandoned(match e {
        review.Abandoned(why) => explain(why)
        io.Error(unsaved) => "the draft couldn't be edited ({unsaved.unquoted()})"
      })
    }
  }

  output = if options.preview { draft.body } else { email.write(production, draft) }
  io.save_or_print(options.out?.path(), add => add(output)) catch e {
    if options.review { print_lost_draft(review.to_text(draft)) }
    fail Failure.write_failed(e.unquoted())
  }
}

fn report_error(exit_code: u8, message: Str) -> u8 {
  io.report(exit_code, "dpr: {system.unquoted_line(message)}")
}

fn main() -> u8 {
  options = cli.read<Options>("dpr") catch e { return cli.report(e) }
  run(options) catch failure {
    return match failure {
      :abandoned(message) => report_error(1, "{message}, so nothing was written")
      :bad_input(message) => report_error(2, message)
      :write_failed(message) => report_error(3, message)
    }
  }

  0
}
