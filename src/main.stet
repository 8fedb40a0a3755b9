// dpr SHOOT [--date DATE] [--preview] [--out FILE [--edit]]
import cli
import io
import system
import time
import ./email { Draft }
import ./folder { Reading }
import ./production { Production }
import ./report { Report }
import ./review
import ./warnings

// Writes a film shoot's daily progress report, as an email to its producers.
data Options {
  shoot: cli.File,   // the folder with production.txt, breakdown.csv, notes/ and any revisions/
  date: time.Date?,  // the day to report on, if not the latest with notes
  wants_edit: Bool,  // open the draft in your editor first (needs --out)
  preview: Bool,     // write only the report's text, and no email
  out: cli.File?,    // save to this file, and don't print
} where not wants_edit or out is not none, "--edit needs --out, since the editor uses the screen"

Options is cli.Cli {
  shoot as "SHOOT", date as "--date YYYY-MM-DD", wants_edit as "-e --edit", out as "-o --out"
}

// The ways that a run can fail. Each one holds the message for the user.
type Failure = abandoned(Text) | bad_input(Text) | write_failed(Text)

// The claims on `run` cover all output, since no other code saves or prints a report.
claim never uses files except [files.read, write_output, review.in_editor]
claim never uses Stdout except [write_output, cli.read, cli.report]
claim never uses write_output except [run]

fn read_shoot(options: Options) -> (Production, Reading) {
  shoot = options.shoot.path()
  production = folder.read_production(shoot)
  reading = folder.read_report(shoot, production.title, options.date)
  if options.out is some(out) { check_out(out, options) }
  (production, reading)
}

fn check_out(out: cli.File, options: Options) {
  if options.wants_edit and io.is_same_file(out.path(), "/dev/stdout") {
    fail Failure.bad_input("--edit needs --out to be a file, and not standard output")
  }

  if folder.is_input(options.shoot.path(), out.path()) {
    fail Failure.bad_input("{out.text()}: --out can't be among the files that are read")
  }
}

fn explain(abandoned: review.Abandoned) -> Text {
  match abandoned {
    :no_editor => "neither VISUAL nor EDITOR names an editor"
    :editor_failed => "the editor ended with an error"
    :left_in(file) => "the editor ended with an error and left your changes in {file}"
    :emptied => "the draft is empty"
    :not_utf8(_) => "the editor didn't save the draft as UTF-8"
    :has_recipients(_) =>
      "recipients go in production.txt, and the draft has a To:, Cc: or Bcc: line at its top"
  }
}

// The editor's file is gone by now, so this is the only copy of the changes.
fn print_lost_draft(text: Str) { io.print_error("dpr: here is your draft:\n{text}") }

// The closure hides its bytes from claims, so they name this function in its place.
fn write_output(out: Path?, text: Str) {
  claim if succeeds {
    any io.save_or_print(path, _) returned _ { path == out }
  }

  io.save_or_print(out, add => add(text))
}

spec fn is_as_read(report: Report) -> Bool {
  last folder.read_report returned read and identical(report, read.report)
}

spec fn is_generated(draft: Draft) -> Bool {
  last Report.subject returned draft.subject and last Report.body returned draft.body
}

spec fn is_final(draft: Draft, options: Options) -> Bool {
  if options.wants_edit {
    last review.in_editor returned reviewed and draft == reviewed.draft
  } else {
    is_generated(draft)
  }
}

fn run(options: Options) {
  // The report that's worded is the one for the shoot and the day that were asked for.
  claim before folder.read_report(shoot, _, wanted) {
    shoot == options.shoot.path() and wanted == options.date
  }

  claim before Report.subject(report) { is_as_read(report) }
  claim before Report.body(report) { is_as_read(report) }

  // With --edit, nothing is written unless the review was finished.
  claim before write_output(_, _) { not options.wants_edit or review.in_editor returned _ }

  // The user is warned just when the review changed nothing.
  claim (warnings.warn_of_unchanged_draft called)
    == (options.wants_edit and last review.in_editor returned reviewed and reviewed.is_unchanged)

  // The report goes to the editor, and what comes back goes into the email.
  claim before review.in_editor(shown) { is_generated(shown) }
  claim before email.write(_, mailed) { is_final(mailed, options) }

  // It goes from the sender to the producers who were read from this shoot's folder.
  claim before email.write(addressed, _) {
    last folder.read_production(shoot) returned read
      and shoot == options.shoot.path()
      and identical(addressed, read)
  }

  // What's written is that email, or with --preview that draft's text.
  claim before write_output(_, text) {
    if not options.preview {
      last email.write returned text
    } else if options.wants_edit {
      last review.in_editor returned reviewed and text == reviewed.draft.body
    } else {
      last Report.body returned text
    }
  }

  // It's written once, where the user asked, and a run that succeeds has written it.
  claim before write_output(out, _) { out == options.out?.path() and not write_output called }
  claim succeeds == (write_output returned _)

  // Nothing is saved to a path until it's known not to be one of the shoot's files.
  claim before write_output(out, _) {
    if out is some(path) { folder.is_input(options.shoot.path(), path) returned false }
  }

  (production, reading) = read_shoot(options) catch e {
    fail match e {
      folder.BadFile(bad) => Failure.bad_input(bad.message)
      io.Error(unread) => Failure.bad_input(unread.unquoted())
      Failure(bad_option) => bad_option
    }
  }

  for warning in reading.warnings { warnings.warn(warning) }

  var draft = Draft { subject: reading.report.subject(), body: reading.report.body() }
  if options.wants_edit {
    reviewed = review.in_editor(draft) catch e {
      if e is review.Abandoned(:not_utf8(text) | :has_recipients(text)) { print_lost_draft(text) }
      fail Failure.abandoned(match e {
        review.Abandoned(why) => explain(why)
        io.Error(unsaved) => "the draft couldn't be edited ({unsaved.unquoted()})"
      })
    }

    if reviewed.is_unchanged { warnings.warn_of_unchanged_draft() }
    draft = reviewed.draft
  }

  output = if options.preview { draft.body } else { email.write(production, draft) }
  write_output(options.out?.path(), output) catch e {
    if options.wants_edit { print_lost_draft(review.to_text(draft)) }
    fail Failure.write_failed(e.unquoted())
  }
}

fn report_error(exit_code: u8, message: Str) -> u8 {
  io.report(exit_code, "dpr: {system.unquoted_line(message)}")
}

fn main() -> u8 {
  options = cli.read<Options>("dpr") catch e { return cli.report(e) }
  run(options) catch failure {
    return match failure {
      :abandoned(message) => report_error(1, "{message}, so nothing was written")
      :bad_input(message) => report_error(2, message)
      :write_failed(message) => report_error(3, message)
    }
  }

  0
}
