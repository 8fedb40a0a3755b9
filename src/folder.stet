// Reads a shoot's folder: production.txt, breakdown.csv, and the dated files in notes/ and
// revisions/.
import file_details
import io
import time
import ./credit
import ./input { Mistake }
import ./production { Production }
import ./report { Report }
import ./sheets
import ./shoot { BadNotes, Event, Notes, Revision, Script }
import ./warnings

pub data Reading { report: Report, warnings: List<Text> }

pub data BadFile { message: Text }

// A day's notes, or else a revision. They sort by date, with a date's revision before its notes.
data DatedFile { date: time.Date, is_notes: Bool }

DatedFile is Ordered

pub fn read_production(shoot: Path) -> Production {
  read_file("{shoot}/production.txt", text => production.read(text))
}

// Each date is later than the one before, so none is there twice.
spec fn is_ascending(dates: [time.Date]) -> Bool {
  every i in 0..dates.size {
    every j in 0..i { dates[j] < dates[i] }
  }
}

spec fn has_file(names: [Text], date: time.Date) -> Bool { names.has("{date}.csv") }

spec fn has_placeholder(names: [Text], date: time.Date) -> Bool { names.has(".{date}.csv.icloud") }

// Reports on the day `wanted`, or else on the latest day with notes. Later files aren't read.
pub fn read_report(shoot: Path, title: Str, wanted: time.Date?) -> Reading {
  // The report has the notes of every day up to its date, and the revisions up to that date.
  claim if succeeds {
    last days_up_to(shoot, wanted) returned dates
      and dates.last() == result.report.date
      and result.report.day_number == dates.size
      and last revisions_up_to(shoot, result.report.date) returned revised
      and last read_history(shoot, earlier, revised) returned history
      and earlier == dates[..dates.size - 1]
      and last read_day(shoot, result.report.date) returned notes
      and last Notes.by_scene(gathered, todays_script) returned today
      and identical(gathered, notes)
      and identical(todays_script, result.report.ledger.script)
      and identical(result.report.today, today)
      and last read_script(shoot) returned script
      and last credit.replay(breakdown, replayed) returned ledger
      and identical(breakdown, script)
      and identical(replayed, history)
      and identical(result.report.ledger, ledger)
  }

  claim if succeeds and wanted is some(date) { result.report.date == date }

  script = read_script(shoot)
  dates = days_up_to(shoot, wanted)
  date = dates[dates.size - 1]

  revisions = revisions_up_to(shoot, date)
  history = read_history(shoot, dates[..dates.size - 1], revisions)
  ledger = credit.replay(script, history) catch e {
    fail match e {
      credit.BadRevision(bad) =>
        mistake_in(dated_file(revisions_folder(shoot), bad.date), bad.mistake)
      BadNotes(bad) => mistake_in_notes(shoot, bad)
    }
  }

  notes = read_day(shoot, date)
  today = notes.by_scene(ledger.script) catch bad { fail mistake_in_notes(shoot, bad) }
  report = Report { title, date, day_number: dates.size, ledger, today }
  Reading { warnings: warnings.about(report, notes, dates + revisions), report }
}

// Returns the days with notes, of which the last is the one to report on.
fn days_up_to(shoot: Path, wanted: time.Date?) -> List<time.Date> {
  // It has every day up to that one, once each and in order, and no others.
  claim if succeeds {
    last io.list_names(listed) returned names
      and listed == notes_folder(shoot)
      and is_ascending(result)
      and result.last() is some(today)
      and every date: time.Date {
        result.has(date) == (has_file(names, date) and date <= today)
      }
  }

  // It leaves out no day that iCloud has a placeholder for, unless an earlier day was asked for.
  claim if succeeds {
    last io.list_names returned names and every date: time.Date {
      not has_placeholder(names, date) or result.has(date) or (wanted else date) < date
    }
  }

  claim if succeeds and wanted is some(date) { result.last() == date }
  claim if succeeds and wanted is none {
    last io.list_names returned names
      and every date: time.Date { not has_file(names, date) or result.has(date) }
  }

  notes = notes_folder(shoot)
  names = io.list_names(notes)
  dates = dates_in(notes, names, "each day's notes")
  if first_day_in_icloud(names, dates) is some(absent) and absent <= (wanted else absent) {
    fail bad_file(notes, "download the notes for {absent}, which iCloud has taken off this disk")
  }

  date = wanted else dates.last() else fail bad_file(notes, "there are no notes yet")
  today = dates.find(date) else fail bad_file(notes, "there are no notes for {date}")
  copy dates[..today + 1]
}

fn revisions_up_to(shoot: Path, today: time.Date) -> List<time.Date> {
  // It has every revision up to today, even one that iCloud has a placeholder for, and no others.
  claim if succeeds {
    last io.exists(folder) returned exists
      and folder == revisions_folder(shoot)
      and if exists {
        last io.list_names(listed) returned names
          and listed == folder
          and is_ascending(result)
          and every date: time.Date {
            result.has(date) == (has_file(names, date) and date <= today)
              and (not has_placeholder(names, date) or result.has(date) or today < date)
          }
      } else {
        result.is_empty()
      }
  }

  revisions = revisions_folder(shoot)
  if not io.exists(revisions) { return [] }

  names = io.list_names(revisions)
  dates = dates_in(revisions, names, "each revision")
  if first_day_in_icloud(names, dates) is some(absent) and absent <= today {
    fail bad_file(
      revisions,
      "download the revision for {absent}, which iCloud has taken off this disk",
    )
  }

  dates.filter(date => date <= today)
}

fn read_script(shoot: Path) -> Script {
  claim if succeeds {
    last io.read_text returned text
      and last sheets.read_breakdown(text) returned script
      and identical(result, script)
  }

  read_file("{shoot}/breakdown.csv", text => sheets.read_breakdown(text))
}

fn read_history(shoot: Path, days: [time.Date], revisions: [time.Date]) -> List<Event> {
  // Each file is in its date's place, and one that can't be read is never passed over.
  spec listed = in_order(days, revisions)
  claim if succeeds {
    result.size == listed.size and every at, file in listed { was_read(shoot, file, result[at]) }
  }

  in_order(days, revisions).map(file => read_event(shoot, file))
}

fn in_order(days: [time.Date], revisions: [time.Date]) -> List<DatedFile> {
  // It has each of those files once, and no others.
  claim every file: DatedFile {
    result.count_of(file) == (if file.is_notes { days } else { revisions }).count_of(file.date)
  }

  // A revision comes after the notes of earlier dates, and before those of its own.
  claim every i in 0..result.size {
    every j in 0..i {
      result[j].date <= result[i].date
        and (result[j].date < result[i].date or result[i].is_notes or not result[j].is_notes)
    }
  }

  var files = days.map(date => DatedFile { date, is_notes: true })
  files += revisions.map(date => DatedFile { date, is_notes: false })
  files.sort()
  files
}

spec fn was_read(shoot: Path, file: DatedFile, event: Event) -> Bool {
  any read_event(folder, named) returned read {
    folder == shoot and named == file and identical(read, event)
  }
}

fn read_event(shoot: Path, file: DatedFile) -> Event {
  claim if succeeds {
    match result {
      :day(day) =>
        file.is_notes and last read_day(shoot, file.date) returned read and identical(day, read)
      :revision(revision) => not file.is_notes
        and last read_revision(shoot, file.date) returned read
        and identical(revision, read)
    }
  }

  if file.is_notes {
    :day(read_day(shoot, file.date))
  } else {
    :revision(read_revision(shoot, file.date))
  }
}

fn read_day(shoot: Path, date: time.Date) -> Notes {
  // It's what the sheet reader makes of the whole of that date's file.
  claim if succeeds {
    last io.read_text(path, _) returned text
      and path == dated_file(notes_folder(shoot), date)
      and last sheets.read_notes(text, date) returned day
      and identical(result, day)
  }

  read_file(dated_file(notes_folder(shoot), date), text => sheets.read_notes(text, date))
}

fn read_revision(shoot: Path, date: time.Date) -> Revision {
  claim if succeeds {
    last io.read_text(path, _) returned text
      and path == dated_file(revisions_folder(shoot), date)
      and last sheets.read_revision(text, date) returned revision
      and identical(result, revision)
  }

  read_file(dated_file(revisions_folder(shoot), date), text => sheets.read_revision(text, date))
}

fn notes_folder(shoot: Path) -> Path { "{shoot}/notes" }

fn revisions_folder(shoot: Path) -> Path { "{shoot}/revisions" }

fn dated_file(folder: Path, date: time.Date) -> Path { "{folder}/{date}.csv" }

// Says whether saving to this path would overwrite one of the shoot's files, or add to its folders.
pub fn is_input(shoot: Path, path: Path) -> Bool {
  if io.stat(path)?.kind is some(:pipe | :socket) { return false }

  // A save follows a link, even to a file that isn't there yet.
  io.is_same_file(path, "{shoot}/production.txt")
    or io.is_same_file(path, "{shoot}/breakdown.csv")
    or io.is_within(file_details.resolve_link(path), notes_folder(shoot))
    or io.is_within(file_details.resolve_link(path), revisions_folder(shoot))
}

// A misnamed file is refused, since passing over it would leave its pages out of the totals.
fn dates_in(folder: Path, names: [Text], contents: Str) -> List<time.Date> {
  claim succeeds == every name in names { is_clutter(name) or date_in_name(name) is not none }
  claim if succeeds {
    is_ascending(result) and every date: time.Date { result.has(date) == has_file(names, date) }
  }

  var dates = List<time.Date>()
  for name in names {
    if is_clutter(name) { continue }
    date = date_in_name(name)
      else fail bad_file("{folder}/{name}", "name {contents} by its date, as in 2027-01-04.csv")
    dates.push(date)
  }

  // Nothing promises that a listing has each name once, if the folder changes while it's read.
  dates.sort()
  dates.dedup()
  dates
}

fn date_in_name(name: Str) -> time.Date? {
  // A date has just one name, so two files can't be for the same day.
  claim every date: time.Date { (result == date) == (name == "{date}.csv") }

  time.Date.parse(try name.strip_suffix(".csv"))
}

// Returns the earliest day that has iCloud's placeholder and isn't among the dates on the disk.
fn first_day_in_icloud(names: [Text], dates: [time.Date]) -> time.Date? {
  claim if result is some(first) { has_placeholder(names, first) and not dates.has(first) }
  claim every date: time.Date {
    if has_placeholder(names, date) and not dates.has(date) {
      result is some(first) and first <= date
    }
  }

  on_disk = Set.of(dates)
  names.filter_map(name => date_in_placeholder(name)).filter(date => not on_disk.has(date)).min()
}

fn date_in_placeholder(name: Str) -> time.Date? {
  claim every date: time.Date { (result == date) == (name == ".{date}.csv.icloud") }

  date_in_name(try (try name.strip_prefix(".")).strip_suffix(".icloud"))
}

// Hidden files, and the locks and backups that spreadsheets and editors leave beside a file.
fn is_clutter(name: Str) -> Bool {
  claim every date: time.Date { not result or name != "{date}.csv" }

  name.starts_with(".") or name.starts_with("~$") or name.ends_with("~")
}

fn read_file<T: Owned>(path: Path, parse: fn(Str) -> T fails Mistake) -> T {
  text = io.read_text(path) catch io.Error { reason: :not_utf8, .. } {
    fail bad_file(path, "save this file as UTF-8, which a spreadsheet calls CSV UTF-8")
  }

  parse(text) catch mistake { fail mistake_in(path, mistake) }
}

fn mistake_in_notes(shoot: Path, bad: BadNotes) -> BadFile {
  mistake_in(dated_file(notes_folder(shoot), bad.date), bad.mistake)
}

fn mistake_in(path: Path, mistake: Mistake) -> BadFile {
  place = if mistake.line is some(line) { "line {line}: " } else { "" }
  bad_file(path, place + mistake.message)
}

fn bad_file(path: Path, message: Str) -> BadFile {
  BadFile { message: "{path.display()}: {message}" }
}
