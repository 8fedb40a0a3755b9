// Reads a shoot's folder: production.txt, breakdown.csv, and the dated files in notes/ and
// revisions/.
import file_details
import io
import time
import ./input { Mistake }
import ./ledger { BadRevision, replay }
import ./production { Production }
import ./report { Report }
import ./sheets
import ./shoot { BadNotes, Event, Notes, Script }
import ./warnings

// What comes of reading a shoot's folder.
pub data Reading { report: Report, warnings: List<Text> }

pub data BadFile { message: Text }

// The two kinds of dated file. A revision applies from the start of its date, so its turn is first.
table Kind | turn: Int | each_one: Str      | this_one: Str {
  revision | 1         | "each revision"    | "the revision"
  notes    | 2         | "each day's notes" | "the notes"
}

data DatedFile { date: time.Date, kind: Kind }

// The names are written out, since a Path refuses a link that leaves the shoot if its name is data.
fn Kind.folder(self, shoot: Path) -> Path {
  match self {
    :revision => "{shoot}/revisions"
    :notes => "{shoot}/notes"
  }
}

fn DatedFile.path(self, shoot: Path) -> Path { "{@kind.folder(shoot)}/{@date}.csv" }

pub fn read_production(shoot: Path) -> Production {
  read_file("{shoot}/production.txt", text => production.read(text))
}

// Each date is later than the one before, so none is there twice.
spec fn is_ascending(dates: [time.Date]) -> Bool {
  every i in 0..dates.size {
    every j in 0..i { dates[j] < dates[i] }
  }
}

spec fn has_file(names: [Text], date: time.Date) -> Bool { names.has("{date}.csv") }

spec fn has_placeholder(names: [Text], date: time.Date) -> Bool { names.has(".{date}.csv.icloud") }

// Reports on the day `wanted`, or else on the latest day with notes. Later files aren't read.
pub fn read_report(shoot: Path, title: Str, wanted: time.Date?) -> Reading {
  // The report has the notes of every day up to its date, and the revisions up to that date.
  claim if succeeds {
    last days_up_to(shoot, wanted) returned dates
      and dates.last() == result.report.date
      and result.report.day_number == dates.size
      and last revisions_up_to(shoot, result.report.date) returned revised
      and last read_history(shoot, earlier, revised) returned history
      and earlier == dates[..dates.size - 1]
      and last read_event(shoot, todays_file) returned :notes(notes)
      and todays_file == DatedFile { date: result.report.date, kind: :notes }
      and last Notes.by_scene(gathered, todays_script) returned today
      and identical(gathered, notes)
      and identical(todays_script, result.report.ledger.script)
      and identical(result.report.today, today)
      and last read_script(shoot) returned script
      and last replay(breakdown, replayed) returned ledger
      and identical(breakdown, script)
      and identical(replayed, history)
      and identical(result.report.ledger, ledger)
  }

  claim if succeeds and wanted is some(date) { result.report.date == date }

  script = read_script(shoot)
  dates = days_up_to(shoot, wanted)
  date = dates[dates.size - 1]

  revisions = revisions_up_to(shoot, date)
  history = read_history(shoot, dates[..dates.size - 1], revisions)
  ledger = replay(script, history) catch e {
    fail match e {
      BadRevision(bad) => mistake_in_dated(shoot, :revision, bad.date, bad.mistake)
      BadNotes(bad) => mistake_in_dated(shoot, :notes, bad.date, bad.mistake)
    }
  }

  :notes(notes) = read_event(shoot, DatedFile { date, kind: :notes })
    else panic("a file in notes/ is read as notes")
  today = notes.by_scene(ledger.script) catch bad {
    fail mistake_in_dated(shoot, :notes, bad.date, bad.mistake)
  }

  report = Report { title, date, day_number: dates.size, ledger, today }
  Reading { warnings: warnings.about(report, notes, dates + revisions), report }
}

// Returns the days with notes, of which the last is the one to report on.
fn days_up_to(shoot: Path, wanted: time.Date?) -> List<time.Date> {
  claim if succeeds {
    last dates_up_to(shoot, :notes, wanted) returned dates
      and result == dates
      and result.last() is some(today)
      and today == (wanted else today)
  }

  dates = dates_up_to(shoot, :notes, wanted)
  notes = Kind.notes.folder(shoot)
  today = wanted else dates.last() else fail bad_file(notes, "there are no notes yet")
  if dates.last() != today { fail bad_file(notes, "there are no notes for {today}") }
  dates
}

fn revisions_up_to(shoot: Path, today: time.Date) -> List<time.Date> {
  claim if succeeds {
    last io.exists(folder) returned exists
      and folder == Kind.revision.folder(shoot)
      and if exists {
        last dates_up_to(shoot, :revision, today) returned dates and result == dates
      } else {
        result.is_empty()
      }
  }

  if io.exists(Kind.revision.folder(shoot)) { dates_up_to(shoot, :revision, today) } else { [] }
}

// Without a limit, any date will do.
fn is_up_to(date: time.Date, limit: time.Date?) -> Bool { date <= (limit else date) }

fn dates_up_to(shoot: Path, kind: Kind, limit: time.Date?) -> List<time.Date> {
  // It has the date of every file up to the limit, once each and in order, and no others.
  claim if succeeds {
    last io.list_names(listed) returned names
      and listed == kind.folder(shoot)
      and is_ascending(result)
      and every date: time.Date {
        result.has(date) == (has_file(names, date) and date <= (limit else date))
      }
  }

  // It leaves out no date up to the limit that iCloud has a placeholder for.
  claim if succeeds {
    last io.list_names returned names and every date: time.Date {
      not has_placeholder(names, date) or result.has(date) or (limit else date) < date
    }
  }

  folder = kind.folder(shoot)
  names = io.list_names(folder)
  dates = dates_in(folder, names, kind)
  if first_date_in_icloud(names, dates) is some(absent) and is_up_to(absent, limit) {
    fail bad_file(
      folder,
      "download {kind.this_one} for {absent}, which iCloud has taken off this disk",
    )
  }

  dates.filter(date => is_up_to(date, limit))
}

fn read_script(shoot: Path) -> Script {
  claim if succeeds {
    last io.read_text returned text
      and last sheets.read_breakdown(text) returned script
      and identical(result, script)
  }

  read_file("{shoot}/breakdown.csv", text => sheets.read_breakdown(text))
}

fn read_history(shoot: Path, days: [time.Date], revisions: [time.Date]) -> List<Event> {
  // Each file is in its date's place, and one that can't be read is never passed over.
  spec listed = in_order(days, revisions)
  claim if succeeds {
    result.size == listed.size and every at, file in listed { was_read(shoot, file, result[at]) }
  }

  in_order(days, revisions).map(file => read_event(shoot, file))
}

fn in_order(days: [time.Date], revisions: [time.Date]) -> List<DatedFile> {
  // It has each of those files once, and no others.
  claim every file: DatedFile {
    result.count_of(file)
      == (if file.kind == :notes { days } else { revisions }).count_of(file.date)
  }

  // A revision comes after the notes of earlier dates, and before those of its own.
  claim every i in 0..result.size {
    every j in 0..i {
      result[j].date <= result[i].date
        and (result[j].date < result[i].date
          or result[i].kind == :notes
          or result[j].kind == :revision)
    }
  }

  var files = days.map(date => DatedFile { date, kind: :notes })
  files += revisions.map(date => DatedFile { date, kind: :revision })
  files.sort_by(file => (file.date, file.kind.turn))
  files
}

spec fn was_read(shoot: Path, file: DatedFile, event: Event) -> Bool {
  any read_event(folder, named) returned read {
    folder == shoot and named == file and identical(read, event)
  }
}

fn read_event(shoot: Path, file: DatedFile) -> Event {
  // It's what the reader for its kind of sheet makes of the whole of that file.
  claim if succeeds {
    last io.read_text(path, _) returned text and path == file.path(shoot) and match result {
      :revision(revision) => file.kind == :revision
        and last sheets.read_revision(text, file.date) returned read
        and identical(revision, read)
      :notes(notes) => file.kind == :notes
        and last sheets.read_notes(text, file.date) returned read
        and identical(notes, read)
    }
  }

  read_file(file.path(shoot), text => match file.kind {
    :revision => Event.revision(sheets.read_revision(text, file.date))
    :notes => Event.notes(sheets.read_notes(text, file.date))
  })
}

// Says whether saving to this path would overwrite one of the shoot's files, or add to its folders.
pub fn is_input(shoot: Path, path: Path) -> Bool {
  if io.stat(path)?.kind is some(:pipe | :socket) { return false }

  // A save follows a link, even to a file that isn't there yet.
  io.is_same_file(path, "{shoot}/production.txt")
    or io.is_same_file(path, "{shoot}/breakdown.csv")
    or io.is_within(file_details.resolve_link(path), Kind.notes.folder(shoot))
    or io.is_within(file_details.resolve_link(path), Kind.revision.folder(shoot))
}

// A misnamed file is refused, since passing over it would leave its pages out of the totals.
fn dates_in(folder: Path, names: [Text], kind: Kind) -> List<time.Date> {
  claim succeeds == every name in names { is_clutter(name) or date_in_name(name) is not none }
  claim if succeeds {
    is_ascending(result) and every date: time.Date { result.has(date) == has_file(names, date) }
  }

  var dates = List<time.Date>()
  for name in names {
    if is_clutter(name) { continue }
    date = date_in_name(name) else fail bad_file(
      "{folder}/{name}",
      "name {kind.each_one} by its date, as in 2027-01-04.csv",
    )
    dates.push(date)
  }

  // Nothing promises that a listing has each name once, if the folder changes while it's read.
  dates.sort()
  dates.dedup()
  dates
}

fn date_in_name(name: Str) -> time.Date? {
  // A date has just one name, so two files can't be for the same day.
  claim every date: time.Date { (result == date) == (name == "{date}.csv") }

  time.Date.parse(try name.strip_suffix(".csv"))
}

// Returns the earliest date that has iCloud's placeholder and isn't among the dates on the disk.
fn first_date_in_icloud(names: [Text], dates: [time.Date]) -> time.Date? {
  claim if result is some(first) { has_placeholder(names, first) and not dates.has(first) }
  claim every date: time.Date {
    if has_placeholder(names, date) and not dates.has(date) {
      result is some(first) and first <= date
    }
  }

  on_disk = Set.of(dates)
  names.filter_map(name => date_in_placeholder(name)).filter(date => not on_disk.has(date)).min()
}

fn date_in_placeholder(name: Str) -> time.Date? {
  claim every date: time.Date { (result == date) == (name == ".{date}.csv.icloud") }

  date_in_name(try (try name.strip_prefix(".")).strip_suffix(".icloud"))
}

// Hidden files, and the locks and backups that spreadsheets and editors leave beside a file.
fn is_clutter(name: Str) -> Bool {
  claim every date: time.Date { not result or name != "{date}.csv" }

  name.starts_with(".") or name.starts_with("~$") or name.ends_with("~")
}

fn read_file<T: Owned>(path: Path, parse: fn(Str) -> T fails Mistake) -> T {
  text = io.read_text(path) catch io.Error { reason: :not_utf8, .. } {
    fail bad_file(path, "save this file as UTF-8, which a spreadsheet calls CSV UTF-8")
  }

  parse(text) catch mistake { fail mistake_in(path, mistake) }
}

fn mistake_in_dated(shoot: Path, kind: Kind, date: time.Date, mistake: Mistake) -> BadFile {
  mistake_in(DatedFile { date, kind }.path(shoot), mistake)
}

fn mistake_in(path: Path, mistake: Mistake) -> BadFile {
  place = if mistake.line is some(line) { "line {line}: " } else { "" }
  bad_file(path, place + mistake.message)
}

fn bad_file(path: Path, message: Str) -> BadFile {
  BadFile { message: "{path.display()}: {message}" }
}
