// Reads a shoot's folder: production.txt, breakdown.csv, and a file in notes/ for each day.
import file_details
import io
import time
import ./credit
import ./input { Mistake }
import ./production { Production }
import ./report { Report }
import ./sheets
import ./shoot { Day, Event, Script }

pub data BadFile { message: Text }

pub fn read_production(shoot: Path) -> Production {
  read_file("{shoot}/production.txt", text => production.read(text))
}

// Each date is later than the one before, so none is there twice.
spec fn is_ascending(dates: [time.Date]) -> Bool {
  every i in 0..dates.size {
    every j in 0..i { dates[j] < dates[i] }
  }
}

spec fn has_notes(names: [Text], date: time.Date) -> Bool { names.has("{date}.csv") }

spec fn has_placeholder(names: [Text], date: time.Date) -> Bool { names.has(".{date}.csv.icloud") }

// Reports on the day `wanted`, or else on the latest day with notes. Later days aren't read.
pub fn read_report(shoot: Path, title: Str, wanted: time.Date?) -> Report {
  // The report has the notes of every day up to its date, once each and in order, and no others.
  claim if succeeds {
    last io.list_names(listed) returned names
      and last read_days(folder, dates) returned days
      and listed == notes_folder(shoot)
      and folder == listed
      and last credit.replay(_, earlier) returned ledger
      and identical(earlier + [Event.day(result.today)], days.map(day => Event.day(day)))
      and identical(result.ledger, ledger)
      and result.day_number == dates.size
      and is_ascending(dates)
      and dates.last() == result.date
      and every date: time.Date {
        dates.has(date) == (has_notes(names, date) and date <= result.date)
      }
  }

  // It leaves out no day that iCloud has a placeholder for, unless an earlier day was asked for.
  claim if succeeds {
    last io.list_names returned names
      and last read_days(_, dates) returned _
      and every date: time.Date {
        not has_placeholder(names, date) or dates.has(date) or (wanted else date) < date
      }
  }

  // Its script is what the sheet reader makes of the breakdown.
  claim if succeeds {
    last read_script(shoot) returned script and identical(result.ledger.script, script)
  }

  claim if succeeds and wanted is some(date) { result.date == date }
  claim if succeeds and wanted is none {
    last io.list_names returned names
      and every date: time.Date { not has_notes(names, date) or date <= result.date }
  }

  script = read_script(shoot)

  notes = notes_folder(shoot)
  names = io.list_names(notes)
  dates = shoot_dates(notes, names)
  if first_day_in_icloud(names, dates) is some(absent) and absent <= (wanted else absent) {
    fail bad_file(notes, "download the notes for {absent}, which iCloud has taken off this disk")
  }

  date = wanted else dates.last() else fail bad_file(notes, "there are no notes yet")
  today = dates.find(date) else fail bad_file(notes, "there are no notes for {date}")

  days = read_days(notes, dates[..today + 1])
  ledger = credit.replay(script, days[..today].map(day => Event.day(day))) catch _ {
    panic("no revisions are read yet")
  }

  Report { title, date, day_number: today + 1, ledger, today: days[today] }
}

fn read_script(shoot: Path) -> Script {
  claim if succeeds {
    last io.read_text returned text
      and last sheets.read_breakdown(text) returned script
      and identical(result, script)
  }

  read_file("{shoot}/breakdown.csv", text => sheets.read_breakdown(text))
}

fn read_days(notes: Path, dates: [time.Date]) -> List<Day> {
  // Each day is in its date's place, and one that can't be read is never passed over.
  claim if succeeds {
    result.size == dates.size and every at, date in dates { was_read(notes, date, result[at]) }
  }

  dates.map(date => read_day(notes, date))
}

spec fn was_read(notes: Path, date: time.Date, day: Day) -> Bool {
  any read_day(folder, named) returned read {
    folder == notes and named == date and identical(read, day)
  }
}

fn read_day(notes: Path, date: time.Date) -> Day {
  // It's what the sheet reader makes of the whole of that date's file.
  claim if succeeds {
    last io.read_text(path, _) returned text
      and path == notes_file(notes, date)
      and last sheets.read_notes(text) returned day
      and identical(result, day)
  }

  read_file(notes_file(notes, date), text => sheets.read_notes(text))
}

fn notes_folder(shoot: Path) -> Path { "{shoot}/notes" }

fn notes_file(notes: Path, date: time.Date) -> Path { "{notes}/{date}.csv" }

// Says whether saving to this path would overwrite one of the shoot's files, or add to its notes.
pub fn is_input(shoot: Path, path: Path) -> Bool {
  if io.stat(path)?.kind is some(:pipe | :socket) { return false }

  // A save follows a link, even to a file that isn't there yet.
  io.is_same_file(path, "{shoot}/production.txt")
    or io.is_same_file(path, "{shoot}/breakdown.csv")
    or io.is_within(file_details.resolve_link(path), notes_folder(shoot))
}

// A misnamed file is refused, since passing over it would leave a day's pages out of the totals.
fn shoot_dates(notes: Path, names: [Text]) -> List<time.Date> {
  claim succeeds == every name in names { is_clutter(name) or date_in_name(name) is not none }
  claim if succeeds {
    is_ascending(result) and every date: time.Date { result.has(date) == has_notes(names, date) }
  }

  var dates = List<time.Date>()
  for name in names {
    if is_clutter(name) { continue }
    date = date_in_name(name) else fail bad_file(
      "{notes}/{name}",
      "name each day's notes by its date, as in 2027-01-04.csv",
    )
    dates.push(date)
  }

  // Nothing promises that a listing has each name once, if the folder changes while it's read.
  dates.sort()
  dates.dedup()
  dates
}

fn date_in_name(name: Str) -> time.Date? {
  // A date has just one name, so two files can't be for the same day.
  claim every date: time.Date { (result == date) == (name == "{date}.csv") }

  time.Date.parse(try name.strip_suffix(".csv"))
}

// Returns the earliest day that has iCloud's placeholder and isn't among the dates on the disk.
fn first_day_in_icloud(names: [Text], dates: [time.Date]) -> time.Date? {
  claim if result is some(first) { has_placeholder(names, first) and not dates.has(first) }
  claim every date: time.Date {
    if has_placeholder(names, date) and not dates.has(date) {
      result is some(first) and first <= date
    }
  }

  on_disk = Set.of(dates)
  names.filter_map(name => date_in_placeholder(name)).filter(date => not on_disk.has(date)).min()
}

fn date_in_placeholder(name: Str) -> time.Date? {
  claim every date: time.Date { (result == date) == (name == ".{date}.csv.icloud") }

  date_in_name(try (try name.strip_prefix(".")).strip_suffix(".icloud"))
}

// Hidden files, and the locks and backups that spreadsheets and editors leave beside a file.
fn is_clutter(name: Str) -> Bool {
  claim every date: time.Date { not result or name != "{date}.csv" }

  name.starts_with(".") or name.starts_with("~$") or name.ends_with("~")
}

fn read_file<T: Owned>(path: Path, parse: fn(Str) -> T fails Mistake) -> T {
  text = io.read_text(path) catch io.Error { reason: :not_utf8, .. } {
    fail bad_file(path, "save this file as UTF-8, which a spreadsheet calls CSV UTF-8")
  }

  parse(text) catch mistake {
    place = if mistake.line is some(line) { "line {line}: " } else { "" }
    fail bad_file(path, place + mistake.message)
  }
}

fn bad_file(path: Path, message: Str) -> BadFile {
  BadFile { message: "{path.display()}: {message}" }
}
