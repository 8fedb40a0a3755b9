// Reads a shoot's folder: production.txt, breakdown.csv, and a file in notes/ for each day.
import io
import time
import ./input { Mistake }
import ./production { Production }
import ./report { Report }
import ./sheets

pub data BadFile { message: Text }

pub fn read_production(shoot: Path) -> Production {
  read_file("{shoot}/production.txt", text => production.read(text))
}

// Reports on the day `wanted`, or else on the latest day with notes. Later days aren't read.
pub fn read_report(shoot: Path, title: Str, wanted: time.Date?) -> Report {
  script = read_file("{shoot}/breakdown.csv", text => sheets.read_breakdown(text))

  notes: Path = "{shoot}/notes"
  dates = shoot_dates(notes)
  date = wanted else dates.last() else fail bad_file(notes, "there are no notes yet")
  today = dates.find(date) else fail bad_file(notes, "there are no notes for {date}")
  days =
    dates[..today + 1].map(day => read_file("{notes}/{day}.csv", text => sheets.read_notes(text)))

  Report { title, date, script, days }
}

// Says whether saving to this path would overwrite one of the shoot's files, or add to its notes.
pub fn is_input(shoot: Path, path: Path) -> Bool {
  io.is_same_file(path, "{shoot}/production.txt")
    or io.is_same_file(path, "{shoot}/breakdown.csv")
    or io.is_within(path, "{shoot}/notes")
}

// A misnamed file is refused, since passing over it would leave a day's pages out of the totals.
fn shoot_dates(notes: Path) -> List<time.Date> {
  var dates = List<time.Date>()
  for name in io.list_names(notes) {
    if is_clutter(name) { continue }
    date = date_in_name(name) else fail bad_file(
      "{notes}/{name}",
      "name each day's notes by its date, as in 2027-01-04.csv",
    )
    dates.push(date)
  }

  dates.sorted()
}

fn date_in_name(name: Str) -> time.Date? { time.Date.parse(try name.strip_suffix(".csv")) }

// Hidden files, and the locks and backups that spreadsheets and editors leave beside a file.
fn is_clutter(name: Str) -> Bool {
  name.starts_with(".") or name.starts_with("~$") or name.ends_with("~")
}

fn read_file<T: Owned>(path: Path, parse: fn(Str) -> T fails Mistake) -> T {
  text = io.read_text(path) catch io.Error { reason: :not_utf8, .. } {
    fail bad_file(path, "save this file as UTF-8, which a spreadsheet calls CSV UTF-8")
  }

  parse(text) catch mistake {
    place = if mistake.line is some(line) { "line {line}: " } else { "" }
    fail bad_file(path, place + mistake.message)
  }
}

fn bad_file(path: Path, message: Str) -> BadFile {
  BadFile { message: "{path.display()}: {message}" }
}
