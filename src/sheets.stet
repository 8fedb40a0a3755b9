// What the three kinds of sheet mean: the breakdown, a revision and a day's notes.
import time
import unicode
import ./input { Mistake }
import ./pages { Eighths }
import ./rows { Row }
import ./shoot { Note, NoteRow, Notes, Revision, RevisionRow, Scene, SceneNumber, Script }

// The text has no ditto mark, going by the separator that it was read with.
spec fn has_no_dittos(text: Str) -> Bool {
  last rows.open(text, _) returned sheet and rows.is_free_of_dittos(text, sheet.separator)
}

pub fn read_breakdown(text: Str) -> Script {
  claim if succeeds { has_no_dittos(text) }

  sheet = rows.open(text, looks_like_breakdown)
  prove has_no_dittos(text)
  check_headings(sheet.headings, required: ["scene"])

  var script = Script.new()
  for row in sheet.read_rows() {
    number = scene_number(row)
    scene = Scene { length: page_count(row), description: row.cell("description") }
    script.add(number, scene) catch problem { fail row.mistake(problem.message) }
  }

  if script.scenes.is_empty() { fail Mistake { line: none, message: "there are no scenes" } }
  script
}

pub fn read_revision(text: Str, date: time.Date) -> Revision {
  claim if succeeds { result.date == date }
  claim if succeeds { has_no_dittos(text) }
  claim if succeeds {
    last check_headings(headings, _) returned _ and not headings.has("complete")
  }

  sheet = rows.open(text, looks_like_revision)
  prove has_no_dittos(text)
  if sheet.headings.has("complete") {
    fail Mistake {
      line: none,
      message: "this looks like a day's notes, since it has the heading \"complete\", "
        + "so move it to notes/ or else remove that column",
    }
  }

  check_headings(sheet.headings, required: ["scene"])

  var revision = Revision.new(date)
  for row in sheet.read_rows() {
    number = scene_number(row)
    revision_row = RevisionRow {
      line: row.line,
      length: new_length(row),
      description: row.cell("description"),
    }

    revision.add(number, revision_row) catch problem { fail row.mistake(problem.message) }
  }

  revision
}

pub fn read_notes(text: Str, date: time.Date) -> Notes {
  claim if succeeds { has_no_dittos(text) }

  sheet = rows.open(text, looks_like_notes)
  prove has_no_dittos(text)
  check_headings(sheet.headings, required: ["scene", "complete"])

  has_remarks = sheet.headings.has("remarks")
  typed = sheet.read_rows()
  may_hide_remarks = not has_remarks
    and typed.any(row => row.has_text_outside(["scene", "pages", "eighths", "complete"]))

  var notes = Notes.new(date, may_hide_remarks)
  for row in typed {
    name = scene_number(row)
    var note = Note { shot: page_count(row), is_complete: is_complete(row) }
    if not row.cell("remarks").is_empty() { note.remarks.push(row.cell("remarks")) }
    notes.add(NoteRow { line: row.line, name, note })
  }

  notes
}

// These three tell rows that stray quotes have taken in from a cell that just has several lines.
fn looks_like_breakdown(cells: [Text]) -> Bool { has_page_count(cells) }

fn looks_like_revision(cells: [Text]) -> Bool {
  has_page_count(cells) or cells.any(cell => says_omit(cell))
}

fn looks_like_notes(cells: [Text]) -> Bool {
  has_page_count(cells) and cells.any(cell => parse_yes_or_no(cell) is not none)
}

fn has_page_count(cells: [Text]) -> Bool { cells.any(cell => pages.parse(cell) is not none) }

fn check_headings(headings: [Text], required: [Str]) {
  for heading in required {
    if not headings.has(heading) {
      fail Mistake { line: none, message: "the first row needs the heading \"{heading}\"" }
    }
  }

  if headings.has("pages") == headings.has("eighths") {
    fail Mistake { line: none, message: `the first row needs either "pages" or "eighths"` }
  }

  var seen = Set<Text>()
  for heading in headings {
    if not heading.is_empty() and not seen.add(heading) {
      fail Mistake { line: none, message: "the heading \"{heading}\" appears twice" }
    }
  }
}

fn scene_number(row: Row) -> SceneNumber {
  if row.cell("scene").is_empty() { fail row.mistake("the scene is missing") }
  number = unicode.upper(row.cell("scene"))
  if shoot.names_a_total(number) {
    fail row.mistake("remove this row of totals, or it would be counted as a scene")
  }

  number
}

fn page_count(row: Row) -> Eighths {
  if row.has_column("eighths") {
    eighths = row.cell("eighths")
    return pages.parse_eighths(eighths)
      else fail row.mistake("expected a number of eighths such as 19, not \"{eighths}\"")
  }

  pages.parse(row.cell("pages"))
    else fail row.mistake("expected pages such as 2 3/8, 3/8 or 2, not \"{row.cell("pages")}\"")
}

// Returns none if the row omits its scene.
fn new_length(row: Row) -> Eighths? {
  if says_omit(row.cell("pages")) or says_omit(row.cell("eighths")) { return none }
  page_count(row)
}

fn says_omit(text: Str) -> Bool { text.lower_ascii() is "omit" | "omitted" }

fn is_complete(row: Row) -> Bool {
  parse_yes_or_no(row.cell("complete"))
    else fail row.mistake("expected yes or no under \"complete\", not \"{row.cell("complete")}\"")
}

fn parse_yes_or_no(text: Str) -> Bool? {
  match text.lower_ascii() {
    "yes" | "y" => true
    "no" | "n" => false
    else => none
  }
}
