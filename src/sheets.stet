// Reads the breakdown, its revisions and the scene notes, which are CSV files with a row of
// headings.
import csv
import time
import unicode
import ./input { Mistake }
import ./pages { Eighths }
import ./shoot { Change, Note, NoteRow, Notes, Revision, Scene, SceneNumber, Script }

// A row's cells by their headings. It has every heading, even if the row was cut short. The cells
// of any columns with no heading are joined, under "".
type Row { line: Int, cells: Map<Text, Text> }

type Sheet = breakdown | revision | notes

const separators: List<csv.Separator> = [',', ';', '\t', '|']
const line_breaks = ascii_set("\r\n")

// After an odd number of quotes, a quote is inside a cell or at its end.
spec fn opens_cell(text: [u8], at: Int, separator: u8) -> Bool {
  0 <= at < text.size
    and text[at] == '"'
    and text[..at].count(byte => byte == '"') % 2 == 0
    and (at == 0 or text[at - 1] == separator or text[at - 1] == '\n')
}

// Only spaces come before the next separator, or the end of the line.
spec fn is_left_blank(rest: [u8], separator: u8) -> Bool {
  rest.first_where(byte => byte != ' ') is not some(next)
    or next == separator
    or next == '\r'
    or next == '\n'
}

spec fn is_ditto(text: [u8], at: Int, separator: u8) -> Bool {
  opens_cell(text, at, separator) and is_left_blank(text[at + 1..], separator)
}

spec fn is_free_of_dittos(text: Str, separator: u8) -> Bool {
  every at: Int {
    not is_ditto(text.trim_prefix("\u{feff}").bytes, at, separator)
  }
}

pub fn read_breakdown(text: Str) -> Script {
  claim if succeeds { is_free_of_dittos(text, separator_of(text, :breakdown)) }

  var script = Script.new()
  for row in read_rows(text, :breakdown) {
    number = row.scene_number()
    scene = Scene { length: row.page_count(), description: row.cell("description") }
    script.add(number, scene) catch problem { fail row.mistake(problem.message) }
  }

  if script.scenes.is_empty() { fail Mistake { line: none, message: "there are no scenes" } }
  script
}

pub fn read_revision(text: Str, date: time.Date) -> Revision {
  claim if succeeds { result.date == date }
  claim if succeeds { is_free_of_dittos(text, separator_of(text, :revision)) }
  claim if succeeds {
    last check_headings(headings, _) returned _ and not headings.has("complete")
  }

  var revision = Revision.new(date)
  for row in read_rows(text, :revision) {
    number = row.scene_number()
    change = Change {
      line: row.line,
      length: row.new_length(),
      description: row.cell("description"),
    }

    revision.add(number, change) catch problem { fail row.mistake(problem.message) }
  }

  revision
}

pub fn read_notes(text: Str, date: time.Date) -> Notes {
  claim if succeeds { is_free_of_dittos(text, separator_of(text, :notes)) }

  var notes = Notes.new(date)
  for row in read_rows(text, :notes) {
    name = row.scene_number()
    var note = Note { shot: row.page_count(), is_complete: row.is_complete() }
    if not row.cell("remarks").is_empty() { note.remarks.push(row.cell("remarks")) }
    notes.add(NoteRow { line: row.line, name, note })
    if row.may_hide_remarks() { notes.may_hide_remarks = true }
  }

  notes
}

fn read_rows(text: Str, sheet: Sheet) -> List<Row> {
  claim if succeeds { is_free_of_dittos(text, separator_of(text, sheet)) }

  separator = separator_of(text, sheet)
  check_for_dittos(text.trim_prefix("\u{feff}"), separator, sheet)

  var reader = csv.reader(text, separator), rows = List<Row>()
  headings = (next_cells(edit reader, separator, sheet) else []).map(cell => cell.lower_ascii())
  check_headings(headings, sheet)

  while next_cells(edit reader, separator, sheet) is some(cells) {
    var row = Row { line: reader.line, cells: Map() }
    for at, heading in headings {
      row.cells.get_or_insert(heading, "").add(cells.get(at) else "")
    }

    if cells.size > headings.size {
      fail row.mistake("there are more cells than headings, so a comma may need quotes around it")
    }

    rows.push(row)
  }

  rows
}

// To a CSV reader, a ditto mark opens a cell that runs on to the next quote, wherever that is.
fn check_for_dittos(text: Str, separator: csv.Separator, sheet: Sheet) {
  ditto = find_ditto(text, separator) else return

  // Reading as far as the mark finds where its row begins, or else a stray quote before it.
  readable = text.first_bytes(ditto) + "ditto"
  var reader = csv.reader(readable, separator), line = 1
  while next_cells(edit reader, separator, sheet) is not none { line = reader.line }
  fail Mistake {
    line,
    message: "a quote by itself looks like a ditto mark, so write out what it stands for",
  }
}

fn find_ditto(text: [u8], separator: u8) -> Int? {
  claim match result {
    some(first) => is_ditto(text, first, separator)
      and every at in 0..first { not is_ditto(text, at, separator) }
    none => every at: Int { not is_ditto(text, at, separator) }
  }

  var is_quoted = false
  for at, byte in text {
    invariant is_quoted == (text[..at].count(earlier => earlier == '"') % 2 == 1)

    if byte != '"' { continue }
    if not is_quoted and (at == 0 or text[at - 1] == separator or text[at - 1] == '\n') {
      next = text.get(text.skip(at + 1, " ")) else return at
      if next == separator or line_breaks.has(next) { return at }
    }

    is_quoted = not is_quoted
  }

  none
}

// The headings settle it. The guess only serves to explain what's wrong with them.
fn separator_of(text: Str, sheet: Sheet) -> csv.Separator {
  for separator in separators {
    var reader = csv.reader(text, separator)
    headings = next_cells(edit reader, separator, sheet) catch _ { continue }
    if (headings else []).any(cell => cell.equals_no_case_ascii("scene")) { return separator }
  }

  csv.guess_separator(text)
}

// Returns the next row that isn't blank, without the empty cells that a spreadsheet pads it with.
fn next_cells(edit reader: csv.Reader, separator: csv.Separator, sheet: Sheet) -> List<Text>? {
  while reader.next() catch e { fail Mistake { line: e.line, message: "{e.kind.message()}" } } {
    if reader.row.any(cell => holds_a_row(cell, separator, sheet)) {
      fail Mistake {
        line: reader.line,
        message: "a quote seems to take in the next row, so remove it or put its cell on one line",
      }
    }

    var cells = reader.row.map(cell => input.one_line(cell))
    last_filled = cells.find_last_where(cell => not cell.is_empty()) else continue
    cells.truncate(last_filled + 1)
    return cells
  }

  none
}

// Two stray quotes, as in `"Cut` and `7"`, make one valid cell of everything between them. Unlike a
// remark of several lines, it then has a row's page count, and in the notes its yes or no.
fn holds_a_row(cell: Str, separator: csv.Separator, sheet: Sheet) -> Bool {
  lines = cell.split_in(line_breaks)
  if lines.size == 1 or not cell.has(separator) { return false }

  pieces = lines.flat_map(line => line.split(separator).map(piece => input.one_line(piece)))
  has_pages = pieces.any(piece => pages.parse(piece) is not none)
  match sheet {
    :breakdown => has_pages
    :revision => has_pages or pieces.any(piece => says_omit(piece))
    :notes => has_pages and pieces.any(piece => parse_yes_or_no(piece) is not none)
  }
}

fn check_headings(headings: [Text], sheet: Sheet) {
  if sheet == :revision and headings.has("complete") {
    fail Mistake {
      line: none,
      message: "this looks like a day's notes, since it has the heading \"complete\", "
        + "so move it to notes/ or else remove that column",
    }
  }

  required: List<Str> = if sheet == :notes { ["scene", "complete"] } else { ["scene"] }
  for heading in required {
    if not headings.has(heading) {
      fail Mistake { line: none, message: "the first row needs the heading \"{heading}\"" }
    }
  }

  if headings.has("pages") == headings.has("eighths") {
    fail Mistake { line: none, message: `the first row needs either "pages" or "eighths"` }
  }

  var seen = Set<Text>()
  for heading in headings {
    if not heading.is_empty() and not seen.add(heading) {
      fail Mistake { line: none, message: "the heading \"{heading}\" appears twice" }
    }
  }
}

fn Row.mistake(self, message: Str) -> Mistake { Mistake { line: @line, message } }

// A column that the sheet doesn't have is as good as empty.
fn Row.cell(self, heading: Str) -> Str { @cells.get(heading) else "" }

fn Row.scene_number(self) -> SceneNumber {
  if @cell("scene").is_empty() { fail @mistake("the scene is missing") }
  number = unicode.upper(@cell("scene"))
  if shoot.names_a_total(number) {
    fail @mistake("remove this row of totals, or it would be counted as a scene")
  }

  number
}

fn Row.page_count(self) -> Eighths {
  if @cells.get("eighths") is some(eighths) {
    return pages.parse_eighths(eighths)
      else fail @mistake("expected a number of eighths such as 19, not \"{eighths}\"")
  }

  pages.parse(@cell("pages"))
    else fail @mistake("expected pages such as 2 3/8, 3/8 or 2, not \"{@cell("pages")}\"")
}

// Returns none if the row omits its scene.
fn Row.new_length(self) -> Eighths? {
  if says_omit(@cell("pages")) or says_omit(@cell("eighths")) { return none }
  @page_count()
}

fn says_omit(text: Str) -> Bool { text.lower_ascii() is "omit" | "omitted" }

fn Row.is_complete(self) -> Bool {
  parse_yes_or_no(@cell("complete"))
    else fail @mistake("expected yes or no under \"complete\", not \"{@cell("complete")}\"")
}

fn Row.may_hide_remarks(self) -> Bool {
  if @cells.has("remarks") { return false }
  @cells.any((heading, cell) => {
    not cell.is_empty() and heading is not "scene" | "pages" | "eighths" | "complete"
  })
}

fn parse_yes_or_no(text: Str) -> Bool? {
  match text.lower_ascii() {
    "yes" | "y" => true
    "no" | "n" => false
    else => none
  }
}
