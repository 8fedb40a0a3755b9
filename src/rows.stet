// Splits a CSV file into rows under its headings. It finds the separator, and refuses ditto marks
// and stray quotes. What the rows mean is left to sheets.stet.
import csv
import ./input { Mistake }

pub type Row {
  pub readonly line: Int,
  // The cells by their headings. It has every heading, even if the row was cut short.
  cells: Map<Text, Text> = Map(),
  has_text_with_no_heading: Bool = false,
}

// Says whether these pieces of text look like one of the sheet's rows. See `holds_a_row`.
type RowTest = fn([Text]) -> Bool

// A sheet that's been read as far as its headings, which are in lower case.
pub type Sheet {
  pub readonly headings: List<Text>,
  pub readonly separator: csv.Separator,
  reader: csv.Reader,
  is_row: RowTest,
}

const separators: List<csv.Separator> = [',', ';', '\t', '|']
const line_breaks = ascii_set("\r\n")

// After an odd number of quotes, a quote is inside a cell or at its end.
spec fn opens_cell(text: [u8], at: Int, separator: u8) -> Bool {
  0 <= at < text.size
    and text[at] == '"'
    and text[..at].count(byte => byte == '"') % 2 == 0
    and (at == 0 or text[at - 1] == separator or text[at - 1] == '\n')
}

// Only spaces come before the next separator, or the end of the line.
spec fn is_left_blank(rest: [u8], separator: u8) -> Bool {
  rest.first_where(byte => byte != ' ') is not some(next)
    or next == separator
    or next == '\r'
    or next == '\n'
}

spec fn is_ditto(text: [u8], at: Int, separator: u8) -> Bool {
  opens_cell(text, at, separator) and is_left_blank(text[at + 1..], separator)
}

pub spec fn is_free_of_dittos(text: Str, separator: u8) -> Bool {
  every at: Int {
    not is_ditto(text.trim_prefix("\u{feff}").bytes, at, separator)
  }
}

pub fn open(text: Str, take is_row: RowTest) -> Sheet {
  claim if succeeds {
    last separator_of(text, _) returned result.separator
      and is_free_of_dittos(text, result.separator)
  }

  separator = separator_of(text, is_row)
  check_for_dittos(text.trim_prefix("\u{feff}"), separator, is_row)

  var reader = csv.reader(text, separator)
  headings = (next_cells(edit reader, separator, is_row) else []).map(cell => cell.lower_ascii())
  Sheet { headings, separator, reader, is_row }
}

pub fn Sheet.read_rows(take self) -> List<Row> {
  var rows = List<Row>()
  while next_cells(edit @reader, @separator, @is_row) is some(cells) {
    var row = Row { line: @reader.line }
    if cells.size > @headings.size {
      fail row.mistake("there are more cells than headings, so a comma may need quotes around it")
    }

    for at, heading in @headings {
      cell = cells.get(at) else ""
      if not heading.is_empty() {
        row.cells[heading] = cell
      } else if not cell.is_empty() {
        row.has_text_with_no_heading = true
      }
    }

    rows.push(row)
  }

  rows
}

pub fn Row.mistake(self, message: Str) -> Mistake { Mistake { line: @line, message } }

pub fn Row.has_column(self, heading: Str) -> Bool { @cells.has(heading) }

// A column that the sheet doesn't have is as good as empty.
pub fn Row.cell(self, heading: Str) -> Str { @cells.get(heading) else "" }

// Says whether the row has text in any column but these, including one with no heading.
pub fn Row.has_text_outside(self, headings: [Str]) -> Bool {
  @has_text_with_no_heading
    or @cells.any((heading, cell) => not cell.is_empty() and not headings.has(heading))
}

// The headings settle it. The guess only serves to explain what's wrong with them.
fn separator_of(text: Str, is_row: RowTest) -> csv.Separator {
  for separator in separators {
    var reader = csv.reader(text, separator)
    headings = next_cells(edit reader, separator, is_row) catch _ { continue }
    if (headings else []).any(cell => cell.equals_no_case_ascii("scene")) { return separator }
  }

  csv.guess_separator(text)
}

// Returns the next row that isn't blank, without the empty cells that a spreadsheet pads it with.
fn next_cells(edit reader: csv.Reader, separator: csv.Separator, is_row: RowTest) -> List<Text>? {
  while reader.next() catch e { fail Mistake { line: e.line, message: "{e.kind.message()}" } } {
    if reader.row.any(cell => holds_a_row(cell, separator, is_row)) {
      fail Mistake {
        line: reader.line,
        message: "a quote seems to take in the next row, so remove it or put its cell on one line",
      }
    }

    var cells = reader.row.map(cell => input.one_line(cell))
    last_filled = cells.find_last_where(cell => not cell.is_empty()) else continue
    cells.truncate(last_filled + 1)
    return cells
  }

  none
}

// Two stray quotes, as in `"Cut` and `7"`, make one valid cell of everything between them. Unlike a
// remark of several lines, it then splits into pieces that look like a row.
fn holds_a_row(cell: Str, separator: csv.Separator, is_row: RowTest) -> Bool {
  lines = cell.split_in(line_breaks)
  if lines.size == 1 or not cell.has(separator) { return false }

  is_row(lines.flat_map(line => line.split(separator).map(piece => input.one_line(piece))))
}

// To a CSV reader, a ditto mark opens a cell that runs on to the next quote, wherever that is.
fn check_for_dittos(text: Str, separator: csv.Separator, is_row: RowTest) {
  ditto = find_ditto(text, separator) else return

  // Reading as far as the mark finds where its row begins, or else a stray quote before it. A word
  // stands in for the mark, or a row with no text before it would be passed over as blank.
  readable = text.first_bytes(ditto) + "word"
  var reader = csv.reader(readable, separator), line = 1
  while next_cells(edit reader, separator, is_row) is not none { line = reader.line }
  fail Mistake {
    line,
    message: "a quote by itself looks like a ditto mark, so write out what it stands for",
  }
}

fn find_ditto(text: [u8], separator: u8) -> Int? {
  claim match result {
    some(first) => is_ditto(text, first, separator)
      and every at in 0..first { not is_ditto(text, at, separator) }
    none => every at: Int { not is_ditto(text, at, separator) }
  }

  var is_quoted = false
  for at, byte in text {
    invariant is_quoted == (text[..at].count(earlier => earlier == '"') % 2 == 1)

    if byte != '"' { continue }
    if not is_quoted and (at == 0 or text[at - 1] == separator or text[at - 1] == '\n') {
      next = text.get(text.skip(at + 1, " ")) else return at
      if next == separator or line_breaks.has(next) { return at }
    }

    is_quoted = not is_quoted
  }

  none
}
