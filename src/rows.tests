// These go through the three sheets' readers, to see that no row is lost on its way to them.
import ./sheets {
  Layout, Separator, breakdown_mistake, day_of, notes_mistake, revision_mistake, revision_of,
}

test "commas in the cells don't hide a sheet's separator" {
  day = day_of(
    each(
      "scene|pages|complete|remarks\n \n3|1|no|Rain, wind\n4|1|no|Sun, at last\n",
      "scene;pages;complete;cast, extras, stunts, animals, cars\n3;1;no;Mara, Jo\n4;1;no;Jo, Al\n",
    )
  )
  expect day.notes.keys() == ["3", "4"]
}

test "a sheet is read whatever other separators its headings and cells have" (
  separator: Separator,
  heading: List<Separator>,
  remarks: List<List<Separator>>,
  has_blank_line: Bool,
) {
  layout = Layout { separator, remarks_column: each(0, 3), has_crlf: false }
  var sheet = layout.line(["scene", "pages", "complete"], layout.words_between(heading))
  if has_blank_line { sheet.add(" \n") }
  for remark in remarks {
    sheet.add(layout.line(["1", "1/8", "no"], layout.words_between(remark)))
  }

  expect day_of(sheet).shot("1") == remarks.size
}

// Like a spreadsheet, it puts quotes around the cell only if it has to.
fn Layout.words_between(self, marks: [Separator]) -> Text {
  cell = "word" + marks.map(mark => "{mark.text}word").join("")
  if marks.has(@separator) { "\"{cell}\"" } else { cell }
}

// Read loosely, each of these would lose a row's pages without a word.
test "a row that runs into the next is refused" {
  rows = each(
    "\r1,2,yes\r2,1,no\r",
    "\n1,2,yes,Rain\r2\n",
    "\n1,2,yes,\"Cut\n2,1,no,7\" nail\n",
    "\n1,2,yes,\"Cut\n2,1,no\n",
  )
  expect day_of("scene,pages,complete,remarks{rows}") fails Mistake { .. }
}

// To a CSV reader, the first mark opens a cell and the second one closes it.
test "two ditto marks don't swallow the row between them" {
  expect day_of(
    "scene,pages,complete,remarks\n2,1,yes,Rain\n3,1,no,\"\n4,2,no,\"\n"
  ) fails Mistake { line: 3, .. }
  expect breakdown_mistake("scene,eighths,description\n1,19,KITCHEN\n2,4,\"\n3,12,\"\n")?.line == 3
}

test "two ditto marks don't swallow a row that omits its scene" {
  expect revision_mistake("scene,pages,description\n2A,omit,\"\n2B,omit,\"\n")?.line == 2
}

test "a quote that's left open doesn't swallow the row of a later inch mark" {
  message = "a quote seems to take in the next row, so remove it or put its cell on one line"
  swallowed = Mistake { line: 2, message }
  expect notes_mistake("3,1,no,\"Cut\n4,2,no,Rig at 7\"\n") == swallowed
  expect breakdown_mistake("scene,eighths,description\n2,4,\"HALL\n3,12,Rig at 7\"\n") == swallowed

  // This row has no number for its length, so only its "omit" gives it away.
  expect revision_mistake("scene,pages,description\n2A,omit,\"Cut\n2B,omit,Rig at 7\"\n")
    == swallowed
}

test "a remark of several lines may list numbers" {
  day = day_of("scene,pages,complete,remarks\n3,1,no,\"Print takes\n1, 2, 5\"\n")
  expect day.notes["3"].remarks == ["Print takes 1, 2, 5"]
}

test "a ditto mark is refused among the headings, and after a cell of several lines" {
  (text, line) = each(
    ("\u{feff}\",\",scene,eighths\n,1,19\n", 1),
    ("\nscene;eighths;\"\n1;19;\"\n", 2),
    ("scene,eighths,set,time\n1,19,\"INT.\nHALL\",\"\n", 2),
    ("scene,eighths,set\n1,19,\"\rHALL\"\n", 2),
  )
  mistake = breakdown_mistake(text) else panic("the sheet was read")
  expect mistake.line == line and mistake.message.contains("ditto mark")
}

// Counted from the stray one, the quote that closes "Rain," would seem to open a cell.
test "a stray quote doesn't make a ditto mark of an honest one after it" {
  expect notes_mistake("1,2,7\" no\n2,1,\"Rain,\"\n")
    == Mistake { line: 2, message: "{csv.ErrorKind.bare_quote.message()}" }
}

type Quoting = honest | ditto | stray

// Cells as they stand in the file, with "~" for the sheet's separator and "^" for another one. A
// spreadsheet writes the honest ones.
table Filler   | typed: Str                      | quoting: Quoting {
  empty        | ""                              | :honest
  word         | "Rain"                          | :honest
  only_quotes  | "\"\""                          | :honest
  only_spaces  | "\"  \""                        | :honest
  one_quote    | "\"\"\"\""                      | :honest
  inches       | "\"7\"\" nail\""                | :honest
  speech       | "\"Say \"\"~\"\"~ go\""         | :honest
  listed       | "\"1, 2; 3\""                   | :honest
  open_ended   | "\"Rain~\""                     | :honest
  other_mark   | "\"^ and wind\""                | :honest
  two_lines    | "\"Rain, wind; hail,\nor sun\"" | :honest
  quote_at_end | "\"Rain~\"\"\n\""               | :honest
  ditto        | "\""                            | :ditto
  spaced       | "\"  "                          | :ditto
  list_tail    | "\"~ and wind\""                | :ditto
  late_start   | "\" \nRain\""                   | :ditto
  unclosed     | "\"Cut"                         | :stray
  unopened     | "Rig at 7\""                    | :stray
}

fn Filler.text(self, separator: Separator) -> Text {
  @typed.replace("~", separator.text).replace("^", if separator == :comma { ";" } else { "," })
}

type Kind = breakdown | revision | notes

fn eighths_in(text: Str, kind: Kind) -> List<Text> {
  match kind {
    :breakdown =>
      sheets.read_breakdown(text).scenes.map((number, scene) => "{number}={scene.length}")
    :revision => revision_of(text).rows.map((number, row) => "{number}={row.length else -1}")
    :notes => day_of(text).notes.map((number, note) => "{number}={note.shot}")
  }
}

// Every row is read with its own pages, unless a stray quote gets the sheet refused.
fn expect_no_row_lost(layout: Layout, remarks: [Filler; 4]) {
  var notes = layout.line(["scene", "pages", "complete"], "remarks")
  var breakdown = layout.line(["scene", "eighths"], "description")
  for at, remark in remarks {
    notes.add(layout.line(["{at}A", "{at}/8", "no"], remark.text(layout.separator)))
    breakdown.add(layout.line(["{at}A", "{at}"], remark.text(layout.separator)))
  }

  for (text, kind) in [(notes, Kind.notes), (breakdown, Kind.breakdown)] {
    counts = eighths_in(text, kind) catch _ {
      expect remarks.any(remark => remark.quoting != :honest)
      continue
    }

    expect counts == ["0A=0", "1A=1", "2A=2", "3A=3"]
  }
}

test "every row is read with its own pages, unless a stray quote gets the sheet refused" (
  layout: Layout,
  remarks: [Filler; 4],
) {
  expect_no_row_lost(layout, remarks)
}

// It takes two quotes to lose a row, and generated cells would seldom be just the right pair.
test "no pair of cells loses a row" {
  layout = Layout {
    separator: each(Separator.all),
    remarks_column: each(0..=3),
    has_crlf: each(false, true),
  }

  for first in Filler.all {
    for second in Filler.all { expect_no_row_lost(layout, [:word, first, second, :word]) }
  }
}

// Any other stray quote would be refused first, with its own message.
type HonestOrDitto = Filler where it.quoting != :stray

// A row's cells in the columns that no sheet reads, which are around its scene and its pages.
data Fillers {
  first: HonestOrDitto,
  middle: HonestOrDitto,
  last: List<HonestOrDitto>,
  follows_blank_line: Bool,
}

test "a sheet is refused at its first row with a ditto mark, and otherwise every row is read" (
  separator: Separator,
  rows: [Fillers; 3],
  has_crlf: Bool,
  has_last_ending: Bool,
) {
  kind = each(Kind.all)
  is_honest = each(false, true)
  ending = if has_crlf { "\r\n" } else { "\n" }
  var headings: List<Str> = ["set", "scene", "time", "eighths", "takes", "sound"]
  if kind == :notes { headings.insert(4, "complete") }

  var text = headings.join(separator.text), ditto_lines = List<Int>()
  for at, row in rows {
    text.add(ending.repeat(if row.follows_blank_line { 2 } else { 1 }))
    fillers = ([row.first, row.middle] + row.last.first_items(2)).map(
      filler => if filler.quoting == :ditto and is_honest { Filler.word } else { filler }
    )
    if fillers.any(filler => filler.quoting == :ditto) { ditto_lines.push(text.count("\n") + 1) }

    var cells = fillers.map(filler => filler.text(separator))
    cells.insert(1, "{at}A")
    cells.insert(3, "{at}")
    if kind == :notes { cells.insert(4, "no") }
    text.add(cells.join(separator.text).replace("\n", ending))
  }

  if has_last_ending { text.add(ending) }
  counts = eighths_in(text, kind) catch mistake {
    expect mistake.line == ditto_lines.first() and mistake.message.contains("ditto mark")
    return
  }

  expect ditto_lines.is_empty() and counts == ["0A=0", "1A=1", "2A=2"]
}
