import csv
import ./shoot { BadNotes, Day }

const tuesday = time.Date.of(2027, 1, 5) else panic("that's a date")

fn day_of(text: Str) -> Day {
  read_notes(text, tuesday).by_scene(Script.new()) catch BadNotes(bad) { fail bad.mistake }
}

fn breakdown_mistake(text: Str) -> Mistake? {
  _ = read_breakdown(text) catch mistake { return mistake }
  none
}

fn notes_mistake(rows: Str) -> Mistake? {
  _ = day_of("scene,pages,complete\n{rows}") catch mistake { return mistake }
  none
}

test "a breakdown gives lengths in eighths or in pages" {
  script = read_breakdown(
    each(
      "scene,eighths,description\n12A,19,INT. KITCHEN\n13,4\n",
      "description,pages,scene,cast\nINT. KITCHEN,2 3/8,12A,Mara\n,4/8,13,\n",
    )
  )
  expect script.scenes.keys() == ["12A", "13"]
  expect script.scenes["12A"] == Scene { length: 19, description: "INT. KITCHEN" }
  expect script.length == 23
}

test "a spreadsheet's export is read as it comes" {
  day = day_of(
    "\u{feff}Scene;Pages;Complete;Remarks;;\r\n;;;;;\r\n 12a ;1 1/8;YES;\"rain,\r\nthen sun\";;\r\n"
  )
  expect day.notes.keys() == ["12A"]
  expect day.notes["12A"] == Note { shot: 9, is_complete: true, remarks: ["rain, then sun"] }
}

test "commas in the cells don't hide a sheet's separator" {
  day = day_of(
    each(
      "scene|pages|complete|remarks\n \n3|1|no|Rain, wind\n4|1|no|Sun, at last\n",
      "scene;pages;complete;cast, extras, stunts, animals, cars\n3;1;no;Mara, Jo\n4;1;no;Jo, Al\n",
    )
  )
  expect day.notes.keys() == ["3", "4"]
}

test "a day may have no notes" { expect day_of("scene,pages,complete\n").notes.is_empty() }

test "a scene's letter may be in either case" {
  expect day_of("scene,eighths,complete\n4a,1,n\n4A,2,y").notes["4A"].shot == 3
  expect breakdown_mistake("scene,eighths\n4a,1\n4A,2")
    == Mistake { line: 3, message: "this scene is already in the breakdown" }
}

test "mistakes in the headings are explained" {
  expect breakdown_mistake(each("", "1,19\n"))?.message == `the first row needs the heading "scene"`
  expect breakdown_mistake(each("scene,length\n", "scene,pages,eighths\n"))?.message
    == `the first row needs either "pages" or "eighths"`
  expect breakdown_mistake("scene,pages,Pages\n")?.message == `the heading "pages" appears twice`
  expect breakdown_mistake("scene,pages\n")?.message == "there are no scenes"
  expect day_of("scene,pages\n") fails Mistake {
    message: `the first row needs the heading "complete"`,
    ..,
  }
}

test "a mistake in a row is explained, with its line" {
  expect notes_mistake("1,2,no\n\n,2,no") == Mistake { line: 4, message: "the scene is missing" }
  expect notes_mistake("1,8-Mar,no")?.message
    == `expected pages such as 2 3/8, 3/8 or 2, not "8-Mar"`
  expect notes_mistake("1,2")?.message == `expected yes or no under "complete", not ""`
  expect notes_mistake("1,2,no,3")?.message
    == "there are more cells than headings, so a comma may need quotes around it"
  expect notes_mistake("1,\"2,no") == Mistake { line: 2, message: "a quote isn't closed" }
  expect breakdown_mistake("scene,eighths\n1,-3")?.message
    == `expected a number of eighths such as 19, not "-3"`
}

// Read loosely, each of these would lose a row's pages without a word.
test "a row that runs into the next is refused" {
  rows = each(
    "\r1,2,yes\r2,1,no\r",
    "\n1,2,yes,Rain\r2\n",
    "\n1,2,yes,\"Cut\n2,1,no,7\" nail\n",
    "\n1,2,yes,\"Cut\n2,1,no\n",
  )
  expect day_of("scene,pages,complete,remarks{rows}") fails Mistake { .. }
}

// To a CSV reader, the first mark opens a cell and the second one closes it.
test "two ditto marks don't swallow the row between them" {
  expect day_of(
    "scene,pages,complete,remarks\n2,1,yes,Rain\n3,1,no,\"\n4,2,no,\"\n"
  ) fails Mistake { line: 3, .. }
  expect breakdown_mistake("scene,eighths,description\n1,19,KITCHEN\n2,4,\"\n3,12,\"\n")?.line == 3
}

test "a quote that's left open doesn't swallow the row of a later inch mark" {
  message = "a quote seems to take in the next row, so remove it or put its cell on one line"
  swallowed = Mistake { line: 2, message }
  expect notes_mistake("3,1,no,\"Cut\n4,2,no,Rig at 7\"\n") == swallowed
  expect breakdown_mistake("scene,eighths,description\n2,4,\"HALL\n3,12,Rig at 7\"\n") == swallowed

  // This row has no number for its length, so only its "omit" gives it away.
  expect revision_mistake("scene,pages,description\n2A,omit,\"Cut\n2B,omit,Rig at 7\"\n")
    == swallowed
}

test "a remark of several lines may list numbers" {
  day = day_of("scene,pages,complete,remarks\n3,1,no,\"Print takes\n1, 2, 5\"\n")
  expect day.notes["3"].remarks == ["Print takes 1, 2, 5"]
}

test "notes whose pages are too many to add up are refused" {
  expect notes_mistake("1,1152921504606846975,no\n1,1,no")
    == Mistake { line: 3, message: "there are too many pages to add up" }
}

test "damaged notes are read or refused, and never crash" (position: u16, new_byte: u8?) {
  var sheet = copy "scene,pages,complete,remarks\n12A,2 3/8,yes,\"a, b\"\n3,1,n\n".bytes
  index = Int(position) % sheet.size
  if new_byte is some(byte) { sheet[index] = byte } else { sheet.truncate(index) }
  _ = day_of(sheet.utf8_lossy()) catch _ { return }
}

// Remarks as they stand in the file. A spreadsheet writes the ones that aren't stray.
table Remark | typed: Str                      | is_stray: Bool {
  empty      | ""                              | false
  plain      | "Rain"                          | false
  inches     | "\"7\"\" nail\""                | false
  listed     | "\"1, 2; 3\""                   | false
  two_lines  | "\"Rain, wind; hail,\nor sun\"" | false
  ditto      | "\""                            | true
  unclosed   | "\"Cut"                         | true
  unopened   | "Rig at 7\""                    | true
}

table Separator | text: Str {
  comma         | ","
  semicolon     | ";"
  tab           | "\t"
  bar           | "|"
}

data Layout { separator: Separator, remarks_column: Column, has_crlf: Bool }
type Column = Int where 0 <= it <= 3

fn Layout.line(self, take cells: List<Text>, remark: Str) -> Text {
  cells.insert(min(@remarks_column, cells.size), remark)
  cells.join(@separator.text) + if @has_crlf { "\r\n" } else { "\n" }
}

test "every row is read with its own pages, unless a stray quote gets the sheet refused" (
  layout: Layout,
  remarks: [Remark; 4],
) {
  var notes = layout.line(["scene", "pages", "complete"], "remarks")
  var breakdown = layout.line(["scene", "eighths"], "description")
  for at, remark in remarks {
    notes.add(layout.line(["{at}A", "{at}/8", "no"], remark.typed))
    breakdown.add(layout.line(["{at}A", "{at}"], remark.typed))
  }

  counts = {
    if each(false, true) {
      read_breakdown(breakdown).scenes.map((number, scene) => "{number}={scene.length}")
    } else {
      day_of(notes).notes.map((number, note) => "{number}={note.shot}")
    }
  } catch _ {
    expect remarks.any(remark => remark.is_stray)
    return
  }

  expect counts == ["0A=0", "1A=1", "2A=2", "3A=3"]
}

test "a sheet is read whatever other separators its headings and cells have" (
  separator: Separator,
  heading: List<Separator>,
  remarks: List<List<Separator>>,
  has_blank_line: Bool,
) {
  layout = Layout { separator, remarks_column: each(0, 3), has_crlf: false }
  var sheet = layout.line(["scene", "pages", "complete"], layout.words_between(heading))
  if has_blank_line { sheet.add(" \n") }
  for remark in remarks {
    sheet.add(layout.line(["1", "1/8", "no"], layout.words_between(remark)))
  }

  expect day_of(sheet).shot("1") == remarks.size
}

// Like a spreadsheet, it puts quotes around the cell only if it has to.
fn Layout.words_between(self, marks: [Separator]) -> Text {
  cell = "word" + marks.map(mark => "{mark.text}word").join("")
  if marks.has(@separator) { "\"{cell}\"" } else { cell }
}

// What may stand on either side of a word in a cell.
table Affix | text: Str {
  sub       | "Sub"
  grand     | "GRAND "
  number    | "12"
  plural    | "s"
  colon     | ":"
  accent    | "é"
}

type RowIndex = Int where 0 <= it <= 2

test "a row is refused as totals just when its scene has that word, however it's written" (
  layout: Layout,
  before: List<Affix>,
  capitals: [Bool; 5],
  after: List<Affix>,
  index: RowIndex,
) {
  word = each("total", "tota", "otal", "to tal")
  var label = before.map(affix => affix.text).join("")
  for at, letter in word.bytes {
    label.push_char(Char(if capitals[at % 5] { letter.upper_ascii() } else { letter }))
  }

  label.add(after.map(affix => affix.text).join(""))

  var notes = layout.line(["scene", "pages", "complete"], "remarks")
  var breakdown = layout.line(["scene", "eighths"], "description")
  for at in 0..3 {
    scene: Text = if at == index { label } else { "{at}" }
    notes.add(layout.line([scene, "1/8", "no"], "Total"))
    breakdown.add(layout.line([scene, "1"], "Total"))
  }

  scene_count = {
    if each(false, true) { read_breakdown(breakdown).scenes.size } else { day_of(notes).notes.size }
  } catch mistake {
    expect word == "total"
    expect mistake.line == index + 2 and mistake.message.starts_with("remove this row of totals")
    return
  }

  expect word != "total" and scene_count == 3
}

fn revision_of(text: Str) -> Revision { read_revision(text, tuesday) }

fn revision_mistake(text: Str) -> Mistake? {
  _ = revision_of(text) catch mistake { return mistake }
  none
}

test "a revision gives new lengths, or omits scenes, in the order of its rows" {
  omit = each("omit", "Omit", "omitted", " OMITTED ")
  revision = revision_of(
    each(
      "scene,pages,description\n4,3 0/8,EXT. ROAD\n1,{omit}\n\n2a,0\n",
      "Eighths;Scene;Description\n24;4;EXT. ROAD\n{omit};1\n\n0;2a\n",
    )
  )
  expect revision.changes.keys() == ["4", "1", "2A"]
  expect revision.changes.values() == [
    Change { line: 2, length: 24, description: "EXT. ROAD" },
    Change { line: 3, length: none },
    Change { line: 5, length: 0 },
  ]
}

test "a revision may have no rows" { expect revision_of("scene,pages\n").changes.is_empty() }

test "a revision can't list a scene twice" {
  expect revision_mistake("scene,pages\n4a,{each("1", "omit")}\n4A,{each("2", "omit")}")
    == Mistake { line: 3, message: "this scene is already in this revision" }
}

test "a mistake in the breakdown is the same mistake in a revision" {
  sheet = each(
    "",
    "scene,length\n",
    "scene,pages,eighths\n1,omit,omit\n",
    "scene,pages\n1,2\nTotal,2\n",
    "scene,pages\nSubtotal,omit\n",
    "scene,pages\n,omit\n",
    "scene,pages,description\n1,,omit\n",
    "scene,pages\n1,omits\n",
    "scene,pages\n1,11/8\n",
    "scene,eighths\n1,-3\n",
    "scene,pages\n1,omit,INT. KITCHEN\n",
    "scene,pages,description\n1,2,\"\n2,3,\"\n",
  )
  expect revision_mistake(sheet) is not none
  expect revision_mistake(sheet) == breakdown_mistake(sheet)
}

test "only a revision may omit a scene" {
  expect breakdown_mistake("scene,pages\n1,2\n2,omit")?.line == 3
  expect notes_mistake("1,omit,no")?.line == 2
}

test "two ditto marks don't swallow a row that omits its scene" {
  expect revision_mistake("scene,pages,description\n2A,omit,\"\n2B,omit,\"\n")?.line == 2
}

// Cells as they stand in the file, with "," for the sheet's separator and "^" for another one.
table Filler  | typed: Str              | is_ditto: Bool {
  empty       | ""                      | false
  word        | "Rain"                  | false
  only_quotes | "\"\""                  | false
  only_spaces | "\"  \""                | false
  one_quote   | "\"\"\"\""              | false
  speech      | "\"Say \"\",\"\", go\"" | false
  open_ended  | "\"Rain,\""             | false
  other_mark  | "\"^ and wind\""        | false
  two_lines   | "\"Rain,\"\"\n\""       | false
  ditto       | "\""                    | true
  spaced      | "\"  "                  | true
  list_tail   | "\", and wind\""        | true
  late_start  | "\" \nRain\""           | true
}

// A row's cells in the columns that no sheet reads, which are around its scene and its pages.
data Fillers { first: Filler, middle: Filler, last: List<Filler>, follows_blank_line: Bool }

fn Filler.text(self, separator: Separator) -> Text {
  @typed.replace(",", separator.text).replace("^", if separator == :comma { ";" } else { "," })
}

type Kind = breakdown | revision | notes

fn eighths_in(text: Str, sheet: Kind) -> List<Text> {
  match sheet {
    :breakdown => read_breakdown(text).scenes.map((number, scene) => "{number}={scene.length}")
    :revision => revision_of(text).changes.map((number, row) => "{number}={row.length else -1}")
    :notes => day_of(text).notes.map((number, note) => "{number}={note.shot}")
  }
}

test "a sheet is refused at its first row with a ditto mark, and otherwise every row is read" (
  separator: Separator,
  rows: [Fillers; 3],
  has_crlf: Bool,
  has_last_ending: Bool,
) {
  sheet = each(Kind.all)
  is_honest = each(false, true)
  ending = if has_crlf { "\r\n" } else { "\n" }
  var headings: List<Str> = ["set", "scene", "time", "eighths", "takes", "sound"]
  if sheet == :notes { headings.insert(4, "complete") }

  var text = headings.join(separator.text), ditto_lines = List<Int>()
  for at, row in rows {
    text.add(ending.repeat(if row.follows_blank_line { 2 } else { 1 }))
    fillers = ([row.first, row.middle] + row.last.first_items(2)).map(
      filler => if filler.is_ditto and is_honest { Filler.word } else { filler }
    )
    if fillers.any(filler => filler.is_ditto) { ditto_lines.push(text.count("\n") + 1) }

    var cells = fillers.map(filler => filler.text(separator))
    cells.insert(1, "{at}A")
    cells.insert(3, "{at}")
    if sheet == :notes { cells.insert(4, "no") }
    text.add(cells.join(separator.text).replace("\n", ending))
  }

  if has_last_ending { text.add(ending) }
  counts = eighths_in(text, sheet) catch mistake {
    expect mistake.line == ditto_lines.first() and mistake.message.contains("ditto mark")
    return
  }

  expect ditto_lines.is_empty() and counts == ["0A=0", "1A=1", "2A=2"]
}

test "a ditto mark is refused among the headings, and after a cell of several lines" {
  (text, line) = each(
    ("\u{feff}\",\",scene,eighths\n,1,19\n", 1),
    ("\nscene;eighths;\"\n1;19;\"\n", 2),
    ("scene,eighths,set,time\n1,19,\"INT.\nHALL\",\"\n", 2),
    ("scene,eighths,set\n1,19,\"\rHALL\"\n", 2),
  )
  mistake = breakdown_mistake(text) else panic("the sheet was read")
  expect mistake.line == line and mistake.message.contains("ditto mark")
}

// Counted from the stray one, the quote that closes "Rain," would seem to open a cell.
test "a stray quote doesn't make a ditto mark of an honest one after it" {
  expect notes_mistake("1,2,7\" no\n2,1,\"Rain,\"\n")
    == Mistake { line: 2, message: "{csv.ErrorKind.bare_quote.message()}" }
}

test "whatever can be read as a day's notes is never taken for a revision" (
  layout: Layout,
  capitals: [Bool; 8],
  rows: List<Bool>,
) {
  var word = ""
  for at, letter in "complete".bytes {
    word.push_char(Char(if capitals[at] { letter.upper_ascii() } else { letter }))
  }

  heading = each(copy word, " {word} ", "\"{word}\"")
  var sheet = layout.line(["scene", each("pages", "eighths"), "remarks"], heading)
  for at, is_complete in rows {
    sheet.add(layout.line(["{at}", "1", "Rain"], if is_complete { "yes" } else { "no" }))
  }

  expect day_of(sheet).notes.size == rows.size
  expect revision_mistake(sheet) is some(mistake) and mistake.message.contains("a day's notes")

  // Under any other heading, that column is ignored as before.
  expect revision_of(sheet.replace(word, "{word}d")).changes.size == rows.size
}
