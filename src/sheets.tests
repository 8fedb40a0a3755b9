import ./shoot { BadNotes, Day }

const tuesday = time.Date.of(2027, 1, 5) else panic("that's a date")

pub fn day_of(text: Str) -> Day {
  read_notes(text, tuesday).by_scene(Script.new()) catch BadNotes(bad) { fail bad.mistake }
}

pub fn revision_of(text: Str) -> Revision { read_revision(text, tuesday) }

pub fn breakdown_mistake(text: Str) -> Mistake? {
  _ = read_breakdown(text) catch mistake { return mistake }
  none
}

pub fn revision_mistake(text: Str) -> Mistake? {
  _ = revision_of(text) catch mistake { return mistake }
  none
}

pub fn notes_mistake(rows: Str) -> Mistake? {
  _ = day_of("scene,pages,complete\n{rows}") catch mistake { return mistake }
  none
}

pub table Separator | text: Str {
  comma             | ","
  semicolon         | ";"
  tab               | "\t"
  bar               | "|"
}

pub data Layout { separator: Separator, remarks_column: Column, has_crlf: Bool }

pub type Column = Int where 0 <= it <= 3

pub fn Layout.line(self, take cells: List<Text>, remark: Str) -> Text {
  cells.insert(min(@remarks_column, cells.size), remark)
  cells.join(@separator.text) + if @has_crlf { "\r\n" } else { "\n" }
}

test "a breakdown gives lengths in eighths or in pages" {
  script = read_breakdown(
    each(
      "scene,eighths,description\n12A,19,INT. KITCHEN\n13,4\n",
      "description,pages,scene,cast\nINT. KITCHEN,2 3/8,12A,Mara\n,4/8,13,\n",
    )
  )
  expect script.scenes.keys() == ["12A", "13"]
  expect script.scenes["12A"] == Scene { length: 19, description: "INT. KITCHEN" }
  expect script.length == 23
}

test "a spreadsheet's export is read as it comes" {
  day = day_of(
    "\u{feff}Scene;Pages;Complete;Remarks;;\r\n;;;;;\r\n 12a ;1 1/8;YES;\"rain,\r\nthen sun\";;\r\n"
  )
  expect day.notes.keys() == ["12A"]
  expect day.notes["12A"] == Note { shot: 9, is_complete: true, remarks: ["rain, then sun"] }
}

test "a day may have no notes" { expect day_of("scene,pages,complete\n").notes.is_empty() }

test "a scene's letter may be in either case" {
  expect day_of("scene,eighths,complete\n4a,1,n\n4A,2,y").notes["4A"].shot == 3
  expect breakdown_mistake("scene,eighths\n4a,1\n4A,2")
    == Mistake { line: 3, message: "this scene is already in the breakdown" }
}

test "mistakes in the headings are explained" {
  expect breakdown_mistake(each("", "1,19\n"))?.message == `the first row needs the heading "scene"`
  expect breakdown_mistake(each("scene,length\n", "scene,pages,eighths\n"))?.message
    == `the first row needs either "pages" or "eighths"`
  expect breakdown_mistake("scene,pages,Pages\n")?.message == `the heading "pages" appears twice`
  expect breakdown_mistake("scene,pages\n")?.message == "there are no scenes"
  expect day_of("scene,pages\n") fails Mistake {
    message: `the first row needs the heading "complete"`,
    ..,
  }
}

test "a mistake in a row is explained, with its line" {
  expect notes_mistake("1,2,no\n\n,2,no") == Mistake { line: 4, message: "the scene is missing" }
  expect notes_mistake("1,8-Mar,no")?.message
    == `expected pages such as 2 3/8, 3/8 or 2, not "8-Mar"`
  expect notes_mistake("1,2")?.message == `expected yes or no under "complete", not ""`
  expect notes_mistake("1,2,no,3")?.message
    == "there are more cells than headings, so a comma may need quotes around it"
  expect notes_mistake("1,\"2,no") == Mistake { line: 2, message: "a quote isn't closed" }
  expect breakdown_mistake("scene,eighths\n1,-3")?.message
    == `expected a number of eighths such as 19, not "-3"`
}

test "notes whose pages are too many to add up are refused" {
  expect notes_mistake("1,1152921504606846975,no\n1,1,no")
    == Mistake { line: 3, message: "there are too many pages to add up" }
}

test "damaged notes are read or refused, and never crash" (position: u16, new_byte: u8?) {
  var sheet = copy "scene,pages,complete,remarks\n12A,2 3/8,yes,\"a, b\"\n3,1,n\n".bytes
  index = Int(position) % sheet.size
  if new_byte is some(byte) { sheet[index] = byte } else { sheet.truncate(index) }
  _ = day_of(sheet.utf8_lossy()) catch _ { return }
}

// What may stand on either side of a word in a cell.
table Affix | text: Str {
  sub       | "Sub"
  grand     | "GRAND "
  number    | "12"
  plural    | "s"
  colon     | ":"
  accent    | "é"
}

type RowIndex = Int where 0 <= it <= 2

test "a row is refused as totals just when its scene has that word, however it's written" (
  layout: Layout,
  before: List<Affix>,
  capitals: [Bool; 5],
  after: List<Affix>,
  index: RowIndex,
) {
  word = each("total", "tota", "otal", "to tal")
  var label = before.map(affix => affix.text).join("")
  for at, letter in word.bytes {
    label.push_char(Char(if capitals[at % 5] { letter.upper_ascii() } else { letter }))
  }

  label.add(after.map(affix => affix.text).join(""))

  var notes = layout.line(["scene", "pages", "complete"], "remarks")
  var breakdown = layout.line(["scene", "eighths"], "description")
  for at in 0..3 {
    scene: Text = if at == index { label } else { "{at}" }
    notes.add(layout.line([scene, "1/8", "no"], "Total"))
    breakdown.add(layout.line([scene, "1"], "Total"))
  }

  scene_count = {
    if each(false, true) { read_breakdown(breakdown).scenes.size } else { day_of(notes).notes.size }
  } catch mistake {
    expect word == "total"
    expect mistake.line == index + 2 and mistake.message.starts_with("remove this row of totals")
    return
  }

  expect word != "total" and scene_count == 3
}

test "a revision gives new lengths, or omits scenes, in the order of its rows" {
  omit = each("omit", "Omit", "omitted", " OMITTED ")
  revision = revision_of(
    each(
      "scene,pages,description\n4,3 0/8,EXT. ROAD\n1,{omit}\n\n2a,0\n",
      "Eighths;Scene;Description\n24;4;EXT. ROAD\n{omit};1\n\n0;2a\n",
    )
  )
  expect revision.rows.keys() == ["4", "1", "2A"]
  expect revision.rows.values() == [
    RevisionRow { line: 2, length: 24, description: "EXT. ROAD" },
    RevisionRow { line: 3, length: none },
    RevisionRow { line: 5, length: 0 },
  ]
}

test "a revision may have no rows" { expect revision_of("scene,pages\n").rows.is_empty() }

test "a revision can't list a scene twice" {
  expect revision_mistake("scene,pages\n4a,{each("1", "omit")}\n4A,{each("2", "omit")}")
    == Mistake { line: 3, message: "this scene is already in this revision" }
}

test "a mistake in the breakdown is the same mistake in a revision" {
  sheet = each(
    "",
    "scene,length\n",
    "scene,pages,eighths\n1,omit,omit\n",
    "scene,pages\n1,2\nTotal,2\n",
    "scene,pages\nSubtotal,omit\n",
    "scene,pages\n,omit\n",
    "scene,pages,description\n1,,omit\n",
    "scene,pages\n1,omits\n",
    "scene,pages\n1,11/8\n",
    "scene,eighths\n1,-3\n",
    "scene,pages\n1,omit,INT. KITCHEN\n",
    "scene,pages,description\n1,2,\"\n2,3,\"\n",
  )
  expect revision_mistake(sheet) is not none
  expect revision_mistake(sheet) == breakdown_mistake(sheet)
}

test "only a revision may omit a scene" {
  expect breakdown_mistake("scene,pages\n1,2\n2,omit")?.line == 3
  expect notes_mistake("1,omit,no")?.line == 2
}

test "whatever can be read as a day's notes is never taken for a revision" (
  layout: Layout,
  capitals: [Bool; 8],
  rows: List<Bool>,
) {
  var word = ""
  for at, letter in "complete".bytes {
    word.push_char(Char(if capitals[at] { letter.upper_ascii() } else { letter }))
  }

  heading = each(copy word, " {word} ", "\"{word}\"")
  var sheet = layout.line(["scene", each("pages", "eighths"), "remarks"], heading)
  for at, is_complete in rows {
    sheet.add(layout.line(["{at}", "1", "Rain"], if is_complete { "yes" } else { "no" }))
  }

  expect day_of(sheet).notes.size == rows.size
  expect revision_mistake(sheet) is some(mistake) and mistake.message.contains("a day's notes")

  // Under any other heading, that column is ignored.
  expect revision_of(sheet.replace(word, "{word}d")).rows.size == rows.size
}
