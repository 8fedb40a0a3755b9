// The facts that a report is worked out from: the script, its revisions and each day's notes.
import time
import ./input { Mistake }
import ./pages { Eighths }

// A scene's name in the script, such as "12A".
pub type SceneNumber = Text

// A sheet's row of totals is never a scene. A `where` on SceneNumber would slow every lookup.
pub fn names_a_total(number: Str) -> Bool { number.lower_ascii().contains("total") }

pub data Scene { length: Eighths, description: Text = "" }

pub type Script { pub readonly scenes: Map<SceneNumber, Scene>, pub readonly length: Eighths }
  claim @length == @scenes.values().sum(scene => scene.length)
  claim every number, _ in @scenes { not names_a_total(number) }

// What was shot of one scene.
pub data Note { shot: Eighths, is_complete: Bool, remarks: List<Text> = [] }

// A row of a day's notes. Only that day's script can tell whether it names a scene or a part.
pub data NoteRow { line: Int, name: Text, note: Note }

// A day's notes as they were written, in the order of its file.
pub type Notes {
  pub readonly date: time.Date,
  pub readonly rows: List<NoteRow>,
  // There's no remarks column, but there's text in a column that isn't read.
  pub readonly may_hide_remarks: Bool,
}
  claim every row in @rows { not names_a_total(row.name) }

pub data BadNotes { date: time.Date, mistake: Mistake }

// A day's notes gathered by scene, in the order that the scenes were first noted.
pub type Day {
  pub readonly notes: Map<SceneNumber, Note>,
  // The scenes of the parts that said "yes".
  pub readonly with_part_done: Set<SceneNumber> = Set(),
}
  claim every number, _ in @notes { not names_a_total(number) }

// A row of a revision. It has no length if it omits its scene.
pub data RevisionRow { line: Int, length: Eighths?, description: Text = "" }

// A revision as it was written, in the order of its file. It applies from the start of its date.
pub type Revision { pub readonly date: time.Date, pub readonly rows: Map<SceneNumber, RevisionRow> }
  claim every number, _ in @rows { not names_a_total(number) }

// A shoot's history is a list of these, in order of date. A date's revision comes before its notes.
pub type Event = revision(Revision) | notes(Notes)

pub table Problem | message: Str {
  repeated_scene  | "this scene is already in the breakdown"
  repeated_row    | "this scene is already in this revision"
  not_in_script   | "this scene can't be omitted, since the script doesn't have it at this date"
  too_many_pages  | "there are too many pages to add up"
}

pub fn Script.new() -> Script { Script { scenes: Map(), length: 0 } }

pub fn Script.add(edit self, number: Str, take scene: Scene) {
  proved require not names_a_total(number)
  claim fails == ((old @scenes).has(number) or old @length + scene.length > Int.max_value())
  claim if succeeds { @scenes.get(number) == scene }
  claim every other: Text {
    other == number or @scenes.get(other) == (old @scenes).get(other)
  }

  if @scenes.has(number) { fail Problem.repeated_scene }
  @length = @length.checked_add(scene.length) else fail Problem.too_many_pages
  @scenes[number] = scene
}

// Adds or replaces a scene, or removes it if there's none to put in its place.
pub fn Script.revise(edit self, number: Str, take scene: Scene?) {
  proved require not names_a_total(number)
  spec revised_length = old @length - (old self).length_of(number) + ((old scene)?.length else 0)
  claim fails == (revised_length > Int.max_value())
  claim if fails { identical(self, old self) }
  claim if succeeds {
    @scenes.get(number) == old scene and @length == revised_length
  }

  claim every other: Text {
    other == number or @scenes.get(other) == (old @scenes).get(other)
  }

  others = @length - @length_of(number)
  @length = others.checked_add(scene?.length else 0) else fail Problem.too_many_pages
  if scene is some(revised) { @scenes[number] = revised } else { @scenes.swap_remove(number) }
}

// A scene that the script doesn't have has no pages to earn.
pub fn Script.length_of(self, number: Str) -> Eighths { @scenes.get(number)?.length else 0 }

// Returns the scene that a name such as "4PT" is a part of, or none if it isn't a part.
pub fn Script.scene_of_part(self, name: Str) -> Str? {
  number = try before_pt(name)
  if @scenes.has(number) and not @scenes.has(name) { number } else { none }
}

spec fn is_pt(ending: [u8]) -> Bool {
  unspaced = if ending.starts_with(" ") { ending[1..] } else { ending }
  if not unspaced.starts_with("PT") { return false }
  every at in 2..unspaced.size { unspaced[at].is_digit() or (at == 2 and unspaced[at] == ' ') }
}

const digits = ascii_set("0123456789")

// Returns the "4" of "4PT" or "4 PT 2". The sheet reader has put every name in capitals.
pub fn before_pt(name: Str) -> Str? {
  // It finds every such spelling, and nothing else.
  claim every number: Text {
    if name.starts_with(number) and not number.ends_with(" ") and is_pt(name.bytes[number.size..]) {
      result == number
    }
  }

  claim if result is some(number) {
    name.starts_with(number) and is_pt(name.bytes[number.size..])
  }

  unnumbered = name.trim_end_chars(digits).trim_suffix(" ")
  (try unnumbered.strip_suffix("PT")).trim_suffix(" ")
}

pub fn Revision.new(date: time.Date) -> Revision { Revision { date, rows: Map() } }

pub fn Revision.add(edit self, number: Str, take row: RevisionRow) {
  proved require not names_a_total(number)
  claim fails == (old @rows).has(number)
  claim if succeeds { @rows.get(number) == row }
  claim every other: Text {
    other == number or @rows.get(other) == (old @rows).get(other)
  }

  if @rows.has(number) { fail Problem.repeated_row }
  @rows[number] = row
}

pub fn Notes.new(date: time.Date, may_hide_remarks: Bool = false) -> Notes {
  Notes { date, rows: [], may_hide_remarks }
}

pub fn Notes.add(edit self, take row: NoteRow) {
  proved require not names_a_total(row.name)

  @rows.push(row)
}

spec fn NoteRow.is_about(self, script: Script, number: Str) -> Bool {
  (script.scene_of_part(@name) else @name) == number
}

// What was shot of a scene, under its own number and as parts.
pub spec fn shot_of(number: Str, rows: [NoteRow], script: Script) -> Int {
  rows.sum(row => if row.is_about(script, number) { row.note.shot } else { 0 })
}

pub spec fn says_yes(name: Str, rows: [NoteRow]) -> Bool {
  any row in rows { row.name == name and row.note.is_complete }
}

spec fn part_says_yes(number: Str, rows: [NoteRow], script: Script) -> Bool {
  any row in rows {
    script.scene_of_part(row.name) == number and row.note.is_complete
  }
}

spec fn Day.gathers(self, rows: [NoteRow], script: Script) -> Bool {
  every number: Text {
    @notes.has(number) == rows.any(row => row.is_about(script, number))
      and @shot(number) == shot_of(number, rows, script)
      and @completes(number) == (says_yes(number, rows) and script.scene_of_part(number) is none)
      and @with_part_done.has(number) == part_says_yes(number, rows, script)
  }
}

// Gathers the rows into one note for each scene, given the script as it stands that day.
pub fn Notes.by_scene(self, script: Script) -> Day {
  claim succeeds == every number: Text { shot_of(number, @rows, script) <= Int.max_value() }
  claim if succeeds { result.gathers(@rows, script) }

  // No row's pages are lost or counted twice, whatever its name.
  claim if succeeds {
    result.notes.values().sum(note => note.shot) == @rows.sum(row => row.note.shot)
  }

  // No part is listed as if it were a scene.
  claim if succeeds {
    every number, _ in result.notes { script.scene_of_part(number) is none }
  }

  var day = Day.new()
  for at, row in @rows {
    invariant day.gathers(@rows[..at], script)
    invariant day.notes.values().sum(note => note.shot) == @rows[..at].sum(done => done.note.shot)

    spec scene = script.scene_of_part(row.name) else row.name
    prove day.shot(scene) == shot_of(scene, @rows[..at], script)
    prove shot_of(scene, @rows[..at + 1], script) == day.shot(scene) + row.note.shot
    day.add_row(row, script) catch problem {
      prove shot_of(scene, @rows[..at + 1], script) > Int.max_value()
      prove shot_of(scene, @rows, script) > Int.max_value()
      fail BadNotes { date: @date, mistake: Mistake { line: row.line, message: problem.message } }
    }
  }

  day
}

// On a day with no parts, a scene's pages and its "yes" come from just the rows that name it.
pub proof fn plain_rows_count_for_their_own_scene(number: Str, rows: [NoteRow], script: Script) {
  require every row in rows { script.scene_of_part(row.name) is none }
  claim shot_of(number, rows, script)
    == rows.filter(row => row.name == number).sum(row => row.note.shot)
  claim not part_says_yes(number, rows, script)
  claim if says_yes(number, rows) { script.scene_of_part(number) is none }
}

pub fn Day.new() -> Day { Day { notes: Map() } }

fn Day.add_row(edit self, row: NoteRow, script: Script) {
  proved require not names_a_total(row.name)

  number = script.scene_of_part(row.name) else return @add(row.name, row.note)
  @add(number, Note { ..row.note, is_complete: false })
  if row.note.is_complete { @with_part_done.add(number) }
}

// A scene may be noted several times in a day, as when the unit goes back to it after lunch. Its
// pages then add up, and it's complete if any of the notes says so.
pub fn Day.add(edit self, number: Str, note: Note) {
  proved require not names_a_total(number)
  claim fails == ((old self).shot(number) + note.shot > Int.max_value())
  claim if succeeds {
    @shot(number) == (old self).shot(number) + note.shot
      and @completes(number) == ((old self).completes(number) or note.is_complete)
  }

  claim every other: Text {
    other == number or @notes.get(other) == (old @notes).get(other)
  }

  edit merged = @notes.get_or_insert(number, Note { shot: 0, is_complete: false })
  merged.shot = merged.shot.checked_add(note.shot) else fail Problem.too_many_pages
  merged.is_complete = merged.is_complete or note.is_complete
  merged.remarks.extend(note.remarks)
}

pub fn Day.shot(self, number: Str) -> Eighths { @notes.get(number)?.shot else 0 }

pub fn Day.completes(self, number: Str) -> Bool {
  @notes.get(number) is some(note) and note.is_complete
}

// Returns the scenes for which only a part said "yes".
pub fn Day.done_only_in_part(self) -> List<SceneNumber> {
  claim every number: Text {
    result.count_of(number)
      == if @with_part_done.has(number) and not @completes(number) { 1 } else { 0 }
  }

  @with_part_done.keys().filter(number => not @completes(number))
}
