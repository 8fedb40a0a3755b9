// What the tests in end_to_end/ share. They run the real main on a simulated machine, and have a
// file for each subject.
import extra/mime
import server/scenarios { CommandResult, write_file }

pub const production_txt = """
  Title: Home
  From: Sam Okafor <sam@example.com>
  To: Priya Raman <priya@example.com>
  To: lee@example.com
  """

// Runs `scene` on a machine whose folder film/ has just these files, and the usual production.txt
// unless they include their own.
pub fn with_shoot(files: [(Str, Str)], scene: fn()) {
  all_files = [("production.txt", production_txt)] + files
  placed = all_files.map(((name, text)) => ("film/{name}", text))
  scenarios.run(
    main,
    autostart: false,
    settings: ["EDITOR=vi"],
    files: placed.map(((path, text)) => (path[..], text.bytes)),
    other_programs: _ => fake_editor(),
    scene,
  )
}

// Copies the draft to the file "shown". Then it saves the file "typed" over the draft, if there is
// one, and ends with an error if there's a file "quit".
fn fake_editor() -> u8 {
  draft = Env.get("APP_FILE") else panic("std/user names the draft in this variable")
  {
    io.save("shown", io.read("{draft}"))
    if io.exists("typed") { io.save("{draft}", io.read("typed")) }
    if io.exists("quit") { 1 } else { 0 }
  } catch e {
    panic("the editor failed: {e}")
  }
}

// The files of a shoot with no slips, for a test that needs none in particular.
pub const two_days = [
  ("breakdown.csv", "scene,eighths\n1,19\n2,4\n"),
  ("notes/2027-01-04.csv", "scene,pages,complete\n1,1,no\n"),
  ("notes/2027-01-05.csv", "scene,pages,complete\n1,2,yes\n"),
]

pub const one_long_scene = [("breakdown.csv", "scene,pages\n1,1000\n")]

pub const four_scenes = """
  scene,pages,description
  1,2 3/8,INT. KITCHEN - DAY
  2,4/8,EXT. PORCH - DAY
  3,1 4/8,INT. TRUCK - DAY
  4,3 5/8,EXT. HIGHWAY - NIGHT

  """

pub const short_script = "scene,eighths\n3,12\n4,29\n4A,8\n"

pub const three_scenes = "scene,eighths\n3,12\n4,29\n7,8\n"

// In order. They cross the ends of months and years, and have gaps, a leap day and a far future.
pub const calendar: List<Text> = [
  "2026-09-30", "2026-10-01", "2026-12-31", "2027-01-04", "2027-01-05", "2027-01-10", "2027-02-01",
  "2028-02-29", "9999-12-31",
]

pub type CalendarDay = Int where 0 <= it <= 8

pub fn write_revision(date: Str, rows: Str) {
  write_file("film/revisions/{date}.csv", "scene,pages,description\n{rows}")
}

pub fn refusal(message: Str) -> CommandResult {
  CommandResult { exit_code: 2, stderr: "dpr: {message}\n" }
}

pub const remove_totals = "remove this row of totals, or it would be counted as a scene"

pub fn gap_warning(before: Str, after: Str) -> Text {
  "dpr: nothing is dated between {before} and {after}, so check the year\n"
}

pub fn added_warning(number: Str) -> Text {
  "dpr: scene {number} isn't in the breakdown, so it's listed as an added scene\n"
}

pub fn part_warning(number: Str) -> Text {
  "dpr: scene {number}: \"yes\" on a part completes only that part\n"
}

pub const remarks_warning =
  "dpr: only a column headed \"remarks\" goes into the report, and this day's notes have none\n"

pub const unchanged_warning =
  "dpr: the draft is unchanged. An editor with its own window has to be "
    + "told to wait, as with EDITOR='code --wait'\n"

pub fn subject_of(message: Str) -> Text? { mime.Headers.parse(message).get_text("Subject") }

// Decodes an email's text with a reader that shares no code with the writer.
pub fn text_of(message: Str) -> Text {
  (part, problems) = mime.parse(message, mime.Limits {})
  expect problems.is_empty()
  part.text_strict().replace("\r\n", "\n")
}
