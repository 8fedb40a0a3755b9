// These tests run the real main on a simulated machine.
import extra/mime
import server/scenarios { CommandResult, remove_file, run_command, write_file }

pub const production_txt = """
  Title: Home
  From: Sam Okafor <sam@example.com>
  To: Priya Raman <priya@example.com>
  To: lee@example.com
  """

// Runs `scene` on a machine whose folder film/ has production.txt and these files, and no others.
pub fn with_shoot(files: [(Str, Str)], scene: fn()) {
  all_files = [("production.txt", production_txt)] + files
  placed = all_files.map(((name, text)) => ("film/{name}", text))
  scenarios.run(
    main,
    autostart: false,
    settings: ["EDITOR=vi"],
    files: placed.map(((path, text)) => (path[..], text.bytes)),
    other_programs: _ => fake_editor(),
    scene,
  )
}

// Copies the draft to the file "shown". Then it saves the file "typed" over the draft, if there is
// one, and ends with an error if there's a file "quit".
fn fake_editor() -> u8 {
  draft = Env.get("APP_FILE") else panic("std/user names the draft in this variable")
  {
    io.save("shown", io.read("{draft}"))
    if io.exists("typed") { io.save("{draft}", io.read("typed")) }
    if io.exists("quit") { 1 } else { 0 }
  } catch e {
    panic("the editor failed: {e}")
  }
}

// The files of a shoot with no slips, for a test that needs none in particular.
pub const two_days = [
  ("breakdown.csv", "scene,eighths\n1,19\n2,4\n"),
  ("notes/2027-01-04.csv", "scene,pages,complete\n1,1,no\n"),
  ("notes/2027-01-05.csv", "scene,pages,complete\n1,2,yes\n"),
]

pub const one_long_scene = [("breakdown.csv", "scene,pages\n1,1000\n")]

pub const short_script = "scene,eighths\n3,12\n4,29\n4A,8\n"

// In order. They cross the ends of months and years, and have gaps, a leap day and a far future.
pub const calendar: List<Text> = [
  "2026-09-30", "2026-10-01", "2026-12-31", "2027-01-04", "2027-01-05", "2027-01-10", "2027-02-01",
  "2028-02-29", "9999-12-31",
]

pub type CalendarDay = Int where 0 <= it <= 8

pub fn write_revision(date: Str, rows: Str) {
  write_file("film/revisions/{date}.csv", "scene,pages,description\n{rows}")
}

pub fn refusal(message: Str) -> CommandResult {
  CommandResult { exit_code: 2, stderr: "dpr: {message}\n" }
}

pub const remove_totals = "remove this row of totals, or it would be counted as a scene"

pub fn gap_warning(before: Str, after: Str) -> Text {
  "dpr: nothing is dated between {before} and {after}, so check the year\n"
}

pub fn added_warning(number: Str) -> Text {
  "dpr: scene {number} isn't in the breakdown, so it's listed as an added scene\n"
}

pub fn part_warning(number: Str) -> Text {
  "dpr: scene {number}: \"yes\" on a part completes only that part\n"
}

pub const remarks_warning =
  "dpr: only a column headed \"remarks\" goes into the report, and this day's notes have none\n"

pub const unchanged_warning =
  "dpr: the draft is unchanged. An editor with its own window has to be "
    + "told to wait, as with EDITOR='code --wait'\n"

pub fn subject_of(message: Str) -> Text? { mime.Headers.parse(message).get_text("Subject") }

// Decodes an email's text with a reader that shares no code with the writer.
pub fn text_of(message: Str) -> Text {
  (part, problems) = mime.parse(message, mime.Limits {})
  expect problems.is_empty()
  part.text_strict().replace("\r\n", "\n")
}

test "the latest day is reported, and running again changes nothing" with scenarios {
  with_shoot(two_days, () => {
    first = run_command("film --preview")
    expect first.stdout.contains("Day 2, Tuesday 5 January 2027\n")
    expect first.stdout.contains("Today: 1 3/8\nBefore today: 1 0/8\nShot so far: 2 3/8\n")
    expect run_command("film --preview") == first
  })
}

test "an earlier day's report doesn't depend on later notes" with scenarios {
  with_shoot(two_days, () => {
    write_file("film/notes/2027-01-05.csv", "half typed")
    printed = run_command("film --preview --date 2027-01-04").stdout
    expect printed.contains("Day 1, Monday 4 January 2027\n")
    expect printed.contains("Today: 1 0/8\nBefore today: 0/8\nShot so far: 1 0/8\n")
  })
}

// Writes these days' notes, in the order given, and asks for a report on every day of the calendar.
// Each day shoots twice the pages of the one before, so a total shows which days went into it.
fn expect_each_day_counted_once(worked: [CalendarDay]) {
  for day in worked {
    write_file("film/notes/{calendar[day]}.csv", "scene,pages,complete\n1,{1 << day},no\n")
  }

  var day_number = 0, before = 0, latest = ""
  for day, date in calendar {
    result = run_command("film --preview --date {date}")
    if not worked.has(day) {
      expect result == refusal("film/notes: there are no notes for {date}")
      continue
    }

    day_number += 1
    so_far = before + (1 << day)
    expect result.stdout.contains("\nDay {day_number}, ")
    expect result.stdout.contains("""
      Today: {1 << day} 0/8
      Before today: {if before == 0 { "0/8" } else { "{before} 0/8" }}
      Shot so far: {so_far} 0/8
      Remaining: {1000 - so_far} 0/8
      """)
    expect subject_of(run_command("film --date {date}").stdout)
      == "Home: daily progress report, day {day_number} ({date})"
    (before, latest) = (so_far, result.stdout)
  }

  expect run_command("film --preview").stdout == latest
}

test "each day of a long shoot counts itself and every earlier day once" with scenarios {
  with_shoot(one_long_scene, () => expect_each_day_counted_once([4, 8, 0, 7, 2, 1, 6, 3, 5]))
}

test "no day is lost or counted twice, whichever days were worked" (
  first: CalendarDay,
  rest: List<CalendarDay>,
) with scenarios {
  with_shoot(one_long_scene, () => expect_each_day_counted_once(rest + [first]))
}

// Which day is credited depends on the order of the days, where a plain sum doesn't.
test "a scene is completed by the earliest date that says so" with scenarios {
  with_shoot(two_days, () => {
    write_file("film/notes/2027-01-10.csv", "scene,pages,complete\n2,2/8,yes\n")
    write_file("film/notes/2026-12-31.csv", "scene,pages,complete\n2,1/8,yes\n")
    write_file("film/notes/2027-02-01.csv", "half typed")
    printed = run_command("film --preview --date 2027-01-10").stdout
    expect printed.contains("Today: 0/8\nBefore today: 2 4/8\nShot so far: 2 4/8\n")
    expect printed.ends_with("so no credit)\nScene 2\n  Shot 2/8.\n")
  })
}

test "an earlier day that can't be read stops the report, and isn't left out" with scenarios {
  with_shoot(two_days, () => {
    write_file("film/notes/2027-01-01.csv", "")
    expect run_command("film")
      == refusal(`film/notes/2027-01-01.csv: the first row needs the heading "scene"`)

    remove_file("film/notes/2027-01-01.csv")
    write_file("film/notes/2027-01-02.csv/inside", "")
    result = run_command("film")
    expect result.exit_code == 2 and result.stdout == ""
    expect result.stderr.starts_with("dpr: film/notes/2027-01-02.csv: ")
  })
}

test "a mistake on any day so far is shown with its file and line" with scenarios {
  with_shoot(two_days, () => {
    write_file("film/notes/2027-01-04.csv", "scene,pages,complete\n,1,no\n")
    expect run_command("film") == refusal("film/notes/2027-01-04.csv: line 2: the scene is missing")
  })
}

test "pages that are too many to add up are refused on any day so far" with scenarios {
  with_shoot(two_days, () => {
    path = "film/notes/{each("2027-01-04", "2027-01-05")}.csv"
    name = each("1", "1pt")
    write_file(path, "scene,eighths,complete\n1,{Int.max_value()},no\n2,1,no\n{name},1,no\n")
    expect run_command("film") == refusal("{path}: line 4: there are too many pages to add up")
  })
}

const two_scenes = """
  scene,pages,description
  1,2 3/8,INT. KITCHEN - DAY
  2,1,EXT. YARD - DAY

  """

test "a row of totals in the breakdown is refused, and not counted as a scene" with scenarios {
  with_shoot([("notes/2027-01-04.csv", "scene,pages,complete\n1,2 3/8,yes\n2,1,yes\n")], () => {
    write_file("film/breakdown.csv", two_scenes + "Total,3 3/8,\n")
    expect run_command("film --preview") == refusal("film/breakdown.csv: line 4: {remove_totals}")

    write_file("film/breakdown.csv", "scene,eighths\n1,19\nAct 1 SUBTOTAL:,19\n2,8\n")
    expect run_command("film --preview") == refusal("film/breakdown.csv: line 3: {remove_totals}")
  })
}

test "a row of totals in any day's notes so far is refused" with scenarios {
  date = each("2027-01-04", "2027-01-05")
  notes = "scene,pages,complete\n1,2 3/8,yes\ntotal,2 3/8," + each("no", "")
  with_shoot(two_days, () => {
    write_file("film/notes/{date}.csv", notes)
    expect run_command("film --preview")
      == refusal("film/notes/{date}.csv: line 3: {remove_totals}")
  })
}

test "a description or a remark may speak of totals" with scenarios {
  files = [
    ("breakdown.csv", "scene,pages,description\n1,2 3/8,EXT. FIELD - TOTAL ECLIPSE\n2,1,Total\n"),
    ("notes/2027-01-04.csv", "scene,pages,complete,remarks\n1,2 3/8,yes,Total of 6 takes\n"),
  ]
  with_shoot(files, () => {
    expect run_command("film --preview") == CommandResult {
      stdout: """
        Home
        Daily progress report
        Day 1, Monday 4 January 2027

        PAGES
        Today: 2 3/8
        Before today: 0/8
        Shot so far: 2 3/8
        Remaining: 1 0/8
        Script total: 3 3/8

        SCENES
        Completed today: 1
        Completed so far: 1 of 2

        TODAY'S SCENES
        Scene 1: EXT. FIELD - TOTAL ECLIPSE
          Shot 2 3/8, credited 2 3/8. Complete, at 2 3/8 of 2 3/8.
          Total of 6 takes

        ADDED SCENES (not in the breakdown, so no credit)
        None

        PICKUPS (completed on an earlier day, so no credit)
        None

        """,
    }
  })
}

test "misnamed notes are refused, and a spreadsheet's lock is passed over" with scenarios {
  with_shoot(two_days, () => {
    for name in [".DS_Store", "~$2027-01-05.csv", "2027-01-05.csv~"] {
      write_file("film/notes/{name}", "junk")
    }

    expect run_command("film").exit_code == 0

    write_file("film/notes/2027-1-6.csv", "scene,pages,complete\n")
    expect run_command("film")
      == refusal("film/notes/2027-1-6.csv: name each day's notes by its date, as in 2027-01-04.csv")
  })
}

test "missing files are named" with scenarios {
  with_shoot(two_days, () => {
    expect run_command("film --date 2027-01-06")
      == refusal("film/notes: there are no notes for 2027-01-06")

    remove_file("film/notes/2027-01-04.csv")
    remove_file("film/notes/2027-01-05.csv")
    write_file("film/notes/.keep", "")
    expect run_command("film") == refusal("film/notes: there are no notes yet")

    remove_file("film/breakdown.csv")
    expect run_command("film") == refusal("film/breakdown.csv: no such file or folder")
  })
}

test "a sheet in another encoding is refused, and not garbled" with scenarios {
  with_shoot(two_days, () => {
    write_file("film/breakdown.csv", concat(["scene,eighths,description\n1,19,CAF", [0xc9], "\n"]))
    expect run_command("film")
      == refusal("film/breakdown.csv: save this file as UTF-8, which a spreadsheet calls CSV UTF-8")
  })
}

pub const four_scenes = """
  scene,pages,description
  1,2 3/8,INT. KITCHEN - DAY
  2,4/8,EXT. PORCH - DAY
  3,1 4/8,INT. TRUCK - DAY
  4,3 5/8,EXT. HIGHWAY - NIGHT

  """

const ditto_mark = "a quote by itself looks like a ditto mark, so write out what it stands for"

test "ditto marks in different columns don't lose the second row" with scenarios {
  files = [
    ("breakdown.csv", short_script),
    (
      "notes/2027-01-04.csv",
      "scene,set,pages,complete,remarks,takes,sound\n4,PORCH,1,no,\"\n4A,\",1,yes\n",
    ),
  ]
  with_shoot(files, () => {
    expect run_command("film --preview")
      == refusal("film/notes/2027-01-04.csv: line 2: {ditto_mark}")
  })
}

test "two ditto marks on one row don't change a scene's length" with scenarios {
  files = [
    ("breakdown.csv", "scene,set,time,eighths,cast\n3,TRUCK,DAY,12,1\n4,\",\",29,2\n"),
    ("notes/2027-01-04.csv", "scene,pages,complete\n4,1 2/8,no\n"),
  ]
  with_shoot(files, () => {
    expect run_command("film --preview") == refusal("film/breakdown.csv: line 3: {ditto_mark}")
  })
}

test "a ditto mark is refused in a revision, even with a space after it" with scenarios {
  files = [
    ("breakdown.csv", short_script),
    (
      "revisions/2027-01-04.csv",
      "scene;set;pages;description;cast\r\n3;TRUCK;1;Shorter\r\n4;PORCH;2;\" \r\n4A;\";omit\r\n",
    ),
    ("notes/2027-01-04.csv", "scene,pages,complete\n3,1,no\n"),
  ]
  with_shoot(files, () => {
    expect run_command("film --preview")
      == refusal("film/revisions/2027-01-04.csv: line 3: {ditto_mark}")
  })
}

test "quotes that aren't ditto marks are read" with scenarios {
  notes = [
    "scene,pages,complete,remarks",
    `3,1,no,"He said ""go"", then left"`,
    `3,2/8,no,""`,
    "4,1,no,\"Lost the light,\nback tomorrow\"",
    `4,3/8,no,"; and wind"`,
    `4A,1,yes,""""`,
  ].join("\n") + "\n"
  files = [("breakdown.csv", short_script), ("notes/2027-01-04.csv", notes[..])]
  stdout = """
    Home
    Daily progress report
    Day 1, Monday 4 January 2027

    PAGES
    Today: 3 5/8
    Before today: 0/8
    Shot so far: 3 5/8
    Remaining: 2 4/8
    Script total: 6 1/8

    SCENES
    Completed today: 1
    Completed so far: 1 of 3

    TODAY'S SCENES
    Scene 3
      Shot 1 2/8, credited 1 2/8. Not complete, at 1 2/8 of 1 4/8.
      He said "go", then left
    Scene 4
      Shot 1 3/8, credited 1 3/8. Not complete, at 1 3/8 of 3 5/8.
      Lost the light, back tomorrow
      ; and wind
    Scene 4A
      Shot 1 0/8, credited 1 0/8. Complete, at 1 0/8 of 1 0/8.
      "

    ADDED SCENES (not in the breakdown, so no credit)
    None

    PICKUPS (completed on an earlier day, so no credit)
    None

    """
  with_shoot(files, () => {
    expect run_command("film --preview") == CommandResult { stdout }
  })
}
