// These tests run the real main on a simulated machine.
import extra/mime
import server/scenarios {
  check_all_or_nothing, read_file, CommandResult, remove_file, run_command, start_command,
  write_file,
}

const production_txt = """
  Title: Home
  From: Sam Okafor <sam@example.com>
  To: Priya Raman <priya@example.com>
  To: lee@example.com
  """

// Runs `scene` on a machine whose folder film/ has production.txt and these files, and no others.
fn with_shoot(files: [(Str, Str)], scene: fn()) {
  all_files = [("production.txt", production_txt)] + files
  placed = all_files.map(((name, text)) => ("film/{name}", text))
  scenarios.run(
    main,
    autostart: false,
    settings: ["EDITOR=vi"],
    files: placed.map(((path, text)) => (path[..], text.bytes)),
    other_programs: _ => fake_editor(),
    scene,
  )
}

// The files of a shoot with no slips, for a test that needs none in particular.
const two_days = [
  ("breakdown.csv", "scene,eighths\n1,19\n2,4\n"),
  ("notes/2027-01-04.csv", "scene,pages,complete\n1,1,no\n"),
  ("notes/2027-01-05.csv", "scene,pages,complete\n1,2,yes\n"),
]

// Copies the draft to the file "shown". Then it saves the file "typed" over the draft, if there is
// one, and ends with an error if there's a file "quit".
fn fake_editor() -> u8 {
  draft = Env.get("APP_FILE") else panic("std/user names the draft in this variable")
  {
    io.save("shown", io.read("{draft}"))
    if io.exists("typed") { io.save("{draft}", io.read("typed")) }
    if io.exists("quit") { 1 } else { 0 }
  } catch e {
    panic("the editor failed: {e}")
  }
}

fn refusal(message: Str) -> CommandResult {
  CommandResult { exit_code: 2, stderr: "dpr: {message}\n" }
}

test "the latest day is reported, and running again changes nothing" with scenarios {
  with_shoot(two_days, () => {
    first = run_command("film --preview")
    expect first.stdout.contains("Day 2, Tuesday 5 January 2027\n")
    expect first.stdout.contains("Today: 1 3/8\nBefore today: 1 0/8\nShot so far: 2 3/8\n")
    expect run_command("film --preview") == first
  })
}

test "an earlier day's report doesn't depend on later notes" with scenarios {
  with_shoot(two_days, () => {
    write_file("film/notes/2027-01-05.csv", "half typed")
    printed = run_command("film --preview --date 2027-01-04").stdout
    expect printed.contains("Day 1, Monday 4 January 2027\n")
    expect printed.contains("Today: 1 0/8\nBefore today: 0/8\nShot so far: 1 0/8\n")
  })
}

// In order. They cross the ends of months and years, and have gaps, a leap day and a far future.
const calendar: List<Text> = [
  "2026-09-30", "2026-10-01", "2026-12-31", "2027-01-04", "2027-01-05", "2027-01-10", "2027-02-01",
  "2028-02-29", "9999-12-31",
]

type CalendarDay = Int where 0 <= it <= 8

const one_long_scene = [("breakdown.csv", "scene,pages\n1,1000\n")]

// Writes these days' notes, in the order given, and asks for a report on every day of the calendar.
// Each day shoots twice the pages of the one before, so a total shows which days went into it.
fn expect_each_day_counted_once(worked: [CalendarDay]) {
  for day in worked {
    write_file("film/notes/{calendar[day]}.csv", "scene,pages,complete\n1,{1 << day},no\n")
  }

  var day_number = 0, before = 0, latest = ""
  for day, date in calendar {
    result = run_command("film --preview --date {date}")
    if not worked.has(day) {
      expect result == refusal("film/notes: there are no notes for {date}")
      continue
    }

    day_number += 1
    so_far = before + (1 << day)
    expect result.stdout.contains("\nDay {day_number}, ")
    expect result.stdout.contains("""
      Today: {1 << day} 0/8
      Before today: {if before == 0 { "0/8" } else { "{before} 0/8" }}
      Shot so far: {so_far} 0/8
      Remaining: {1000 - so_far} 0/8
      """)
    expect subject_of(run_command("film --date {date}").stdout)
      == "Home: daily progress report, day {day_number} ({date})"
    (before, latest) = (so_far, result.stdout)
  }

  expect run_command("film --preview").stdout == latest
}

test "each day of a long shoot counts itself and every earlier day once" with scenarios {
  with_shoot(one_long_scene, () => expect_each_day_counted_once([4, 8, 0, 7, 2, 1, 6, 3, 5]))
}

test "no day is lost or counted twice, whichever days were worked" (
  first: CalendarDay,
  rest: List<CalendarDay>,
) with scenarios {
  with_shoot(one_long_scene, () => expect_each_day_counted_once(rest + [first]))
}

// Which day is credited depends on the order of the days, where a plain sum doesn't.
test "a scene is completed by the earliest date that says so" with scenarios {
  with_shoot(two_days, () => {
    write_file("film/notes/2027-01-10.csv", "scene,pages,complete\n2,2/8,yes\n")
    write_file("film/notes/2026-12-31.csv", "scene,pages,complete\n2,1/8,yes\n")
    write_file("film/notes/2027-02-01.csv", "half typed")
    printed = run_command("film --preview --date 2027-01-10").stdout
    expect printed.contains("Today: 0/8\nBefore today: 2 4/8\nShot so far: 2 4/8\n")
    expect printed.ends_with("so no credit)\nScene 2\n  Shot 2/8.\n")
  })
}

test "an earlier day that can't be read stops the report, and isn't left out" with scenarios {
  with_shoot(two_days, () => {
    write_file("film/notes/2027-01-01.csv", "")
    expect run_command("film")
      == refusal(`film/notes/2027-01-01.csv: the first row needs the heading "scene"`)

    remove_file("film/notes/2027-01-01.csv")
    write_file("film/notes/2027-01-02.csv/inside", "")
    result = run_command("film")
    expect result.exit_code == 2 and result.stdout == ""
    expect result.stderr.starts_with("dpr: film/notes/2027-01-02.csv: ")
  })
}

test "a mistake on any day so far is shown with its file and line" with scenarios {
  with_shoot(two_days, () => {
    write_file("film/notes/2027-01-04.csv", "scene,pages,complete\n,1,no\n")
    expect run_command("film") == refusal("film/notes/2027-01-04.csv: line 2: the scene is missing")
  })
}

test "pages that are too many to add up are refused on any day so far" with scenarios {
  with_shoot(two_days, () => {
    path = "film/notes/{each("2027-01-04", "2027-01-05")}.csv"
    name = each("1", "1pt")
    write_file(path, "scene,eighths,complete\n1,{Int.max_value()},no\n2,1,no\n{name},1,no\n")
    expect run_command("film") == refusal("{path}: line 4: there are too many pages to add up")
  })
}

const remove_totals = "remove this row of totals, or it would be counted as a scene"

const two_scenes = """
  scene,pages,description
  1,2 3/8,INT. KITCHEN - DAY
  2,1,EXT. YARD - DAY

  """

test "a row of totals in the breakdown is refused, and not counted as a scene" with scenarios {
  with_shoot([("notes/2027-01-04.csv", "scene,pages,complete\n1,2 3/8,yes\n2,1,yes\n")], () => {
    write_file("film/breakdown.csv", two_scenes + "Total,3 3/8,\n")
    expect run_command("film --preview") == refusal("film/breakdown.csv: line 4: {remove_totals}")

    write_file("film/breakdown.csv", "scene,eighths\n1,19\nAct 1 SUBTOTAL:,19\n2,8\n")
    expect run_command("film --preview") == refusal("film/breakdown.csv: line 3: {remove_totals}")
  })
}

test "a row of totals in any day's notes so far is refused" with scenarios {
  date = each("2027-01-04", "2027-01-05")
  notes = "scene,pages,complete\n1,2 3/8,yes\ntotal,2 3/8," + each("no", "")
  with_shoot(two_days, () => {
    write_file("film/notes/{date}.csv", notes)
    expect run_command("film --preview")
      == refusal("film/notes/{date}.csv: line 3: {remove_totals}")
  })
}

test "a description or a remark may speak of totals" with scenarios {
  files = [
    ("breakdown.csv", "scene,pages,description\n1,2 3/8,EXT. FIELD - TOTAL ECLIPSE\n2,1,Total\n"),
    ("notes/2027-01-04.csv", "scene,pages,complete,remarks\n1,2 3/8,yes,Total of 6 takes\n"),
  ]
  with_shoot(files, () => {
    expect run_command("film --preview") == CommandResult {
      stdout: """
        Home
        Daily progress report
        Day 1, Monday 4 January 2027

        PAGES
        Today: 2 3/8
        Before today: 0/8
        Shot so far: 2 3/8
        Remaining: 1 0/8
        Script total: 3 3/8

        SCENES
        Completed today: 1
        Completed so far: 1 of 2

        TODAY'S SCENES
        Scene 1: EXT. FIELD - TOTAL ECLIPSE
          Shot 2 3/8, credited 2 3/8. Complete, at 2 3/8 of 2 3/8.
          Total of 6 takes

        ADDED SCENES (not in the breakdown, so no credit)
        None

        PICKUPS (completed on an earlier day, so no credit)
        None

        """,
    }
  })
}

test "misnamed notes are refused, and a spreadsheet's lock is passed over" with scenarios {
  with_shoot(two_days, () => {
    for name in [".DS_Store", "~$2027-01-05.csv", "2027-01-05.csv~"] {
      write_file("film/notes/{name}", "junk")
    }

    expect run_command("film").exit_code == 0

    write_file("film/notes/2027-1-6.csv", "scene,pages,complete\n")
    expect run_command("film")
      == refusal("film/notes/2027-1-6.csv: name each day's notes by its date, as in 2027-01-04.csv")
  })
}

// When iCloud takes a file off the disk, it leaves a hidden one in its place.
fn write_placeholder(date: Str) { write_file("film/notes/.{date}.csv.icloud", "placeholder\n") }

fn refusal_until_downloaded(date: Str) -> CommandResult {
  refusal("film/notes: download the notes for {date}, which iCloud has taken off this disk")
}

test "an earlier day that's only in iCloud stops the report, and isn't left out" with scenarios {
  command = "film --preview " + each("", "--date 2027-01-05")
  with_shoot(two_days, () => {
    remove_file("film/notes/2027-01-04.csv")
    write_placeholder("2027-01-04")
    expect run_command(command) == refusal_until_downloaded("2027-01-04")
  })
}

test "a latest day that's only in iCloud stops all but an earlier day's report" with scenarios {
  with_shoot(two_days, () => {
    first_day = run_command("film --preview --date 2027-01-04")
    remove_file("film/notes/2027-01-05.csv")
    write_placeholder("2027-01-05")
    expect run_command("film --preview") == refusal_until_downloaded("2027-01-05")
    expect run_command("film --date 2027-01-05") == refusal_until_downloaded("2027-01-05")
    expect run_command("film --preview --date 2027-01-04") == first_day
  })
}

test "a placeholder beside its file is passed over, as other hidden files are" with scenarios {
  with_shoot(two_days, () => {
    usual = run_command("film --preview")
    write_placeholder("2027-01-04")
    for name in [
      ".2027-01-03.csv.swp",
      ".2027-01-03.csv",
      ".2027-01-03.icloud",
      ".2027-01-03.csv.icloud~",
      "..2027-01-03.csv.icloud",
      ".2027-1-3.csv.icloud",
      ".2026-02-30.csv.icloud",
      ".icloud",
      ".2027-01-03.csv.ICLOUD",
      ".2027-01-03 2.csv.icloud",
    ] {
      write_file("film/notes/{name}", "junk")
    }

    expect run_command("film --preview") == usual
  })
}

type Stored = day_off | on_disk | in_icloud | in_both

test "a report has every day that was worked, or else names the first one to download" (
  stored: [Stored; 9],
  wanted: CalendarDay?,
) with scenarios {
  with_shoot(one_long_scene, () => {
    write_file("film/notes/.keep", "")
    for day, date in calendar {
      if stored[day] is :in_icloud | :in_both { write_placeholder(date) }
      if stored[day] is :on_disk | :in_both {
        write_file("film/notes/{date}.csv", "scene,eighths,complete\n1,8,no\n")
      }
    }

    option = if wanted is some(day) { "--date {calendar[day]}" } else { "" }
    result = run_command("film --preview {option}")

    so_far = stored[..(wanted else 8) + 1]
    worked = so_far.count(day => day != :day_off)
    if so_far.find(:in_icloud) is some(day) {
      expect result == refusal_until_downloaded(calendar[day])
    } else if worked == 0 or (wanted is some(day) and stored[day] == :day_off) {
      expect result.exit_code == 2 and result.stderr.contains("there are no notes")
    } else {
      expect result.exit_code == 0 and result.stdout.contains("\nDay {worked}, ")
      expect result.stdout.contains("Shot so far: {worked} 0/8\n")
    }
  })
}

test "missing files are named" with scenarios {
  with_shoot(two_days, () => {
    expect run_command("film --date 2027-01-06")
      == refusal("film/notes: there are no notes for 2027-01-06")

    remove_file("film/notes/2027-01-04.csv")
    remove_file("film/notes/2027-01-05.csv")
    write_file("film/notes/.keep", "")
    expect run_command("film") == refusal("film/notes: there are no notes yet")

    remove_file("film/breakdown.csv")
    expect run_command("film") == refusal("film/breakdown.csv: no such file or folder")
  })
}

test "a sheet in another encoding is refused, and not garbled" with scenarios {
  with_shoot(two_days, () => {
    write_file("film/breakdown.csv", concat(["scene,eighths,description\n1,19,CAF", [0xc9], "\n"]))
    expect run_command("film")
      == refusal("film/breakdown.csv: save this file as UTF-8, which a spreadsheet calls CSV UTF-8")
  })
}

test "a reader that goes away ends the tool with 141" with scenarios {
  with_shoot(two_days, () => {
    process = start_command("film")
    process.close_output()
    expect process.wait_for_exit(1m) == 141
  })
}

// Decodes an email's text with a reader that shares no code with the writer.
fn text_of(message: Str) -> Text {
  (part, problems) = mime.parse(message, mime.Limits {})
  expect problems.is_empty()
  part.text_strict().replace("\r\n", "\n")
}

test "the email goes from the assistant director to every producer" with scenarios {
  with_shoot(two_days, () => {
    unfolded = run_command("film").stdout.replace("\r\n ", " ")
    lines = unfolded.lines()
    expect lines.has("From: Sam Okafor <sam@example.com>")
    expect lines.has("To: Priya Raman <priya@example.com>, lee@example.com")
    expect lines.has("Subject: Home: daily progress report, day 2 (2027-01-05)")
  })
}

test "the saved email has the preview's text, accents and all" with scenarios {
  with_shoot(two_days, () => {
    write_file("film/breakdown.csv", "scene,eighths,description\n1,19,INT. CAFÉ = HOME\n")
    expect run_command("film --out day.eml") == CommandResult {}
    text = text_of(read_file("day.eml") else "")
    expect text == run_command("film --preview").stdout
    expect text.contains("Scene 1: INT. CAFÉ = HOME\n")
  })
}

test "any title and name make a valid email" (words: Text) with scenarios {
  typed = words.replace("\n", "\t").replace("\r", "\t").replace("<", "").replace("@", "")
  with_shoot(two_days, () => {
    from = "From: {typed} <sam@example.com>"
    write_file("film/production.txt", "Title: A{typed}\n{from}\nTo: lee@example.com")
    expect text_of(run_command("film").stdout) == run_command("film --preview").stdout
  })
}

test "an added scene is pointed out, in case it's a slip" with scenarios {
  with_shoot(two_days, () => {
    write_file("film/notes/2027-01-05.csv", "scene,pages,complete\n21,2,yes\n")
    expect run_command("film -o day.eml") == CommandResult { stderr: added_warning("21") }
  })
}

fn added_warning(number: Str) -> Text {
  "dpr: scene {number} isn't in the breakdown, so it's listed as an added scene\n"
}

fn part_warning(number: Str) -> Text {
  "dpr: scene {number}: \"yes\" on a part completes only that part\n"
}

test "a part's yes gets one warning for its scene, unless the day completes it" with scenarios {
  with_shoot(two_days, () => {
    (rows, stderr) = each(
      ("1pt,1/8,no", ""),
      ("1pt,1/8,yes\n1 pt 2,1/8,y\n1pt,0,yes\n1,1/8,no", part_warning("1")),
      ("2pt,1/8,yes\n1pt,1/8,yes", part_warning("2") + part_warning("1")),
      ("1pt,1/8,yes\n1,0,yes\n2pt,1/8,yes", part_warning("2")),
      ("1,0,yes\n1pt,1/8,yes", ""),
      ("9pt,1/8,yes", added_warning("9PT")),
    )
    write_file("film/notes/2027-01-05.csv", "scene,pages,complete\n{rows}\n")
    expect run_command("film -o day.eml") == CommandResult { stderr }
  })
}

test "a part's yes is warned of only on its own day, and even on a pickup" with scenarios {
  with_shoot(two_days, () => {
    write_file("film/notes/2027-01-06.csv", "scene,pages,complete\n1pt,1/8,yes\n")
    write_file("film/notes/2027-01-07.csv", "scene,pages,complete\n1pt,1/8,no\n")
    expect run_command("film --date 2027-01-06").stderr == part_warning("1")
    expect run_command("film").stderr == ""
  })
}

test "the email never replaces an input" with scenarios {
  with_shoot(two_days, () => {
    for name in ["production.txt", "breakdown.csv", "notes/2027-01-04.csv", "notes/day.eml"] {
      before = read_file("film/{name}")
      expect run_command("film --out film/{name}")
        == refusal("film/{name}: --out can't be among the files that are read")
      expect read_file("film/{name}") == before
    }
  })
}

test "the email is never saved in revisions/, even before there is one" with scenarios {
  name = each("revisions", "revisions/2027-01-05.csv", "revisions/day.eml")
  has_revisions = each(false, true)
  with_shoot(two_days, () => {
    if has_revisions { write_revision("2027-01-05", "2,omit") }
    before = read_file("film/{name}")
    expect run_command("film --out film/{name}")
      == refusal("film/{name}: --out can't be among the files that are read")
    expect read_file("film/{name}") == before
    expect run_command("film --out film/revisions.eml") == CommandResult {}
  })
}

test "a file that can't be saved is reported" with scenarios {
  with_shoot(two_days, () => {
    expect run_command("film --out nowhere/day.eml")
      == CommandResult { exit_code: 3, stderr: "dpr: nowhere/day.eml: no such file or folder\n" }
  })
}

// This saves a preview, since an email's Message-ID differs at each run.
test "whatever fails, the saved file is the old one or the new one" with scenarios {
  with_shoot(two_days, () => {
    write_file("day.txt", "yesterday's")
    check_all_or_nothing("film --preview --out day.txt")
  })
}

// An editor draws on standard output, which would put its screen into a piped email.
test "editing needs a file to save to" with scenarios {
  with_shoot(two_days, () => {
    result = run_command("film --edit")
    expect result.exit_code == 2 and result.stdout == ""
    expect result.stderr.contains("--edit needs --out")
  })
}

fn subject_of(message: Str) -> Text? { mime.Headers.parse(message).get_text("Subject") }

// Runs the command with an editor that saves `typed`, and returns the file that it wrote.
fn edited(typed: [u8], options: Str = "") -> Text {
  write_file("typed", typed)
  expect run_command("film --edit --out edited {options}") == CommandResult {}
  read_file("edited") else panic("nothing was written")
}

// Both the email and the preview have to say all of this, and nothing else.
fn expect_edit_kept(typed: [u8], subject: Str, body: Str) {
  expect edited(typed, "--preview") == body

  message = edited(typed)
  expect subject_of(message) == subject

  // Every line of an email has an ending, even the last.
  expect text_of(message) == body.trim_suffix("\n") + "\n"

  // A mail server may cut or garble anything else.
  expect message.is_ascii() and message.split_text("\r\n").all(line => line.size <= 998)
}

const unchanged_warning = "dpr: the draft is unchanged. An editor with its own window has to be "
  + "told to wait, as with EDITOR='code --wait'\n"

test "the editor is shown the report, and leaving it alone approves it with a warning"
    with scenarios {
  with_shoot(two_days, () => {
    subject = "Home: daily progress report, day 1 (2027-01-04)"
    body = run_command("film --date 2027-01-04 --preview").stdout
    expect run_command("film --date 2027-01-04 --edit --out day.eml")
      == CommandResult { stderr: unchanged_warning }
    expect read_file("shown") == "Subject: {subject}\n\n{body}"

    message = read_file("day.eml") else ""
    expect subject_of(message) == subject
    expect text_of(message) == body
  })
}

// What an editor may do to a file that nobody has typed in.
data Resave { has_mark: Bool, line_ending: LineEnding }

table LineEnding | text: Str {
  lf             | "\n"
  crlf           | "\r\n"
  cr             | "\r"
}

fn Resave.apply(self, text: Str) -> Text {
  (if @has_mark { "\u{feff}" } else { "" }) + text.replace("\n", @line_ending.text)
}

test "there's a warning just when the subject and the text come back as they were shown" (
  resave: Resave,
  position: u16,
) with scenarios {
  title = each("Home", "Caf\u{fffd}  é")
  command = "film --edit --out edited " + each("", "--preview")
  with_shoot(two_days, () => {
    write_file("film/production.txt", production_txt.replace("Home", title))
    warned = CommandResult { stderr: unchanged_warning }
    expect run_command(command) == warned
    shown = read_file("shown") else panic("the editor wasn't started")

    write_file("typed", resave.apply(shown))
    expect run_command(command) == warned

    var one_more_letter = copy shown
    one_more_letter.insert(shown.first_bytes(Int(position) % (shown.size + 1)).size, "x")
    new_subject = shown.replace("Subject: ", "Subject: Late: ")
    no_subject = shown.cut_text("\n\n").1 else panic("the report follows an empty line")
    for typed in [one_more_letter, new_subject, copy no_subject, shown + "\n"] {
      write_file("typed", resave.apply(typed))
      expect run_command(command) == CommandResult {}
    }
  })
}

test "the email and the preview have all the text that the editor saved" with scenarios {
  body = each(
    "Zoë wrapped the CAFÉ — 撮影終了 🎬\n",
    "Before the dot\n.\nAfter the dot\n..\n.hidden\n",
    ".\nCafé\n.\n",
    "x".repeat(5000) + "\n",
    "é".repeat(2000) + "\n" + "word ".repeat(500) + "\n",
    "Spaces at the end  \n\ta tab\t\n \n\n\n",
    "1 + 1 =\n=C3=A9 =3D =\n",
    "\nTo: press@example.com\nSubject: another\n\nFrom here on\n",
    "No line ending",
  )
  with_shoot(two_days, () => expect_edit_kept("Subject: Good news\n\n{body}", "Good news", body))
}

test "the email has the whole subject that the editor saved" with scenarios {
  subject = each(
    "Zoë: día 2 🎬",
    "=?utf-8?q?not_encoded?=",
    "x".repeat(2000),
    "très long ".repeat(200) + "end",
  )
  with_shoot(two_days, () => expect_edit_kept("Subject: {subject}\n\nDone.\n", subject, "Done.\n"))
}

// The pieces of text that mail treats specially.
table Piece   | text: Str {
  line_ending | "\n"
  dot         | "."
  space       | " "
  tab         | "\t"
  equals      | "="
  accent      | "é"
  emoji       | "🎬"
  word        | "From"
  // With a piece or two more, this reaches the place where an encoded line is broken.
  long_word   | "xxxxxxxxxxxxxxxxxxxxxxxxxxxxxxxxxxxxxxxxxxxxxxxxxxxxxxxxxxxxxxxxxxxxxxxx"
}

test "any edited text reaches the email" (before: List<Piece>, after: List<Piece>) with scenarios {
  body = (before + [Piece.word] + after).map(piece => piece.text).join("")
  with_shoot(two_days, () => expect_edit_kept("Subject: Good news\n\n{body}", "Good news", body))
}

test "an abandoned edit leaves the last email or preview as it was" with scenarios {
  command = "film --edit --out day.eml " + each("", "--preview")
  with_shoot(two_days, () => {
    write_file("day.eml", "yesterday's")
    write_file("typed", "Subject: Home\n\n")
    expect run_command(command)
      == CommandResult { exit_code: 1, stderr: "dpr: the draft is empty, so nothing was written\n" }

    write_file("typed", "Subject: Home\n\nHalf typed")
    write_file("quit", "")
    result = run_command(command)
    expect result.exit_code == 1 and result.stdout == ""
    expect result.stderr.starts_with("dpr: the editor ended with an error and left your changes")
    expect read_file("day.eml") == "yesterday's"
  })
}

test "an edit that can't be saved is printed in full" with scenarios {
  with_shoot(two_days, () => {
    typed = "Subject: Zoë's news\n\nWe wrapped.\n.\nAll of it.\n"
    write_file("typed", typed)
    expect run_command("film --edit --out nowhere/day.eml") == CommandResult {
      exit_code: 3,
      stderr: "dpr: here is your draft:\n{typed}\ndpr: nowhere/day.eml: no such file or folder\n",
    }
  })
}

test "an edit is kept whichever line endings the editor saves" with scenarios {
  typed = "Subject: Good news\n\nWe wrapped.\n\nSam\n".replace("\n", each("\r\n", "\r"))
  with_shoot(two_days, () => expect_edit_kept(typed, "Good news", "We wrapped.\n\nSam\n"))
}

test "an edit in another encoding is refused and printed, and not mailed garbled" with scenarios {
  command = "film --edit --out day.eml " + each("", "--preview")
  with_shoot(two_days, () => {
    write_file("typed", concat(["Subject: News\n\nWe wrapped the CAF", [0xc9], "."]))
    expect run_command(command) == CommandResult {
      exit_code: 1,
      stderr: "dpr: here is your draft:\nSubject: News\n\nWe wrapped the CAF\u{fffd}.\n"
        + "dpr: the editor didn't save the draft as UTF-8, so nothing was written\n",
    }

    expect read_file("day.eml") is none
  })
}

test "a replacement character that was in the report doesn't stop an edit" with scenarios {
  with_shoot(two_days, () => {
    write_file("film/breakdown.csv", "scene,eighths,description\n1,19,CAF\u{fffd}\n")
    report = run_command("film --preview").stdout
    expect report.contains("CAF\u{fffd}")

    body = report.replace("CAF\u{fffd}", "CAF?")
    expect run_command("film --edit --out day.eml") == CommandResult { stderr: unchanged_warning }
    expect text_of(read_file("day.eml") else "") == body

    amended = body + "We wrapped.\n"
    expect_edit_kept("Subject: News\n\n{amended}", "News", amended)
  })
}

test "an accent that's put right, but saved in another encoding, isn't mailed garbled"
    with scenarios {
  with_shoot(two_days, () => {
    write_file("film/breakdown.csv", "scene,eighths,description\n1,19,CAF\u{fffd}\n")
    write_file("typed", concat(["Subject: News\n\nScene 1: CAF", [0xc9], "\n"]))
    expect run_command("film --edit --out day.eml").exit_code == 1
    expect read_file("day.eml") is none
  })
}

test "an edit in UTF-16 is refused, and printed so that it can be read" with scenarios {
  with_shoot(two_days, () => {
    write_file("typed", "We wrapped.".bytes.flat_map(byte => [byte, 0]))
    expect run_command("film --edit --out day.eml") == CommandResult {
      exit_code: 1,
      stderr: "dpr: here is your draft:\nWe wrapped.\n"
        + "dpr: the editor didn't save the draft as UTF-8, so nothing was written\n",
    }
  })
}

type Encoding = utf8 | latin1 | utf16_little | utf16_big

// All of these are in Latin-1, so each has the same number in every encoding.
table Letter | char: Char {
  plain      | 'e'
  acute      | 'é'
  pound      | '£'
  line_end   | '\n'
}

fn Encoding.encode(self, letter: Letter) -> List<u8> {
  number = u8(Int(letter.char))
  match self {
    :utf8 => concat(["{letter.char}"])
    :latin1 => [number]
    :utf16_little => [number, 0]
    :utf16_big => [0, number]
  }
}

test "whatever the report had, an edit is mailed as it was typed or not at all" (
  encoding: Encoding,
  letters: List<Letter>,
) with scenarios {
  typed = [Letter.plain] + letters + [Letter.line_end]
  text = typed.map(letter => "{letter.char}").join("")
  saved = typed.flat_map(letter => encoding.encode(letter))
  description = each("CAFÉ", "\u{fffd}", "\u{1b}").repeat(typed.size)
  with_shoot(two_days, () => {
    write_file("film/breakdown.csv", "scene,eighths,description\n1,19,{description}\n")
    write_file("typed", saved)
    exit_code = run_command("film --edit --out day.eml").exit_code
    if saved == text.bytes {
      expect exit_code == 0 and text_of(read_file("day.eml") else "") == text
    } else {
      expect exit_code == 1 and read_file("day.eml") is none
    }
  })
}

fn write_revision(date: Str, rows: Str) {
  write_file("film/revisions/{date}.csv", "scene,pages,description\n{rows}")
}

// Each revision lengthens the scene by its own power of two, and each day shoots more than all of
// it. So the totals show which revisions came before which days.
test "a report has the revisions up to its date, and lists those since the day before" (
  is_worked: [Bool; 9],
  is_revised: [Bool; 9],
) with scenarios {
  with_shoot([("breakdown.csv", "scene,pages\n1,1\n")], () => {
    var length = 1, before = 0, listed = List<Text>(), reports = Map<Text, CommandResult>()
    for day, date in calendar {
      if is_revised[day] {
        listed.push("  Revised on {date}, from {length} 0/8 to {2 << day} 0/8.")
        length = 2 << day
        write_revision(date, "1,{length}")
      }

      if not is_worked[day] { continue }
      write_file("film/notes/{date}.csv", "scene,pages,complete\n1,1000,no\n")
      result = run_command("film --preview")
      lines = result.stdout.lines()
      expect lines.has("Before today: {if before == 0 { "0/8" } else { "{before} 0/8" }}")
      expect lines.has("Shot so far: {length} 0/8") and lines.has("Script total: {length} 0/8")
      expect lines.filter(line => line.starts_with("  Revised")).join("\n") == listed.join("\n")
      reports[date] = result
      before = length
      listed.clear()
    }

    // Nothing that was written afterward has changed a day's report.
    for date, result in reports { expect run_command("film --preview --date {date}") == result }
  })
}

test "a mistake in a revision stops the reports from its date on, and no earlier one"
    with scenarios {
  (rows, message) = each(
    ("2,1\n2,2", "line 3: this scene is already in this revision"),
    ("Total,2", "line 2: {remove_totals}"[..]),
    (
      "2,1\n3,omit",
      "line 3: this scene can't be omitted, since the script doesn't have it at this date",
    ),
    ("1,omit\n2,omit", "this revision leaves the script with no scenes"),
  )
  with_shoot(two_days, () => {
    first_day = run_command("film --preview --date 2027-01-04")
    write_revision("2027-01-05", rows)
    write_file("film/notes/2027-01-06.csv", "scene,pages,complete\n")
    expect run_command("film --date 2027-01-05")
      == refusal("film/revisions/2027-01-05.csv: {message}")
    expect run_command("film") == refusal("film/revisions/2027-01-05.csv: {message}")
    expect run_command("film --preview --date 2027-01-04") == first_day
  })
}

test "a misnamed revision is refused, and clutter and empty revisions change nothing"
    with scenarios {
  with_shoot(two_days, () => {
    usual = run_command("film --preview")
    write_revision("2027-01-05", "")
    for name in [".DS_Store", "~$2027-01-05.csv", "2027-01-04.csv~", ".2027-01-05.csv.icloud"] {
      write_file("film/revisions/{name}", "junk")
    }

    expect run_command("film --preview") == usual

    write_revision("2027-1-6", "")
    expect run_command("film") == refusal(
      "film/revisions/2027-1-6.csv: name each revision by its date, as in 2027-01-04.csv"
    )
  })
}

test "a revision that's only in iCloud stops the reports from its date on" with scenarios {
  with_shoot(two_days, () => {
    (first_day, latest) =
      (run_command("film --preview --date 2027-01-04"), run_command("film --preview"))
    write_file("film/revisions/.2027-01-06.csv.icloud", "placeholder\n")
    expect run_command("film --preview") == latest

    write_file("film/revisions/.2027-01-05.csv.icloud", "placeholder\n")
    expect run_command("film") == refusal(
      "film/revisions: download the revision for 2027-01-05, which iCloud has taken off this disk"
    )
    expect run_command("film --preview --date 2027-01-04") == first_day
  })
}

test "revisions that can't be listed aren't taken for none" with scenarios {
  with_shoot(two_days, () => {
    write_file("film/revisions", "an alias")
    result = run_command("film")
    expect result.exit_code == 2 and result.stdout == ""
    expect result.stderr.starts_with("dpr: film/revisions: ")
  })
}

const four_scenes = """
  scene,pages,description
  1,2 3/8,INT. KITCHEN - DAY
  2,4/8,EXT. PORCH - DAY
  3,1 4/8,INT. TRUCK - DAY
  4,3 5/8,EXT. HIGHWAY - NIGHT

  """

test "a report gives the day's revisions, and what they took back" with scenarios {
  files = [
    ("breakdown.csv", four_scenes),
    ("notes/2027-01-04.csv", "scene,pages,complete\n1,2 3/8,yes\n2,3/8,no\n"),
    ("notes/2027-01-05.csv", "scene,pages,complete\n2,3/8,yes\n2A,5/8,yes\n1,1/8,yes\n"),
    ("revisions/2027-01-05.csv", "scene,pages,description\n1,omit,\n4,3 0/8,\n2a,5/8,\n"),
  ]
  stdout = """
    Home
    Daily progress report
    Day 2, Tuesday 5 January 2027

    PAGES
    Today: 6/8
    Before today: 2 6/8
    Taken back by revisions: 2 3/8
    Shot so far: 1 1/8
    Remaining: 4 4/8
    Script total: 5 5/8

    SCENES
    Completed today: 2
    Completed so far: 2 of 4

    SCRIPT REVISIONS
    Script was 8 0/8, plus 5/8, less 3 0/8, now 5 5/8.
    Scene 1: INT. KITCHEN - DAY
      Omitted on 2027-01-05, was 2 3/8. Taken back: 2 3/8.
    Scene 4: EXT. HIGHWAY - NIGHT
      Revised on 2027-01-05, from 3 5/8 to 3 0/8.
    Scene 2A
      Added on 2027-01-05, at 5/8.

    TODAY'S SCENES
    Scene 2: EXT. PORCH - DAY
      Shot 3/8, credited 1/8. Complete, at 4/8 of 4/8.
    Scene 2A
      Shot 5/8, credited 5/8. Complete, at 5/8 of 5/8.

    ADDED SCENES (not in the breakdown, so no credit)
    None

    PICKUPS (completed on an earlier day, so no credit)
    Scene 1
      Shot 1/8.

    """
  with_shoot(files, () => {
    expect run_command("film --preview") == CommandResult { stdout }
  })
}

test "a day's report is as it was, whatever is in later revisions" with scenarios {
  files = [
    ("breakdown.csv", four_scenes),
    ("notes/2027-01-04.csv", "scene,pages,complete\n1,2 3/8,yes\n2,3/8,no\n"),
    ("notes/2027-01-05.csv", "scene,pages,complete\n2,3/8,yes\n2A,5/8,yes\n1,1/8,yes\n"),
    ("revisions/2027-01-05.csv", "scene,pages,description\n1,omit,\n4,3 0/8,\n2a,5/8,\n"),
    ("revisions/2027-01-06.csv", "scene,pages\n4,lots\n"),
    ("revisions/.2027-01-07.csv.icloud", "placeholder\n"),
  ]
  stdout = """
    Home
    Daily progress report
    Day 1, Monday 4 January 2027

    PAGES
    Today: 2 6/8
    Before today: 0/8
    Shot so far: 2 6/8
    Remaining: 5 2/8
    Script total: 8 0/8

    SCENES
    Completed today: 1
    Completed so far: 1 of 4

    TODAY'S SCENES
    Scene 1: INT. KITCHEN - DAY
      Shot 2 3/8, credited 2 3/8. Complete, at 2 3/8 of 2 3/8.
    Scene 2: EXT. PORCH - DAY
      Shot 3/8, credited 3/8. Not complete, at 3/8 of 4/8.

    ADDED SCENES (not in the breakdown, so no credit)
    None

    PICKUPS (completed on an earlier day, so no credit)
    None

    """
  with_shoot(files, () => {
    expect run_command("film --date 2027-01-04 --preview") == CommandResult { stdout }
  })
}

test "a cut and a lengthening over a weekend are both listed, and the credit stays lost"
    with scenarios {
  files = [
    ("breakdown.csv", four_scenes),
    ("notes/2027-01-08.csv", "scene,pages,complete\n1,2 3/8,yes\n2,7/8,no\n3,1 2/8,no\n"),
    ("notes/2027-01-11.csv", "scene,pages,complete\n3,3/8,no\n2,1/8,no\n1,5/8,yes\n"),
    ("revisions/2027-01-09.csv", "scene,pages,description\n3,6/8,INT. VAN - DAY\n1,3 0/8,\n"),
    ("revisions/2027-01-10.csv", "scene,pages,description\n3,2 0/8,\n2,1 0/8,\n"),
  ]
  stdout = """
    Home
    Daily progress report
    Day 2, Monday 11 January 2027

    PAGES
    Today: 4/8
    Before today: 4 1/8
    Taken back by revisions: 4/8
    Shot so far: 4 1/8
    Remaining: 5 4/8
    Script total: 9 5/8
    The pages remaining include 5/8 not shot in completed scenes.

    SCENES
    Completed today: 0
    Completed so far: 1 of 4

    SCRIPT REVISIONS
    Script was 8 0/8, plus 2 3/8, less 6/8, now 9 5/8.
    Scene 3: INT. VAN - DAY
      Revised on 2027-01-09, from 1 4/8 to 6/8. Taken back: 4/8.
    Scene 1: INT. KITCHEN - DAY
      Revised on 2027-01-09, from 2 3/8 to 3 0/8.
    Scene 3: INT. VAN - DAY
      Revised on 2027-01-10, from 6/8 to 2 0/8.
    Scene 2: EXT. PORCH - DAY
      Revised on 2027-01-10, from 4/8 to 1 0/8.

    TODAY'S SCENES
    Scene 3: INT. VAN - DAY
      Shot 3/8, credited 3/8. Not complete, at 1 1/8 of 2 0/8.
    Scene 2: EXT. PORCH - DAY
      Shot 1/8, credited 1/8. Not complete, at 5/8 of 1 0/8.

    ADDED SCENES (not in the breakdown, so no credit)
    None

    PICKUPS (completed on an earlier day, so no credit)
    Scene 1: INT. KITCHEN - DAY
      Shot 5/8.

    """
  with_shoot(files, () => {
    expect run_command("film --preview") == CommandResult { stdout }
  })
}

test "an omitted scene is an added one, and an added scene earns from its revision on"
    with scenarios {
  files = [
    ("breakdown.csv", four_scenes),
    ("notes/2027-01-04.csv", "scene,pages,complete\n3,1 0/8,no\n5,4/8,no\n"),
    ("notes/2027-01-05.csv", "scene,pages,complete\n2,4/8,yes\n"),
    ("notes/2027-01-06.csv", "scene,pages,complete\n3,2/8,no\n5,3/8,yes\n"),
    ("revisions/2027-01-05.csv", "scene,pages,description\n3,OMITTED,\n5,1 2/8,EXT. BARN - DAY\n"),
    ("revisions/2027-01-06.csv", "scene,pages,description\n"),
  ]
  stdout = """
    Home
    Daily progress report
    Day 3, Wednesday 6 January 2027

    PAGES
    Today: 3/8
    Before today: 4/8
    Shot so far: 7/8
    Remaining: 6 7/8
    Script total: 7 6/8
    The pages remaining include 7/8 not shot in completed scenes.

    SCENES
    Completed today: 1
    Completed so far: 2 of 4

    TODAY'S SCENES
    Scene 5: EXT. BARN - DAY
      Shot 3/8, credited 3/8. Complete, at 3/8 of 1 2/8.

    ADDED SCENES (not in the breakdown, so no credit)
    Scene 3
      Shot 2/8. Not complete.

    PICKUPS (completed on an earlier day, so no credit)
    None

    """
  stderr = added_warning("3")
  with_shoot(files, () => {
    expect run_command("film --preview") == CommandResult { stdout, stderr }
  })
}

test "scenes that are omitted and added again lose their credit and their descriptions"
    with scenarios {
  files = [
    ("breakdown.csv", four_scenes),
    ("notes/2027-01-04.csv", "scene,pages,complete\n1,2 3/8,yes\n2,3/8,no\n"),
    ("notes/2027-01-05.csv", "scene,pages,complete\n3,4/8,no\n"),
    ("notes/2027-01-06.csv", "scene,pages,complete\n1,2 3/8,yes\n2,2/8,no\n"),
    ("revisions/2027-01-05.csv", "scene,pages,description\n1,omit,\n2,omit,\n"),
    (
      "revisions/2027-01-06.csv",
      "scene,pages,description\n1,2 3/8,\n2,4/8,EXT. PORCH - DUSK\n4,3 5/8,EXT. HIGHWAY - DAWN\n",
    ),
  ]
  stdout = """
    Home
    Daily progress report
    Day 3, Wednesday 6 January 2027

    PAGES
    Today: 2/8
    Before today: 4/8
    Shot so far: 6/8
    Remaining: 7 2/8
    Script total: 8 0/8
    The pages remaining include 2 3/8 not shot in completed scenes.

    SCENES
    Completed today: 0
    Completed so far: 1 of 4

    SCRIPT REVISIONS
    Script was 5 1/8, plus 2 7/8, less 0/8, now 8 0/8.
    Scene 1
      Added on 2027-01-06, at 2 3/8.
    Scene 2: EXT. PORCH - DUSK
      Added on 2027-01-06, at 4/8.
    Scene 4: EXT. HIGHWAY - DAWN
      Revised on 2027-01-06, from 3 5/8 to 3 5/8.

    TODAY'S SCENES
    Scene 2: EXT. PORCH - DUSK
      Shot 2/8, credited 2/8. Not complete, at 2/8 of 4/8.

    ADDED SCENES (not in the breakdown, so no credit)
    None

    PICKUPS (completed on an earlier day, so no credit)
    Scene 1
      Shot 2 3/8.

    """
  with_shoot(files, () => {
    expect run_command("film --preview") == CommandResult { stdout }
  })
}

test "the first day's report has every revision so far" with scenarios {
  files = [
    ("breakdown.csv", four_scenes),
    ("notes/2027-01-04.csv", "scene,pages,complete\n3,1 4/8,yes\n"),
    ("revisions/2026-12-20.csv", "scene,pages,description\n3,1 0/8,\n"),
    ("revisions/2027-01-04.csv", "scene,pages,description\n2,0/8,\n"),
  ]
  stdout = """
    Home
    Daily progress report
    Day 1, Monday 4 January 2027

    PAGES
    Today: 1 0/8
    Before today: 0/8
    Shot so far: 1 0/8
    Remaining: 6 0/8
    Script total: 7 0/8

    SCENES
    Completed today: 1
    Completed so far: 1 of 4

    SCRIPT REVISIONS
    Script was 8 0/8, plus 0/8, less 1 0/8, now 7 0/8.
    Scene 3: INT. TRUCK - DAY
      Revised on 2026-12-20, from 1 4/8 to 1 0/8.
    Scene 2: EXT. PORCH - DAY
      Revised on 2027-01-04, from 4/8 to 0/8.

    TODAY'S SCENES
    Scene 3: INT. TRUCK - DAY
      Shot 1 4/8, credited 1 0/8. Complete, at 1 0/8 of 1 0/8.

    ADDED SCENES (not in the breakdown, so no credit)
    None

    PICKUPS (completed on an earlier day, so no credit)
    None

    """
  with_shoot(files, () => {
    expect run_command("film --preview") == CommandResult { stdout }
  })
}

test "a scene can't be omitted twice" with scenarios {
  files = [
    ("breakdown.csv", four_scenes),
    ("notes/2027-01-04.csv", "scene,pages,complete\n1,2 3/8,yes\n2,3/8,no\n"),
    ("notes/2027-01-05.csv", "scene,pages,complete\n2,3/8,yes\n2A,5/8,yes\n1,1/8,yes\n"),
    ("revisions/2027-01-03.csv", "scene,pages,description\n3,omit,\n"),
    ("revisions/2027-01-05.csv", "scene,pages,description\n4,1 0/8,\n3,omit,\n"),
  ]
  message = "film/revisions/2027-01-05.csv: line 3: "
    + "this scene can't be omitted, since the script doesn't have it at this date"
  with_shoot(files, () => { expect run_command("film --preview") == refusal(message) })
}

test "a revision from before the shoot that's only in iCloud stops the report" with scenarios {
  files = [
    ("breakdown.csv", four_scenes),
    ("notes/2027-01-04.csv", "scene,pages,complete\n1,2 3/8,yes\n2,3/8,no\n"),
    ("notes/2027-01-05.csv", "scene,pages,complete\n2,3/8,yes\n2A,5/8,yes\n1,1/8,yes\n"),
    ("revisions/.2027-01-03.csv.icloud", "placeholder\n"),
  ]
  message = "film/revisions: "
    + "download the revision for 2027-01-03, which iCloud has taken off this disk"
  with_shoot(files, () => { expect run_command("film --preview") == refusal(message) })
}

const lettered_scenes = """
  scene,pages,description
  3,1 4/8,INT. TRUCK - DAY
  4,3 5/8,EXT. HIGHWAY - NIGHT
  4A,6/8,EXT. DITCH - NIGHT

  """

test "parts are credited to their scenes, with no warning" with scenarios {
  files = [
    ("breakdown.csv", lettered_scenes),
    (
      "notes/2027-01-04.csv",
      "scene,pages,complete,remarks\n4pt,1 2/8,no,Wides only\n4Apt,2/8,no,\n",
    ),
  ]
  stdout = """
    Home
    Daily progress report
    Day 1, Monday 4 January 2027

    PAGES
    Today: 1 4/8
    Before today: 0/8
    Shot so far: 1 4/8
    Remaining: 4 3/8
    Script total: 5 7/8

    SCENES
    Completed today: 0
    Completed so far: 0 of 3

    TODAY'S SCENES
    Scene 4: EXT. HIGHWAY - NIGHT
      Shot 1 2/8, credited 1 2/8. Not complete, at 1 2/8 of 3 5/8.
      Wides only
    Scene 4A: EXT. DITCH - NIGHT
      Shot 2/8, credited 2/8. Not complete, at 2/8 of 6/8.

    ADDED SCENES (not in the breakdown, so no credit)
    None

    PICKUPS (completed on an earlier day, so no credit)
    None

    """
  with_shoot(files, () => {
    expect run_command("film --preview") == CommandResult { stdout }
  })
}

test "a part that says yes leaves its scene open, with a warning" with scenarios {
  files = [
    ("breakdown.csv", lettered_scenes),
    ("notes/2027-01-04.csv", "scene,pages,complete,remarks\n4 PT,1 2/8,yes,\n"),
  ]
  stdout = """
    Home
    Daily progress report
    Day 1, Monday 4 January 2027

    PAGES
    Today: 1 2/8
    Before today: 0/8
    Shot so far: 1 2/8
    Remaining: 4 5/8
    Script total: 5 7/8

    SCENES
    Completed today: 0
    Completed so far: 0 of 3

    TODAY'S SCENES
    Scene 4: EXT. HIGHWAY - NIGHT
      Shot 1 2/8, credited 1 2/8. Not complete, at 1 2/8 of 3 5/8.

    ADDED SCENES (not in the breakdown, so no credit)
    None

    PICKUPS (completed on an earlier day, so no credit)
    None

    """
  stderr = part_warning("4")
  with_shoot(files, () => {
    expect run_command("film --preview") == CommandResult { stdout, stderr }
  })
}

test "an earlier day's part is credited too" with scenarios {
  files = [
    ("breakdown.csv", lettered_scenes),
    ("notes/2027-01-04.csv", "scene,pages,complete,remarks\n4pt1,1 2/8,yes,\n"),
    ("notes/2027-01-05.csv", "scene,pages,complete,remarks\n4 pt 2,1 4/8,no,\n"),
  ]
  stdout = """
    Home
    Daily progress report
    Day 2, Tuesday 5 January 2027

    PAGES
    Today: 1 4/8
    Before today: 1 2/8
    Shot so far: 2 6/8
    Remaining: 3 1/8
    Script total: 5 7/8

    SCENES
    Completed today: 0
    Completed so far: 0 of 3

    TODAY'S SCENES
    Scene 4: EXT. HIGHWAY - NIGHT
      Shot 1 4/8, credited 1 4/8. Not complete, at 2 6/8 of 3 5/8.

    ADDED SCENES (not in the breakdown, so no credit)
    None

    PICKUPS (completed on an earlier day, so no credit)
    None

    """
  with_shoot(files, () => {
    expect run_command("film --preview") == CommandResult { stdout }
  })
}

test "a scene's parts and its own note make one entry, and stop at its length" with scenarios {
  files = [
    ("breakdown.csv", lettered_scenes),
    ("notes/2027-01-04.csv", "scene,pages,complete,remarks\n4pt,1 2/8,no,\n"),
    (
      "notes/2027-01-05.csv",
      "scene,pages,complete,remarks\n4pt2,1 4/8,yes,The stunt\n3,1 0/8,no,\n4,1 1/8,yes,Close-ups\n",
    ),
  ]
  stdout = """
    Home
    Daily progress report
    Day 2, Tuesday 5 January 2027

    PAGES
    Today: 3 3/8
    Before today: 1 2/8
    Shot so far: 4 5/8
    Remaining: 1 2/8
    Script total: 5 7/8

    SCENES
    Completed today: 1
    Completed so far: 1 of 3

    TODAY'S SCENES
    Scene 4: EXT. HIGHWAY - NIGHT
      Shot 2 5/8, credited 2 3/8. Complete, at 3 5/8 of 3 5/8.
      The stunt
      Close-ups
    Scene 3: INT. TRUCK - DAY
      Shot 1 0/8, credited 1 0/8. Not complete, at 1 0/8 of 1 4/8.

    ADDED SCENES (not in the breakdown, so no credit)
    None

    PICKUPS (completed on an earlier day, so no credit)
    None

    """
  with_shoot(files, () => {
    expect run_command("film --preview") == CommandResult { stdout }
  })
}

test "a breakdown's own 4pt is a scene like any other" with scenarios {
  files = [
    (
      "breakdown.csv",
      "scene,pages,description\n4,3 5/8,EXT. HIGHWAY - NIGHT\n4pt,5/8,INT. CAR - NIGHT\n",
    ),
    ("notes/2027-01-04.csv", "scene,pages,complete,remarks\n4PT,5/8,yes,\n4pt2,1 0/8,no,\n"),
  ]
  stdout = """
    Home
    Daily progress report
    Day 1, Monday 4 January 2027

    PAGES
    Today: 1 5/8
    Before today: 0/8
    Shot so far: 1 5/8
    Remaining: 2 5/8
    Script total: 4 2/8

    SCENES
    Completed today: 1
    Completed so far: 1 of 2

    TODAY'S SCENES
    Scene 4PT: INT. CAR - NIGHT
      Shot 5/8, credited 5/8. Complete, at 5/8 of 5/8.
    Scene 4: EXT. HIGHWAY - NIGHT
      Shot 1 0/8, credited 1 0/8. Not complete, at 1 0/8 of 3 5/8.

    ADDED SCENES (not in the breakdown, so no credit)
    None

    PICKUPS (completed on an earlier day, so no credit)
    None

    """
  with_shoot(files, () => {
    expect run_command("film --preview") == CommandResult { stdout }
  })
}

test "names that only look like parts are added scenes" with scenarios {
  files = [
    ("breakdown.csv", lettered_scenes),
    (
      "notes/2027-01-04.csv",
      "scene,pages,complete,remarks\n9pt,3/8,no,\n4ptx,2/8,no,\npt,1/8,no,\n3pt,4/8,no,\n",
    ),
  ]
  stdout = """
    Home
    Daily progress report
    Day 1, Monday 4 January 2027

    PAGES
    Today: 4/8
    Before today: 0/8
    Shot so far: 4/8
    Remaining: 5 3/8
    Script total: 5 7/8

    SCENES
    Completed today: 0
    Completed so far: 0 of 3

    TODAY'S SCENES
    Scene 3: INT. TRUCK - DAY
      Shot 4/8, credited 4/8. Not complete, at 4/8 of 1 4/8.

    ADDED SCENES (not in the breakdown, so no credit)
    Scene 9PT
      Shot 3/8. Not complete.
    Scene 4PTX
      Shot 2/8. Not complete.
    Scene PT
      Shot 1/8. Not complete.

    PICKUPS (completed on an earlier day, so no credit)
    None

    """
  stderr = added_warning("9PT") + added_warning("4PTX") + added_warning("PT")
  with_shoot(files, () => {
    expect run_command("film --preview") == CommandResult { stdout, stderr }
  })
}

test "what's a part depends on that day's revised script" with scenarios {
  files = [
    ("breakdown.csv", lettered_scenes),
    ("notes/2027-01-04.csv", "scene,pages,complete,remarks\n5pt,3/8,no,\n3pt,4/8,no,\n"),
    ("notes/2027-01-05.csv", "scene,pages,complete,remarks\n5pt,2/8,no,\n3pt,1/8,no,\n"),
    ("revisions/2027-01-05.csv", "scene,pages,description\n5,1 0/8,INT. DINER - DAY\n3,omit,\n"),
  ]
  stdout = """
    Home
    Daily progress report
    Day 2, Tuesday 5 January 2027

    PAGES
    Today: 2/8
    Before today: 4/8
    Taken back by revisions: 4/8
    Shot so far: 2/8
    Remaining: 5 1/8
    Script total: 5 3/8

    SCENES
    Completed today: 0
    Completed so far: 0 of 3

    SCRIPT REVISIONS
    Script was 5 7/8, plus 1 0/8, less 1 4/8, now 5 3/8.
    Scene 5: INT. DINER - DAY
      Added on 2027-01-05, at 1 0/8.
    Scene 3: INT. TRUCK - DAY
      Omitted on 2027-01-05, was 1 4/8. Taken back: 4/8.

    TODAY'S SCENES
    Scene 5: INT. DINER - DAY
      Shot 2/8, credited 2/8. Not complete, at 2/8 of 1 0/8.

    ADDED SCENES (not in the breakdown, so no credit)
    Scene 3PT
      Shot 1/8. Not complete.

    PICKUPS (completed on an earlier day, so no credit)
    None

    """
  stderr = added_warning("3PT")
  with_shoot(files, () => {
    expect run_command("film --preview") == CommandResult { stdout, stderr }
  })
}

const short_script = "scene,eighths\n3,12\n4,29\n4A,8\n"

const ditto_mark = "a quote by itself looks like a ditto mark, so write out what it stands for"

test "ditto marks in different columns don't lose the second row" with scenarios {
  files = [
    ("breakdown.csv", short_script),
    (
      "notes/2027-01-04.csv",
      "scene,set,pages,complete,remarks,takes,sound\n4,PORCH,1,no,\"\n4A,\",1,yes\n",
    ),
  ]
  with_shoot(files, () => {
    expect run_command("film --preview")
      == refusal("film/notes/2027-01-04.csv: line 2: {ditto_mark}")
  })
}

test "two ditto marks on one row don't change a scene's length" with scenarios {
  files = [
    ("breakdown.csv", "scene,set,time,eighths,cast\n3,TRUCK,DAY,12,1\n4,\",\",29,2\n"),
    ("notes/2027-01-04.csv", "scene,pages,complete\n4,1 2/8,no\n"),
  ]
  with_shoot(files, () => {
    expect run_command("film --preview") == refusal("film/breakdown.csv: line 3: {ditto_mark}")
  })
}

test "a ditto mark is refused in a revision, even with a space after it" with scenarios {
  files = [
    ("breakdown.csv", short_script),
    (
      "revisions/2027-01-04.csv",
      "scene;set;pages;description;cast\r\n3;TRUCK;1;Shorter\r\n4;PORCH;2;\" \r\n4A;\";omit\r\n",
    ),
    ("notes/2027-01-04.csv", "scene,pages,complete\n3,1,no\n"),
  ]
  with_shoot(files, () => {
    expect run_command("film --preview")
      == refusal("film/revisions/2027-01-04.csv: line 3: {ditto_mark}")
  })
}

test "quotes that aren't ditto marks are read" with scenarios {
  notes = [
    "scene,pages,complete,remarks",
    `3,1,no,"He said ""go"", then left"`,
    `3,2/8,no,""`,
    "4,1,no,\"Lost the light,\nback tomorrow\"",
    `4,3/8,no,"; and wind"`,
    `4A,1,yes,""""`,
  ].join("\n") + "\n"
  files = [("breakdown.csv", short_script), ("notes/2027-01-04.csv", notes[..])]
  stdout = """
    Home
    Daily progress report
    Day 1, Monday 4 January 2027

    PAGES
    Today: 3 5/8
    Before today: 0/8
    Shot so far: 3 5/8
    Remaining: 2 4/8
    Script total: 6 1/8

    SCENES
    Completed today: 1
    Completed so far: 1 of 3

    TODAY'S SCENES
    Scene 3
      Shot 1 2/8, credited 1 2/8. Not complete, at 1 2/8 of 1 4/8.
      He said "go", then left
    Scene 4
      Shot 1 3/8, credited 1 3/8. Not complete, at 1 3/8 of 3 5/8.
      Lost the light, back tomorrow
      ; and wind
    Scene 4A
      Shot 1 0/8, credited 1 0/8. Complete, at 1 0/8 of 1 0/8.
      "

    ADDED SCENES (not in the breakdown, so no credit)
    None

    PICKUPS (completed on an earlier day, so no credit)
    None

    """
  with_shoot(files, () => {
    expect run_command("film --preview") == CommandResult { stdout }
  })
}

fn gap_warning(before: Str, after: Str) -> Text {
  "dpr: nothing is dated between {before} and {after}, so check the year\n"
}

test "notes with last year's date still get a report, but with a warning" with scenarios {
  files = [
    ("breakdown.csv", short_script),
    ("notes/2027-01-04.csv", "scene,pages,complete\n4,1,no\n"),
    ("notes/2027-01-05.csv", "scene,pages,complete\n3,1,no\n"),
    ("notes/2026-01-06.csv", "scene,pages,complete\n4A,1,yes\n"),
  ]
  stdout = """
    Home
    Daily progress report
    Day 3, Tuesday 5 January 2027

    PAGES
    Today: 1 0/8
    Before today: 2 0/8
    Shot so far: 3 0/8
    Remaining: 3 1/8
    Script total: 6 1/8

    SCENES
    Completed today: 0
    Completed so far: 1 of 3

    TODAY'S SCENES
    Scene 3
      Shot 1 0/8, credited 1 0/8. Not complete, at 1 0/8 of 1 4/8.

    ADDED SCENES (not in the breakdown, so no credit)
    None

    PICKUPS (completed on an earlier day, so no credit)
    None

    """
  stderr = gap_warning("2026-01-06", "2027-01-04")
  with_shoot(files, () => {
    expect run_command("film --preview") == CommandResult { stdout, stderr }
  })
}

test "a revision with last year's date is warned of, before anything else is" with scenarios {
  with_shoot(two_days, () => {
    write_revision("2026-01-05", "2,1")
    write_file("film/notes/2027-01-05.csv", "scene,pages,complete\n1pt,1,yes\n9,1,no\n")
    expect run_command("film --edit --out day.eml") == CommandResult {
      stderr: gap_warning("2026-01-05", "2027-01-04")
        + added_warning("9")
        + part_warning("1")
        + unchanged_warning,
    }
  })
}

// How long after the previous date a file is dated.
table Wait       | days: Int | is_warned_of: Bool {
  overnight      | 1         | false
  three_months   | 91        | false
  longest_silent | 180       | false
  a_day_longer   | 181       | true
  a_year         | 364       | true
  a_century      | 36_500    | true
}

type Dated = notes | revision | both

test "each gap of over 180 days up to the report's date is warned of, earliest first" (
  files: List<(Wait, Dated)>,
) with scenarios {
  with_shoot(one_long_scene, () => {
    var date = time.Date.of(2026, 1, 6) else panic("that's a date")
    var stderr = "", warnings = Map<Text, Text>()
    for at, (wait, dated) in files.first_items(12) {
      previous = date
      date = previous.plus_days(wait.days) else panic("twelve centuries fit")
      if at > 0 and wait.is_warned_of { stderr.add(gap_warning("{previous}", "{date}")) }
      if dated != :notes { write_revision("{date}", "") }
      if dated != :revision {
        write_file("film/notes/{date}.csv", "scene,pages,complete\n")
        warnings["{date}"] = stderr
      }
    }

    for day, expected in warnings {
      expect run_command("film --date {day} --out day.eml") == CommandResult { stderr: expected }
    }

    if warnings.values().last() is some(latest) {
      expect run_command("film --out day.eml") == CommandResult { stderr: latest }
    }
  })
}

const misplaced_notes = `this looks like a day's notes, since it has the heading "complete", `
  + "so move it to notes/ or else remove that column"

// The breakdown has a "complete" column too, which is allowed.
const notes_among_revisions = [
  ("breakdown.csv", "scene,eighths,complete\n3,12\n4,29\n4A,8\n"),
  ("notes/2027-01-04.csv", "scene,pages,complete\n4,3,no\n"),
  ("revisions/2027-01-05.csv", "Scene,Pages,Complete\n4,2/8,no\n"),
  ("notes/2027-01-06.csv", "scene,pages,complete\n3,1,no\n"),
]

test "a day's notes that are saved in revisions/ don't cut the script" with scenarios {
  message = "film/revisions/2027-01-05.csv: {misplaced_notes}"
  with_shoot(notes_among_revisions, () => {
    expect run_command("film --preview") == refusal(message)
  })
}

test "notes that are saved in revisions/ don't stop an earlier day's report" with scenarios {
  stdout = """
    Home
    Daily progress report
    Day 1, Monday 4 January 2027

    PAGES
    Today: 3 0/8
    Before today: 0/8
    Shot so far: 3 0/8
    Remaining: 3 1/8
    Script total: 6 1/8

    SCENES
    Completed today: 0
    Completed so far: 0 of 3

    TODAY'S SCENES
    Scene 4
      Shot 3 0/8, credited 3 0/8. Not complete, at 3 0/8 of 3 5/8.

    ADDED SCENES (not in the breakdown, so no credit)
    None

    PICKUPS (completed on an earlier day, so no credit)
    None

    """
  with_shoot(notes_among_revisions, () => {
    expect run_command("film --date 2027-01-04 --preview") == CommandResult { stdout }
  })
}

fn refusal_of_recipients(typed: Str) -> CommandResult {
  CommandResult {
    exit_code: 1,
    stderr: "dpr: here is your draft:\n{typed}\ndpr: recipients go in production.txt, "
      + "and the draft has a To:, Cc: or Bcc: line at its top, so nothing was written\n",
  }
}

test "a Bcc: line under the subject is refused and printed, and not shown to everyone"
    with scenarios {
  command = "film --edit --out day.eml " + each("", "--preview")
  with_shoot(two_days, () => {
    typed = "Subject: Home\nBcc: bond@example.com\n\nWe wrapped.\n"
    write_file("typed", typed)
    write_file("day.eml", "yesterday's")
    expect run_command(command) == refusal_of_recipients(typed)
    expect read_file("day.eml") == "yesterday's"
  })
}

test "a title that looks like a To: line doesn't stop an edit" with scenarios {
  with_shoot(two_days, () => {
    write_file("film/production.txt", production_txt.replace("Home", "To: Sir"))
    expect run_command("film --edit --out day.eml") == CommandResult { stderr: unchanged_warning }
    expect text_of(read_file("day.eml") else "").starts_with("To: Sir\n")
  })
}

table DraftLine | text: Str               | is_recipient: Bool {
  empty         | ""                      | false
  spaces        | " \t\u{a0}"             | false
  subject       | "Subject: To: all"      | false
  today         | "Today: 2 3/8"          | false
  no_colon      | "To the producers"      | false
  mention       | "Ask to: cc: Bond"      | false
  to            | "To: press@example.com" | true
  bare_to       | "tO:"                   | true
  cc            | "CC:bond@example.com"   | true
  bcc           | "bcc: Zoë"              | true
}

test "a draft is refused just when its first paragraph names a recipient" (
  resave: Resave,
  lines: List<DraftLine>,
) with scenarios {
  paragraphs = lines.split_where(line => line is :empty | :spaces)
  is_refused = paragraphs.first_where(paragraph => not paragraph.is_empty()) is some(first)
    and first.any(line => line.is_recipient)
  typed = resave.apply(lines.map(line => "{line.text}\n").join("") + "\nWe wrapped.\n")
  with_shoot(two_days, () => {
    write_file("typed", typed)
    result = run_command("film --edit --out day.eml")
    if is_refused {
      // A terminal isn't sent a CR by itself.
      printed = if resave.line_ending == :cr { typed.replace("\r", `\x0d`) } else { copy typed }
      expect result == refusal_of_recipients(printed)
      expect read_file("day.eml") is none
    } else {
      expect result == CommandResult {}
      expect text_of(read_file("day.eml") else "").ends_with("We wrapped.\n")
    }
  })
}

const remarks_warning =
  "dpr: only a column headed \"remarks\" goes into the report, and this day's notes have none\n"

test "remarks under another heading are left out, but with a warning" with scenarios {
  files = [
    ("breakdown.csv", short_script),
    ("notes/2027-01-04.csv", "scene,pages,complete,notes\n3,1,no,Lost an hour to rain\n"),
  ]
  stdout = """
    Home
    Daily progress report
    Day 1, Monday 4 January 2027

    PAGES
    Today: 1 0/8
    Before today: 0/8
    Shot so far: 1 0/8
    Remaining: 5 1/8
    Script total: 6 1/8

    SCENES
    Completed today: 0
    Completed so far: 0 of 3

    TODAY'S SCENES
    Scene 3
      Shot 1 0/8, credited 1 0/8. Not complete, at 1 0/8 of 1 4/8.

    ADDED SCENES (not in the breakdown, so no credit)
    None

    PICKUPS (completed on an earlier day, so no credit)
    None

    """
  with_shoot(files, () => {
    expect run_command("film --preview") == CommandResult { stdout, stderr: remarks_warning }
  })
}

test "the warning about remarks follows those about scenes, and only on its own day"
    with scenarios {
  with_shoot(two_days, () => {
    write_file("film/notes/2027-01-04.csv", "scene,pages,complete,notes\n1pt,1,y,Rain\n9,1,n,Sun\n")
    expect run_command("film --date 2027-01-04 --edit --out day.eml") == CommandResult {
      stderr: added_warning("9") + part_warning("1") + remarks_warning + unchanged_warning,
    }

    expect run_command("film --out day.eml") == CommandResult {}
  })
}

table Heading | text: Str {
  remarks     | " Remarks"
  notes       | "notes"
  description | "description"
  unnamed     | ""
  blank       | " "
}

table Cell | text: Str {
  empty    | ""
  spaces   | " \u{a0}"
  quotes   | "\"\""
  rain     | "Rain"
}

test "notes with no remarks column are warned of just when another column has text" (
  headings: [Heading; 3],
  rows: List<[Cell; 3]>,
) with scenarios {
  // A sheet may have any number of unnamed columns, but can't repeat a name.
  var columns = List<Heading>()
  for heading in headings {
    columns.push(if columns.has(heading) { Heading.unnamed } else { heading })
  }

  count = each("Pages", "eighths")
  var notes = "{columns[0].text},scene,{columns[1].text},{count},{columns[2].text},COMPLETE\n"
  for row in rows {
    notes.add("{row[0].text},1,{row[1].text},1,{row[2].text},no\n")
  }

  is_warned = not columns.has(:remarks) and rows.any(row => row.has(:rain))
  with_shoot(two_days, () => {
    write_file("film/notes/2027-01-05.csv", notes)
    expect run_command("film --out day.eml")
      == CommandResult { stderr: if is_warned { remarks_warning } else { "" } }
  })
}
