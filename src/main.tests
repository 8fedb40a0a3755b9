// These tests run the real main on a simulated machine.
import extra/mime
import server/scenarios {
  check_all_or_nothing, read_file, CommandResult, remove_file, run_command, start_command,
  write_file,
}

const production_txt = """
  Title: Home
  From: Sam Okafor <sam@example.com>
  To: Priya Raman <priya@example.com>
  To: lee@example.com
  """

fn with_shoot(scene: fn()) {
  scenarios.run(
    main,
    autostart: false,
    files: [
      ("film/production.txt", production_txt),
      ("film/breakdown.csv", "scene,eighths\n1,19\n2,4\n"),
      ("film/notes/2027-01-04.csv", "scene,pages,complete\n1,1,no\n"),
      ("film/notes/2027-01-05.csv", "scene,pages,complete\n1,2,yes\n"),
    ],
    scene,
  )
}

fn refusal(message: Str) -> CommandResult {
  CommandResult { exit_code: 2, stderr: "dpr: {message}\n" }
}

test "the latest day is reported, and running again changes nothing" with scenarios {
  with_shoot(() => {
    first = run_command("film --preview")
    expect first.stdout.contains("Day 2, Tuesday 5 January 2027\n")
    expect first.stdout.contains("Today: 1 3/8\nBefore today: 1 0/8\nShot so far: 2 3/8\n")
    expect run_command("film --preview") == first
  })
}

test "an earlier day's report doesn't depend on later notes" with scenarios {
  with_shoot(() => {
    write_file("film/notes/2027-01-05.csv", "half typed")
    printed = run_command("film --preview --date 2027-01-04").stdout
    expect printed.contains("Day 1, Monday 4 January 2027\n")
    expect printed.contains("Today: 1 0/8\nBefore today: 0/8\nShot so far: 1 0/8\n")
  })
}

test "a mistake on any day so far is shown with its file and line" with scenarios {
  with_shoot(() => {
    write_file("film/notes/2027-01-04.csv", "scene,pages,complete\n,1,no\n")
    expect run_command("film") == refusal("film/notes/2027-01-04.csv: line 2: the scene is missing")
  })
}

test "misnamed notes are refused, and a spreadsheet's lock is passed over" with scenarios {
  with_shoot(() => {
    for name in [".DS_Store", "~$2027-01-05.csv", "2027-01-05.csv~"] {
      write_file("film/notes/{name}", "junk")
    }

    expect run_command("film").exit_code == 0

    write_file("film/notes/2027-1-6.csv", "scene,pages,complete\n")
    expect run_command("film")
      == refusal("film/notes/2027-1-6.csv: name each day's notes by its date, as in 2027-01-04.csv")
  })
}

test "missing files are named" with scenarios {
  with_shoot(() => {
    expect run_command("film --date 2027-01-06")
      == refusal("film/notes: there are no notes for 2027-01-06")

    remove_file("film/notes/2027-01-04.csv")
    remove_file("film/notes/2027-01-05.csv")
    write_file("film/notes/.keep", "")
    expect run_command("film") == refusal("film/notes: there are no notes yet")

    remove_file("film/breakdown.csv")
    expect run_command("film") == refusal("film/breakdown.csv: no such file or folder")
  })
}

test "a sheet in another encoding is refused, and not garbled" with scenarios {
  with_shoot(() => {
    write_file("film/breakdown.csv", concat(["scene,eighths,description\n1,19,CAF", [0xc9], "\n"]))
    expect run_command("film")
      == refusal("film/breakdown.csv: save this file as UTF-8, which a spreadsheet calls CSV UTF-8")
  })
}

test "a reader that goes away ends the tool with 141" with scenarios {
  with_shoot(() => {
    process = start_command("film")
    process.close_output()
    expect process.wait_for_exit(1m) == 141
  })
}

// Decodes an email's text with a reader that shares no code with the writer.
fn text_of(message: Str) -> Text {
  (part, problems) = mime.parse(message, mime.Limits {})
  expect problems.is_empty()
  part.text_strict().replace("\r\n", "\n")
}

test "the email goes from the assistant director to every producer" with scenarios {
  with_shoot(() => {
    unfolded = run_command("film").stdout.replace("\r\n ", " ")
    lines = unfolded.lines()
    expect lines.has("From: Sam Okafor <sam@example.com>")
    expect lines.has("To: Priya Raman <priya@example.com>, lee@example.com")
    expect lines.has("Subject: Home: daily progress report, day 2 (2027-01-05)")
  })
}

test "the saved email has the preview's text, accents and all" with scenarios {
  with_shoot(() => {
    write_file("film/breakdown.csv", "scene,eighths,description\n1,19,INT. CAFÉ = HOME\n")
    expect run_command("film --out day.eml") == CommandResult {}
    text = text_of(read_file("day.eml") else "")
    expect text == run_command("film --preview").stdout
    expect text.contains("Scene 1: INT. CAFÉ = HOME\n")
  })
}

test "any title and name make a valid email" (words: Text) with scenarios {
  typed = words.replace("\n", "\r").replace("<", "").replace("@", "")
  with_shoot(() => {
    from = "From: {typed} <sam@example.com>"
    write_file("film/production.txt", "Title: A{typed}\n{from}\nTo: lee@example.com")
    expect text_of(run_command("film").stdout) == run_command("film --preview").stdout
  })
}

test "an added scene is pointed out, in case it's a slip" with scenarios {
  with_shoot(() => {
    write_file("film/notes/2027-01-05.csv", "scene,pages,complete\n21,2,yes\n")
    expect run_command("film -o day.eml") == CommandResult {
      stderr: "dpr: scene 21 isn't in the breakdown, so it's listed as an added scene\n",
    }
  })
}

test "the email never replaces an input" with scenarios {
  with_shoot(() => {
    for name in ["production.txt", "breakdown.csv", "notes/2027-01-04.csv", "notes/day.eml"] {
      before = read_file("film/{name}")
      expect run_command("film --out film/{name}")
        == refusal("film/{name}: --out can't be among the files that are read")
      expect read_file("film/{name}") == before
    }
  })
}

test "a file that can't be saved is reported" with scenarios {
  with_shoot(() => {
    expect run_command("film --out nowhere/day.eml")
      == CommandResult { exit_code: 3, stderr: "dpr: nowhere/day.eml: no such file or folder\n" }
  })
}

// This saves a preview, since an email's Message-ID differs at each run.
test "whatever fails, the saved file is the old one or the new one" with scenarios {
  with_shoot(() => {
    write_file("day.txt", "yesterday's")
    check_all_or_nothing("film --preview --out day.txt")
  })
}

// An editor draws on standard output, which would put its screen into a piped email.
test "editing needs a file to save to" with scenarios {
  with_shoot(() => {
    result = run_command("film --edit")
    expect result.exit_code == 2 and result.stdout == ""
    expect result.stderr.contains("--edit needs --out")
  })
}
