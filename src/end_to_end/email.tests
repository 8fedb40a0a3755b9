// The email, and where it may be saved.
import server/scenarios {
  CommandResult, check_all_or_nothing, read_file, run_command, start_command, write_file,
}
import ../main { refusal, text_of, three_scenes, two_days, with_shoot, write_revision }

test "the email goes from the assistant director to every producer" with scenarios {
  with_shoot(two_days, () => {
    unfolded = run_command("film").stdout.replace("\r\n ", " ")
    lines = unfolded.lines()
    expect lines.has("From: Sam Okafor <sam@example.com>")
    expect lines.has("To: Priya Raman <priya@example.com>, lee@example.com")
    expect lines.has("Subject: Home: daily progress report, day 2 (2027-01-05)")
  })
}

test "the saved email has the preview's text, accents and all" with scenarios {
  with_shoot(two_days, () => {
    write_file("film/breakdown.csv", "scene,eighths,description\n1,19,INT. CAFÉ = HOME\n")
    expect run_command("film --out day.eml") == CommandResult {}
    text = text_of(read_file("day.eml") else "")
    expect text == run_command("film --preview").stdout
    expect text.contains("Scene 1: INT. CAFÉ = HOME\n")
  })
}

test "any title and name make a valid email" (words: Text) with scenarios {
  typed = words.replace("\n", "\t").replace("\r", "\t").replace("<", "").replace("@", "")
  with_shoot(two_days, () => {
    from = "From: {typed} <sam@example.com>"
    write_file("film/production.txt", "Title: A{typed}\n{from}\nTo: lee@example.com")
    expect text_of(run_command("film").stdout) == run_command("film --preview").stdout
  })
}

test "the email never replaces an input" with scenarios {
  with_shoot(two_days, () => {
    for name in ["production.txt", "breakdown.csv", "notes/2027-01-04.csv", "notes/day.eml"] {
      before = read_file("film/{name}")
      expect run_command("film --out film/{name}")
        == refusal("film/{name}: --out can't be among the files that are read")
      expect read_file("film/{name}") == before
    }
  })
}

test "a preview is never saved as a new day's notes" with scenarios {
  files = [
    ("breakdown.csv", three_scenes),
    ("notes/2027-01-04.csv", "scene,pages,complete\n3,1,no\n"),
  ]
  message = "film/notes/2027-01-05.csv: --out can't be among the files that are read"
  with_shoot(files, () => {
    expect run_command("film --out film/notes/2027-01-05.csv --preview") == refusal(message)
    expect read_file("film/notes/2027-01-05.csv") is none
  })
}

test "the email is never saved in revisions/, even before there is one" with scenarios {
  name = each("revisions", "revisions/2027-01-05.csv", "revisions/day.eml")
  has_revisions = each(false, true)
  with_shoot(two_days, () => {
    if has_revisions { write_revision("2027-01-05", "2,omit") }
    before = read_file("film/{name}")
    expect run_command("film --out film/{name}")
      == refusal("film/{name}: --out can't be among the files that are read")
    expect read_file("film/{name}") == before
    expect run_command("film --out film/revisions.eml") == CommandResult {}
  })
}

test "a file that can't be saved is reported" with scenarios {
  with_shoot(two_days, () => {
    expect run_command("film --out nowhere/day.eml")
      == CommandResult { exit_code: 3, stderr: "dpr: nowhere/day.eml: no such file or folder\n" }
  })
}

// This saves a preview, since an email's Message-ID differs at each run.
test "whatever fails, the saved file is the old one or the new one" with scenarios {
  with_shoot(two_days, () => {
    write_file("day.txt", "yesterday's")
    check_all_or_nothing("film --preview --out day.txt")
  })
}

test "a reader that goes away ends the tool with 141" with scenarios {
  with_shoot(two_days, () => {
    process = start_command("film")
    process.close_output()
    expect process.wait_for_exit(1m) == 141
  })
}
