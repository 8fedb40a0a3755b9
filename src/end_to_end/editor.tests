// Editing the draft with --edit.
import server/scenarios { CommandResult, read_file, run_command, write_file }
import ../main { production_txt, subject_of, text_of, two_days, unchanged_warning, with_shoot }

// An editor draws on standard output, which would put its screen into a piped email.
test "editing needs a file to save to" with scenarios {
  with_shoot(two_days, () => {
    result = run_command("film --edit")
    expect result.exit_code == 2 and result.stdout == ""
    expect result.stderr.contains("--edit needs --out")
  })
}

test "the editor is shown the report, and leaving it alone approves it with a warning"
    with scenarios {
  with_shoot(two_days, () => {
    subject = "Home: daily progress report, day 1 (2027-01-04)"
    body = run_command("film --date 2027-01-04 --preview").stdout
    expect run_command("film --date 2027-01-04 --edit --out day.eml")
      == CommandResult { stderr: unchanged_warning }
    expect read_file("shown") == "Subject: {subject}\n\n{body}"

    message = read_file("day.eml") else ""
    expect subject_of(message) == subject
    expect text_of(message) == body
  })
}

table LineEnding | text: Str {
  lf             | "\n"
  crlf           | "\r\n"
  cr             | "\r"
}

// What an editor may do to a file that nobody has typed in.
data Resave { has_mark: Bool, line_ending: LineEnding }

fn Resave.apply(self, text: Str) -> Text {
  (if @has_mark { "\u{feff}" } else { "" }) + text.replace("\n", @line_ending.text)
}

test "there's a warning just when the subject and the text come back as they were shown" (
  resave: Resave,
  position: u16,
) with scenarios {
  title = each("Home", "Caf\u{fffd}  é")
  command = "film --edit --out edited " + each("", "--preview")
  with_shoot(two_days, () => {
    write_file("film/production.txt", production_txt.replace("Home", title))
    warned = CommandResult { stderr: unchanged_warning }
    expect run_command(command) == warned
    shown = read_file("shown") else panic("the editor wasn't started")

    write_file("typed", resave.apply(shown))
    expect run_command(command) == warned

    var one_more_letter = copy shown
    one_more_letter.insert(shown.first_bytes(Int(position) % (shown.size + 1)).size, "x")
    new_subject = shown.replace("Subject: ", "Subject: Late: ")
    no_subject = shown.cut_text("\n\n").1 else panic("the report follows an empty line")
    for typed in [one_more_letter, new_subject, copy no_subject, shown + "\n"] {
      write_file("typed", resave.apply(typed))
      expect run_command(command) == CommandResult {}
    }
  })
}

// Runs the command with an editor that saves `typed`, and returns the file that it wrote.
fn edited(typed: [u8], options: Str = "") -> Text {
  write_file("typed", typed)
  expect run_command("film --edit --out edited {options}") == CommandResult {}
  read_file("edited") else panic("nothing was written")
}

// Both the email and the preview have to say all of this, and nothing else.
fn expect_edit_kept(typed: [u8], subject: Str, body: Str) {
  expect edited(typed, "--preview") == body

  message = edited(typed)
  expect subject_of(message) == subject

  // Every line of an email has an ending, even the last.
  expect text_of(message) == body.trim_suffix("\n") + "\n"

  // A mail server may cut or garble anything else.
  expect message.is_ascii() and message.split_text("\r\n").all(line => line.size <= 998)
}

test "the email and the preview have all the text that the editor saved" with scenarios {
  body = each(
    "Zoë wrapped the CAFÉ — 撮影終了 🎬\n",
    "Before the dot\n.\nAfter the dot\n..\n.hidden\n",
    ".\nCafé\n.\n",
    "x".repeat(5000) + "\n",
    "é".repeat(2000) + "\n" + "word ".repeat(500) + "\n",
    "Spaces at the end  \n\ta tab\t\n \n\n\n",
    "1 + 1 =\n=C3=A9 =3D =\n",
    "\nTo: press@example.com\nSubject: another\n\nFrom here on\n",
    "No line ending",
  )
  with_shoot(two_days, () => expect_edit_kept("Subject: Good news\n\n{body}", "Good news", body))
}

test "the email has the whole subject that the editor saved" with scenarios {
  subject = each(
    "Zoë: día 2 🎬",
    "=?utf-8?q?not_encoded?=",
    "x".repeat(2000),
    "très long ".repeat(200) + "end",
  )
  with_shoot(two_days, () => expect_edit_kept("Subject: {subject}\n\nDone.\n", subject, "Done.\n"))
}

// The pieces of text that mail treats specially.
table Piece   | text: Str {
  line_ending | "\n"
  dot         | "."
  space       | " "
  tab         | "\t"
  equals      | "="
  accent      | "é"
  emoji       | "🎬"
  word        | "From"
  // With a piece or two more, this reaches the place where an encoded line is broken.
  long_word   | "xxxxxxxxxxxxxxxxxxxxxxxxxxxxxxxxxxxxxxxxxxxxxxxxxxxxxxxxxxxxxxxxxxxxxxxx"
}

test "any edited text reaches the email" (before: List<Piece>, after: List<Piece>) with scenarios {
  body = (before + [Piece.word] + after).map(piece => piece.text).join("")
  with_shoot(two_days, () => expect_edit_kept("Subject: Good news\n\n{body}", "Good news", body))
}

test "an edit is kept whichever line endings the editor saves" with scenarios {
  typed = "Subject: Good news\n\nWe wrapped.\n\nSam\n".replace("\n", each("\r\n", "\r"))
  with_shoot(two_days, () => expect_edit_kept(typed, "Good news", "We wrapped.\n\nSam\n"))
}

test "an abandoned edit leaves the last email or preview as it was" with scenarios {
  command = "film --edit --out day.eml " + each("", "--preview")
  with_shoot(two_days, () => {
    write_file("day.eml", "yesterday's")
    write_file("typed", "Subject: Home\n\n")
    expect run_command(command)
      == CommandResult { exit_code: 1, stderr: "dpr: the draft is empty, so nothing was written\n" }

    write_file("typed", "Subject: Home\n\nHalf typed")
    write_file("quit", "")
    result = run_command(command)
    expect result.exit_code == 1 and result.stdout == ""
    expect result.stderr.starts_with("dpr: the editor ended with an error and left your changes")
    expect read_file("day.eml") == "yesterday's"
  })
}

test "an edit that can't be saved is printed in full" with scenarios {
  with_shoot(two_days, () => {
    typed = "Subject: Zoë's news\n\nWe wrapped.\n.\nAll of it.\n"
    write_file("typed", typed)
    expect run_command("film --edit --out nowhere/day.eml") == CommandResult {
      exit_code: 3,
      stderr: "dpr: here is your draft:\n{typed}\ndpr: nowhere/day.eml: no such file or folder\n",
    }
  })
}

test "an edit in another encoding is refused and printed, and not mailed garbled" with scenarios {
  command = "film --edit --out day.eml " + each("", "--preview")
  with_shoot(two_days, () => {
    write_file("typed", concat(["Subject: News\n\nWe wrapped the CAF", [0xc9], "."]))
    expect run_command(command) == CommandResult {
      exit_code: 1,
      stderr: "dpr: here is your draft:\nSubject: News\n\nWe wrapped the CAF\u{fffd}.\n"
        + "dpr: the editor didn't save the draft as UTF-8, so nothing was written\n",
    }

    expect read_file("day.eml") is none
  })
}

test "a replacement character that was in the report doesn't stop an edit" with scenarios {
  with_shoot(two_days, () => {
    write_file("film/breakdown.csv", "scene,eighths,description\n1,19,CAF\u{fffd}\n")
    report = run_command("film --preview").stdout
    expect report.contains("CAF\u{fffd}")

    body = report.replace("CAF\u{fffd}", "CAF?")
    expect run_command("film --edit --out day.eml") == CommandResult { stderr: unchanged_warning }
    expect text_of(read_file("day.eml") else "") == body

    amended = body + "We wrapped.\n"
    expect_edit_kept("Subject: News\n\n{amended}", "News", amended)
  })
}

test "an accent that's put right, but saved in another encoding, isn't mailed garbled"
    with scenarios {
  with_shoot(two_days, () => {
    write_file("film/breakdown.csv", "scene,eighths,description\n1,19,CAF\u{fffd}\n")
    write_file("typed", concat(["Subject: News\n\nScene 1: CAF", [0xc9], "\n"]))
    expect run_command("film --edit --out day.eml").exit_code == 1
    expect read_file("day.eml") is none
  })
}

test "an edit in UTF-16 is refused, and printed so that it can be read" with scenarios {
  with_shoot(two_days, () => {
    write_file("typed", "We wrapped.".bytes.flat_map(byte => [byte, 0]))
    expect run_command("film --edit --out day.eml") == CommandResult {
      exit_code: 1,
      stderr: "dpr: here is your draft:\nWe wrapped.\n"
        + "dpr: the editor didn't save the draft as UTF-8, so nothing was written\n",
    }
  })
}

type Encoding = utf8 | latin1 | utf16_little | utf16_big

// All of these are in Latin-1, so each has the same number in every encoding.
table Letter | char: Char {
  plain      | 'e'
  acute      | 'é'
  pound      | '£'
  line_end   | '\n'
}

fn Encoding.encode(self, letter: Letter) -> List<u8> {
  number = u8(Int(letter.char))
  match self {
    :utf8 => concat(["{letter.char}"])
    :latin1 => [number]
    :utf16_little => [number, 0]
    :utf16_big => [0, number]
  }
}

test "whatever the report had, an edit is mailed as it was typed or not at all" (
  encoding: Encoding,
  letters: List<Letter>,
) with scenarios {
  typed = [Letter.plain] + letters + [Letter.line_end]
  text = typed.map(letter => "{letter.char}").join("")
  saved = typed.flat_map(letter => encoding.encode(letter))
  description = each("CAFÉ", "\u{fffd}", "\u{1b}").repeat(typed.size)
  with_shoot(two_days, () => {
    write_file("film/breakdown.csv", "scene,eighths,description\n1,19,{description}\n")
    write_file("typed", saved)
    exit_code = run_command("film --edit --out day.eml").exit_code
    if saved == text.bytes {
      expect exit_code == 0 and text_of(read_file("day.eml") else "") == text
    } else {
      expect exit_code == 1 and read_file("day.eml") is none
    }
  })
}

fn refusal_of_recipients(typed: Str) -> CommandResult {
  CommandResult {
    exit_code: 1,
    stderr: "dpr: here is your draft:\n{typed}\ndpr: recipients go in production.txt, "
      + "and the draft has a To:, Cc: or Bcc: line at its top, so nothing was written\n",
  }
}

test "a Bcc: line under the subject is refused and printed, and not shown to everyone"
    with scenarios {
  command = "film --edit --out day.eml " + each("", "--preview")
  with_shoot(two_days, () => {
    typed = "Subject: Home\nBcc: bond@example.com\n\nWe wrapped.\n"
    write_file("typed", typed)
    write_file("day.eml", "yesterday's")
    expect run_command(command) == refusal_of_recipients(typed)
    expect read_file("day.eml") == "yesterday's"
  })
}

test "a title that looks like a To: line doesn't stop an edit" with scenarios {
  with_shoot(two_days, () => {
    write_file("film/production.txt", production_txt.replace("Home", "To: Sir"))
    expect run_command("film --edit --out day.eml") == CommandResult { stderr: unchanged_warning }
    expect text_of(read_file("day.eml") else "").starts_with("To: Sir\n")
  })
}

table DraftLine | text: Str               | is_recipient: Bool {
  empty         | ""                      | false
  spaces        | " \t\u{a0}"             | false
  subject       | "Subject: To: all"      | false
  today         | "Today: 2 3/8"          | false
  no_colon      | "To the producers"      | false
  mention       | "Ask to: cc: Bond"      | false
  to            | "To: press@example.com" | true
  bare_to       | "tO:"                   | true
  cc            | "CC:bond@example.com"   | true
  bcc           | "bcc: Zoë"              | true
}

test "a draft is refused just when its first paragraph names a recipient" (
  resave: Resave,
  lines: List<DraftLine>,
) with scenarios {
  paragraphs = lines.split_where(line => line is :empty | :spaces)
  is_refused = paragraphs.first_where(paragraph => not paragraph.is_empty()) is some(first)
    and first.any(line => line.is_recipient)
  typed = resave.apply(lines.map(line => "{line.text}\n").join("") + "\nWe wrapped.\n")
  with_shoot(two_days, () => {
    write_file("typed", typed)
    result = run_command("film --edit --out day.eml")
    if is_refused {
      // A terminal isn't sent a CR by itself.
      printed = if resave.line_ending == :cr { typed.replace("\r", `\x0d`) } else { copy typed }
      expect result == refusal_of_recipients(printed)
      expect read_file("day.eml") is none
    } else {
      expect result == CommandResult {}
      expect text_of(read_file("day.eml") else "").ends_with("We wrapped.\n")
    }
  })
}
