// Lets the assistant director read and change the draft in their own editor.
import io
import user
import ./email { Draft }
import ./input

pub type Abandoned =
  | no_editor
  | editor_failed
  | left_in(file: Text)
  | emptied
  | not_utf8(text: Text)
  | has_recipients(text: Text)

pub data Reviewed { draft: Draft, is_unchanged: Bool }

spec fn is_recipient_line(line: [u8]) -> Bool {
  lowered = line.lower_ascii()
  lowered.starts_with("to:") or lowered.starts_with("cc:") or lowered.starts_with("bcc:")
}

// No paragraph has ended before this line.
spec fn is_near_the_top(lines: [Str], at: Int) -> Bool {
  every later in 0..at {
    every earlier in 0..later { lines[earlier].is_blank() or not lines[later].is_blank() }
  }
}

spec fn has_recipient_at_the_top(lines: [Str]) -> Bool {
  any at, line in lines { is_recipient_line(line) and is_near_the_top(lines, at) }
}

pub fn in_editor(draft: Draft) -> Reviewed {
  claim before user.any_editor(text, _, _) { text == to_text(draft).replace("\u{fffd}", "?") }

  // A draft only comes back if the editor ended well, and it's made from what was saved.
  claim if succeeds {
    last user.any_editor returned :saved(text) and from_text(text, draft.subject) == result.draft
  }

  // A file that the editor left alone never passes for an edit.
  claim if succeeds {
    last user.any_editor(given, _, _) returned :saved(text)
      and (text != given or result.is_unchanged)
  }

  // std/user puts U+FFFD for each byte that it can't read, so such text may not be what was typed.
  claim if succeeds {
    last user.any_editor returned :saved(text) and not text.contains("\u{fffd}")
  }

  // A To:, Cc: or Bcc: line in the first paragraph would be mailed as text, for everyone to read.
  claim if succeeds {
    last user.any_editor returned :saved(text)
      and not has_recipient_at_the_top(input.plain_text(text).lines())
  }

  // A save is only turned down for those, for a NUL, or if no report is left.
  claim if last user.any_editor returned :saved(text) {
    succeeds
      or text.contains("\u{fffd}")
      or has_recipient_at_the_top(input.plain_text(text).lines())
      or text.contains("\u{0}")
      or from_text(text, draft.subject) is none
  }

  // The editor's own file is the only one that's touched.
  claim never uses files except [user.any_editor]

  // The report's own U+FFFD would come back looking like a byte that couldn't be read.
  shown = to_text(draft).replace("\u{fffd}", "?")
  match user.any_editor(shown, io.temp_folder(), ".txt") {
    :saved(text) if is_garbled(text) => fail Abandoned.not_utf8(text.replace("\u{0}", ""))
    :saved(text) if first_paragraph_has_recipient(input.plain_text(text).lines()) =>
      fail Abandoned.has_recipients(text)
    :saved(text) => Reviewed {
      draft: from_text(text, draft.subject) else fail Abandoned.emptied,
      is_unchanged: reads_the_same(text, shown),
    }
    :no_editor => fail Abandoned.no_editor
    :failed(_) => fail Abandoned.editor_failed
    :draft_left(file, _) => fail Abandoned.left_in("{file.display()}")
  }
}

pub fn to_text(draft: Draft) -> Text {
  // The editor is shown all of the subject and all of the report.
  claim result.starts_with("Subject: {draft.subject}\n") and result.ends_with("\n{draft.body}")

  "Subject: {draft.subject}\n\n{draft.body}"
}

// UTF-16 can pass for UTF-8, but with a NUL beside each plain letter.
fn is_garbled(saved: Str) -> Bool { saved.contains("\u{fffd}") or saved.contains("\u{0}") }

fn first_paragraph_has_recipient(lines: [Str]) -> Bool {
  claim result == has_recipient_at_the_top(lines)

  start = lines.find_where(line => not line.is_blank()) else return false
  for line in lines[start..] {
    if line.is_blank() { break }
    lowered = line.lower_ascii()
    if ["to:", "cc:", "bcc:"].any(label => lowered.starts_with(label)) { return true }
  }

  false
}

// With no usual subject to fall back on, removing the subject counts as a change.
fn reads_the_same(saved: Str, shown: Str) -> Bool { from_text(saved, "") == from_text(shown, "") }

spec fn has_subject_line(text: Str) -> Bool {
  text.size >= 8 and text.bytes[..8].equals_no_case_ascii("subject:")
}

// Returns none if no report is left. Any other text makes a draft, so that no edit is thrown away.
fn from_text(saved: Str, usual_subject: Str) -> Draft? {
  spec typed_text = input.plain_text(saved)
  spec top = typed_text.cut('\n').0

  // Without a Subject line, the body is all that was saved.
  claim if not has_subject_line(typed_text) {
    match result {
      some(draft) => draft.body == typed_text and draft.subject == usual_subject
      none => typed_text.is_blank()
    }
  }

  // With one, only that line and one empty line after it are left out of the body.
  claim if has_subject_line(typed_text) {
    match result {
      some(draft) =>
        typed_text == top + "\n" + draft.body or typed_text == top + "\n\n" + draft.body
      none => (typed_text.cut('\n').1 else "").trim_prefix("\n").is_blank()
    }
  }

  claim if has_subject_line(typed_text) and result is some(draft) {
    typed_subject = input.one_line(top[8..])
    draft.subject == if typed_subject.is_empty() { usual_subject } else { typed_subject }
  }

  claim if result is some(draft) { not draft.body.is_blank() }

  text = input.plain_text(saved)
  var draft = Draft { subject: usual_subject, body: text }

  (first_line, rest) = text.cut('\n')
  if first_line.cut(':') is (label, some(typed)) and label.equals_no_case_ascii("subject") {
    subject = input.one_line(typed)
    if not subject.is_empty() { draft.subject = subject }
    draft.body = (rest else "").trim_prefix("\n")
  }

  if draft.body.is_blank() { none } else { draft }
}
