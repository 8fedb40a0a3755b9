// Lets the assistant director read and change the draft in their own editor.
import io
import user
import ./email { Draft }
import ./input

pub type Abandoned = no_editor | editor_failed | left_in(file: Text) | emptied

pub fn in_editor(draft: Draft) -> Draft {
  // A draft only comes back if the editor ended well.
  claim if succeeds { user.any_editor returned :saved(_) }

  match user.any_editor(to_text(draft), io.temp_folder(), ".txt") {
    :saved(text) => from_text(text, draft.subject) else fail Abandoned.emptied
    :no_editor => fail Abandoned.no_editor
    :failed(_) => fail Abandoned.editor_failed
    :draft_left(file, _) => fail Abandoned.left_in("{file.display()}")
  }
}

pub fn to_text(draft: Draft) -> Text { "Subject: {draft.subject}\n\n{draft.body}" }

// Returns none if no report is left. Any other text is accepted, so that no edit is thrown away.
fn from_text(saved: Str, usual_subject: Str) -> Draft? {
  text = plain_text(saved)
  var draft = Draft { subject: usual_subject, body: text }

  (first_line, rest) = text.cut('\n')
  if first_line.cut(':') is (label, some(typed)) and label.equals_no_case_ascii("subject") {
    subject = input.one_line(typed)
    if not subject.is_empty() { draft.subject = subject }
    draft.body = (rest else "").trim_prefix("\n")
  }

  if draft.body.is_blank() { none } else { draft }
}

// Removes the byte-order mark, and ends every line with LF. Some editors use CR LF, or CR alone.
fn plain_text(saved: Str) -> Text {
  saved.trim_prefix("\u{feff}").replace("\r\n", "\n").replace("\r", "\n")
}
