// What the readers of hand-typed files have in common.
import printf
import unicode

// Something that a person has to correct in a file.
pub data Mistake { line: Int?, message: Text }

// Removes the byte-order mark, and ends every line with LF. Some editors use CR LF, or CR alone.
pub fn plain_text(saved: Str) -> Text {
  saved.trim_prefix("\u{feff}").replace("\r\n", "\n").replace("\r", "\n")
}

// Makes text fit on one line of the report, whatever a spreadsheet cell held.
pub fn one_line(text: Str) -> Text {
  printf.replace_control_chars(unicode.trim(text).words().list().join(" "))
}

expect one_line(" INT.\tKITCHEN\r\n  DAY\u{a0}") == "INT. KITCHEN DAY"
expect one_line("a\u{1b}[2J") == "a\u{fffd}[2J"
