// Page counts. A script is measured in eighths of a page, and written as in "2 3/8".

pub type Eighths = Int where it >= 0

pub fn show(count: Eighths) -> Text {
  // The text has the same value as the count, at most seven eighths, and no "0" before a fraction.
  claim every whole: Eighths, eighths: Eighths {
    if eighths <= 7 and whole * 8 + eighths == count {
      result == if whole == 0 { "{eighths}/8" } else { "{whole} {eighths}/8" }
    }
  }

  if count < 8 { "{count}/8" } else { "{count / 8} {count % 8}/8" }
}

// Reads "2 3/8", "3/8" or "2". It refuses "11/8", which is as likely a slip for "1 1/8".
pub fn parse(text: Str) -> Eighths? {
  match text.words().list() {
    [fraction] if fraction.contains("/") => parse_fraction(fraction)
    [whole] => parse_whole_pages(whole)
    [whole, fraction] => (try parse_whole_pages(whole)).checked_add(try parse_fraction(fraction))
    else => none
  }
}

// Reads a plain number of eighths, such as "19".
pub fn parse_eighths(text: Str) -> Eighths? { Eighths.of(try text.parse_digits(10)) }

fn parse_whole_pages(text: Str) -> Eighths? { (try parse_eighths(text)).checked_mul(8) }

fn parse_fraction(text: Str) -> Eighths? {
  eighths = try parse_eighths(try text.strip_suffix("/8"))
  if eighths < 8 { eighths } else { none }
}
