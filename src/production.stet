// Reads production.txt, which names the film and says who sends and receives its reports.
import smtp
import ./input { Mistake }

pub data Production { title: Text, sender: smtp.Mailbox, producers: List<smtp.Mailbox> }

pub fn read(text: Str) -> Production {
  var titles = List<Text>(), senders = List<smtp.Mailbox>(), producers = List<smtp.Mailbox>()
  for index, typed in input.plain_text(text).lines() {
    line = input.one_line(typed)
    if line.is_empty() { continue }

    (label, rest) = line.cut(':')
    value = (rest else "").trim()
    match label.trim().lower_ascii() {
      "title" if not value.is_empty() => titles.push(value)
      "from" => senders.push(read_mailbox(value, index + 1))
      "to" => producers.push(read_mailbox(value, index + 1))
      else => fail Mistake { line: index + 1, message: "expected Title:, From: or To: and a value" }
    }
  }

  [title] = titles else fail Mistake { line: none, message: "there has to be one Title: line" }
  [sender] = senders else fail Mistake { line: none, message: "there has to be one From: line" }
  if producers.is_empty() {
    fail Mistake { line: none, message: "there has to be a To: line" }
  }

  Production { title, sender, producers }
}

fn read_mailbox(text: Str, line: Int) -> smtp.Mailbox {
  parse_mailbox(text) else fail Mistake {
    line,
    message: "expected one address, such as Ann Lee <ann@example.com>, not \"{text}\"",
  }
}

fn parse_mailbox(text: Str) -> smtp.Mailbox? {
  (name, some(bracketed)) = text.cut('<')
    else return smtp.Mailbox { name: "", address: try smtp.Address.parse(text) }

  address = try smtp.Address.parse(try bracketed.strip_suffix(">"))
  unquoted = inside_quotes(name.trim()) else name.trim()

  // In "a@example.com, Bo <b@example.com>", the first producer would be taken for part of a name.
  if unquoted.contains("@") and unquoted != address.as_str() { return none }
  smtp.Mailbox { name: unquoted, address }
}

fn inside_quotes(text: Str) -> Str? { (try text.strip_prefix("\"")).strip_suffix("\"") }
