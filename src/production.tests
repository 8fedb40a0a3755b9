fn mistake_in(text: Str) -> Mistake? {
  _ = read(text) catch mistake { return mistake }
  none
}

test "a production has a title, a sender and producers" {
  production = read("""
    \u{feff}Title: Home: Part 2\r
    from: Sam Okafor <sam@example.com>

    To: "Raman, Priya" <priya@example.com>
    TO : lee@example.com
    """)
  expect production.title == "Home: Part 2"
  expect production.sender.name == "Sam Okafor"
  expect production.producers.map(to => "{to.name}|{to.address.as_str()}")
    == ["Raman, Priya|priya@example.com", "|lee@example.com"]
}

test "two producers on a line are refused, so that neither is left out" {
  to = each(
    "a@example.com, b@example.com",
    "a@example.com, Bo <b@example.com>",
    "Al <a@example.com>, b@example.com",
    "Al <a@example.com>, Bo <b@example.com>",
  )
  expect mistake_in("Title: Home\nFrom: sam@example.com\nTo: {to}")?.line == 3
}

test "other mistakes are explained" {
  expect mistake_in("From: Sam")?.message
    == `expected one address, such as Ann Lee <ann@example.com>, not "Sam"`
  expect mistake_in(each("Title:", "Cc: a@example.com", "Home"))
    == Mistake { line: 1, message: "expected Title:, From: or To: and a value" }
  expect mistake_in(each("", "Title: A\nTitle: B"))?.message == "there has to be one Title: line"
  expect mistake_in("Title: A")?.message == "there has to be one From: line"
  expect mistake_in("Title: A\nFrom: a@example.com")?.message == "there has to be a To: line"
}

test "a line that ends with CR alone doesn't hide the next producer" {
  production = read("From: sam@example.com\nTitle: Home\rTo: a@example.com\nTo: b@example.com\n")
  expect production.title == "Home" and production.producers.size == 2
}

test "every producer is read, in any order of lines and with any endings" {
  var lines: List<Text> = ["To: a@example.com", "From: sam@example.com", "To: b@example.com"]
  lines.insert(each(0..=3), "Title: Home")

  var text = ""
  for line in lines { text.add(line + each("\n", "\r\n", "\r")) }

  production = read(text)
  expect production.title == "Home" and production.sender.address.as_str() == "sam@example.com"
  expect production.producers.map(to => "{to.address.as_str()}")
    == ["a@example.com", "b@example.com"]
}

test "a nickname at the end of a name keeps its closing quote" {
  expect parse_mailbox(`Jo "JJ" <jo@example.com>`)?.name == `Jo "JJ"`
}

test "a name is kept as it's typed, apart from quotes around all of it" {
  name = each("Jo", `Jo "JJ"`, `"JJ" Lee`, `Jo "JJ" Lee`, "Lee, Jo", `Jo"`)
  typed = each(name, "\"{name}\"")
  expect parse_mailbox("{typed} <jo@example.com>")?.name == name
}
