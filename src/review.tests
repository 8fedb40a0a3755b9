test "a draft that isn't changed comes back the same" {
  draft = Draft { subject: "Home: day 2", body: "Subject: a film's title\n\n  indented\n" }
  expect from_text(to_text(draft), "other") == draft
}

test "the subject and the body can both be changed" {
  saved = each(
    "Subject: Good news\n\nWe wrapped.\n",
    "subject:Good\tnews\nWe wrapped.\n",
    "\u{feff}Subject: Good news\r\n\r\nWe wrapped.\r\n",
  )
  expect from_text(saved, "usual") == Draft { subject: "Good news", body: "We wrapped.\n" }
}

test "without a subject, the usual one is kept" {
  expect from_text(each("Note: we wrapped.\n", "Subject:\n\nNote: we wrapped.\n"), "usual")
    == Draft { subject: "usual", body: "Note: we wrapped.\n" }
}

test "a draft with no report left is abandoned" {
  expect from_text(each("", " \n", "Subject: Home", "Subject: Home\n\n\n"), "usual") is none
}
