import ./shoot { NoteRow, Notes }

const monday = time.Date.of(2027, 1, 4) else panic("that's a date")

// Makes a day's notes from rows of the form (scene, eighths shot, whether it was completed).
fn notes_of(rows: [(Str, Eighths, Bool)]) -> Notes {
  var notes = Notes.new(monday)
  for at, (name, shot, is_complete) in rows {
    notes.add(NoteRow { line: at + 2, name, note: Note { shot, is_complete } })
  }

  notes
}

// The credit of a scene of this length, after these days.
fn credited(number: Str, length: Eighths, days: [Notes]) -> Eighths {
  var script = Script.new()
  script.add(number, Scene { length })
  replay(script, days.map(day => Event.notes(day))).credit(number)
}

test "credit builds up over the days, as far as the scene's length" {
  days = [notes_of([("1", 5, false)]), notes_of([]), notes_of([("1", 5, false)])]
  expect credited("1", 19, days) == 10
  expect credited("1", 7, days) == 7
  expect credited("2", 7, days) == 0
}

test "a scene earns credit on the day that it's completed, and none after" {
  days = [notes_of([("1", 5, true), ("1", 1, false)]), notes_of([("1", 5, false)])]
  expect credited("1", 19, days) == 6
}

test "the largest counts don't overflow" {
  most = Int.max_value()
  expect credited("1", most, [notes_of([("1", most - 1, false)]), notes_of([("1", most, true)])])
    == most
}

test "the totals leave out pickups, added scenes and pages beyond a scene's length" {
  var script = Script.new()
  script.add("1", Scene { length: 19 })
  script.add("2", Scene { length: 4 })
  script.add("3", Scene { length: 8 })

  first = notes_of([("1", 16, true), ("2", 3, false)])
  second = notes_of([("1", 3, true), ("2", 3, true), ("2A", 5, true)])
  expect replay(script, [:notes(first)]).totals(second.by_scene(script)) == Totals {
    before_today: 19,
    taken_back: 0,
    today: 1,
    so_far: 20,
    remaining: 11,
    left_in_completed: 3,
  }
}

// Makes a revision from rows of the form (scene, new length), where none omits the scene.
fn revised(rows: [(Str, Eighths?)]) -> Event {
  var revision = Revision.new(monday)
  for at, (number, length) in rows { revision.add(number, RevisionRow { line: at + 2, length }) }
  :revision(revision)
}

fn worked(notes: [(Str, Eighths, Bool)]) -> Event { :notes(notes_of(notes)) }

fn ledger_after(history: [Event]) -> Ledger {
  var script = Script.new()
  script.add("1", Scene { length: 19, description: "INT. KITCHEN" })
  script.add("2", Scene { length: 4 })
  replay(script, history)
}

test "a cut takes back only the credit beyond the new length" {
  (length, kept) = each((11, 10), (10, 10), (9, 9), (0, 0))
  ledger = ledger_after([worked([("1", 10, false)]), revised([("1", length)])])
  expect ledger.credit("1") == kept
  expect ledger.before_today == 10 and ledger.changes.taken_back == 10 - kept
}

test "lengthening a scene neither returns credit nor credits earlier pages" {
  ledger = ledger_after([
    worked([("1", 10, false), ("2", 7, false), ("3", 5, false)]),
    revised([("1", 6)]),
    revised([("1", 19), ("2", 8), ("3", 8)]),
  ])
  expect ["1", "2", "3"].map(number => ledger.credit(number)) == [6, 4, 0]
  expect ["1", "2", "3"].map(number => ledger.earns(number, 9)) == [9, 4, 8]
}

test "a scene that's omitted and added again is still completed, and has nothing else" {
  ledger = ledger_after([worked([("1", 19, true)]), revised([("1", none)]), revised([("1", 8)])])
  expect ledger.script.scenes["1"] == Scene { length: 8, description: "" }
  expect ledger.changes.entries.map(change => change.description) == ["INT. KITCHEN", ""]
  expect ledger.totals(notes_of([("1", 8, false)]).by_scene(ledger.script)) == Totals {
    before_today: 19,
    taken_back: 19,
    today: 0,
    so_far: 0,
    remaining: 12,
    left_in_completed: 8,
  }
}

test "the next day starts from the revised figures, and has no revisions of its own" {
  ledger =
    ledger_after([worked([("1", 10, false)]), revised([("1", 6)]), worked([("2", 1, false)])])
  expect ledger.before_today == 7 and ledger.changes == ChangeLog { was: 10 }
}

test "a part is credited to its scene, up to its length, and leaves it open" {
  days = [notes_of([("4PT1", 5, true)]), notes_of([("4 PT 2", 5, true), ("4PT1", 2, false)])]
  expect credited("4", 19, days) == 12
  expect credited("4", 7, days) == 7
  expect credited("4", 19, [notes_of([("4", 1, true)])] + days) == 1
}

test "a name is a part only on the days when the script has its scene, and not the name" {
  day = worked([("3PT", 1, true)])
  ledger = ledger_after([day, revised([("3", 8)]), day, day, revised([("3PT", 8)]), day])
  expect ledger.credit("3") == 2 and not ledger.is_completed("3")

  // It was completed on the first day, as an added scene.
  expect ledger.credit("3PT") == 0 and ledger.is_completed("3PT")
}

test "a part's yes doesn't complete a scene that's later given its name" {
  day = worked([("1PT", 3, true)])
  ledger = ledger_after([day, revised([("1PT", 8)]), day])
  expect ledger.credit("1") == 3 and ledger.credit("1PT") == 3
}

fn mistake_in(history: [Event]) -> Mistake? {
  _ = ledger_after(history) catch BadRevision(bad) { return bad.mistake }
  none
}

test "only a scene that the script has can be omitted, even if its length is 0" {
  expect mistake_in([revised([("1", 3), ("3", none)])])?.line == 3
  expect mistake_in([revised([("1", none)]), revised([("1", none)])])?.line == 2
  expect mistake_in([revised([("3", 0)]), revised([("3", none)])]) is none
}

test "a revision may replace every scene, but has to leave one" {
  expect mistake_in([revised([("1", none), ("2", none), ("3", 0)])]) is none
  expect mistake_in([revised([("1", none), ("2", none)]), revised([("3", 8)])])
    == Mistake { line: none, message: "this revision leaves the script with no scenes" }
}

test "revisions whose pages are too many to add up are refused" {
  most = Int.max_value()
  too_many = Mistake { line: 2, message: "there are too many pages to add up" }
  longest = revised([("1", most - 4)])
  expect mistake_in([longest, worked([("1", most, false)]), revised([("1", none)])]) is none
  expect mistake_in([revised([("1", most - 3)])]) == too_many

  // The script's total fits each time, but the report's "plus" or "less" wouldn't.
  expect mistake_in([longest, revised([("1", 0)]), longest]) == too_many
  expect mistake_in([longest, worked([]), revised([("1", 0)]), longest, revised([("1", 0)])])
    == too_many
}
