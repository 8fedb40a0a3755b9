import ./ledger { replay }
import ./sheets
import ./shoot { Event }

const breakdown = """
  scene,eighths,description
  1,19,INT. KITCHEN - DAY
  2,4,EXT. PORCH - DAY
  3,12
  4,29,EXT. HIGHWAY - NIGHT
  """

pub const tuesday = time.Date.of(2027, 1, 5) else panic("that's a date")

pub fn report_from(script: Str, history: [Event], today: Str) -> Report {
  ledger = replay(sheets.read_breakdown(script), history)
  Report {
    title: "The Long Way Home",
    date: tuesday,
    day_number: history.count(event => event is :notes(_)) + 1,
    today: sheets.read_notes(today, tuesday).by_scene(ledger.script),
    ledger,
  }
}

// Each of `days` is the rows of one day's notes.
fn report_of(days: [Str]) -> Report {
  notes = days.map(rows => "scene,pages,complete,remarks\n{rows}")
  history = notes[..days.size - 1].map(sheet => Event.notes(sheets.read_notes(sheet, tuesday)))
  report_from(breakdown, history, notes[days.size - 1])
}

test "a day with scenes, an added scene and a pickup" {
  report = report_of([
    "1,2,yes\n2,3/8,no",
    "3,5/8,no\n1,3/8,yes,Insert of the kettle\n2,3/8,yes\n2A,5/8,yes\n3,3/8,no,Lost the light",
  ])
  expect report.subject() == "The Long Way Home: daily progress report, day 2 (2027-01-05)"
  expect report.body() == """
    The Long Way Home
    Daily progress report
    Day 2, Tuesday 5 January 2027

    PAGES
    Today: 1 1/8
    Before today: 2 3/8
    Shot so far: 3 4/8
    Remaining: 4 4/8
    Script total: 8 0/8
    The pages remaining include 3/8 not shot in completed scenes.

    SCENES
    Completed today: 1
    Completed so far: 2 of 4

    TODAY'S SCENES
    Scene 3
      Shot 1 0/8, credited 1 0/8. Not complete, at 1 0/8 of 1 4/8.
      Lost the light
    Scene 2: EXT. PORCH - DAY
      Shot 3/8, credited 1/8. Complete, at 4/8 of 4/8.

    ADDED SCENES (not in the breakdown, so no credit)
    Scene 2A
      Shot 5/8. Complete.

    PICKUPS (completed on an earlier day, so no credit)
    Scene 1: INT. KITCHEN - DAY
      Shot 3/8.
      Insert of the kettle

    """
}

test "a day on which nothing was shot" {
  body = report_of([""]).body()
  expect body.contains("Today: 0/8\nBefore today: 0/8\nShot so far: 0/8\nRemaining: 8 0/8\n")
  expect body.count("\nNone\n") == 3
}

test "an added scene becomes a pickup once it's completed" {
  expect report_of(["9,1,no", "9,1,yes"]).scenes_in(:added) == ["9"]
  expect report_of(["9,1,yes", "9,1,no"]).scenes_in(:pickups) == ["9"]
}

test "a pickup that's marked as not complete doesn't reopen its scene" {
  report = report_of(["1,1,yes", "1,1/8,no", "1,1,yes"])
  expect report.scenes_in(:pickups) == ["1"]
  expect report.body().contains("Today: 0/8\nBefore today: 1 0/8\n")
}

test "a scene and its parts make one entry, with the remarks in the order of the rows" {
  body =
    report_of(["4pt,1,no,Wides\n3,1,no\n4,2/8,no,Mids\n4 Pt  2,1/8,yes,Stunt\n4PT,0,n,Rain"]).body()
  expect body.contains("""
    TODAY'S SCENES
    Scene 4: EXT. HIGHWAY - NIGHT
      Shot 1 3/8, credited 1 3/8. Not complete, at 1 3/8 of 3 5/8.
      Wides
      Mids
      Stunt
      Rain
    Scene 3
    """)
}

test "a part of a completed scene is a pickup of that scene" {
  body = report_of(["1,1,yes", "1pt,3/8,no"]).body()
  expect body.contains("Today: 0/8\n")
  expect body.ends_with("earlier day, so no credit)\nScene 1: INT. KITCHEN - DAY\n  Shot 3/8.\n")
}
