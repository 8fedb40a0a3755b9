import ./ledger { replay }
import ./sheets
import ./shoot { Event }

const breakdown = """
  scene,eighths,description
  1,19,INT. KITCHEN - DAY
  2,4,EXT. PORCH - DAY
  3,12
  4,29,EXT. HIGHWAY - NIGHT
  """

const tuesday = time.Date.of(2027, 1, 5) else panic("that's a date")

fn report_from(script: Str, history: [Event], today: Str) -> Report {
  ledger = replay(sheets.read_breakdown(script), history)
  Report {
    title: "The Long Way Home",
    date: tuesday,
    day_number: history.count(event => event is :notes(_)) + 1,
    today: sheets.read_notes(today, tuesday).by_scene(ledger.script),
    ledger,
  }
}

// Each of `days` is the rows of one day's notes.
fn report_of(days: [Str]) -> Report {
  notes = days.map(rows => "scene,pages,complete,remarks\n{rows}")
  history = notes[..days.size - 1].map(sheet => Event.notes(sheets.read_notes(sheet, tuesday)))
  report_from(breakdown, history, notes[days.size - 1])
}

test "a day with scenes, an added scene and a pickup" {
  report = report_of([
    "1,2,yes\n2,3/8,no",
    "3,5/8,no\n1,3/8,yes,Insert of the kettle\n2,3/8,yes\n2A,5/8,yes\n3,3/8,no,Lost the light",
  ])
  expect report.subject() == "The Long Way Home: daily progress report, day 2 (2027-01-05)"
  expect report.body() == """
    The Long Way Home
    Daily progress report
    Day 2, Tuesday 5 January 2027

    PAGES
    Today: 1 1/8
    Before today: 2 3/8
    Shot so far: 3 4/8
    Remaining: 4 4/8
    Script total: 8 0/8
    The pages remaining include 3/8 not shot in completed scenes.

    SCENES
    Completed today: 1
    Completed so far: 2 of 4

    TODAY'S SCENES
    Scene 3
      Shot 1 0/8, credited 1 0/8. Not complete, at 1 0/8 of 1 4/8.
      Lost the light
    Scene 2: EXT. PORCH - DAY
      Shot 3/8, credited 1/8. Complete, at 4/8 of 4/8.

    ADDED SCENES (not in the breakdown, so no credit)
    Scene 2A
      Shot 5/8. Complete.

    PICKUPS (completed on an earlier day, so no credit)
    Scene 1: INT. KITCHEN - DAY
      Shot 3/8.
      Insert of the kettle

    """
}

test "a day on which nothing was shot" {
  body = report_of([""]).body()
  expect body.contains("Today: 0/8\nBefore today: 0/8\nShot so far: 0/8\nRemaining: 8 0/8\n")
  expect body.count("\nNone\n") == 3
}

test "an added scene becomes a pickup once it's completed" {
  expect report_of(["9,1,no", "9,1,yes"]).scenes_in(:added) == ["9"]
  expect report_of(["9,1,yes", "9,1,no"]).scenes_in(:pickups) == ["9"]
}

test "a pickup that's marked as not complete doesn't reopen its scene" {
  report = report_of(["1,1,yes", "1,1/8,no", "1,1,yes"])
  expect report.scenes_in(:pickups) == ["1"]
  expect report.body().contains("Today: 0/8\nBefore today: 1 0/8\n")
}

test "a scene and its parts make one entry, with the remarks in the order of the rows" {
  body =
    report_of(["4pt,1,no,Wides\n3,1,no\n4,2/8,no,Mids\n4 Pt  2,1/8,yes,Stunt\n4PT,0,n,Rain"]).body()
  expect body.contains("""
    TODAY'S SCENES
    Scene 4: EXT. HIGHWAY - NIGHT
      Shot 1 3/8, credited 1 3/8. Not complete, at 1 3/8 of 3 5/8.
      Wides
      Mids
      Stunt
      Rain
    Scene 3
    """)
}

test "a part of a completed scene is a pickup of that scene" {
  body = report_of(["1,1,yes", "1pt,3/8,no"]).body()
  expect body.contains("Today: 0/8\n")
  expect body.ends_with("earlier day, so no credit)\nScene 1: INT. KITCHEN - DAY\n  Shot 3/8.\n")
}

// There are few scenes, so that notes often name the same one. The breakdown has the first three.
type Number = Int where 0 <= it <= 3
type Count = Int where 0 <= it <= 20
data Jotting { scene: Number, is_part: Bool, shot: Count, is_complete: Bool }

table Description | text: Str {
  blank           | ""
  barn            | "EXT. BARN"
  van             | "INT. VAN"
}

data Rewrite { scene: Number, length: Count?, description: Description }

// The revisions since the day before, and then the day's notes.
data WorkDay { revisions: List<List<Rewrite>>, notes: List<Jotting> }

fn in_pages(eighths: Int) -> Text {
  var whole = 0, rest = eighths
  while rest >= 8 {
    whole += 1
    rest -= 8
  }

  if whole > 0 { "{whole} {rest}/8" } else { "{rest}/8" }
}

test "the report matches a simple model" (
  lengths: [Count; 3],
  earlier: List<List<Jotting>>,
  today: List<Jotting>,
) {
  days = (earlier + [today]).map(notes => WorkDay { revisions: [], notes })
  expect_model(lengths, without_parts(days))
  expect_model(lengths, days)
}

test "each day's report matches the model, however the script is revised" (
  lengths: [Count; 3],
  days: [WorkDay; 4],
) {
  for count in 1..=4 {
    expect_model(lengths, without_parts(days[..count]))
    expect_model(lengths, days[..count])
  }
}

fn without_parts(days: [WorkDay]) -> List<WorkDay> {
  days.map(day => WorkDay {
    ..day,
    notes: day.notes.map(note => Jotting { ..note, is_part: false }),
  })
}

// The model's first four lines are the scenes. The next four are "0PT" to "3PT", which are added
// scenes on the days when the script lacks their numbers.
fn line_of(note: Jotting, in_script: [Bool; 8]) -> Int {
  if note.is_part and not in_script[note.scene] { note.scene + 4 } else { note.scene }
}

// The model colors in a scene's eighths one at a time, as on a paper breakdown, and rubs out those
// that a revision cuts. It passes over rows that would be mistakes, which have their own tests.
fn expect_model(breakdown_lengths: [Count; 3], days: [WorkDay]) {
  [first, second, third] = breakdown_lengths
  var lengths: [Int; 4] = [first, second, third, 0], titles = [Description.blank; 4]
  var in_script = [true, true, true, false, false, false, false, false]
  var colored = [0; 4], colored_before = [0; 4], done = [false; 8], done_before = [false; 8]
  var before_today = 0, was = 0, plus = 0, less = 0, rubbed_out = 0, entries = ""
  var history = List<Event>(), date = tuesday
  for day in days {
    (before_today, was, plus, less, rubbed_out, entries) =
      (colored.sum(), lengths.sum(), 0, 0, 0, "")
    for rows in day.revisions {
      date = date.plus_days(1) else panic("the shoot is short")
      var sheet = "scene,pages,description\n", named = Set<Int>()
      for row in rows {
        scene = row.scene
        can_omit = in_script[scene] and in_script.count(is_in => is_in) > 1
        if (row.length is none and not can_omit) or not named.add(scene) { continue }
        typed = row.length.map(length => in_pages(length)) else "omit"
        sheet.add("{scene},{typed},{row.description.text}\n")

        from = in_pages(lengths[scene])
        var taken = 0
        while lengths[scene] < (row.length else 0) {
          lengths[scene] += 1
          plus += 1
        }

        while lengths[scene] > (row.length else 0) {
          if colored[scene] == lengths[scene] {
            colored[scene] -= 1
            taken += 1
          }

          lengths[scene] -= 1
          less += 1
        }

        if row.description != :blank { titles[scene] = row.description }
        entries.add("{title(scene, titles)}\n  ")
        if row.length is none {
          entries.add("Omitted on {date}, was {from}.")
          titles[scene] = :blank
        } else if in_script[scene] {
          entries.add("Revised on {date}, from {from} to {in_pages(lengths[scene])}.")
        } else {
          entries.add("Added on {date}, at {in_pages(lengths[scene])}.")
        }

        entries.add(if taken > 0 { " Taken back: {in_pages(taken)}.\n" } else { "\n" })
        rubbed_out += taken
        in_script[scene] = row.length is not none
      }

      history.push(:revision(sheets.read_revision(sheet, date)))
    }

    colored_before = colored
    done_before = done
    for note in day.notes {
      for _ in 0..note.shot {
        if not in_script[note.scene] or done_before[note.scene] { break }
        if colored[note.scene] < lengths[note.scene] { colored[note.scene] += 1 }
      }

      if note.is_complete and not (note.is_part and in_script[note.scene]) {
        done[line_of(note, in_script)] = true
      }
    }

    history.push(:notes(sheets.read_notes(sheet_of(day.notes), date)))
  }

  today = days[days.size - 1].notes
  var scenes = "", added = "", pickups = "", listed = Set<Int>()
  for note in today {
    scene = line_of(note, in_script)
    if not listed.add(scene) { continue }
    shot = in_pages(today.filter(other => line_of(other, in_script) == scene).sum(row => row.shot))
    status = if done[scene] { "Complete" } else { "Not complete" }
    if done_before[scene] {
      pickups.add("{title(scene, titles)}\n  Shot {shot}.\n")
    } else if not in_script[scene] {
      added.add("{title(scene, titles)}\n  Shot {shot}. {status}.\n")
    } else {
      earned = in_pages(colored[scene] - colored_before[scene])
      share = "{in_pages(colored[scene])} of {in_pages(lengths[scene])}"
      scenes.add(
        "{title(scene, titles)}\n  Shot {shot}, credited {earned}. {status}, at {share}.\n"
      )
    }
  }

  script = [0, 1, 2, 3].filter(scene => in_script[scene])
  left = script.sum(scene => if done[scene] { lengths[scene] - colored[scene] } else { 0 })
  shortfall = "The pages remaining include {in_pages(left)} not shot in completed scenes.\n"
  taken_back = "\nTaken back by revisions: {in_pages(rubbed_out)}"
  revisions = "\nSCRIPT REVISIONS\nScript was {in_pages(was)}, plus {in_pages(plus)}, "
    + "less {in_pages(less)}, now {in_pages(lengths.sum())}.\n{entries}"
  expected = """
    PAGES
    Today: {in_pages(colored.sum() - colored_before.sum())}
    Before today: {in_pages(before_today)}{if rubbed_out > 0 { taken_back } else { "" }}
    Shot so far: {in_pages(colored.sum())}
    Remaining: {in_pages(lengths.sum() - colored.sum())}
    Script total: {in_pages(lengths.sum())}
    {if left > 0 { shortfall } else { "" }}
    SCENES
    Completed today: {script.count(scene => done[scene] and not done_before[scene])}
    Completed so far: {script.count(scene => done[scene])} of {script.size}
    {if entries.is_empty() { "" } else { revisions }}
    TODAY'S SCENES
    {or_none(scenes)}
    ADDED SCENES (not in the breakdown, so no credit)
    {or_none(added)}
    PICKUPS (completed on an earlier day, so no credit)
    {or_none(pickups)}
    """

  report = report_from(
    "scene,eighths\n0,{first}\n1,{second}\n2,{third}",
    history[..history.size - 1],
    sheet_of(today),
  )
  expect report.body().cut_text("\n\n").1 == expected

  warned = script.filter(scene => {
    yeses = today.filter(note => note.scene == scene and note.is_complete)
    not yeses.is_empty() and yeses.all(note => note.is_part)
  })

  expect report.today.done_only_in_part().sorted() == warned.map(scene => "{scene}")
}

fn title(scene: Int, titles: [Description; 4]) -> Text {
  if scene >= 4 { return "Scene {scene - 4}PT" }
  if titles[scene] == :blank { "Scene {scene}" } else { "Scene {scene}: {titles[scene].text}" }
}

fn or_none(listing: Str) -> Str {
  if listing.is_empty() { "None\n" } else { listing }
}

fn sheet_of(day: [Jotting]) -> Text {
  var sheet = "scene,pages,complete\n"
  for note in day {
    name = if note.is_part { "{note.scene}pt" } else { "{note.scene}" }
    sheet.add("{name},{in_pages(note.shot)},{if note.is_complete { "yes" } else { "no" }}\n")
  }

  sheet
}
