import ./sheets

const breakdown = """
  scene,eighths,description
  1,19,INT. KITCHEN - DAY
  2,4,EXT. PORCH - DAY
  3,12
  4,29,EXT. HIGHWAY - NIGHT
  """

fn report_from(script: Str, notes: [Text]) -> Report {
  days = notes.map(sheet => sheets.read_notes(sheet))
  Report {
    title: "The Long Way Home",
    date: time.Date.of(2027, 1, 5) else panic("that's a date"),
    day_number: days.size,
    ledger: credit.replay(
      sheets.read_breakdown(script),
      days[..days.size - 1].map(day => shoot.Event.day(day)),
    ),
    today: days[days.size - 1],
  }
}

// Each of `days` is the rows of one day's notes.
fn report_of(days: [Str]) -> Report {
  report_from(breakdown, days.map(rows => "scene,pages,complete,remarks\n{rows}"))
}

test "a day with scenes, an added scene and a pickup" {
  report = report_of([
    "1,2,yes\n2,3/8,no",
    "3,5/8,no\n1,3/8,yes,Insert of the kettle\n2,3/8,yes\n2A,5/8,yes\n3,3/8,no,Lost the light",
  ])
  expect report.subject() == "The Long Way Home: daily progress report, day 2 (2027-01-05)"
  expect report.body() == """
    The Long Way Home
    Daily progress report
    Day 2, Tuesday 5 January 2027

    PAGES
    Today: 1 1/8
    Before today: 2 3/8
    Shot so far: 3 4/8
    Remaining: 4 4/8
    Script total: 8 0/8
    The pages remaining include 3/8 not shot in completed scenes.

    SCENES
    Completed today: 1
    Completed so far: 2 of 4

    TODAY'S SCENES
    Scene 3
      Shot 1 0/8, credited 1 0/8. Not complete, at 1 0/8 of 1 4/8.
      Lost the light
    Scene 2: EXT. PORCH - DAY
      Shot 3/8, credited 1/8. Complete, at 4/8 of 4/8.

    ADDED SCENES (not in the breakdown, so no credit)
    Scene 2A
      Shot 5/8. Complete.

    PICKUPS (completed on an earlier day, so no credit)
    Scene 1: INT. KITCHEN - DAY
      Shot 3/8.
      Insert of the kettle

    """
}

test "a day on which nothing was shot" {
  body = report_of([""]).body()
  expect body.contains("Today: 0/8\nBefore today: 0/8\nShot so far: 0/8\nRemaining: 8 0/8\n")
  expect body.count("\nNone\n") == 3
}

test "an added scene becomes a pickup once it's completed" {
  expect report_of(["9,1,no", "9,1,yes"]).scenes_in(:added) == ["9"]
  expect report_of(["9,1,yes", "9,1,no"]).scenes_in(:pickups) == ["9"]
}

test "a pickup that's marked as not complete doesn't reopen its scene" {
  report = report_of(["1,1,yes", "1,1/8,no", "1,1,yes"])
  expect report.scenes_in(:pickups) == ["1"]
  expect report.body().contains("Today: 0/8\nBefore today: 1 0/8\n")
}

// There are few scenes, so that notes often name the same one. The breakdown has the first three.
type Number = Int where 0 <= it <= 3
type Count = Int where 0 <= it <= 20
data Jotting { scene: Number, shot: Count, is_complete: Bool }

fn in_pages(eighths: Int) -> Text {
  var whole = 0, rest = eighths
  while rest >= 8 {
    whole += 1
    rest -= 8
  }

  if whole > 0 { "{whole} {rest}/8" } else { "{rest}/8" }
}

// The model colors in a scene's eighths one at a time, as on a paper breakdown.
test "the report matches a simple model" (
  lengths: [Count; 3],
  earlier: List<List<Jotting>>,
  today: List<Jotting>,
) {
  var days = copy earlier
  days.push(today)

  var colored = [0; 3], colored_before = [0; 3], done = [false; 4], done_before = [false; 4]
  for day in days {
    colored_before = colored
    done_before = done
    for note in day {
      for _ in 0..note.shot {
        if note.scene == 3 or done_before[note.scene] { break }
        if colored[note.scene] < lengths[note.scene] { colored[note.scene] += 1 }
      }

      if note.is_complete { done[note.scene] = true }
    }
  }

  var scenes = "", added = "", pickups = "", listed = Set<Int>()
  for note in today {
    scene = note.scene
    if not listed.add(scene) { continue }
    shot = in_pages(today.sum(other => if other.scene == scene { other.shot } else { 0 }))
    status = if done[scene] { "Complete" } else { "Not complete" }
    if done_before[scene] {
      pickups.add("Scene {scene}\n  Shot {shot}.\n")
    } else if scene == 3 {
      added.add("Scene {scene}\n  Shot {shot}. {status}.\n")
    } else {
      earned = in_pages(colored[scene] - colored_before[scene])
      share = "{in_pages(colored[scene])} of {in_pages(lengths[scene])}"
      scenes.add("Scene {scene}\n  Shot {shot}, credited {earned}. {status}, at {share}.\n")
    }
  }

  left = [0, 1, 2].sum(scene => if done[scene] { lengths[scene] - colored[scene] } else { 0 })
  shortfall = "The pages remaining include {in_pages(left)} not shot in completed scenes.\n"
  expected = """
    PAGES
    Today: {in_pages(colored.sum() - colored_before.sum())}
    Before today: {in_pages(colored_before.sum())}
    Shot so far: {in_pages(colored.sum())}
    Remaining: {in_pages(lengths.sum() - colored.sum())}
    Script total: {in_pages(lengths.sum())}
    {if left > 0 { shortfall } else { "" }}
    SCENES
    Completed today: {[0, 1, 2].count(scene => done[scene] and not done_before[scene])}
    Completed so far: {[0, 1, 2].count(scene => done[scene])} of 3

    TODAY'S SCENES
    {or_none(scenes)}
    ADDED SCENES (not in the breakdown, so no credit)
    {or_none(added)}
    PICKUPS (completed on an earlier day, so no credit)
    {or_none(pickups)}
    """

  script = "scene,eighths\n0,{lengths[0]}\n1,{lengths[1]}\n2,{lengths[2]}"
  report = report_from(script, days.map(day => sheet_of(day)))
  expect report.body().cut_text("\n\n").1 == expected
}

fn or_none(listing: Str) -> Str {
  if listing.is_empty() { "None\n" } else { listing }
}

fn sheet_of(day: [Jotting]) -> Text {
  var sheet = "scene,pages,complete\n"
  for note in day {
    sheet.add("{note.scene},{in_pages(note.shot)},{if note.is_complete { "yes" } else { "no" }}\n")
  }

  sheet
}
