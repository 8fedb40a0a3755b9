// Revisions to the script.
import server/scenarios { CommandResult, run_command, write_file }
import ../main {
  added_warning, calendar, four_scenes, gap_warning, refusal, remove_totals, three_scenes, two_days,
  with_shoot, write_revision,
}

test "a report gives the day's revisions, and what they took back" with scenarios {
  files = [
    ("breakdown.csv", four_scenes),
    ("notes/2027-01-04.csv", "scene,pages,complete\n1,2 3/8,yes\n2,3/8,no\n"),
    ("notes/2027-01-05.csv", "scene,pages,complete\n2,3/8,yes\n2A,5/8,yes\n1,1/8,yes\n"),
    ("revisions/2027-01-05.csv", "scene,pages,description\n1,omit,\n4,3 0/8,\n2a,5/8,\n"),
  ]
  stdout = """
    Home
    Daily progress report
    Day 2, Tuesday 5 January 2027

    PAGES
    Today: 6/8
    Before today: 2 6/8
    Taken back by revisions: 2 3/8
    Shot so far: 1 1/8
    Remaining: 4 4/8
    Script total: 5 5/8

    SCENES
    Completed today: 2
    Completed so far: 2 of 4

    SCRIPT REVISIONS
    Script was 8 0/8, plus 5/8, less 3 0/8, now 5 5/8.
    Scene 1: INT. KITCHEN - DAY
      Omitted on 2027-01-05, was 2 3/8. Taken back: 2 3/8.
    Scene 4: EXT. HIGHWAY - NIGHT
      Revised on 2027-01-05, from 3 5/8 to 3 0/8.
    Scene 2A
      Added on 2027-01-05, at 5/8.

    TODAY'S SCENES
    Scene 2: EXT. PORCH - DAY
      Shot 3/8, credited 1/8. Complete, at 4/8 of 4/8.
    Scene 2A
      Shot 5/8, credited 5/8. Complete, at 5/8 of 5/8.

    ADDED SCENES (not in the breakdown, so no credit)
    None

    PICKUPS (completed on an earlier day, so no credit)
    Scene 1
      Shot 1/8.

    """
  with_shoot(files, () => {
    expect run_command("film --preview") == CommandResult { stdout }
  })
}

test "a cut and a lengthening over a weekend are both listed, and the credit stays lost"
    with scenarios {
  files = [
    ("breakdown.csv", four_scenes),
    ("notes/2027-01-08.csv", "scene,pages,complete\n1,2 3/8,yes\n2,7/8,no\n3,1 2/8,no\n"),
    ("notes/2027-01-11.csv", "scene,pages,complete\n3,3/8,no\n2,1/8,no\n1,5/8,yes\n"),
    ("revisions/2027-01-09.csv", "scene,pages,description\n3,6/8,INT. VAN - DAY\n1,3 0/8,\n"),
    ("revisions/2027-01-10.csv", "scene,pages,description\n3,2 0/8,\n2,1 0/8,\n"),
  ]
  stdout = """
    Home
    Daily progress report
    Day 2, Monday 11 January 2027

    PAGES
    Today: 4/8
    Before today: 4 1/8
    Taken back by revisions: 4/8
    Shot so far: 4 1/8
    Remaining: 5 4/8
    Script total: 9 5/8
    The pages remaining include 5/8 not shot in completed scenes.

    SCENES
    Completed today: 0
    Completed so far: 1 of 4

    SCRIPT REVISIONS
    Script was 8 0/8, plus 2 3/8, less 6/8, now 9 5/8.
    Scene 3: INT. VAN - DAY
      Revised on 2027-01-09, from 1 4/8 to 6/8. Taken back: 4/8.
    Scene 1: INT. KITCHEN - DAY
      Revised on 2027-01-09, from 2 3/8 to 3 0/8.
    Scene 3: INT. VAN - DAY
      Revised on 2027-01-10, from 6/8 to 2 0/8.
    Scene 2: EXT. PORCH - DAY
      Revised on 2027-01-10, from 4/8 to 1 0/8.

    TODAY'S SCENES
    Scene 3: INT. VAN - DAY
      Shot 3/8, credited 3/8. Not complete, at 1 1/8 of 2 0/8.
    Scene 2: EXT. PORCH - DAY
      Shot 1/8, credited 1/8. Not complete, at 5/8 of 1 0/8.

    ADDED SCENES (not in the breakdown, so no credit)
    None

    PICKUPS (completed on an earlier day, so no credit)
    Scene 1: INT. KITCHEN - DAY
      Shot 5/8.

    """
  with_shoot(files, () => {
    expect run_command("film --preview") == CommandResult { stdout }
  })
}

test "an omitted scene is an added one, and an added scene earns from its revision on"
    with scenarios {
  files = [
    ("breakdown.csv", four_scenes),
    ("notes/2027-01-04.csv", "scene,pages,complete\n3,1 0/8,no\n5,4/8,no\n"),
    ("notes/2027-01-05.csv", "scene,pages,complete\n2,4/8,yes\n"),
    ("notes/2027-01-06.csv", "scene,pages,complete\n3,2/8,no\n5,3/8,yes\n"),
    ("revisions/2027-01-05.csv", "scene,pages,description\n3,OMITTED,\n5,1 2/8,EXT. BARN - DAY\n"),
    ("revisions/2027-01-06.csv", "scene,pages,description\n"),
  ]
  stdout = """
    Home
    Daily progress report
    Day 3, Wednesday 6 January 2027

    PAGES
    Today: 3/8
    Before today: 4/8
    Shot so far: 7/8
    Remaining: 6 7/8
    Script total: 7 6/8
    The pages remaining include 7/8 not shot in completed scenes.

    SCENES
    Completed today: 1
    Completed so far: 2 of 4

    TODAY'S SCENES
    Scene 5: EXT. BARN - DAY
      Shot 3/8, credited 3/8. Complete, at 3/8 of 1 2/8.

    ADDED SCENES (not in the breakdown, so no credit)
    Scene 3
      Shot 2/8. Not complete.

    PICKUPS (completed on an earlier day, so no credit)
    None

    """
  stderr = added_warning("3")
  with_shoot(files, () => {
    expect run_command("film --preview") == CommandResult { stdout, stderr }
  })
}

test "scenes that are omitted and added again lose their credit and their descriptions"
    with scenarios {
  files = [
    ("breakdown.csv", four_scenes),
    ("notes/2027-01-04.csv", "scene,pages,complete\n1,2 3/8,yes\n2,3/8,no\n"),
    ("notes/2027-01-05.csv", "scene,pages,complete\n3,4/8,no\n"),
    ("notes/2027-01-06.csv", "scene,pages,complete\n1,2 3/8,yes\n2,2/8,no\n"),
    ("revisions/2027-01-05.csv", "scene,pages,description\n1,omit,\n2,omit,\n"),
    (
      "revisions/2027-01-06.csv",
      "scene,pages,description\n1,2 3/8,\n2,4/8,EXT. PORCH - DUSK\n4,3 5/8,EXT. HIGHWAY - DAWN\n",
    ),
  ]
  stdout = """
    Home
    Daily progress report
    Day 3, Wednesday 6 January 2027

    PAGES
    Today: 2/8
    Before today: 4/8
    Shot so far: 6/8
    Remaining: 7 2/8
    Script total: 8 0/8
    The pages remaining include 2 3/8 not shot in completed scenes.

    SCENES
    Completed today: 0
    Completed so far: 1 of 4

    SCRIPT REVISIONS
    Script was 5 1/8, plus 2 7/8, less 0/8, now 8 0/8.
    Scene 1
      Added on 2027-01-06, at 2 3/8.
    Scene 2: EXT. PORCH - DUSK
      Added on 2027-01-06, at 4/8.
    Scene 4: EXT. HIGHWAY - DAWN
      Revised on 2027-01-06, from 3 5/8 to 3 5/8.

    TODAY'S SCENES
    Scene 2: EXT. PORCH - DUSK
      Shot 2/8, credited 2/8. Not complete, at 2/8 of 4/8.

    ADDED SCENES (not in the breakdown, so no credit)
    None

    PICKUPS (completed on an earlier day, so no credit)
    Scene 1
      Shot 2 3/8.

    """
  with_shoot(files, () => {
    expect run_command("film --preview") == CommandResult { stdout }
  })
}

test "the first day's report has every revision so far" with scenarios {
  files = [
    ("breakdown.csv", four_scenes),
    ("notes/2027-01-04.csv", "scene,pages,complete\n3,1 4/8,yes\n"),
    ("revisions/2026-12-20.csv", "scene,pages,description\n3,1 0/8,\n"),
    ("revisions/2027-01-04.csv", "scene,pages,description\n2,0/8,\n"),
  ]
  stdout = """
    Home
    Daily progress report
    Day 1, Monday 4 January 2027

    PAGES
    Today: 1 0/8
    Before today: 0/8
    Shot so far: 1 0/8
    Remaining: 6 0/8
    Script total: 7 0/8

    SCENES
    Completed today: 1
    Completed so far: 1 of 4

    SCRIPT REVISIONS
    Script was 8 0/8, plus 0/8, less 1 0/8, now 7 0/8.
    Scene 3: INT. TRUCK - DAY
      Revised on 2026-12-20, from 1 4/8 to 1 0/8.
    Scene 2: EXT. PORCH - DAY
      Revised on 2027-01-04, from 4/8 to 0/8.

    TODAY'S SCENES
    Scene 3: INT. TRUCK - DAY
      Shot 1 4/8, credited 1 0/8. Complete, at 1 0/8 of 1 0/8.

    ADDED SCENES (not in the breakdown, so no credit)
    None

    PICKUPS (completed on an earlier day, so no credit)
    None

    """
  with_shoot(files, () => {
    expect run_command("film --preview") == CommandResult { stdout }
  })
}

test "a revision from long before the shoot may replace every scene" with scenarios {
  files = [
    ("breakdown.csv", three_scenes),
    ("revisions/2026-07-07.csv", "scene,pages\n3,omit\n4,omit\n7,omit\n8,2 1/8\n"),
    ("notes/2027-01-04.csv", "scene,pages,complete\n8,1,no\n"),
  ]
  stdout = """
    Home
    Daily progress report
    Day 1, Monday 4 January 2027

    PAGES
    Today: 1 0/8
    Before today: 0/8
    Shot so far: 1 0/8
    Remaining: 1 1/8
    Script total: 2 1/8

    SCENES
    Completed today: 0
    Completed so far: 0 of 1

    SCRIPT REVISIONS
    Script was 6 1/8, plus 2 1/8, less 6 1/8, now 2 1/8.
    Scene 3
      Omitted on 2026-07-07, was 1 4/8.
    Scene 4
      Omitted on 2026-07-07, was 3 5/8.
    Scene 7
      Omitted on 2026-07-07, was 1 0/8.
    Scene 8
      Added on 2026-07-07, at 2 1/8.

    TODAY'S SCENES
    Scene 8
      Shot 1 0/8, credited 1 0/8. Not complete, at 1 0/8 of 2 1/8.

    ADDED SCENES (not in the breakdown, so no credit)
    None

    PICKUPS (completed on an earlier day, so no credit)
    None

    """
  stderr = gap_warning("2026-07-07", "2027-01-04")
  with_shoot(files, () => {
    expect run_command("film --preview") == CommandResult { stdout, stderr }
  })
}

// Each revision lengthens the scene by its own power of two, and each day shoots more than all of
// it. So the totals show which revisions came before which days.
test "a report has the revisions up to its date, and lists those since the day before" (
  is_worked: [Bool; 9],
  is_revised: [Bool; 9],
) with scenarios {
  with_shoot([("breakdown.csv", "scene,pages\n1,1\n")], () => {
    var length = 1, before = 0, listed = List<Text>(), reports = Map<Text, CommandResult>()
    for day, date in calendar {
      if is_revised[day] {
        listed.push("  Revised on {date}, from {length} 0/8 to {2 << day} 0/8.")
        length = 2 << day
        write_revision(date, "1,{length}")
      }

      if not is_worked[day] { continue }
      write_file("film/notes/{date}.csv", "scene,pages,complete\n1,1000,no\n")
      result = run_command("film --preview")
      lines = result.stdout.lines()
      expect lines.has("Before today: {if before == 0 { "0/8" } else { "{before} 0/8" }}")
      expect lines.has("Shot so far: {length} 0/8") and lines.has("Script total: {length} 0/8")
      expect lines.filter(line => line.starts_with("  Revised")).join("\n") == listed.join("\n")
      reports[date] = result
      before = length
      listed.clear()
    }

    // Nothing that was written afterward has changed a day's report.
    for date, result in reports { expect run_command("film --preview --date {date}") == result }
  })
}

test "a day's report is as it was, whatever is in later revisions" with scenarios {
  files = [
    ("breakdown.csv", four_scenes),
    ("notes/2027-01-04.csv", "scene,pages,complete\n1,2 3/8,yes\n2,3/8,no\n"),
    ("notes/2027-01-05.csv", "scene,pages,complete\n2,3/8,yes\n2A,5/8,yes\n1,1/8,yes\n"),
    ("revisions/2027-01-05.csv", "scene,pages,description\n1,omit,\n4,3 0/8,\n2a,5/8,\n"),
    ("revisions/2027-01-06.csv", "scene,pages\n4,lots\n"),
    ("revisions/.2027-01-07.csv.icloud", "placeholder\n"),
  ]
  stdout = """
    Home
    Daily progress report
    Day 1, Monday 4 January 2027

    PAGES
    Today: 2 6/8
    Before today: 0/8
    Shot so far: 2 6/8
    Remaining: 5 2/8
    Script total: 8 0/8

    SCENES
    Completed today: 1
    Completed so far: 1 of 4

    TODAY'S SCENES
    Scene 1: INT. KITCHEN - DAY
      Shot 2 3/8, credited 2 3/8. Complete, at 2 3/8 of 2 3/8.
    Scene 2: EXT. PORCH - DAY
      Shot 3/8, credited 3/8. Not complete, at 3/8 of 4/8.

    ADDED SCENES (not in the breakdown, so no credit)
    None

    PICKUPS (completed on an earlier day, so no credit)
    None

    """
  with_shoot(files, () => {
    expect run_command("film --date 2027-01-04 --preview") == CommandResult { stdout }
  })
}

test "a mistake in a revision stops the reports from its date on, and no earlier one"
    with scenarios {
  (rows, message) = each(
    ("2,1\n2,2", "line 3: this scene is already in this revision"),
    ("Total,2", "line 2: {remove_totals}"[..]),
    (
      "2,1\n3,omit",
      "line 3: this scene can't be omitted, since the script doesn't have it at this date",
    ),
    ("1,omit\n2,omit", "this revision leaves the script with no scenes"),
  )
  with_shoot(two_days, () => {
    first_day = run_command("film --preview --date 2027-01-04")
    write_revision("2027-01-05", rows)
    write_file("film/notes/2027-01-06.csv", "scene,pages,complete\n")
    expect run_command("film --date 2027-01-05")
      == refusal("film/revisions/2027-01-05.csv: {message}")
    expect run_command("film") == refusal("film/revisions/2027-01-05.csv: {message}")
    expect run_command("film --preview --date 2027-01-04") == first_day
  })
}

test "a scene can't be omitted twice" with scenarios {
  files = [
    ("breakdown.csv", four_scenes),
    ("notes/2027-01-04.csv", "scene,pages,complete\n1,2 3/8,yes\n2,3/8,no\n"),
    ("notes/2027-01-05.csv", "scene,pages,complete\n2,3/8,yes\n2A,5/8,yes\n1,1/8,yes\n"),
    ("revisions/2027-01-03.csv", "scene,pages,description\n3,omit,\n"),
    ("revisions/2027-01-05.csv", "scene,pages,description\n4,1 0/8,\n3,omit,\n"),
  ]
  message = "film/revisions/2027-01-05.csv: line 3: "
    + "this scene can't be omitted, since the script doesn't have it at this date"
  with_shoot(files, () => { expect run_command("film --preview") == refusal(message) })
}

test "a misnamed revision is refused, and clutter and empty revisions change nothing"
    with scenarios {
  with_shoot(two_days, () => {
    usual = run_command("film --preview")
    write_revision("2027-01-05", "")
    for name in [".DS_Store", "~$2027-01-05.csv", "2027-01-04.csv~", ".2027-01-05.csv.icloud"] {
      write_file("film/revisions/{name}", "junk")
    }

    expect run_command("film --preview") == usual

    write_revision("2027-1-6", "")
    expect run_command("film") == refusal(
      "film/revisions/2027-1-6.csv: name each revision by its date, as in 2027-01-04.csv"
    )
  })
}

test "a misnamed revision stops even an earlier day's report" with scenarios {
  files = [
    ("breakdown.csv", three_scenes),
    ("notes/2027-01-04.csv", "scene,pages,complete\n3,1,no\n"),
    ("revisions/2027-1-9.csv", "scene,pages\n4,2\n"),
  ]
  message = "film/revisions/2027-1-9.csv: name each revision by its date, as in 2027-01-04.csv"
  with_shoot(files, () => {
    expect run_command("film --date 2027-01-04 --preview") == refusal(message)
  })
}

test "revisions that can't be listed aren't taken for none" with scenarios {
  with_shoot(two_days, () => {
    write_file("film/revisions", "an alias")
    result = run_command("film")
    expect result.exit_code == 2 and result.stdout == ""
    expect result.stderr.starts_with("dpr: film/revisions: ")
  })
}

const misplaced_notes = `this looks like a day's notes, since it has the heading "complete", `
  + "so move it to notes/ or else remove that column"

// The breakdown has a "complete" column too, which is allowed.
const notes_among_revisions = [
  ("breakdown.csv", "scene,eighths,complete\n3,12\n4,29\n4A,8\n"),
  ("notes/2027-01-04.csv", "scene,pages,complete\n4,3,no\n"),
  ("revisions/2027-01-05.csv", "Scene,Pages,Complete\n4,2/8,no\n"),
  ("notes/2027-01-06.csv", "scene,pages,complete\n3,1,no\n"),
]

test "a day's notes that are saved in revisions/ don't cut the script" with scenarios {
  message = "film/revisions/2027-01-05.csv: {misplaced_notes}"
  with_shoot(notes_among_revisions, () => {
    expect run_command("film --preview") == refusal(message)
  })
}

test "notes that are saved in revisions/ don't stop an earlier day's report" with scenarios {
  stdout = """
    Home
    Daily progress report
    Day 1, Monday 4 January 2027

    PAGES
    Today: 3 0/8
    Before today: 0/8
    Shot so far: 3 0/8
    Remaining: 3 1/8
    Script total: 6 1/8

    SCENES
    Completed today: 0
    Completed so far: 0 of 3

    TODAY'S SCENES
    Scene 4
      Shot 3 0/8, credited 3 0/8. Not complete, at 3 0/8 of 3 5/8.

    ADDED SCENES (not in the breakdown, so no credit)
    None

    PICKUPS (completed on an earlier day, so no credit)
    None

    """
  with_shoot(notes_among_revisions, () => {
    expect run_command("film --date 2027-01-04 --preview") == CommandResult { stdout }
  })
}
