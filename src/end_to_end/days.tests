// Which days go into a report.
import server/scenarios { CommandResult, remove_file, run_command, write_file }
import ../main {
  CalendarDay, calendar, one_long_scene, refusal, subject_of, three_scenes, two_days, with_shoot,
}

test "the latest day is reported, and running again changes nothing" with scenarios {
  with_shoot(two_days, () => {
    first = run_command("film --preview")
    expect first.stdout.contains("Day 2, Tuesday 5 January 2027\n")
    expect first.stdout.contains("Today: 1 3/8\nBefore today: 1 0/8\nShot so far: 2 3/8\n")
    expect run_command("film --preview") == first
  })
}

test "an earlier day's report doesn't depend on later notes" with scenarios {
  with_shoot(two_days, () => {
    write_file("film/notes/2027-01-05.csv", "half typed")
    printed = run_command("film --preview --date 2027-01-04").stdout
    expect printed.contains("Day 1, Monday 4 January 2027\n")
    expect printed.contains("Today: 1 0/8\nBefore today: 0/8\nShot so far: 1 0/8\n")
  })
}

// Writes these days' notes, in the order given, and asks for a report on every day of the calendar.
// Each day shoots twice the pages of the one before, so a total shows which days went into it.
fn expect_each_day_counted_once(worked: [CalendarDay]) {
  for day in worked {
    write_file("film/notes/{calendar[day]}.csv", "scene,pages,complete\n1,{1 << day},no\n")
  }

  var day_number = 0, before = 0, latest = ""
  for day, date in calendar {
    result = run_command("film --preview --date {date}")
    if not worked.has(day) {
      expect result == refusal("film/notes: there are no notes for {date}")
      continue
    }

    day_number += 1
    so_far = before + (1 << day)
    expect result.stdout.contains("\nDay {day_number}, ")
    expect result.stdout.contains("""
      Today: {1 << day} 0/8
      Before today: {if before == 0 { "0/8" } else { "{before} 0/8" }}
      Shot so far: {so_far} 0/8
      Remaining: {1000 - so_far} 0/8
      """)
    expect subject_of(run_command("film --date {date}").stdout)
      == "Home: daily progress report, day {day_number} ({date})"
    (before, latest) = (so_far, result.stdout)
  }

  expect run_command("film --preview").stdout == latest
}

test "each day of a long shoot counts itself and every earlier day once" with scenarios {
  with_shoot(one_long_scene, () => expect_each_day_counted_once([4, 8, 0, 7, 2, 1, 6, 3, 5]))
}

test "no day is lost or counted twice, whichever days were worked" (
  first: CalendarDay,
  rest: List<CalendarDay>,
) with scenarios {
  with_shoot(one_long_scene, () => expect_each_day_counted_once(rest + [first]))
}

// Which day is credited depends on the order of the days, where a plain sum doesn't.
test "a scene is completed by the earliest date that says so" with scenarios {
  with_shoot(two_days, () => {
    write_file("film/notes/2027-01-10.csv", "scene,pages,complete\n2,2/8,yes\n")
    write_file("film/notes/2026-12-31.csv", "scene,pages,complete\n2,1/8,yes\n")
    write_file("film/notes/2027-02-01.csv", "half typed")
    printed = run_command("film --preview --date 2027-01-10").stdout
    expect printed.contains("Today: 0/8\nBefore today: 2 4/8\nShot so far: 2 4/8\n")
    expect printed.ends_with("so no credit)\nScene 2\n  Shot 2/8.\n")
  })
}

test "a day with no rows counts, and pickups stay pickups whatever later days say" with scenarios {
  files = [
    ("breakdown.csv", three_scenes),
    ("notes/2027-01-04.csv", "scene,pages,complete\n9,4/8,yes\n7,1,yes\n"),
    ("notes/2027-01-05.csv", "scene,pages,complete\n"),
    ("notes/2027-01-06.csv", "scene,pages,complete\n7,1/8,no\n"),
    ("notes/2027-01-07.csv", "scene,pages,complete\n9,1/8,no\n7,2/8,yes\n"),
  ]
  stdout = """
    Home
    Daily progress report
    Day 4, Thursday 7 January 2027

    PAGES
    Today: 0/8
    Before today: 1 0/8
    Shot so far: 1 0/8
    Remaining: 5 1/8
    Script total: 6 1/8

    SCENES
    Completed today: 0
    Completed so far: 1 of 3

    TODAY'S SCENES
    None

    ADDED SCENES (not in the breakdown, so no credit)
    None

    PICKUPS (completed on an earlier day, so no credit)
    Scene 9
      Shot 1/8.
    Scene 7
      Shot 2/8.

    """
  with_shoot(files, () => {
    expect run_command("film --preview") == CommandResult { stdout }
  })
}

test "an earlier day that can't be read stops the report, and isn't left out" with scenarios {
  with_shoot(two_days, () => {
    write_file("film/notes/2027-01-01.csv", "")
    expect run_command("film")
      == refusal(`film/notes/2027-01-01.csv: the first row needs the heading "scene"`)

    remove_file("film/notes/2027-01-01.csv")
    write_file("film/notes/2027-01-02.csv/inside", "")
    result = run_command("film")
    expect result.exit_code == 2 and result.stdout == ""
    expect result.stderr.starts_with("dpr: film/notes/2027-01-02.csv: ")
  })
}

test "misnamed notes are refused, and a spreadsheet's lock is passed over" with scenarios {
  with_shoot(two_days, () => {
    for name in [".DS_Store", "~$2027-01-05.csv", "2027-01-05.csv~"] {
      write_file("film/notes/{name}", "junk")
    }

    expect run_command("film").exit_code == 0

    write_file("film/notes/2027-1-6.csv", "scene,pages,complete\n")
    expect run_command("film")
      == refusal("film/notes/2027-1-6.csv: name each day's notes by its date, as in 2027-01-04.csv")
  })
}

test "missing files are named" with scenarios {
  with_shoot(two_days, () => {
    expect run_command("film --date 2027-01-06")
      == refusal("film/notes: there are no notes for 2027-01-06")

    remove_file("film/notes/2027-01-04.csv")
    remove_file("film/notes/2027-01-05.csv")
    write_file("film/notes/.keep", "")
    expect run_command("film") == refusal("film/notes: there are no notes yet")

    remove_file("film/breakdown.csv")
    expect run_command("film") == refusal("film/breakdown.csv: no such file or folder")
  })
}
