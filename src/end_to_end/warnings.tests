// The warnings about slips in the files, and their order. editor.tests has the unchanged draft's.
import time
import server/scenarios { CommandResult, run_command, write_file }
import ../main {
  added_warning, gap_warning, one_long_scene, part_warning, refusal, remarks_warning, short_script,
  three_scenes, two_days, unchanged_warning, with_shoot, write_revision,
}

test "every kind of warning comes in its turn, whatever the order of the rows" with scenarios {
  files = [
    ("breakdown.csv", short_script),
    ("revisions/2026-01-05.csv", "scene,pages\n"),
    ("notes/2027-01-04.csv", "scene,pages,complete,notes\n4pt,1,y,Rain\n9,1,n\n3pt,1,y\n8,1,n\n"),
  ]
  stderr = gap_warning("2026-01-05", "2027-01-04")
    + added_warning("9")
    + added_warning("8")
    + part_warning("4")
    + part_warning("3")
    + remarks_warning
    + unchanged_warning
  with_shoot(files, () => {
    expect run_command("film --edit --out day.eml") == CommandResult { stderr }

    // A run that's refused gives none of them.
    expect run_command("film --out film/breakdown.csv")
      == refusal("film/breakdown.csv: --out can't be among the files that are read")
  })
}

test "a revision with last year's date is warned of, before anything else is" with scenarios {
  with_shoot(two_days, () => {
    write_revision("2026-01-05", "2,1")
    write_file("film/notes/2027-01-05.csv", "scene,pages,complete\n1pt,1,yes\n9,1,no\n")
    expect run_command("film --edit --out day.eml") == CommandResult {
      stderr: gap_warning("2026-01-05", "2027-01-04")
        + added_warning("9")
        + part_warning("1")
        + unchanged_warning,
    }
  })
}

test "the warning about remarks follows those about scenes, and only on its own day"
    with scenarios {
  with_shoot(two_days, () => {
    write_file("film/notes/2027-01-04.csv", "scene,pages,complete,notes\n1pt,1,y,Rain\n9,1,n,Sun\n")
    expect run_command("film --date 2027-01-04 --edit --out day.eml") == CommandResult {
      stderr: added_warning("9") + part_warning("1") + remarks_warning + unchanged_warning,
    }

    expect run_command("film --out day.eml") == CommandResult {}
  })
}

test "notes with last year's date still get a report, but with a warning" with scenarios {
  files = [
    ("breakdown.csv", short_script),
    ("notes/2027-01-04.csv", "scene,pages,complete\n4,1,no\n"),
    ("notes/2027-01-05.csv", "scene,pages,complete\n3,1,no\n"),
    ("notes/2026-01-06.csv", "scene,pages,complete\n4A,1,yes\n"),
  ]
  stdout = """
    Home
    Daily progress report
    Day 3, Tuesday 5 January 2027

    PAGES
    Today: 1 0/8
    Before today: 2 0/8
    Shot so far: 3 0/8
    Remaining: 3 1/8
    Script total: 6 1/8

    SCENES
    Completed today: 0
    Completed so far: 1 of 3

    TODAY'S SCENES
    Scene 3
      Shot 1 0/8, credited 1 0/8. Not complete, at 1 0/8 of 1 4/8.

    ADDED SCENES (not in the breakdown, so no credit)
    None

    PICKUPS (completed on an earlier day, so no credit)
    None

    """
  stderr = gap_warning("2026-01-06", "2027-01-04")
  with_shoot(files, () => {
    expect run_command("film --preview") == CommandResult { stdout, stderr }
  })
}

// How long after the previous date a file is dated.
table Wait       | days: Int | is_warned_of: Bool {
  overnight      | 1         | false
  three_months   | 91        | false
  longest_silent | 180       | false
  a_day_longer   | 181       | true
  a_year         | 364       | true
  a_century      | 36_500    | true
}

type Dated = notes | revision | both

test "each gap of over 180 days up to the report's date is warned of, earliest first" (
  files: List<(Wait, Dated)>,
) with scenarios {
  with_shoot(one_long_scene, () => {
    var date = time.Date.of(2026, 1, 6) else panic("that's a date")
    var stderr = "", warnings = Map<Text, Text>()
    for at, (wait, dated) in files.first_items(12) {
      previous = date
      date = previous.plus_days(wait.days) else panic("twelve centuries fit")
      if at > 0 and wait.is_warned_of { stderr.add(gap_warning("{previous}", "{date}")) }
      if dated != :notes { write_revision("{date}", "") }
      if dated != :revision {
        write_file("film/notes/{date}.csv", "scene,pages,complete\n")
        warnings["{date}"] = stderr
      }
    }

    for day, expected in warnings {
      expect run_command("film --date {day} --out day.eml") == CommandResult { stderr: expected }
    }

    if warnings.values().last() is some(latest) {
      expect run_command("film --out day.eml") == CommandResult { stderr: latest }
    }
  })
}

test "an added scene is pointed out, in case it's a slip" with scenarios {
  with_shoot(two_days, () => {
    write_file("film/notes/2027-01-05.csv", "scene,pages,complete\n21,2,yes\n")
    expect run_command("film -o day.eml") == CommandResult { stderr: added_warning("21") }
  })
}

test "a part's yes gets one warning for its scene, unless the day completes it" with scenarios {
  with_shoot(two_days, () => {
    (rows, stderr) = each(
      ("1pt,1/8,no", ""),
      ("1pt,1/8,yes\n1 pt 2,1/8,y\n1pt,0,yes\n1,1/8,no", part_warning("1")),
      ("2pt,1/8,yes\n1pt,1/8,yes", part_warning("2") + part_warning("1")),
      ("1pt,1/8,yes\n1,0,yes\n2pt,1/8,yes", part_warning("2")),
      ("1,0,yes\n1pt,1/8,yes", ""),
      ("9pt,1/8,yes", added_warning("9PT")),
    )
    write_file("film/notes/2027-01-05.csv", "scene,pages,complete\n{rows}\n")
    expect run_command("film -o day.eml") == CommandResult { stderr }
  })
}

test "a part's yes is warned of only on its own day, and even on a pickup" with scenarios {
  with_shoot(two_days, () => {
    write_file("film/notes/2027-01-06.csv", "scene,pages,complete\n1pt,1/8,yes\n")
    write_file("film/notes/2027-01-07.csv", "scene,pages,complete\n1pt,1/8,no\n")
    expect run_command("film --date 2027-01-06").stderr == part_warning("1")
    expect run_command("film").stderr == ""
  })
}

test "remarks under another heading are left out, but with a warning" with scenarios {
  files = [
    ("breakdown.csv", short_script),
    ("notes/2027-01-04.csv", "scene,pages,complete,notes\n3,1,no,Lost an hour to rain\n"),
  ]
  stdout = """
    Home
    Daily progress report
    Day 1, Monday 4 January 2027

    PAGES
    Today: 1 0/8
    Before today: 0/8
    Shot so far: 1 0/8
    Remaining: 5 1/8
    Script total: 6 1/8

    SCENES
    Completed today: 0
    Completed so far: 0 of 3

    TODAY'S SCENES
    Scene 3
      Shot 1 0/8, credited 1 0/8. Not complete, at 1 0/8 of 1 4/8.

    ADDED SCENES (not in the breakdown, so no credit)
    None

    PICKUPS (completed on an earlier day, so no credit)
    None

    """
  with_shoot(files, () => {
    expect run_command("film --preview") == CommandResult { stdout, stderr: remarks_warning }
  })
}

test "text in a column with no heading gets the warning about remarks" with scenarios {
  files = [
    ("breakdown.csv", three_scenes),
    ("notes/2027-01-04.csv", "scene,,pages,,complete\n3,,4/8,,no\n4,Rain,1,,no\n"),
  ]
  stdout = """
    Home
    Daily progress report
    Day 1, Monday 4 January 2027

    PAGES
    Today: 1 4/8
    Before today: 0/8
    Shot so far: 1 4/8
    Remaining: 4 5/8
    Script total: 6 1/8

    SCENES
    Completed today: 0
    Completed so far: 0 of 3

    TODAY'S SCENES
    Scene 3
      Shot 4/8, credited 4/8. Not complete, at 4/8 of 1 4/8.
    Scene 4
      Shot 1 0/8, credited 1 0/8. Not complete, at 1 0/8 of 3 5/8.

    ADDED SCENES (not in the breakdown, so no credit)
    None

    PICKUPS (completed on an earlier day, so no credit)
    None

    """
  stderr = remarks_warning
  with_shoot(files, () => {
    expect run_command("film --preview") == CommandResult { stdout, stderr }
  })
}

table Heading | text: Str {
  remarks     | " Remarks"
  notes       | "notes"
  description | "description"
  unnamed     | ""
  blank       | " "
}

table Cell | text: Str {
  empty    | ""
  spaces   | " \u{a0}"
  quotes   | "\"\""
  rain     | "Rain"
}

test "notes with no remarks column are warned of just when another column has text" (
  headings: [Heading; 3],
  rows: List<[Cell; 3]>,
) with scenarios {
  // A sheet may have any number of unnamed columns, but can't repeat a name.
  var columns = List<Heading>()
  for heading in headings {
    columns.push(if columns.has(heading) { Heading.unnamed } else { heading })
  }

  count = each("Pages", "eighths")
  var notes = "{columns[0].text},scene,{columns[1].text},{count},{columns[2].text},COMPLETE\n"
  for row in rows {
    notes.add("{row[0].text},1,{row[1].text},1,{row[2].text},no\n")
  }

  is_warned = not columns.has(:remarks) and rows.any(row => row.has(:rain))
  with_shoot(two_days, () => {
    write_file("film/notes/2027-01-05.csv", notes)
    expect run_command("film --out day.eml")
      == CommandResult { stderr: if is_warned { remarks_warning } else { "" } }
  })
}
