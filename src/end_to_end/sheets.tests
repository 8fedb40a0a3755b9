// What the sheets may hold, and the mistakes in them.
import server/scenarios { CommandResult, run_command, write_file }
import ../main {
  added_warning, refusal, remove_totals, short_script, three_scenes, two_days, with_shoot,
}

test "a mistake on any day so far is shown with its file and line" with scenarios {
  with_shoot(two_days, () => {
    write_file("film/notes/2027-01-04.csv", "scene,pages,complete\n,1,no\n")
    expect run_command("film") == refusal("film/notes/2027-01-04.csv: line 2: the scene is missing")
  })
}

test "pages that are too many to add up are refused on any day so far" with scenarios {
  with_shoot(two_days, () => {
    path = "film/notes/{each("2027-01-04", "2027-01-05")}.csv"
    name = each("1", "1pt")
    write_file(path, "scene,eighths,complete\n1,{Int.max_value()},no\n2,1,no\n{name},1,no\n")
    expect run_command("film") == refusal("{path}: line 4: there are too many pages to add up")
  })
}

test "a sheet in another encoding is refused, and not garbled" with scenarios {
  with_shoot(two_days, () => {
    write_file("film/breakdown.csv", concat(["scene,eighths,description\n1,19,CAF", [0xc9], "\n"]))
    expect run_command("film")
      == refusal("film/breakdown.csv: save this file as UTF-8, which a spreadsheet calls CSV UTF-8")
  })
}

const two_scenes = """
  scene,pages,description
  1,2 3/8,INT. KITCHEN - DAY
  2,1,EXT. YARD - DAY

  """

test "a row of totals in the breakdown is refused, and not counted as a scene" with scenarios {
  with_shoot([("notes/2027-01-04.csv", "scene,pages,complete\n1,2 3/8,yes\n2,1,yes\n")], () => {
    write_file("film/breakdown.csv", two_scenes + "Total,3 3/8,\n")
    expect run_command("film --preview") == refusal("film/breakdown.csv: line 4: {remove_totals}")

    write_file("film/breakdown.csv", "scene,eighths\n1,19\nAct 1 SUBTOTAL:,19\n2,8\n")
    expect run_command("film --preview") == refusal("film/breakdown.csv: line 3: {remove_totals}")
  })
}

test "a row of totals in any day's notes so far is refused" with scenarios {
  date = each("2027-01-04", "2027-01-05")
  notes = "scene,pages,complete\n1,2 3/8,yes\ntotal,2 3/8," + each("no", "")
  with_shoot(two_days, () => {
    write_file("film/notes/{date}.csv", notes)
    expect run_command("film --preview")
      == refusal("film/notes/{date}.csv: line 3: {remove_totals}")
  })
}

test "a description or a remark may speak of totals" with scenarios {
  files = [
    ("breakdown.csv", "scene,pages,description\n1,2 3/8,EXT. FIELD - TOTAL ECLIPSE\n2,1,Total\n"),
    ("notes/2027-01-04.csv", "scene,pages,complete,remarks\n1,2 3/8,yes,Total of 6 takes\n"),
  ]
  with_shoot(files, () => {
    expect run_command("film --preview") == CommandResult {
      stdout: """
        Home
        Daily progress report
        Day 1, Monday 4 January 2027

        PAGES
        Today: 2 3/8
        Before today: 0/8
        Shot so far: 2 3/8
        Remaining: 1 0/8
        Script total: 3 3/8

        SCENES
        Completed today: 1
        Completed so far: 1 of 2

        TODAY'S SCENES
        Scene 1: EXT. FIELD - TOTAL ECLIPSE
          Shot 2 3/8, credited 2 3/8. Complete, at 2 3/8 of 2 3/8.
          Total of 6 takes

        ADDED SCENES (not in the breakdown, so no credit)
        None

        PICKUPS (completed on an earlier day, so no credit)
        None

        """,
    }
  })
}

const ditto_mark = "a quote by itself looks like a ditto mark, so write out what it stands for"

test "ditto marks in different columns don't lose the second row" with scenarios {
  files = [
    ("breakdown.csv", short_script),
    (
      "notes/2027-01-04.csv",
      "scene,set,pages,complete,remarks,takes,sound\n4,PORCH,1,no,\"\n4A,\",1,yes\n",
    ),
  ]
  with_shoot(files, () => {
    expect run_command("film --preview")
      == refusal("film/notes/2027-01-04.csv: line 2: {ditto_mark}")
  })
}

test "two ditto marks on one row don't change a scene's length" with scenarios {
  files = [
    ("breakdown.csv", "scene,set,time,eighths,cast\n3,TRUCK,DAY,12,1\n4,\",\",29,2\n"),
    ("notes/2027-01-04.csv", "scene,pages,complete\n4,1 2/8,no\n"),
  ]
  with_shoot(files, () => {
    expect run_command("film --preview") == refusal("film/breakdown.csv: line 3: {ditto_mark}")
  })
}

test "a ditto mark is refused in a revision, even with a space after it" with scenarios {
  files = [
    ("breakdown.csv", short_script),
    (
      "revisions/2027-01-04.csv",
      "scene;set;pages;description;cast\r\n3;TRUCK;1;Shorter\r\n4;PORCH;2;\" \r\n4A;\";omit\r\n",
    ),
    ("notes/2027-01-04.csv", "scene,pages,complete\n3,1,no\n"),
  ]
  with_shoot(files, () => {
    expect run_command("film --preview")
      == refusal("film/revisions/2027-01-04.csv: line 3: {ditto_mark}")
  })
}

test "a quote that's left open doesn't take in the next row" with scenarios {
  files = [
    ("breakdown.csv", three_scenes),
    ("notes/2027-01-04.csv", "scene,pages,complete,remarks\n3,1,no,\"Cut\n4,2,no,Rig at 7\"\n"),
  ]
  message = "film/notes/2027-01-04.csv: line 2: "
    + "a quote seems to take in the next row, so remove it or put its cell on one line"
  with_shoot(files, () => { expect run_command("film --preview") == refusal(message) })
}

test "quotes that aren't ditto marks are read" with scenarios {
  notes = [
    "scene,pages,complete,remarks",
    `3,1,no,"He said ""go"", then left"`,
    `3,2/8,no,""`,
    "4,1,no,\"Lost the light,\nback tomorrow\"",
    `4,3/8,no,"; and wind"`,
    `4A,1,yes,""""`,
  ].join("\n") + "\n"
  files = [("breakdown.csv", short_script), ("notes/2027-01-04.csv", notes[..])]
  stdout = """
    Home
    Daily progress report
    Day 1, Monday 4 January 2027

    PAGES
    Today: 3 5/8
    Before today: 0/8
    Shot so far: 3 5/8
    Remaining: 2 4/8
    Script total: 6 1/8

    SCENES
    Completed today: 1
    Completed so far: 1 of 3

    TODAY'S SCENES
    Scene 3
      Shot 1 2/8, credited 1 2/8. Not complete, at 1 2/8 of 1 4/8.
      He said "go", then left
    Scene 4
      Shot 1 3/8, credited 1 3/8. Not complete, at 1 3/8 of 3 5/8.
      Lost the light, back tomorrow
      ; and wind
    Scene 4A
      Shot 1 0/8, credited 1 0/8. Complete, at 1 0/8 of 1 0/8.
      "

    ADDED SCENES (not in the breakdown, so no credit)
    None

    PICKUPS (completed on an earlier day, so no credit)
    None

    """
  with_shoot(files, () => {
    expect run_command("film --preview") == CommandResult { stdout }
  })
}

test "an export with tabs and padding is read, and 07 isn't scene 7" with scenarios {
  files = [
    ("breakdown.csv", three_scenes),
    (
      "notes/2027-01-04.csv",
      "\u{feff}Complete\tRemarks\tEIGHTHS\tScene\t\r\n\t\t\t\t\r\nN\tRain,  then sun\t5\t 7 \t\r\ny\t\t2\t07\t\r\nY\t\t6\t7\t\r\n",
    ),
  ]
  stdout = """
    Home
    Daily progress report
    Day 1, Monday 4 January 2027

    PAGES
    Today: 1 0/8
    Before today: 0/8
    Shot so far: 1 0/8
    Remaining: 5 1/8
    Script total: 6 1/8

    SCENES
    Completed today: 1
    Completed so far: 1 of 3

    TODAY'S SCENES
    Scene 7
      Shot 1 3/8, credited 1 0/8. Complete, at 1 0/8 of 1 0/8.
      Rain, then sun

    ADDED SCENES (not in the breakdown, so no credit)
    Scene 07
      Shot 2/8. Complete.

    PICKUPS (completed on an earlier day, so no credit)
    None

    """
  stderr = added_warning("07")
  with_shoot(files, () => {
    expect run_command("film --preview") == CommandResult { stdout, stderr }
  })
}
