// Parts of scenes, such as 4pt.
import server/scenarios { CommandResult, run_command }
import ../main { added_warning, part_warning, three_scenes, with_shoot }

const lettered_scenes = """
  scene,pages,description
  3,1 4/8,INT. TRUCK - DAY
  4,3 5/8,EXT. HIGHWAY - NIGHT
  4A,6/8,EXT. DITCH - NIGHT

  """

test "parts are credited to their scenes, with no warning" with scenarios {
  files = [
    ("breakdown.csv", lettered_scenes),
    (
      "notes/2027-01-04.csv",
      "scene,pages,complete,remarks\n4pt,1 2/8,no,Wides only\n4Apt,2/8,no,\n",
    ),
  ]
  stdout = """
    Home
    Daily progress report
    Day 1, Monday 4 January 2027

    PAGES
    Today: 1 4/8
    Before today: 0/8
    Shot so far: 1 4/8
    Remaining: 4 3/8
    Script total: 5 7/8

    SCENES
    Completed today: 0
    Completed so far: 0 of 3

    TODAY'S SCENES
    Scene 4: EXT. HIGHWAY - NIGHT
      Shot 1 2/8, credited 1 2/8. Not complete, at 1 2/8 of 3 5/8.
      Wides only
    Scene 4A: EXT. DITCH - NIGHT
      Shot 2/8, credited 2/8. Not complete, at 2/8 of 6/8.

    ADDED SCENES (not in the breakdown, so no credit)
    None

    PICKUPS (completed on an earlier day, so no credit)
    None

    """
  with_shoot(files, () => {
    expect run_command("film --preview") == CommandResult { stdout }
  })
}

test "a part that says yes leaves its scene open, with a warning" with scenarios {
  files = [
    ("breakdown.csv", lettered_scenes),
    ("notes/2027-01-04.csv", "scene,pages,complete,remarks\n4 PT,1 2/8,yes,\n"),
  ]
  stdout = """
    Home
    Daily progress report
    Day 1, Monday 4 January 2027

    PAGES
    Today: 1 2/8
    Before today: 0/8
    Shot so far: 1 2/8
    Remaining: 4 5/8
    Script total: 5 7/8

    SCENES
    Completed today: 0
    Completed so far: 0 of 3

    TODAY'S SCENES
    Scene 4: EXT. HIGHWAY - NIGHT
      Shot 1 2/8, credited 1 2/8. Not complete, at 1 2/8 of 3 5/8.

    ADDED SCENES (not in the breakdown, so no credit)
    None

    PICKUPS (completed on an earlier day, so no credit)
    None

    """
  stderr = part_warning("4")
  with_shoot(files, () => {
    expect run_command("film --preview") == CommandResult { stdout, stderr }
  })
}

test "an earlier day's part is credited too" with scenarios {
  files = [
    ("breakdown.csv", lettered_scenes),
    ("notes/2027-01-04.csv", "scene,pages,complete,remarks\n4pt1,1 2/8,yes,\n"),
    ("notes/2027-01-05.csv", "scene,pages,complete,remarks\n4 pt 2,1 4/8,no,\n"),
  ]
  stdout = """
    Home
    Daily progress report
    Day 2, Tuesday 5 January 2027

    PAGES
    Today: 1 4/8
    Before today: 1 2/8
    Shot so far: 2 6/8
    Remaining: 3 1/8
    Script total: 5 7/8

    SCENES
    Completed today: 0
    Completed so far: 0 of 3

    TODAY'S SCENES
    Scene 4: EXT. HIGHWAY - NIGHT
      Shot 1 4/8, credited 1 4/8. Not complete, at 2 6/8 of 3 5/8.

    ADDED SCENES (not in the breakdown, so no credit)
    None

    PICKUPS (completed on an earlier day, so no credit)
    None

    """
  with_shoot(files, () => {
    expect run_command("film --preview") == CommandResult { stdout }
  })
}

test "a part of a completed scene is a pickup, and its yes is still warned of" with scenarios {
  files = [
    ("breakdown.csv", three_scenes),
    ("notes/2027-01-04.csv", "scene,pages,complete\n4,3,yes\n"),
    (
      "notes/2027-01-05.csv",
      "scene,pages,complete,remarks\n4pt,3/8,yes,Insert of the map\n3,5/8,no,\n",
    ),
  ]
  stdout = """
    Home
    Daily progress report
    Day 2, Tuesday 5 January 2027

    PAGES
    Today: 5/8
    Before today: 3 0/8
    Shot so far: 3 5/8
    Remaining: 2 4/8
    Script total: 6 1/8
    The pages remaining include 5/8 not shot in completed scenes.

    SCENES
    Completed today: 0
    Completed so far: 1 of 3

    TODAY'S SCENES
    Scene 3
      Shot 5/8, credited 5/8. Not complete, at 5/8 of 1 4/8.

    ADDED SCENES (not in the breakdown, so no credit)
    None

    PICKUPS (completed on an earlier day, so no credit)
    Scene 4
      Shot 3/8.
      Insert of the map

    """
  stderr = part_warning("4")
  with_shoot(files, () => {
    expect run_command("film --preview") == CommandResult { stdout, stderr }
  })
}

test "a scene's parts and its own note make one entry, and stop at its length" with scenarios {
  files = [
    ("breakdown.csv", lettered_scenes),
    ("notes/2027-01-04.csv", "scene,pages,complete,remarks\n4pt,1 2/8,no,\n"),
    (
      "notes/2027-01-05.csv",
      "scene,pages,complete,remarks\n4pt2,1 4/8,yes,The stunt\n3,1 0/8,no,\n4,1 1/8,yes,Close-ups\n",
    ),
  ]
  stdout = """
    Home
    Daily progress report
    Day 2, Tuesday 5 January 2027

    PAGES
    Today: 3 3/8
    Before today: 1 2/8
    Shot so far: 4 5/8
    Remaining: 1 2/8
    Script total: 5 7/8

    SCENES
    Completed today: 1
    Completed so far: 1 of 3

    TODAY'S SCENES
    Scene 4: EXT. HIGHWAY - NIGHT
      Shot 2 5/8, credited 2 3/8. Complete, at 3 5/8 of 3 5/8.
      The stunt
      Close-ups
    Scene 3: INT. TRUCK - DAY
      Shot 1 0/8, credited 1 0/8. Not complete, at 1 0/8 of 1 4/8.

    ADDED SCENES (not in the breakdown, so no credit)
    None

    PICKUPS (completed on an earlier day, so no credit)
    None

    """
  with_shoot(files, () => {
    expect run_command("film --preview") == CommandResult { stdout }
  })
}

test "a breakdown's own 4pt is a scene like any other" with scenarios {
  files = [
    (
      "breakdown.csv",
      "scene,pages,description\n4,3 5/8,EXT. HIGHWAY - NIGHT\n4pt,5/8,INT. CAR - NIGHT\n",
    ),
    ("notes/2027-01-04.csv", "scene,pages,complete,remarks\n4PT,5/8,yes,\n4pt2,1 0/8,no,\n"),
  ]
  stdout = """
    Home
    Daily progress report
    Day 1, Monday 4 January 2027

    PAGES
    Today: 1 5/8
    Before today: 0/8
    Shot so far: 1 5/8
    Remaining: 2 5/8
    Script total: 4 2/8

    SCENES
    Completed today: 1
    Completed so far: 1 of 2

    TODAY'S SCENES
    Scene 4PT: INT. CAR - NIGHT
      Shot 5/8, credited 5/8. Complete, at 5/8 of 5/8.
    Scene 4: EXT. HIGHWAY - NIGHT
      Shot 1 0/8, credited 1 0/8. Not complete, at 1 0/8 of 3 5/8.

    ADDED SCENES (not in the breakdown, so no credit)
    None

    PICKUPS (completed on an earlier day, so no credit)
    None

    """
  with_shoot(files, () => {
    expect run_command("film --preview") == CommandResult { stdout }
  })
}

test "names that only look like parts are added scenes" with scenarios {
  files = [
    ("breakdown.csv", lettered_scenes),
    (
      "notes/2027-01-04.csv",
      "scene,pages,complete,remarks\n9pt,3/8,no,\n4ptx,2/8,no,\npt,1/8,no,\n3pt,4/8,no,\n",
    ),
  ]
  stdout = """
    Home
    Daily progress report
    Day 1, Monday 4 January 2027

    PAGES
    Today: 4/8
    Before today: 0/8
    Shot so far: 4/8
    Remaining: 5 3/8
    Script total: 5 7/8

    SCENES
    Completed today: 0
    Completed so far: 0 of 3

    TODAY'S SCENES
    Scene 3: INT. TRUCK - DAY
      Shot 4/8, credited 4/8. Not complete, at 4/8 of 1 4/8.

    ADDED SCENES (not in the breakdown, so no credit)
    Scene 9PT
      Shot 3/8. Not complete.
    Scene 4PTX
      Shot 2/8. Not complete.
    Scene PT
      Shot 1/8. Not complete.

    PICKUPS (completed on an earlier day, so no credit)
    None

    """
  stderr = added_warning("9PT") + added_warning("4PTX") + added_warning("PT")
  with_shoot(files, () => {
    expect run_command("film --preview") == CommandResult { stdout, stderr }
  })
}

test "what's a part depends on that day's revised script" with scenarios {
  files = [
    ("breakdown.csv", lettered_scenes),
    ("notes/2027-01-04.csv", "scene,pages,complete,remarks\n5pt,3/8,no,\n3pt,4/8,no,\n"),
    ("notes/2027-01-05.csv", "scene,pages,complete,remarks\n5pt,2/8,no,\n3pt,1/8,no,\n"),
    ("revisions/2027-01-05.csv", "scene,pages,description\n5,1 0/8,INT. DINER - DAY\n3,omit,\n"),
  ]
  stdout = """
    Home
    Daily progress report
    Day 2, Tuesday 5 January 2027

    PAGES
    Today: 2/8
    Before today: 4/8
    Taken back by revisions: 4/8
    Shot so far: 2/8
    Remaining: 5 1/8
    Script total: 5 3/8

    SCENES
    Completed today: 0
    Completed so far: 0 of 3

    SCRIPT REVISIONS
    Script was 5 7/8, plus 1 0/8, less 1 4/8, now 5 3/8.
    Scene 5: INT. DINER - DAY
      Added on 2027-01-05, at 1 0/8.
    Scene 3: INT. TRUCK - DAY
      Omitted on 2027-01-05, was 1 4/8. Taken back: 4/8.

    TODAY'S SCENES
    Scene 5: INT. DINER - DAY
      Shot 2/8, credited 2/8. Not complete, at 2/8 of 1 0/8.

    ADDED SCENES (not in the breakdown, so no credit)
    Scene 3PT
      Shot 1/8. Not complete.

    PICKUPS (completed on an earlier day, so no credit)
    None

    """
  stderr = added_warning("3PT")
  with_shoot(files, () => {
    expect run_command("film --preview") == CommandResult { stdout, stderr }
  })
}
