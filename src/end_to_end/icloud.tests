// Notes and revisions that iCloud has taken off the disk.
import server/scenarios { CommandResult, remove_file, run_command, write_file }
import ../main { CalendarDay, calendar, four_scenes, one_long_scene, refusal, two_days, with_shoot }

// When iCloud takes a file off the disk, it leaves a hidden one in its place.
fn write_placeholder(date: Str) { write_file("film/notes/.{date}.csv.icloud", "placeholder\n") }

fn refusal_until_downloaded(date: Str) -> CommandResult {
  refusal("film/notes: download the notes for {date}, which iCloud has taken off this disk")
}

test "an earlier day that's only in iCloud stops the report, and isn't left out" with scenarios {
  command = "film --preview " + each("", "--date 2027-01-05")
  with_shoot(two_days, () => {
    remove_file("film/notes/2027-01-04.csv")
    write_placeholder("2027-01-04")
    expect run_command(command) == refusal_until_downloaded("2027-01-04")
  })
}

test "a latest day that's only in iCloud stops all but an earlier day's report" with scenarios {
  with_shoot(two_days, () => {
    first_day = run_command("film --preview --date 2027-01-04")
    remove_file("film/notes/2027-01-05.csv")
    write_placeholder("2027-01-05")
    expect run_command("film --preview") == refusal_until_downloaded("2027-01-05")
    expect run_command("film --date 2027-01-05") == refusal_until_downloaded("2027-01-05")
    expect run_command("film --preview --date 2027-01-04") == first_day
  })
}

test "a placeholder beside its file is passed over, as other hidden files are" with scenarios {
  with_shoot(two_days, () => {
    usual = run_command("film --preview")
    write_placeholder("2027-01-04")
    for name in [
      ".2027-01-03.csv.swp",
      ".2027-01-03.csv",
      ".2027-01-03.icloud",
      ".2027-01-03.csv.icloud~",
      "..2027-01-03.csv.icloud",
      ".2027-1-3.csv.icloud",
      ".2026-02-30.csv.icloud",
      ".icloud",
      ".2027-01-03.csv.ICLOUD",
      ".2027-01-03 2.csv.icloud",
    ] {
      write_file("film/notes/{name}", "junk")
    }

    expect run_command("film --preview") == usual
  })
}

type Stored = day_off | on_disk | in_icloud | in_both

test "a report has every day that was worked, or else names the first one to download" (
  stored: [Stored; 9],
  wanted: CalendarDay?,
) with scenarios {
  with_shoot(one_long_scene, () => {
    write_file("film/notes/.keep", "")
    for day, date in calendar {
      if stored[day] is :in_icloud | :in_both { write_placeholder(date) }
      if stored[day] is :on_disk | :in_both {
        write_file("film/notes/{date}.csv", "scene,eighths,complete\n1,8,no\n")
      }
    }

    option = if wanted is some(day) { "--date {calendar[day]}" } else { "" }
    result = run_command("film --preview {option}")

    so_far = stored[..(wanted else 8) + 1]
    worked = so_far.count(day => day != :day_off)
    if so_far.find(:in_icloud) is some(day) {
      expect result == refusal_until_downloaded(calendar[day])
    } else if worked == 0 or (wanted is some(day) and stored[day] == :day_off) {
      expect result.exit_code == 2 and result.stderr.contains("there are no notes")
    } else {
      expect result.exit_code == 0 and result.stdout.contains("\nDay {worked}, ")
      expect result.stdout.contains("Shot so far: {worked} 0/8\n")
    }
  })
}

test "a revision that's only in iCloud stops the reports from its date on" with scenarios {
  with_shoot(two_days, () => {
    (first_day, latest) =
      (run_command("film --preview --date 2027-01-04"), run_command("film --preview"))
    write_file("film/revisions/.2027-01-06.csv.icloud", "placeholder\n")
    expect run_command("film --preview") == latest

    write_file("film/revisions/.2027-01-05.csv.icloud", "placeholder\n")
    expect run_command("film") == refusal(
      "film/revisions: download the revision for 2027-01-05, which iCloud has taken off this disk"
    )
    expect run_command("film --preview --date 2027-01-04") == first_day
  })
}

test "a revision from before the shoot that's only in iCloud stops the report" with scenarios {
  files = [
    ("breakdown.csv", four_scenes),
    ("notes/2027-01-04.csv", "scene,pages,complete\n1,2 3/8,yes\n2,3/8,no\n"),
    ("notes/2027-01-05.csv", "scene,pages,complete\n2,3/8,yes\n2A,5/8,yes\n1,1/8,yes\n"),
    ("revisions/.2027-01-03.csv.icloud", "placeholder\n"),
  ]
  message = "film/revisions: "
    + "download the revision for 2027-01-03, which iCloud has taken off this disk"
  with_shoot(files, () => { expect run_command("film --preview") == refusal(message) })
}
