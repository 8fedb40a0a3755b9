// The words of the report. It has no columns, since mail is mostly read in a proportional font.
import time
import zone
import ./ledger { Ledger, SceneChange, earned_today }
import ./pages { Eighths }
import ./shoot { Day, Note, SceneNumber }

// `ledger` is as it stood on the morning of `date`, and `today` has that day's notes.
pub data Report { title: Text, date: time.Date, day_number: Size, ledger: Ledger, today: Day }

pub table Section | heading: Str {
  scenes          | "TODAY'S SCENES"
  added           | "ADDED SCENES (not in the breakdown, so no credit)"
  pickups         | "PICKUPS (completed on an earlier day, so no credit)"
}

pub fn Report.subject(self) -> Text {
  "{@title}: daily progress report, day {@day_number} ({@date})"
}

pub fn Report.body(self) -> Text {
  // The report ends with the totals, any revisions and then each of the three lists.
  spec totals = "\n{@page_totals()}\n{@scene_totals()}"
  spec lists = "\n{@listing(:scenes)}\n{@listing(:added)}\n{@listing(:pickups)}"
  claim if @ledger.changes.entries.is_empty() {
    result.ends_with(totals + lists)
  } else {
    result.ends_with(totals + "\n{@revisions()}" + lists)
  }

  date = zone.format("%A %-d %B %Y", @date.start_of_day())
  var text = "{@title}\nDaily progress report\nDay {@day_number}, {date}\n"
  text.add("\n{@page_totals()}\n{@scene_totals()}")
  if not @ledger.changes.entries.is_empty() { text.add("\n{@revisions()}") }
  for section in Section.all { text.add("\n{@listing(section)}") }
  text
}

spec fn belongs_in(report: Report, section: Section, number: Str) -> Bool {
  was_completed = report.ledger.is_completed(number)
  report.today.notes.has(number) and match section {
    :scenes => not was_completed and report.ledger.script.scenes.has(number)
    :added => not was_completed and not report.ledger.script.scenes.has(number)
    :pickups => was_completed
  }
}

// Each of the day's scenes is listed exactly once, and no other scene is listed.
pub proof fn each_scene_is_listed_once(report: Report, number: Text) {
  claim report.scenes_in(:scenes).count_of(number)
      + report.scenes_in(:added).count_of(number)
      + report.scenes_in(:pickups).count_of(number)
    == if report.today.notes.has(number) { 1 } else { 0 }
}

// The credit on a scene's line. A scene that isn't in the script has none.
spec fn line_credit(report: Report, number: Str) -> Int {
  earned_today(report.ledger, report.today, number)
}

// The lines of today's scenes add up to the day's total, so no credit goes unlisted.
pub proof fn lines_add_up_to_today(report: Report) {
  claim report.scenes_in(:scenes).sum(number => line_credit(report, number))
    == report.ledger.totals(report.today).today

  spec listed = report.scenes_in(:scenes)
  spec entries = report.ledger.script.scenes.entry_list()

  sum_by_rows_or_columns(
    listed,
    entries,
    (number, entry) => if number == entry.key { line_credit(report, number) } else { 0 },
    number => line_credit(report, number),
    entry => earned_today(report.ledger, report.today, entry.key),
  )
}

// Returns today's scenes that belong in this section, in the order of the notes.
pub fn Report.scenes_in(self, section: Section) -> List<SceneNumber> {
  claim every number: Text {
    result.count_of(number) == if belongs_in(self, section, number) { 1 } else { 0 }
  }

  @today.notes.keys().filter(number => @section_of(number) == section)
}

fn Report.section_of(self, number: Str) -> Section {
  if @ledger.is_completed(number) { return :pickups }
  if @ledger.script.scenes.has(number) { :scenes } else { :added }
}

fn Report.page_totals(self) -> Text {
  spec figures = @ledger.totals(@today)

  // Each total is printed beside its own label.
  claim result.starts_with(
    "PAGES\nToday: {pages.show(figures.today)}\nBefore today: {pages.show(figures.before_today)}\n"
      + (if figures.taken_back > 0 {
        "Taken back by revisions: {pages.show(figures.taken_back)}\n"
      } else {
        ""
      })
      + "Shot so far: {pages.show(figures.so_far)}\nRemaining: {pages.show(figures.remaining)}\n"
      + "Script total: {pages.show(figures.so_far + figures.remaining)}\n"
  )
  claim if figures.left_in_completed > 0 {
    result.ends_with(" {pages.show(figures.left_in_completed)} not shot in completed scenes.\n")
  }

  totals = @ledger.totals(@today)
  var text = """
    PAGES
    Today: {pages.show(totals.today)}
    Before today: {pages.show(totals.before_today)}

    """
  if totals.taken_back > 0 {
    text.add("Taken back by revisions: {pages.show(totals.taken_back)}\n")
  }

  text += """
    Shot so far: {pages.show(totals.so_far)}
    Remaining: {pages.show(totals.remaining)}
    Script total: {pages.show(@ledger.script.length)}

    """
  if totals.left_in_completed > 0 {
    left = pages.show(totals.left_in_completed)
    text.add("The pages remaining include {left} not shot in completed scenes.\n")
  }

  text
}

fn Report.scene_totals(self) -> Text {
  so_far = @ledger.script.scenes.count((number, _) => @ledger.is_completed_after(number, @today))
  today = @scenes_in(:scenes).count(number => @today.completes(number))
  """
    SCENES
    Completed today: {today}
    Completed so far: {so_far} of {@ledger.script.scenes.size}

    """
}

fn Report.revisions(self) -> Text {
  // Each sum is beside its own word. Then there's one entry for each change, and nothing else.
  spec sums = "was {pages.show(@ledger.changes.was)}, plus {pages.show(@ledger.changes.plus)}, "
    + "less {pages.show(@ledger.changes.less)}, now {pages.show(@ledger.script.length)}"
  claim result
    == "SCRIPT REVISIONS\nScript {sums}.\n"
      + @ledger.changes.entries.flat_map(change => revision_entry(change).bytes)

  changes = @ledger.changes
  var text = "SCRIPT REVISIONS\n"
    + "Script was {pages.show(changes.was)}, plus {pages.show(changes.plus)}, "
    + "less {pages.show(changes.less)}, now {pages.show(@ledger.script.length)}.\n"
  for change in changes.entries { text.add(revision_entry(change)) }
  text
}

fn revision_entry(change: SceneChange) -> Text {
  summary = match (change.was, change.now) {
    (some(was), some(now)) =>
      "Revised on {change.date}, from {pages.show(was)} to {pages.show(now)}."
    (some(was), none) => "Omitted on {change.date}, was {pages.show(was)}."
    (none, some(now)) => "Added on {change.date}, at {pages.show(now)}."
    (none, none) => panic("a SceneChange has at least one length")
  }

  loss = if change.taken_back > 0 { " Taken back: {pages.show(change.taken_back)}." } else { "" }
  "{heading_of(change.number, change.description)}\n  {summary}{loss}\n"
}

fn Report.listing(self, section: Section) -> Text {
  // Under the heading there's one entry for each of the section's scenes, and nothing else.
  spec listed = @scenes_in(section)
  claim if listed.is_empty() {
    result == "{section.heading}\nNone\n"
  } else {
    result == "{section.heading}\n" + listed.flat_map(number => @entry(section, number).bytes)
  }

  numbers = @scenes_in(section)
  var text = "{section.heading}\n"
  if numbers.is_empty() { text.add("None\n") }

  for number in numbers { text.add(@entry(section, number)) }
  text
}

fn Report.entry(self, section: Section, number: Str) -> Text {
  // It names the scene, and its next line is about today's note on that scene.
  spec line = @progress(section, number, @today.notes[number])
  claim result.starts_with("Scene {number}")
  claim result.starts_with("{@scene_heading(number)}\n  {line}\n")

  note = @today.notes[number]
  var text = "{@scene_heading(number)}\n  {@progress(section, number, note)}\n"
  for remark in note.remarks { text.add("  {remark}\n") }
  text
}

fn Report.scene_heading(self, number: Str) -> Text {
  heading_of(number, @ledger.script.scenes.get(number)?.description else "")
}

fn heading_of(number: Str, description: Str) -> Text {
  if description.is_empty() { "Scene {number}" } else { "Scene {number}: {description}" }
}

fn Report.progress(self, section: Section, number: Str, note: Note) -> Text {
  // The credit that's printed is the one that adds up to the day's total.
  claim every earned: Eighths {
    if section == :scenes and earned == line_credit(self, number) {
      result.starts_with("Shot {pages.show(note.shot)}, credited {pages.show(earned)}. ")
    }
  }

  shot = pages.show(note.shot)
  status = if note.is_complete { "Complete" } else { "Not complete" }
  match section {
    :scenes => {
      length = @ledger.script.scenes[number].length
      today = @ledger.earns(number, @today.shot(number))
      so_far = @ledger.credit(number) + today
      share = "{pages.show(so_far)} of {pages.show(length)}"
      "Shot {shot}, credited {pages.show(today)}. {status}, at {share}."
    }
    :added => "Shot {shot}. {status}."
    :pickups => "Shot {shot}."
  }
}
