// The words of the report. It has no columns, since mail is mostly read in a proportional font.
import time
import zone
import ./credit
import ./pages
import ./shoot { Day, Note, SceneNumber, Script }

// `days` has every day of the shoot so far, in order. The last is the one that's reported on.
pub data Report { title: Text, date: time.Date, script: Script, days: List<Day> }
  where days.size > 0

pub table Section | heading: Str {
  scenes          | "TODAY'S SCENES"
  added           | "ADDED SCENES (not in the breakdown, so no credit)"
  pickups         | "PICKUPS (completed on an earlier day, so no credit)"
}

pub fn Report.subject(self) -> Text {
  "{@title}: daily progress report, day {@days.size} ({@date})"
}

pub fn Report.body(self) -> Text {
  date = zone.format("%A %-d %B %Y", @date.start_of_day())
  var parts: List<Text> = [
    "{@title}\nDaily progress report\nDay {@days.size}, {date}\n",
    @page_totals(),
    @scene_totals(),
  ]
  for section in Section.all { parts.push(@listing(section)) }
  parts.join("\n")
}

// Returns today's scenes that belong in this section, in the order of the notes.
pub fn Report.scenes_in(self, section: Section) -> List<SceneNumber> {
  @today().notes.keys().filter(number => @section_of(number) == section)
}

fn Report.today(self) -> read Day { @days[@days.size - 1] }

fn Report.earlier_days(self) -> [Day] { @days[..@days.size - 1] }

fn Report.section_of(self, number: Str) -> Section {
  if credit.is_completed(number, @earlier_days()) { return :pickups }
  if @script.scenes.has(number) { :scenes } else { :added }
}

fn Report.page_totals(self) -> Text {
  totals = credit.totals(@script, @days)
  var text = """
    PAGES
    Today: {pages.show(totals.today)}
    Before today: {pages.show(totals.before_today)}
    Shot so far: {pages.show(totals.so_far)}
    Remaining: {pages.show(totals.remaining)}
    Script total: {pages.show(@script.length)}

    """
  if totals.left_in_completed > 0 {
    left = pages.show(totals.left_in_completed)
    text.add("The pages remaining include {left} not shot in completed scenes.\n")
  }

  text
}

fn Report.scene_totals(self) -> Text {
  so_far = @script.scenes.count((number, _) => credit.is_completed(number, @days))
  today = @scenes_in(:scenes).count(number => @today().completes(number))
  """
    SCENES
    Completed today: {today}
    Completed so far: {so_far} of {@script.scenes.size}

    """
}

fn Report.listing(self, section: Section) -> Text {
  numbers = @scenes_in(section)
  var text = "{section.heading}\n"
  if numbers.is_empty() { text.add("None\n") }

  for number in numbers {
    note = @today().notes[number]
    text.add("{@scene_heading(number)}\n  {@progress(section, number, note)}\n")
    for remark in note.remarks { text.add("  {remark}\n") }
  }

  text
}

fn Report.scene_heading(self, number: Str) -> Text {
  description = @script.scenes.get(number)?.description else ""
  if description.is_empty() { "Scene {number}" } else { "Scene {number}: {description}" }
}

fn Report.progress(self, section: Section, number: Str, note: Note) -> Text {
  shot = pages.show(note.shot)
  status = if note.is_complete { "Complete" } else { "Not complete" }
  match section {
    :scenes => {
      length = @script.scenes[number].length
      so_far = credit.credited(number, length, @days)
      today = so_far - credit.credited(number, length, @earlier_days())
      share = "{pages.show(so_far)} of {pages.show(length)}"
      "Shot {shot}, credited {pages.show(today)}. {status}, at {share}."
    }
    :added => "Shot {shot}. {status}."
    :pickups => "Shot {shot}."
  }
}
