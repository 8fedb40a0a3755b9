// Compares whole reports with a simple model, on generated shoots. The model shares no code with
// the program, not even the wording of a page count, so that one slip can't change both.
import time
import ./report { report_from, tuesday }
import ./sheets
import ./shoot { Event }

// There are few scenes, so that notes often name the same one. The breakdown has the first three.
type Number = Int where 0 <= it <= 3
type Count = Int where 0 <= it <= 20
data Jotting { scene: Number, is_part: Bool, shot: Count, is_complete: Bool }

table Description | text: Str {
  blank           | ""
  barn            | "EXT. BARN"
  van             | "INT. VAN"
}

data Rewrite { scene: Number, length: Count?, description: Description }

// The revisions since the day before, and then the day's notes.
data WorkDay { revisions: List<List<Rewrite>>, notes: List<Jotting> }

test "the report matches a simple model" (
  lengths: [Count; 3],
  earlier: List<List<Jotting>>,
  today: List<Jotting>,
) {
  days = (earlier + [today]).map(notes => WorkDay { revisions: [], notes })
  expect_model(lengths, without_parts(days))
  expect_model(lengths, days)
}

test "each day's report matches the model, however the script is revised" (
  lengths: [Count; 3],
  days: [WorkDay; 4],
) {
  for count in 1..=4 {
    expect_model(lengths, without_parts(days[..count]))
    expect_model(lengths, days[..count])
  }
}

fn without_parts(days: [WorkDay]) -> List<WorkDay> {
  days.map(day => WorkDay {
    ..day,
    notes: day.notes.map(note => Jotting { ..note, is_part: false }),
  })
}

// Takes the model through these days, and compares the last one's report with the program's.
fn expect_model(lengths: [Count; 3], days: [WorkDay]) {
  var model = Model.new(lengths), history = List<Event>(), date = tuesday
  for day in days {
    model.start_day()
    for rows in day.revisions {
      date = date.plus_days(1) else panic("the shoot is short")
      applied = model.revise(rows, date)
      history.push(:revision(sheets.read_revision(revision_sheet(applied), date)))
    }

    model.shoot(day.notes)
    history.push(:notes(sheets.read_notes(notes_sheet(day.notes), date)))
  }

  today = days[days.size - 1].notes
  report = report_from(breakdown_sheet(lengths), history[..history.size - 1], notes_sheet(today))
  expect report.body().cut_text("\n\n").1 == model.report(today)
  expect report.today.done_only_in_part().sorted() == model.done_only_in_part(today)
}

fn breakdown_sheet(lengths: [Count; 3]) -> Text {
  "scene,eighths\n0,{lengths[0]}\n1,{lengths[1]}\n2,{lengths[2]}"
}

fn revision_sheet(rows: [Rewrite]) -> Text {
  var sheet = "scene,pages,description\n"
  for row in rows {
    typed = row.length.map(length => in_pages(length)) else "omit"
    sheet.add("{row.scene},{typed},{row.description.text}\n")
  }

  sheet
}

fn notes_sheet(day: [Jotting]) -> Text {
  var sheet = "scene,pages,complete\n"
  for note in day {
    name = if note.is_part { "{note.scene}pt" } else { "{note.scene}" }
    sheet.add("{name},{in_pages(note.shot)},{if note.is_complete { "yes" } else { "no" }}\n")
  }

  sheet
}

// A scene's strip on a paper breakdown. Its eighths are colored in one at a time as they're shot,
// and rubbed out if a revision cuts them.
data Strip {
  is_in_script: Bool = false,
  description: Description = :blank,
  length: Int = 0,
  colored: Int = 0,
  colored_today: Int = 0,
  is_done: Bool = false,
  was_done_before_today: Bool = false,
}

// What the last report said, and what the revisions have done since.
data Morning {
  before_today: Int = 0,
  script_was: Int = 0,
  plus: Int = 0,
  less: Int = 0,
  rubbed_out: Int = 0,
  entries: Text = "",
}

// There's a strip for every name that the notes can use, from "0" and "0PT" to "3" and "3PT".
data Model { strips: Map<Text, Strip> = Map(), morning: Morning = Morning {} }

fn Model.new(lengths: [Count; 3]) -> Model {
  var model = Model {}
  for scene in 0..=3 {
    model.strips["{scene}"] = if lengths.get(scene) is some(length) {
      Strip { is_in_script: true, length }
    } else {
      Strip {}
    }

    model.strips["{scene}PT"] = Strip {}
  }

  model
}

fn Model.script(self) -> List<Strip> { @strips.values().filter(strip => strip.is_in_script) }

fn Model.script_length(self) -> Int { @script().sum(strip => strip.length) }

fn Model.so_far(self) -> Int { @script().sum(strip => strip.colored) }

fn Model.start_day(edit self) {
  @morning = Morning { before_today: @so_far(), script_was: @script_length() }
  for _, edit strip in @strips {
    strip.colored_today = 0
    strip.was_done_before_today = strip.is_done
  }
}

// Returns the rows that it applied. It passes over mistakes, which have their own tests.
fn Model.revise(edit self, rows: [Rewrite], date: time.Date) -> List<Rewrite> {
  var applied = List<Rewrite>()
  for row in rows {
    can_omit = @strips["{row.scene}"].is_in_script and @script().size > 1
    if row.length is none and not can_omit { continue }
    if applied.any(earlier => earlier.scene == row.scene) { continue }

    @rewrite(row, date)
    applied.push(row)
  }

  applied
}

fn Model.rewrite(edit self, row: Rewrite, date: time.Date) {
  name = "{row.scene}"
  (from, to) = (in_pages(@strips[name].length), in_pages(row.length else 0))
  rubbed_out = @resize(name, row.length else 0)

  edit strip = @strips[name]
  if row.description != :blank { strip.description = row.description }
  change = if row.length is none {
    "Omitted on {date}, was {from}."
  } else if strip.is_in_script {
    "Revised on {date}, from {from} to {to}."
  } else {
    "Added on {date}, at {to}."
  }

  loss = if rubbed_out > 0 { " Taken back: {in_pages(rubbed_out)}." } else { "" }
  @morning.entries.add("{strip.title(name)}\n  {change}{loss}\n")
  @morning.rubbed_out += rubbed_out

  strip.is_in_script = row.length is not none
  if row.length is none { strip.description = :blank }
}

// Returns how many colored eighths were cut.
fn Model.resize(edit self, name: Str, length: Int) -> Int {
  edit strip = @strips[name]
  while strip.length < length {
    strip.length += 1
    @morning.plus += 1
  }

  var rubbed_out = 0
  while strip.length > length {
    if strip.colored == strip.length {
      strip.colored -= 1
      rubbed_out += 1
    }

    strip.length -= 1
    @morning.less += 1
  }

  rubbed_out
}

// A part goes on its scene's strip. While the script lacks that scene, it's an added scene itself.
fn Model.name_of(self, note: Jotting) -> Text {
  has_scene = @strips["{note.scene}"].is_in_script
  if note.is_part and not has_scene { "{note.scene}PT" } else { "{note.scene}" }
}

fn Model.shoot(edit self, notes: [Jotting]) {
  for note in notes {
    name = @name_of(note)
    edit strip = @strips[name]
    can_earn = strip.is_in_script and not strip.was_done_before_today
    for _ in 0..note.shot {
      if can_earn and strip.colored < strip.length {
        strip.colored += 1
        strip.colored_today += 1
      }
    }

    if note.is_complete and not (note.is_part and strip.is_in_script) { strip.is_done = true }
  }
}

// All that follows the report's heading.
fn Model.report(self, today: [Jotting]) -> Text {
  "{@page_totals()}\n{@scene_totals()}{@revisions()}\n{@lists(today)}"
}

fn Model.page_totals(self) -> Text {
  rubbed_out = @morning.rubbed_out
  taken_back = "\nTaken back by revisions: {in_pages(rubbed_out)}"
  left = @script().sum(strip => if strip.is_done { strip.length - strip.colored } else { 0 })
  shortfall = "The pages remaining include {in_pages(left)} not shot in completed scenes.\n"
  """
    PAGES
    Today: {in_pages(@script().sum(strip => strip.colored_today))}
    Before today: {in_pages(@morning.before_today)}{if rubbed_out > 0 { taken_back } else { "" }}
    Shot so far: {in_pages(@so_far())}
    Remaining: {in_pages(@script_length() - @so_far())}
    Script total: {in_pages(@script_length())}
    {if left > 0 { shortfall } else { "" }}
    """
}

fn Model.scene_totals(self) -> Text {
  script = @script()
  """
    SCENES
    Completed today: {script.count(strip => strip.is_done and not strip.was_done_before_today)}
    Completed so far: {script.count(strip => strip.is_done)} of {script.size}

    """
}

fn Model.revisions(self) -> Text {
  if @morning.entries.is_empty() { return "" }
  "\nSCRIPT REVISIONS\nScript was {in_pages(@morning.script_was)}, plus {in_pages(@morning.plus)}, "
    + "less {in_pages(@morning.less)}, now {in_pages(@script_length())}.\n{@morning.entries}"
}

fn Model.lists(self, today: [Jotting]) -> Text {
  var scenes = "", added = "", pickups = "", listed = Set<Text>()
  for note in today {
    name = @name_of(note)
    if not listed.add(name) { continue }

    strip = @strips[name]
    shot = in_pages(today.filter(other => @name_of(other) == name).sum(other => other.shot))
    status = if strip.is_done { "Complete" } else { "Not complete" }
    if strip.was_done_before_today {
      pickups.add("{strip.title(name)}\n  Shot {shot}.\n")
    } else if not strip.is_in_script {
      added.add("{strip.title(name)}\n  Shot {shot}. {status}.\n")
    } else {
      earned = in_pages(strip.colored_today)
      share = "{in_pages(strip.colored)} of {in_pages(strip.length)}"
      scenes.add("{strip.title(name)}\n  Shot {shot}, credited {earned}. {status}, at {share}.\n")
    }
  }

  """
    TODAY'S SCENES
    {or_none(scenes)}
    ADDED SCENES (not in the breakdown, so no credit)
    {or_none(added)}
    PICKUPS (completed on an earlier day, so no credit)
    {or_none(pickups)}
    """
}

fn Model.done_only_in_part(self, today: [Jotting]) -> List<Text> {
  @strips.keys().filter(name => {
    yeses = today.filter(note => "{note.scene}" == name and note.is_complete)
    @strips[name].is_in_script and not yeses.is_empty() and yeses.all(note => note.is_part)
  })
}

fn Strip.title(self, name: Str) -> Text {
  if @description == :blank { "Scene {name}" } else { "Scene {name}: {@description.text}" }
}

fn or_none(listing: Str) -> Str {
  if listing.is_empty() { "None\n" } else { listing }
}

fn in_pages(eighths: Int) -> Text {
  var whole = 0, rest = eighths
  while rest >= 8 {
    whole += 1
    rest -= 8
  }

  if whole > 0 { "{whole} {rest}/8" } else { "{rest}/8" }
}
