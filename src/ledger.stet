// Works out how many pages each scene has earned, by the rule in credit.stet. It always starts
// afresh from the shoot's history, so running a report again can't count anything twice.
import time
import ./credit { credit_after, length_after, was_completed }
import ./input { Mistake }
import ./pages { Eighths }
import ./shoot { Day, Event, Note, Problem, Revision, RevisionRow, Scene, SceneNumber, Script }

// Where the shoot stands on the morning of a day, before anything is shot.
pub type Ledger {
  pub readonly script: Script,
  credits: Map<SceneNumber, Eighths> = Map(),
  completed: Set<SceneNumber> = Set(),
  pub readonly before_today: Eighths = 0,
  pub readonly changes: ChangeLog,
}
  claim every number, credit in @credits { credit <= @script.length_of(number) }
  claim @before_today - @changes.taken_back == @credits.values().sum()
  claim @changes.was + @changes.plus - @changes.less == @script.length
  claim @changes.taken_back == @changes.entries.sum(change => change.taken_back)
  claim @changes.plus == @changes.entries.sum(change => max(change.growth(), 0))
  claim @changes.less == @changes.entries.sum(change => max(-change.growth(), 0))

// What the revisions since the previous day did. `was` is the script's length on that day.
pub data ChangeLog {
  was: Eighths,
  plus: Eighths = 0,
  less: Eighths = 0,
  taken_back: Eighths = 0,
  entries: List<SceneChange> = [],
}

// What one row of a revision did. A length is none while the script doesn't have the scene.
pub data SceneChange {
  date: time.Date,
  number: SceneNumber,
  description: Text,
  was: Eighths?,
  now: Eighths?,
  taken_back: Eighths,
} where was is not none or now is not none

pub data BadRevision { date: time.Date, mistake: Mistake }

pub data Totals {
  before_today: Eighths,
  taken_back: Eighths,
  today: Eighths,
  so_far: Eighths,
  remaining: Eighths,
  // The part of `remaining` that's in completed scenes, and so will never be credited.
  left_in_completed: Eighths,
}

// The scene of each row in the revisions since the latest day.
spec fn newly_revised(history: [Event]) -> [SceneNumber] {
  some(:revision(revision)) = history.last() else return []
  newly_revised(history[..history.size - 1]) + revision.rows.keys()
}

spec fn Ledger.follows(self, breakdown: Script, history: [Event]) -> Bool {
  every number: Text {
    @credit(number) == credit_after(number, breakdown, history)
      and @script.scenes.get(number)?.length == length_after(number, breakdown, history)
      and @is_completed(number) == was_completed(number, breakdown, history)
  }
}

// Returns the ledger on the morning after this history.
pub fn replay(take breakdown: Script, history: [Event]) -> Ledger {
  claim if succeeds { result.follows(old breakdown, history) }
  claim if succeeds { listed(result.changes) == newly_revised(history) }

  // Only a revision changes the script, or gives the report a change to list.
  spec is_all_notes = every event in history { event is :notes(_) }
  claim if is_all_notes and succeeds {
    identical(result.script, old breakdown) and result.changes.entries.is_empty()
  }

  // Notes alone are refused only if a scene's pages in one day are too many to add up.
  claim if is_all_notes and fails {
    any event in history {
      event is :notes(notes) and any number: Text {
        shoot.shot_of(number, notes.rows, old breakdown) > Int.max_value()
      }
    }
  }

  var ledger = Ledger { changes: ChangeLog { was: breakdown.length }, script: breakdown }
  for at, event in history {
    invariant ledger.follows(old breakdown, history[..at])

    match event {
      :revision(revision) => ledger.revise(revision)
      :notes(notes) => ledger.close_day(notes.by_scene(ledger.script))
    }
  }

  ledger
}

pub fn Ledger.credit(self, number: Str) -> Eighths { @credits.get(number) else 0 }

pub fn Ledger.is_completed(self, number: Str) -> Bool { @completed.has(number) }

pub fn Ledger.is_completed_after(self, number: Str, today: Day) -> Bool {
  @is_completed(number) or today.completes(number)
}

// Returns the credit that a scene earns if this much of it is shot today.
pub fn Ledger.earns(self, number: Str, shot: Eighths) -> Eighths {
  // A scene never earns more in a day than was shot of it that day, and a pickup earns nothing.
  claim result <= shot
  claim if @is_completed(number) { result == 0 }
  claim @credit(number) + result <= @script.length_of(number)

  if @is_completed(number) { return 0 }
  min(shot, @script.length_of(number) - @credit(number))
}

// Says whether a scene is as this row leaves it, or as it was if there's no row.
spec fn is_changed(before: Ledger, after: Ledger, number: Str, row: RevisionRow?) -> Bool {
  if row is some(given) {
    after.script.scenes.get(number)?.length == given.length
      and after.credit(number) == min(before.credit(number), given.length else 0)
  } else {
    after.script.scenes.get(number) == before.script.scenes.get(number)
      and after.credit(number) == before.credit(number)
  }
}

spec fn listed(changes: ChangeLog) -> [SceneNumber] { changes.entries.map(change => change.number) }

fn Ledger.revise(edit self, revision: Revision) {
  claim if succeeds {
    every number: Text {
      is_changed(old self, self, number, revision.rows.get(number))
    }
  }

  // The report gets one entry for each of the revision's rows, in the same order.
  claim if succeeds {
    listed(@changes) == listed(old @changes) + revision.rows.keys()
  }

  // It leaves alone what earlier days reported.
  claim @before_today == old @before_today and @changes.was == old @changes.was
  claim identical(@completed, old @completed)

  // It never omits a scene that isn't there, or leaves an empty script.
  claim if succeeds {
    not @script.scenes.is_empty() and every number, row in revision.rows {
      row.length is not none or (old @script).scenes.has(number)
    }
  }

  date = revision.date
  for number, row in revision.rows {
    invariant every other, its_row in revision.rows {
      _rest.has(other) or its_row.length is not none or (old @script).scenes.has(other)
    }

    invariant listed(@changes) + _rest.keys() == listed(old @changes) + revision.rows.keys()
    invariant every other: Text {
      is_changed(
        old self,
        self,
        other,
        if _rest.has(other) { none } else { revision.rows.get(other) },
      )
    }

    @change_scene(date, number, row) catch problem {
      fail BadRevision { date, mistake: Mistake { line: row.line, message: problem.message } }
    }
  }

  // This waits for the last row, so that a revision may replace every scene.
  if @script.scenes.is_empty() {
    fail BadRevision {
      date,
      mistake: Mistake { line: none, message: "this revision leaves the script with no scenes" },
    }
  }
}

fn Ledger.change_scene(edit self, date: time.Date, number: Str, row: RevisionRow) {
  proved require not shoot.names_a_total(number)
  claim never panics
  claim if succeeds {
    is_changed(old self, self, number, row)
      and (row.length is not none or (old @script).scenes.has(number))
      and every other: Text { other == number or is_changed(old self, self, other, none) }
  }

  claim @before_today == old @before_today and @changes.was == old @changes.was
  claim identical(@completed, old @completed)

  // It adds one entry for the report, which says just what happened to the scene.
  claim if succeeds {
    @changes.entries.last() is some(change)
      and @changes.entries == old @changes.entries + [change]
      and change.date == date
      and change.number == number
      and change.was == (old @script).scenes.get(number)?.length
      and change.now == row.length
      and change.taken_back == (old self).credit(number) - @credit(number)
  }

  scene = @script.scenes.get(number)
  if scene is none and row.length is none { fail Problem.not_in_script }

  change = SceneChange {
    date,
    number,
    description: if row.description.is_empty() {
      scene?.description else ""
    } else {
      row.description
    },
    was: scene?.length,
    now: row.length,
    taken_back: max(@credit(number) - (row.length else 0), 0),
  }

  plus = @changes.plus.checked_add(max(change.growth(), 0)) else fail Problem.too_many_pages
  less = @changes.less.checked_add(max(-change.growth(), 0)) else fail Problem.too_many_pages

  @script.revise(number, change.now.map(length => Scene {
    length,
    description: change.description,
  }))

  if change.taken_back > 0 { @credits[number] -= change.taken_back }
  @changes.plus = plus
  @changes.less = less
  @changes.taken_back += change.taken_back
  @changes.entries.push(change)
}

fn SceneChange.growth(self) -> Int { (@now else 0) - (@was else 0) }

// Moves on to the next morning.
fn Ledger.close_day(edit self, today: Day) {
  claim every number: Text {
    @credit(number) == credit_tonight(old self, today, number)
      and @is_completed(number) == ((old self).is_completed(number) or today.completes(number))
  }

  // The next report starts from the figures that this day's report gave.
  claim @before_today == (old self).totals(today).so_far
  claim identical(@script, old @script) and @changes == ChangeLog { was: @script.length }

  @before_today -= @changes.taken_back
  @changes = ChangeLog { was: @script.length }
  for number, note in today.notes {
    invariant identical(@script, old @script) and @changes == ChangeLog { was: @script.length }
    invariant every other: Text {
      if _rest.has(other) {
        @credit(other) == (old self).credit(other)
          and @is_completed(other) == (old self).is_completed(other)
      } else {
        @credit(other) == credit_tonight(old self, today, other)
          and @is_completed(other) == ((old self).is_completed(other) or today.completes(other))
      }
    }

    @record(number, note)
  }

  proof credits_add_up(self)
  proof sum_same(
    @script.scenes.entry_list(),
    entry => @credit(entry.key),
    entry => credit_tonight(old self, today, entry.key),
  )
}

fn Ledger.record(edit self, number: Str, note: Note) {
  proved require @changes.taken_back == 0
  claim never panics

  earned = @earns(number, note.shot)
  proof credits_fit(self, number)
  @credits.get_or_insert(number, 0) += earned
  @before_today += earned
  if note.is_complete { @completed.add(number) }
}

// The credit so far leaves room in the script's total for all that a scene has yet to earn.
proof fn credits_fit(ledger: Ledger, number: Str) {
  claim ledger.credits.values().sum() + ledger.script.length_of(number) - ledger.credit(number)
    <= ledger.script.length

  credits_add_up(ledger)
}

// All of the credit is in the script's scenes.
proof fn credits_add_up(ledger: Ledger) {
  claim ledger.credits.values().sum()
    == ledger.script.scenes.entry_list().sum(entry => ledger.credit(entry.key))

  sum_by_rows_or_columns(
    ledger.credits.entry_list(),
    ledger.script.scenes.entry_list(),
    (held, entry) => if held.key == entry.key { held.value } else { 0 },
    held => held.value,
    entry => ledger.credit(entry.key),
  )
}

pub spec fn earned_today(ledger: Ledger, today: Day, number: Str) -> Int {
  if ledger.is_completed(number) { return 0 }
  min(today.shot(number), ledger.script.length_of(number) - ledger.credit(number))
}

spec fn credit_tonight(ledger: Ledger, today: Day, number: Str) -> Int {
  ledger.credit(number) + earned_today(ledger, today, number)
}

// What a scene still lacks of its length, if any day marked it as complete.
spec fn left_in(ledger: Ledger, today: Day, number: Str, length: Eighths) -> Int {
  if ledger.is_completed(number) or today.completes(number) {
    length - credit_tonight(ledger, today, number)
  } else {
    0
  }
}

spec fn shortfall(ledger: Ledger, today: Day) -> Int {
  ledger.script.scenes.entry_list()
    .sum(entry => left_in(ledger, today, entry.key, entry.value.length))
}

pub fn Ledger.totals(self, today: Day) -> Totals {
  spec entries = @script.scenes.entry_list()
  claim never panics
  claim result.so_far == entries.sum(entry => credit_tonight(self, today, entry.key))
  claim result.before_today == @before_today
  claim result.taken_back == @changes.taken_back
  claim result.before_today - result.taken_back + result.today == result.so_far
  claim result.so_far + result.remaining == @script.scenes.values().sum(scene => scene.length)
  claim result.today == entries.sum(entry => earned_today(self, today, entry.key))
  claim result.left_in_completed == shortfall(self, today)
  claim result.left_in_completed <= result.remaining

  proof credits_add_up(self)
  var totals = Totals {
    before_today: @before_today,
    taken_back: @changes.taken_back,
    today: 0,
    so_far: 0,
    remaining: 0,
    left_in_completed: 0,
  }

  for number, scene in @script.scenes {
    invariant totals.so_far + _rest.entry_list().sum(entry => @credit(entry.key))
      == @before_today - @changes.taken_back + totals.today
    invariant totals.left_in_completed
        + _rest.entry_list().sum(entry => left_in(self, today, entry.key, entry.value.length))
      == shortfall(self, today)

    earned = @earns(number, today.shot(number))
    so_far = @credit(number) + earned
    totals.today += earned
    totals.so_far += so_far
    totals.remaining += scene.length - so_far
    if @is_completed_after(number, today) { totals.left_in_completed += scene.length - so_far }
  }

  totals
}
