// How many pages each scene has earned. Credit is always worked out afresh from the days' notes,
// which are given in order of date, so running a report again can't count anything twice.
import ./pages { Eighths }
import ./shoot { Day, Note, SceneNumber, Script }

// Where the shoot stands on the morning of a day, before anything is shot.
pub type Ledger {
  pub readonly script: Script,
  credits: Map<SceneNumber, Eighths> = Map(),
  completed: Set<SceneNumber> = Set(),
  pub readonly before_today: Eighths = 0,
}
  claim every number, credit in @credits { credit <= @script.length_of(number) }
  claim @before_today == @credits.values().sum()

pub data Totals {
  before_today: Eighths,
  today: Eighths,
  so_far: Eighths,
  remaining: Eighths,
  // The part of `remaining` that's in completed scenes, and so will never be credited.
  left_in_completed: Eighths,
}

spec fn was_completed(number: Str, days: [Day]) -> Bool {
  any day in days { day.completes(number) }
}

// All that was shot of a scene, up to and including the day on which it was first completed.
spec fn shot_while_open(number: Str, days: [Day]) -> Int {
  claim 0 <= result <= days.sum(day => day.shot(number))

  last = days.last() else return 0
  earlier = days[..days.size - 1]
  shot_while_open(number, earlier)
    + if was_completed(number, earlier) { 0 } else { last.shot(number) }
}

// Returns the ledger on the morning after these days.
pub fn replay(take breakdown: Script, days: [Day]) -> Ledger {
  claim identical(result.script, old breakdown)
  claim every number: Text {
    result.credit(number) == min(shot_while_open(number, days), result.script.length_of(number))
      and result.is_completed(number) == was_completed(number, days)
  }

  // Producers are never told of pages that the scene doesn't have, or that nobody shot.
  claim every number: Text { result.credit(number) <= result.script.length_of(number) }
  claim every number: Text { result.credit(number) <= days.sum(day => day.shot(number)) }

  var ledger = Ledger { script: breakdown }
  for day in days { ledger.close_day(day) }
  ledger
}

// Whatever later days' notes say, a completed scene's credit stays as it was.
pub proof fn completed_scenes_earn_no_more(number: Str, breakdown: Script, days: [Day], cut: Size) {
  require cut <= days.size, was_completed(number, days[..cut])
  claim replay(breakdown, days).credit(number) == replay(breakdown, days[..cut]).credit(number)
}

pub fn Ledger.credit(self, number: Str) -> Eighths { @credits.get(number) else 0 }

pub fn Ledger.is_completed(self, number: Str) -> Bool { @completed.has(number) }

pub fn Ledger.is_completed_after(self, number: Str, today: Day) -> Bool {
  @is_completed(number) or today.completes(number)
}

// Returns the credit that a scene earns if this much of it is shot today.
pub fn Ledger.earns(self, number: Str, shot: Eighths) -> Eighths {
  // A scene never earns more in a day than was shot of it that day, and a pickup earns nothing.
  claim result <= shot
  claim if @is_completed(number) { result == 0 }
  claim @credit(number) + result <= @script.length_of(number)

  if @is_completed(number) { return 0 }
  min(shot, @script.length_of(number) - @credit(number))
}

// Moves on to the next morning.
fn Ledger.close_day(edit self, today: Day) {
  for number, note in today.notes { @record(number, note) }
}

fn Ledger.record(edit self, number: Str, note: Note) {
  earned = @earns(number, note.shot)
  @credits.get_or_insert(number, 0) += earned
  @before_today += earned
  if note.is_complete { @completed.add(number) }
}

pub spec fn earned_today(ledger: Ledger, today: Day, number: Str) -> Int {
  if ledger.is_completed(number) { return 0 }
  min(today.shot(number), ledger.script.length_of(number) - ledger.credit(number))
}

spec fn credit_tonight(ledger: Ledger, today: Day, number: Str) -> Int {
  ledger.credit(number) + earned_today(ledger, today, number)
}

// What the scenes that any day marked as complete still lack of their lengths.
spec fn shortfall(ledger: Ledger, today: Day) -> Int {
  ledger.script.scenes.entry_list().sum(entry => {
    if ledger.is_completed(entry.key) or today.completes(entry.key) {
      entry.value.length - credit_tonight(ledger, today, entry.key)
    } else {
      0
    }
  })
}

pub fn Ledger.totals(self, today: Day) -> Totals {
  spec entries = @script.scenes.entry_list()
  claim never panics
  claim result.so_far == entries.sum(entry => credit_tonight(self, today, entry.key))
  claim result.before_today == @before_today
  claim result.before_today + result.today == result.so_far
  claim result.so_far + result.remaining == @script.scenes.values().sum(scene => scene.length)
  claim result.today == entries.sum(entry => earned_today(self, today, entry.key))
  claim result.left_in_completed == shortfall(self, today)
  claim result.left_in_completed <= result.remaining

  var totals = Totals {
    before_today: @before_today,
    today: 0,
    so_far: 0,
    remaining: 0,
    left_in_completed: 0,
  }

  for number, scene in @script.scenes {
    earned = @earns(number, today.shot(number))
    so_far = @credit(number) + earned
    totals.today += earned
    totals.so_far += so_far
    totals.remaining += scene.length - so_far
    if @is_completed_after(number, today) { totals.left_in_completed += scene.length - so_far }
  }

  totals
}
