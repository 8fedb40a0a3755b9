// How many pages each scene has earned. Credit is always worked out afresh from the days' notes,
// which are given in order of date, so running a report again can't count anything twice.
import ./pages { Eighths }
import ./shoot { Day, Script }

pub data Totals {
  before_today: Eighths,
  today: Eighths,
  so_far: Eighths,
  remaining: Eighths,
  // The part of `remaining` that's in completed scenes, and so will never be credited.
  left_in_completed: Eighths,
}

pub fn is_completed(number: Str, days: [Day]) -> Bool { days.any(day => day.completes(number)) }

// All that was shot of a scene, up to and including the day on which it was first completed.
spec fn shot_while_open(number: Str, days: [Day]) -> Int {
  claim 0 <= result <= days.sum(day => day.shot(number))

  last = days.last() else return 0
  earlier = days[..days.size - 1]
  was_completed = any day in earlier { day.completes(number) }
  shot_while_open(number, earlier) + if was_completed { 0 } else { last.shot(number) }
}

// Returns all the credit that a scene of this length has earned over these days.
pub fn credited(number: Str, length: Eighths, days: [Day]) -> Eighths {
  claim result == min(shot_while_open(number, days), length)

  // Producers are never told of pages that the scene doesn't have, or that nobody shot.
  claim result <= length
  claim result <= days.sum(day => day.shot(number))

  var credit: Eighths = 0, is_open = true
  for at, day in days {
    // After each day, the credit is what a report on that day would have given.
    invariant credit == min(shot_while_open(number, days[..at]), length)
    invariant is_open == not is_completed(number, days[..at])

    if is_open { credit += min(day.shot(number), length - credit) }
    if day.completes(number) { is_open = false }
  }

  credit
}

// Whatever later days' notes say, a completed scene's credit stays as it was.
pub proof fn completed_scenes_earn_no_more(number: Str, length: Eighths, days: [Day], cut: Size) {
  require cut <= days.size, is_completed(number, days[..cut])
  claim credited(number, length, days) == credited(number, length, days[..cut])
}

// Returns the credit that a scene earned on the last of these days.
pub fn credited_today(number: Str, length: Eighths, days: [Day]) -> Eighths {
  require days.size > 0
  claim result == earned_today(number, length, days)

  // A scene never earns more in a day than was shot of it that day, and a pickup earns nothing.
  claim result <= days[days.size - 1].shot(number)
  claim if is_completed(number, days[..days.size - 1]) { result == 0 }

  credited(number, length, days) - credited(number, length, days[..days.size - 1])
}

pub spec fn earned_today(number: Str, length: Eighths, days: [Day]) -> Int {
  if days.size == 0 { return 0 }
  min(shot_while_open(number, days), length)
    - min(shot_while_open(number, days[..days.size - 1]), length)
}

// What the scenes that any day marked as complete still lack of their lengths.
spec fn shortfall(script: Script, days: [Day]) -> Int {
  script.scenes.entry_list().sum(entry => {
    was_completed = any day in days { day.completes(entry.key) }
    if was_completed {
      max(entry.value.length - shot_while_open(entry.key, days), 0)
    } else {
      0
    }
  })
}

spec fn script_credit(script: Script, days: [Day]) -> Int {
  script.scenes.entry_list().sum(entry => min(shot_while_open(entry.key, days), entry.value.length))
}

// The last of `days` is today.
pub fn totals(script: Script, days: [Day]) -> Totals {
  require days.size > 0
  claim never panics
  claim result.so_far == script_credit(script, days)
  claim result.before_today == script_credit(script, days[..days.size - 1])
  claim result.before_today + result.today == result.so_far
  claim result.so_far + result.remaining == script.scenes.values().sum(scene => scene.length)
  claim result.today
    == script.scenes.entry_list().sum(entry => earned_today(entry.key, entry.value.length, days))
  claim result.left_in_completed == shortfall(script, days)
  claim result.left_in_completed <= result.remaining

  var totals = Totals { before_today: 0, today: 0, so_far: 0, remaining: 0, left_in_completed: 0 }
  for number, scene in script.scenes {
    before_today = credited(number, scene.length, days[..days.size - 1])
    so_far = credited(number, scene.length, days)
    totals.before_today += before_today
    totals.today += so_far - before_today
    totals.so_far += so_far
    totals.remaining += scene.length - so_far
    if is_completed(number, days) { totals.left_in_completed += scene.length - so_far }
  }

  totals
}
