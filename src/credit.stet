// The rule of credit, for one scene at a time, and what's proved to follow from it. None of this
// runs. ledger.stet works out the credit, and its `replay` is proved to give these answers.
import ./pages { Eighths }
import ./shoot { Event, Script }

// A scene's credit after this history. It's the credit that it had, plus what was shot of it unless
// it was already completed, up to the length that it has now.
pub spec fn credit_after(number: Str, breakdown: Script, history: [Event]) -> Int {
  // Producers are never told of pages that the scene doesn't have, or that nobody shot.
  claim 0 <= result <= (length_after(number, breakdown, history) else 0)
  claim result <= shot_in_all(number, breakdown, history)

  last = history.last() else return 0
  earlier = history[..history.size - 1]
  shot = if was_completed(number, breakdown, earlier) {
    0
  } else {
    shot_in(last, number, breakdown, earlier)
  }

  min(
    credit_after(number, breakdown, earlier) + shot,
    length_after(number, breakdown, history) else 0,
  )
}

// A scene's length after this history, or none if the script doesn't have it then.
pub spec fn length_after(number: Str, breakdown: Script, history: [Event]) -> Eighths? {
  last = history.last() else return breakdown.scenes.get(number)?.length
  if last is :revision(revision) and revision.rows.get(number) is some(row) { return row.length }

  length_after(number, breakdown, history[..history.size - 1])
}

pub spec fn was_completed(number: Str, breakdown: Script, history: [Event]) -> Bool {
  last = history.last() else return false
  earlier = history[..history.size - 1]
  was_completed(number, breakdown, earlier)
    or (last is :notes(notes)
      and shoot.says_yes(number, notes.rows)
      and scene_named(number, breakdown, earlier) == number)
}

// What was shot of a scene and its parts, in the event that comes after `earlier`.
spec fn shot_in(event: Event, number: Str, breakdown: Script, earlier: [Event]) -> Int {
  :notes(notes) = event else return 0
  notes.rows.sum(row => {
    if scene_named(row.name, breakdown, earlier) == number { row.note.shot } else { 0 }
  })
}

// The scene that a name in the notes stands for, after this history. Only a part's isn't itself.
spec fn scene_named(name: Str, breakdown: Script, history: [Event]) -> Str {
  number = shoot.before_pt(name) else return name
  is_part = length_after(number, breakdown, history) is not none
    and length_after(name, breakdown, history) is none
  if is_part { number } else { name }
}

spec fn shot_in_all(number: Str, breakdown: Script, history: [Event]) -> Int {
  last = history.last() else return 0
  earlier = history[..history.size - 1]
  shot_in_all(number, breakdown, earlier) + shot_in(last, number, breakdown, earlier)
}

spec fn revises(event: Event, number: Str) -> Bool {
  event is :revision(revision) and revision.rows.has(number)
}

// All that was shot of a scene, up to and including the day on which it was first completed.
spec fn shot_while_open(number: Str, breakdown: Script, history: [Event]) -> Int {
  claim result >= 0

  last = history.last() else return 0
  earlier = history[..history.size - 1]
  shot_while_open(number, breakdown, earlier)
    + if was_completed(number, breakdown, earlier) {
      0
    } else {
      shot_in(last, number, breakdown, earlier)
    }
}

// A scene that no revision names earns just what was shot while it was open, up to its length.
pub proof fn unrevised_scenes_lose_nothing(number: Str, breakdown: Script, history: [Event]) {
  require every event in history { not revises(event, number) }
  claim credit_after(number, breakdown, history)
    == min(shot_while_open(number, breakdown, history), breakdown.length_of(number))
}

// Whatever later notes and revisions say, a completed scene's credit never rises.
pub proof fn completed_scenes_earn_no_more(
  number: Str,
  breakdown: Script,
  history: [Event],
  cut: Size,
) {
  require cut <= history.size, was_completed(number, breakdown, history[..cut])
  claim credit_after(number, breakdown, history) <= credit_after(number, breakdown, history[..cut])

  // It stays as it was, unless a revision names the scene.
  claim if every event in history[cut..] { not revises(event, number) } {
    credit_after(number, breakdown, history) == credit_after(number, breakdown, history[..cut])
  }
}

// However many of its parts are done, a scene stays open until its own number says "yes".
pub proof fn parts_never_complete_a_scene(number: Str, breakdown: Script, history: [Event]) {
  require was_completed(number, breakdown, history)
  claim any event in history {
    event is :notes(notes) and shoot.says_yes(number, notes.rows)
  }
}

// No run of revisions gives credit, whatever was shot or taken back before it.
pub proof fn revisions_give_no_credit(number: Str, breakdown: Script, history: [Event], cut: Size) {
  require cut <= history.size, every event in history[cut..] { event is :revision(_) }
  claim credit_after(number, breakdown, history) <= credit_after(number, breakdown, history[..cut])
}
