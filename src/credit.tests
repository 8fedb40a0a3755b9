import ./shoot { Scene }

// Makes a day from notes of the form (scene, eighths shot, whether it was completed).
fn day_of(notes: [(Str, Eighths, Bool)]) -> Day {
  var day = Day.new()
  for (number, shot, is_complete) in notes { day.add(number, Note { shot, is_complete }) }
  day
}

// The credit of a scene of this length, after these days.
fn credited(number: Str, length: Eighths, days: [Day]) -> Eighths {
  var script = Script.new()
  script.add(number, Scene { length })
  replay(script, days).credit(number)
}

test "credit builds up over the days, as far as the scene's length" {
  days = [day_of([("1", 5, false)]), day_of([]), day_of([("1", 5, false)])]
  expect credited("1", 19, days) == 10
  expect credited("1", 7, days) == 7
  expect credited("2", 7, days) == 0
}

test "a scene earns credit on the day that it's completed, and none after" {
  days = [day_of([("1", 5, true), ("1", 1, false)]), day_of([("1", 5, false)])]
  expect credited("1", 19, days) == 6
}

test "the largest counts don't overflow" {
  most = Int.max_value()
  expect credited("1", most, [day_of([("1", most - 1, false)]), day_of([("1", most, true)])])
    == most
}

test "the totals leave out pickups, added scenes and pages beyond a scene's length" {
  var script = Script.new()
  script.add("1", Scene { length: 19 })
  script.add("2", Scene { length: 4 })
  script.add("3", Scene { length: 8 })

  first = day_of([("1", 16, true), ("2", 3, false)])
  second = day_of([("1", 3, true), ("2", 3, true), ("2A", 5, true)])
  expect replay(script, [first]).totals(second)
    == Totals { before_today: 19, today: 1, so_far: 20, remaining: 11, left_in_completed: 3 }
}
