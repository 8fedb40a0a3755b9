test "the script's length is that of its scenes, each of which is listed once" {
  var script = Script.new()
  script.add("1", Scene { length: 19 })
  script.add("2", Scene { length: 4 })
  expect script.add("1", Scene { length: 3 }) fails :repeated_scene
  expect script.length == 23
}

test "a day's notes on one scene are merged" {
  var day = Day.new()
  day.add("7", Note { shot: 3, is_complete: true, remarks: ["master"] })
  day.add("2", Note { shot: 1, is_complete: false })
  day.add("7", Note { shot: 2, is_complete: false, remarks: ["close-ups"] })
  expect day.notes.keys() == ["7", "2"]
  expect day.notes["7"] == Note { shot: 5, is_complete: true, remarks: ["master", "close-ups"] }
  expect day.shot("3") == 0 and not day.completes("3")
}

test "sums that would overflow are refused" {
  var script = Script.new(), day = Day.new()
  script.add("1", Scene { length: Int.max_value() })
  expect script.add("2", Scene { length: 1 }) fails :too_many_pages

  day.add("1", Note { shot: Int.max_value(), is_complete: false })
  expect day.add("1", Note { shot: 1, is_complete: false }) fails :too_many_pages
}
