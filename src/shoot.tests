test "the script's length is that of its scenes, each of which is listed once" {
  var script = Script.new()
  script.add("1", Scene { length: 19 })
  script.add("2", Scene { length: 4 })
  expect script.add("1", Scene { length: 3 }) fails :repeated_scene
  expect script.length == 23
}

test "a day's notes on one scene are merged" {
  var day = Day.new()
  day.add("7", Note { shot: 3, is_complete: true, remarks: ["master"] })
  day.add("2", Note { shot: 1, is_complete: false })
  day.add("7", Note { shot: 2, is_complete: false, remarks: ["close-ups"] })
  expect day.notes.keys() == ["7", "2"]
  expect day.notes["7"] == Note { shot: 5, is_complete: true, remarks: ["master", "close-ups"] }
  expect day.shot("3") == 0 and not day.completes("3")
}

test "sums that would overflow are refused" {
  var script = Script.new(), day = Day.new()
  script.add("1", Scene { length: Int.max_value() })
  expect script.add("2", Scene { length: 1 }) fails :too_many_pages

  day.add("1", Note { shot: Int.max_value(), is_complete: false })
  expect day.add("1", Note { shot: 1, is_complete: false }) fails :too_many_pages
}

fn script_of(numbers: [Str]) -> Script {
  var script = Script.new()
  for number in numbers { script.add(number, Scene { length: 8 }) }
  script
}

test "a part is a scene's number and PT, and then perhaps digits" {
  number = each("4", "4A", "10", "4 A", "É", "7PT", "7PT2", "PT")
  script = script_of(["1", "7", number])
  name = number + each("PT", " PT") + each("", "2", " 2", "007", " 99999999999999999999")
  expect script.scene_of_part(name) == number
}

test "no other name is a part" {
  name = each(
    "4",
    "42",
    "9PT",
    "04PT",
    "PT",
    "PT4",
    "4P",
    "4P T",
    "4PTX",
    "4PT2A",
    "4PT.",
    "4-PT",
    "4PT-2",
    "4PT 2 3",
    "4PT²",
    "4PTPT",
    "4PART",
    "",
  )
  expect script_of(["4"]).scene_of_part(name) is none
}

test "a script's own 4PT is a scene, which may have parts of its own" {
  script = script_of(["4", "4PT"])
  expect script.scene_of_part("4PT") is none
  expect script.scene_of_part(each("4 PT", "4PT2")) == "4"
  expect script.scene_of_part("4PTPT") == "4PT"
}
