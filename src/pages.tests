test "a count is shown as whole pages and eighths" {
  expect show(19) == "2 3/8"
  expect show(9) == "1 1/8"
  expect show(964) == "120 4/8"
}

test "eight eighths make a page" {
  expect show(8) == "1 0/8"
  expect show(16) == "2 0/8"
}

test "a count under one page is only a fraction" {
  expect show(7) == "7/8"
  expect show(0) == "0/8"
}

test "pages are read with or without either part" {
  expect parse("2 3/8") == 19
  expect parse("2   3/8") == 19
  expect parse("3/8") == 3
  expect parse("2") == 16
  expect parse("0") == 0
}

test "anything else is refused" {
  expect parse(each("", "8/8", "11/8", "1 8/8", "1/2", "2.5", "-1", "1 -1/8", "2 3", "/8")) is none
  expect parse(each("3/8 2", "1 2 3/8", "8-Mar", "1152921504606846976")) is none
  expect parse_eighths(each("", "-1", "3/8", "9223372036854775808")) is none
}

test "a count that's shown reads back the same" (count: Eighths) {
  expect parse(show(count)) == count
}
