test "numbers are written with commas, and exactly" {
  expect fixed(305, 2) == "3.05" and fixed(300, 2) == "3.00"
  expect miles(1_068_450) == "10,684.5" and miles(3600) == "36" and miles(0) == "0"
  expect short_dollars(2500) == "$2.5k" and short_dollars(500) == "$500"
}

test "numbers are read as people type them" {
  expect parse("31,000", 0)?.value == 31_000
  expect parse(".75", 2)?.value == 75
  expect parse("3.", 2)?.value == 300
  expect parse("3.599", 2)?.value == 360
  expect parse("3.594", 2)?.value == 359
}

test "anything else isn't a number" {
  text = each("", ".", "$", "-5", "3,5", "1.2.3", "1e3", "ten", "1.23x", "99999999999999999999")
  expect parse(text, 1) is none
}

test "what's written reads back" (value: u32) {
  places = each(0, 1, 2)
  expect parse(fixed(value, places), places)?.value == Int(value)
  expect parse(trimmed(value, places), places)?.value == Int(value)
}
