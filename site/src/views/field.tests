import test_tabs { open_tab }

test "an entry that would be misread is refused" with test_tabs {
  (topic, field, entry, kept) = each(
    ("Energy", "Electricity at home", "$0.13", "13"),
    ("Energy", "Electricity elsewhere", "0,115", "42"),
    ("Cars", "Plug-in hybrid: Resale value", "55%", "19,500"),
  )

  tab = open_tab("/")
  tab.click(topic)
  tab.type(field, entry)
  tab.press("enter")
  expect tab.value(field) == kept
}

test "a number is read with its field's own sign or with none, and with no other" (
  input: Input,
  pick: Size,
) {
  (limits, unit) = (input.limits(), labels.unit(input))
  value = limits.low + pick % (limits.high - limits.low + 1)
  (before, after) = (each("", "$"), each("", "%"))
  is_own = unit.show(value).starts_with(before) and unit.show(value).ends_with(after)
  expect read_entry(" {before}{unit.digits(value)}{after} ", input)
    == if is_own { some(value) } else { none }
}

test "a comma is read only where the page would write one" (number: u16) {
  digits = Int(number).zero_pad(each(1..=5))
  for at in 0..=digits.size {
    entry = "{digits[..at]},{digits[at..]}"
    expect read_entry(entry, :car(:first, :price))
      == if entry == Int(number).with_commas() { some(Int(number)) } else { none }
  }
}
