import test_tabs { open_tab }

test "an entry that would be misread is refused" with test_tabs {
  (topic, field, entry, kept) = each(
    ("Energy", "Electricity at home", "$0.13", "13"),
    ("Energy", "Electricity elsewhere", "0,115", "42"),
    ("Cars", "Plug-in hybrid: Resale value", "55%", "19,500"),
  )

  tab = open_tab("/")
  tab.click(topic)
  tab.type(field, entry)
  tab.press("enter")
  expect tab.value(field) == kept
}
