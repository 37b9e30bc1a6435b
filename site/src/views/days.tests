import test_tabs { css, open_tab }

with test_tabs

test "each kind of day is split for both seasons" {
  tab = open_tab("/")
  expect tab.is_visible("You drive 13,245 miles a year.")
  expect tab.texts(css("#days .summary")) == [
    "Gasoline car covers every mile on fuel.",
    "Plug-in hybrid covers 10,684.5 miles on its battery and 2,560.5 on fuel. "
      + "A charge lasts 42 miles, or 31.5 in winter.",
  ]
  expect tab.texts(css("#days .when")) == [
    "Mild, 173 a year", "Winter, 87 a year", "Mild, 66 a year", "Winter, 33 a year",
    "Mild, 4 a year", "Winter, 2 a year",
  ]
  expect tab.texts(css("#days .miles")) == [
    "36 electric 0 fuel", "31.5 electric 4.5 fuel", "15 electric 0 fuel", "15 electric 0 fuel",
    "42 electric 358 fuel", "31.5 electric 368.5 fuel",
  ]
}

test "a winter commute's bar is seven eighths electric" {
  tab = open_tab("/")
  bar = "#days article:first-child .season:last-child .bar"
  share = tab.bounding_box(css("{bar} .electric")).width / tab.bounding_box(css(bar)).width
  expect (share - 0.875).abs() < 0.001
}

test "days that never happen aren't shown" {
  tab = open_tab("/")
  tab.type("Long trips a year", "0")
  tab.type("Daily commute", "100")
  tab.type("Charges on a commute", "2")
  tab.click("Energy")
  tab.type("Length of winter", "0")
  expect tab.texts(css("#days h3"))
    == ["Commuting days 100 mi on 2 charges", "Other days 15 mi on 1 charge"]
  expect tab.texts(css("#days .miles")) == ["84 electric 16 fuel", "15 electric 0 fuel"]
}
