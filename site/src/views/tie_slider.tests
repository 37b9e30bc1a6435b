// The expected ties come from a separate floating-point model of the example.
import test_tabs { css, open_tab }

with test_tabs

test "every input shows its tie, or says that its range has none" {
  tab = open_tab("/")
  expect tab.texts(css(".entry .ties")) == [
    "Tie near 21 miles", "Tie between 1 and 2 days", "No tie from 0 to 200 miles",
    "No tie from 0 to 52 trips", "No tie from 0 to 2,000 miles", "No tie from 1 to 2 charges",
    "No tie from 0 to 10 stops",
  ]
  tab.click("Energy")
  expect tab.texts(css(".entry .ties")) == [
    "Tie near $2.97/gal", "Tie near 20.1¢/kWh", "Tie near 105.6¢/kWh", "Tie near 68%",
    "No tie from 0 to 80%", "No tie from 0 to 12 months",
  ]
  tab.click("Cars")
  expect tab.texts(css(".entry .ties")) == [
    "Tie near 4.6 years", "No tie from 1 to 20 years", "Tie near $29,069", "Tie near $19,185",
    "Tie near $645", "Tie near 32.9 mpg", "Tie near $39,530", "Tie near $16,871", "Tie near $1,155",
    "Tie near 18.5 mpg", "Tie near 10 miles", "Tie near 47.6 kWh",
  ]
}

test "a slider's colors meet at the tie" {
  tab = open_tab("/")
  orange = tab.bounding_box(css(".entry:first-child .track .paint-orange"))
  teal = tab.bounding_box(css(".entry:first-child .track .paint-teal"))
  expect orange.x < teal.x
  expect (orange.width / (orange.width + teal.width) - 21.5 / 200.0).abs() < 0.001
}

test "pressing a tie moves the input there, even from a half-typed entry" {
  tab = open_tab("/")
  tab.click("Cars")
  tab.type("Gasoline car: Yearly upkeep", "12")
  tab.click("Tie near $645")
  expect tab.value("Gasoline car: Yearly upkeep") == "645"
  expect tab.texts(css("#verdict h2")) == ["Plug-in hybrid saves less than $1 over 10 years"]
}
