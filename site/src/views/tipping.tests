import test_tabs { css, open_tab }
import ../helpers { open_comparison, verdict }
import ../rules/car { Car }
import ../rules/household { Household }

with test_tabs

// 260 × 21 + 99 × 15 + 6 × 400 = 9,345.
test "the mileage, the fuel price and the share at home are solved at once" {
  tab = open_tab("/")
  expect tab.texts(css(".tile strong"))
    == ["Tie near 21 miles", "Tie near $2.97/gal", "Tie near 68%"]
  expect tab.texts(css(".findings li")) == [
    "Gasoline car is cheaper from 0 to 21 miles.",
    "Plug-in hybrid is cheaper from 22 to 200 miles.",
    "At 21 miles you’d drive 9,345 miles a year.",
  ]
}

test "an input with no tie in its range says so, and marks none" {
  tab = open_tab("/")
  expect tab.count(css("#tipping .tie-mark")) == 1
  tab.type(css("select"), "Winter range loss")
  expect tab.texts(css(".findings li"))
    == ["Plug-in hybrid is cheaper from 0 to 80%.", "That’s the whole range, so there’s no tie."]
  expect tab.count(css("#tipping .tie-mark")) == 0
}

// The hybrid loses $12,053 if fuel is free, and saves $28,512 at $10. The plot runs from a loss of
// $20,000 to a saving of $30,000.
test "the curve runs from the loss at one end to the saving at the other" {
  tab = open_tab("/")
  tab.click("Solve for Fuel price")
  orange = tab.attribute(css("#tipping polyline.paint-orange"), "points") else ""
  teal = tab.attribute(css("#tipping polyline.paint-teal"), "points") else ""
  expect orange.starts_with("0.00,84.11 ") and orange.ends_with(" 29.71,60.00")
  expect teal.starts_with("29.71,60.00 ") and teal.ends_with(" 100.00,2.98")
}

test "each side of $0 is named for the car that saves there, in either order" {
  tab = open_tab("/")
  if each(false, true) { tab.click("Swap cars") }
  expect tab.texts(css("#tipping .side"))
    == ["Above $0, Plug-in hybrid saves", "Below $0, Gasoline car saves"]
}

test "pointing reads off a saving, which isn't carried over to another input" {
  tab = open_tab("/")
  tab.click("Solve for Fuel price")
  tab.point_at(css("#tipping .chart"), tab.bounding_box(css("#tipping .chart")).width / 5.0, 50.0)
  expect tab.texts(css(".caption")) == ["At $2.00/gal: Gasoline car saves $3,940 over 10 years"]
  tab.press_in("Solve for Share charged at home", "enter")
  expect tab.texts(css(".caption")) == ["At 90%: Plug-in hybrid saves $2,551 over 10 years"]
}

test "solving for a battery that's then taken away falls back to the commute" {
  tab = open_tab("/")
  tab.type(css("select"), "Plug-in hybrid: Electric range")
  expect tab.is_visible("Plug-in hybrid is cheaper from 11 to 150 miles.")
  tab.click("Cars")
  tab.click("The second car plugs in")
  expect tab.attribute("Solve for Daily commute", "aria-pressed") == "true"
}

// The plot runs down from a saving of $20,000 to a loss of $5,000.
test "the dot stands at today's commute and saving" {
  tab = open_tab("/")
  (chart, dot) = (tab.bounding_box(css("#tipping .chart")), tab.bounding_box(css("#tipping .dot")))
  miles = (dot.x + dot.width / 2.0 - chart.x) / chart.width * 200.0
  saving = 20_000.0 - (dot.y + dot.height / 2.0 - chart.y) / chart.height * 25_000.0
  expect (miles - 36.0).abs() < 0.1 and (saving - 2550.0).abs() < 10.0
}

test "both ties are shown when a commute has two" {
  tab = open_tab("/")
  tab.click("Cars")
  tab.type("Gasoline car: Fuel economy", "40")
  tab.type("Plug-in hybrid: Fuel economy", "25")
  tab.type("Plug-in hybrid: Price", "33,000")
  expect tab.texts(css(".findings li"))[..3] == [
    "Gasoline car is cheaper from 0 to 5 miles.",
    "Plug-in hybrid is cheaper from 6 to 57 miles.",
    "Gasoline car is cheaper from 58 to 200 miles.",
  ]
  expect tab.count(css("#tipping .tie-mark")) == 2
}

test "the fuel price can have two ties, in either order of the cars" {
  var pair = Comparison { home: Household { only_when_it_pays: true, home_share: 100 } }
  pair.first.mpg = 500
  pair.second = Car { ..pair.second, price: 31_000, resale: 17_000, upkeep: 850 }
  tab = open_comparison(pair)
  tab.click("Solve for Fuel price")
  if each(false, true) { tab.click("Swap cars") }
  expect verdict(tab) == "Plug-in hybrid saves $2,402 over 10 years"
  expect tab.texts(css(".tile[aria-pressed=true] strong"))
    == ["Tie near $0.60/gal", "Tie near $2.38/gal"]
  expect tab.texts(css(".findings b")) == ["Plug-in hybrid", "Gasoline car", "Plug-in hybrid"]
}
