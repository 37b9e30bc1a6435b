// The expected ties come from a separate floating-point model of the example.
import test_tabs { BrowserTab, css, open_tab }
import ../helpers { open_comparison, verdict }
import ../rules/car { Car, example_plug_in }
import ../rules/comparison { Comparison }
import ../rules/household { Household }

with test_tabs

test "every input shows its tie, or says that its range has none" {
  tab = open_tab("/")
  expect tab.texts(css(".entry .ties")) == [
    "Tie near 21 miles", "Tie between 1 and 2 days", "No tie from 0 to 200 miles",
    "No tie from 0 to 52 trips", "No tie from 0 to 2,000 miles", "Tie between 1 and 2 charges",
    "No tie from 0 to 10 stops",
  ]
  tab.click("Energy")
  expect tab.texts(css(".entry .ties")) == [
    "Tie near $2.97/gal",
    "Tie near 20.1¢/kWh",
    "No tie from 0 to 120¢/kWh",
    "Tie near 105.7¢/kWh",
    "Tie near 68%",
    "No tie from 0 to 80%",
    "No tie from 0 to 12 months",
  ]
  tab.click("Cars")
  expect tab.texts(css(".entry .ties")) == [
    "Tie near 4.6 years", "No tie from 1 to 20 years", "Tie near $29,069", "Tie near $19,185",
    "Tie near $645", "Tie near 32.9 mpg", "Tie near $39,530", "Tie near $16,870", "Tie near $1,155",
    "Tie near 18.5 mpg", "Tie near 10 miles", "Tie near 47.6 kWh",
  ]
}

test "a slider's colors meet at the tie" {
  tab = open_tab("/")
  orange = tab.bounding_box(css(".entry:first-child .track .paint-orange"))
  teal = tab.bounding_box(css(".entry:first-child .track .paint-teal"))
  expect orange.x < teal.x
  expect (orange.width / (orange.width + teal.width) - 21.5 / 200.0).abs() < 0.001
}

test "pressing a tie moves the input there, even from a half-typed entry" {
  tab = open_tab("/")
  tab.click("Cars")
  tab.type("Gasoline car: Yearly upkeep", "12")
  tab.click("Tie near $645")
  expect tab.value("Gasoline car: Yearly upkeep") == "645"
  expect verdict(tab) == "Plug-in hybrid saves $1 over 10 years"
}

// The totals are $47,706.71 and $47,706.89.
test "a saving that doesn't show in the totals is less than $1" {
  tab = open_tab("/")
  tab.click("Cars")
  tab.click("Tie near $39,530")
  expect verdict(tab) == "Gasoline car saves less than $1 over 10 years"
}

test "both ties in the years are shown, each by its nearer end, and color the slider" {
  tab = open_tab("/")
  tab.click("Energy")
  tab.type("Fuel price", "3.00")
  tab.click("Cars")
  tab.type("Plug-in hybrid: Price", "45,000")
  tab.type("Plug-in hybrid: Resale value", "28,100")
  ties: List<Text> = ["Tie near 5 years", "Tie near 9.4 years"]
  expect tab.texts(css(".entry:first-child button")) == ties
  expect tab.texts(css("#years .tie-mark")) == ties
  expect first_track(tab) == ["paint-teal", "paint-orange", "paint-teal"]
  tab.click(css("button", text: ties[0]))
  expect tab.value("Years you’ll keep it") == "5"
}

// A commute of up to 31 miles fits either battery, even in winter.
test "a stretch where the cars cost the same is gray, and is worded as a stretch" {
  pair = Comparison {
    home: Household { trips: 0 },
    first: example_plug_in,
    second: Car { ..example_plug_in, name: "Big battery", range: 60 },
  }

  tab = open_comparison(pair)
  expect tab.texts(css(".entry:first-child button")) == ["Tie from 0 to 31 miles"]
  expect first_track(tab) == ["paint-gray", "paint-teal"]
  expect tab.texts(css(".findings li"))
    == ["Both cost the same from 0 to 31 miles.", "Big battery is cheaper from 32 to 200 miles."]
  expect tab.is_visible("Tie at 0 days")
}

fn first_track(tab: BrowserTab) -> List<Text> {
  zones = ".entry:first-child .track span"
  List.filled_by(tab.count(css(zones)), i => {
    tab.attribute(css("{zones}:nth-child({i + 1})"), "class") else ""
  })
}

test "a price slides by $50, and can still be typed to the dollar" {
  tab = open_tab("/")
  tab.click("Cars")
  tab.press_in("Plug-in hybrid: Price slider", "right")
  expect tab.value("Plug-in hybrid: Price") == "37,550"
  expect verdict(tab) == "Plug-in hybrid saves $2,487 over 10 years"
  tab.type("Plug-in hybrid: Price", "37,512")
  tab.press("enter")
  expect tab.value("Plug-in hybrid: Price") == "37,512"
  expect verdict(tab) == "Plug-in hybrid saves $2,536 over 10 years"
}

test "the price at work can be solved for a tie" {
  tab = open_tab("/")
  tab.type("Daily commute", "80")
  tab.type("Charges on a commute", "2")
  tab.click("Energy")
  expect tab.value("Electricity at work") == "42" and tab.is_visible("At public chargers")
  tab.type("Electricity at work", "0")
  expect verdict(tab) == "Plug-in hybrid saves $15,854 over 10 years"
  expect tab.texts(css(".entry .ties"))[2] == "Tie near 44.1¢/kWh"
}
