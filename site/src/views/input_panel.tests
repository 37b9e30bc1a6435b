import random
import test_tabs { BrowserTab, css, open_tab }
import ../helpers { open_comparison, verdict }
import ../rules/comparison { Comparison }
import ../words/labels
import ../words/units { Unit }

with test_tabs

test "each car says what share of its value it loses a year" {
  tab = open_tab("/")
  tab.click("Cars")
  expect tab.texts(css(".resale"))
    == ["Loses 11% of its value a year.", "Loses 12% of its value a year."]
  tab.type("Age for resale values", "15")
  tab.type("Gasoline car: Resale value", "500")
  expect tab.texts(css(".paint-orange .resale")) == ["Loses 24% of its value a year."]
}

test "a resale value of $0 gets a warning instead, and still loses the whole price" {
  tab = open_tab("/")
  tab.click("Cars")
  tab.type("Age for resale values", "15")
  tab.type("Gasoline car: Resale value", "0")
  expect tab.texts(css(".paint-orange .resale")) == [
    "At $0 it's counted as worthless from the day you buy it. "
      + "Enter what it would fetch, even as scrap.",
  ]
  expect tab.texts(css("#verdict dd"))[0] == "$31,000"
}

test "a resale value above the price is counted as the price, and says so" {
  tab = open_tab("/")
  tab.click("Cars")
  tab.type("Gasoline car: Price", "10000")
  expect tab.is_visible("That’s more than its price, so it’s counted as its price.")
  expect tab.texts(css("#verdict dd"))[0] == "$0"
}

test "a resale value at the price loses 0%, and one above it has only its warning" {
  (price, resale, note) = each(
    ("31,000", "31,000", "Loses 0% of its value a year."),
    ("0", "0", "Loses 0% of its value a year."),
    ("31,000", "31,001", "That’s more than its price, so it’s counted as its price."),
    ("0", "1", "That’s more than its price, so it’s counted as its price."),
  )

  tab = open_tab("/")
  tab.click("Cars")
  tab.type("Gasoline car: Price", price)
  tab.type("Gasoline car: Resale value", resale)
  expect tab.texts(css(".paint-orange .resale")) == [note]
}

const rebate_line = "A rebate also moves what it sells for. "
  + "To count one exactly, give resale values for the age when you’ll sell."

test "each price warns of a rebate, until the resale values are for the years kept" {
  tab = open_tab("/")
  tab.click("Cars")
  expect tab.count(css("small", text: rebate_line)) == 2
  expect tab.texts(css("section > .entry:nth-child(3) + *")) == [rebate_line, rebate_line]
  tab.type("Age for resale values", "10")
  tab.type("Gasoline car: Resale value", "9,000")
  tab.type("Plug-in hybrid: Resale value", "10,000")
  expect not tab.is_visible(rebate_line)
  expect verdict(tab) == "Plug-in hybrid saves $2,733 over 10 years"
  tab.type("Plug-in hybrid: Price", "30,000")
  expect verdict(tab) == "Plug-in hybrid saves $10,233 over 10 years"
  tab.type("Years you’ll keep it", each("9.9", "10.1", "1"))
  expect tab.count(css("small", text: rebate_line)) == 2
}

fn total(tab: BrowserTab, side: Side) -> Int {
  shown = tab.texts(css("#verdict .total"))[Int(side)]
  Unit.dollars.parse(shown)?.value else panic("a total is in dollars")
}

// A price below the resale value has a warning of its own, so no rebate here goes that far.
test "a rebate takes just its own amount off a car's total, or else that car's price says so" {
  set_time_limit(120s)
  var rng = random.new(each(1..=4))
  var pair = Comparison {}
  pair.home.resale_year = 2 + rng.below(18)
  pair.home.years_kept = pair.home.resale_year * 10 + each(-10, -1, 0, 1, 10)
  tab = open_comparison(pair)
  tab.click("Cars")
  for side in Side.all {
    (car, before) = (pair.car(side), total(tab, side))
    rebate = 5000 + rng.below(car.price - car.resale - 5000)
    tab.type("{labels.car_name(pair, side)}: Price", "{car.price - rebate}")
    is_warned = tab.has_text(css("section.paint-{labels.paint(pair, side).name}"), rebate_line)
    expect is_warned == (before - total(tab, side) != rebate)
  }
}

test "a name is trimmed, two alike get their colors, and each naming is a step to undo" {
  tab = open_tab("/")
  tab.click("Cars")
  tab.type("Name of the second car", " Prius ")
  expect verdict(tab) == "Prius saves $2,551 over 10 years"
  tab.type("Name of the first car", "Prius")
  expect tab.texts(css("#verdict h3 b")) == ["Prius (orange)", "Prius (teal)"]
  for second in ["Prius", "Plug-in hybrid"] {
    tab.click("Undo")
    expect tab.texts(css("#verdict h3 b")) == ["Gasoline car", second]
  }
}
