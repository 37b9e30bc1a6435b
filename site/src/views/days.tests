import test_tabs { BrowserTab, css, open_tab }
import ../helpers { open_comparison, open_household, verdict }
import ../rules/comparison { Comparison }

with test_tabs

test "each kind of day is split for both seasons" {
  tab = open_tab("/")
  expect tab.is_visible("You drive 13,245 miles a year.")
  expect tab.texts(css("#days .summary")) == [
    "Gasoline car covers every mile on fuel.",
    "Plug-in hybrid covers 10,685 miles on its battery and 2,560 on fuel. "
      + "A charge lasts 42 miles, or 31.5 in winter.",
  ]
  expect tab.texts(css("#days .when")) == [
    "Mild, 173 a year", "Winter, 87 a year", "Mild, 66 a year", "Winter, 33 a year",
    "Mild, 4 a year", "Winter, 2 a year",
  ]
  expect tab.texts(css("#days .miles")) == [
    "36 electric 0 fuel", "31 electric 5 fuel", "15 electric 0 fuel", "15 electric 0 fuel",
    "42 electric 358 fuel", "31 electric 369 fuel",
  ]
}

test "a winter commute's bar is seven eighths electric" {
  tab = open_tab("/")
  bar = "#days article:first-child .season:last-child .bar"
  share = tab.bounding_box(css("{bar} .electric")).width / tab.bounding_box(css(bar)).width
  expect (share - 0.875).abs() < 0.001
}

test "days that never happen aren't shown" {
  tab = open_tab("/")
  tab.type("Long trips a year", "0")
  tab.type("Daily commute", "100")
  tab.type("Charges on a commute", "2")
  tab.click("Energy")
  tab.type("Length of winter", "0")
  expect tab.texts(css("#days h3"))
    == ["Commuting days 100 mi on 2 charges", "Other days 15 mi on 1 charge"]
  expect tab.texts(css("#days .miles")) == ["84 electric 16 fuel", "15 electric 0 fuel"]
}

fn open_choosing(home: Household) -> BrowserTab {
  tab = open_household(Household { ..home, only_when_it_pays: true })
  tab.click("Energy")
  tab
}

// All the words beside one season's bars.
fn bars(tab: BrowserTab, day: Day, season: Season) -> Text {
  block = "#days article:nth-child({Int(day) + 1}) .season:nth-child({Int(season) + 2})"
  tab.texts(css("{block} p"))[1..].join(" | ")
}

const example_advice = "Charging costs no more than fuel up to 27.8¢/kWh, or 20.8¢/kWh in winter."

test "the example is told what charging is worth, and then to skip its nights elsewhere" {
  tab = open_tab("/")
  expect tab.texts(css(".advice"))
    == ["{example_advice} Charging only when it pays would save $670."]
  expect tab.count(css(".night, .skipped")) == 0
  tab.click("Energy")
  tab.click("Charge only when it pays")
  expect tab.texts(css(".advice")) == [example_advice]
  expect tab.has_text(css("#days"), "covers 9,616 miles on its battery and 3,629 on fuel.")
  expect bars(tab, :commute, :mild)
    == "Nights at home | 36 electric 0 fuel | Nights elsewhere | 0 electric 36 fuel | Doesn’t charge"
}

// At 28 mpg, a mile on fuel costs what it does at 37.815¢/kWh, or at 28.361¢ in winter.
test "each car has its own prices, and no saving of $0 is offered" {
  tab = open_household(Household { home_share: 100 })
  tab.click("Cars")
  tab.click("The first car plugs in")
  expect tab.texts(css(".advice"))
    == ["Charging costs no more than fuel up to 37.8¢/kWh, or 28.3¢/kWh in winter.", example_advice]
}

test "at 25¢ it charges on mild days and never in winter, and a 0% share has no bar" {
  tab = open_choosing(
    each(
      Household { home_share: 100, home_price: 250 },
      Household { home_share: 0, away_price: 250 },
    )
  )
  expect Day.all.map(day => bars(tab, day, :mild))
    == ["36 electric 0 fuel", "15 electric 0 fuel", "42 electric 358 fuel"]
  expect Day.all.map(day => bars(tab, day, :winter))
    == [36, 15, 400].map(miles => "0 electric {miles} fuel | Doesn’t charge")
  expect tab.has_text(css("#days"), "covers 7,386 miles on its battery and 5,859 on fuel.")
  expect verdict(tab) == "Gasoline car saves $482 over 10 years"
}

test "the price at work decides which of a commute's charges are taken" {
  tab = open_choosing(Household { home_share: 100, commute_charges: 2, work_price: 200 })
  expect bars(tab, :commute, :mild) == "36 electric 0 fuel | Skips the charge at work"
  expect bars(tab, :commute, :winter) == "31 electric 5 fuel | Skips the charge at work"
  expect verdict(tab) == "Plug-in hybrid saves $3,713 over 10 years"
  expect verdict(tab) == verdict(open_choosing(Household { home_share: 100 }))

  tab.type("Electricity at work", "13")
  expect tab.count(css(".skipped")) == 0 and bars(tab, :commute, :winter) == "36 electric 0 fuel"
  expect verdict(tab) == "Plug-in hybrid saves $3,853 over 10 years"

  tab.type("Electricity at work", "0")
  expect bars(tab, :commute, :mild) == "36 electric 0 fuel | Skips the overnight charge"
  expect bars(tab, :commute, :winter) == "31 electric 5 fuel | Skips the overnight charge"
  expect verdict(tab) == "Plug-in hybrid saves $8,081 over 10 years"
}

test "a trip's stops at 25¢ pay only in mild weather" {
  tab = open_choosing(Household { trip_stops: 8, away_price: 250 })
  expect bars(tab, :trip, :mild) == "378 electric 22 fuel"
  expect bars(tab, :trip, :winter)
    == "Nights at home | 31 electric 369 fuel | Skips the stops | "
      + "Nights elsewhere | 0 electric 400 fuel | Doesn’t charge"
  expect verdict(tab) == "Plug-in hybrid saves $3,424 over 10 years"
}

test "a mile that costs the same either way is driven on the battery" {
  tab = open_choosing(Household { home_share: 100, winter_months: 0 })
  tab.click("Cars")
  tab.type("Plug-in hybrid: Fuel economy", "40")
  tab.type("Plug-in hybrid: Energy per 100 miles", "30")
  tab.click("Energy")
  for (price, miles) in [("30", "11,097"), ("30.1", "0")] {
    tab.type("Electricity at home", price)
    expect tab.has_text(css("#days"), "covers {miles} miles on its battery")
    expect verdict(tab) == "Gasoline car saves $574 over 10 years"
  }
}

// The bars' whole miles would add up to 10,462.
test "a year is rounded from its exact miles, and a charge keeps its decimals" {
  tab = open_household(Household { winter_loss: 30 })
  expect tab.texts(css("#days .summary"))[1]
    == "Plug-in hybrid covers 10,498 miles on its battery and 2,747 on fuel. "
      + "A charge lasts 42 miles, or 29.4 in winter."
  expect bars(tab, :commute, :mild) == "36 electric 0 fuel"
  expect bars(tab, :commute, :winter) == "29 electric 7 fuel"
  expect bars(tab, :trip, :winter) == "29 electric 371 fuel"
  expect verdict(tab) == "Plug-in hybrid saves $2,348 over 10 years"
}

test "each kind of night has its own whole miles" {
  tab = open_choosing(Household { winter_loss: 30 })
  expect tab.has_text(css("#days"), "covers 9,448 miles on its battery and 3,797 on fuel.")
  expect bars(tab, :commute, :winter)
    == "Nights at home | 29 electric 7 fuel | Nights elsewhere | 0 electric 36 fuel | Doesn’t charge"
  expect verdict(tab) == "Plug-in hybrid saves $3,043 over 10 years"
}

test "a year of 2,204.496 electric miles isn't rounded twice" {
  tab = open_choosing(Household { winter_loss: 30, home_share: 21 })
  expect tab.has_text(css("#days"), "covers 2,204 miles on its battery and 11,041 on fuel.")
}

test "a day with two charges has whole miles too" {
  home = Household { winter_loss: 40, commute_miles: 80, commute_charges: 2, trip_stops: 1 }
  tab = open_household(home)
  expect bars(tab, :commute, :winter) == "50 electric 30 fuel"
  expect bars(tab, :trip, :winter) == "50 electric 350 fuel"
  expect tab.has_text(css("#days"), "covers 20,147 miles on its battery and 4,538 on fuel.")
  expect verdict(tab) == "Gasoline car saves $538 over 10 years"
}

test "a charge that rounds to no miles isn't said to be skipped" {
  pair = Comparison { home: Household { winter_loss: 80 } }.having(:car(:second, :range), 1)
  tab = open_comparison(pair)
  expect tab.has_text(css("#days"), "covers 267 miles on its battery and 12,978 on fuel.")
  expect tab.has_text(css("#days"), "or 0.2 in winter.")
  expect bars(tab, :commute, :winter) == "0 electric 36 fuel"
}

// Two charges of 29.82 miles last 59.64, and three last 89.46. Two of 31.5 last exactly 63.
test "a bar never says more electric miles than its charges last, and rounds the day just once" {
  (winter_loss, trip_stops, words) = each(
    (29, 0, "29 electric 371 fuel"),
    (29, 1, "59 electric 341 fuel"),
    (29, 2, "89 electric 311 fuel"),
    (25, 1, "63 electric 337 fuel"),
  )
  tab = open_household(Household { winter_loss, trip_stops })
  expect bars(tab, :trip, :winter) == words
}

test "a charge that lasts one mile is said to last 1 mile" {
  tab = open_tab("/")
  tab.click("Cars")
  tab.type("Plug-in hybrid: Electric range", "1")
  expect tab.has_text(css("#days"), "A charge lasts 1 mile, or 0.75 in winter.")
}

test "a year of one mile is said to be 1 mile" {
  home = Household { commute_miles: 0, other_miles: 0, trips: 1, trip_miles: 1 }
  tab = open_household(home)
  expect tab.texts(css("#days hgroup p")) == ["You drive 1 mile a year."]
  expect tab.has_text(css("#days"), "covers 1 mile on its battery and 0 on fuel.")
}

test "a long commute with charges at work and on trips has its bill, its miles and its advice" {
  tab = open_tab("/")
  tab.type("Daily commute", "80")
  tab.type("Charges on a commute", "2")
  tab.type("Charging stops on a trip", "2")
  tab.click("Energy")
  tab.type("Electricity at work", "10")
  tab.type("Electricity elsewhere", "50")
  tab.type("Share charged at home", "70")
  expect tab.texts(css("#verdict .paint-teal dd")) == ["$27,360", "$9,000", "$3,018", "$14,675"]
  expect verdict(tab) == "Plug-in hybrid saves $8,362 over 10 years"
  expect tab.has_text(css("#days"), "covers 21,499 miles on its battery and 3,186 on fuel.")
  expect bars(tab, :trip, :winter) == "94 electric 306 fuel"
  expect tab.is_visible("Charging only when it pays would save $3,611.")
}

test "two hybrids each choose their own charges, in either order" {
  tab = open_tab("/")
  tab.click("Cars")
  tab.click("The first car plugs in")
  tab.click("Energy")
  tab.type("Electricity at home", "25")
  tab.type("Share charged at home", "100")
  tab.click("Charge only when it pays")
  is_swapped = each(false, true)
  if is_swapped { tab.click("Swap cars") }
  (orange, teal) = if is_swapped { (2, 1) } else { (1, 2) }
  summaries = tab.texts(css("#days .summary"))
  expect summaries[orange - 1].starts_with("Plug-in hybrid (orange) covers 10,685 miles on its")
  expect summaries[teal - 1].starts_with("Plug-in hybrid (teal) covers 7,386 miles on its")

  // The only charges that are skipped are the teal car's, in winter.
  expect tab.count(css(".skipped")) == 3
  expect tab.texts(css(".kinds:nth-of-type({teal}) .season:last-child .skipped"))
    == ["Doesn’t charge", "Doesn’t charge", "Doesn’t charge"]
  expect tab.texts(css("#verdict .paint-orange .total")) == ["$43,986"]
  expect tab.texts(css("#verdict .paint-teal .total")) == ["$48,189"]
  expect verdict(tab) == "Plug-in hybrid (orange) saves $4,203 over 10 years"
}

test "a year that's all winter, with no day off, has just two bars" {
  tab = open_tab("/")
  tab.type("Commutes a week", "7")
  tab.type("Long trips a year", "10")
  tab.click("Energy")
  tab.type("Length of winter", "12")
  expect tab.texts(css("#days .when")) == ["Winter, 355 a year", "Winter, 10 a year"]
  expect tab.texts(css("#days .miles")) == ["31 electric 5 fuel", "31 electric 369 fuel"]
  expect tab.is_visible("You drive 16,780 miles a year.")
  expect tab.has_text(css("#days"), "covers 11,498 miles on its battery and 5,282 on fuel.")
  expect verdict(tab) == "Plug-in hybrid saves $2,600 over 10 years"
}

test "a hybrid with no range buys no electricity, and isn't said to skip a charge" {
  tab = open_tab("/")
  tab.click("Cars")
  tab.type("Plug-in hybrid: Electric range", "0")
  expect tab.has_text(css("#days"), "covers 0 miles on its battery and 13,245 on fuel.")
  expect tab.count(css(".skipped")) == 0
  expect tab.texts(css("#verdict .paint-teal dd"))[3] == "$0"
  expect verdict(tab) == "Gasoline car saves $1,201 over 10 years"
}
