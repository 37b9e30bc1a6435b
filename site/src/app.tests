// The figures here are worked out in the comments of rules/costs.tests.
import random
import test_tabs { css, open_tab }
import ./helpers { example_verdict, open_comparison, verdict }
import ./rules/car { Car }
import ./rules/comparison { Comparison }
import ./rules/household { Household }
import ./rules/random_inputs
import ./rules/slow_model
import ./words/units { Unit }

with test_tabs

test "the first screen has the example's verdict and both bills" {
  tab = open_tab("/")
  expect verdict(tab) == example_verdict
  expect tab.texts(css("#verdict .total")) == ["$47,707", "$45,156"]
  expect tab.texts(css("#verdict .paint-orange dd")) == ["$21,677", "$9,000", "$17,030", "$0"]
  expect tab.texts(css("#verdict .paint-teal dd")) == ["$27,360", "$9,000", "$2,426", "$6,370"]
  expect tab.texts(css("#verdict small"))
    == ["Bought for $31,000, and sold for $9,323", "Bought for $37,500, and sold for $10,140"]
}

// The totals are $47,706.71 and $43,994.26.
test "a saving is the difference of the totals shown" {
  tab = open_comparison(Comparison {}.having(:home(:home_share), 100))
  expect tab.texts(css("#verdict .total")) == ["$47,707", "$43,994"]
  expect verdict(tab) == "Plug-in hybrid saves $3,713 over 10 years"
}

test "the headline, both charts and the table give one saving, in either order of the cars" {
  tab = open_tab("/")
  tab.click("Energy")
  tab.type("Winter range loss", "30")
  tab.type("Fuel price", "3.63")
  expect tab.texts(css("#verdict .total")) == ["$47,849", "$45,380"]
  if each(false, true) { tab.click("Swap cars") }
  tab.click("Year by year")
  expect tab.texts(css("#verdict .paint-orange .total")) == ["$47,849"]
  expect tab.texts(css("#verdict .paint-teal .total")) == ["$45,380"]
  expect verdict(tab) == "Plug-in hybrid saves $2,469 over 10 years"
  expect tab.texts(css(".caption")) == ["At 36 miles: Plug-in hybrid saves $2,469 over 10 years"]
  expect tab.texts(css("#years .ahead")) == ["Plug-in hybrid is ahead by $2,469."]
  expect tab.texts(css("#years tbody tr:nth-child(10) td:last-child")) == ["$2,469"]
}

test "the exact costs name the cheaper car when the totals shown are equal" {
  tab = open_tab("/")
  tab.click("Energy")
  tab.type("Winter range loss", "30")
  tab.click("Cars")
  tab.type("Plug-in hybrid: Price", "39,367")
  if each(false, true) { tab.click("Swap cars") }
  headline = "Plug-in hybrid saves less than $1 over 10 years"
  expect tab.texts(css("#verdict .total")) == ["$47,707", "$47,707"]
  expect verdict(tab) == headline
  expect tab.texts(css(".caption")) == ["At 36 miles: {headline}"]
  expect tab.texts(css("#years .ahead")) == ["Plug-in hybrid is ahead by less than $1."]
}

// At $2.00, the fuel costs $9,461 and $1,348, and the totals are $40,138 and $44,078.
test "cheap fuel turns the verdict, whether it's typed or slid" {
  tab = open_tab("/")
  tab.click("Energy")
  (target, text) = each(("Fuel price", "2"), ("Fuel price slider", "200"))
  tab.type(target, text)
  expect verdict(tab) == "Gasoline car saves $3,940 over 10 years"
  tab.press("enter")
  expect tab.value("Fuel price") == "2.00" and tab.value("Fuel price slider") == "200"
}

test "a second charge has the price at work, in either order of the cars" {
  tab = open_tab("/")
  tab.type("Daily commute", "80")
  tab.type("Charges on a commute", "2")
  tab.click("Energy")
  if each(false, true) { tab.click("Swap cars") }
  expect verdict(tab) == "Plug-in hybrid saves $755 over 10 years"
  expect tab.texts(css("#verdict .paint-teal dd"))[2..] == ["$3,456", "$21,844"]
  expect tab.texts(css("#verdict .paint-teal .total")) == ["$61,660"]
  expect tab.texts(css(".entry .ties"))[2..5]
    == ["Tie near 44.1¢/kWh", "Tie near 59.8¢/kWh", "Tie near 84%"]
  expect tab.is_visible("Of your overnight charging")
}

test "a free charge at work supplies half of a commute that one charge would cover" {
  tab = open_tab("/")
  tab.type("Charges on a commute", "2")
  tab.click("Energy")
  tab.type("Share charged at home", "100")
  tab.type("Electricity at work", "0")
  expect tab.texts(css("#verdict .paint-teal dd"))[3] == "$3,140"
  expect verdict(tab) == "Plug-in hybrid saves $6,152 over 10 years"
}

test "the price at work can be solved for a tie" {
  tab = open_tab("/")
  tab.type("Daily commute", "80")
  tab.type("Charges on a commute", "2")
  tab.click("Energy")
  expect tab.value("Electricity at work") == "42" and tab.is_visible("At public chargers")
  tab.type("Electricity at work", "0")
  expect verdict(tab) == "Plug-in hybrid saves $15,854 over 10 years"
  expect tab.texts(css(".entry .ties"))[2] == "Tie near 44.1¢/kWh"
}

test "the bills, the ties and the charts follow the switch" {
  tab = open_tab("/")
  tab.click("Energy")
  tab.click("Charge only when it pays")
  expect verdict(tab) == "Plug-in hybrid saves $3,221 over 10 years"
  expect tab.texts(css("#verdict .total")) == ["$47,707", "$44,486"]
  expect tab.texts(css(".tile strong"))[1..] == ["Tie near $2.75/gal", "Tie near 24%"]
  expect tab.texts(css(".caption")) == ["At 36 miles: Plug-in hybrid saves $3,221 over 10 years"]
  expect tab.has_text(css("#years .readout"), "Plug-in hybrid $44,486")
  tab.type("Share charged at home", "50")
  expect verdict(tab) == "Plug-in hybrid saves $1,256 over 10 years"
  tab.click("Charge only when it pays")
  expect verdict(tab) == "Gasoline car saves $2,097 over 10 years"
}

test "the fuel price can have two ties, in either order of the cars" {
  var pair = Comparison { home: Household { only_when_it_pays: true, home_share: 100 } }
  pair.first.mpg = 500
  pair.second = Car { ..pair.second, price: 31_000, resale: 17_000, upkeep: 850 }
  tab = open_comparison(pair)
  tab.click("Solve for Fuel price")
  if each(false, true) { tab.click("Swap cars") }
  expect verdict(tab) == "Plug-in hybrid saves $2,402 over 10 years"
  expect tab.texts(css(".tile[aria-pressed=true] strong"))
    == ["Tie near $0.60/gal", "Tie near $2.38/gal"]
  expect tab.texts(css(".findings b")) == ["Plug-in hybrid", "Gasoline car", "Plug-in hybrid"]
}

test "a refused entry leaves the value that was there before the typing began" {
  tab = open_tab("/")
  tab.type("Daily commute", "50")
  tab.type("Daily commute", each("500", "", "50x"))
  expect tab.is_visible("Enter 0 to 200 miles.")
  expect verdict(tab) == example_verdict
  tab.focus("Long trips a year")
  expect tab.value("Daily commute") == "36"
  expect tab.is_visible("Daily commute can be 0 to 200 miles, so it’s still 36 miles.")
}

test "two cars with the same numbers cost the same" {
  tab = open_tab("/")
  tab.click("Cars")
  tab.type("Name of the second car", "Twin")
  expect tab.is_visible("Twin: Electric range")
  tab.click("The second car plugs in")
  expect not tab.is_visible("Twin: Electric range")
  tab.type("Twin: Price", "31,000")
  tab.type("Twin: Resale value", "$17000")
  tab.type("Twin: Fuel economy", "28")
  expect verdict(tab) == "Both cars cost the same over 10 years"
}

test "a resale value above the price is counted as the price, and says so" {
  tab = open_tab("/")
  tab.click("Cars")
  tab.type("Gasoline car: Price", "10000")
  expect tab.is_visible("That’s more than its price, so it’s counted as its price.")
  expect tab.texts(css("#verdict dd"))[0] == "$0"
}

test "the whole page draws with every input at an end of its range" {
  set_time_limit(120s)
  is_highest = each(false, true)
  var pair = Comparison { home: Household { only_when_it_pays: each(false, true) } }
  for input in Comparison {}.inputs() {
    pair = pair.having(input, if is_highest { input.limits().high } else { input.limits().low })
  }

  tab = open_comparison(pair)
  choices = tab.texts(css("option"))
  expect choices.size == 26
  for choice in choices {
    tab.type(css("select"), choice)
    expect tab.count(css(".chart")) == 2 and tab.count(css("#days .summary")) == 2
  }
}

// Each year, 35,940 electric miles cost $5.40 each and 130,660 fuel miles cost $2. In Money, the
// total is over 2^53, and so too large for one of JavaScript's plain numbers.
test "the dearest car that can be entered has an exact bill" {
  var pair = Comparison {}
  for input in Comparison {}.inputs() {
    is_less_dearer = input is :home(:home_share) | :car(_, :resale | :mpg)
    pair = pair.having(input, if is_less_dearer { input.limits().low } else { input.limits().high })
  }

  tab = open_comparison(pair)
  expect tab.texts(css("#verdict .paint-teal dd"))
    == ["$150,000", "$200,000", "$5,226,400", "$3,881,520"]
  expect tab.texts(css("#verdict .total")) == ["$7,014,000", "$9,457,920"]
  expect tab.count(css(".chart")) == 2
}

test "the bills and the miles match the slow model, for numbers from all over their ranges" {
  set_time_limit(120s)
  var rng = random.new(each(1..=20))
  var pair = Comparison { home: Household { only_when_it_pays: each(false, true) } }
  pair.first.plugs_in = rng.below(2) == 0
  random_inputs.draw(edit pair, pair.inputs(), edit rng)
  tab = open_comparison(pair)
  (home, years) = (pair.home, F64(pair.home.years_kept) / 10.0)
  for i, car in [pair.first, pair.second] {
    year = slow_model.drive_year(car, home)
    amounts = [
      slow_model.lost_dollars(home.years_kept, car, home),
      F64(car.upkeep) * years,
      year.fuel_dollars(car, home) * years,
      year.charging_dollars(home) * years,
    ]
    lines = tab.texts(css("#verdict article:nth-child({i + 1}) dd"))
    for line, amount in amounts {
      expect Unit.dollars.parse(lines[line]) is some(shown)
        and (F64(shown.value) - amount).abs() < 1.0
    }

    if car.plugs_in {
      on_battery = in_whole_miles(year.electric_miles)
      electric = if on_battery == 1 { "1 mile" } else { "{on_battery.with_commas()} miles" }
      fuel = (in_whole_miles(year.electric_miles + year.fuel_miles) - on_battery).with_commas()
      expect tab.texts(css("#days .summary"))[i]
        .contains("covers {electric} on its battery and {fuel} on fuel.")
    }
  }
}

// The model's miles are whole ten-thousandths, but for a float's error.
fn in_whole_miles(miles: F64) -> Int {
  exact = (miles * 10_000.0).round().to_int() else panic("a year's miles are finite")
  (exact + 5000) / 10_000
}

test "the page fits a phone, and keeps the verdict in sight of the sliders" {
  tab = open_tab("/")
  tab.resize(360, 700)
  tab.click("Year by year")
  tab.click("Cars")
  tab.type("Name of the second car", "W".repeat(30))
  expect not tab.overflows_horizontally(css("html"))
  answer = tab.bounding_box(css(".running-answer"))
  expect answer.y > 0.0 and answer.y + answer.height <= 700.0
}

// The first size is a laptop's at a zoom of 150%.
test "that verdict never covers the control that has the focus" {
  set_time_limit(120s)
  (width, height) = each((853, 480), (360, 700))
  tab = open_tab("/")
  tab.resize(width, height)
  tab.click("Cars")
  tab.press("tab")  // This stops on the whole panel, which is taller than the window.
  for _ in 0..tab.count(css(".fields :is(input, button)")) {
    tab.press("tab")
    expect not tab.bounding_box(css(":focus")).overlaps(tab.bounding_box(css(".running-answer")))
  }
}

test "random use never breaks the page" {
  set_time_limit(120s)
  open_tab("/").run_random_steps(150)
}

test "both bills' bars are drawn to one scale" {
  tab = open_tab("/")
  orange = tab.bounding_box(css("#verdict .paint-orange dd:first-of-type .bar"))
  teal = tab.bounding_box(css("#verdict .paint-teal dd:first-of-type .bar"))
  expect (orange.width / teal.width - 21_677.0 / 27_360.0).abs() < 0.001
}

// The hybrid's price of $2 puts a trip's tie at 1 mile.
test "every unit on the page is singular for exactly 1, and plural for any other number" {
  count = each(1, 2, 21)
  first = Car { plugs_in: false, price: 0, resale: 0, upkeep: 0, mpg: 50 }
  second = Car { ..first, plugs_in: true, price: 2, mpg: 800, range: count }
  home = Household {
    commute_miles: 0,
    other_miles: 0,
    trips: 1,
    trip_miles: count,
    fuel_price: 1000,
    years_kept: 10,
  }

  tab = open_comparison(Comparison { home, first, second })
  tab.click("Year by year")
  tab.type(css("select"), "Length of a trip")
  for sentence in tab.texts(css("main :is(p, li, h2, small, strong, td)")) {
    words = sentence.words().list()
    for i in 1..words.size {
      if Unit.miles.parse(words[i - 1]) is none { continue }
      noun = " " + words[i].replace(".", "").replace(",", "").replace(":", "")
      unit = Unit.all.first_where(unit => noun == unit.one or noun == unit.many) else continue
      expect noun == if words[i - 1] == "1" { unit.one } else { unit.many }
    }
  }

  expect tab.is_visible("At 1 mile you’d drive 1 mile a year.")
}
