// Tests of the page as a whole. A test of one view goes beside that view, in views/.
import random
import test_tabs { css, open_tab }
import ./helpers { open_comparison, verdict }
import ./rules/car { Car }
import ./rules/comparison { Comparison }
import ./rules/household { Household }
import ./rules/random_inputs
import ./rules/slow_model
import ./words/units { Unit }

with test_tabs

test "README.md's example runs as shown" {
  tab = open_tab("/")
  tab.type("Daily commute", "30")
  tab.click("Cars")
  tab.type("Plug-in hybrid: Price", "36,000")
  tab.click("Energy")
  tab.type("Fuel price", "3.20")
  expect tab.texts(css("#verdict .total")) == ["$44,032", "$41,979"]
  expect verdict(tab) == "Plug-in hybrid saves $2,053 over 10 years"
  tab.click(css("button.link", text: "Tie near $2.63/gal"))
  expect verdict(tab) == "Gasoline car saves $1 over 10 years"
  tab.click("Solve for Fuel price")
  expect tab.is_visible("Plug-in hybrid is cheaper from $2.64 to $10.00/gal.")
}

test "the headline, both charts and the table give one saving, in either order of the cars" {
  tab = open_tab("/")
  tab.click("Energy")
  tab.type("Winter range loss", "30")
  tab.type("Fuel price", "3.63")
  expect tab.texts(css("#verdict .total")) == ["$47,849", "$45,380"]
  if each(false, true) { tab.click("Swap cars") }
  tab.click("Year by year")
  expect tab.texts(css("#verdict .paint-orange .total")) == ["$47,849"]
  expect tab.texts(css("#verdict .paint-teal .total")) == ["$45,380"]
  expect verdict(tab) == "Plug-in hybrid saves $2,469 over 10 years"
  expect tab.texts(css(".caption")) == ["At 36 miles: Plug-in hybrid saves $2,469 over 10 years"]
  expect tab.texts(css("#years .ahead")) == ["Plug-in hybrid is ahead by $2,469."]
  expect tab.texts(css("#years tbody tr:nth-child(10) td:last-child")) == ["$2,469"]
}

test "the exact costs name the cheaper car when the totals shown are equal" {
  tab = open_tab("/")
  tab.click("Energy")
  tab.type("Winter range loss", "30")
  tab.click("Cars")
  tab.type("Plug-in hybrid: Price", "39,367")
  if each(false, true) { tab.click("Swap cars") }
  headline = "Plug-in hybrid saves less than $1 over 10 years"
  expect tab.texts(css("#verdict .total")) == ["$47,707", "$47,707"]
  expect verdict(tab) == headline
  expect tab.texts(css(".caption")) == ["At 36 miles: {headline}"]
  expect tab.texts(css("#years .ahead")) == ["Plug-in hybrid is ahead by less than $1."]
}

test "the bills, the ties and the charts follow the switch" {
  tab = open_tab("/")
  tab.click("Energy")
  tab.click("Charge only when it pays")
  expect verdict(tab) == "Plug-in hybrid saves $3,221 over 10 years"
  expect tab.texts(css("#verdict .total")) == ["$47,707", "$44,486"]
  expect tab.texts(css(".tile strong"))[1..] == ["Tie near $2.75/gal", "Tie near 24%"]
  expect tab.texts(css(".caption")) == ["At 36 miles: Plug-in hybrid saves $3,221 over 10 years"]
  expect tab.has_text(css("#years .readout"), "Plug-in hybrid $44,486")
  tab.type("Share charged at home", "50")
  expect verdict(tab) == "Plug-in hybrid saves $1,256 over 10 years"
  tab.click("Charge only when it pays")
  expect verdict(tab) == "Gasoline car saves $2,097 over 10 years"
}

test "the whole page draws with every input at an end of its range" {
  set_time_limit(120s)
  is_highest = each(false, true)
  var pair = Comparison { home: Household { only_when_it_pays: each(false, true) } }
  for input in Comparison {}.inputs() {
    pair = pair.having(input, if is_highest { input.limits().high } else { input.limits().low })
  }

  tab = open_comparison(pair)
  choices = tab.texts(css("option"))
  expect choices.size == 26
  for choice in choices {
    tab.type(css("select"), choice)
    expect tab.count(css(".chart")) == 2 and tab.count(css("#days .summary")) == 2
  }
}

test "the bills and the miles match the slow model, for numbers from all over their ranges" {
  set_time_limit(120s)
  var rng = random.new(each(1..=20))
  var pair = Comparison { home: Household { only_when_it_pays: each(false, true) } }
  pair.first.plugs_in = rng.below(2) == 0
  random_inputs.draw(edit pair, pair.inputs(), edit rng)
  tab = open_comparison(pair)
  (home, years) = (pair.home, F64(pair.home.years_kept) / 10.0)
  for i, car in [pair.first, pair.second] {
    year = slow_model.drive_year(car, home)
    amounts = [
      slow_model.lost_dollars(home.years_kept, car, home),
      F64(car.upkeep) * years,
      year.fuel_dollars(car, home) * years,
      year.charging_dollars(home) * years,
    ]
    lines = tab.texts(css("#verdict article:nth-child({i + 1}) dd"))
    for line, amount in amounts {
      expect Unit.dollars.parse(lines[line]) is some(shown)
        and (F64(shown.value) - amount).abs() < 1.0
    }

    if car.plugs_in {
      on_battery = in_whole_miles(year.electric_miles)
      electric = if on_battery == 1 { "1 mile" } else { "{on_battery.with_commas()} miles" }
      fuel = (in_whole_miles(year.electric_miles + year.fuel_miles) - on_battery).with_commas()
      expect tab.texts(css("#days .summary"))[i]
        .contains("covers {electric} on its battery and {fuel} on fuel.")
    }
  }
}

// The model's miles are whole ten-thousandths, but for a float's error.
fn in_whole_miles(miles: F64) -> Int {
  exact = (miles * 10_000.0).round().to_int() else panic("a year's miles are finite")
  (exact + 5000) / 10_000
}

test "the page fits a phone, and keeps the verdict in sight of the sliders" {
  tab = open_tab("/")
  tab.resize(360, 700)
  tab.click("Year by year")
  tab.click("Cars")
  tab.type("Name of the second car", "W".repeat(30))
  expect not tab.overflows_horizontally(css("html"))
  answer = tab.bounding_box(css(".running-answer"))
  expect answer.y > 0.0 and answer.y + answer.height <= 700.0
}

// The first size is a laptop's at a zoom of 150%.
test "that verdict never covers the control that has the focus" {
  set_time_limit(120s)
  (width, height) = each((853, 480), (360, 700))
  tab = open_tab("/")
  tab.resize(width, height)
  tab.click("Cars")
  tab.press("tab")  // This stops on the whole panel, which is taller than the window.
  for _ in 0..tab.count(css(".fields :is(input, button)")) {
    tab.press("tab")
    expect not tab.bounding_box(css(":focus")).overlaps(tab.bounding_box(css(".running-answer")))
  }
}

test "random use never breaks the page" {
  set_time_limit(120s)
  open_tab("/").run_random_steps(150)
}

// The hybrid's price of $2 puts a trip's tie at 1 mile.
test "every unit on the page is singular for exactly 1, and plural for any other number" {
  count = each(1, 2, 21)
  first = Car { plugs_in: false, price: 0, resale: 0, upkeep: 0, mpg: 50 }
  second = Car { ..first, plugs_in: true, price: 2, mpg: 800, range: count }
  home = Household {
    commute_miles: 0,
    other_miles: 0,
    trips: 1,
    trip_miles: count,
    fuel_price: 1000,
    years_kept: 10,
  }

  tab = open_comparison(Comparison { home, first, second })
  tab.click("Year by year")
  tab.type(css("select"), "Length of a trip")
  for sentence in tab.texts(css("main :is(p, li, h2, small, strong, td)")) {
    words = sentence.words().list()
    for i in 1..words.size {
      if Unit.miles.parse(words[i - 1]) is none { continue }
      noun = " " + words[i].replace(".", "").replace(",", "").replace(":", "")
      unit = Unit.all.first_where(unit => noun == unit.one or noun == unit.many) else continue
      expect noun == if words[i - 1] == "1" { unit.one } else { unit.many }
    }
  }

  expect tab.is_visible("At 1 mile you’d drive 1 mile a year.")
}
