import codec
import test_tabs { BrowserTab, css, open_tab }
import ./helpers { verdict, verdict_selector }

with test_tabs

test "swapping the cars moves their columns, and changes no figure or drawing" {
  tab = open_tab("/")
  tab.type(css("select"), "Plug-in hybrid: Price")
  figures =
    css("{verdict_selector}, .entry .ties, .tile strong, .findings li, .caption, #days .miles")
  texts = tab.texts(figures)
  lines = ["#tipping polyline.paint-teal", "#years polyline.paint-teal"]
  drawings = lines.map(line => tab.attribute(css(line), "points"))

  tab.click("Swap cars")
  expect tab.texts(css("#verdict h3 b")) == ["Plug-in hybrid", "Gasoline car"]
  expect tab.texts(css("#verdict .total")) == ["$45,156", "$47,707"]
  expect tab.texts(figures) == texts
  expect lines.map(line => tab.attribute(css(line), "points")) == drawings
}

test "swapping two hybrids changes no finding, whichever input is solved" {
  set_time_limit(120s)
  tab = open_tab("/")
  tab.click("Cars")
  tab.click("The first car plugs in")
  figures = css("{verdict_selector}, .tile strong, .findings li, .caption, #years .tie-mark")
  for choice in tab.texts(css("option")) {
    tab.type(css("select"), choice)
    (texts, ties) = (tab.texts(figures), tab.texts(css(".paint-teal .entry .ties")))
    tab.click("Swap cars")
    expect tab.texts(figures) == texts
    expect ties.size == 6 and tab.texts(css(".paint-teal .entry .ties")) == ties
  }
}

test "a burst of typing is one step to undo, and a refused entry is none" {
  tab = open_tab("/")
  expect tab.is_disabled("Undo")
  for text in ["1", "12", "120"] { tab.type("Daily commute", text) }
  for text in ["9", "99"] { tab.type("Long trips a year", text) }
  tab.click("Undo")
  expect tab.value("Daily commute") == "36" and tab.value("Long trips a year") == "6"
  expect tab.is_disabled("Undo")
}

test "Undo takes back a reset, a tie and a slide, one at a time" {
  tab = open_tab("/")
  tab.type("Daily commute slider", "80")
  tab.click(css("button.link", text: "Tie near 21 miles"))
  tab.click("Reset")
  tab.click("Replace")
  for miles in ["36", "21", "80"] {
    expect tab.value("Daily commute") == miles
    tab.click("Undo")
  }

  expect tab.is_disabled("Undo") and tab.is_disabled("Reset")
}

test "entries outlast a reload" {
  tab = open_tab("/")
  tab.type("Daily commute", "80")
  tab.reload()
  expect tab.value("Daily commute") == "80"
}

test "the switch and the price at work are saved, shared, reset and undone" {
  tab = open_tab("/")
  tab.click("Energy")
  tab.click("Charge only when it pays")
  tab.type("Electricity at work", "12.5")
  tab.click("Copy link")
  friend = open_tab("/#{(tab.copied() else "").cut('#').1 else ""}", browser: "phone")
  for other in [friend, open_tab("/")] {
    other.click("Energy")
    expect charging_inputs(other) == (true, "12.5")
  }

  tab.click("Reset")
  tab.click("Replace")
  expect charging_inputs(tab) == (false, "42")
  for (is_on, price) in [(true, "12.5"), (true, "42"), (false, "42")] {
    tab.click("Undo")
    expect charging_inputs(tab) == (is_on, price)
  }
}

fn charging_inputs(tab: BrowserTab) -> (Bool, Text) {
  (tab.is_checked("Charge only when it pays"), tab.value("Electricity at work"))
}

test "two tabs share their entries, and one's Undo can't erase the other's" {
  (one, other) = (open_tab("/"), open_tab("/"))
  one.type("Daily commute", "70")
  one.press("enter")
  one.type("Daily commute", "80")
  other.type("Long trips a year", "9")
  expect one.value("Long trips a year") == "9" and other.value("Daily commute") == "80"
  expect one.is_disabled("Undo")
}

test "a tab that missed another's entry doesn't erase it, by an entry or by Undo" {
  tab = open_tab("/")
  tab.type("Long trips a year slider", "7")
  tab.store(:local, "comparison", `{"home": {"commute_miles": 80, "trips": 7}}`, is_heard: false)
  (enters, undoes) = each((true, false), (false, true), (true, true))
  if enters { tab.type("Long trips a year", "9") }
  if undoes { tab.click("Undo") }
  tab.reload()
  expect tab.value("Daily commute") == "80"
  expect tab.value("Long trips a year") == if undoes { "7" } else { "9" }
}

test "entries still work when they can't be saved, and the page says so" {
  tab = open_tab("/")
  tab.type("Daily commute slider", "8")
  tab.set_storage_full(true)
  tab.type("Daily commute slider", "180")
  tab.type("Long trips a year slider", "19")
  expect tab.value("Daily commute") == "180" and tab.value("Long trips a year") == "19"
  expect tab.has_text(css("[role=alert]"), "couldn't be saved")
  tab.click("Undo")
  expect tab.value("Daily commute") == "180" and tab.value("Long trips a year") == "6"
}

test "saved numbers are used only if they're within range" {
  (miles, shown) = each((200, "200"), (201, "36"))
  tab = open_tab("/")
  tab.store(:local, "comparison", "\{\"home\": \{\"commute_miles\": {miles}}}")
  tab.reload()
  expect tab.value("Daily commute") == shown
}

// This is as the page wrote it before work had a price of its own.
const old_numbers = `{"home":{"commute_miles":80,"commute_days":5,"commute_charges":2,`
  + `"other_miles":15,"trips":6,"trip_miles":400,"trip_stops":0,"fuel_price":360,`
  + `"home_price":130,"away_price":300,"home_share":90,"winter_months":4,"winter_loss":25,`
  + `"years_kept":100,"resale_year":5},"first":{"name":"","plugs_in":false,"price":31000,`
  + `"resale":17000,"upkeep":900,"mpg":280,"range":42,"consumption":340},"second":{"name":"",`
  + `"plugs_in":true,"price":37500,"resale":19500,"upkeep":900,"mpg":380,"range":42,`
  + `"consumption":340},"is_swapped":false}`

test "old numbers pay their price elsewhere at work, which then stays put" {
  tab = open_tab("/")
  if each(true, false) {
    tab.visit("/#{codec.base64_url(old_numbers)}")
  } else {
    tab.store(:local, "comparison", old_numbers)
    tab.reload()
  }

  tab.click("Energy")
  expect tab.value("Electricity at work") == "30" and not tab.is_checked("Charge only when it pays")
  expect verdict(tab) == "Plug-in hybrid saves $5,578 over 10 years"
  tab.type("Electricity elsewhere", "50")
  expect tab.value("Electricity at work") == "30"
  tab.reload()
  tab.click("Energy")
  expect tab.value("Electricity at work") == "30" and tab.value("Electricity elsewhere") == "50"
}
