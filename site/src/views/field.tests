import test_tabs { css, open_tab }
import ../helpers { example_verdict, link_to, verdict }
import ../rules/comparison { Comparison }

with test_tabs

const cents_advice = "Enter cents, such as 13 for $0.13."
const percent_advice = "Enter a percent, such as 90."

test "an entry that would be misread is refused" {
  (topic, field, entry, kept) = each(
    ("Energy", "Electricity at home", "$0.13", "13"),
    ("Energy", "Electricity elsewhere", "0,115", "42"),
    ("Cars", "Plug-in hybrid: Resale value", "55%", "19,500"),
  )

  tab = open_tab("/")
  tab.click(topic)
  tab.type(field, entry)
  tab.press("enter")
  expect tab.value(field) == kept
}

test "a price in dollars or a share as a fraction is refused, with advice" {
  (field, entry, advice, kept, unit) = each(
    ("Electricity at home", "0.13", cents_advice, "13", "¢/kWh"),
    ("Electricity at home", ".13", cents_advice, "13", "¢/kWh"),
    ("Electricity at home", "0.04", cents_advice, "13", "¢/kWh"),
    ("Electricity at home", "0.99", cents_advice, "13", "¢/kWh"),
    ("Electricity at work", "0.2", cents_advice, "42", "¢/kWh"),
    ("Electricity elsewhere", "0.5", cents_advice, "42", "¢/kWh"),
    ("Share charged at home", "0.9", percent_advice, "90", "%"),
    ("Winter range loss", "0.25", percent_advice, "25", "%"),
  )

  tab = open_tab("/")
  tab.click("Energy")
  tab.type(field, entry)
  expect verdict(tab) == example_verdict
  expect tab.texts(css(".entry [role=alert]")) == [advice]
  if each(false, true) { tab.press("enter") } else { tab.focus("Fuel price") }
  expect tab.value(field) == kept and tab.is_disabled("Undo")
  expect tab.is_visible("{advice} {field} is still {kept}{unit}.")
}

test "0, 1 and anything above are taken" {
  (field, entry, saving) = each(
    ("Electricity at home", "0", "Plug-in hybrid saves $7,239"),
    ("Electricity at home", "1", "Plug-in hybrid saves $6,878"),
    ("Electricity at home", "13.5", "Plug-in hybrid saves $2,371"),
    ("Share charged at home", "1", "Gasoline car saves $7,790"),
  )

  tab = open_tab("/")
  tab.click("Energy")
  tab.type(field, entry)
  tab.press("enter")
  expect tab.value(field) == entry and verdict(tab) == "{saving} over 10 years"
}

test "half a cent can still be linked, slid to and saved" {
  is_linked = each(false, true)
  half_a_cent = Comparison {}.having(:home(:home_price), 5)
  tab = open_tab(if is_linked { link_to(half_a_cent) } else { "/" })
  tab.click("Energy")
  if not is_linked {
    tab.type("Electricity at home slider", "5")
    tab.reload()
    tab.click("Energy")
  }

  tab.focus("Electricity at home")
  tab.focus("Fuel price")
  expect tab.value("Electricity at home") == "0.5" and not tab.has_text(css("body"), "Enter cents")
  expect verdict(tab) == "Plug-in hybrid saves $7,058 over 10 years"
}

test "a dollar sign gets the range, 0.9% gets advice, and fuel can be 0.99" {
  tab = open_tab("/")
  tab.click("Energy")
  tab.type("Electricity at home", "$0.13")
  expect tab.texts(css(".entry [role=alert]")) == ["Enter 0 to 80¢/kWh."]
  tab.focus("Fuel price")
  expect tab.is_visible("Electricity at home can be 0 to 80¢/kWh, so it’s still 13¢/kWh.")
  tab.type("Share charged at home", "0.9%")
  expect tab.texts(css(".entry [role=alert]")) == [percent_advice]
  tab.type("Fuel price", "0.99")
  expect verdict(tab) == "Gasoline car saves $8,038 over 10 years"
}

test "a refused entry leaves the value that was there before the typing began" {
  tab = open_tab("/")
  tab.type("Daily commute", "50")
  tab.type("Daily commute", each("500", "", "50x"))
  expect tab.is_visible("Enter 0 to 200 miles.")
  expect verdict(tab) == example_verdict
  tab.focus("Long trips a year")
  expect tab.value("Daily commute") == "36"
  expect tab.is_visible("Daily commute can be 0 to 200 miles, so it’s still 36 miles.")
}
