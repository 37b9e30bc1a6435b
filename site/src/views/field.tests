import test_tabs { BrowserTab, css, open_tab }
import ../helpers { verdict }
import ../link
import ../rules/comparison { Comparison }

const cents_advice = "Enter cents, such as 13 for $0.13."
const percent_advice = "Enter a percent, such as 90."

test "an entry that would be misread is refused" with test_tabs {
  (topic, field, entry, kept) = each(
    ("Energy", "Electricity at home", "$0.13", "13"),
    ("Energy", "Electricity elsewhere", "0,115", "42"),
    ("Cars", "Plug-in hybrid: Resale value", "55%", "19,500"),
  )

  tab = open_tab("/")
  tab.click(topic)
  tab.type(field, entry)
  tab.press("enter")
  expect tab.value(field) == kept
}

test "a number is read with its field's own sign or with none, and with no other" (
  input: Input,
  pick: Size,
) {
  (limits, unit) = (input.limits(), labels.unit(input))
  value = limits.low + pick % (limits.high - limits.low + 1)
  (before, after) = (each("", "$"), each("", "%"))
  is_own = unit.show(value).starts_with(before) and unit.show(value).ends_with(after)
  is_under_a_cent = unit == :per_kwh and 0 < value < 10
  expect read_entry(" {before}{unit.digits(value)}{after} ", input)
    == if is_own and not is_under_a_cent { some(value) } else { none }
}

test "a comma is read only where the page would write one" (number: u16) {
  digits = Int(number).zero_pad(each(1..=5))
  for at in 0..=digits.size {
    entry = "{digits[..at]},{digits[at..]}"
    expect read_entry(entry, :car(:first, :price))
      == if entry == Int(number).with_commas() { some(Int(number)) } else { none }
  }
}

test "a price in dollars or a share as a fraction is refused, with advice" with test_tabs {
  (field, entry, advice, kept, unit) = each(
    ("Electricity at home", "0.13", cents_advice, "13", "¢/kWh"),
    ("Electricity at home", ".13", cents_advice, "13", "¢/kWh"),
    ("Electricity at home", "0.04", cents_advice, "13", "¢/kWh"),
    ("Electricity at home", "0.99", cents_advice, "13", "¢/kWh"),
    ("Electricity at work", "0.2", cents_advice, "42", "¢/kWh"),
    ("Electricity elsewhere", "0.5", cents_advice, "42", "¢/kWh"),
    ("Share charged at home", "0.9", percent_advice, "90", "%"),
    ("Winter range loss", "0.25", percent_advice, "25", "%"),
  )

  tab = open_tab("/")
  tab.click("Energy")
  tab.type(field, entry)
  expect verdict(tab) == "Plug-in hybrid saves $2,551 over 10 years"
  expect tab.texts(css(".entry [role=alert]")) == [advice]
  if each(false, true) { tab.press("enter") } else { tab.focus("Fuel price") }
  expect tab.value(field) == kept and tab.is_disabled("Undo")
  expect tab.is_visible("{advice} {field} is still {kept}{unit}.")
}

test "0, 1 and anything above are taken" with test_tabs {
  (field, entry, saving) = each(
    ("Electricity at home", "0", "Plug-in hybrid saves $7,239"),
    ("Electricity at home", "1", "Plug-in hybrid saves $6,878"),
    ("Electricity at home", "13.5", "Plug-in hybrid saves $2,371"),
    ("Share charged at home", "1", "Gasoline car saves $7,790"),
  )

  tab = open_tab("/")
  tab.click("Energy")
  tab.type(field, entry)
  tab.press("enter")
  expect tab.value(field) == entry and verdict(tab) == "{saving} over 10 years"
}

test "half a cent can still be linked, slid to and saved" with test_tabs {
  is_linked = each(false, true)
  half_a_cent = Comparison {}.having(:home(:home_price), 5)
  tab = open_tab(if is_linked { "/#{link.write(half_a_cent)}" } else { "/" })
  tab.click("Energy")
  if not is_linked {
    tab.type("Electricity at home slider", "5")
    tab.reload()
    tab.click("Energy")
  }

  tab.focus("Electricity at home")
  tab.focus("Fuel price")
  expect tab.value("Electricity at home") == "0.5" and not tab.has_text(css("body"), "Enter cents")
  expect verdict(tab) == "Plug-in hybrid saves $7,058 over 10 years"
}

// In ten-thousandths, so that some round to 0 and some to 1.
type Amount = Int where 0 <= it < 30_000

const near_the_ends: List<Int> = [0, 1, 400, 500, 4999, 5000, 9499, 9500, 9999, 10_000, 10_001]

test "an entry is taken to the nearest step, unless it's under one cent or one percent" (
  drawn: Amount,
) {
  for input in Comparison {}.inputs() {
    is_percent = input is :home(:home_share | :winter_loss)
    is_cents = input is :home(:home_price | :work_price | :away_price)
    for amount in near_the_ends + [drawn] {
      nearest = (amount * Int(10).pow(labels.unit(input).places) + 5000) / 10_000
      is_refused = ((is_cents or is_percent) and 0 < amount < 10_000) or not input.allows(nearest)
      plain = "{amount / 10_000}.{(amount % 10_000).zero_pad(4)}"
      signed = if is_percent { "{plain}%" } else { labels.unit(input).prefix + plain }
      for entry in [plain, signed, " 0{plain}00 ", plain.strip_prefix("0") else plain] {
        expect read_entry(entry, input) == if is_refused { none } else { some(nearest) }
      }
    }
  }
}

test "a dollar sign gets the range, 0.9% gets advice, and fuel can be 0.99" with test_tabs {
  tab = open_tab("/")
  tab.click("Energy")
  tab.type("Electricity at home", "$0.13")
  expect tab.texts(css(".entry [role=alert]")) == ["Enter 0 to 80¢/kWh."]
  tab.focus("Fuel price")
  expect tab.is_visible("Electricity at home can be 0 to 80¢/kWh, so it’s still 13¢/kWh.")
  tab.type("Share charged at home", "0.9%")
  expect tab.texts(css(".entry [role=alert]")) == [percent_advice]
  tab.type("Fuel price", "0.99")
  expect verdict(tab) == "Gasoline car saves $8,038 over 10 years"
}
