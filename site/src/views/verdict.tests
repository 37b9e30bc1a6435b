// The example's figures are worked out in the comments of rules/costs.tests.
import test_tabs { css, open_tab }
import ../helpers { example_verdict, open_comparison, verdict }

with test_tabs

test "the first screen has the example's verdict and both bills" {
  tab = open_tab("/")
  expect verdict(tab) == example_verdict
  expect tab.texts(css("#verdict .total")) == ["$47,707", "$45,156"]
  expect tab.texts(css("#verdict .paint-orange dd")) == ["$21,677", "$9,000", "$17,030", "$0"]
  expect tab.texts(css("#verdict .paint-teal dd")) == ["$27,360", "$9,000", "$2,426", "$6,370"]
  expect tab.texts(css("#verdict small"))
    == ["Bought for $31,000, and sold for $9,323", "Bought for $37,500, and sold for $10,140"]
}

// The totals are $47,706.71 and $43,994.26.
test "a saving is the difference of the totals shown" {
  tab = open_comparison(Comparison {}.having(:home(:home_share), 100))
  expect tab.texts(css("#verdict .total")) == ["$47,707", "$43,994"]
  expect verdict(tab) == "Plug-in hybrid saves $3,713 over 10 years"
}

// At $2.00, the fuel costs $9,461 and $1,348, and the totals are $40,138 and $44,078.
test "cheap fuel turns the verdict, whether it's typed or slid" {
  tab = open_tab("/")
  tab.click("Energy")
  (target, text) = each(("Fuel price", "2"), ("Fuel price slider", "200"))
  tab.type(target, text)
  expect verdict(tab) == "Gasoline car saves $3,940 over 10 years"
  tab.press("enter")
  expect tab.value("Fuel price") == "2.00" and tab.value("Fuel price slider") == "200"
}

test "a second charge has the price at work, in either order of the cars" {
  tab = open_tab("/")
  tab.type("Daily commute", "80")
  tab.type("Charges on a commute", "2")
  tab.click("Energy")
  if each(false, true) { tab.click("Swap cars") }
  expect verdict(tab) == "Plug-in hybrid saves $755 over 10 years"
  expect tab.texts(css("#verdict .paint-teal dd"))[2..] == ["$3,456", "$21,844"]
  expect tab.texts(css("#verdict .paint-teal .total")) == ["$61,660"]
  expect tab.texts(css(".entry .ties"))[2..5]
    == ["Tie near 44.1¢/kWh", "Tie near 59.8¢/kWh", "Tie near 84%"]
  expect tab.is_visible("Of your overnight charging")
}

test "a free charge at work supplies half of a commute that one charge would cover" {
  tab = open_tab("/")
  tab.type("Charges on a commute", "2")
  tab.click("Energy")
  tab.type("Share charged at home", "100")
  tab.type("Electricity at work", "0")
  expect tab.texts(css("#verdict .paint-teal dd"))[3] == "$3,140"
  expect verdict(tab) == "Plug-in hybrid saves $6,152 over 10 years"
}

test "two cars with the same numbers cost the same" {
  tab = open_tab("/")
  tab.click("Cars")
  tab.type("Name of the second car", "Twin")
  expect tab.is_visible("Twin: Electric range")
  tab.click("The second car plugs in")
  expect not tab.is_visible("Twin: Electric range")
  tab.type("Twin: Price", "31,000")
  tab.type("Twin: Resale value", "$17000")
  tab.type("Twin: Fuel economy", "28")
  expect verdict(tab) == "Both cars cost the same over 10 years"
}

// Each year, 35,940 electric miles cost $5.40 each and 130,660 fuel miles cost $2. In Money, the
// total is over 2^53, and so too large for one of JavaScript's plain numbers.
test "the dearest car that can be entered has an exact bill" {
  var pair = Comparison {}
  for input in Comparison {}.inputs() {
    is_less_dearer = input is :home(:home_share) | :car(_, :resale | :mpg)
    pair = pair.having(input, if is_less_dearer { input.limits().low } else { input.limits().high })
  }

  tab = open_comparison(pair)
  expect tab.texts(css("#verdict .paint-teal dd"))
    == ["$150,000", "$200,000", "$5,226,400", "$3,881,520"]
  expect tab.texts(css("#verdict .total")) == ["$7,014,000", "$9,457,920"]
  expect tab.count(css(".chart")) == 2
}

test "both bills' bars are drawn to one scale" {
  tab = open_tab("/")
  orange = tab.bounding_box(css("#verdict .paint-orange dd:first-of-type .bar"))
  teal = tab.bounding_box(css("#verdict .paint-teal dd:first-of-type .bar"))
  expect (orange.width / teal.width - 21_677.0 / 27_360.0).abs() < 0.001
}
