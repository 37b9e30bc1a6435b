import test_tabs { css, open_tab }

with test_tabs

test "each car says what share of its value it loses a year" {
  tab = open_tab("/")
  tab.click("Cars")
  expect tab.texts(css(".resale"))
    == ["Loses 11% of its value a year.", "Loses 12% of its value a year."]
  tab.type("Age for resale values", "15")
  tab.type("Gasoline car: Resale value", "500")
  expect tab.texts(css(".paint-orange .resale")) == ["Loses 24% of its value a year."]
}

test "a resale value of $0 gets a warning instead, and still loses the whole price" {
  tab = open_tab("/")
  tab.click("Cars")
  tab.type("Age for resale values", "15")
  tab.type("Gasoline car: Resale value", "0")
  expect tab.texts(css(".paint-orange .resale")) == [
    "At $0 it's counted as worthless from the day you buy it. "
      + "Enter what it would fetch, even as scrap.",
  ]
  expect tab.texts(css("#verdict dd"))[0] == "$31,000"
}

test "a resale value at the price loses 0%, and one above it has only its warning" {
  (price, resale, note) = each(
    ("31,000", "31,000", "Loses 0% of its value a year."),
    ("0", "0", "Loses 0% of its value a year."),
    ("31,000", "31,001", "That’s more than its price, so it’s counted as its price."),
    ("0", "1", "That’s more than its price, so it’s counted as its price."),
  )

  tab = open_tab("/")
  tab.click("Cars")
  tab.type("Gasoline car: Price", price)
  tab.type("Gasoline car: Resale value", resale)
  expect tab.texts(css(".paint-orange .resale")) == [note]
}
