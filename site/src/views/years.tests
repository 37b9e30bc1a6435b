import test_tabs { css, open_tab }
import ../helpers { open_comparison, verdict }

with test_tabs

// The plot is 15 years wide and $80,000 high, so $47,707 is 40.37% of the way down.
test "each car's line passes through its totals" {
  tab = open_tab("/")
  expect tab.texts(css("#years .level")) == ["$0", "$20k", "$40k", "$60k", "$80k"]
  orange = (tab.attribute(css("#years polyline.paint-orange"), "points") else "").words().list()
  teal = (tab.attribute(css("#years polyline.paint-teal"), "points") else "").words().list()
  expect [orange[0], orange[100], orange[150]] == ["0.00,100.00", "66.67,40.37", "100.00,18.83"]
  expect [teal[0], teal[10], teal[150]] == ["0.00,100.00", "6.67,92.03", "100.00,26.35"]
}

test "the tie is marked at 4.6 years, and pointing reads off any year" {
  tab = open_tab("/")
  chart = tab.bounding_box(css("#years .chart"))
  expect tab.texts(css("#years .tie-mark")) == ["Tie near 4.6 years"]
  mark = tab.bounding_box(css("#years .tie-mark"))
  expect ((mark.x + mark.width / 2.0 - chart.x) / chart.width * 15.0 - 4.6).abs() < 0.01

  tab.point_at(css("#years .chart"), chart.width / 5.0, 50.0)
  expect tab.texts(css("#years .readout")) == [
    "If you sell after 3 years: Gasoline car $17,191 Plug-in hybrid $17,509 "
      + "Gasoline car is ahead by $318.",
  ]
  tab.hover(css("h1"))
  expect tab.texts(css("#years .readout")) == [
    "If you sell after 10 years: Gasoline car $47,707 Plug-in hybrid $45,156 "
      + "Plug-in hybrid is ahead by $2,551.",
  ]
}

test "neither of two cars that cost the same is ahead" {
  tab = open_comparison(Comparison { first: Comparison {}.second })
  expect tab.texts(css("#years .ahead")) == ["Both cost the same."]
  tab.click("Year by year")
  expect tab.texts(css("#years td:last-child")) == List.filled(20, "$0")
}

test "the table has both totals for each of twenty years" {
  tab = open_tab("/")
  tab.click("Year by year")
  cells = tab.texts(css("#years td"))
  expect cells.size == 80
  expect cells[..4] == ["1 year", "$6,113", "$6,377", "$264"]
  expect cells[36..40] == ["10 years", "$47,707", "$45,156", "$2,551"]
}

test "the sale is marked where it happens, and the gap is shaded for the cheaper car" {
  tab = open_tab("/")
  tab.click("Cars")
  tab.type("Years you’ll keep it", "8")
  expect tab.texts(css("#years .tick")) == ["0", "2", "4", "6", "8", "10 years"]
  chart = tab.bounding_box(css("#years .chart"))
  expect ((tab.bounding_box(css("#years .rule")).x - chart.x) / chart.width - 0.8).abs() < 0.001

  // The orange car is cheaper from the first year, and the teal one from 4.7 years.
  expect (tab.attribute(css("#years polygon.paint-orange"), "points") else "").starts_with("10.00,")
  expect (tab.attribute(css("#years polygon.paint-teal"), "points") else "").starts_with("47.00,")
}

test "the bills and the chart's end follow the years kept, and the table's Gap doesn't" {
  tab = open_tab("/")
  tab.click("Year by year")
  tab.click("Cars")
  tab.type("Years you’ll keep it", "6.5")
  expect tab.texts(css("#verdict .total")) == ["$33,723", "$33,041"]
  expect tab.texts(css("#verdict small"))
    == ["Bought for $31,000, and sold for $14,196", "Bought for $37,500, and sold for $16,026"]
  for (years, saving, end) in [("6.5", "$682", "10 years"), ("20", "$9,905", "20 years")] {
    tab.type("Years you’ll keep it", years)
    expect verdict(tab) == "Plug-in hybrid saves {saving} over {years} years"
    expect tab.texts(css("#years .tick.at-end")) == [end]
    gaps = tab.texts(css("#years td:last-child"))
    expect [gaps[3], gaps[4], gaps[19]] == ["$153", "$117", "$9,905"]
  }
}
