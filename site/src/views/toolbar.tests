import test_tabs { open_tab }
import ../rules/comparison { Comparison }

with test_tabs

fn link_with_commute(miles: Int) -> Text {
  "/#{link.write(Comparison {}.having(:home(:commute_miles), miles))}"
}

test "a copied link shows the same numbers on another device" {
  tab = open_tab("/")
  tab.type("Daily commute", "80")
  tab.click("Copy link")
  address = tab.copied() else ""
  friend = open_tab("/#{address.cut('#').1 else ""}", browser: "phone")
  expect friend.value("Daily commute") == "80"
}

test "playing with someone else's comparison leaves one's own alone" {
  tab = open_tab("/")
  tab.type("Daily commute", "12")
  tab.visit(link_with_commute(80))
  expect tab.value("Daily commute") == "80" and tab.is_disabled("Undo")
  tab.type("Daily commute", "90")
  tab.click("Go to my own")
  expect tab.value("Daily commute") == "12" and tab.is_disabled("Undo")
  tab.reload()
  expect tab.value("Daily commute") == "12"
}

test "a shared comparison can be kept with its changes, and that can be undone" {
  own = open_tab("/")
  own.type("Daily commute slider", "12")
  tab = open_tab(link_with_commute(80))
  tab.type("Daily commute", "90")
  tab.click("Keep it as mine")
  expect own.value("Daily commute") == "90" and tab.address() == "/"
  tab.click("Undo")
  expect own.value("Daily commute") == "12"
}

test "a damaged link says so" {
  tab = open_tab(link_with_commute(80).first_bytes(200))
  notice = "That link is incomplete or damaged, so these aren’t its numbers."
  expect tab.is_visible(notice) and tab.value("Daily commute") == "36"
  tab.click("OK")
  expect not tab.is_visible(notice)
}

// The site may be in any folder of its host. A test can't serve it from one, so this stands in.
test "leaving a link keeps the rest of the page's address" {
  page = "/index.html?from=mail"
  whole = link.write(Comparison {})
  (fragment, button) = each((whole, "Keep it as mine"), (whole, "Go to my own"), ("damaged", "OK"))
  tab = open_tab("{page}#{fragment}")
  tab.click(button)
  expect tab.address() == page
}

test "changes to a link's comparison outlast a reload, and a look at one's own" {
  tab = open_tab(link_with_commute(80))
  tab.type("Daily commute", "90")
  if each(true, false) {
    tab.reload()
  } else {
    tab.click("Go to my own")
    tab.back()
  }

  expect tab.value("Daily commute") == "90" and tab.is_visible("Keep it as mine")
}

test "a change to one's own comparison in another tab leaves a link's Undo alone" {
  tab = open_tab(link_with_commute(80))
  tab.click("Reset")
  open_tab("/").type("Daily commute", "12")
  expect tab.is_enabled("Undo")
  tab.click("Undo")
  expect tab.value("Daily commute") == "80"
}
