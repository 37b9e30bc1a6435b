import test_tabs { BrowserTab, open_tab, role }
import ../helpers { link_to }
import ../rules/comparison { Comparison }

with test_tabs

const reset_question = "Replace these numbers with the example?"
const keep_question = "Replace your saved numbers with this link's?"

fn link_with_commute(miles: Int) -> Text {
  link_to(Comparison {}.having(:home(:commute_miles), miles))
}

test "a copied link shows the same numbers on another device" {
  tab = open_tab("/")
  tab.type("Daily commute", "80")
  tab.click("Copy link")
  address = tab.copied() else ""
  friend = open_tab("/#{address.cut('#').1 else ""}", browser: "phone")
  expect friend.value("Daily commute") == "80"
}

test "playing with someone else's comparison leaves one's own alone" {
  tab = open_tab("/")
  tab.type("Daily commute", "12")
  tab.visit(link_with_commute(80))
  expect tab.value("Daily commute") == "80" and tab.is_disabled("Undo")
  tab.type("Daily commute", "90")
  tab.click("Go to my own")
  expect tab.value("Daily commute") == "12" and tab.is_disabled("Undo")
  tab.reload()
  expect tab.value("Daily commute") == "12"
}

test "a shared comparison can be kept with its changes, and that can be undone" {
  own = open_tab("/")
  own.type("Daily commute slider", "12")
  tab = open_tab(link_with_commute(80))
  tab.type("Daily commute", "90")
  tab.click("Keep it as mine")
  tab.click("Replace")
  expect own.value("Daily commute") == "90" and tab.address() == "/"
  tab.click("Undo")
  expect own.value("Daily commute") == "12"
}

test "a damaged link says so" {
  tab = open_tab(link_with_commute(80).first_bytes(200))
  notice = "That link is incomplete or damaged, so these aren’t its numbers."
  expect tab.is_visible(notice) and tab.value("Daily commute") == "36"
  tab.click("OK")
  expect not tab.is_visible(notice)
}

// The site may be in any folder of its host. A test can't serve it from one, so this stands in.
test "leaving a link keeps the rest of the page's address" {
  page = "/index.html?from=mail"
  whole = link.write(Comparison {})
  (fragment, button) = each((whole, "Keep it as mine"), (whole, "Go to my own"), ("damaged", "OK"))
  tab = open_tab("{page}#{fragment}")
  tab.click(button)
  expect tab.address() == page
}

test "changes to a link's comparison outlast a reload, and a look at one's own" {
  tab = open_tab(link_with_commute(80))
  tab.type("Daily commute", "90")
  if each(true, false) {
    tab.reload()
  } else {
    tab.click("Go to my own")
    tab.back()
  }

  expect tab.value("Daily commute") == "90" and tab.is_visible("Keep it as mine")
}

test "a change to one's own comparison in another tab leaves a link's Undo alone" {
  tab = open_tab(link_with_commute(80))
  tab.click("Reset")
  tab.click("Replace")
  open_tab("/").type("Daily commute", "12")
  expect tab.is_enabled("Undo")
  tab.click("Undo")
  expect tab.value("Daily commute") == "80"
}

// Enter cancels too, since the focus starts on Cancel.
type Refusal = click | escape | enter

fn refuse(tab: BrowserTab, question: Str, how: Refusal) {
  expect tab.is_visible(question) and tab.is_focused("Cancel")
  if how == :click { tab.click("Cancel") } else { tab.press(how.name) }
  expect not tab.is_visible(question)
}

test "canceling a Reset changes no number, Undo step or address" {
  tab = open_tab(each("/", link_with_commute(36)))
  tab.type("Daily commute", "50")
  address = tab.address()
  tab.click("Reset")
  refuse(tab, reset_question, each(Refusal.click, Refusal.escape, Refusal.enter))
  expect tab.value("Daily commute") == "50" and tab.address() == address
  expect tab.is_focused("Reset")
  reloads = each(true, false)
  if reloads { tab.reload() } else { tab.click("Undo") }
  expect tab.value("Daily commute") == if reloads { "50" } else { "36" }
  expect tab.is_disabled("Undo")
}

test "Replace resets the numbers, and Undo takes that back" {
  (tab, other) = (open_tab("/"), open_tab("/"))
  tab.type("Daily commute", "50")
  tab.click("Reset")
  expect other.value("Daily commute") == "50"
  tab.click("Replace")
  expect tab.value("Daily commute") == "36" and other.value("Daily commute") == "36"
  tab.click("Undo")
  expect tab.value("Daily commute") == "50"
}

test "canceling a Keep leaves the link, its Undo and the saved numbers" {
  tab = open_tab("/")
  tab.type("Daily commute", "50")
  tab.visit(link_with_commute(80))
  tab.type("Long trips a year", "9")
  address = tab.address()
  tab.click("Keep it as mine")
  refuse(tab, keep_question, each(Refusal.click, Refusal.escape, Refusal.enter))
  expect tab.value("Daily commute") == "80" and tab.address() == address
  tab.click("Undo")
  expect tab.value("Long trips a year") == "6" and tab.is_disabled("Undo")
  tab.click("Go to my own")
  expect tab.value("Daily commute") == "50"
}

test "Keep asks only if what's saved at the press would be lost, even if the tab missed that save" {
  (before, saved, asks) = each((36, 50, true), (50, 36, false), (50, 80, false), (80, 70, true))
  tab = open_tab("/")
  tab.type("Daily commute slider", "{before}")
  tab.visit(link_with_commute(70))
  tab.type("Daily commute slider", "80")
  text = "\{\"home\": \{\"commute_miles\": {saved}}}"
  tab.store(:local, "comparison", text, is_heard: each(true, false))
  tab.click("Keep it as mine")
  expect tab.is_visible(keep_question) == asks
  if asks {
    expect tab.stored(:local, "comparison") == text
    tab.click("Replace")
  }

  expect open_tab("/").value("Daily commute") == "80" and tab.address() == "/"
  if saved != 80 { tab.click("Undo") }
  expect tab.value("Daily commute") == "{saved}" and tab.is_disabled("Undo")
}

test "Keep doesn't ask if nothing is saved, or nothing that can be read" {
  tab = open_tab(link_with_commute(80))
  if each(false, true) { tab.store(:local, "comparison", "damaged") }
  tab.click("Keep it as mine")
  tab.reload()
  expect tab.value("Daily commute") == "80" and tab.address() == "/"
}

test "Keep asks about numbers that there was no room to save, and Cancel leaves them" {
  tab = open_tab("/")
  tab.set_storage_full(true)
  tab.type("Daily commute slider", "50")
  tab.visit(link_with_commute(80))
  tab.click("Keep it as mine")
  refuse(tab, keep_question, :click)
  tab.click("Go to my own")
  expect tab.value("Daily commute") == "50"
}

test "Undo brings back what another tab saved while the question was open" {
  (address, button) = each(("/", "Reset"), (link_with_commute(80), "Keep it as mine"))
  (tab, other) = (open_tab(address), open_tab("/"))
  other.type("Daily commute slider", "50")
  tab.click(button)
  other.type("Daily commute slider", "60")
  tab.click("Replace")
  expect other.value("Daily commute") == if button == "Reset" { "36" } else { "80" }
  tab.click("Undo")
  expect other.value("Daily commute") == "60"
}

// Otherwise a yes about a link's numbers could replace others.
test "a question is dropped when the address moves on to other numbers" {
  tab = open_tab("/")
  tab.type("Daily commute slider", "50")
  tab.visit(link_with_commute(80))
  tab.click(each("Reset", "Keep it as mine"))
  expect tab.is_visible(role(:button, "Replace"))
  next = each("back", "/#", link_with_commute(90))
  if next == "back" { tab.back() } else { tab.visit(next) }
  expect not tab.is_visible(role(:button, "Replace"))
  expect open_tab("/").value("Daily commute") == "50"
}
