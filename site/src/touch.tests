// What a finger does to the page, on a phone.
import random
import test_tabs { BrowserTab, css, open_blank_tab }
import ./helpers { link_to, verdict }
import ./rules/comparison { Comparison }
import ./words/labels

with test_tabs

const commute = "Daily commute slider"
const thumb_width = 18.0

fn open_phone(address: Str) -> BrowserTab {
  tab = open_blank_tab()
  tab.add_touch_screen()
  tab.resize(390, 800)
  tab.visit(address)
  tab
}

// Where the middle of the commute's thumb is at this many miles.
fn thumb_at(tab: BrowserTab, miles: F64) -> F64 {
  thumb_width / 2.0 + (tab.bounding_box(commute).width - thumb_width) * miles / 200.0
}

// Swipes from `x` pixels along a control, and returns whether that scrolled the page. It goes down
// if the screen has no room above.
fn swipe(tab: BrowserTab, target: Str, x: F64, right: F64, up: F64) -> Bool {
  y = tab.bounding_box(target).height / 2.0
  tab.finger_down(target, x, y)
  top = tab.bounding_box(css("h1")).y
  tab.finger_move(target, x + right, if tab.bounding_box(target).y < up { y + up } else { y - up })
  tab.finger_up()
  tab.bounding_box(css("h1")).y != top
}

test "a swipe up from a slider scrolls the page, and leaves the number that was typed" {
  tab = open_phone("/")
  tab.type("Daily commute", "50")
  for x in [tab.bounding_box(commute).width * 0.75, thumb_at(tab, 50.0) + 6.0] {
    expect swipe(tab, commute, x, 0.0, 120.0)
    expect tab.value("Daily commute") == "50" and tab.value(commute) == "50"
    expect verdict(tab) == "Plug-in hybrid saves $4,205 over 10 years"
  }

  if each(false, true) {
    tab.reload()
    expect verdict(tab) == "Plug-in hybrid saves $4,205 over 10 years"
  } else {
    tab.click("Undo")
    expect tab.value("Daily commute") == "36" and tab.value(commute) == "36"
    expect tab.is_disabled("Undo")
  }
}

test "a sideways drag moves the slider as it goes, and is one step to undo" {
  tab = open_phone("/")
  tab.finger_down(commute, thumb_at(tab, 36.0), 12.0)
  tab.finger_move(commute, thumb_at(tab, 70.0), 12.0)
  expect tab.value("Daily commute") == "70"
  tab.finger_move(commute, thumb_at(tab, 100.0), 12.0)
  tab.finger_up()
  expect verdict(tab) == "Plug-in hybrid saves $8,603 over 10 years"
  tab.click("Undo")
  expect tab.value("Daily commute") == "36" and tab.is_disabled("Undo")
}

test "a scroll changes nothing, whichever control it starts on and however it slants" {
  set_time_limit(120s)
  pair = Comparison {}
  (topic, others) = each(
    ("Driving", ["Swap cars", css("button.link", text: "Tie near 21 miles"), css("select")]),
    ("Energy", ["Charge only when it pays", "Keep it as mine", "Cars"]),
    ("Cars", ["The first car plugs in", css("#tipping .chart"), css("#years .chart")]),
  )

  var rng = random.new(1)
  tab = open_phone(if topic == "Energy" { link_to(pair) } else { "/" })
  tab.click(topic)
  fields = pair.inputs().map(input => labels.label(pair, input))
  sliders = fields.map(field => "{field} slider").filter(slider => tab.count(slider) > 0)
  expect sliders.size == tab.count(css("[type=range]"))

  // The screen has the address, every number, and whether there's anything to undo.
  screen = tab.screen()
  for control in sliders + [sliders[0].replace(" slider", "")] + others {
    for slant in [0.0, rng.float() * 1.9 - 0.95] {
      x = tab.bounding_box(control).width * (0.05 + 0.75 * rng.float())
      expect swipe(tab, control, x, 40.0 * slant, 40.0)
      expect tab.screen() == screen and tab.stored(:local, "comparison") is none
    }
  }
}

test "a swipe on the diagonal scrolls or slides, and never does both" {
  tab = open_phone("/")
  has_scrolled = swipe(tab, commute, thumb_at(tab, 36.0), each(79.0, 80.0, 81.0), 80.0)
  expect has_scrolled == (tab.value("Daily commute") == "36")
}

test "a scroll doesn't interrupt typing" {
  tab = open_phone("/")
  tab.type("Daily commute", "5")
  expect swipe(tab, commute, thumb_at(tab, 150.0), 0.0, 40.0)
  tab.type("Daily commute", "500")
  expect swipe(tab, commute, thumb_at(tab, 150.0), 0.0, 40.0)
  expect tab.value("Daily commute") == "500" and tab.value(commute) == "36"
  expect tab.is_disabled("Undo")
}

test "a tap does nothing, and nor does a drag that the browser takes over" {
  tab = open_phone("/")
  tab.finger_down(commute, thumb_at(tab, 150.0), 12.0)
  expect tab.value(commute) == "36"
  if each(false, true) {
    tab.finger_up()
  } else {
    tab.finger_move(commute, thumb_at(tab, 100.0), 12.0)
    expect tab.value("Daily commute") == "100"
    tab.cancel_touch()
  }

  expect tab.value("Daily commute") == "36" and tab.value(commute) == "36"
  expect tab.is_disabled("Undo")
  tab.type("Daily commute", "60")
  expect tab.value(commute) == "60"
}

test "the keyboard and the mouse still move a slider after a scroll" {
  tab = open_phone("/")
  expect swipe(tab, commute, thumb_at(tab, 150.0), 0.0, 40.0)
  tab.press_in(commute, "right")
  expect tab.value("Daily commute") == "37"
  tab.point_at(commute, thumb_at(tab, 150.0), 12.0)
  tab.pointer_down()
  expect tab.value("Daily commute") == "150"
  tab.point_at(commute, thumb_at(tab, 100.0), 60.0)
  tab.pointer_up()
  expect tab.value("Daily commute") == "100"
  tab.click("Undo")
  expect tab.value("Daily commute") == "37"
}

test "a finger reads a chart by sliding sideways" {
  tab = open_phone("/")
  chart = css("#tipping .chart")
  tab.finger_down(chart, 20.0, 50.0)
  tab.finger_move(chart, tab.bounding_box(chart).width / 2.0, 50.0)
  expect tab.texts(css(".caption")) == ["At 100 miles: Plug-in hybrid saves $8,603 over 10 years"]
  tab.finger_up()
  expect tab.texts(css(".caption")) == ["At 36 miles: Plug-in hybrid saves $2,551 over 10 years"]
}
