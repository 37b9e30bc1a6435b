// The comparison that the page shows, and the ways to change it. It's saved in the browser.
import router
import storage
import extra/undo
import ./link
import ./rules/comparison { Comparison }
import ./rules/inputs { Input, Side }
import ./rules/ties { Solution }

pub const featured: List<Input> = [:home(:commute_miles), :home(:fuel_price), :home(:home_share)]

var history = undo.History<Comparison>.new()

// The comparison as it was before the drag or the typing that's under way. All of that is one step
// for Undo, which lasts until `finish_step`.
var step_start: Comparison? = none

live saved = storage.slot("comparison", Comparison {}, on.outside_change: follow_other_tab())

// A comparison that came from a link. It's shown and edited in place of the saved one, which it
// doesn't replace unless the person says so. Its changes are kept in the address.
var shared = link.parse(router.fragment())

pub live is_shared = @shared is not none
pub live is_link_broken = not router.fragment().is_empty() and link.parse(router.fragment()) is none

pub live pair = @shared else @saved.value
pub live can_undo = @history.can_undo() or (@step_start is some(start) and start != @pair)
pub live is_example = @pair == Comparison {}

// Several views show these. Any other input is solved only while it's shown, to keep sliders
// smooth.
live featured_solutions = Map.of(featured, input => (input, ties.solve(@pair, input)))

pub fn solution(input: Input) -> Solution {
  @featured_solutions.get(input) else ties.solve(@pair, input)
}

task follow_link {
  restart on router.fragment()

  linked = link.parse(router.fragment())
  if linked != @shared {
    @shared = linked
    forget_steps()
  }
}

// Whether keeping the link's comparison would lose anything that's saved, by this tab or another.
pub fn has_numbers_to_lose() -> Bool {
  @saved.read_again()
  @saved.value != Comparison {} and @saved.value != @pair
}

// Undo brings back the comparison that this replaces.
pub fn keep_shared() {
  kept = copy @pair
  close_shared()
  take_step(it => it = copy kept)
}

// Back returns to the link, with any changes that were made to it.
pub fn close_shared() {
  if @shared.take() is not none { forget_steps() }
  router.step("#")
}

pub fn set(input: Input, value: Int) { change(it => it = it.having(input, value)) }

pub fn rename(side: Side, name: Str) { change(it => it.car(side).name = name) }

pub fn set_plugs_in(side: Side, plugs_in: Bool) {
  take_step(it => it.car(side).plugs_in = plugs_in)
}

pub fn set_only_when_it_pays(is_on: Bool) { take_step(it => it.home.only_when_it_pays = is_on) }

pub fn swap_cars() { take_step(it => it = it.swapped()) }

pub fn start_over() { take_step(it => it = Comparison {}) }

pub fn finish_step() {
  start = @step_start.take() else return
  if start != @pair { @history.record(start) }
}

pub fn undo_step() {
  @saved.read_again()
  finish_step()
  var earlier = copy @pair
  if @history.undo(edit earlier) { store(earlier) }
}

fn take_step(make_change: fn(edit Comparison)) {
  finish_step()
  change(make_change)
  finish_step()
}

fn change(make_change: fn(edit Comparison)) {
  @saved.read_again()  // A tab that was frozen may have missed another tab's save.
  if @step_start is none { @step_start = @pair }
  var next = copy @pair
  make_change(edit next)
  store(next)
}

fn store(next: Comparison) {
  if @is_shared {
    @shared = next
    router.replace("#{link.write(next)}")
  } else {
    @saved.set(next)
  }
}

// Undo mustn't erase another tab's work. A link's steps can't, so they stay.
fn follow_other_tab() {
  if not @is_shared { forget_steps() }
}

fn forget_steps() {
  @history.clear()
  @step_start = none
}
