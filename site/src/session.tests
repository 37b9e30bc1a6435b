// Drives the page through generated sessions, beside a model of what the person has entered.
import random
import test_tabs { open_tab }
import ./helpers { link_to }
import ./rules/comparison { Comparison }
import ./rules/household { Household }

type Step = enter | enter_in_other_tab | open_link | keep | reset | look_at_own | go_to_own | reload

test "what was entered is still there, whatever is done in between" with test_tabs {
  set_time_limit(120s)
  var rng = random.new(each(1, 2, 3, 4))
  (tab, other) = (open_tab("/"), open_tab("/"))
  var own = 36, linked: Int? = none
  for _ in 0..50 {
    (step, miles) = (Step.all[rng.below(Step.all.size)], rng.below(201))
    answer = if rng.below(2) == 0 { "Replace" } else { "Cancel" }
    match step {
      :enter => {
        tab.type("Daily commute slider", "{miles}")
        if linked is none { own = miles } else { linked = miles }
      }
      :enter_in_other_tab => {
        // Undo is cleared only if the numbers that this tab shows have changed.
        can_undo = tab.is_enabled("Undo") and (linked is not none or miles == own)
        other.type("Daily commute slider", "{miles}")
        own = miles
        expect tab.is_enabled("Undo") == can_undo
      }
      :open_link => {
        tab.visit(link_to(Comparison { home: Household { commute_miles: miles } }))
        linked = miles
      }
      :keep => {
        kept = linked else continue
        tab.click("Keep it as mine")
        asks = own != 36 and own != kept
        if asks { tab.click(answer) }
        if not asks or answer == "Replace" { (own, linked) = (kept, none) }
      }
      :reset => {
        if (linked else own) == 36 { continue }
        tab.click("Reset")
        tab.click(answer)
        if answer == "Replace" {
          if linked is none { own = 36 } else { linked = 36 }
        }
      }
      :look_at_own | :go_to_own => {
        if linked is none { continue }
        tab.click("Go to my own")
        expect tab.value("Daily commute") == "{own}"
        if step == :look_at_own { tab.back() } else { linked = none }
      }
      :reload => tab.reload()
    }

    expect tab.value("Daily commute") == "{linked else own}"
    expect tab.is_visible("Keep it as mine") == (linked is not none)
    expect other.value("Daily commute") == "{own}" and not tab.is_visible("Replace")
  }

  expect open_tab("/").value("Daily commute") == "{own}"
}
