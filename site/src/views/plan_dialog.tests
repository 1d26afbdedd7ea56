import test_tabs { css, role }
import ../playing { call_off, flower, fund, open_at, open_save }
import ../rules/winters { busy_winter, random_moves }

with test_tabs

test "a late yes warns of what was arranged on the delay, and then undoes it" {
  tab = open_at(:end_of_dinner(2))
  tab.click("The apprenticeship")
  expect tab.is_visible(
    "A yes would end this, and whatever rests only on it: Signing on for the Indies."
  )
  tab.click(fund)
  expect tab.name_of(flower(:sea)) == "Signing on for the Indies: Collapsed"
}

test "a flower opens from the keyboard, and offers no answers after the crash" {
  tab = open_at(:crash)
  tab.press_in(flower(:roof), "enter")
  expect tab.is_visible("Trijn asked, and you said not yet.") and tab.count(css(".choice")) == 0
  tab.press("escape")
  expect tab.count(role(:dialog)) == 0
}

test "a request lists what was arranged while it was put off" {
  tab = open_at(:dinner(5), busy_winter, dinners: 8)
  tab.click(flower(:shop))
  expect tab.texts(css(".dependents li")) == [
    "A market stall Safe from a crash, 3 weeks to go",
    "Learning to read Falls with the bulb, 1 week to go",
  ]
}

test "a plan that has its coins isn't offered them again" {
  (plan, offers): (Plan, List<Text>) =
    each((:wedding, ["Back it with real coins", call_off]), (:brother, [call_off]))
  tab = open_at(:dinner(5), busy_winter, dinners: 8)
  tab.click(flower(plan))
  expect tab.texts(css("dialog .choice strong")) == offers
}

// No claim says that drawing can't panic, and a panic would leave the dialog blank.
test "every flower of a random winter opens, with its own title and standing" {
  set_time_limit(120s)
  seed = each(0..4)
  moves = random_moves(seed, dinners: 9)
  tab = open_save(moves[..moves.size * (seed + 1) / 4], dinners: 9)
  for plan in Plan.all {
    if tab.count(flower(plan)) == 0 { continue }
    label = tab.name_of(flower(plan))
    tab.click(flower(plan))
    expect tab.texts(css("dialog h2, dialog .standing")).join(": ") == label
    tab.click("Close")
  }
}
