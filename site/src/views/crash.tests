import test_tabs { css }
import ../playing {
  after_clicking, fund, in_busy_winter, next_week, not_yet, promise, put_off_until_crash,
}

with test_tabs

test "the crash runs through a promised plan’s arrangements, and spares the finished one" {
  tab = after_clicking([promise, fund, not_yet, next_week, not_yet, next_week, not_yet, promise])
  put_off_until_crash(tab)
  expect tab.texts(css(".news li")) == [
    "The coach will never be more than its wheels.",
    "The mare has gone back to the dealer, still biting.",
    "Without a mare, Joris has nothing to cart with.",
  ]
  expect tab.name_of(css("[data-plan=coach]")) == "The gilded coach: Collapsed"
  expect tab.name_of(css("[data-plan=notice]")) == "Quitting the brewery: Done for good"
  expect tab.texts(css(".count.expected b, .count.expected dd")) == ["ƒ0", "ƒ0", "ƒ600"]

  // The five deeds are the wedding, the trade, the feud, the reading and the notice.
  expect tab.texts(css(".tally dd")) == ["3", "7", "5"]
}

test "the crash says so when it finds nothing to take" {
  tab = after_clicking([])
  put_off_until_crash(tab)
  expect tab.is_visible("No plan was resting on the bulb alone.")
}

test "a survivor that needed a week on Sunday still needs it on the day of the crash" {
  tab = after_clicking([])
  put_off_until_crash(tab)
  expect tab.texts(css("[data-plan=stall] .weeks-left")) == ["1"]
}

test "the crash counts only its own collapses, and names the day and the last price" {
  tab = in_busy_winter(8)
  expect tab.count(css(".flower.collapsed")) == 4
  expect tab.texts(css(".tally dd")) == ["3", "7", "6"]
  expect tab.is_visible("Tuesday, 3 February")
  expect tab.has_text(css(".paper"), "your bulb was worth ƒ5,200.")
}
