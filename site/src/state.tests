import test_tabs { css, open_tab }
import ./playing { after_clicking, fund, next_week, not_yet, promise, put_off_until_crash }

with test_tabs

test "a winter begins at the welcome, and survives a reload" {
  tab = open_tab("/")
  tab.click("Sit down to dinner")
  tab.click(promise)
  tab.reload()
  expect tab.texts(css(".request h3")) == ["The apprenticeship"]
  expect tab.texts(css(".count.real dd")) == ["ƒ230", "ƒ0", "ƒ10"]
}

test "answering from the garden skips the welcome" {
  tab = open_tab("/")
  tab.click(css("[data-plan=roof]"))
  tab.click(fund)
  expect tab.texts(css(".request h3")) == ["The wedding"]
  expect tab.texts(css(".count.real dd")) == ["ƒ60", "ƒ180", "ƒ0"]
}

test "an answer can be taken back at the table, but not once the week has passed" {
  tab = after_clicking([fund, "Take that back"])
  expect tab.texts(css(".count.real dd")) == ["ƒ240", "ƒ0", "ƒ0"]
  for label in [not_yet, not_yet, not_yet, next_week] { tab.click(label) }
  expect tab.is_disabled("Take that back")
}

test "starting over asks first" {
  tab = after_clicking([fund, "Start over", "Keep playing"])
  expect tab.texts(css(".request h3")) == ["The apprenticeship"]
  for label in ["Start over", "Give it up", "Sit down to dinner"] { tab.click(label) }
  expect tab.texts(css(".request h3")) == ["The wedding"]
}

test "two tabs share one winter, and can't spend the same coins" {
  first = after_clicking([css("[data-plan=roof]")])
  second = open_tab("/")
  second.click(fund)
  expect first.texts(css(".count.real dd")) == ["ƒ40", "ƒ200", "ƒ0"]
  expect first.is_disabled(fund)
}

test "a save that can't be read gives a new winter" {
  tab = open_tab("/")
  tab.store(:local, "winter", `{"last_week":99,"moves":[]}`)
  tab.reload()
  expect tab.is_visible("Sit down to dinner")
}

test "the longest winter has nine dinners" {
  tab = after_clicking([], last_week: 8)
  put_off_until_crash(tab)
  expect tab.is_visible("Tuesday, 10 February")
  expect tab.texts(css(".count.real b")) == ["ƒ400"]
}
