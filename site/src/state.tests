// Beginning a winter, its length, and starting over.
import test_tabs { css, open_tab }
import ./playing { click_all, flower, fund, open_at, put_off_until }
import ./rules/winters { wedding_and_trade }

with test_tabs

test "answering from the garden skips the welcome" {
  tab = open_tab("/")
  tab.click(flower(:roof))
  tab.click(fund)
  expect tab.texts(css(".request h3")) == ["The wedding"]
  expect tab.texts(css(".count.real dd")) == ["ƒ60", "ƒ180", "ƒ0"]
}

test "starting over asks first" {
  tab = open_at(:dinner(1))
  click_all(tab, [fund, "Start over", "Keep playing"])
  expect tab.texts(css(".request h3")) == ["The apprenticeship"]
  click_all(tab, ["Start over", "Give it up", "Sit down to dinner"])
  expect tab.texts(css(".request h3")) == ["The wedding"]
}

test "the longest winter has nine dinners" {
  tab = open_at(:dinner(1), dinners: 9)
  put_off_until(tab, :crash)
  expect tab.is_visible("Tuesday, 10 February")
  expect tab.texts(css(".count.real b")) == ["ƒ400"]
}

test "a new winter can have seven, eight or nine dinners" {
  tab = open_tab("/")
  var saves = Set<Text>()
  for _ in 0..20 {
    tab.click("Sit down to dinner")
    saves.add(tab.stored(:local, "winter") else panic("the winter has begun"))
    click_all(tab, ["Start over", "Give it up"])
  }

  expect saves == Set.of([6, 7, 8].map(week => "\{\"last_week\":{week},\"moves\":[]}"))
}

test "nothing at the seventh dinner tells whether it's the last" {
  screens = [7, 8, 9].map(dinners => {
    tab = open_at(:dinner(7), wedding_and_trade, dinners)
    (tab.screen(), tab.attribute(css(".count polyline"), "points"))
  })

  expect screens[0] == screens[1] == screens[2]
}
