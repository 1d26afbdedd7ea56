// What one tab saves and loads. Tests with a second tab are in two_tabs.tests.
import test_tabs { css, open_tab }
import ./playing {
  click_all, fund, next_week, not_yet, open_at, promise, put_off_until, sell, take_back,
}
import ./rules/winters { When, wedding_trade_and_coach }

with test_tabs

test "a winter begins at the welcome, and survives a reload" {
  tab = open_tab("/")
  expect tab.has_text(css(".paper"), "From the fourth dinner, a stranger will buy")
  tab.click("Sit down to dinner")
  tab.click(promise)
  tab.reload()
  expect tab.texts(css(".request h3")) == ["The apprenticeship"]
  expect tab.texts(css(".count.real dd")) == ["ƒ230", "ƒ0", "ƒ10"]
}

// Most page tests open a save, and don't click their way there.
test "a winter that's played by its buttons looks the same as one that's opened from a save" {
  tab = open_tab("/")
  tab.store(:local, "winter", `{"last_week":6}`)
  steps: List<(List<Text>, When)> = [
    ([promise, fund, not_yet, next_week], :dinner(2)),
    ([not_yet, next_week], :dinner(3)),
    ([not_yet, promise], :crash),
    ([], :spring),
  ]
  var screens = List<Text>()
  for (labels, when) in steps {
    click_all(tab, labels)
    put_off_until(tab, when)
    screens.push(tab.screen())
  }

  expect screens == steps.map(((_, when)) => open_at(when, wedding_trade_and_coach).screen())
}

test "a save that can't be read gives a new winter" {
  tab = open_tab("/")
  tab.store(:local, "winter", `{"last_week":99,"moves":[]}`)
  tab.reload()
  tab.click("Sit down to dinner")
  expect tab.texts(css(".request h3")) == ["The wedding"]
}

test "a winter that was saved before there were sales still loads, and can go on to one" {
  tab = open_tab("/")
  tab.store(
    :local,
    "winter",
    `{"last_week":7,"moves":[{"answer":["wedding","promise"]},`
      + `{"answer":["apprenticeship","fund"]},{"answer":["roof","postpone"]},"go_on",`
      + `{"answer":["shop","postpone"]},"go_on",{"answer":["brother","postpone"]},`
      + `{"answer":["coach","promise"]},"go_on"]}`,
  )
  expect tab.texts(css(".count b, .count dd"))
    == ["ƒ300", "ƒ110", "ƒ160", "ƒ30", "ƒ1,000", "ƒ400", "ƒ600"]
  tab.click(sell)
  expect tab.texts(css(".count b, .count dd"))
    == ["ƒ350", "ƒ160", "ƒ160", "ƒ30", "ƒ750", "ƒ150", "ƒ600"]
}

test "a winter can be played while the device is full, and is saved whole once it isn't" {
  tab = open_tab("/")
  tab.set_storage_full(true)
  click_all(tab, ["Sit down to dinner", promise, not_yet, take_back, fund])
  tab.set_storage_full(false)
  tab.click(not_yet)
  tab.reload()
  expect tab.texts(css(".count.real dd")) == ["ƒ70", "ƒ160", "ƒ10"] and tab.is_visible(next_week)
}

test "there's one notice for each run of failed saves" {
  notice = "Your changes couldn't be saved on this device."
  tab = open_at(:dinner(1))
  for _ in 0..2 {
    tab.set_storage_full(true)
    tab.click(promise)
    expect tab.is_visible(notice)
    click_all(tab, ["Dismiss", not_yet, take_back])
    expect not tab.is_visible(notice)
    tab.set_storage_full(false)
    tab.click(take_back)
  }
}
