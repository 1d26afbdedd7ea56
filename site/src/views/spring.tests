import test_tabs { BrowserTab, css }
import ../playing { after_clicking, fund, next_week, not_yet, promise, put_off_until_crash }

with test_tabs

// The wedding and the coach are promised, the apprenticeship is paid for, and the rest is put off.
fn in_spring() -> BrowserTab {
  tab = after_clicking([promise, fund, not_yet, next_week, not_yet, next_week, not_yet, promise])
  put_off_until_crash(tab)
  tab.click("Wait for spring")
  tab
}

test "the chronicle credits the bulb only with what began from a promise" {
  tab = in_spring()

  // The bulb began the wedding, its four arrangements and Joris's notice. Coins began the trade and
  // its four, and a delay began the stall.
  expect tab.texts(css(".tally dd")) == ["6", "3", "6"]
  expect tab.count(css(".chapter li small")) == 6
  expect tab.texts(css(".chapter.lijsbet li")) == [
    "Lijsbet and Harmen are married. began with the bulb",
    "Lijsbet’s bedstead is finished, with tulips on every post. began with the bulb",
    "The canal house was put off until it was too late.",
  ]
  expect tab.texts(css(".chapter.pieter .verdict")) == ["None of this is owed to the bulb."]
}

test "each chapter gives what was promised and what was really spent" {
  tab = in_spring()
  expect tab.texts(css(".chapter .expected-coins"))
    == [0, 400, 200, 0, 0, 0].map(coins => "ƒ{coins} promised")
  expect tab.texts(css(".chapter .real-coins"))
    == [0, 20, 60, 160, 0, 0].map(coins => "ƒ{coins} really spent")
}

test "another winter starts from the welcome" {
  tab = in_spring()
  tab.click("Play another winter")
  expect tab.is_visible("Sit down to dinner") and tab.count(css(".flower")) == 3
}
