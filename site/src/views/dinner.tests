import test_tabs { css }
import ../playing { next_week, not_yet, open_at, put_off_until }
import ../rules/winters { busy_winter, wedding_and_trade }

with test_tabs

test "the three first requests are heard in turn, and then the week can pass" {
  tab = open_at(:dinner(1))
  for title in ["The wedding", "The apprenticeship", "The new roof"] {
    expect tab.texts(css(".request h3")) == [title]
    expect not tab.is_visible(next_week)
    tab.click(not_yet)
  }

  tab.click(next_week)
  expect tab.is_visible("Sunday, 21 December")
  expect tab.texts(css(".request .price")) == ["ƒ240 · 7 weeks"]
}

test "the week’s news has the arrangements that followed each answer" {
  tab = open_at(:dinner(2), [:fund(:wedding, dinner: 1)])
  expect tab.texts(css(".news li")) == [
    "Lijsbet is carving a bedstead for a home of her own.",
    "Trijn has written to her sister Aagje, purely in order to boast.",
    "With no trade to learn, Pieter has been talking to a ship’s recruiter.",
  ]
}

test "the warning comes at the seventh dinner, even in a long winter" {
  tab = open_at(:dinner(1), dinners: 9)
  put_off_until(tab, :dinner(6))
  expect tab.texts(css("hgroup .eyebrow")) == ["Dinner 6"]
  put_off_until(tab, :dinner(7))
  expect tab.texts(css("hgroup .eyebrow")) == ["Dinner 7 · The market may turn this week"]
}

test "the week’s news has the deeds that were finished" {
  expect open_at(:dinner(7), busy_winter, dinners: 8).texts(css(".news li")) == [
    "Lijsbet and Harmen are married.",
    "Pieter has learned to set type, and will never want for work.",
    "Wim has come home to Neel. He eats like a horse.",
    "The dancing master has started walking Maritge home.",
  ]
}

test "a wedding that's backed at the second dinner is still done at the seventh" {
  tab = open_at(:dinner(7), [:promise(:wedding, dinner: 1), :fund(:wedding, dinner: 2)])
  expect tab.texts(css(".news li")).has("Lijsbet and Harmen are married.")
}

test "once the requests are answered, those that are put off or rest on the bulb are listed" {
  tab = open_at(:dinner(2), wedding_and_trade)
  expect tab.count(css(".loose-ends")) == 0
  tab.click(not_yet)
  expect tab.texts(css(".loose-ends h3, .loose-ends button")) == [
    "Put off, and still hoping", "The new roof", "The linen shop",
    "Resting on the bulb alone", "The wedding",
  ]
}

test "a promise that's backed with coins isn't listed as resting on the bulb alone" {
  tab = open_at(:end_of_dinner(2), [:promise(:wedding, dinner: 1), :fund(:wedding, dinner: 2)])
  expect tab.texts(css(".loose-ends h3")) == ["Put off, and still hoping"]
}
