import test_tabs { css }
import ../playing { click_all, flower, fund, next_week, not_yet, open_at, promise, put_off_until }
import ../rules/winters { busy_winter }

with test_tabs

test "the three first requests are heard in turn, and then the week can pass" {
  tab = open_at(:dinner(1))
  for title in ["The wedding", "The apprenticeship", "The new roof"] {
    expect tab.texts(css(".request h3")) == [title]
    expect not tab.is_visible(next_week)
    tab.click(not_yet)
  }

  tab.click(next_week)
  expect tab.is_visible("Sunday, 21 December")
  expect tab.texts(css(".request .price")) == ["ƒ240 · 7 weeks"]
}

test "each answer gives its terms, or the reason that it can't be given" {
  tab = open_at(:dinner(1))
  expect tab.texts(css(".choice small"))[..2] == [
    "ƒ10 of wine money now, and ƒ50 in spring if it’s finished.",
    "Sets aside ƒ200 in real coins. No crash can touch it.",
  ]
  tab.click(promise)
  tab.click(fund)
  expect tab.texts(css(".choice small"))[..2]
    == ["The bulb has only ƒ40 left to promise.", "The chest holds only ƒ70."]
  expect tab.is_disabled(promise) and tab.is_disabled(fund)
}

test "a double click answers only one request" {
  tab = open_at(:dinner(1))
  tab.double_click(not_yet)
  expect tab.texts(css(".request h3")) == ["The apprenticeship"]
}

test "the week’s news has the arrangements that followed each answer" {
  tab = open_at(:dinner(2), [:fund(:wedding, dinner: 1)])
  expect tab.texts(css(".news li")) == [
    "Lijsbet is carving a bedstead for a home of her own.",
    "Trijn has written to her sister Aagje, purely in order to boast.",
    "With no trade to learn, Pieter has been talking to a ship’s recruiter.",
  ]
}

test "the warning comes at the seventh dinner, even in a long winter" {
  tab = open_at(:dinner(1), dinners: 9)
  put_off_until(tab, :dinner(6))
  expect tab.texts(css("hgroup .eyebrow")) == ["Dinner 6"]
  put_off_until(tab, :dinner(7))
  expect tab.texts(css("hgroup .eyebrow")) == ["Dinner 7 · The market may turn this week"]
}

test "a promise for exactly what's left is offered on the usual terms" {
  tab = open_at(:dinner(2), [:promise(:apprenticeship, dinner: 1)])
  expect tab.texts(css(".choice.promise small"))
    == ["ƒ12 of wine money now, and ƒ60 in spring if it’s finished."]
  tab.click(promise)
  expect tab.texts(css(".count.expected dd")) == ["ƒ0", "ƒ400"]
}

test "the last coins in the chest are offered, and then there's no wine money" {
  tab = open_at(:dinner(3), [:fund(:wedding, dinner: 1)])
  expect tab.texts(css(".choice.fund small"))
    == ["Sets aside ƒ80 in real coins. No crash can touch it."]
  tab.click(fund)
  expect tab.texts(css(".choice.promise small")) == ["The chest can’t pay the ƒ20 of wine money."]
  expect tab.is_disabled(promise)

  click_all(tab, [not_yet, next_week, not_yet, "The gilded coach"])
  expect tab.texts(css(".choice.promise small"))
    == ["ƒ20 of wine money now, and ƒ100 in spring if it’s finished."]
}

test "the week’s news has the deeds that were finished" {
  expect open_at(:dinner(7), busy_winter, dinners: 8).texts(css(".news li")) == [
    "Lijsbet and Harmen are married.",
    "Pieter has learned to set type, and will never want for work.",
    "Wim has come home to Neel. He eats like a horse.",
    "The dancing master has started walking Maritge home.",
  ]
}

test "putting a request off never holds out a later dinner that doesn't come" {
  (dinners, dinner) = (each(7..=9), each(1..=7))
  tab = open_at(:dinner(dinner), dinners: dinners)
  terms = tab.texts(css(".choice.postpone small"))
  expect terms.size == 1
  expect dinner < dinners or not terms[0].contains("later dinner")
}

test "a wedding that's backed at the second dinner is still done at the seventh" {
  tab = open_at(:dinner(7), [:promise(:wedding, dinner: 1), :fund(:wedding, dinner: 2)])
  expect tab.texts(css(".news li")).has("Lijsbet and Harmen are married.")
}

test "the bulb stands at ƒ6,700 at the ninth dinner" {
  tab = open_at(:dinner(9), dinners: 9)
  expect tab.has_text(css("hgroup .eyebrow"), "Dinner 9")
  expect tab.texts(css(".count.expected b")) == ["ƒ6,700"]
}

test "the canal house sets Maritge dancing a week later, and courting the week after that" {
  tab = open_at(:dinner(6), [:promise(:house, dinner: 5)], dinners: 9)
  expect tab.name_of(flower(:dancing)) == "Learning to dance: Falls with the bulb, 3 weeks to go"
  expect tab.count(flower(:suitor)) == 0
  put_off_until(tab, :dinner(7))
  expect tab.name_of(flower(:suitor)) == "A second courtship: Falls with the bulb, 4 weeks to go"
}
