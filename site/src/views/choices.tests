import test_tabs { css }
import ../playing { click_all, fund, next_week, not_yet, open_at, promise, sell, text_of }

with test_tabs

test "each answer gives its terms, or the reason that it can't be given" {
  tab = open_at(:dinner(1))
  expect tab.texts(css(".choice small"))[..2] == [
    "ƒ10 of wine money now, and ƒ50 in spring if it’s finished.",
    "Sets aside ƒ200 in real coins. No crash can touch it.",
  ]
  tab.click(promise)
  tab.click(fund)
  expect tab.texts(css(".choice small"))[..2]
    == ["The bulb has only ƒ40 left to promise.", "The chest holds only ƒ70."]
  expect tab.is_disabled(promise) and tab.is_disabled(fund)
}

test "a promise for exactly what's left is offered on the usual terms" {
  tab = open_at(:dinner(2), [:promise(:apprenticeship, dinner: 1)])
  expect tab.texts(css(".choice.promise small"))
    == ["ƒ12 of wine money now, and ƒ60 in spring if it’s finished."]
  tab.click(promise)
  expect tab.texts(css(".count.expected dd")) == ["ƒ0", "ƒ400"]
}

test "the last coins in the chest are offered, and then there's no wine money" {
  tab = open_at(:dinner(3), [:fund(:wedding, dinner: 1)])
  expect tab.texts(css(".choice.fund small"))
    == ["Sets aside ƒ80 in real coins. No crash can touch it."]
  tab.click(fund)
  expect tab.texts(css(".choice.promise small")) == ["The chest can’t pay the ƒ20 of wine money."]
  expect tab.is_disabled(promise)

  click_all(tab, [not_yet, next_week, not_yet, "The gilded coach"])
  expect tab.texts(css(".choice.promise small"))
    == ["ƒ20 of wine money now, and ƒ100 in spring if it’s finished."]
}

test "putting a request off never holds out a later dinner that doesn't come" {
  (dinners, dinner) = (each(7..=9), each(1..=7))
  tab = open_at(:dinner(dinner), dinners: dinners)
  terms = tab.texts(css(".choice.postpone small"))
  expect terms.size == 1
  expect dinner < dinners or not terms[0].contains("later dinner")
}

test "a double click answers only one request" {
  tab = open_at(:dinner(1))
  tab.double_click(not_yet)
  expect tab.texts(css(".request h3")) == ["The apprenticeship"]
}

test "a double click sells only one quarter" {
  tab = open_at(:dinner(4))
  tab.double_click(sell)
  expect text_of(tab, ".count.expected b, .quarters") == "ƒ750 | 3 of 4 quarters yours"
}
