import test_tabs { css }
import ../playing { flower, open_at, put_off_until, sell, take_back }
import ../rules/winters { When, every_time, wedding_and_trade }

with test_tabs

test "each flower shows how its plan stands, and the weeks that it still needs" {
  tab = open_at(:dinner(2), wedding_and_trade)
  expect tab.name_of(flower(:wedding)) == "The wedding: Falls with the bulb, 5 weeks to go"
  expect tab.name_of(flower(:roof)) == "The new roof: Put off"

  // These are the wedding, the bedstead and the feud, and then the trade, reading and the pamphlet.
  expect tab.texts(css(".at_risk .weeks-left")) == ["5", "7", "3"]
  expect tab.texts(css(".safe .weeks-left")) == ["4", "3", "7"]
  expect tab.count(css(".flower")) == 8
}

test "the stranger is at the wall from the fourth dinner until the crash" {
  when = each(every_time())
  expect open_at(when).count(css(".stranger")) == Int(when is :dinner(4..=7))
}

test "each sold quarter is marked on the bulb, until the sale is taken back" {
  tab = open_at(:dinner(4))
  expect tab.count(css(".bed .sold")) == 0
  for (label, marks) in [(sell, 1), (sell, 2), (sell, 3), (take_back, 2)] {
    tab.click(label)
    expect tab.count(css(".bed .sold")) == marks
  }
}

test "the moon and stars last through the crash, and spring has the sun" {
  (when, is_day) = each((When.dinner(7), false), (When.crash, false), (When.spring, true))
  tab = open_at(when)
  expect (tab.count(css(".sun")), tab.count(css(".moon"))) == (Int(is_day), Int(not is_day))
  expect (tab.count(css(".star")) == 0) == is_day
}

test "the canal house sets Maritge dancing a week later, and courting the week after that" {
  tab = open_at(:dinner(6), [:promise(:house, dinner: 5)], dinners: 9)
  expect tab.name_of(flower(:dancing)) == "Learning to dance: Falls with the bulb, 3 weeks to go"
  expect tab.count(flower(:suitor)) == 0
  put_off_until(tab, :dinner(7))
  expect tab.name_of(flower(:suitor)) == "A second courtship: Falls with the bulb, 4 weeks to go"
}
