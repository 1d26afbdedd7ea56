// Winters with sales to the stranger, played on the page.
import test_tabs { BrowserTab, css }
import ./playing {
  book_lines, chest, click_all, fund, left_to_promise, next_week, not_yet, open_at, promise,
  put_off_until, sell, take_back, text_of, wait_for_spring,
}

with test_tabs

fn expected(tab: BrowserTab) -> Text { text_of(tab, ".count.expected b, .quarters") }
fn terms(tab: BrowserTab) -> Text { text_of(tab, ".sell small") }

test "three quarters are sold at three dinners, each at that dinner's price" {
  tab = open_at(:dinner(3))
  expect not tab.is_visible(sell)
  put_off_until(tab, :dinner(4))
  expect (chest(tab), expected(tab)) == ("ƒ300", "ƒ1,000")
  expect text_of(tab, ".offer p") == "“ƒ250 a quarter, for June. A fifth of it down.”"
  expect terms(tab) == "ƒ50 of earnest money now, yours to keep."
  tab.click(sell)
  expect (chest(tab), expected(tab)) == ("ƒ350", "ƒ750 | 3 of 4 quarters yours")

  for (dinner, earnest) in [(5, 80), (7, 190)] {
    put_off_until(tab, :dinner(dinner))
    expect terms(tab) == "ƒ{earnest} of earnest money now, yours to keep."
    tab.click(sell)
  }

  expect (chest(tab), expected(tab)) == ("ƒ680", "ƒ950 | 1 of 4 quarters yours")
  expect tab.is_disabled(sell) and terms(tab) == "The last quarter stays yours."

  put_off_until(tab, :crash)
  expect tab.has_text(css(".paper"), "your bulb was worth ƒ3,800.") and not tab.is_visible(sell)
  tab.click(wait_for_spring)
  expect book_lines(tab).filter(((_, item, _, _)) => item.contains("earnest")) == [
    ("4 January", "A quarter of the bulb, earnest money", 50, 0),
    ("11 January", "A quarter of the bulb, earnest money", 80, 0),
    ("25 January", "A quarter of the bulb, earnest money", 190, 0),
  ]
  expect text_of(tab, ".opening .aside")
    == "The bulb that was once worth ƒ3,800 has come up. It is a very nice tulip. It brought in "
      + "ƒ320 of earnest money, and the stranger never came back with the other ƒ1,280. This is "
      + "what it did."
  expect text_of(tab, ".tally dd") == "0 | 0 | 5 | 0" and not tab.is_visible(sell)
}

test "a sale is refused until the quarters that it leaves would cover the promises" {
  tab = open_at(:dinner(5))
  click_all(tab, [promise, sell, sell])
  expect (chest(tab), left_to_promise(tab)) == ("ƒ440", "ƒ0") and tab.is_disabled(sell)
  expect terms(tab) == "ƒ800 is promised, and your part would be worth only ƒ400."

  tab.click(next_week)
  expect left_to_promise(tab) == "ƒ450" and tab.is_disabled(sell)
  expect terms(tab) == "ƒ800 is promised, and your part would be worth only ƒ625."

  put_off_until(tab, :dinner(7))
  tab.click(sell)
  expect terms(tab) == "The last quarter stays yours."
}

test "earnest money can back the promised canal house" {
  tab = open_at(:dinner(7), [:promise(:house, dinner: 5)])
  click_all(tab, [not_yet, sell, sell, sell, "The canal house", "Back it with real coins"])
  expect chest(tab) == "ƒ90"
  tab.click(next_week)
  expect text_of(tab, ".tally .fallen dd") == "0"

  tab.click(wait_for_spring)
  expect tab.has_text(css(".chapter.lijsbet"), "Lijsbet has the keys")
  expect text_of(tab, ".lijsbet footer span") == "ƒ800 promised | ƒ840 really spent"
  expect tab.has_text(
    css(".opening"),
    "ƒ570 of earnest money, and the stranger never came back with the other ƒ2,280.",
  )
  expect text_of(tab, ".tally dd") == "5 | 0 | 5 | 0"
}

test "only the ninth dinner's earnest money buys the manor, which was never promised" {
  tab = open_at(:dinner(8), dinners: 9)
  click_all(tab, [sell, sell, sell, "The country manor"])
  expect chest(tab) == "ƒ1,160" and tab.is_disabled(fund)
  click_all(tab, ["Close", take_back, take_back, take_back, next_week, sell, sell, sell])
  expect chest(tab) == "ƒ1,405"

  click_all(tab, ["The country manor", fund])
  put_off_until(tab, :spring)
  expect text_of(tab, ".joris li.done")
    == "Joris is lord of forty acres and a moat. began with the bulb"
  expect text_of(tab, ".joris .verdict, .joris footer span")
    == "The fortune was imaginary. All of this is not. | ƒ0 promised | ƒ1,200 really spent"
  expect text_of(tab, ".count.expected dl") == "left to promise ƒ0 had been promised ƒ0"
  expect text_of(tab, ".tally dd") == "1 | 0 | 5 | 0"
}
