// Winters in which a promise is called off, played on the page.
import test_tabs { css }
import ./playing {
  call_off, chest, click_all, collapsed, flower, fund, left_to_promise, next_week, not_yet, open_at,
  promise, put_off_until, sell, take_back, text_of, wait_for_spring,
}
import ./rules/plans { Plan }

with test_tabs

test "calling off gets a reply and makes the news, and can be taken back until the week passes" {
  tab = open_at(:dinner(5), [:promise(:coach, dinner: 3)])
  before = tab.screen()
  tab.click(flower(:coach))
  expect text_of(tab, ".call-off small") == "Frees ƒ400 of the bulb. The ƒ20 of wine money is gone."
  tab.click(call_off)
  expect text_of(tab, ".reply")
    == "Joris: “My own flesh and blood! I had already begun waving to people.”"
  expect tab.texts(css(".news li")) == [
    "The coach will never be more than its wheels.",
    "The mare has gone back to the dealer, still biting.",
    "Joris has taken back his notice, just in time.",
    "Lijsbet can make lace fine enough to live on.",
    "Without a mare, Joris has nothing to cart with.",
    "Pieter knows the stars, and can’t be lost on a clear night.",
  ]

  tab.reload()
  expect collapsed(tab) == [:coach, :mare, :notice, :carting]
  tab.click(take_back)
  expect tab.screen() == before and collapsed(tab) == [] and left_to_promise(tab) == "ƒ1,200"

  click_all(tab, [flower(:coach), call_off, not_yet, next_week])
  expect tab.is_disabled(take_back)
  put_off_until(tab, :spring)
  expect text_of(tab, ".joris .verdict") == "The fortune raised hopes, and that is all it did."
  expect text_of(tab, ".tally dd") == "0 | 4 | 5 | 0"
}

test "a backed plan loses only its promise, and is finished with its coins" {
  tab = open_at(:dinner(2), [:promise(:wedding, dinner: 1), :fund(:wedding, dinner: 1)])
  click_all(tab, [flower(:wedding), call_off])
  expect tab.has_text(css(".reply"), "Lijsbet: “Keep your tulip, then.")
  expect (collapsed(tab), chest(tab), left_to_promise(tab)) == ([], "ƒ50", "ƒ400")

  put_off_until(tab, :spring)
  expect tab.has_text(css(".chapter.lijsbet"), "Lijsbet and Harmen are married.")
  expect text_of(tab, ".lijsbet footer span") == "ƒ200 promised | ƒ210 really spent"
  tab.click(flower(:wedding))
  expect text_of(tab, ".sources li")
    == "A promise on the bulb called off | Real coins from the chest holds"
}

test "coins that are set aside for another plan don't soften the reply" {
  tab = open_at(:dinner(1))
  click_all(tab, [promise, fund, flower(:wedding), call_off])
  expect text_of(tab, ".reply")
    == "Lijsbet: “We drank to it. You can go out to the lane and tell Harmen yourself.”"
  expect text_of(tab, ".count.real dd") == "ƒ70 | ƒ160 | ƒ10" and left_to_promise(tab) == "ƒ240"
}

test "there's no button for finished work, a yes from the chest, an arrangement or a not yet" {
  tab = open_at(:dinner(6), [:promise(:roof, dinner: 1), :fund(:wedding, dinner: 1)])
  tab.click(flower(each(Plan.roof, Plan.wedding, Plan.attic, Plan.shop, Plan.press)))
  expect tab.is_visible("Close") and not tab.is_visible(call_off)
}

test "calling off while a request waits lets a refused sale go through" {
  tab = open_at(:dinner(5))
  click_all(tab, [promise, sell, sell, next_week])
  expect tab.is_disabled(sell) and (chest(tab), left_to_promise(tab)) == ("ƒ460", "ƒ450")

  tab.click(flower(:house))
  expect text_of(tab, ".call-off small") == "Frees ƒ800 of the bulb. The ƒ40 of wine money is gone."
  tab.click(call_off)
  expect text_of(tab, ".request h3") == "The printing press"
  expect collapsed(tab) == [:house, :dancing, :bed]
  expect (chest(tab), left_to_promise(tab)) == ("ƒ460", "ƒ1,250")
  tab.click(sell)
  expect chest(tab) == "ƒ585"

  put_off_until(tab, :crash)
  expect text_of(tab, ".tally .fallen dd") == "0"
  expect text_of(tab, ".count.expected dl") == "left to promise ƒ0 had been promised ƒ800"
  tab.click(wait_for_spring)
  expect text_of(tab, ".lijsbet footer span") == "ƒ800 promised | ƒ40 really spent"
  expect text_of(tab, ".tally dd") == "0 | 3 | 5 | 0"
}

test "a promise that's called off at its own dinner is final, and isn't a not yet" {
  tab = open_at(:dinner(1))
  tab.click(promise)
  expect left_to_promise(tab) == "ƒ40"
  click_all(tab, [flower(:wedding), call_off, promise])
  expect (chest(tab), left_to_promise(tab)) == ("ƒ222", "ƒ80")

  for dinner in [1, 2, 7] {
    put_off_until(tab, :dinner(dinner))
    tab.click(flower(:wedding))
    expect tab.count(css("dialog .choice")) == 0
    tab.click("Close")
  }

  put_off_until(tab, :crash)
  expect tab.count(flower(:lace)) == 0 and text_of(tab, ".due") == "ƒ40 due in spring"
  expect text_of(tab, ".count.expected dl") == "left to promise ƒ0 had been promised ƒ360"
  tab.click(wait_for_spring)
  expect chest(tab) == "ƒ302" and text_of(tab, ".tally dd") == "5 | 1 | 1 | 0"
}

test "what a yes had ended stays ended when it's called off" {
  tab = open_at(:dinner(5), [:promise(:shop, dinner: 4)])
  expect collapsed(tab) == [:stall]
  click_all(tab, [flower(:shop), call_off])
  expect collapsed(tab) == [:shop, :stall, :reading]

  put_off_until(tab, :spring)
  expect text_of(tab, ".maritge .verdict")
    == "The fortune undid what was already begun, and left nothing in its place."
  expect text_of(tab, ".maritge footer span") == "ƒ240 promised | ƒ12 really spent"
  expect text_of(tab, ".tally dd") == "0 | 2 | 4 | 1"
}

test "a new source revives nothing that fell, and nothing is called off at the crash or in spring" {
  fallen: List<Plan> = [:wedding, :bed, :peace, :quilt, :visit]
  tab = open_at(:dinner(3), [:promise(:wedding, dinner: 1)])
  click_all(tab, [flower(:wedding), call_off])
  expect collapsed(tab) == fallen
  put_off_until(tab, :dinner(5))
  click_all(tab, [promise, next_week])
  expect collapsed(tab) == fallen

  put_off_until(tab, :crash)
  expect text_of(tab, ".tally dd") == "3 | 1 | 2"
  tab.click(flower(:house))
  expect not tab.is_visible(call_off)
  click_all(tab, ["Close", wait_for_spring])
  expect text_of(tab, ".lijsbet footer span") == "ƒ1,000 promised | ƒ50 really spent"
  expect text_of(tab, ".tally dd") == "0 | 8 | 3 | 0"
  tab.click(flower(:house))
  expect not tab.is_visible(call_off)
}

test "another promise goes on, and the crash doesn't count what fell on the Sunday before" {
  tab = open_at(:dinner(7), [:promise(:coach, dinner: 3), :promise(:house, dinner: 5)])
  click_all(tab, [flower(:house), call_off])
  expect collapsed(tab) == [:house, :dancing, :bed, :suitor, :quilt]
  expect text_of(tab, ".count.expected dl") == "left to promise ƒ3,400 promised ƒ400"

  put_off_until(tab, :crash)
  expect tab.texts(css(".news li")) == [
    "The coach will never be more than its wheels.",
    "The mare has gone back to the dealer, still biting.",
    "Without a mare, Joris has nothing to cart with.",
  ]
  expect text_of(tab, ".tally .fallen dd") == "3"
  expect text_of(tab, ".count.expected dl") == "left to promise ƒ0 had been promised ƒ1,200"
  tab.click(wait_for_spring)
  expect text_of(tab, ".tally dd") == "1 | 8 | 5 | 0"
}
