// Winters in which a promise is called off, played on the page.
import test_tabs { BrowserTab, css }
import ./playing {
  at_dinner, call_off, chest, click_all, go_to_spring, left_to_promise, next_week, not_yet,
  take_back, text_of,
}
import ./rules/plans { Plan }

with test_tabs

fn flower(plan: Plan) -> Text { css("[data-plan={plan.name}]") }

fn collapsed(tab: BrowserTab) -> List<Plan> {
  Plan.all.filter(plan => tab.count(css(".collapsed[data-plan={plan.name}]")) == 1)
}

test "calling off gets a reply and makes the news, and can be taken back until the week passes" {
  tab = at_dinner(5, [(2, :coach, :promise)])
  before = tab.screen()
  tab.click(flower(:coach))
  expect text_of(tab, ".call-off small") == "Frees ƒ400 of the bulb. The ƒ20 of wine money is gone."
  tab.click(call_off)
  expect text_of(tab, ".reply")
    == "Joris: “My own flesh and blood! I had already begun waving to people.”"
  expect tab.texts(css(".news li")) == [
    "The coach will never be more than its wheels.",
    "The mare has gone back to the dealer, still biting.",
    "Joris has taken back his notice, just in time.",
    "Lijsbet can make lace fine enough to live on.",
    "Without a mare, Joris has nothing to cart with.",
    "Pieter knows the stars, and can’t be lost on a clear night.",
  ]

  tab.reload()
  expect collapsed(tab) == [:coach, :mare, :notice, :carting]
  tab.click(take_back)
  expect tab.screen() == before and collapsed(tab) == [] and left_to_promise(tab) == "ƒ1,200"

  click_all(tab, [flower(:coach), call_off, not_yet, next_week])
  expect tab.is_disabled(take_back)
  go_to_spring(tab)
  expect text_of(tab, ".joris .verdict") == "The fortune raised hopes, and that is all it did."
  expect text_of(tab, ".tally dd") == "0 | 4 | 5 | 0"
}

test "a backed plan loses only its promise, and is finished with its coins" {
  tab = at_dinner(2, [(0, :wedding, :promise), (0, :wedding, :fund)])
  click_all(tab, [flower(:wedding), call_off])
  expect tab.has_text(css(".reply"), "Lijsbet: “Keep your tulip, then.")
  expect (collapsed(tab), chest(tab), left_to_promise(tab)) == ([], "ƒ50", "ƒ400")

  go_to_spring(tab)
  expect tab.has_text(css(".chapter.lijsbet"), "Lijsbet and Harmen are married.")
  expect text_of(tab, ".lijsbet footer span") == "ƒ200 promised | ƒ210 really spent"
  tab.click(flower(:wedding))
  expect text_of(tab, ".sources li")
    == "A promise on the bulb called off | Real coins from the chest holds"
}

test "there's no button for finished work, a yes from the chest, an arrangement or a not yet" {
  tab = at_dinner(6, [(0, :roof, :promise), (0, :wedding, :fund)])
  tab.click(flower(each(Plan.roof, Plan.wedding, Plan.attic, Plan.shop, Plan.press)))
  expect tab.is_visible("Close") and not tab.is_visible(call_off)
}
