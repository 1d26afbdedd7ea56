// Helpers for the page tests.
import json
import test_tabs { BrowserTab, css, open_tab }
import ./rules/game { Move }
import ./rules/plans { Plan }
import ./rules/winters { Decision, Dinners, When, moves_until }

pub const promise = "Yes, when the tulip sells"
pub const fund = "Yes, from the chest"
pub const not_yet = "Not yet"
pub const sell = "Sell a quarter"
pub const call_off = "Call off the promise"
pub const take_back = "Take that back"
pub const next_week = "Let the week pass"

// Opens a new winter, and clicks each of these in turn.
pub fn after_clicking(labels: [Str], last_week: Int = 6) -> BrowserTab {
  tab = open_tab("/")
  tab.store(:local, "winter", "\{\"last_week\":{last_week}}")
  for label in labels { tab.click(label) }
  tab
}

// Opens the page at this point of a winter. Every request that isn't named has been put off.
pub fn open_at(when: When, decisions: [Decision] = [], dinners: Dinners = 7) -> BrowserTab {
  open_save(moves_until(when, decisions, dinners), dinners)
}

// Opens the page on any list of moves, such as a random one.
pub fn open_save(moves: List<Move>, dinners: Dinners = 7) -> BrowserTab {
  tab = open_tab("/")
  tab.store(:local, "winter", save_of(moves, dinners))
  tab
}

pub fn save_of(moves: List<Move>, dinners: Dinners = 7) -> Text {
  "\{\"last_week\":{dinners - 1},\"moves\":{json.encode(moves)}}"
}

pub fn put_off_until_crash(tab: BrowserTab) { put_off_until(tab, "Nobody bids.") }

pub fn put_off_until(tab: BrowserTab, heading: Str) {
  while not tab.is_visible(heading) {
    tab.click(if tab.is_visible(not_yet) { not_yet } else { next_week })
  }
}

pub fn go_to_spring(tab: BrowserTab) {
  put_off_until_crash(tab)
  tab.click("Wait for spring")
}

pub fn click_all(tab: BrowserTab, labels: [Str]) {
  for label in labels { tab.click(label) }
}

pub fn flower(plan: Plan) -> Text { css("[data-plan={plan.name}]") }
pub fn text_of(tab: BrowserTab, selector: Str) -> Text { tab.texts(css(selector)).join(" | ") }
pub fn chest(tab: BrowserTab) -> Text { tab.texts(css(".count.real dd"))[0] }
pub fn left_to_promise(tab: BrowserTab) -> Text { tab.texts(css(".count.expected dd"))[0] }
