// Helpers for the page tests.
import json
import test_tabs { BrowserTab, css, open_tab }
import ./rules/game { LastWeek, Move }
import ./rules/plans { Plan }
import ./rules/winters { Decision, busy_winter, moves_for, two_promises }

pub const promise = "Yes, when the tulip sells"
pub const fund = "Yes, from the chest"
pub const not_yet = "Not yet"
pub const sell = "Sell a quarter"
pub const call_off = "Call off the promise"
pub const take_back = "Take that back"
pub const next_week = "Let the week pass"

// Opens a new winter, and clicks each of these in turn.
pub fn after_clicking(labels: [Str], last_week: Int = 6) -> BrowserTab {
  tab = open_tab("/")
  tab.store(:local, "winter", "\{\"last_week\":{last_week}}")
  for label in labels { tab.click(label) }
  tab
}

pub fn save_of(moves: List<Move>, last_week: LastWeek) -> Text {
  "\{\"last_week\":{last_week},\"moves\":{json.encode(moves)}}"
}

// Opens a winter in which these moves were saved.
pub fn after_moves(moves: List<Move>, last_week: LastWeek = 6) -> BrowserTab {
  tab = open_tab("/")
  tab.store(:local, "winter", save_of(moves, last_week))
  tab
}

pub fn spring_after(decisions: [Decision], last_week: LastWeek = 6) -> BrowserTab {
  after_moves(moves_for(decisions, last_week + 2, last_week), last_week)
}

// The busy winter's crash is week 8, and its spring is week 9.
pub fn in_busy_winter(week: Int) -> BrowserTab {
  after_moves(moves_for(busy_winter, week, last_week: 7), last_week: 7)
}

// A spring whose account book has every kind of line, and too many for one page.
pub fn with_two_page_book() -> BrowserTab {
  decisions: List<Decision> = [
    :promise(:roof, dinner: 3),
    :promise(:brother, dinner: 3),
    :promise(:portrait, dinner: 4),
    :promise(:shop, dinner: 5),
    :promise(:coach, dinner: 5),
    :promise(:press, dinner: 6),
    :promise(:house, dinner: 8),
    :sell(dinner: 9),
    :sell(dinner: 9),
    :fund(:shop, dinner: 9),
    :fund(:coach, dinner: 9),
    :fund(:press, dinner: 9),
  ]
  spring_after(two_promises + decisions, last_week: 8)
}

pub fn put_off_until_crash(tab: BrowserTab) { put_off_until(tab, "Nobody bids.") }

pub fn put_off_until(tab: BrowserTab, heading: Str) {
  while not tab.is_visible(heading) {
    tab.click(if tab.is_visible(not_yet) { not_yet } else { next_week })
  }
}

pub fn go_to_spring(tab: BrowserTab) {
  put_off_until_crash(tab)
  tab.click("Wait for spring")
}

pub fn at_dinner(dinner: Int, decisions: [Decision] = [], last_week: LastWeek = 6) -> BrowserTab {
  after_moves(moves_for(decisions, dinner - 1, last_week), last_week)
}

pub fn click_all(tab: BrowserTab, labels: [Str]) {
  for label in labels { tab.click(label) }
}

pub fn flower(plan: Plan) -> Text { css("[data-plan={plan.name}]") }
pub fn text_of(tab: BrowserTab, selector: Str) -> Text { tab.texts(css(selector)).join(" | ") }
pub fn chest(tab: BrowserTab) -> Text { tab.texts(css(".count.real dd"))[0] }
pub fn left_to_promise(tab: BrowserTab) -> Text { tab.texts(css(".count.expected dd"))[0] }
