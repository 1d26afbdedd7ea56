// Helpers for the page tests.
import json
import test_tabs { BrowserTab, css, open_tab }
import ./rules/game { Move }
import ./rules/plans { Person, Plan }
import ./rules/winters { Decision, Dinners, When, moves_until }

pub const promise = "Yes, when the tulip sells"
pub const fund = "Yes, from the chest"
pub const not_yet = "Not yet"
pub const sell = "Sell a quarter"
pub const call_off = "Call off the promise"
pub const take_back = "Take that back"
pub const next_week = "Let the week pass"
pub const wait_for_spring = "Wait for spring"

const sundays: List<Text> = [
  "14 December", "21 December", "28 December", "4 January", "11 January", "18 January",
  "25 January", "1 February", "8 February",
]

// Opens the page at this point of a winter. Every request that isn't named has been put off.
pub fn open_at(when: When, decisions: [Decision] = [], dinners: Dinners = 7) -> BrowserTab {
  open_save(moves_until(when, decisions, dinners), dinners)
}

// Opens the page on any list of moves, such as a random one.
pub fn open_save(moves: List<Move>, dinners: Dinners = 7) -> BrowserTab {
  tab = open_tab("/")
  tab.store(:local, "winter", save_of(moves, dinners))
  tab
}

pub fn save_of(moves: List<Move>, dinners: Dinners = 7) -> Text {
  "\{\"last_week\":{dinners - 1},\"moves\":{json.encode(moves)}}"
}

// Plays on by the page's buttons, and says "Not yet" to every request.
pub fn put_off_until(tab: BrowserTab, when: When) {
  while not has_come(tab, when) {
    label = [not_yet, next_week, wait_for_spring].first_where(label => tab.is_visible(label))
    tab.click(label else panic("that time has passed"))
  }
}

fn has_come(tab: BrowserTab, when: When) -> Bool {
  match when {
    :dinner(dinner) => tab.is_visible("Sunday, {sundays[dinner - 1]}")
    :end_of_dinner(dinner) => has_come(tab, :dinner(dinner)) and tab.is_visible(next_week)
    :crash => tab.is_visible("Nobody bids.")
    :spring => tab.is_visible("The Spring Chronicle")
  }
}

pub fn click_all(tab: BrowserTab, labels: [Str]) {
  for label in labels { tab.click(label) }
}

pub fn flower(plan: Plan) -> Text { css("[data-plan={plan.name}]") }
pub fn text_of(tab: BrowserTab, selector: Str) -> Text { tab.texts(css(selector)).join(" | ") }
pub fn chest(tab: BrowserTab) -> Text { tab.texts(css(".count.real dd"))[0] }
pub fn left_to_promise(tab: BrowserTab) -> Text { tab.texts(css(".count.expected dd"))[0] }

// A person's face, at the table or in their chapter.
pub fn mood(tab: BrowserTab, person: Person) -> Text {
  tab.attribute(css(".{person.name}[data-mood]"), "data-mood") else panic("every face has a mood")
}

pub fn collapsed(tab: BrowserTab) -> List<Plan> {
  Plan.all.filter(plan => tab.count(css(".collapsed[data-plan={plan.name}]")) == 1)
}

// What a flower's dialog has in one of its parts.
pub fn at_flower(tab: BrowserTab, plan: Plan, selector: Str) -> Text {
  tab.click(flower(plan))
  text = text_of(tab, "dialog {selector}")
  tab.click("Close")
  text
}

// The date, the item, the guilders in and the guilders out.
pub type BookLine = (Text, Text, Int, Int)

// The lines on the account book's open page.
pub fn book_lines(tab: BrowserTab) -> List<BookLine> {
  tab.texts(css(".accounts td")).chunks(4).map(cells => {
    [date, item, received, spent] = cells else panic("a line has four cells")
    (date, item, received.to_int() else panic("not a sum"), spent.to_int() else panic("not a sum"))
  })
}
