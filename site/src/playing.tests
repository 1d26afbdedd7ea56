// Helpers for the page tests.
import test_tabs { BrowserTab, open_tab }

pub const promise = "Yes, when the tulip sells"
pub const fund = "Yes, from the chest"
pub const not_yet = "Not yet"
pub const next_week = "Let the week pass"

// Opens a new winter, and clicks each of these in turn.
pub fn after_clicking(labels: [Str], last_week: Int = 6) -> BrowserTab {
  tab = open_tab("/")
  tab.store(:local, "winter", "\{\"last_week\":{last_week}}")
  for label in labels { tab.click(label) }
  tab
}

pub fn put_off_until_crash(tab: BrowserTab) { put_off_until(tab, "Nobody bids.") }

pub fn put_off_until(tab: BrowserTab, heading: Str) {
  while not tab.is_visible(heading) {
    tab.click(if tab.is_visible(not_yet) { not_yet } else { next_week })
  }
}
