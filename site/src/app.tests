import test_tabs { css, open_tab }
import ./playing { after_clicking, fund, promise, put_off_until_crash }

with test_tabs

test "every screen fits a phone" {
  set_time_limit(120s)
  tab = after_clicking([promise, fund])
  tab.resize(360, 740)
  expect not tab.overflows_horizontally(css("html"))
  put_off_until_crash(tab)
  expect not tab.overflows_horizontally(css("html"))
  tab.click("Wait for spring")
  expect not tab.overflows_horizontally(css("html"))
}

test "clicking at random never breaks the page" {
  set_time_limit(120s)
  open_tab("/").run_random_steps(150)
}
