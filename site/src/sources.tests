// What holds each plan up, as the garden's stems and a flower's list of sources show it.
import test_tabs { BrowserTab, css, role }
import ./playing { at_flower, call_off, click_all, flower, fund, open_at, promise, put_off_until }
import ./rules/plans { Plan }
import ./rules/winters {
  When, busy_winter, trade_called_off, wedding_and_trade, wedding_called_off,
  wedding_trade_and_coach,
}

with test_tabs

test "a stem runs from each source that holds a plan up, and from no other" {
  tab = open_at(:dinner(2), wedding_and_trade)
  expect tab.count(css(".stem")) == 6
  expect tab.attribute(css("[data-stems=wedding] .hoped"), "d")
    == "M400 565H390Q350 565 350 535V436"
  expect tab.attribute(css("[data-stems=apprenticeship] .real"), "d")
    == "M600 617H804Q844 617 844 535V422"
  expect tab.attribute(css("[data-stems=bed] .hoped"), "d")
    == "M352 422C352 351 294 393 294 313V268"
}

test "a plan that outlasts one of its sources keeps a withered stem from it" {
  tab = open_at(:crash, busy_winter, dinners: 8)
  expect tab.count(css("[data-stems=bed] .real")) == 1
  expect tab.count(css("[data-stems=bed] .lost")) == 1
}

test "real coins give a promised plan a second source, and make its whole branch safe" {
  tab = open_at(:end_of_dinner(2), [:promise(:wedding, dinner: 1)])
  tab.click("The wedding")
  expect tab.texts(css(".sources li"))
    == ["A promise on the bulb holds until a crash", "Real coins from the chest not given"]
  expect tab.texts(css(".dependents li")) == [
    "Carving a bedstead Falls with the bulb, 7 weeks to go",
    "Ending a feud Falls with the bulb, 3 weeks to go",
  ]
  expect tab.count(css(".flower.at_risk")) == 3

  tab.click("Back it with real coins")
  expect tab.count(role(:dialog)) == 0 and tab.count(css(".flower.at_risk")) == 0
  expect tab.count(css("[data-stems=wedding] .stem")) == 2
}

test "after the crash, a plan says which of its sources were lost and which hold" {
  tab = open_at(:crash, wedding_trade_and_coach)
  for (plan, source) in [
    (Plan.coach, "A promise on the bulb lost"),
    (Plan.mare, "The gilded coach lost"),
    (Plan.bed, "The wedding holds"),
    (Plan.stall, "The linen shop being put off holds"),
  ] {
    tab.click(flower(plan))
    expect tab.texts(css(".sources li")).has(source)
    tab.click("Close")
  }
}

test "a promise that coins have paid off is still shown as having been given" {
  tab = open_at(:spring, busy_winter, dinners: 8)
  tab.click(flower(:brother))
  expect tab.texts(css(".sources li"))
    == ["A promise on the bulb paid off", "Real coins from the chest holds"]
  expect tab.count(css("[data-stems=brother] .stem")) == 2
}

test "a plan that began with earnest money rests on real coins, and on no promise" {
  tab = open_at(:spring, [
    :sell(dinner: 7),
    :sell(dinner: 7),
    :sell(dinner: 7),
    :fund(:house, dinner: 7),
  ])
  tab.click(flower(:house))
  expect tab.texts(css(".sources li"))
    == ["A promise on the bulb not given", "Real coins from the chest holds"]
  expect tab.count(css("[data-stems=house] .stem")) == 1
}

test "a flower lists only the sources that somebody has thought of" {
  tab = open_at(:dinner(2), [:promise(:wedding, dinner: 1)])
  expect at_flower(tab, :bed, "h3:has(+ .sources), .sources li")
    == "It needs any one of | The wedding holds until a crash"

  put_off_until(tab, :dinner(5))
  expect at_flower(tab, :bed, ".sources li")
    == "The canal house not given | The wedding holds until a crash"
  expect at_flower(tab, :peace, ".standing, h3:has(+ .sources)")
    == "Done for good | It no longer needs"
}

test "a late yes loses the source that a delay was, and ends its plan unless that's done" {
  (dinner, standing) =
    each((2, "Collapsed | It needs any one of"), (6, "Done for good | It no longer needs"))
  tab = open_at(:end_of_dinner(dinner), [:fund(:apprenticeship, dinner: dinner)])
  expect at_flower(tab, :sea, ".standing, h3:has(+ .sources), .sources li")
    == "{standing} | The apprenticeship being put off lost"
}

// The class of each stem that leads to a flower.
fn stems_of(tab: BrowserTab, plan: Plan) -> List<Text> {
  stems = "[data-stems={plan.name}] .stem"
  List.filled_by(
    tab.count(css(stems)),
    at => tab.attribute(css("{stems}:nth-child({at + 1})"), "class") else "",
  )
}

test "the press came too late for the pamphlet, whose one stem is the dead one" {
  tab = open_at(
    each(When.end_of_dinner(6), When.spring),
    trade_called_off + [:fund(:press, dinner: 6)],
  )
  expect at_flower(tab, :pamphlet, ".standing, .sources li")
    == "Collapsed | The apprenticeship lost | The printing press came too late"
  expect at_flower(tab, :press, ".dependents li") == "A tulip pamphlet Collapsed"
  expect stems_of(tab, :pamphlet) == ["stem lost"]
  expect tab.attribute(css("[data-stems=pamphlet] .stem"), "d")
    == "M842 408C842 337 950 371 950 291V246"
}

test "the portrait came too late for the feud" {
  tab = open_at(:spring, wedding_called_off + [:fund(:portrait, dinner: 4)])
  expect at_flower(tab, :peace, ".sources li")
    == "The wedding lost | The family portrait came too late"
}

test "a source comes too late even at the dinner at which the plan fell" {
  tab = open_at(:dinner(2), [:promise(:apprenticeship, dinner: 1)])
  click_all(tab, [flower(:apprenticeship), call_off, fund])
  expect at_flower(tab, :reading, ".standing, .sources li")
    == "Collapsed | The linen shop came too late | The apprenticeship lost"
}

test "a source that comes just before the other is called off is in time" {
  tab = open_at(:dinner(2), [:promise(:apprenticeship, dinner: 1)])
  click_all(tab, [fund, flower(:apprenticeship), call_off])
  expect at_flower(tab, :reading, ".sources li") == "The linen shop holds | The apprenticeship lost"
  expect stems_of(tab, :reading) == ["stem real", "stem lost"]
}

test "a promised source that came too late is lost once it falls in its turn" {
  tab = open_at(:dinner(5), [:promise(:wedding, dinner: 1), :call_off(:wedding, dinner: 3)])
  tab.click(promise)
  expect at_flower(tab, :bed, ".sources li") == "The canal house came too late | The wedding lost"
  expect stems_of(tab, :bed) == ["stem lost"]

  put_off_until(tab, :crash)
  expect at_flower(tab, :bed, ".sources li") == "The canal house lost | The wedding lost"
  expect stems_of(tab, :bed) == ["stem lost", "stem lost"]
}
