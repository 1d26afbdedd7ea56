// Winters in which a plan falls, and another of its sources comes afterward.
import test_tabs { BrowserTab, css }
import ./playing {
  call_off, chest, click_all, flower, fund, open_at, promise, put_off_until, text_of,
}
import ./rules/plans { Plan }
import ./rules/winters { Decision, When }

with test_tabs

// Each of these is promised at the first dinner, and called off at the second.
const no_wedding: List<Decision> = [:promise(:wedding, dinner: 1), :call_off(:wedding, dinner: 2)]

const no_trade: List<Decision> = [
  :promise(:apprenticeship, dinner: 1),
  :call_off(:apprenticeship, dinner: 2),
]

// What a flower's dialog has in one of its parts.
fn at_flower(tab: BrowserTab, plan: Plan, selector: Str) -> Text {
  tab.click(flower(plan))
  text = text_of(tab, "dialog {selector}")
  tab.click("Close")
  text
}

fn expect_told(tab: BrowserTab, plan: Plan, line: Str) {
  expect tab.texts(css(".chapter.{plan.owner.name} li.collapsed")).has(line)
  expect at_flower(tab, plan, "hgroup .aside") == line
}

test "Pieter has his press, and isn't said to have nothing to print on" {
  tab = open_at(:spring, no_trade + [:fund(:press, dinner: 6)])
  expect text_of(tab, ".pieter li.done") == "Pieter has a press of his own, in the scullery."
  expect text_of(tab, ".pieter .verdict") == "The fortune raised hopes, and that is all it did."
  expect (chest(tab), text_of(tab, ".tally dd")) == ("ƒ152", "0 | 3 | 4 | 0")
  expect_told(tab, :pamphlet, "Pieter has given up his pamphlet, in the middle of a sentence.")
}

test "Trijn has her portrait, and isn't said to have nothing to boast of" {
  tab = open_at(:spring, no_wedding + [:fund(:portrait, dinner: 4)])
  expect text_of(tab, ".trijn li.done") == "The portrait is hung. Everyone in it looks rich."
  expect (chest(tab), text_of(tab, ".tally dd")) == ("ƒ190", "0 | 3 | 4 | 0")
  expect_told(tab, :peace, "Trijn has had to eat her words, and has stopped writing to Aagje.")
}

test "Lijsbet has the keys, and her bedstead isn't said to have nowhere to stand" {
  tab = open_at(
    :spring,
    no_wedding + [:sell(dinner: 7), :sell(dinner: 7), :sell(dinner: 7), :fund(:house, dinner: 7)],
  )
  expect tab.has_text(css(".lijsbet li.done"), "Lijsbet has the keys, and all eleven windows.")
  expect (chest(tab), text_of(tab, ".tally dd")) == ("ƒ120", "1 | 3 | 3 | 0")
  expect_told(tab, :bed, "Lijsbet has put away her chisels. The bedstead has three legs.")
}

test "the shop is open, and Neel's papers aren't said to be gone" {
  tab = open_at(:spring, no_trade + [:fund(:shop, dinner: 2)])
  expect tab.has_text(css(".maritge li.done"), "The shop is open")
  expect (chest(tab), text_of(tab, ".tally dd")) == ("ƒ112", "0 | 3 | 3 | 0")
  expect_told(tab, :reading, "Neel has given up her letters. She had got as far as M.")
}

// The class of each stem that leads to a flower.
fn stems_of(tab: BrowserTab, plan: Plan) -> List<Text> {
  stems = "[data-stems={plan.name}] .stem"
  List.filled_by(
    tab.count(css(stems)),
    at => tab.attribute(css("{stems}:nth-child({at + 1})"), "class") else "",
  )
}

test "the press came too late for the pamphlet, whose one stem is the dead one" {
  tab = open_at(each(When.end_of_dinner(6), When.spring), no_trade + [:fund(:press, dinner: 6)])
  expect at_flower(tab, :pamphlet, ".standing, .sources li")
    == "Collapsed | The apprenticeship lost | The printing press came too late"
  expect stems_of(tab, :pamphlet) == ["stem lost"]
  expect tab.attribute(css("[data-stems=pamphlet] .stem"), "d")
    == "M842 408C842 337 950 371 950 291V246"
}

test "the portrait came too late for the feud" {
  tab = open_at(:spring, no_wedding + [:fund(:portrait, dinner: 4)])
  expect at_flower(tab, :peace, ".sources li")
    == "The wedding lost | The family portrait came too late"
}

test "a source comes too late even at the dinner at which the plan fell" {
  tab = open_at(:dinner(2), [:promise(:apprenticeship, dinner: 1)])
  click_all(tab, [flower(:apprenticeship), call_off, fund])
  expect at_flower(tab, :reading, ".standing, .sources li")
    == "Collapsed | The linen shop came too late | The apprenticeship lost"
}

test "a source that comes just before the other is called off is in time" {
  tab = open_at(:dinner(2), [:promise(:apprenticeship, dinner: 1)])
  click_all(tab, [fund, flower(:apprenticeship), call_off])
  expect at_flower(tab, :reading, ".sources li") == "The linen shop holds | The apprenticeship lost"
  expect stems_of(tab, :reading) == ["stem real", "stem lost"]
}

test "a promised source that came too late is lost once it falls in its turn" {
  tab = open_at(:dinner(5), [:promise(:wedding, dinner: 1), :call_off(:wedding, dinner: 3)])
  tab.click(promise)
  expect at_flower(tab, :bed, ".sources li") == "The canal house came too late | The wedding lost"
  expect stems_of(tab, :bed) == ["stem lost"]

  put_off_until(tab, :crash)
  expect at_flower(tab, :bed, ".sources li") == "The canal house lost | The wedding lost"
  expect stems_of(tab, :bed) == ["stem lost", "stem lost"]
}
