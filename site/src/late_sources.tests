// Winters in which a plan falls, and another of its sources comes afterward.
import test_tabs { BrowserTab, css }
import ./playing { after_moves, chest, flower, text_of }
import ./rules/plans { Plan }
import ./rules/winters { Grant, moves_for }

with test_tabs

const spring = 8

// The page as `week` begins, in a winter whose first grant is called off in the week `regret`.
fn page_in(week: Int, grants: [Grant], regret: Int, sales: [Int] = []) -> BrowserTab {
  after_moves(moves_for(grants, week, sales: sales, called_off: [(regret, grants[0].1)]))
}

// What a flower's dialog has in one of its parts.
fn at_flower(tab: BrowserTab, plan: Plan, selector: Str) -> Text {
  tab.click(flower(plan))
  text = text_of(tab, "dialog {selector}")
  tab.click("Close")
  text
}

fn expect_told(tab: BrowserTab, plan: Plan, line: Str) {
  expect tab.texts(css(".chapter.{plan.owner.name} li.collapsed")).has(line)
  expect at_flower(tab, plan, "hgroup .aside") == line
}

test "Pieter has his press, and isn't said to have nothing to print on" {
  tab = page_in(spring, [(0, :apprenticeship, :promise), (5, :press, :fund)], 1)
  expect text_of(tab, ".pieter li.done") == "Pieter has a press of his own, in the scullery."
  expect text_of(tab, ".pieter .verdict") == "The fortune raised hopes, and that is all it did."
  expect (chest(tab), text_of(tab, ".tally dd")) == ("ƒ152", "0 | 3 | 4 | 0")
  expect_told(tab, :pamphlet, "Pieter has given up his pamphlet, in the middle of a sentence.")
}

test "Trijn has her portrait, and isn't said to have nothing to boast of" {
  tab = page_in(spring, [(0, :wedding, :promise), (3, :portrait, :fund)], 1)
  expect text_of(tab, ".trijn li.done") == "The portrait is hung. Everyone in it looks rich."
  expect (chest(tab), text_of(tab, ".tally dd")) == ("ƒ190", "0 | 3 | 4 | 0")
  expect_told(tab, :peace, "Trijn has had to eat her words, and has stopped writing to Aagje.")
}

test "Lijsbet has the keys, and her bedstead isn't said to have nowhere to stand" {
  tab = page_in(spring, [(0, :wedding, :promise), (6, :house, :fund)], 1, sales: [6, 6, 6])
  expect tab.has_text(css(".lijsbet li.done"), "Lijsbet has the keys, and all eleven windows.")
  expect (chest(tab), text_of(tab, ".tally dd")) == ("ƒ120", "1 | 3 | 3 | 0")
  expect_told(tab, :bed, "Lijsbet has put away her chisels. The bedstead has three legs.")
}

test "the shop is open, and Neel's papers aren't said to be gone" {
  tab = page_in(spring, [(0, :apprenticeship, :promise), (1, :shop, :fund)], 1)
  expect tab.has_text(css(".maritge li.done"), "The shop is open")
  expect (chest(tab), text_of(tab, ".tally dd")) == ("ƒ112", "0 | 3 | 3 | 0")
  expect_told(tab, :reading, "Neel has given up her letters. She had got as far as M.")
}
