import test_tabs { BrowserTab, css }
import ../playing { at_flower, chest, open_at, text_of }
import ../rules/game { Move }
import ../rules/winters {
  Dinners, change_of_heart, game_at, random_moves, trade_called_off, wedding_called_off,
}

// Each phrase that says something is lacking, with the plans that would make it false.
const denials: List<(Text, List<Plan>)> = [
  ("no wedding to plan", [:wedding]),
  ("no shop in sight", [:shop]),
  ("no trade to learn", [:apprenticeship]),
  ("never want for work", []),
  ("never be more than its wheels", [:coach]),
  ("never know Joris", [:manor]),
  ("gone back to the dealer", [:mare]),
  ("gone back up to the attic", [:attic]),
  ("Without a mare, Joris has nothing to cart with", [:mare, :coach]),
  ("no lessons, the dancing master has no excuse to call", [:dancing, :suitor]),
  ("no bed to cover", [:bed]),
  ("won’t be coming", [:visit]),
  ("no more letters", [:reading]),
  ("no pamphlet", [:pamphlet]),
]

const words_of_lack: List<Text> = [
  "no", "not", "none", "nothing", "nowhere", "never", "without", "gone", "won’t", "lacks",
]

test "every line that speaks of a lack has its phrase among the denials" {
  var rest = outcome(each(Plan.all), each(Stage.under_way, Stage.done, Stage.collapsed))
  for (phrase, _) in denials { rest = rest.replace(phrase, "") }
  words = rest.lower_ascii().replace(".", "").replace(",", "").words().list()
  expect not words.any(word => words_of_lack.has(word))
}

fn expect_nothing_denied(moves: [Move], dinners: Dinners) {
  var game = game_at(:dinner(1), dinners: dinners)
  for move in moves {
    game.play(move)
    had = game.household.plans_at(:under_way) + game.household.plans_at(:done)
    for plan in Plan.all {
      line = outcome(plan, game.household.stage(plan))
      for (phrase, denied) in denials {
        if line.contains(phrase) {
          expect (line, denied.filter(it => had.has(it))) == (line, [])
        }
      }
    }
  }
}

test "no line denies a plan that's under way or done, whichever request replaces another" {
  requests = Plan.all.filter(plan => plan.is_request())
  first = each(requests)
  expect_nothing_denied(change_of_heart(first, each(requests.filter(plan => plan != first))), 9)
}

test "no line denies a plan that's under way or done, after any move of a random winter" (
  seed: u16,
  dinners: Dinners,
) {
  expect_nothing_denied(random_moves(seed, dinners), dinners)
}

// A fallen plan has the same line in its chapter and at its flower.
fn expect_told(tab: BrowserTab, plan: Plan, line: Str) {
  expect tab.texts(css(".chapter.{plan.owner.name} li.collapsed")).has(line)
  expect at_flower(tab, plan, "hgroup .aside") == line
}

test "Pieter has his press, and isn't said to have nothing to print on" with test_tabs {
  tab = open_at(:spring, trade_called_off + [:fund(:press, dinner: 6)])
  expect text_of(tab, ".pieter li.done") == "Pieter has a press of his own, in the scullery."
  expect text_of(tab, ".pieter .verdict") == "The fortune raised hopes, and that is all it did."
  expect (chest(tab), text_of(tab, ".tally dd")) == ("ƒ152", "0 | 3 | 4 | 0")
  expect_told(tab, :pamphlet, "Pieter has given up his pamphlet, in the middle of a sentence.")
}

test "Trijn has her portrait, and isn't said to have nothing to boast of" with test_tabs {
  tab = open_at(:spring, wedding_called_off + [:fund(:portrait, dinner: 4)])
  expect text_of(tab, ".trijn li.done") == "The portrait is hung. Everyone in it looks rich."
  expect (chest(tab), text_of(tab, ".tally dd")) == ("ƒ190", "0 | 3 | 4 | 0")
  expect_told(tab, :peace, "Trijn has had to eat her words, and has stopped writing to Aagje.")
}

test "Lijsbet has the keys, and her bedstead isn't said to have nowhere to stand" with test_tabs {
  tab = open_at(
    :spring,
    wedding_called_off
      + [:sell(dinner: 7), :sell(dinner: 7), :sell(dinner: 7), :fund(:house, dinner: 7)],
  )
  expect tab.has_text(css(".lijsbet li.done"), "Lijsbet has the keys, and all eleven windows.")
  expect (chest(tab), text_of(tab, ".tally dd")) == ("ƒ120", "1 | 3 | 3 | 0")
  expect_told(tab, :bed, "Lijsbet has put away her chisels. The bedstead has three legs.")
}

test "the shop is open, and Neel's papers aren't said to be gone" with test_tabs {
  tab = open_at(:spring, trade_called_off + [:fund(:shop, dinner: 2)])
  expect tab.has_text(css(".maritge li.done"), "The shop is open")
  expect (chest(tab), text_of(tab, ".tally dd")) == ("ƒ112", "0 | 3 | 3 | 0")
  expect_told(tab, :reading, "Neel has given up her letters. She had got as far as M.")
}
