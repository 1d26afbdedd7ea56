import ../rules/game { Move }
import ../rules/winters { Dinners, change_of_heart, game_at, random_moves }

// Each phrase that says something is lacking, with the plans that would make it false.
const denials: List<(Text, List<Plan>)> = [
  ("no wedding to plan", [:wedding]),
  ("no shop in sight", [:shop]),
  ("no trade to learn", [:apprenticeship]),
  ("never want for work", []),
  ("never be more than its wheels", [:coach]),
  ("never know Joris", [:manor]),
  ("gone back to the dealer", [:mare]),
  ("gone back up to the attic", [:attic]),
  ("Without a mare, Joris has nothing to cart with", [:mare, :coach]),
  ("no lessons, the dancing master has no excuse to call", [:dancing, :suitor]),
  ("no bed to cover", [:bed]),
  ("won’t be coming", [:visit]),
  ("no more letters", [:reading]),
  ("no pamphlet", [:pamphlet]),
]

const words_of_lack: List<Text> = [
  "no", "not", "none", "nothing", "nowhere", "never", "without", "gone", "won’t", "lacks",
]

test "every line that speaks of a lack has its phrase among the denials" {
  var rest = outcome(each(Plan.all), each(Stage.under_way, Stage.done, Stage.collapsed))
  for (phrase, _) in denials { rest = rest.replace(phrase, "") }
  words = rest.lower_ascii().replace(".", "").replace(",", "").words().list()
  expect not words.any(word => words_of_lack.has(word))
}

fn expect_nothing_denied(moves: [Move], dinners: Dinners) {
  var game = game_at(:dinner(1), dinners: dinners)
  for move in moves {
    game.play(move)
    had = game.household.plans_at(:under_way) + game.household.plans_at(:done)
    for plan in Plan.all {
      line = outcome(plan, game.household.stage(plan))
      for (phrase, denied) in denials {
        if line.contains(phrase) {
          expect (line, denied.filter(it => had.has(it))) == (line, [])
        }
      }
    }
  }
}

test "no line denies a plan that's under way or done, whichever request replaces another" {
  requests = Plan.all.filter(plan => plan.is_request())
  first = each(requests)
  expect_nothing_denied(change_of_heart(first, each(requests.filter(plan => plan != first))), 9)
}

test "no line denies a plan that's under way or done, after any move of a random winter" (
  seed: u16,
  dinners: Dinners,
) {
  expect_nothing_denied(random_moves(seed, dinners), dinners)
}
