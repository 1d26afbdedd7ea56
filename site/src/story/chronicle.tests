import ../rules/game { replay }
import ../rules/plain_winter { PlainWinter }
import ../rules/winters { Decision, Dinners, game_at, random_moves }

const late_yeses: List<(List<Decision>, Person, Verdict)> = [
  ([:promise(:wedding, dinner: 3)], :lijsbet, :uprooted),
  ([:promise(:apprenticeship, dinner: 4)], :pieter, :uprooted),
  // The lace has been learned by then.
  ([:promise(:wedding, dinner: 5)], :lijsbet, :let_down),
  // Coins end the voyage, and the promise is for something else.
  ([:fund(:apprenticeship, dinner: 2), :promise(:press, dinner: 6)], :pieter, :let_down),
  // The trade is learned in time.
  ([:promise(:apprenticeship, dinner: 2)], :pieter, :gave_and_took),
  // It's the promise that ends the stall, though coins then finish the shop.
  ([:promise(:shop, dinner: 3), :fund(:shop, dinner: 3)], :maritge, :gave_and_took),
  // Coins end the stall, and the ballad comes of a promise to someone else.
  ([:promise(:apprenticeship, dinner: 1), :fund(:shop, dinner: 3)], :maritge, :gained),
]

test "a late roof leaves Trijn worse off than none, unless coins rescue it" {
  late: List<Decision> = [:promise(:roof, dinner: 4)]
  rescued: List<Decision> = [:promise(:roof, dinner: 4), :fund(:roof, dinner: 7)]
  expect chapter_of(game_at(:spring).household, :trijn).verdict == :untouched
  expect chapter_of(game_at(:spring, late).household, :trijn).verdict == :roofless
  expect chapter_of(game_at(:spring, rescued).household, :trijn).verdict == :gained
}

test "the coach is never built, but what it does for Joris depends on the time that it had" {
  early: List<Decision> = [:promise(:coach, dinner: 3)]
  expect chapter_of(game_at(:spring, [:promise(:coach, dinner: 7)]).household, :joris).verdict
    == :let_down
  expect chapter_of(game_at(:spring, early).household, :joris).verdict == :jobless
  expect chapter_of(game_at(:spring, early, dinners: 8).household, :joris).verdict == :freed
}

test "a deed and a collapse from the bulb are a mixed verdict, and either alone is not" {
  wedding: Decision = :promise(:wedding, dinner: 1)
  house: Decision = :promise(:house, dinner: 5)
  expect chapter_of(game_at(:spring, [wedding, house]).household, :lijsbet).verdict == :mixed
  expect chapter_of(game_at(:spring, [wedding]).household, :lijsbet).verdict == :gained
  expect chapter_of(game_at(:spring, [:promise(:house, dinner: 7)]).household, :lijsbet).verdict
    == :let_down
}

test "a late promise is blamed only if it ends a plan, and uproots only if it leaves no deed" {
  (decisions, person, verdict) = each(late_yeses)
  expect chapter_of(game_at(:spring, decisions).household, person).verdict == verdict
}

test "one person's collapse doesn't spoil another's verdict" {
  household =
    game_at(:spring, [:promise(:wedding, dinner: 1), :promise(:manor, dinner: 7)]).household
  expect Person.all.map(person => chapter_of(household, person).verdict)
    == [:gained, :let_down, :gained, :self_made, :self_made, :untouched]
}

test "a chapter lists the deeds, then what collapsed, and then what was put off" {
  decisions: List<Decision> = [:promise(:wedding, dinner: 1), :promise(:roof, dinner: 4)]
  chapter = chapter_of(game_at(:spring, decisions).household, :trijn)
  expect chapter.plans == [:peace, :thatch, :quilt, :visit, :roof, :portrait]
  expect (chapter.promised, chapter.spent) == (180, 9)
}

test "each chapter has its person's promises and costs, less any that are still a debt" (
  seed: u16,
  dinners: Dinners,
) {
  moves = random_moves(seed, dinners, reluctance: each(0, 6))
  household = replay(dinners - 1, moves).household
  var plain = PlainWinter(dinners)
  for move in moves { plain.play(move) }
  for person in Person.all {
    var promised = 0, paid = 0
    for plan in Plan.all.filter(plan => plan.owner == person) {
      if plain.of(plan).was_promised {
        promised += plan.cost
        paid += plan.cost / 20
      }

      if plain.of(plan).was_funded {
        paid += plan.cost
      } else if plain.of(plan).stage == :done {
        paid += plan.cost / 4 - plain.of(plan).debt
      }
    }

    chapter = chapter_of(household, person)
    expect chapter.promised == promised and chapter.spent == paid
  }
}

// This watches the winter as it's played, so it doesn't depend on how the chronicle finds a loss.
test "a verdict tells of a plan that the fortune ended just if it did, and of any deed it left" (
  seed: u16,
  dinners: Dinners,
) {
  var game = game_at(:dinner(1), dinners: dinners), harmed = Set<Person>()
  for move in random_moves(seed, dinners, reluctance: each(1, 2, 6)) {
    under_way = game.household.plans_at(:under_way)
    game.play(move)
    purse = game.household.purse
    is_beyond_wages = purse.spent() + purse.set_aside() > 240 + 20 * game.week
    is_fortunes = move is :answer(_, :promise) or (move is :answer(_, :fund) and is_beyond_wages)
    if not is_fortunes { continue }
    for plan in under_way {
      if game.household.stage(plan) == :collapsed { harmed.add(plan.owner) }
    }
  }

  for person in Person.all {
    words = chapter_of(game.household, person).verdict.words
    has_gift = bulbs_plans(game.household, :done).any(plan => plan.owner == person)
    expect words.contains("gave with one hand, and took") == (harmed.has(person) and has_gift)
    expect words.contains("undid what was already begun") == (harmed.has(person) and not has_gift)
  }
}
