import ./plans { Plan }
import ./winters { Decision, every_time, game_at }

test "a sale brings a twentieth of the bulb's price, and leaves a quarter less to promise" {
  var game = game_at(:dinner(4), [:promise(:wedding, dinner: 1)])
  game.play(:sell)
  (purse, bulb) = (game.household.purse, game.household.bulb)
  expect (purse.chest, purse.received()) == (340, 350)
  expect (bulb.price(), bulb.expected(), bulb.unpromised()) == (1000, 750, 550)
}

test "there's an offer only from the fourth dinner until the crash" {
  when = each(every_time())
  expect game_at(when).allows(:sell) == (when is :dinner(4..=7))
}

test "a sale may leave exactly what's promised, and no less" {
  var game = game_at(:dinner(5))
  game.play(:answer(:house, :promise))
  for _ in 0..2 { game.play(:sell) }
  expect (game.household.bulb.expected(), game.household.bulb.unpromised()) == (800, 0)
  expect not game.allows(:sell)
}

test "a promise that's backed with coins is still on the books, and stands in a sale's way" {
  var game = game_at(:dinner(4), [
    :promise(:wedding, dinner: 1),
    :promise(:brother, dinner: 3),
    :fund(:wedding, dinner: 3),
  ])
  for _ in 0..2 { game.play(:sell) }
  expect (game.household.bulb.promised(), game.household.bulb.expected()) == (280, 500)
  expect not game.allows(:sell)
}

test "the last quarter isn't sold, even with nothing promised" {
  expect not game_at(:dinner(5), [:sell(dinner: 4), :sell(dinner: 4), :sell(dinner: 4)])
    .allows(:sell)
}

test "earnest money can finish the canal house and the manor" {
  plan = each(Plan.house, Plan.manor)
  sales = List.filled(3, Decision.sell(dinner: 9))
  spring = game_at(:spring, sales + [:fund(plan, dinner: 9)], dinners: 9)
  expect spring.household.stage(plan) == :done
}

test "whether a yes began with the bulb is settled then, whatever is earned or sold later" {
  decisions: List<Decision> = [
    :sell(dinner: 4),
    :fund(:brother, dinner: 4),
    :fund(:shop, dinner: 4),
    :sell(dinner: 9),
  ]
  household = game_at(:spring, decisions, dinners: 9).household
  expect not household.begun_on_bulb.has(:brother) and household.begun_on_bulb.has(:shop)
}

test "wine money counts toward what savings and wages have paid for" {
  sale: List<Decision> = [:sell(dinner: 5)]
  wine: List<Decision> = [:promise(:brother, dinner: 5)]
  yeses: List<Decision> = [:fund(:portrait, dinner: 5), :fund(:apprenticeship, dinner: 5)]
  expect not game_at(:dinner(6), sale + yeses).household.begun_on_bulb.has(:apprenticeship)
  expect game_at(:dinner(6), sale + wine + yeses).household.begun_on_bulb.has(:apprenticeship)
}
