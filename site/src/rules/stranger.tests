import ./plans { Plan }
import ./winters { Decision, played }

test "a sale brings a twentieth of the bulb's price, and leaves a quarter less to promise" {
  var game = played([:promise(:wedding, dinner: 1)], 3)
  game.play(:sell)
  (purse, bulb) = (game.household.purse, game.household.bulb)
  expect (purse.chest, purse.received()) == (340, 350)
  expect (bulb.price(), bulb.expected(), bulb.unpromised()) == (1000, 750, 550)
}

test "there's an offer only from the fourth dinner until the crash" {
  week = each(0..=8)
  expect played([], week).allows(:sell) == (3 <= week <= 6)
}

test "a sale may leave exactly what's promised, and no less" {
  var game = played([], 4)
  game.play(:answer(:house, :promise))
  for _ in 0..2 { game.play(:sell) }
  expect (game.household.bulb.expected(), game.household.bulb.unpromised()) == (800, 0)
  expect not game.allows(:sell)
}

test "a promise that's backed with coins is still on the books, and stands in a sale's way" {
  var game = played(
    [:promise(:wedding, dinner: 1), :promise(:brother, dinner: 3), :fund(:wedding, dinner: 3)],
    3,
  )
  for _ in 0..2 { game.play(:sell) }
  expect (game.household.bulb.promised(), game.household.bulb.expected()) == (280, 500)
  expect not game.allows(:sell)
}

test "the last quarter isn't sold, even with nothing promised" {
  expect not played([:sell(dinner: 4), :sell(dinner: 4), :sell(dinner: 4)], 4).allows(:sell)
}

test "earnest money can finish the canal house and the manor" {
  plan = each(Plan.house, Plan.manor)
  sales = List.filled(3, Decision.sell(dinner: 9))
  spring = played(sales + [:fund(plan, dinner: 9)], 10, last_week: 8)
  expect spring.household.stage(plan) == :done
}

test "whether a yes began with the bulb is settled then, whatever is earned or sold later" {
  decisions: List<Decision> = [
    :sell(dinner: 4),
    :fund(:brother, dinner: 4),
    :fund(:shop, dinner: 4),
    :sell(dinner: 9),
  ]
  household = played(decisions, 10, last_week: 8).household
  expect not household.begun_on_bulb.has(:brother) and household.begun_on_bulb.has(:shop)
}

test "wine money counts toward what savings and wages have paid for" {
  sale: List<Decision> = [:sell(dinner: 5)]
  wine: List<Decision> = [:promise(:brother, dinner: 5)]
  yeses: List<Decision> = [:fund(:portrait, dinner: 5), :fund(:apprenticeship, dinner: 5)]
  expect not played(sale + yeses, 5).household.begun_on_bulb.has(:apprenticeship)
  expect played(sale + wine + yeses, 5).household.begun_on_bulb.has(:apprenticeship)
}
