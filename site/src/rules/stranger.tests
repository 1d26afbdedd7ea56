import ./plans { Plan }
import ./winters { Grant, played }

test "a sale brings a twentieth of the bulb's price, and leaves a quarter less to promise" {
  var game = played([(0, :wedding, :promise)], 3)
  game.play(:sell)
  (purse, bulb) = (game.household.purse, game.household.bulb)
  expect (purse.chest, purse.received()) == (340, 350)
  expect (bulb.price(), bulb.expected(), bulb.unpromised()) == (1000, 750, 550)
}

test "there's an offer only from the fourth dinner until the crash" {
  week = each(0..=8)
  expect played([], week).allows(:sell) == (3 <= week <= 6)
}

test "a sale may leave exactly what's promised, and no less" {
  var game = played([], 4)
  game.play(:answer(:house, :promise))
  for _ in 0..2 { game.play(:sell) }
  expect (game.household.bulb.expected(), game.household.bulb.unpromised()) == (800, 0)
  expect not game.allows(:sell)
}

test "a promise that's backed with coins is still on the books, and stands in a sale's way" {
  var game = played([(0, :wedding, :promise), (2, :brother, :promise), (2, :wedding, :fund)], 3)
  for _ in 0..2 { game.play(:sell) }
  expect (game.household.bulb.promised(), game.household.bulb.expected()) == (280, 500)
  expect not game.allows(:sell)
}

test "the last quarter isn't sold, even with nothing promised" {
  expect not played([], 4, sales: [3, 3, 3]).allows(:sell)
}

test "earnest money can finish the canal house and the manor" {
  plan = each(Plan.house, Plan.manor)
  spring = played([(8, plan, :fund)], 10, last_week: 8, sales: [8, 8, 8])
  expect spring.household.stage(plan) == :done
}

test "whether a yes began with the bulb is settled then, whatever is earned or sold later" {
  grants: List<Grant> = [(3, :brother, :fund), (3, :shop, :fund)]
  household = played(grants, 10, last_week: 8, sales: [3, 8]).household
  expect not household.begun_on_bulb.has(:brother) and household.begun_on_bulb.has(:shop)
}

test "wine money counts toward what savings and wages have paid for" {
  grants: List<Grant> = [(4, :portrait, :fund), (4, :apprenticeship, :fund)]
  wine: List<Grant> = [(4, :brother, :promise)]
  expect not played(grants, 5, sales: [4]).household.begun_on_bulb.has(:apprenticeship)
  expect played(wine + grants, 5, sales: [4]).household.begun_on_bulb.has(:apprenticeship)
}
