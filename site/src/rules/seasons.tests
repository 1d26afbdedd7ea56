import ./winters { Decision, game_at }

test "arrangements follow a yes and a not yet alike, one link a week" {
  decisions: List<Decision> = [:promise(:wedding, dinner: 1)]
  expect game_at(:dinner(2), decisions).household.plans_at(:under_way)
    == [:wedding, :bed, :peace, :sea]
  expect game_at(:dinner(3), decisions).household.plans_at(:under_way)
    == [:wedding, :bed, :peace, :stall, :sea, :quilt, :visit, :stars]
  expect Plan.all.filter(plan => game_at(:dinner(3), decisions).household.begun_on_bulb.has(plan))
    == [:wedding, :bed, :peace, :quilt, :visit]
}

test "a plan takes its weeks, and coins added on the way don't restart it" {
  decisions: List<Decision> = [:promise(:roof, dinner: 1), :fund(:roof, dinner: 4)]
  expect game_at(:dinner(5), decisions).household.stage(:roof) == :under_way
  household = game_at(:dinner(6), decisions).household
  expect household.stage(:roof) == :done
  expect (household.bulb.promised(), household.purse.set_aside(), household.purse.spent())
    == (0, 0, 189)
}

test "the same wedding collapses in a short winter and is held in a longer one" {
  decisions: List<Decision> = [:promise(:wedding, dinner: 2)]
  expect game_at(:crash, decisions).household.stage(:wedding) == :collapsed
  expect game_at(:crash, decisions, dinners: 8).household.stage(:wedding) == :done
}

test "a quarter is due for finished work, and nothing for what fell" {
  household =
    game_at(:spring, [:promise(:wedding, dinner: 1), :promise(:coach, dinner: 3)]).household
  expect (household.stage(:wedding), household.stage(:coach)) == (:done, :collapsed)
  expect (household.purse.chest, household.debt()) == (240 + 6 * 20 - 10 - 20 - 50, 0)
}

test "what the chest can't pay is a debt, and the deed stands" {
  decisions: List<Decision> = [
    :promise(:wedding, dinner: 1),
    :fund(:shop, dinner: 7),
    :fund(:brother, dinner: 7),
  ]
  household = game_at(:spring, decisions).household
  expect (household.purse.chest, household.debt()) == (0, 20)
  expect household.stage(each(Plan.wedding, Plan.shop, Plan.brother)) == :done
}

test "an arrangement that real coins would have begun anyway isn't the bulb's doing" {
  household =
    game_at(:dinner(4), [:fund(:roof, dinner: 3), :promise(:brother, dinner: 3)]).household
  expect household.stage(:attic) == :under_way and not household.begun_on_bulb.has(:attic)
}

test "the pamphlet outlasts the apprenticeship if the press is paid for" {
  decisions: List<Decision> = [:promise(:apprenticeship, dinner: 4), :fund(:press, dinner: 6)]
  household = game_at(:crash, decisions).household
  expect household.stage(:apprenticeship) == :collapsed
  expect household.stage(each(Plan.pamphlet, Plan.ballad)) == :under_way
  expect game_at(:crash, decisions[..1]).household.stage(:pamphlet) == :collapsed
}

test "Aagje’s visit outlasts the peace if there's an attic for her" {
  decisions: List<Decision> = [:promise(:portrait, dinner: 4), :fund(:brother, dinner: 6)]
  household = game_at(:crash, decisions).household
  expect (household.stage(:peace), household.stage(:visit)) == (:collapsed, :under_way)
  expect game_at(:crash, decisions[..1]).household.stage(:visit) == :collapsed
}

test "no winter is long enough for a trap, and wages reach only the coach and the press" {
  (plan, dinner) = each((Plan.coach, 3), (Plan.house, 5), (Plan.press, 6), (Plan.manor, 7))
  expect game_at(:spring, [:promise(plan, dinner)], dinners: 9).household.stage(plan) == :collapsed

  var richest = game_at(:dinner(9), dinners: 9)
  richest.play(:answer(plan, :fund))
  for _ in 0..2 { richest.play(:go_on) }
  expect (richest.household.stage(plan) == :done) == (plan is :coach | :press)
}
