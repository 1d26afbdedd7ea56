import ./winters { Grant, played }

test "arrangements follow a yes and a not yet alike, one link a week" {
  grants: List<Grant> = [(0, :wedding, :promise)]
  expect played(grants, 1).household.plans_at(:under_way) == [:wedding, :bed, :peace, :sea]
  expect played(grants, 2).household.plans_at(:under_way)
    == [:wedding, :bed, :peace, :stall, :sea, :quilt, :visit, :stars]
  expect Plan.all.filter(plan => played(grants, 2).household.begun_on_bulb.has(plan))
    == [:wedding, :bed, :peace, :quilt, :visit]
}

test "a plan takes its weeks, and coins added on the way don't restart it" {
  grants: List<Grant> = [(0, :roof, :promise), (3, :roof, :fund)]
  expect played(grants, 4).household.stage(:roof) == :under_way
  household = played(grants, 5).household
  expect household.stage(:roof) == :done
  expect (household.bulb.promised(), household.purse.set_aside(), household.purse.spent())
    == (0, 0, 189)
}

test "the same wedding collapses in a short winter and is held in a longer one" {
  grants: List<Grant> = [(1, :wedding, :promise)]
  expect played(grants, 7, last_week: 6).household.stage(:wedding) == :collapsed
  expect played(grants, 8, last_week: 7).household.stage(:wedding) == :done
}

test "spring settles finished work at a quarter, and owes nothing for what fell" {
  household = played([(0, :wedding, :promise), (2, :coach, :promise)], 8).household
  expect (household.stage(:wedding), household.stage(:coach)) == (:done, :collapsed)
  expect (household.purse.chest, household.debt()) == (240 + 6 * 20 - 10 - 20 - 50, 0)
}

test "what the chest can't settle is a debt, and the deed stands" {
  grants: List<Grant> = [(0, :wedding, :promise), (6, :shop, :fund), (6, :brother, :fund)]
  household = played(grants, 8).household
  expect (household.purse.chest, household.debt()) == (0, 20)
  expect household.stage(each(Plan.wedding, Plan.shop, Plan.brother)) == :done
}

test "an arrangement that real coins would have begun anyway isn't the bulb's doing" {
  household = played([(2, :roof, :fund), (2, :brother, :promise)], 3).household
  expect household.stage(:attic) == :under_way and not household.begun_on_bulb.has(:attic)
}

test "the pamphlet outlasts the apprenticeship if the press is paid for" {
  grants: List<Grant> = [(3, :apprenticeship, :promise), (5, :press, :fund)]
  household = played(grants, 7).household
  expect household.stage(:apprenticeship) == :collapsed
  expect household.stage(each(Plan.pamphlet, Plan.ballad)) == :under_way
  expect played(grants[..1], 7).household.stage(:pamphlet) == :collapsed
}

test "Aagje’s visit outlasts the peace if there's an attic for her" {
  grants: List<Grant> = [(3, :portrait, :promise), (5, :brother, :fund)]
  household = played(grants, 7).household
  expect (household.stage(:peace), household.stage(:visit)) == (:collapsed, :under_way)
  expect played(grants[..1], 7).household.stage(:visit) == :collapsed
}

test "no winter is long enough for a trap, and wages reach only the coach and the press" {
  (week, plan) = each((2, Plan.coach), (4, Plan.house), (5, Plan.press), (6, Plan.manor))
  expect played([(week, plan, :promise)], 10, last_week: 8).household.stage(plan) == :collapsed

  var richest = played([], 8, last_week: 8)
  richest.play(:answer(plan, :fund))
  for _ in 0..2 { richest.play(:go_on) }
  expect (richest.household.stage(plan) == :done) == (plan is :coach | :press)
}
