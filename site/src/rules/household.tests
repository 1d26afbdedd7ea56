// A household whose requests among `under_way` are all promised on the bulb.
fn household_with(under_way: [Plan], done: [Plan] = []) -> Household {
  var household = Household { purse: Purse(), bulb: Bulb(5000) }
  household.purse.receive(0, :savings, 1000)
  for plan in under_way {
    household.move_to(plan, :under_way, 0)
    if plan.is_request() { household.bulb.promise(plan) }
  }

  for plan in done { household.move_to(plan, :done, 0) }
  household
}

test "a collapse runs through everything that depended on it" {
  var household = household_with([:wedding, :bed, :quilt])
  household.unravel(1)
  expect household.plans_at(:collapsed) == []

  household.bulb.crash()
  household.unravel(2)
  expect household.plans_at(:collapsed) == [:wedding, :bed, :quilt]
}

test "one source that holds is enough" {
  var household = household_with([:wedding, :house, :bed, :quilt])
  household.purse.fill_jar(:wedding)
  expect household.at_risk() == [:house]
}

test "a finished deed stops the collapse, and shelters what rests on it" {
  household = household_with([:coach, :notice, :carting], done: [:mare])
  expect household.at_risk() == [:coach, :notice]
}

test "a plan that rests on a delay outlasts the crash, but not the end of the delay" {
  var household = household_with([:sea, :stars])
  household.move_to(:apprenticeship, :postponed, 0)
  expect household.at_risk() == []

  household.move_to(:apprenticeship, :done, 1)
  household.unravel(1)
  expect household.plans_at(:collapsed) == [:sea, :stars]
}
