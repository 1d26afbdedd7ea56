// Plays random winters to the end, and checks each against a plain account of the rules.
import random
import ./answers { Answer }
import ./game { Game, LastWeek, Move }
import ./household { Household }
import ./plans { Plan, sources_of }

// Plays allowed moves at random, and returns the game before and after each of them.
fn random_winter(seed: Int, last_week: LastWeek) -> List<Game> {
  var rng = random.new(u64(seed)), game = Game(last_week)
  var states: List<Game> = [game]
  while game.phase() != :spring {
    var moves: List<Move> = [:go_on]
    for plan in Plan.all.filter(plan => plan.is_request()) {
      for answer in Answer.all { moves.push(:answer(plan, answer)) }
    }

    moves.retain(move => game.allows(move))
    game.play(moves[rng.below(moves.size)])
    states.push(game)
  }

  states
}

// Whether a plan has a chain of support that ends in something other than the bulb.
fn is_grounded(household: Household, plan: Plan) -> Bool {
  if household.stage(plan) != :under_way { return household.stage(plan) == :done }
  sources_of(plan).any(source => match source {
    :bulb => false
    :coins => household.purse.jars.has(plan)
    :plan(other) => is_grounded(household, other)
    :delay(other) => household.stage(other) == :postponed
  })
}

test "just the grounded plans are done by spring, and the rest were shown as at risk" (
  seed: u16,
  last_week: LastWeek,
) {
  states = random_winter(seed, last_week)
  (eve, spring) = (states[states.size - 3].household, states[states.size - 1].household)
  doomed = eve.plans_at(:under_way).filter(plan => not is_grounded(eve, plan))
  expect eve.at_risk() == doomed
  expect doomed.all(plan => spring.stage(plan) == :collapsed)
  expect spring.plans_at(:done) == Plan.all.filter(plan => is_grounded(eve, plan))
  expect spring.plans_at(:under_way) == [] and spring.purse.set_aside() == 0
}

test "only savings and wages come in, and each plan costs what its answers said" (
  seed: u16,
  last_week: LastWeek,
) {
  states = random_winter(seed, last_week)
  var cost = 0
  for plan in Plan.all {
    was_promised = states.any(game => game.household.bulb.promises.has(plan))
    was_funded = states.any(game => game.household.purse.jars.has(plan))
    is_done = states.any(game => game.household.stage(plan) == :done)
    if was_promised { cost += plan.cost / 20 }
    if was_funded { cost += plan.cost } else if is_done { cost += plan.cost / 4 }
  }

  spring = states[states.size - 1].household
  income = 240 + 20 * last_week
  expect spring.purse.received() == income
  expect (spring.purse.chest, spring.debt) == (max(income - cost, 0), max(cost - income, 0))
}
