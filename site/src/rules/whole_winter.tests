// Plays random winters to the end, and checks each against a plain account of the rules.
import random
import ./game { Game }
import ./household { Household }
import ./outlook { Footing, Support, outlooks_of }
import ./plain_winter { PlainPlan, PlainWinter, arranged_instead_of, held_up_by }
import ./plans { Plan, Source }
import ./seasons { price_in }
import ./winters { Dinners, every_move, game_at, moves_of_player, random_moves }

// Plays allowed moves at random, and returns the game before and after each of them.
fn random_winter(seed: Int, dinners: Dinners) -> List<Game> {
  var rng = random.new(u64(seed)), game = game_at(:dinner(1), dinners: dinners)
  var states: List<Game> = [game]
  while game.phase() != :spring {
    moves = moves_of_player(seed).filter(move => game.allows(move))
    game.play(moves[rng.below(moves.size)])
    states.push(game)
  }

  states
}

// Whether a plan has a chain of support that ends in something other than the bulb.
fn is_grounded(household: Household, plan: Plan) -> Bool {
  if household.stage(plan) != :under_way { return household.stage(plan) == :done }
  household.purse.jars.has(plan)
    or Plan.all.any(
      other => (held_up_by(other).has(plan) and is_grounded(household, other))
        or (arranged_instead_of(other).has(plan) and household.stage(other) == :postponed)
    )
}

// How the stem from a source to a plan should be drawn.
fn plain_footing(plain: PlainWinter, plan: Plan, source: Source) -> Footing {
  match source {
    :coins => if plain.of(plan).was_funded { :real } else { :absent }
    :bulb if not plain.of(plan).was_promised => :absent
    :bulb if plain.of(plan).was_called_off => :called_off
    :bulb if not plain.is_on_the_books(plan) => :paid_off
    :bulb => if plain.has_crashed { :lost } else { :hoped }
    :plan(other) => match plain.of(other).stage {
      :unheard | :asked | :postponed => :absent
      :collapsed => :lost
      _ if plain.of(plan).stage == :collapsed => :too_late
      else => if plain.is_adrift(other, true) { :hoped } else { :real }
    }
    :delay(other) => match plain.of(other).stage {
      :unheard | :asked => :absent
      :postponed => :real
      else => :lost
    }
  }
}

fn expect_same(game: Game, plain: PlainWinter) {
  household = game.household
  (purse, bulb) = (household.purse, household.bulb)
  expect every_move().filter(move => game.allows(move))
    == every_move().filter(move => plain.allows(move))
  expect (purse.chest, purse.set_aside(), household.debt())
    == (plain.chest, plain.set_aside(), plain.debt)
  expect (bulb.price(), bulb.expected(), bulb.promised())
    == (plain.price(), plain.expected(), plain.promised())
  expect household.at_risk() == Plan.all.filter(plan => plain.is_adrift(plan, true))
  for outlook in outlooks_of(household) {
    for Support { source, footing } in outlook.supports {
      expect (outlook.plan, source, footing)
        == (outlook.plan, source, plain_footing(plain, outlook.plan, source))
    }
  }

  for plan in Plan.all {
    PlainPlan { stage, weeks_worked, was_promised, is_bulbs_doing, .. } = plain.of(plan)
    expect (plan, household.stage(plan), household.begun_on_bulb.has(plan))
      == (plan, stage, is_bulbs_doing)
    expect (plan, household.once_promised.has(plan)) == (plan, was_promised)
    if stage == :under_way { expect game.weeks_left(plan) == plan.weeks - weeks_worked }
  }
}

test "the game agrees with the plain account after every move, allowed or not" (
  seed: u16,
  dinners: Dinners,
) {
  var game = game_at(:dinner(1), dinners: dinners), plain = PlainWinter(dinners)
  expect_same(game, plain)
  for move in random_moves(seed, dinners, reluctance: each(0, 2, 6)) {
    game.play(move)
    plain.play(move)
    expect_same(game, plain)
  }
}

test "a source that has ever held a plan up is never said not to have been given" (
  seed: u16,
  dinners: Dinners,
) {
  var has_held = Set<(Plan, Source)>()
  for game in random_winter(seed, dinners) {
    for outlook in outlooks_of(game.household) {
      for Support { source, footing } in outlook.supports {
        if footing is :real | :hoped { has_held.add((outlook.plan, source)) }
        if footing == :absent { expect not has_held.has((outlook.plan, source)) }
      }
    }
  }
}

test "just the grounded plans are done by spring, and the rest were shown as at risk" (
  seed: u16,
  dinners: Dinners,
) {
  states = random_winter(seed, dinners)
  (eve, spring) = (states[states.size - 3].household, states[states.size - 1].household)
  doomed = eve.plans_at(:under_way).filter(plan => not is_grounded(eve, plan))
  expect eve.at_risk() == doomed
  expect doomed.all(plan => spring.stage(plan) == :collapsed)
  expect spring.plans_at(:done) == Plan.all.filter(plan => is_grounded(eve, plan))
  expect spring.plans_at(:under_way) == [] and spring.purse.set_aside() == 0
}

test "only savings, wages and earnest money come in, and each plan costs what its answers said" (
  seed: u16,
  dinners: Dinners,
) {
  states = random_winter(seed, dinners)
  var cost = 0
  for plan in Plan.all {
    was_promised = states.any(game => game.household.bulb.promises.has(plan))
    was_funded = states.any(game => game.household.purse.jars.has(plan))
    is_done = states.any(game => game.household.stage(plan) == :done)
    if was_promised { cost += plan.cost / 20 }
    if was_funded { cost += plan.cost } else if is_done { cost += plan.cost / 4 }
  }

  spring = states[states.size - 1].household
  var income = 240 + 20 * (dinners - 1)
  for at in 1..states.size {
    was_sale = states[at].household.bulb.sales.size > states[at - 1].household.bulb.sales.size
    if was_sale { income += price_in(states[at].week) / 20 }
  }

  expect spring.purse.received() == income
  expect (spring.purse.chest, spring.debt()) == (max(income - cost, 0), max(cost - income, 0))
}
