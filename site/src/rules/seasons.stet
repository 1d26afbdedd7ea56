// What time does to a household: the weeks of the winter, and the reckoning in spring.
import ./bulb { settlement }
import ./household { Household, is_harmless }
import ./plans { Plan, requests_in, sources_of }

pub const weekly_wages = 20

pub table price_in(week: Int) -> Size {
  0    => 240
  1    => 400
  2    => 640
  3    => 1000
  4    => 1600
  5    => 2500
  6    => 3800
  7    => 5200
  else => 6700
}

pub fn due_week(household: Household, plan: Plan) -> Int { household.since(plan) + plan.weeks }

// Takes the household from one Sunday to the next, which is that of `week`.
pub fn pass_week(edit household: Household, week: Int) {
  claim is_harmless(old household, household)

  household.purse.receive(week, :wages, weekly_wages)
  household.bulb.rise_to(price_in(week))
  for plan in Plan.all {
    if due_week(household, plan) <= week { finish(edit household, plan, week) }
  }

  make_arrangements(edit household, week)
  hear_requests(edit household, week)
}

pub fn hear_requests(edit household: Household, week: Int) {
  claim is_harmless(old household, household)

  for plan in requests_in(week) {
    if household.stage(plan) == :unheard { household.move_to(plan, :asked, week) }
  }
}

// A plan with a jar is paid for from that, and needs no promise. Any other promise is now owed.
fn finish(edit household: Household, plan: Plan, week: Int) {
  claim is_harmless(old household, household)

  if household.stage(plan) != :under_way { return }
  if household.purse.jars.has(plan) { household.bulb.release(plan) }
  household.purse.spend_jar(week, plan)
  household.move_to(plan, :done, week)
}

// A plan is listed after its sources, so going backward grows each chain by one link a week.
fn make_arrangements(edit household: Household, week: Int) {
  claim is_harmless(old household, household)

  for plan in reverse Plan.all {
    if household.stage(plan) == :unheard and household.is_supported(plan) {
      if rests_on_bulbs_plans(household, plan) { household.begun_on_bulb.add(plan) }
      household.move_to(plan, :under_way, week)
    }
  }
}

fn rests_on_bulbs_plans(household: Household, plan: Plan) -> Bool {
  holding = sources_of(plan).filter(source => household.holds(source, plan))
  holding.all(source => source is :plan(other) and household.begun_on_bulb.has(other))
}

// Whatever survived the crash is finished, and then the promises for finished work are settled.
pub fn bring_spring(edit household: Household, week: Int) {
  claim is_harmless(old household, household)

  for plan in Plan.all { finish(edit household, plan, week) }

  for plan in finished_on_promise(household) {
    paid = min(settlement(plan), household.purse.chest)
    if paid > 0 { household.purse.pay(week, :note(plan), paid) }
    household.debt += settlement(plan) - paid
  }
}

pub fn finished_on_promise(household: Household) -> List<Plan> {
  household.plans_at(:done).filter(plan => household.bulb.promises.has(plan))
}
