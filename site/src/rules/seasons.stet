// What time does to a household: the weeks of the winter, and the reckoning in spring.
import ./bulb { due_if_finished }
import ./household { Household }
import ./plans { Plan, requests_in, sources_of }
import ./rulebook {
  begins_with_bulb, came_in, debt_left_on, has_other_support, has_paid_bills, has_reached,
  has_same_coins, has_support, is_after_crash, is_after_spring, is_week_later,
  time_takes_no_support,
}

pub const weekly_wages = 20

pub table price_in(week: Int) -> Size {
  0    => 240
  1    => 400
  2    => 640
  3    => 1000
  4    => 1600
  5    => 2500
  6    => 3800
  7    => 5200
  else => 6700
}

// Neither a quarter of the bulb nor the earnest money for it loses anything to rounding.
claim every week: Int { price_in(week) % 20 == 0 }

pub fn finishing_week(household: Household, plan: Plan) -> Int {
  household.since(plan) + plan.weeks
}

// Takes the household from one Sunday to the next, which is that of `week`.
pub fn pass_week(edit household: Household, week: Size) {
  proved require every plan: Plan { not household.is_stranded(plan) }
  claim is_week_later(old household, household, week)
  claim household.bulb.peak == max(old household.bulb.peak, price_in(week))
  claim household.bulb.has_crashed == old household.bulb.has_crashed
  claim has_credited_bulb(old household, household)
  claim if old household.is_steady() { household.is_steady() } by {
    time_takes_no_support(old household, household, week)
  }

  household.purse.receive(week, :wages, weekly_wages)
  household.bulb.rise_to(price_in(week))
  prove came_in(household.purse) == came_in(old household.purse) + 20
  finish_work(edit household, week)
  prove has_paid_bills(old household, household)
  prove every plan: Plan {
    if household.stage(plan) == :unheard {
      has_support(household, plan) == has_support(old household, plan)
        and has_other_support(household, plan) == has_other_support(old household, plan)
    }
  } by {
    cases plan
  }

  make_arrangements(edit household, week)
  hear_requests(edit household, week)
}

pub fn hear_requests(edit household: Household, week: Size) {
  spec start = old household
  claim has_same_coins(start, household)
  claim every plan: Plan {
    is_new = start.stage(plan) == :unheard and requests_in(week).has(plan)
    has_reached(start, household, plan, if is_new { :asked } else { start.stage(plan) }, week)
  }

  for plan in requests_in(week) {
    if household.stage(plan) == :unheard { household.move_to(plan, :asked, week) }
  }
}

// Finishes the plans that have had their weeks, and in spring all the rest as well.
fn finish_work(edit household: Household, week: Size, is_spring: Bool = false) {
  spec start = old household
  proved require every plan: Plan { not household.is_stranded(plan) }
  claim has_only_paid_bills(start, household)
  claim every plan: Plan {
    finishes =
      start.stage(plan) == :under_way and (is_spring or start.since(plan) + plan.weeks <= week)
    has_reached(start, household, plan, if finishes { :done } else { start.stage(plan) }, week)
  }

  for at, plan in Plan.all {
    invariant has_only_paid_bills(start, household)
    invariant every other: Plan {
      finishes = Int(other) < at
        and start.stage(other) == :under_way
        and (is_spring or start.since(other) + other.weeks <= week)
      has_reached(start, household, other, if finishes { :done } else { start.stage(other) }, week)
    }

    spec before = household
    prove Int(plan) == at
      and (before.stage(plan), before.since(plan)) == (start.stage(plan), start.since(plan))
    if is_spring or finishing_week(household, plan) <= week { finish(edit household, plan, week) }

    // Only this plan has changed.
    prove every other: Plan {
      if Int(other) != at {
        (household.stage(other), household.since(other))
          == (before.stage(other), before.since(other))
      }
    }
  }
}

spec fn has_only_paid_bills(start: Household, now: Household) -> Bool {
  has_paid_bills(start, now)
    and now.purse.chest == start.purse.chest
    and identical(now.debts, start.debts)
    and came_in(now.purse) == came_in(start.purse)
    and (now.bulb.peak, now.bulb.has_crashed) == (start.bulb.peak, start.bulb.has_crashed)
}

// A plan with a jar is paid for from that, and needs no promise. Any other promise now has a
// quarter due.
fn finish(edit household: Household, plan: Plan, week: Size) {
  spec start = old household
  claim every other: Plan {
    finishes = other == plan and start.stage(plan) == :under_way
    has_reached(start, household, other, if finishes { :done } else { start.stage(other) }, week)
  }

  if household.stage(plan) != :under_way { return }
  if household.purse.jars.has(plan) { household.bulb.release(plan) }
  household.purse.spend_jar(week, plan)
  household.move_to(plan, :done, week)
}

// A plan is listed after its sources, so going backward grows each chain by one link a week.
fn make_arrangements(edit household: Household, week: Size) {
  spec start = old household
  claim has_same_coins(start, household) and has_credited_bulb(start, household)
  claim every plan: Plan {
    is_new = start.stage(plan) == :unheard and has_support(start, plan)
    has_reached(start, household, plan, if is_new { :under_way } else { start.stage(plan) }, week)
  }

  for at, plan in reverse Plan.all {
    invariant every other: Plan {
      is_new = Int(other) >= at and start.stage(other) == :unheard and has_support(start, other)
      has_reached(
        start,
        household,
        other,
        if is_new { :under_way } else { start.stage(other) },
        week,
      )
    }

    invariant every other: Plan {
      household.begun_on_bulb.has(other)
        == (start.begun_on_bulb.has(other) or (Int(other) >= at and begins_with_bulb(start, other)))
    }

    // The loop hasn't reached this plan's sources yet.
    prove has_support(household, plan) == has_support(start, plan)
    prove has_other_support(household, plan) == has_other_support(start, plan)
    if household.stage(plan) == :unheard and household.is_supported(plan) {
      if rests_on_bulbs_plans(household, plan) { household.begun_on_bulb.add(plan) }
      household.move_to(plan, :under_way, week)
    }
  }
}

spec fn has_credited_bulb(start: Household, now: Household) -> Bool {
  every plan: Plan {
    now.begun_on_bulb.has(plan) == (start.begun_on_bulb.has(plan) or begins_with_bulb(start, plan))
  }
}

fn rests_on_bulbs_plans(household: Household, plan: Plan) -> Bool {
  claim result == not has_other_support(household, plan)

  holding = sources_of(plan).filter(source => household.holds(source, plan))
  holding.all(source => source is :plan(other) and household.begun_on_bulb.has(other))
}

// The market turns, and whatever rested only on the bulb falls.
pub fn crash(edit household: Household, week: Size) {
  claim is_after_crash(old household, household, week)
  claim household.is_steady() and household.lost_only_the_unsupported(old household)

  household.bulb.crash()
  household.unravel(week)
}

// Whatever survived the crash is finished, and then the chest pays what's due.
pub fn bring_spring(edit household: Household, week: Size) {
  proved require every plan, _ in household.bulb.promises {
    if household.stage(plan) == :under_way { household.purse.jars.has(plan) }
  }

  proved require every plan: Plan { not household.is_stranded(plan) }
  proved require household.debts.is_empty()
  claim is_after_spring(old household, household, week)
  claim (household.bulb.peak, household.bulb.has_crashed)
    == old (household.bulb.peak, household.bulb.has_crashed)
  claim if old household.is_steady() { household.is_steady() } by {
    // Spring only finishes work, and a deed holds for ever.
    time_takes_no_support(old household, household, week)
  }

  finish_work(edit household, week, is_spring: true)

  // What's finished only now had a jar, so it adds nothing to what's due.
  prove every plan: Plan {
    rulebook.due_for(household, plan) == rulebook.due_for(old household, plan)
  }

  prove rulebook.due(household) == rulebook.due(old household)
  prove every plan: Plan {
    debt_left_on(household, plan) == debt_left_on(old household, plan)
  } by {
    sum_same(
      Plan.all[..Int(plan)],
      other => rulebook.due_for(household, other),
      other => rulebook.due_for(old household, other),
    )
  }

  pay_dues(edit household, week)
}

// The chest pays in the order in which the requests were made.
fn pay_dues(edit household: Household, week: Size) {
  spec start = old household
  proved require household.debts.is_empty()
  claim household.purse.chest == max(start.purse.chest - rulebook.due(start), 0)
  claim household.debt() == max(rulebook.due(start) - start.purse.chest, 0)
  claim every plan: Plan { household.debt_on(plan) == debt_left_on(start, plan) }
  claim came_in(household.purse) == came_in(start.purse)
    and identical(household.purse.jars, start.purse.jars)

  for at, plan in Plan.all {
    invariant household.purse.chest
      == max(start.purse.chest - Plan.all[..at].sum(other => rulebook.due_for(start, other)), 0)
    invariant household.debt()
      == max(Plan.all[..at].sum(other => rulebook.due_for(start, other)) - start.purse.chest, 0)
    invariant every other: Plan {
      household.debt_on(other) == if Int(other) < at { debt_left_on(start, other) } else { 0 }
    }

    spec before = household
    due = due_for(household, plan)
    paid = min(due, household.purse.chest)
    if paid > 0 { household.purse.pay(week, :due(plan), paid) }
    if paid < due { household.debts[plan] = due - paid }
    proof sum_differs_at(
      Plan.all,
      at,
      other => before.debt_on(other),
      other => household.debt_on(other),
    )
  }
}

pub fn due_for(household: Household, plan: Plan) -> Size {
  claim result == rulebook.due_for(household, plan)

  is_due = household.stage(plan) == :done and household.bulb.promises.has(plan)
  if is_due { due_if_finished(plan) } else { 0 }
}
