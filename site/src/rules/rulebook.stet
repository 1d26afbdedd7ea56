// The rules of README.md, written out a second time for the claims to hold the game to. Nothing
// here is built. It reads the game's values and its tables of prices and weeks, but calls none of
// its rules, so one slip can't change both.
import ./answers { Answer }
import ./household { Household, Stage }
import ./plans { Plan, requests_in }
import ./purse { Purse }

// Whether anything is holding a plan up.
pub spec fn has_support(household: Household, plan: Plan) -> Bool {
  opaque

  claim if plan.cost > 0 { result == has_money(household, plan) }

  is_held_up(household, plan, true)
}

// Whether anything would be, if the plans that began with the bulb weren't there.
pub spec fn has_other_support(household: Household, plan: Plan) -> Bool {
  opaque

  is_held_up(household, plan, false)
}

spec fn is_held_up(household: Household, plan: Plan, counts_bulb: Bool) -> Bool {
  match plan {
    :mare => stands(household, :coach, counts_bulb)
    :notice => stands(household, :coach, counts_bulb) or stands(household, :manor, counts_bulb)
    :dancing => stands(household, :manor, counts_bulb) or stands(household, :house, counts_bulb)
    :bed => stands(household, :house, counts_bulb) or stands(household, :wedding, counts_bulb)
    :lace => household.stage(:wedding) == :postponed
    :peace => stands(household, :wedding, counts_bulb) or stands(household, :portrait, counts_bulb)
    :thatch => stands(household, :roof, counts_bulb)
    :attic => stands(household, :roof, counts_bulb) or stands(household, :brother, counts_bulb)
    :stall => household.stage(:shop) == :postponed
    :reading =>
      stands(household, :shop, counts_bulb) or stands(household, :apprenticeship, counts_bulb)
    :sea => household.stage(:apprenticeship) == :postponed
    :pamphlet =>
      stands(household, :apprenticeship, counts_bulb) or stands(household, :press, counts_bulb)
    :carting => stands(household, :mare, counts_bulb)
    :suitor => stands(household, :dancing, counts_bulb)
    :quilt => stands(household, :bed, counts_bulb)
    :pupils => stands(household, :lace, counts_bulb)
    :visit => stands(household, :peace, counts_bulb) or stands(household, :attic, counts_bulb)
    :teaching => stands(household, :reading, counts_bulb)
    :stars => stands(household, :sea, counts_bulb)
    :ballad => stands(household, :pamphlet, counts_bulb)
    else => has_money(household, plan)
  }
}

spec fn has_money(household: Household, plan: Plan) -> Bool {
  household.purse.jars.has(plan)
    or (household.bulb.promises.has(plan) and not household.bulb.has_crashed)
}

spec fn stands(household: Household, plan: Plan, counts_bulb: Bool) -> Bool {
  household.stage(plan) is :under_way | :done
    and (counts_bulb or not household.begun_on_bulb.has(plan))
}

pub spec fn was_begun(household: Household, plan: Plan) -> Bool {
  household.stage(plan) is :under_way | :done | :collapsed
}

// Whether a plan was arranged because you'd said not yet, and was ended by a yes that began with
// the bulb.
pub spec fn fell_to_the_fortune(household: Household, plan: Plan) -> Bool {
  household.stage(plan) == :collapsed and match plan {
    :lace => household.begun_on_bulb.has(:wedding)
    :stall => household.begun_on_bulb.has(:shop)
    :sea => household.begun_on_bulb.has(:apprenticeship)
    else => false
  }
}

// Whether an answer can be given at a dinner. The last coin of either kind can be used.
pub spec fn may_answer(household: Household, plan: Plan, answer: Answer) -> Bool {
  is_open = household.stage(plan) is :asked | :postponed
  chest = household.purse.chest
  plan.cost > 0 and match answer {
    :promise => is_open
      and 4 * (household.bulb.promises.values().sum() + plan.cost)
        <= (4 - household.bulb.sales.size) * household.bulb.peak
      and plan.cost / 20 <= chest
    :fund => (is_open or household.stage(plan) == :under_way)
      and not household.purse.jars.has(plan)
      and plan.cost <= chest
    :postpone => household.stage(plan) == :asked
  }
}

// Whether the quarters that a sale would leave are at least one, and cover every promise.
pub spec fn may_sell(household: Household) -> Bool {
  left = 3 - household.bulb.sales.size
  left >= 1 and 4 * household.bulb.promises.values().sum() <= left * household.bulb.peak
}

// A sale is for exactly a quarter of the bulb's price, and puts exactly a fifth of that in the
// chest. It touches no plan, promise or jar.
pub spec fn is_sold(before: Household, now: Household) -> Bool {
  price = before.bulb.peak / 4
  now.bulb.sales == before.bulb.sales + [price]
    and now.purse.chest == before.purse.chest + price / 5
    and came_in(now.purse) == came_in(before.purse) + price / 5
    and (now.bulb.peak, now.bulb.has_crashed) == (before.bulb.peak, before.bulb.has_crashed)
    and identical(now.progress, before.progress)
    and identical(now.bulb.promises, before.bulb.promises)
    and identical(now.purse.jars, before.purse.jars)
    and identical(now.debts, before.debts)
}

// Whether a promise can be called off at a dinner.
pub spec fn may_call_off(household: Household, plan: Plan) -> Bool {
  household.bulb.promises.has(plan) and household.stage(plan) is not :done | :collapsed
}

// Calling off takes one promise off the books, and moves no real coin. Its plan falls unless it has
// a jar, and so do just those others that are left with no support.
pub spec fn is_called_off(before: Household, now: Household, plan: Plan, week: Int) -> Bool {
  identical(now.purse, before.purse)
    and identical(now.debts, before.debts)
    and (now.bulb.peak, now.bulb.has_crashed) == (before.bulb.peak, before.bulb.has_crashed)
    and now.bulb.promises.values().sum() == before.bulb.promises.values().sum() - plan.cost
    and now.stage(plan) == (if before.purse.jars.has(plan) { :under_way } else { :collapsed })
    and every other: Plan {
      falls = before.stage(other) == :under_way and not has_support(now, other)
      has_reached(before, now, other, if falls { :collapsed } else { before.stage(other) }, week)
        and now.bulb.promises.has(other) == (other != plan and before.bulb.promises.has(other))
    }
}

pub spec fn earnest_of(household: Household) -> Int { household.bulb.sales.sum(price => price / 5) }

// Whether a yes from the chest would be a request's first, and more than savings and wages cover.
pub spec fn needs_earnest_money(before: Household, plan: Plan, week: Int) -> Bool {
  spent = before.purse.book.sum(entry => entry.spent)
  before.stage(plan) is :asked | :postponed
    and 240 + 20 * week < spent + before.purse.jars.values().sum() + plan.cost
}

// Whether an arrangement begins next week, and only on the strength of the bulb's plans.
pub spec fn begins_with_bulb(before: Household, plan: Plan) -> Bool {
  before.stage(plan) == :unheard
    and has_support(before, plan)
    and not has_other_support(before, plan)
}

// An answer moves its own plan on. It finishes nothing, so taking it back reverses no deed.
pub spec fn is_answered(
  before: Household,
  now: Household,
  plan: Plan,
  answer: Answer,
  week: Int,
) -> Bool {
  is_charged(before, now, plan, answer)
    and has_reached(
      before,
      now,
      plan,
      if answer == :postpone { :postponed } else { :under_way },
      week,
    )
    and every other: Plan {
      other == plan or has_stood_or_fallen(before, now, other, week)
    }
}

// A promise takes only its wine money from the chest, and a jar takes nothing from the bulb.
spec fn is_charged(before: Household, now: Household, plan: Plan, answer: Answer) -> Bool {
  identical(now.debts, before.debts)
    and came_in(now.purse) == came_in(before.purse)
    and match answer {
      :promise => now.purse.chest == before.purse.chest - plan.cost / 20
        and identical(now.purse.jars, before.purse.jars)
        and now.bulb.peak == before.bulb.peak
        and now.bulb.has_crashed == before.bulb.has_crashed
        and every other: Plan {
          now.bulb.promises.has(other) == (other == plan or before.bulb.promises.has(other))
        }
      :fund => now.purse.chest == before.purse.chest - plan.cost
        and identical(now.bulb, before.bulb)
        and every other: Plan {
          now.purse.jars.has(other) == (other == plan or before.purse.jars.has(other))
        }
      :postpone => has_same_coins(before, now)
    }
}

// A week adds its wages to the chest, whatever the bulb is worth, and brings no plan down.
pub spec fn is_week_later(before: Household, now: Household, week: Int) -> Bool {
  now.purse.chest == before.purse.chest + 20
    and came_in(now.purse) == came_in(before.purse) + 20
    and identical(now.debts, before.debts)
    and has_paid_bills(before, now)
    and every plan: Plan {
      has_reached(before, now, plan, stage_after_week(before, plan, week), week)
    }
}

// Work is done once it has had its weeks, and an arrangement begins the week after its source.
spec fn stage_after_week(before: Household, plan: Plan, week: Int) -> Stage {
  match before.stage(plan) {
    :under_way if week - before.since(plan) >= plan.weeks => :done
    :unheard if has_support(before, plan) => :under_way
    :unheard if requests_in(week).has(plan) => :asked
    else => before.stage(plan)
  }
}

// The crash touches no real coin, and neither begins nor finishes anything.
pub spec fn is_after_crash(before: Household, now: Household, week: Int) -> Bool {
  has_lost_the_bulb(before, now)
    and identical(now.bulb.promises, before.bulb.promises)
    and identical(now.debts, before.debts)
    and every plan: Plan { has_stood_or_fallen(before, now, plan, week) }
}

// Just those plans have collapsed that were under way, and are left with no support.
pub spec fn has_lost_the_bulb(before: Household, now: Household) -> Bool {
  now.bulb.has_crashed and identical(now.purse, before.purse) and every plan: Plan {
    falls = before.stage(plan) == :under_way and not has_support(now, plan)
    now.stage(plan) == if falls { :collapsed } else { before.stage(plan) }
  }
}

// Spring finishes whatever survived. The chest pays what it can of what's due, and the rest is a
// debt.
pub spec fn is_after_spring(before: Household, now: Household, week: Int) -> Bool {
  now.purse.chest == max(before.purse.chest - due(before), 0)
    and came_in(now.purse) == came_in(before.purse)
    and now.debt() == max(due(before) - before.purse.chest, 0)
    and (every plan: Plan { now.debt_on(plan) == debt_left_on(before, plan) })
    and has_paid_bills(before, now)
    and every plan: Plan {
      stage = before.stage(plan)
      has_reached(before, now, plan, if stage == :under_way { :done } else { stage }, week)
    }
}

pub spec fn due(household: Household) -> Int { Plan.all.sum(plan => due_for(household, plan)) }

// A quarter of a promise that's still on the books for finished work.
pub spec fn due_for(household: Household, plan: Plan) -> Int {
  if household.stage(plan) == :done and household.bulb.promises.has(plan) {
    plan.cost / 4
  } else {
    0
  }
}

// A request gets what the earlier ones have left in the chest.
pub spec fn debt_left_on(household: Household, plan: Plan) -> Int {
  earlier = Plan.all[..Int(plan)].sum(other => due_for(household, other))
  max(due_for(household, plan) - max(household.purse.chest - earlier, 0), 0)
}

// A jar is emptied when its plan is done, and time takes a promise off the books only then.
pub spec fn has_paid_bills(before: Household, now: Household) -> Bool {
  every plan: Plan {
    is_paid = before.purse.jars.has(plan) and now.stage(plan) == :done
    now.purse.jars.has(plan) == (before.purse.jars.has(plan) and not is_paid)
      and now.bulb.promises.has(plan) == (before.bulb.promises.has(plan) and not is_paid)
  }
}

pub spec fn came_in(purse: Purse) -> Int { purse.book.sum(entry => entry.received) }

pub spec fn has_same_coins(before: Household, now: Household) -> Bool {
  identical(now.purse, before.purse)
    and identical(now.bulb, before.bulb)
    and identical(now.debts, before.debts)
}

// Whether a plan is now at this stage, and dated this week just if that's a change.
pub spec fn has_reached(
  before: Household,
  now: Household,
  plan: Plan,
  stage: Stage,
  week: Int,
) -> Bool {
  now.stage(plan) == stage
    and now.since(plan) == if stage == before.stage(plan) { before.since(plan) } else { week }
}

// Whether a plan is as it was, or else was under way and has collapsed.
pub spec fn has_stood_or_fallen(before: Household, now: Household, plan: Plan, week: Int) -> Bool {
  has_reached(before, now, plan, before.stage(plan), week)
    or (before.stage(plan) == :under_way and has_reached(before, now, plan, :collapsed, week))
}

// Time takes no plan's support away, unless the market turns.
pub proof fn time_takes_no_support(before: Household, now: Household, week: Int) {
  require is_week_later(before, now, week) or is_after_spring(before, now, week)
  require now.bulb.has_crashed == before.bulb.has_crashed
  require every plan: Plan {
    if before.stage(plan) == :under_way { has_support(before, plan) }
  }

  claim every plan: Plan {
    if now.stage(plan) == :under_way { has_support(now, plan) }
  } by {
    cases plan
  }
}

// Nor does a sale, since every promise stays on the books.
pub proof fn sale_takes_no_support(before: Household, now: Household) {
  require is_sold(before, now)
  claim every plan: Plan { has_support(now, plan) == has_support(before, plan) }
}

// A crash can end in only one way, since each plan's fate follows from those of the plans before
// it.
pub proof fn crash_has_one_outcome(
  before: Household,
  one: Household,
  other: Household,
  count: Size,
) {
  require has_lost_the_bulb(before, one) and has_lost_the_bulb(before, other)
  claim every plan: Plan {
    if Int(plan) < count { one.stage(plan) == other.stage(plan) }
  }

  if count == 0 { return }
  crash_has_one_outcome(before, one, other, count - 1)

  // The earlier plans ended alike, and those are all that the next one can rest on.
  prove every plan: Plan {
    if Int(plan) < count { has_support(one, plan) == has_support(other, plan) }
  }
}

// Nobody gets out of paying for finished work by calling a promise off.
pub proof fn calling_off_cancels_nothing_due(
  before: Household,
  now: Household,
  plan: Plan,
  week: Int,
) {
  require may_call_off(before, plan) and is_called_off(before, now, plan, week)
  claim every other: Plan { due_for(now, other) == due_for(before, other) }
}

// Calling off brings down no plan that would have outlasted a crash.
pub proof fn calling_off_spares_the_safe(
  before: Household,
  now: Household,
  crashed: Household,
  called_off: Plan,
  week: Int,
  count: Size,
) {
  require not before.bulb.has_crashed and is_called_off(before, now, called_off, week)
  require has_lost_the_bulb(before, crashed)
  claim every plan: Plan {
    if Int(plan) < count and now.stage(plan) == :collapsed { crashed.stage(plan) == :collapsed }
  }

  if count == 0 { return }
  calling_off_spares_the_safe(before, now, crashed, called_off, week, count - 1)
  prove every plan: Plan {
    if Int(plan) < count and has_support(crashed, plan) { has_support(now, plan) }
  }
}
