// The rules of README.md, written out a second time for the claims to hold the game to. Nothing
// here is built, and it doesn't call the code that it judges, so one slip can't change both.
import ./answers { Answer }
import ./household { Household }
import ./plans { Plan }
import ./purse { Purse }

// Whether anything is holding a plan up.
pub spec fn has_support(household: Household, plan: Plan) -> Bool {
  match plan {
    :mare => stands(household, :coach)
    :notice => stands(household, :coach) or stands(household, :manor)
    :dancing => stands(household, :manor) or stands(household, :house)
    :bed => stands(household, :house) or stands(household, :wedding)
    :lace => household.stage(:wedding) == :postponed
    :peace => stands(household, :wedding) or stands(household, :portrait)
    :thatch => stands(household, :roof)
    :attic => stands(household, :roof) or stands(household, :brother)
    :stall => household.stage(:shop) == :postponed
    :reading => stands(household, :shop) or stands(household, :apprenticeship)
    :sea => household.stage(:apprenticeship) == :postponed
    :pamphlet => stands(household, :apprenticeship) or stands(household, :press)
    :carting => stands(household, :mare)
    :suitor => stands(household, :dancing)
    :quilt => stands(household, :bed)
    :pupils => stands(household, :lace)
    :visit => stands(household, :peace) or stands(household, :attic)
    :teaching => stands(household, :reading)
    :stars => stands(household, :sea)
    :ballad => stands(household, :pamphlet)
    else => household.purse.jars.has(plan)
      or (household.bulb.promises.has(plan) and not household.bulb.has_crashed)
  }
}

spec fn stands(household: Household, plan: Plan) -> Bool {
  household.stage(plan) is :under_way | :done
}

pub spec fn came_in(purse: Purse) -> Int { purse.book.sum(entry => entry.received) }

pub spec fn has_same_coins(before: Household, now: Household) -> Bool {
  identical(now.purse, before.purse)
    and identical(now.bulb, before.bulb)
    and now.debt == before.debt
}

// A promise takes only its wine money from the chest, and a jar takes nothing from the bulb.
pub spec fn is_charged(before: Household, now: Household, plan: Plan, answer: Answer) -> Bool {
  now.debt == before.debt and came_in(now.purse) == came_in(before.purse) and match answer {
    :promise => now.purse.chest == before.purse.chest - plan.cost / 20
      and identical(now.purse.jars, before.purse.jars)
      and now.bulb.peak == before.bulb.peak
      and now.bulb.has_crashed == before.bulb.has_crashed
      and every other: Plan {
        now.bulb.promises.has(other) == (other == plan or before.bulb.promises.has(other))
      }
    :fund => now.purse.chest == before.purse.chest - plan.cost
      and identical(now.bulb, before.bulb)
      and every other: Plan {
        now.purse.jars.has(other) == (other == plan or before.purse.jars.has(other))
      }
    :postpone => has_same_coins(before, now)
  }
}

// A jar is emptied when its plan is done, and only that takes a promise off the books.
pub spec fn has_paid_bills(before: Household, now: Household) -> Bool {
  every plan: Plan {
    is_paid = before.purse.jars.has(plan) and now.stage(plan) == :done
    now.purse.jars.has(plan) == (before.purse.jars.has(plan) and not is_paid)
      and now.bulb.promises.has(plan) == (before.bulb.promises.has(plan) and not is_paid)
  }
}

// A week adds its wages to the chest, whatever the bulb is worth.
pub spec fn has_earned_a_week(before: Household, now: Household) -> Bool {
  now.purse.chest == before.purse.chest + 20
    and came_in(now.purse) == came_in(before.purse) + 20
    and now.debt == before.debt
    and has_paid_bills(before, now)
}

// A quarter of each promise that's still on the books for finished work.
pub spec fn owed(household: Household) -> Int {
  Plan.all.sum(plan => if household.stage(plan) == :done and household.bulb.promises.has(plan) {
    plan.cost / 4
  } else {
    0
  })
}

// The chest pays as much of what's owed as it can, and the rest is a debt.
pub spec fn is_settled(before: Household, now: Household) -> Bool {
  now.purse.chest == max(before.purse.chest - owed(before), 0)
    and now.debt == before.debt + max(owed(before) - before.purse.chest, 0)
}

// Whether an answer can be given at a dinner. The last coin of either kind can be used.
pub spec fn may_answer(household: Household, plan: Plan, answer: Answer) -> Bool {
  is_open = household.stage(plan) is :asked | :postponed
  chest = household.purse.chest
  plan.cost > 0 and match answer {
    :promise => is_open
      and household.bulb.promises.values().sum() + plan.cost <= household.bulb.peak
      and plan.cost / 20 <= chest
    :fund => (is_open or household.stage(plan) == :under_way)
      and not household.purse.jars.has(plan)
      and plan.cost <= chest
    :postpone => household.stage(plan) == :asked
  }
}
