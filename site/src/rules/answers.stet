// What you can say to a request, and what follows from it at once.
import json { Json }
import ./bulb { wine_money }
import ./household { Household }
import ./plans { Plan }
import ./rulebook {
  came_in, earnest_of, has_support, is_answered, is_called_off, needs_earnest_money,
}

pub type Answer = promise | fund | postpone
pub Answer is Json

// A request that you've put off can be granted later, and one that's promised on the bulb can be
// given real coins as well.
pub fn is_allowed(household: Household, plan: Plan, answer: Answer) -> Bool {
  stage = household.stage(plan)
  purse = household.purse
  plan.is_request() and match answer {
    :promise => stage is :asked | :postponed
      and plan.cost <= household.bulb.unpromised()
      and wine_money(plan) <= purse.chest
    :fund => stage is :asked | :postponed | :under_way
      and not purse.jars.has(plan)
      and plan.cost <= purse.chest
    :postpone => stage == :asked
  }
}

pub fn give(edit household: Household, plan: Plan, answer: Answer, week: Size) {
  proved require is_allowed(household, plan, answer)

  // With this, what's left in the chest tells whether a yes needed earnest money.
  proved require came_in(household.purse) == 240 + 20 * week + earnest_of(household)
  claim is_answered(old household, household, plan, answer, week)
  claim household.is_steady() and household.lost_only_the_unsupported(old household)

  spec is_bulbs =
    answer == :promise or (answer == :fund and needs_earnest_money(old household, plan, week))
  claim every other: Plan {
    household.begun_on_bulb.has(other)
      == (old household.begun_on_bulb.has(other) or (other == plan and is_bulbs))
  }

  match answer {
    :promise => {
      household.bulb.promise(plan)
      household.once_promised.add(plan)
      household.begun_on_bulb.add(plan)
      household.purse.pay(week, :wine_money(plan), wine_money(plan))
      household.move_to(plan, :under_way, week)
    }
    :fund => {
      household.purse.fill_jar(plan)

      // Work that has begun doesn't start over.
      if household.stage(plan) != :under_way {
        if has_used_earnest_money(household) { household.begun_on_bulb.add(plan) }
        household.move_to(plan, :under_way, week)
      }
    }
    :postpone => household.move_to(plan, :postponed, week)
  }

  // For is_answered: the answer has moved only its own plan, and unraveling won't undo that.
  prove is_answered(old household, household, plan, answer, week)
  prove every other: Plan {
    other == plan or household.stage(other) == old household.stage(other)
  }

  prove answer == :postpone or has_support(household, plan)

  // A late yes ends what was arranged on the delay.
  household.unravel(week)
}

// Once the work is finished, a quarter of its promise is due.
pub fn can_call_off(household: Household, plan: Plan) -> Bool {
  household.stage(plan) == :under_way and household.bulb.promises.has(plan)
}

// The plan is left to whatever else holds it up, as it would be at the crash.
pub fn call_off(edit household: Household, plan: Plan, week: Size) {
  proved require can_call_off(household, plan)
  claim is_called_off(old household, household, plan, week)
  claim household.is_steady() and household.lost_only_the_unsupported(old household)

  household.bulb.release(plan)
  household.called_off.add(plan)

  // For is_called_off: just this promise's sum has left the books.
  prove household.bulb.promises.values().sum()
    == old household.bulb.promises.values().sum() - plan.cost

  household.unravel(week)
}

// Savings and wages go first, so the earnest money is whole for as long as the chest holds that
// much.
fn has_used_earnest_money(household: Household) -> Bool {
  household.purse.chest < household.bulb.earnest_paid()
}
