// How far each plan has come, what is holding it up, and how plans fall when nothing is.
import ./bulb { Bulb }
import ./plans { Plan, Source, sources_of }
import ./purse { Purse }
import ./rulebook {
  crash_has_one_outcome, has_lost_the_bulb, has_same_coins, has_stood_or_fallen, has_support,
}

pub type Stage = unheard | asked | postponed | under_way | done | collapsed

// `since` is the week in which the plan reached its stage.
pub data Progress { stage: Stage, since: Size }

pub data Household {
  progress: Map<Plan, Progress> = Map(),
  purse: Purse,
  bulb: Bulb,
  // This includes the promises that have been paid off or called off, and so are no longer on the
  // bulb's books.
  once_promised: Set<Plan> = Set(),
  called_off: Set<Plan> = Set(),
  // The requests that began with a promise or with earnest money, and the arrangements that grew
  // only from those.
  begun_on_bulb: Set<Plan> = Set(),
  // What the chest couldn't pay of what was due for each plan in spring.
  debts: Map<Plan, Size> = Map(),
}

pub fn Household.stage(self, plan: Plan) -> Stage { @progress.get(plan)?.stage else :unheard }
pub fn Household.since(self, plan: Plan) -> Size { @progress.get(plan)?.since else 0 }
pub fn Household.debt_on(self, plan: Plan) -> Size { @debts.get(plan) else 0 }
pub fn Household.debt(self) -> Int { Plan.all.sum(plan => @debt_on(plan)) }

pub fn Household.plans_at(self, stage: Stage) -> List<Plan> {
  claim every plan: Plan { result.has(plan) == (@stage(plan) == stage) }

  Plan.all.filter(plan => @stage(plan) == stage)
}

pub fn Household.ever_promised(self) -> Int {
  Plan.all.filter(plan => @once_promised.has(plan)).sum(plan => plan.cost)
}

pub fn Household.move_to(edit self, plan: Plan, stage: Stage, week: Size) {
  @progress[plan] = Progress { stage, since: week }
}

// Whether one of a plan's sources is holding it up. A deed that's done holds for ever.
pub fn Household.holds(self, source: Source, plan: Plan) -> Bool {
  match source {
    :bulb => @bulb.promises.has(plan) and not @bulb.has_crashed
    :coins => @purse.jars.has(plan)
    :plan(other) => @stage(other) is :under_way | :done
    :delay(other) => @stage(other) == :postponed
  }
}

pub fn Household.is_supported(self, plan: Plan) -> Bool {
  claim result == has_support(self, plan)

  sources_of(plan).any(source => @holds(source, plan))
}

pub fn Household.is_tottering(self, plan: Plan) -> Bool {
  @stage(plan) == :under_way and not @is_supported(plan)
}

// Whether there's nothing to unravel.
pub spec fn Household.is_steady(self) -> Bool {
  every plan: Plan { not @is_tottering(plan) }
}

// Whether every plan that has collapsed since `before` is without support.
pub spec fn Household.lost_only_the_unsupported(self, before: Household) -> Bool {
  every plan: Plan {
    if @stage(plan) == :collapsed and before.stage(plan) != :collapsed {
      not has_support(self, plan)
    }
  }
}

// Whether coins are set aside for a plan that will never use them.
pub spec fn Household.is_stranded(self, plan: Plan) -> Bool {
  @purse.jars.has(plan) and @stage(plan) != :under_way
}

// Lets each unfinished plan with no support fall, and then whatever that leaves with none.
pub fn Household.unravel(edit self, week: Size) {
  claim never panics
  claim terminates
  claim @is_steady()
  claim only_unsupported_fell(old self, self)
  claim every plan: Plan { has_stood_or_fallen(old self, self, plan, week) }
  claim if old @is_steady() { identical(self, old self) }

  spec start = self
  loop {
    decreases unfinished(self)
    invariant only_unsupported_fell(start, self)

    plan = Plan.all.first_where(plan => @is_tottering(plan)) else return
    spec before = self
    @move_to(plan, :collapsed, week)
    proof one_fewer_is_unfinished(before, self, plan)
  }
}

// Each fall leaves one plan fewer under way, so unraveling comes to an end.
spec fn unfinished(household: Household) -> Int {
  opaque

  claim result >= 0

  Plan.all.sum(plan => Int(household.stage(plan) == :under_way))
}

proof fn one_fewer_is_unfinished(before: Household, now: Household, fallen: Plan) {
  require before.stage(fallen) == :under_way and now.stage(fallen) == :collapsed
  require every plan: Plan { plan == fallen or now.stage(plan) == before.stage(plan) }
  claim unfinished(now) == unfinished(before) - 1

  sum_differs_at(
    Plan.all,
    Int(fallen),
    plan => Int(before.stage(plan) == :under_way),
    plan => Int(now.stage(plan) == :under_way),
  )
}

spec fn only_unsupported_fell(start: Household, now: Household) -> Bool {
  has_same_coins(start, now) and every plan: Plan {
    if now.stage(plan) != start.stage(plan) {
      start.stage(plan) == :under_way
        and now.stage(plan) == :collapsed
        and not now.is_supported(plan)
    }
  }
}

// The plans that would collapse if the market turned tonight.
pub fn Household.at_risk(self) -> List<Plan> {
  claim every after: Household {
    if has_lost_the_bulb(self, after) {
      every plan: Plan {
        result.has(plan) == (@stage(plan) == :under_way and after.stage(plan) == :collapsed)
      }
    }
  }

  var imagined = copy self
  imagined.bulb.crash()
  imagined.unravel(0)
  prove has_lost_the_bulb(self, imagined)
  prove every after: Household {
    if has_lost_the_bulb(self, after) {
      every plan: Plan { after.stage(plan) == imagined.stage(plan) }
    }
  } by {
    crash_has_one_outcome(self, after, imagined, Plan.all.size)
  }

  @plans_at(:under_way).filter(plan => imagined.stage(plan) == :collapsed)
}
