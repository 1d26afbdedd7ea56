// How far each plan has come, what is holding it up, and how plans fall when nothing is.
import ./bulb { Bulb }
import ./plans { Plan, Source, sources_of }
import ./purse { Purse }
import ./rulebook { has_same_coins, has_support }

pub type Stage = unheard | asked | postponed | under_way | done | collapsed

// `since` is the week in which the plan reached its stage.
pub data Progress { stage: Stage, since: Int }

pub data Household {
  progress: Map<Plan, Progress> = Map(),
  purse: Purse,
  bulb: Bulb,
  // The requests that began with a promise, and the arrangements that grew only from those.
  begun_on_bulb: Set<Plan> = Set(),
  // What the chest couldn't settle in spring.
  debt: Size = 0,
}

pub fn Household.stage(self, plan: Plan) -> Stage { @progress.get(plan)?.stage else :unheard }
pub fn Household.since(self, plan: Plan) -> Int { @progress.get(plan)?.since else 0 }

pub fn Household.plans_at(self, stage: Stage) -> List<Plan> {
  claim every plan: Plan { result.has(plan) == (@stage(plan) == stage) }

  Plan.all.filter(plan => @stage(plan) == stage)
}

pub fn Household.move_to(edit self, plan: Plan, stage: Stage, week: Int) {
  @progress[plan] = Progress { stage, since: week }
}

// Whether one of a plan's sources is holding it up. A deed that's done holds for ever.
pub fn Household.holds(self, source: Source, plan: Plan) -> Bool {
  match source {
    :bulb => @bulb.promises.has(plan) and not @bulb.has_crashed
    :coins => @purse.jars.has(plan)
    :plan(other) => @stage(other) is :under_way | :done
    :delay(other) => @stage(other) == :postponed
  }
}

pub fn Household.is_supported(self, plan: Plan) -> Bool {
  claim result == has_support(self, plan)

  sources_of(plan).any(source => @holds(source, plan))
}

pub fn Household.is_tottering(self, plan: Plan) -> Bool {
  @stage(plan) == :under_way and not @is_supported(plan)
}

// Whether coins are set aside for a plan that will never use them.
pub spec fn Household.is_stranded(self, plan: Plan) -> Bool {
  @purse.jars.has(plan) and @stage(plan) != :under_way
}

// An answer or a week, by itself, undoes no deed, brings no plan down or back, and empties a jar
// only for a deed. That leaves `unravel` as the one way for a plan to fall.
pub spec fn is_harmless(start: Household, now: Household) -> Bool {
  every plan: Plan {
    keeps_deed = if start.stage(plan) == :done { now.stage(plan) == :done }
    keeps_ruin = (now.stage(plan) == :collapsed) == (start.stage(plan) == :collapsed)
    strands_nothing = if now.is_stranded(plan) { start.is_stranded(plan) }
    pays_from_jar = if start.purse.jars.has(plan) {
      now.purse.jars.has(plan) or now.stage(plan) == :done
    }

    keeps_deed and keeps_ruin and strands_nothing and pays_from_jar
  }
}

// Lets each unfinished plan with no support fall, and then whatever that leaves with none.
pub fn Household.unravel(edit self, week: Int) {
  claim every plan: Plan { not @is_tottering(plan) }
  claim only_unsupported_fell(old self, self)

  spec start = self
  loop {
    invariant only_unsupported_fell(start, self)

    plan = Plan.all.first_where(plan => @is_tottering(plan)) else return
    @move_to(plan, :collapsed, week)
  }
}

spec fn only_unsupported_fell(start: Household, now: Household) -> Bool {
  has_same_coins(start, now) and every plan: Plan {
    if now.stage(plan) != start.stage(plan) {
      start.stage(plan) == :under_way
        and now.stage(plan) == :collapsed
        and not now.is_supported(plan)
    }
  }
}

// The plans that would collapse if the market turned tonight.
pub fn Household.at_risk(self) -> List<Plan> {
  var imagined = copy self
  imagined.bulb.crash()
  imagined.unravel(0)
  @plans_at(:under_way).filter(plan => imagined.stage(plan) == :collapsed)
}
