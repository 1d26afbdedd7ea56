// How each plan and each of its sources stands, in the terms that the page shows.
import ./household { Household }
import ./plans { Plan, Source, sources_of }

pub type Standing = unheard | asked | postponed | at_risk | safe | done | collapsed

// A source is real if it would outlast a crash, and hoped for if it holds only until then. A
// promise is paid off once its plan has been finished with real coins. A source is too late if its
// plan had already collapsed, since nothing brings that back.
pub type Footing = real | hoped | too_late | lost | paid_off | called_off | absent

pub data Support { key source: Source, footing: Footing }
pub data Outlook { key plan: Plan, standing: Standing, supports: List<Support> }

// There's one for each plan, in the plans' order.
pub fn outlooks_of(household: Household) -> List<Outlook> {
  claim never panics
  claim terminates
  claim result.size == Plan.all.size and every plan: Plan {
    outlook = result[Int(plan)]
    is_at_risk = household.at_risk().has(plan)
    outlook.plan == plan and match household.stage(plan) {
      :under_way => outlook.standing == if is_at_risk { :at_risk } else { :safe }
      else => outlook.standing.name == household.stage(plan).name
    }
  }

  claim every plan: Plan {
    result[Int(plan)].supports.map(support => support.source) == sources_of(plan)
  }

  // Nothing is said to hold up a collapsed plan, and whatever holds up any other is said to.
  claim every plan: Plan {
    every support in result[Int(plan)].supports {
      if household.stage(plan) == :collapsed {
        support.footing is not :real | :hoped
      } else if household.holds(support.source, plan) {
        support.footing is :real | :hoped
      }
    }
  }

  // A plan is too late for another just while it's under way or done, and that one has collapsed.
  claim every plan: Plan {
    every support in result[Int(plan)].supports {
      if support.source is :plan(other) {
        (support.footing == :too_late)
          == (household.stage(plan) == :collapsed and household.stage(other) is :under_way | :done)
      }
    }
  }

  at_risk = household.at_risk()
  Plan.all.map(plan => Outlook {
    plan,
    standing: standing_of(household, at_risk, plan),
    supports: sources_of(plan)
      .map(source => Support { source, footing: footing_of(household, at_risk, plan, source) }),
  })
}

fn standing_of(household: Household, at_risk: [Plan], plan: Plan) -> Standing {
  match household.stage(plan) {
    :unheard => :unheard
    :asked => :asked
    :postponed => :postponed
    :under_way => if at_risk.has(plan) { :at_risk } else { :safe }
    :done => :done
    :collapsed => :collapsed
  }
}

// Each kind of source has its own rule. Whichever would hold up a collapsed plan is too late.
fn footing_of(household: Household, at_risk: [Plan], plan: Plan, source: Source) -> Footing {
  footing = match source {
    :bulb => footing_on_promise(household, plan)
    :coins => footing_on_coins(household, plan)
    :plan(other) => footing_on_plan(household, at_risk, other)
    :delay(other) => footing_on_delay(household, other)
  }

  if footing is :real | :hoped and household.stage(plan) == :collapsed {
    :too_late
  } else {
    footing
  }
}

// A promise leaves the books only by being called off or paid off.
fn footing_on_promise(household: Household, plan: Plan) -> Footing {
  if household.bulb.promises.has(plan) {
    if household.bulb.has_crashed { :lost } else { :hoped }
  } else if household.called_off.has(plan) {
    :called_off
  } else if household.once_promised.has(plan) {
    :paid_off
  } else {
    :absent
  }
}

// A jar is emptied to pay the bill when its plan is done. That plan needs no support any more, but
// its flower keeps the stem from the coins that paid for it.
fn footing_on_coins(household: Household, plan: Plan) -> Footing {
  if household.purse.jars.has(plan) or household.purse.has_paid_bill(plan) {
    :real
  } else {
    :absent
  }
}

fn footing_on_plan(household: Household, at_risk: [Plan], other: Plan) -> Footing {
  match household.stage(other) {
    :unheard | :asked | :postponed => :absent
    :under_way | :done => if at_risk.has(other) { :hoped } else { :real }
    :collapsed => :lost
  }
}

// A yes ends a delay for good, whatever then becomes of the request.
fn footing_on_delay(household: Household, request: Plan) -> Footing {
  match household.stage(request) {
    :unheard | :asked => :absent
    :postponed => :real
    :under_way | :done | :collapsed => :lost
  }
}
