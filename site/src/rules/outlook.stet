// How each plan and each of its sources stands, in the terms that the page shows.
import ./household { Household }
import ./plans { Plan, Source, sources_of }

pub type Standing = unheard | asked | postponed | at_risk | safe | done | collapsed

// A source is real if it would outlast a crash, and hoped for if it holds only until then. A
// promise is paid off once its plan has been finished with real coins. A source is too late if its
// plan had already collapsed, since nothing brings that back.
pub type Footing = real | hoped | too_late | lost | paid_off | called_off | absent

pub data Support { key source: Source, footing: Footing }
pub data Outlook { key plan: Plan, standing: Standing, supports: List<Support> }

// There's one for each plan, in the plans' order.
pub fn outlooks_of(household: Household) -> List<Outlook> {
  claim never panics
  claim terminates
  claim result.size == Plan.all.size and every plan: Plan {
    outlook = result[Int(plan)]
    is_at_risk = household.at_risk().has(plan)
    outlook.plan == plan and match household.stage(plan) {
      :under_way => outlook.standing == if is_at_risk { :at_risk } else { :safe }
      else => outlook.standing.name == household.stage(plan).name
    }
  }

  claim every plan: Plan {
    result[Int(plan)].supports.map(support => support.source) == sources_of(plan)
  }

  // Nothing is said to hold up a collapsed plan, and whatever holds up any other is said to.
  claim every plan: Plan {
    every support in result[Int(plan)].supports {
      if household.stage(plan) == :collapsed {
        support.footing is not :real | :hoped
      } else if household.holds(support.source, plan) {
        support.footing is :real | :hoped
      }
    }
  }

  // A plan is too late for another just while it's under way or done, and that one has collapsed.
  claim every plan: Plan {
    every support in result[Int(plan)].supports {
      if support.source is :plan(other) {
        (support.footing == :too_late)
          == (household.stage(plan) == :collapsed and household.stage(other) is :under_way | :done)
      }
    }
  }

  at_risk = household.at_risk()
  Plan.all.map(plan => Outlook {
    plan,
    standing: standing_of(household, at_risk, plan),
    supports: sources_of(plan)
      .map(source => Support { source, footing: footing_of(household, at_risk, plan, source) }),
  })
}

fn standing_of(household: Household, at_risk: [Plan], plan: Plan) -> Standing {
  match household.stage(plan) {
    :unheard => :unheard
    :asked => :asked
    :postponed => :postponed
    :under_way => if at_risk.has(plan) { :at_risk } else { :safe }
    :done => :done
    :collapsed => :collapsed
  }
}

fn footing_of(household: Household, at_risk: [Plan], plan: Plan, source: Source) -> Footing {
  holds = household.holds(source, plan)
    or (source == :coins and household.purse.book.any(entry => entry.reason == :bill(plan)))
  if holds and household.stage(plan) == :collapsed { return :too_late }
  match source {
    :bulb if holds => :hoped
    :bulb if household.bulb.promises.has(plan) => :lost
    :bulb if household.called_off.has(plan) => :called_off
    :bulb if household.once_promised.has(plan) => :paid_off
    :coins if holds => :real
    :plan(other) if holds => if at_risk.has(other) { :hoped } else { :real }
    :plan(other) if household.stage(other) == :collapsed => :lost
    :delay(_) if holds => :real
    :delay(other) if household.stage(other) is :under_way | :done | :collapsed => :lost
    else => :absent
  }
}
