// What the winter came to for each person, and how much of that was the bulb's doing.
import ./moods { Mood }
import ../rules/household { Household, Stage }
import ../rules/plans { Person, Plan }

pub table Verdict | words: Str                                       | mood: Mood {
  untouched       | "The fortune never came near."                   | :calm
  gained          | "The fortune was imaginary. All of this is not." | :glad
  mixed           | "The fortune promised more, but it left something real." | :calm
  let_down        | "The fortune raised hopes, and that is all it did." | :sad
  self_made       | "None of this is owed to the bulb."              | :glad
  roofless        | "The fortune took the old roof, and never brought the new one." | :sad
  jobless         | "The fortune cost him a steady job, and found him no other." | :sad
  freed           | "The fortune lured him out of the brewery, and into work he likes." | :glad
}

pub data Chapter {
  key person: Person,
  verdict: Verdict,
  // The deeds come first, then the plans that collapsed, and then those that were never granted.
  plans: List<Plan>,
  promised: Int,
  spent: Int,
}

pub fn chapter_of(household: Household, person: Person) -> Chapter {
  plans = [Stage.done, :collapsed, :postponed]
    .flat_map(stage => household.plans_at(stage))
    .filter(plan => plan.owner == person)
  entries = household.purse.book.filter(entry => entry.reason.plan()?.owner == person)
  Chapter {
    person,
    verdict: verdict_of(household, person, plans),
    promised: plans.filter(plan => household.begun_on_bulb.has(plan)).sum(plan => plan.cost),
    spent: entries.sum(entry => entry.spent),
    plans,
  }
}

// The plans that the bulb set going, and that came to this stage.
pub fn bulbs_plans(household: Household, stage: Stage) -> List<Plan> {
  household.plans_at(stage).filter(plan => household.begun_on_bulb.has(plan))
}

fn verdict_of(household: Household, person: Person, plans: [Plan]) -> Verdict {
  deeds = bulbs_plans(household, :done).filter(plan => plan.owner == person)
  has_ruins = bulbs_plans(household, :collapsed).any(plan => plan.owner == person)

  // Two deeds do harm, unless something else follows them.
  if deeds.has(:thatch) and household.stage(:roof) != :done { return :roofless }
  if deeds.has(:notice) {
    return if household.stage(:carting) == :done { :freed } else { :jobless }
  }

  usual_verdict(not deeds.is_empty(), has_ruins, plans.any(plan => household.stage(plan) == :done))
}

table usual_verdict(has_bulb_deeds: Bool, has_bulb_ruins: Bool, has_any_deeds: Bool) -> Verdict {
  true  | false | _     => :gained
  true  | true  | _     => :mixed
  false | true  | _     => :let_down
  false | false | true  => :self_made
  false | false | false => :untouched
}
