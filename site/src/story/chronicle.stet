// What the winter came to for each person, and how much of that was the bulb's doing.
import ./moods { Mood }
import ../rules/game { Game }
import ../rules/household { Household, Stage }
import ../rules/plans { Person, Plan, sources_of }
import ../rules/rulebook { fell_to_the_fortune, was_begun }

pub table Verdict | words: Str                                       | mood: Mood {
  untouched       | "The fortune never came near."                   | :calm
  gained          | "The fortune was imaginary. All of this is not." | :glad
  mixed           | "The fortune promised more, but it left something real." | :calm
  let_down        | "The fortune raised hopes, and that is all it did." | :sad
  uprooted        | "The fortune undid what was already begun, and left nothing in its place." | :sad
  gave_and_took   | "The fortune gave with one hand, and took with the other." | :calm
  self_made       | "None of this is owed to the bulb."              | :glad
  roofless        | "The fortune took the old roof, and never brought the new one." | :sad
  jobless         | "The fortune cost him a steady job, and found him no other." | :sad
  freed           | "The fortune lured him out of the brewery, and into work he likes." | :glad
}

// The opening's figures, which part the plans by whether they began with the bulb.
pub data Tally { bulb_done: Int, bulb_lost: Int, other_done: Int, other_lost: Int }

pub fn tally_of(game: Game) -> Tally {
  claim result.bulb_done == count_of(game.household, :done, true)
    and result.bulb_lost == count_of(game.household, :collapsed, true)
    and result.other_done == count_of(game.household, :done, false)
    and result.other_lost == count_of(game.household, :collapsed, false)

  // No plan that was begun is left out, or counted twice.
  claim if game.phase() == :spring {
    result.bulb_done + result.bulb_lost + result.other_done + result.other_lost
      == Plan.all.count(plan => was_begun(game.household, plan))
  }

  var tally = Tally { bulb_done: 0, bulb_lost: 0, other_done: 0, other_lost: 0 }
  for plan in Plan.all {
    match (game.household.begun_on_bulb.has(plan), game.household.stage(plan)) {
      (true, :done) => tally.bulb_done += 1
      (true, :collapsed) => tally.bulb_lost += 1
      (false, :done) => tally.other_done += 1
      (false, :collapsed) => tally.other_lost += 1
      else => {}
    }
  }

  tally
}

pub data Chapter {
  key person: Person,
  verdict: Verdict,
  // The deeds come first, then the plans that collapsed, and then those that were never granted.
  plans: List<Plan>,
  promised: Int,
  spent: Int,
  debt: Int,
}

pub fn chapter_of(household: Household, person: Person) -> Chapter {
  claim result.person == person and is_fair(result.verdict, household, person)
  claim result.debt == debt_for(household, person)

  claim every plan: Plan {
    result.plans.has(plan) == is_in_chapter(household, person, plan)
  }

  plans = plans_of(household, person)
  entries = household.purse.book.filter(entry => entry.reason.plan()?.owner == person)
  Chapter {
    person,
    verdict: verdict_of(household, person, plans),
    promised: plans.filter(plan => household.once_promised.has(plan)).sum(plan => plan.cost),
    spent: entries.sum(entry => entry.spent),
    debt: Plan.all.filter(plan => plan.owner == person).sum(plan => household.debt_on(plan)),
    plans,
  }
}

// Every guilder of the account book's debt is in just one chapter.
pub proof fn debts_add_up(household: Household) {
  claim Person.all.sum(person => debt_for(household, person)) == household.debt()
}

fn plans_of(household: Household, person: Person) -> List<Plan> {
  claim every plan: Plan { result.has(plan) == is_in_chapter(household, person, plan) }

  plans =
    household.plans_at(:done) + household.plans_at(:collapsed) + household.plans_at(:postponed)
  plans.filter(plan => plan.owner == person)
}

// The plans that the bulb set going, and that came to this stage.
fn bulbs_plans(household: Household, stage: Stage) -> List<Plan> {
  claim every plan: Plan {
    result.has(plan) == (household.stage(plan) == stage and household.begun_on_bulb.has(plan))
  }

  household.plans_at(stage).filter(plan => household.begun_on_bulb.has(plan))
}

fn verdict_of(household: Household, person: Person, plans: [Plan]) -> Verdict {
  proved require every plan: Plan { plans.has(plan) == is_in_chapter(household, person, plan) }
  claim is_fair(result, household, person)

  deeds = bulbs_plans(household, :done).filter(plan => plan.owner == person)
  has_ruins = bulbs_plans(household, :collapsed).any(plan => plan.owner == person)

  prove every plan: Plan { deeds.has(plan) == bulb_left(household, person, plan, :done) }
  prove has_ruins == any plan: Plan { bulb_left(household, person, plan, :collapsed) }
  prove deeds.is_empty() == not any plan: Plan { bulb_left(household, person, plan, :done) }

  // Two deeds do harm, unless something else follows them.
  if deeds.has(:thatch) and household.stage(:roof) != :done { return :roofless }
  if deeds.has(:notice) {
    return if household.stage(:carting) == :done { :freed } else { :jobless }
  }

  if plans.any(plan => was_ended_by_fortune(household, plan)) {
    if not deeds.is_empty() { return :gave_and_took }
    if has_ruins { return :uprooted }
  }

  usual_verdict(not deeds.is_empty(), has_ruins, plans.any(plan => household.stage(plan) == :done))
}

// A late yes ends what was arranged on the delay, so the bulb can ruin a plan that it didn't begin.
fn was_ended_by_fortune(household: Household, plan: Plan) -> Bool {
  claim result == fell_to_the_fortune(household, plan)

  household.stage(plan) == :collapsed
    and sources_of(plan)
      .any(source => source is :delay(other) and household.begun_on_bulb.has(other))
}

table usual_verdict(has_bulb_deeds: Bool, has_bulb_ruins: Bool, has_any_deeds: Bool) -> Verdict {
  true  | false | _     => :gained
  true  | true  | _     => :mixed
  false | true  | _     => :let_down
  false | false | true  => :self_made
  false | false | false => :untouched
}

// No deed or loss is left out of a chapter, or put in someone else's.
spec fn is_in_chapter(household: Household, person: Person, plan: Plan) -> Bool {
  plan.owner == person and household.stage(plan) is :done | :collapsed | :postponed
}

// What has to have happened for a verdict's words to be true. Only one verdict is ever fair.
spec fn is_fair(verdict: Verdict, household: Household, person: Person) -> Bool {
  has_deed = any plan: Plan { plan.owner == person and household.stage(plan) == :done }
  has_gift = any plan: Plan { bulb_left(household, person, plan, :done) }
  has_loss = any plan: Plan { bulb_left(household, person, plan, :collapsed) }
  was_uprooted = any plan: Plan {
    plan.owner == person and fell_to_the_fortune(household, plan)
  }

  lost_roof = bulb_left(household, person, :thatch, :done) and household.stage(:roof) != :done
  left_job = bulb_left(household, person, :notice, :done)
  is_usual = not lost_roof and not left_job and not was_uprooted
  match verdict {
    :untouched => not has_gift and not has_loss and not has_deed
    :self_made => not has_gift and not has_loss and has_deed
    :let_down => not has_gift and has_loss and not was_uprooted
    :uprooted => not has_gift and has_loss and was_uprooted
    :gave_and_took => has_gift and was_uprooted
    :gained => has_gift and not has_loss and is_usual
    :mixed => has_gift and has_loss and is_usual
    :roofless => lost_roof
    :jobless => left_job and household.stage(:carting) != :done
    :freed => left_job and household.stage(:carting) == :done
  }
}

spec fn bulb_left(household: Household, person: Person, plan: Plan, stage: Stage) -> Bool {
  plan.owner == person and household.begun_on_bulb.has(plan) and household.stage(plan) == stage
}

spec fn count_of(household: Household, stage: Stage, is_bulbs: Bool) -> Int {
  Plan.all.count(
    plan => household.stage(plan) == stage and household.begun_on_bulb.has(plan) == is_bulbs
  )
}

spec fn debt_for(household: Household, person: Person) -> Int {
  Plan.all.sum(plan => if plan.owner == person { household.debt_on(plan) } else { 0 })
}
