// The business of one Sunday dinner: each request in turn, and then the way to the next week.
import ./choices { Choices, MoveButton, Sale }
import ./news { News }
import ./tulip { TulipIcon }
import ../dialogs
import ../rules/game { LastWeek }
import ../rules/outlook { Standing }
import ../rules/plans { Plan }
import ../state
import ../story/calendar { guilders, sunday, weeks }
import ../story/requests { plea }

pub view Dinner() {
  <hgroup>
    <p class="eyebrow">
      "Dinner {state.winter.week + 1}"
      if LastWeek.of(state.winter.week) is not none { <b>" · The market may turn this week"</b> }
    </p>
    <h2>"Sunday, {sunday(state.winter.week)}"</h2>
  </hgroup>
  if state.household.plans_at(:asked).first() is some(plan) {
    <Request plan={plan}/>
  } else {
    <MoveButton move={:go_on} class="primary">"Let the week pass"</MoveButton>
    <LooseEnds title="Put off, and still hoping" standing={:postponed}/>
    <LooseEnds title="Resting on the bulb alone" standing={:at_risk}/>
  }
  if state.winter.has_offer() { <Offer/> }
  if not state.changed.is_empty() { <h3 class="eyebrow">"This week"</h3> }
  <News plans={state.changed}/>
}

view Request(plan: Plan) {
  <article class="request">
    <p class="eyebrow">"{plan.owner.title}, {plan.owner.relation}, asks for"</p>
    <header>
      <h3>{plan.title}</h3>
      <p class="price">"{guilders(plan.cost)} · {weeks(plan.weeks)}"</p>
    </header>
    <p class="plea">"“{plea(plan)}”"</p>
    <Choices plan={plan}/>
  </article>
}

view Offer() {
  price = guilders(state.household.bulb.quarter_price())

  <section class="offer">
    <h3 class="eyebrow">"The stranger at the garden wall"</h3>
    <p class="aside">"“{price} a quarter, for June. A fifth of it down.”"</p>
    <Sale/>
  </section>
}

// The requests that you might want to come back to before the week passes.
view LooseEnds(title: Str, standing: Standing) {
  plans = Plan.all.filter(plan => plan.is_request() and state.outlook_of(plan).standing == standing)

  if plans.is_empty() { return }
  <section class="loose-ends">
    <h3 class="eyebrow">{title}</h3>
    for plan in plans {
      <button type="button" class="small" on.click={dialogs.open_plan(plan)}>
        <TulipIcon standing={standing} owner={plan.owner}/>{plan.title}
      </button>
    }
  </section>
}
