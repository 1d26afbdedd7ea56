// The business of one Sunday dinner: each request in turn, and then the way to the next week.
import ./choices { Choices, MoveButton }
import ./news { News }
import ../rules/plans { Plan }
import ../state
import ../story/calendar { gossip, guilders, sunday, weeks }
import ../story/requests { plea }

pub view Dinner() {
  <hgroup>
    <h2>"Sunday, {sunday(state.winter.week)}"</h2>
    <p class="aside">{gossip(state.winter.week)}</p>
  </hgroup>
  if state.household.plans_at(:asked).first() is some(plan) {
    <Request plan={plan}/>
  } else {
    <MoveButton move={:go_on} class="primary">"Let the week pass"</MoveButton>
  }
  if not state.changed.is_empty() { <h3 class="eyebrow">"This week"</h3> }
  <News plans={state.changed}/>
}

view Request(plan: Plan) {
  <article class="request">
    <p class="eyebrow">"{plan.owner.title}, {plan.owner.relation}, asks for"</p>
    <header>
      <h3>{plan.title}</h3>
      <p class="price">"{guilders(plan.cost)} · {weeks(plan.weeks)}"</p>
    </header>
    <p class="plea">"“{plea(plan)}”"</p>
    <Choices plan={plan}/>
  </article>
}
