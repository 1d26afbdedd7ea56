// One plan up close: what it rests on, what rests on it, and what you can still do about it.
import widgets/dialog
import ./choices { Choices }
import ./tulip { TulipIcon }
import ../dialogs
import ../rules/outlook { Outlook }
import ../rules/plans { Plan, sources_of }
import ../state
import ../story/calendar { guilders, weeks }
import ../story/outcomes { outcome }
import ../story/status { footing_name, source_name, status_of }

pub view PlanDialog(plan: Plan) {
  outlook = state.outlook_of(plan)

  <dialog.Dialog class="light" aria-label={plan.title} on.close={dialogs.close_plan()}>
    <div class="paper">
      <hgroup>
        <p class="eyebrow">
          "{plan.owner.title} · {weeks(plan.weeks)}"
          if plan.is_request() { " · " <span class="sum">{guilders(plan.cost)}</span> }
        </p>
        <h2>{plan.title}</h2>
        <p class="aside">{outcome(plan, state.household.stage(plan))}</p>
      </hgroup>
      <p class="standing">
        <TulipIcon standing={outlook.standing} owner={plan.owner}/>
        {status_of(state.winter, outlook)}
      </p>
      <Sources outlook={outlook}/>
      <Dependents plan={plan}/>
      if state.winter.phase() == :dinner { <Choices plan={plan}/> }
      <button type="button" autofocus on.click={dialogs.close_plan()}>"Close"</button>
    </div>
  </dialog.Dialog>
}

// A source that nobody has thought of yet is left as a surprise.
view Sources(outlook: Outlook) {
  if outlook.standing is :asked | :postponed { return }
  <section>
    <h3 class="eyebrow">
      if outlook.standing == :done { "It no longer needs" } else { "It needs any one of" }
    </h3>
    <ul class="sources">
      for support in outlook.supports {
        if support.source is :plan(other) and state.household.stage(other) == :unheard { continue }
        <li class={support.footing.name}>
          "{source_name(support.source)} " <small>{footing_name(support.footing)}</small>
        </li>
      }
    </ul>
  </section>
}

view Dependents(plan: Plan) {
  dependents = Plan.all.filter(
    other => state.household.stage(other) != :unheard
      and sources_of(other).any(source => source == :plan(plan) or source == :delay(plan))
  )

  if dependents.is_empty() { return }
  <section>
    <h3 class="eyebrow">"What can rest on it"</h3>
    <ul class="dependents">
      for other in dependents {
        <li>"{other.title} " <small>{status_of(state.winter, state.outlook_of(other))}</small></li>
      }
    </ul>
  </section>
}
