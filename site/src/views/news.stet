// What has become of some plans, with a line for each.
import ./falling { fall_delay_ms }
import ./tulip { TulipIcon }
import ../rules/plans { Plan }
import ../state
import ../story/outcomes { outcome }

pub view News(plans: [Plan]) {
  if plans.is_empty() { return }
  <ul class="news">
    for plan in plans {
      <li style.--delay="{fall_delay_ms(plan)}ms">
        <TulipIcon standing={state.outlook_of(plan).standing} owner={plan.owner}/>
        <span>{outcome(plan, state.household.stage(plan))}</span>
      </li>
    }
  </ul>
}
