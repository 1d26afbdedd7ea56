// The Tuesday on which the market turns.
import ./choices { MoveButton }
import ./news { News }
import ../state
import ../story/calendar { guilders, tuesday_after }

pub view Crash() {
  standing = state.household.plans_at(:under_way).size
  done = state.household.plans_at(:done).size

  <hgroup>
    <p class="eyebrow">"Tuesday, {tuesday_after(state.winter.last_week)}"</p>
    <h2>"Nobody bids."</h2>
  </hgroup>
  <p class="aside">
    "The auctioneer lowers his price, and lowers it again. On Sunday your bulb was worth "
    "{guilders(state.household.bulb.peak)}. Tonight it’s an onion that you can’t eat."
  </p>
  <dl class="tally">
    <div class="fallen"><dt>"collapsed"</dt><dd>"{state.crashed.size}"</dd></div>
    <div class="standing"><dt>"still standing"</dt><dd>"{standing}"</dd></div>
    <div class="finished"><dt>"already done"</dt><dd>"{done}"</dd></div>
  </dl>
  <MoveButton move={:go_on} class="primary">"Wait for spring"</MoveButton>
  if state.crashed.is_empty() {
    <p class="aside">"No plan was resting on the bulb alone."</p>
  }
  <News plans={state.crashed}/>
}
