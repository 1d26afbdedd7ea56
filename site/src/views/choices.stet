// The buttons that make a move.
import ../dialogs
import ../rules/answers { Answer }
import ../rules/bulb { due_if_finished, wine_money }
import ../rules/game { Move }
import ../rules/household { Household }
import ../rules/plans { Plan, sources_of }
import ../rules/stranger { offer }
import ../state
import ../story/calendar { guilders }

pub view Choices(plan: Plan) {
  stage = state.household.stage(plan)

  <div class="choices">
    if stage is :asked | :postponed {
      <Choice plan={plan} answer={:promise} label="Yes, when the tulip sells"/>
      <Choice plan={plan} answer={:fund} label="Yes, from the chest"/>
    }
    if stage == :asked { <Choice plan={plan} answer={:postpone} label="Not yet"/> }
    if stage == :under_way and plan.is_request() and not state.household.purse.jars.has(plan) {
      <Choice plan={plan} answer={:fund} label="Back it with real coins"/>
    }
    if state.winter.allows(:call_off(plan)) { <CallOff plan={plan}/> }
    for other in state.household.plans_at(:under_way) {
      if not sources_of(other).has(:delay(plan)) { continue }
      <p class="aside">"A yes would end this, and whatever rests only on it: {other.title}."</p>
    }
  </div>
}

view Choice(plan: Plan, answer: Answer, label: Str) {
  <TermsButton
    move={:answer(plan, answer)}
    class="choice {answer.name}"
    label={label}
    detail={terms(state.household, plan, answer)}
  />
}

view CallOff(plan: Plan) {
  (freed, wine) = (guilders(plan.cost), guilders(wine_money(plan)))

  <TermsButton
    move={:call_off(plan)}
    class="choice call-off"
    label="Call off the promise"
    detail="Frees {freed} of the bulb. The {wine} of wine money is gone."
  />
}

pub view Sale() {
  <TermsButton
    move={:sell}
    class="choice sell"
    label="Sell a quarter"
    detail={sale_terms(state.household)}
  />
}

view TermsButton(move: Move, label: Str, detail: Str, ...button) {
  <MoveButton move={move} aria-label={label} aria-description={detail} ...>
    <strong>{label}</strong>
    <small>{detail}</small>
  </MoveButton>
}

// The second half of a double click is ignored, since it would land on the next question.
pub view MoveButton(move: Move, children: view(), ...button) {
  <button
    type="button"
    disabled={not state.winter.allows(move)}
    on.click={if event.click_count < 2 { play(move) }}
    ...
  >
    children()
  </button>
}

fn play(move: Move) {
  state.play(move)
  dialogs.close_plan()
}

// What an answer would cost, or why it can't be given.
fn terms(household: Household, plan: Plan, answer: Answer) -> Text {
  (chest, unpromised) = (household.purse.chest, household.bulb.unpromised())
  wine = guilders(wine_money(plan))
  match answer {
    :promise if plan.cost > unpromised =>
      "The bulb has only {guilders(unpromised)} left to promise."
    :promise if wine_money(plan) > chest => "The chest can’t pay the {wine} of wine money."
    :promise =>
      "{wine} of wine money now, and {guilders(due_if_finished(plan))} in spring if it’s finished."
    :fund if plan.cost > chest => "The chest holds only {guilders(chest)}."
    :fund => "Sets aside {guilders(plan.cost)} in real coins. No crash can touch it."
    :postpone => "You can still say yes until the market turns."
  }
}

// What a sale would bring, or why it's refused.
fn sale_terms(household: Household) -> Text {
  bulb = household.bulb
  if bulb.quarters_kept() == 1 { return "The last quarter stays yours." }
  if bulb.can_spare_quarter() {
    "{guilders(offer(household))} of earnest money now, yours to keep."
  } else {
    left = guilders(bulb.worth_after_sale())
    "{guilders(bulb.promised())} is promised, and your part would be worth only {left}."
  }
}
