// The first thing that a visitor reads.
import ../state

pub view Welcome() {
  <hgroup>
    <p class="eyebrow">"Haarlem, December 1636"</p>
    <h2>"You own one tulip bulb."</h2>
  </hgroup>
  <p class="prose">
    "It can’t be dug up until June, but every week it’s said to be worth more. "
    "Everyone at dinner has an idea of what it will buy."
  </p>
  <p class="prose">
    "You can promise them "
    <b class="expected-coins">"expected coins"</b>
    " on the bulb, pay with your few "
    <b class="real-coins">"real coins"</b>
    ", or say not yet. Whatever you answer, they’ll build on it."
  </p>
  <p class="prose">
    "From the fourth dinner, a stranger will buy up to three quarters of it, and pay a little "
    "earnest money at once. The longer you wait, the more he pays."
  </p>
  <p class="prose">
    "After the seventh, eighth or ninth dinner, the market will turn, and he’ll be gone. Plans "
    "with nothing else to rest on will fall. What’s done by then stays done."
  </p>
  <button type="button" class="primary" on.click={state.begin()}>"Sit down to dinner"</button>
}
