// The two counts of money, side by side and never added together.
import ../rules/seasons { price_in }
import ../state
import ../story/calendar { guilders }

pub view Money() {
  <div class="money">
    <RealCoins/>
    <ExpectedCoins/>
  </div>
}

view RealCoins() {
  purse = state.household.purse

  <section class="count real" aria-label="Real coins">
    <h2>"Real coins earned" <b>{guilders(purse.received())}</b></h2>
    <div class="bar" aria-hidden="true">
      <span class="in-chest" style.flex-grow={purse.chest}></span>
      <span class="in-jars" style.flex-grow={purse.set_aside()}></span>
      <span class="gone" style.flex-grow={purse.spent()}></span>
    </div>
    <dl>
      <Figure label="in the chest" coins={purse.chest}/>
      <Figure label="set aside" coins={purse.set_aside()}/>
      <Figure label="spent" coins={purse.spent()}/>
    </dl>
    <DueNotice/>
  </section>
}

view DueNotice() {
  (due, shortfall) = (state.winter.due(), state.winter.shortfall())

  if due == 0 { return }
  <p class="due">
    "{guilders(due)} due in spring"
    if shortfall > 0 {
      ", " <strong>"{guilders(shortfall)} more than the chest holds"</strong>
    }
  </p>
}

view ExpectedCoins() {
  bulb = state.household.bulb

  <section class="count expected" aria-label="Expected coins">
    <h2>"Expected coins" <b>{guilders(bulb.expected())}</b></h2>
    <PriceChart/>
    <dl>
      <Figure label="left to promise" coins={bulb.unpromised()}/>
      if bulb.has_crashed {
        <Figure label="had been promised" coins={state.household.ever_promised()}/>
      } else {
        <Figure label="promised" coins={bulb.promised()}/>
      }
    </dl>
    if not bulb.sales.is_empty() {
      <p class="quarters">"{bulb.quarters_kept()} of 4 quarters yours"</p>
    }
  </section>
}

view Figure(label: Str, coins: Int) {
  <div><dt>{label}</dt><dd>{guilders(coins)}</dd></div>
}

// The chart is scaled to the price so far, so that it doesn't give away how high that will go.
view PriceChart() {
  bulb = state.household.bulb
  sundays = min(state.winter.week, state.winter.last_week) + 1
  heights = List.filled_by(sundays, week => 40 * price_in(week) / max(bulb.peak, 1000))
  rise = List.filled_by(sundays, week => "{5 + week * 20},{45 - heights[week]}").join(" ")
  (x, y) = if bulb.has_crashed {
    (sundays * 20 - 9, 45)
  } else {
    (sundays * 20 - 15, 45 - heights[sundays - 1])
  }

  <svg viewBox="0 0 180 50" role="img" aria-label="The bulb’s price, week by week">
    <path class="axis" d="M0 45H180"/>
    <polyline points="{rise} {x},{y}"/>
    <circle cx={x} cy={y} r="3.5"/>
  </svg>
}
