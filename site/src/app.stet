import ./state
import ./views/crash { Crash }
import ./views/dinner { Dinner }
import ./views/money { Money }
import ./views/garden { Garden }
import ./views/plan_dialog { PlanDialog }
import ./views/table_scene { TableScene }

view Page() {
  <div class="page dark">
    <header class="masthead">
      <h1>"When the Tulips Sell"</h1>
    </header>
    <main class="winter">
      <div class="parlour">
        <TableScene/>
        <section class="paper light" aria-label="At the table" tabindex="-1">
          if state.winter.phase() == :dinner { <Dinner/> } else { <Crash/> }
        </section>
      </div>
      <Money/>
      <Garden/>
    </main>
    if state.opened_plan is some(plan) { <PlanDialog plan={plan}/> }
  </div>
}
