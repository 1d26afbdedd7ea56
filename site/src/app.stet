import widgets/dialog
import ./state
import ./views/crash { Crash }
import ./views/dinner { Dinner }
import ./views/money { Money }
import ./views/garden { Garden }
import ./views/plan_dialog { PlanDialog }
import ./views/table_scene { TableScene }
import ./views/masthead { Masthead }
import ./views/welcome { Welcome }

view Page() {
  <div class="page dark">
    <Masthead/>
    <main class="winter">
      <div class="parlour">
        <TableScene/>
        <section class="paper light" aria-label="At the table" tabindex="-1">
          if not state.has_begun {
            <Welcome/>
          } else if state.winter.phase() == :dinner {
            <Dinner/>
          } else {
            <Crash/>
          }
        </section>
      </div>
      <Money/>
      <Garden/>
    </main>
    if state.opened_plan is some(plan) { <PlanDialog plan={plan}/> }
    <dialog.ConfirmDialog/>
  </div>
}
