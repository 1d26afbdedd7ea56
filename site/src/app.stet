import widgets/dialog
import ./dialogs
import ./saving
import ./state
import ./views/accounts { Accounts }
import ./views/crash { Crash }
import ./views/dinner { Dinner }
import ./views/garden { Garden }
import ./views/masthead { Masthead }
import ./views/money { Money }
import ./views/plan_dialog { PlanDialog }
import ./views/spring { Chronicle }
import ./views/table_scene { TableScene }
import ./views/welcome { Welcome }

// No handler goes around the check that its tab is showing the newest save.
claim never uses Storage.set except [saving.save]

view Page() {
  is_spring = state.winter.phase() == :spring

  <div class="page" class.light={is_spring} class.dark={not is_spring}>
    <Masthead/>
    if is_spring { <Spring/> } else { <Winter/> }
    if dialogs.opened_plan is some(plan) { <PlanDialog plan={plan}/> }
    <dialog.ConfirmDialog/>
  </div>
}

view Winter() {
  <main class="winter">
    <div class="parlour">
      <TableScene/>
      <section class="paper light" aria-label="At the table" tabindex="-1">
        if not state.has_begun {
          <Welcome/>
        } else if state.winter.phase() == :dinner {
          <Dinner/>
        } else {
          <Crash/>
        }
      </section>
    </div>
    <Money/>
    <Garden/>
  </main>
}

view Spring() {
  <main class="spring">
    <Chronicle/>
    <Garden/>
    <Money/>
    <Accounts/>
  </main>
}
