// Which dialog is open: a flower's, or the question before starting over.
import widgets/dialog
import ./rules/plans { Plan }
import ./state

pub var opened_plan: Plan? = none

pub fn open_plan(plan: Plan) { @opened_plan = plan }
pub fn close_plan() { @opened_plan = none }

pub action ask_to_start_over() {
  skip if running

  if await dialog.confirm("Give up this winter?", accept: "Give it up", decline: "Keep playing") {
    state.start_over()
  }
}

// Once another tab has changed the winter, whatever they were asking about may no longer be there.
pub fn close_all() {
  close_plan()
  ask_to_start_over.stop()
}
