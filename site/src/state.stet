// The page keeps only the moves that were made, and works out the game from them. So no save,
// however it was written, can break the rules.
import json { Json }
import storage
import widgets/dialog
import ./rules/game { LastWeek, Move, allowed_moves, replay }
import ./rules/outlook { Outlook, outlooks_of }
import ./rules/plans { Plan }

// There's no last week until the winter has begun.
data Saved { last_week: LastWeek? = none, moves: List<Move> = [] }
Saved is Json

const slot_key = "winter"

live saved = storage.slot(slot_key, Saved {}, on.outside_change: close_dialogs())
pub var opened_plan: Plan? = none

// What the device held when this tab last tried to save.
var last_found: Text? = none

pub live has_begun = @saved.value.last_week is not none
live last_week: LastWeek = @saved.value.last_week else 6
live made = allowed_moves(@last_week, @saved.value.moves)
pub live winter = replay(@last_week, @made)
pub live household = @winter.household
pub live outlooks = outlooks_of(@household)
pub live last_move: Move? = @made.last()

// Nothing gets done during a dinner, so taking back a move that was made at one reverses no deed.
pub live can_take_back = @last_move is some(:answer(_, _) | :sell | :call_off(_))

// The plans that began, ended or fell this week.
pub live changed = Plan.all.filter(
  plan => @household.since(plan) == @winter.week
    and @household.stage(plan) is :under_way | :done | :collapsed
)

pub live crashed: List<Plan> = if @winter.phase() == :crash { @changed } else { [] }

pub fn outlook_of(plan: Plan) -> Outlook { @outlooks[Int(plan)] }

// The crash is shown one plan at a time, each after its sources. This is in milliseconds.
pub fn fall_delay(plan: Plan) -> Int { @crashed.find(plan).map(at => 900 + at * 450) else 0 }

// A tab may have missed another's saves, if it was frozen or its own last save failed. It then
// changes nothing, and catches up.
fn save(new: Saved) {
  found = Storage.get(:local, slot_key)
  if not @saved.has_failed {
    shown = @saved.value
    @saved.change(it => if it == shown { it = copy new })
  } else if found == @last_found {
    @saved.set(new)
  } else {
    // After a failure, a slot takes another tab's winter only by being set to it.
    @saved.set(json.try_decode<Saved>(found else "") else Saved {})
  }

  @last_found = found
}

// The first of these begins the winter, by choosing its last week.
fn save_moves(moves: List<Move>) {
  save(Saved { last_week: @saved.value.last_week else (6 + Random.below(3)), moves })
}

pub fn begin() {
  if not @has_begun { save_moves([]) }
}

pub fn play(move: Move) {
  if @winter.allows(move) { save_moves(@made + [move]) }
  close_plan()
}

pub fn take_back() {
  if @can_take_back { save_moves(@made[..@made.size - 1]) }
}

pub fn start_over() {
  save(Saved {})
  Window.focus("top")
}

pub action ask_to_start_over() {
  skip if running

  if await dialog.confirm("Give up this winter?", accept: "Give it up", decline: "Keep playing") {
    start_over()
  }
}

// Whatever they were asking about may no longer be there.
fn close_dialogs() {
  close_plan()
  ask_to_start_over.stop()
}

pub fn open_plan(plan: Plan) { @opened_plan = plan }
pub fn close_plan() { @opened_plan = none }
