// The page keeps only the moves that were made, and works out the game from them. So no save,
// however it was written, can break the rules.
import ./rules/game { LastWeek, Move, allowed_moves, replay }
import ./rules/outlook { Outlook, outlooks_of }
import ./rules/plans { Plan }
import ./saving { Saved, save }

pub live has_begun = saving.shown.last_week is not none
live last_week: LastWeek = saving.shown.last_week else 6
live made = allowed_moves(@last_week, saving.shown.moves)
pub live winter = replay(@last_week, @made)
pub live household = @winter.household
pub live outlooks = outlooks_of(@household)
pub live last_move: Move? = @made.last()

// Nothing gets done during a dinner, so taking back a move that was made at one reverses no deed.
pub live can_take_back = @last_move is some(:answer(_, _) | :sell | :call_off(_))

// The plans that began, ended or fell this week.
pub live changed = Plan.all.filter(
  plan => @household.since(plan) == @winter.week
    and @household.stage(plan) is :under_way | :done | :collapsed
)

pub live crashed: List<Plan> = if @winter.phase() == :crash { @changed } else { [] }

pub fn outlook_of(plan: Plan) -> Outlook { @outlooks[Int(plan)] }

// The first of these begins the winter, by choosing its last week.
fn save_moves(moves: List<Move>) {
  save(Saved { last_week: saving.shown.last_week else (6 + Random.below(3)), moves })
}

pub fn begin() {
  if not @has_begun { save_moves([]) }
}

pub fn play(move: Move) {
  if @winter.allows(move) { save_moves(@made + [move]) }
}

pub fn take_back() {
  if @can_take_back { save_moves(@made[..@made.size - 1]) }
}

pub fn start_over() {
  save(Saved {})
  Window.focus("top")
}
