// The page keeps only the moves that were made, and works out the game from them.
import ./rules/game { Move, replay }
import ./rules/outlook { Outlook, outlooks_of }
import ./rules/plans { Plan }

var moves: List<Move> = []
pub var opened_plan: Plan? = none

pub live winter = replay(6, @moves)
pub live household = @winter.household
pub live outlooks = outlooks_of(@household)
pub live last_move: Move? = @moves.last()

// The plans that began, ended or fell this week.
pub live changed = Plan.all.filter(
  plan => @household.since(plan) == @winter.week
    and @household.stage(plan) is :under_way | :done | :collapsed
)

pub live crashed: List<Plan> = if @winter.phase() == :crash { @changed } else { [] }

pub fn outlook_of(plan: Plan) -> Outlook { @outlooks[Int(plan)] }

// The crash is shown one plan at a time, each after its sources. This is in milliseconds.
pub fn fall_delay(plan: Plan) -> Int { @crashed.find(plan).map(at => 900 + at * 450) else 0 }

pub fn play(move: Move) {
  if @winter.allows(move) { @moves.push(move) }
  close_plan()
}

pub fn open_plan(plan: Plan) { @opened_plan = plan }
pub fn close_plan() { @opened_plan = none }
