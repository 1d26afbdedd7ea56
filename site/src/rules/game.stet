// One winter, played a move at a time. The rules of the brief are claimed here.
import json { Json }
import ./answers { Answer }
import ./bulb { Bulb }
import ./household { Household }
import ./plans { Plan, requests_in }
import ./purse { Purse }
import ./rulebook {
  begins_with_bulb, came_in, has_support, is_after_crash, is_after_spring, is_answered, earnest_of,
  is_called_off, is_sold, is_week_later, may_answer, may_call_off, may_sell, needs_earnest_money,
  was_begun,
}
import ./seasons
import ./stranger

pub const savings = 240

// The week of the last dinner before the crash, which is the seventh, the eighth or the ninth.
pub type LastWeek = Int where 6 <= it <= 8

pub type Phase = dinner | crash | spring
pub type Move = answer(Plan, Answer) | go_on | sell | call_off(Plan)
pub Move is Json

// The crash counts as the week after the last dinner, and spring as the one after that.
pub type Game {
  pub readonly household: Household,
  pub readonly week: Size = 0,
  pub readonly last_week: LastWeek,
}
  // Anything already done is never reversed, by `play` or by any method that's added later.
  claim every method {
    every plan: Plan {
      if (old @household).stage(plan) == :done { @household.stage(plan) == :done }
    }
  }
  // A plan that has begun is never forgotten, and by spring it's either done or lost.
  claim every method {
    every plan: Plan {
      if was_begun(old @household, plan) { was_begun(@household, plan) }
    }
  }
  claim if @week == @last_week + 2 {
    every plan: Plan { @household.stage(plan) != :under_way }
  }
  // Nothing that has collapsed comes back, and nor does a promise that was called off.
  claim every method {
    every plan: Plan {
      if (old @household).stage(plan) == :collapsed { @household.stage(plan) == :collapsed }
    }
  }
  claim every plan: Plan {
    if @household.called_off.has(plan) {
      was_begun(@household, plan) and not @household.bulb.promises.has(plan)
    }
  }
  // A plan collapses only when it has lost every source of support.
  claim every method {
    every plan: Plan {
      if @household.stage(plan) == :collapsed and (old @household).stage(plan) != :collapsed {
        not has_support(@household, plan)
      }
    }
  }
  // A plan that has lost every source of support doesn't go on.
  claim every plan: Plan {
    if @household.stage(plan) == :under_way { has_support(@household, plan) }
  }
  // Coins are only set aside for a plan that's under way, so none is stranded in a collapse.
  claim every plan: Plan { not @household.is_stranded(plan) }
  // No promise is on the books for a request that you haven't granted.
  claim every plan: Plan {
    if @household.bulb.promises.has(plan) {
      @household.stage(plan) is :under_way | :done | :collapsed
    }
  }
  // Only requests wait for an answer, and only at a dinner.
  claim every plan: Plan {
    if @household.stage(plan) == :asked { plan.is_request() and @week <= @last_week }
  }
  claim @week <= @last_week + 2 and @household.bulb.has_crashed == (@week > @last_week)
  // Real coins come only from savings, wages and earnest money, and the price only from the market.
  claim came_in(@household.purse) == 240 + 20 * min(@week, @last_week) + earnest_of(@household)
  claim @household.bulb.peak == seasons.price_in(min(@week, @last_week))
  // No sale brings more than the ninth dinner's ƒ335, so the chest can't overflow.
  claim 0 <= earnest_of(@household) <= 335 * @household.bulb.sales.size
  // Nobody is in debt before spring, or while there's a coin in the chest.
  claim if @week < @last_week + 2 {
    @household.debts.is_empty()
  } else {
    @household.debt() == 0 or @household.purse.chest == 0
  }

pub fn Game.new(last_week: LastWeek) -> Game {
  claim never panics
  claim terminates
  claim result.week == 0 and result.last_week == last_week and result.household.purse.chest == 240
  claim result.household.bulb.sales.is_empty() and result.household.called_off.is_empty()
  claim every plan: Plan {
    result.household.stage(plan) == if requests_in(0).has(plan) { :asked } else { :unheard }
  }

  claim every plan: Plan {
    not result.household.begun_on_bulb.has(plan) and not result.household.once_promised.has(plan)
  }

  var household = Household { purse: Purse(), bulb: Bulb(seasons.price_in(0)) }
  household.purse.receive(0, :savings, savings)
  seasons.hear_requests(edit household, 0)
  Game { household, last_week }
}

pub fn Game.phase(self) -> Phase { @phase_in(@week) }

pub fn Game.phase_in(self, week: Int) -> Phase {
  if week <= @last_week { :dinner } else if week == @last_week + 1 { :crash } else { :spring }
}

// The crash comes two days after the last dinner, so it brings no plan a week nearer its end.
pub fn Game.weeks_left(self, plan: Plan) -> Int {
  seasons.finishing_week(@household, plan) - min(@week, @last_week)
}

// What spring will ask of the chest for the work that's finished so far. The coins stay in the
// chest until then, and can still be spent.
pub fn Game.due(self) -> Int {
  claim result == if @week == @last_week + 2 { 0 } else { rulebook.due(@household) }

  if @phase() == :spring { return 0 }
  Plan.all.sum(plan => seasons.due_for(@household, plan))
}

pub fn Game.shortfall(self) -> Int { max(@due() - @household.purse.chest, 0) }

pub fn Game.has_offer(self) -> Bool { @phase() == :dinner and @week >= stranger.first_week }

pub fn Game.allows(self, move: Move) -> Bool {
  claim never panics
  claim result == match move {
    :answer(plan, answer) => @week <= @last_week and may_answer(@household, plan, answer)
    :go_on => @week < @last_week + 2 and every plan: Plan { @household.stage(plan) != :asked }
    :sell => 3 <= @week <= @last_week and may_sell(@household)
    :call_off(plan) => @week <= @last_week and may_call_off(@household, plan)
  }

  match move {
    :answer(plan, answer) => @phase() == :dinner and answers.is_allowed(@household, plan, answer)
    :go_on => @phase() != :spring and @household.plans_at(:asked).is_empty()
    :sell => @has_offer() and @household.bulb.can_spare_quarter()
    :call_off(plan) => @phase() == :dinner and answers.can_call_off(@household, plan)
  }
}

// However the coins have been spent, there's a way on to spring.
pub proof fn is_never_stuck(game: Game) {
  claim game.phase() == :spring
    or game.allows(:go_on)
    or any plan: Plan { game.allows(:answer(plan, :postpone)) }
}

// A move that isn't allowed is ignored. The claims are spelled out below, by subject.
pub fn Game.play(edit self, move: Move) {
  spec before = old self
  claim never panics
  claim terminates
  claim if not before.allows(move) { identical(self, before) }
  claim if before.allows(move) {
    follows_rulebook(before, self, move)
      and records_promises(before, self, move)
      and records_calling_off(before, self, move)
      and credits_the_bulb(before, self, move)
  }

  claim credits_no_coins_until_a_sale(before, self, move)
  claim waits_for_a_yes(before, self, move)
  claim spares_funded_plans(before, self)
  claim crash_takes_no_coin(before, self)
  claim sells_only_when_told(before, self, move)
  claim spring_holds_no_surprise(before, self)

  if not @allows(move) { return }
  match move {
    :answer(plan, answer) => answers.give(edit @household, plan, answer, @week)
    :call_off(plan) => answers.call_off(edit @household, plan, @week)
    :sell => stranger.sell_quarter(edit @household, @week)
    :go_on => {
      phase = @phase_in(@week + 1)
      @week += 1
      match phase {
        :dinner => seasons.pass_week(edit @household, @week)
        :crash => seasons.crash(edit @household, @week)
        :spring => seasons.bring_spring(edit @household, @week)
      }
    }
  }
}

// The move itself

// Each move does just what the rulebook says, to every plan and to each kind of coin.
spec fn follows_rulebook(before: Game, now: Game, move: Move) -> Bool {
  (was, household, week) = (before.household, now.household, now.week)
  now.last_week == before.last_week and match move {
    :answer(plan, answer) => week == before.week and is_answered(was, household, plan, answer, week)
    :sell => week == before.week and is_sold(was, household)
    :call_off(plan) => week == before.week and is_called_off(was, household, plan, week)
    :go_on => week == before.week + 1
      and if week <= now.last_week {
        is_week_later(was, household, week)
      } else if week == now.last_week + 1 {
        is_after_crash(was, household, week)
      } else {
        is_after_spring(was, household, week)
      }
  }
}

// What's remembered

// Only a promise makes a plan count as promised, and nothing undoes that.
spec fn records_promises(before: Game, now: Game, move: Move) -> Bool {
  every plan: Plan {
    now.household.once_promised.has(plan)
      == (before.household.once_promised.has(plan) or move == :answer(plan, :promise))
  }
}

// Only calling off makes a promise count as called off, and no later move undoes that.
spec fn records_calling_off(before: Game, now: Game, move: Move) -> Bool {
  every plan: Plan {
    now.household.called_off.has(plan)
      == (before.household.called_off.has(plan) or move == :call_off(plan))
  }
}

// The bulb gets the credit for just the plans that it set going.
spec fn credits_the_bulb(before: Game, now: Game, move: Move) -> Bool {
  was = before.household
  every plan: Plan {
    now.household.begun_on_bulb.has(plan)
      == (was.begun_on_bulb.has(plan)
        or move == :answer(plan, :promise)
        or (move == :answer(plan, :fund) and needs_earnest_money(was, plan, now.week))
        or (move == :go_on and now.week <= now.last_week and begins_with_bulb(was, plan)))
  }
}

// Until something is sold, the bulb gets no credit for a yes from the chest.
spec fn credits_no_coins_until_a_sale(before: Game, now: Game, move: Move) -> Bool {
  if before.household.bulb.sales.is_empty() and move is :answer(_, :fund) {
    every plan: Plan {
      now.household.begun_on_bulb.has(plan) == before.household.begun_on_bulb.has(plan)
    }
  }
}

// Plans

// No request goes ahead without your yes.
spec fn waits_for_a_yes(before: Game, now: Game, move: Move) -> Bool {
  every plan: Plan {
    if plan.cost > 0
        and before.household.stage(plan) is :unheard | :asked | :postponed
        and now.household.stage(plan) is :under_way | :done {
      move == :answer(plan, :promise) or move == :answer(plan, :fund)
    }
  }
}

// Nobody loses a plan that they've been given real coins for.
spec fn spares_funded_plans(before: Game, now: Game) -> Bool {
  every plan: Plan {
    if before.household.purse.jars.has(plan) { now.household.stage(plan) != :collapsed }
  }
}

// Coins

spec fn crash_takes_no_coin(before: Game, now: Game) -> Bool {
  if now.phase() == :crash { identical(now.household.purse, before.household.purse) }
}

// Only a sale changes what has been sold, so nobody loses a quarter that they didn't sell.
spec fn sells_only_when_told(before: Game, now: Game, move: Move) -> Bool {
  if move != :sell { now.household.bulb.sales == before.household.bulb.sales }
}

// What was due at the crash is paid from the chest or becomes a debt, just as the page warned.
spec fn spring_holds_no_surprise(before: Game, now: Game) -> Bool {
  (paid, debt) = (before.household.purse.chest - now.household.purse.chest, now.household.debt())
  if before.phase() == :crash and now.phase() == :spring {
    before.due() == paid + debt and before.shortfall() == debt
  }
}

// Any saved list of moves can be replayed to its end.
pub fn replay(last_week: LastWeek, moves: [Move]) -> Game {
  claim never panics
  claim terminates

  var game = Game(last_week)
  for move in moves { game.play(move) }
  game
}

// The moves of a save that a replay doesn't ignore.
pub fn allowed_moves(last_week: LastWeek, moves: [Move]) -> List<Move> {
  claim never panics
  claim terminates

  var game = Game(last_week), allowed = List<Move>()
  for move in moves {
    if game.allows(move) { allowed.push(move) }
    game.play(move)
  }

  allowed
}
