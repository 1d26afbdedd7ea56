// One winter, played a move at a time. The rules of the brief are claimed here.
import json { Json }
import ./answers { Answer }
import ./bulb { Bulb }
import ./household { Household }
import ./plans { Plan, requests_in }
import ./purse { Purse }
import ./rulebook {
  begins_with_bulb, came_in, has_support, is_after_crash, is_after_spring, is_answered, earnest_of,
  is_called_off, is_sold, is_week_later, may_answer, may_call_off, may_sell, needs_earnest_money,
  sale_takes_no_support, time_takes_no_support, was_begun,
}
import ./seasons
import ./stranger

pub const savings = 240

// The week of the last dinner before the crash, which is the seventh, the eighth or the ninth.
pub type LastWeek = Int where 6 <= it <= 8

pub type Phase = dinner | crash | spring
pub type Move = answer(Plan, Answer) | go_on | sell | call_off(Plan)
pub Move is Json

// The crash counts as the week after the last dinner, and spring as the one after that.
pub type Game {
  pub readonly household: Household,
  pub readonly week: Size = 0,
  pub readonly last_week: LastWeek,
}
  // Anything already done is never reversed, by `play` or by any method that's added later.
  claim every method {
    every plan: Plan {
      if (old @household).stage(plan) == :done { @household.stage(plan) == :done }
    }
  }
  // A plan that has begun is never forgotten, and by spring it's either done or lost.
  claim every method {
    every plan: Plan {
      if was_begun(old @household, plan) { was_begun(@household, plan) }
    }
  }
  claim if @week == @last_week + 2 {
    every plan: Plan { @household.stage(plan) != :under_way }
  }
  // Nothing that has collapsed comes back, and nor does a promise that was called off.
  claim every method {
    every plan: Plan {
      if (old @household).stage(plan) == :collapsed { @household.stage(plan) == :collapsed }
    }
  }
  claim every plan: Plan {
    if @household.called_off.has(plan) {
      was_begun(@household, plan) and not @household.bulb.promises.has(plan)
    }
  }
  // A plan collapses only when it has lost every source of support.
  claim every method {
    every plan: Plan {
      if @household.stage(plan) == :collapsed and (old @household).stage(plan) != :collapsed {
        not has_support(@household, plan)
      }
    }
  }
  // A plan that has lost every source of support doesn't go on.
  claim every plan: Plan {
    if @household.stage(plan) == :under_way { has_support(@household, plan) }
  }
  // Coins are only set aside for a plan that's under way, so none is stranded in a collapse.
  claim every plan: Plan { not @household.is_stranded(plan) }
  // No promise is on the books for a request that you haven't granted.
  claim every plan: Plan {
    if @household.bulb.promises.has(plan) {
      @household.stage(plan) is :under_way | :done | :collapsed
    }
  }
  // Only requests wait for an answer, and only at a dinner.
  claim every plan: Plan {
    if @household.stage(plan) == :asked { plan.is_request() and @week <= @last_week }
  }
  claim @week <= @last_week + 2 and @household.bulb.has_crashed == (@week > @last_week)
  // Real coins come only from savings, wages and earnest money, and the price only from the market.
  claim came_in(@household.purse) == 240 + 20 * min(@week, @last_week) + earnest_of(@household)
  claim @household.bulb.peak == seasons.price_in(min(@week, @last_week))
  // No sale brings more than one at the ninth dinner, so the chest can't overflow.
  claim 0 <= earnest_of(@household) <= 335 * @household.bulb.sales.size
  // Nobody is in debt before spring, or while there's a coin in the chest.
  claim if @week < @last_week + 2 {
    @household.debts.is_empty()
  } else {
    @household.debt() == 0 or @household.purse.chest == 0
  }

pub fn Game.new(last_week: LastWeek) -> Game {
  claim never panics
  claim terminates
  claim result.week == 0 and result.last_week == last_week and result.household.purse.chest == 240
  claim result.household.bulb.sales.is_empty() and result.household.called_off.is_empty()
  claim every plan: Plan {
    result.household.stage(plan) == if requests_in(0).has(plan) { :asked } else { :unheard }
  }

  claim every plan: Plan {
    not result.household.begun_on_bulb.has(plan) and not result.household.once_promised.has(plan)
  }

  var household = Household { purse: Purse(), bulb: Bulb(seasons.price_in(0)) }
  household.purse.receive(0, :savings, savings)
  seasons.hear_requests(edit household, 0)
  Game { household, last_week }
}

pub fn Game.phase(self) -> Phase { @phase_in(@week) }

pub fn Game.phase_in(self, week: Int) -> Phase {
  if week <= @last_week { :dinner } else if week == @last_week + 1 { :crash } else { :spring }
}

// The crash comes two days after the last dinner, so it brings no plan a week nearer its end.
pub fn Game.weeks_left(self, plan: Plan) -> Int {
  seasons.finishing_week(@household, plan) - min(@week, @last_week)
}

// What spring will ask of the chest for the work that's finished so far. The coins stay in the
// chest until then, and can still be spent.
pub fn Game.due(self) -> Int {
  claim result == if @week == @last_week + 2 { 0 } else { rulebook.due(@household) }

  if @phase() == :spring { return 0 }
  Plan.all.sum(plan => seasons.due_for(@household, plan))
}

pub fn Game.shortfall(self) -> Int { max(@due() - @household.purse.chest, 0) }

pub fn Game.has_offer(self) -> Bool { @phase() == :dinner and @week >= stranger.first_week }

pub fn Game.allows(self, move: Move) -> Bool {
  claim never panics
  claim result == match move {
    :answer(plan, answer) => @week <= @last_week and may_answer(@household, plan, answer)
    :go_on => @week < @last_week + 2 and every plan: Plan { @household.stage(plan) != :asked }
    :sell => 3 <= @week <= @last_week and may_sell(@household)
    :call_off(plan) => @week <= @last_week and may_call_off(@household, plan)
  }

  match move {
    :answer(plan, answer) => @phase() == :dinner and answers.is_allowed(@household, plan, answer)
    :go_on => @phase() != :spring and @household.plans_at(:asked).is_empty()
    :sell => @has_offer() and @household.bulb.can_spare_quarter()
    :call_off(plan) => @phase() == :dinner and answers.can_call_off(@household, plan)
  }
}

// However the coins have been spent, there's a way on to spring.
pub proof fn is_never_stuck(game: Game) {
  claim game.phase() == :spring
    or game.allows(:go_on)
    or any plan: Plan { game.allows(:answer(plan, :postpone)) }
}

// A move that isn't allowed is ignored.
pub fn Game.play(edit self, move: Move) {
  spec before = old @household
  claim never panics
  claim terminates
  claim if not old @allows(move) { identical(self, old self) }

  // Nobody loses a plan that they've been given real coins for, and the crash takes no real coin.
  claim every plan: Plan {
    if before.purse.jars.has(plan) { @household.stage(plan) != :collapsed }
  }

  claim if @phase() == :crash { identical(@household.purse, before.purse) }

  // Only a sale changes what has been sold, so nobody loses a quarter that they didn't sell.
  claim if move != :sell { @household.bulb.sales == before.bulb.sales }

  // Spring holds no surprise. What was due at the crash is paid from the chest or becomes a debt.
  claim if old @phase() == :crash and @phase() == :spring {
    old @due() == before.purse.chest - @household.purse.chest + @household.debt()
      and old @shortfall() == @household.debt()
  }

  // No request goes ahead without your yes.
  claim every plan: Plan {
    if plan.cost > 0
        and before.stage(plan) is :unheard | :asked | :postponed
        and @household.stage(plan) is :under_way | :done {
      move == :answer(plan, :promise) or move == :answer(plan, :fund)
    }
  }

  // The bulb gets the credit for just the plans that it set going.
  claim if old @allows(move) {
    every plan: Plan {
      @household.begun_on_bulb.has(plan)
        == (before.begun_on_bulb.has(plan)
          or move == :answer(plan, :promise)
          or (move == :answer(plan, :fund) and needs_earnest_money(before, plan, @week))
          or (move == :go_on and @week <= @last_week and begins_with_bulb(before, plan)))
    }
  }

  // Until something is sold, the bulb gets no credit for a yes from the chest.
  claim if before.bulb.sales.is_empty() and move is :answer(_, :fund) {
    every plan: Plan {
      @household.begun_on_bulb.has(plan) == before.begun_on_bulb.has(plan)
    }
  }

  // Only a promise makes a plan count as promised, and nothing undoes that.
  claim if old @allows(move) {
    every plan: Plan {
      @household.once_promised.has(plan)
        == (before.once_promised.has(plan) or move == :answer(plan, :promise))
    }
  }

  // Only calling off makes a promise count as called off, and no later move undoes that.
  claim if old @allows(move) {
    every plan: Plan {
      @household.called_off.has(plan) == (before.called_off.has(plan) or move == :call_off(plan))
    }
  }

  // Each move does just what the rulebook says, to every plan and to each kind of coin.
  claim @last_week == old @last_week
  claim if old @allows(move) {
    match move {
      :answer(plan, answer) =>
        @week == old @week and is_answered(before, @household, plan, answer, @week)
      :sell => @week == old @week and is_sold(before, @household)
      :call_off(plan) => @week == old @week and is_called_off(before, @household, plan, @week)
      :go_on => @week == old @week + 1
        and if @week <= @last_week {
          is_week_later(before, @household, @week)
        } else if @week == @last_week + 1 {
          is_after_crash(before, @household, @week)
        } else {
          is_after_spring(before, @household, @week)
        }
    }
  }

  if not @allows(move) { return }
  match move {
    :answer(plan, answer) => answers.give(edit @household, plan, answer, @week)
    :call_off(plan) => answers.call_off(edit @household, plan)
    :sell => {
      stranger.sell_quarter(edit @household, @week)
      prove every plan: Plan { not @household.is_tottering(plan) } by {
        sale_takes_no_support(before, @household)
      }
    }
    :go_on => {
      phase = @phase_in(@week + 1)
      @week += 1
      match phase {
        :dinner => seasons.pass_week(edit @household, @week)
        :crash => @household.bulb.crash()
        :spring => seasons.bring_spring(edit @household, @week)
      }

      prove if phase != :crash {
        every plan: Plan { not @household.is_tottering(plan) }
      } by {
        time_takes_no_support(before, @household, @week)
      }
    }
  }

  prove every plan: Plan {
    if @household.stage(plan) == :asked { plan.is_request() and @week <= @last_week }
  }

  // A jar holds its plan up, so unraveling strands none.
  prove every plan: Plan {
    if @household.purse.jars.has(plan) {
      @household.stage(plan) == :under_way and has_support(@household, plan)
    }
  }

  prove every plan: Plan {
    if @household.bulb.promises.has(plan) {
      @household.stage(plan) is :under_way | :done | :collapsed
    }
  }

  prove every plan: Plan {
    if @household.called_off.has(plan) {
      was_begun(@household, plan) and not @household.bulb.promises.has(plan)
    }
  } by {
    cases move
  }

  @household.unravel(@week)
  prove if move is :answer(plan, answer) { is_answered(before, @household, plan, answer, @week) }
  prove if move is :call_off(plan) { is_called_off(before, @household, plan, @week) }
}

// Any saved list of moves can be replayed to its end.
pub fn replay(last_week: LastWeek, moves: [Move]) -> Game {
  claim never panics
  claim terminates

  var game = Game(last_week)
  for move in moves { game.play(move) }
  game
}

// The moves of a save that a replay doesn't ignore.
pub fn allowed_moves(last_week: LastWeek, moves: [Move]) -> List<Move> {
  claim never panics
  claim terminates

  var game = Game(last_week), allowed = List<Move>()
  for move in moves {
    if game.allows(move) { allowed.push(move) }
    game.play(move)
  }

  allowed
}
