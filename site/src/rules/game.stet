// One winter, played a move at a time. The rules of the brief are claimed here.
import ./answers { Answer }
import ./bulb { Bulb }
import ./household { Household }
import ./plans { Plan, requests_in }
import ./purse { Purse }

pub const savings = 240

pub type Move = answer(Plan, Answer)

pub type Game { pub readonly household: Household, pub readonly week: Size = 0 }
  // A plan that has lost every source of support doesn't go on.
  claim every plan: Plan { not @household.is_tottering(plan) }
  // Coins are only set aside for a plan that's under way, so none is stranded in a collapse.
  claim every plan: Plan {
    if @household.purse.jars.has(plan) { @household.stage(plan) == :under_way }
  }

pub fn Game.new() -> Game {
  var household = Household { purse: Purse(), bulb: Bulb(240) }
  household.purse.receive(0, :savings, savings)
  for plan in requests_in(0) { household.move_to(plan, :asked, 0) }
  Game { household }
}

pub fn Game.allows(self, move: Move) -> Bool {
  match move {
    :answer(plan, answer) => answers.is_allowed(@household, plan, answer)
  }
}

// A move that isn't allowed is ignored.
pub fn Game.play(edit self, move: Move) {
  claim if not old @allows(move) { identical(self, old self) }

  if not @allows(move) { return }
  match move {
    :answer(plan, answer) => answers.give(edit @household, plan, answer, @week)
  }

  @household.unravel(@week)
}
