// Helpers that play whole winters for the tests.
import random
import ./answers { Answer }
import ./game { Game, LastWeek, Move, replay }
import ./plain_winter { PlainWinter }
import ./plans { Plan, requests_in }

// The week in which to give an answer to a plan.
pub type Grant = (Int, Plan, Answer)

// An eight-dinner winter with a bit of everything. A late yes ends Pieter's plan to go to sea,
// Wim's promise is backed with coins, and the crash takes the house, the dancing and the courtship.
pub const busy_winter: List<Grant> = [
  (0, :wedding, :promise),
  (1, :apprenticeship, :promise),
  (2, :brother, :promise),
  (3, :brother, :fund),
  (4, :house, :promise),
]

// Both are finished by the seventh dinner, which leaves ƒ50 and ƒ40 to pay in spring.
pub const two_promises: List<Grant> = [(0, :wedding, :promise), (1, :apprenticeship, :promise)]

// The moves up to the start of the week `until`. Requests that aren't granted are put off. `sales`
// has the week of each sale. That and calling off come before the week's answers.
pub fn moves_for(
  grants: [Grant],
  until: Int,
  last_week: LastWeek = 6,
  sales: [Int] = [],
  called_off: [(Int, Plan)] = [],
) -> List<Move> {
  var game = Game(last_week), moves = List<Move>()
  for week in 0..until {
    for when in sales {
      if when == week { make(edit game, edit moves, :sell) }
    }

    for (when, plan) in called_off {
      if when == week { make(edit game, edit moves, :call_off(plan)) }
    }

    for (when, plan, answer) in grants {
      if when == week { make(edit game, edit moves, :answer(plan, answer)) }
    }

    for plan in game.household.plans_at(:asked) {
      make(edit game, edit moves, :answer(plan, :postpone))
    }

    make(edit game, edit moves, :go_on)
  }

  moves
}

fn make(edit game: Game, edit moves: List<Move>, move: Move) {
  expect game.allows(move)
  game.play(move)
  moves.push(move)
}

pub fn played(grants: [Grant], until: Int, last_week: LastWeek = 6, sales: [Int] = []) -> Game {
  replay(last_week, moves_for(grants, until, last_week, sales))
}

// A nine-dinner winter in which one request is promised and called off two weeks later, and another
// is promised as soon after that as it can be. Random players seldom do that to the later requests.
pub fn change_of_heart(first: Plan, second: Plan) -> List<Move> {
  regret = week_of(first) + 2
  grants: List<Grant> = [
    (week_of(first), first, :promise),
    (max(regret, week_of(second)), second, :promise),
  ]
  moves_for(grants, 10, last_week: 8, called_off: [(regret, first)])
}

fn week_of(request: Plan) -> Int {
  for week in 0..9 {
    if requests_in(week).has(request) { return week }
  }

  panic("every request is made")
}

pub fn every_move() -> List<Move> {
  var moves: List<Move> = [:go_on, :sell]
  for plan in Plan.all {
    for answer in Answer.all { moves.push(:answer(plan, answer)) }
    moves.push(:call_off(plan))
  }

  moves
}

// A random player who can call promises off keeps few until they're due, so half of them never do.
pub fn moves_of_player(seed: Int) -> List<Move> {
  every_move().filter(move => seed % 2 == 1 or move is not :call_off(_))
}

// A whole winter's moves, of which every second one may not be allowed. A player who picks evenly
// soon grants everything, so one with more reluctance is likelier to stall.
pub fn random_moves(seed: Int, last_week: LastWeek, reluctance: Int = 2) -> List<Move> {
  var rng = random.new(u64(seed)), plain = PlainWinter(last_week + 1), made = List<Move>()
  moves = moves_of_player(seed)
  while not plain.is_spring {
    allowed = moves.filter(move => plain.allows(move))
    stalling = allowed.filter(move => move is :go_on | :answer(_, :postpone))
    choices = if rng.below(reluctance + 1) == 0 { allowed } else { stalling }
    for move in [choices[rng.below(choices.size)], moves[rng.below(moves.size)]] {
      plain.play(move)
      made.push(move)
    }
  }

  made
}
