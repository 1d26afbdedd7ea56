// Helpers that play whole winters for the tests.
import random
import ./answers { Answer }
import ./game { Game, Move, replay }
import ./plain_winter { PlainWinter }
import ./plans { Plan, requests_in }

// How many dinners a winter has.
pub type Dinners = Int where 7 <= it <= 9

// The first dinner is 1, as it is on the page. `dinner` is before any move is made at it, and
// `end_of_dinner` is once its requests are answered, before the week passes.
pub type When = dinner(Int) | end_of_dinner(Int) | crash | spring

// Something that the player does.
pub type Decision =
  | promise(Plan, dinner: Int)
  | fund(Plan, dinner: Int)
  | call_off(Plan, dinner: Int)
  | sell(dinner: Int)

// One request rests on the bulb, and another on real coins.
pub const wedding_and_trade: List<Decision> = [
  :promise(:wedding, dinner: 1),
  :fund(:apprenticeship, dinner: 1),
]

// Those two are finished, and the crash takes the coach.
pub const wedding_trade_and_coach: List<Decision> =
  wedding_and_trade + [:promise(:coach, dinner: 3)]

// An eight-dinner winter with a bit of everything. A late yes ends Pieter's plan to go to sea,
// Wim's promise is backed with coins, and the crash takes the house, the dancing and the courtship.
pub const busy_winter: List<Decision> = [
  :promise(:wedding, dinner: 1),
  :promise(:apprenticeship, dinner: 2),
  :promise(:brother, dinner: 3),
  :fund(:brother, dinner: 4),
  :promise(:house, dinner: 5),
]

// Both are finished by the seventh dinner, which leaves ƒ50 and ƒ40 due in spring.
pub const two_promises: List<Decision> = [
  :promise(:wedding, dinner: 1),
  :promise(:apprenticeship, dinner: 2),
]

// Each of these brings arrangements down early, so that another of their sources can come too late.
pub const wedding_called_off: List<Decision> = [
  :promise(:wedding, dinner: 1),
  :call_off(:wedding, dinner: 2),
]

pub const trade_called_off: List<Decision> = [
  :promise(:apprenticeship, dinner: 1),
  :call_off(:apprenticeship, dinner: 2),
]

// Over nine dinners, this gives the account book every kind of line, and too many for one page.
pub const two_page_book: List<Decision> = two_promises + [
  :promise(:roof, dinner: 3),
  :promise(:brother, dinner: 3),
  :promise(:portrait, dinner: 4),
  :promise(:shop, dinner: 5),
  :promise(:coach, dinner: 5),
  :promise(:press, dinner: 6),
  :promise(:house, dinner: 8),
  :sell(dinner: 9),
  :sell(dinner: 9),
  :fund(:shop, dinner: 9),
  :fund(:coach, dinner: 9),
  :fund(:press, dinner: 9),
]

// A dinner's decisions are made in the order given, and then the requests that are still waiting
// are put off. Those that come after `when` are left out.
pub fn moves_until(when: When, decisions: [Decision] = [], dinners: Dinners = 7) -> List<Move> {
  var game = Game(dinners - 1), moves = List<Move>()
  for dinner in 1..=dinners {
    if when == :dinner(dinner) { return moves }
    for (its_dinner, move) in decisions.map(dinner_and_move) {
      if its_dinner == dinner { make(edit game, edit moves, move) }
    }

    for plan in game.household.plans_at(:asked) {
      make(edit game, edit moves, :answer(plan, :postpone))
    }

    if when == :end_of_dinner(dinner) { return moves }
    make(edit game, edit moves, :go_on)
  }

  expect when is :crash | :spring
  if when == :spring { make(edit game, edit moves, :go_on) }
  moves
}

fn dinner_and_move(decision: Decision) -> (Int, Move) {
  match decision {
    :promise(plan, dinner) => (dinner, :answer(plan, :promise))
    :fund(plan, dinner) => (dinner, :answer(plan, :fund))
    :call_off(plan, dinner) => (dinner, :call_off(plan))
    :sell(dinner) => (dinner, :sell)
  }
}

fn make(edit game: Game, edit moves: List<Move>, move: Move) {
  expect game.allows(move)
  game.play(move)
  moves.push(move)
}

pub fn game_at(when: When, decisions: [Decision] = [], dinners: Dinners = 7) -> Game {
  replay(dinners - 1, moves_until(when, decisions, dinners))
}

// The start of each dinner, then the crash, and then spring.
pub fn every_time(dinners: Dinners = 7) -> List<When> {
  List.filled_by(dinners, week => When.dinner(week + 1)) + [:crash, :spring]
}

// A nine-dinner winter in which one request is promised and called off two weeks later, and another
// is promised as soon after that as it can be. Random players seldom do that to the later requests.
pub fn change_of_heart(first: Plan, second: Plan) -> List<Move> {
  regret = dinner_of(first) + 2
  decisions: List<Decision> = [
    :promise(first, dinner: dinner_of(first)),
    :call_off(first, dinner: regret),
    :promise(second, dinner: max(regret, dinner_of(second))),
  ]
  moves_until(:spring, decisions, dinners: 9)
}

fn dinner_of(request: Plan) -> Int {
  for week in 0..9 {
    if requests_in(week).has(request) { return week + 1 }
  }

  panic("every request is made")
}

pub fn every_move() -> List<Move> {
  var moves: List<Move> = [:go_on, :sell]
  for plan in Plan.all {
    for answer in Answer.all { moves.push(:answer(plan, answer)) }
    moves.push(:call_off(plan))
  }

  moves
}

// A random player who can call promises off keeps few until the work is finished, so half of them
// never do.
pub fn moves_of_player(seed: Int) -> List<Move> {
  every_move().filter(move => seed % 2 == 1 or move is not :call_off(_))
}

// A whole winter's moves, of which every second one may not be allowed. A player who picks evenly
// soon grants everything, so one with more reluctance is likelier to stall.
pub fn random_moves(seed: Int, dinners: Dinners = 7, reluctance: Int = 2) -> List<Move> {
  var rng = random.new(u64(seed)), plain = PlainWinter(dinners), made = List<Move>()
  moves = moves_of_player(seed)
  while not plain.is_spring {
    allowed = moves.filter(move => plain.allows(move))
    stalling = allowed.filter(move => move is :go_on | :answer(_, :postpone))
    choices = if rng.below(reluctance + 1) == 0 { allowed } else { stalling }
    for move in [choices[rng.below(choices.size)], moves[rng.below(moves.size)]] {
      plain.play(move)
      made.push(move)
    }
  }

  made
}
