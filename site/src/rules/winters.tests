// Helpers that play whole winters for the tests.
import ./answers { Answer }
import ./game { Game, LastWeek, Move, replay }
import ./plans { Plan }

// The week in which to give an answer to a plan.
pub type Grant = (Int, Plan, Answer)

// The moves up to the start of the week `until`. Requests that aren't granted are put off.
pub fn moves_for(grants: [Grant], until: Int, last_week: LastWeek = 6) -> List<Move> {
  var game = Game(last_week), moves = List<Move>()
  for week in 0..until {
    for (when, plan, answer) in grants {
      if when == week { make(edit game, edit moves, :answer(plan, answer)) }
    }

    for plan in game.household.plans_at(:asked) {
      make(edit game, edit moves, :answer(plan, :postpone))
    }

    make(edit game, edit moves, :go_on)
  }

  moves
}

fn make(edit game: Game, edit moves: List<Move>, move: Move) {
  expect game.allows(move)
  game.play(move)
  moves.push(move)
}

pub fn played(grants: [Grant], until: Int, last_week: LastWeek = 6) -> Game {
  replay(last_week, moves_for(grants, until, last_week))
}
