// The page keeps only the moves that were made, and works out the game from them.
import ./rules/game { Move, replay }
import ./rules/outlook { outlooks_of }

var moves: List<Move> = []

pub live winter = replay(6, @moves)
pub live household = @winter.household
pub live outlooks = outlooks_of(@household)
pub live last_move: Move? = @moves.last()

pub fn play(move: Move) {
  if @winter.allows(move) { @moves.push(move) }
}
