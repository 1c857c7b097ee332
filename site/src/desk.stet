// The state of the game.
import ./rules/week { Move }
import ./story/town

var moves: List<Move> = []

pub live game = week.replay(town.as_found(), @moves)
pub live register = @game.register
