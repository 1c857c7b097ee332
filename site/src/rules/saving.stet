// A game as it's saved, which is a list of moves that only grows.
import json { Json }
import ./week { Move }

pub type Saved { pub readonly moves: List<Move> = [] }
  // No move is ever taken back or changed.
  claim every method {
    @moves.size >= old @moves.size and @moves[..old @moves.size] == old @moves
  }

pub Saved is Json

pub fn Saved.new() -> Saved { Saved {} }

pub fn Saved.add(edit self, move: Move) {
  claim @moves == old @moves + [move]

  @moves.push(move)
}
