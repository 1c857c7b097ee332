// The game as it stands, which is the saved moves replayed through the rules.
import ./rules/queue
import ./rules/register { Refusal }
import ./rules/standing
import ./rules/visits
import ./rules/week { Move }
import ./saves/saves
import ./story/cast
import ./story/events { Event }
import ./story/town
import ./story/visitors

pub live game = week.replay(town.as_found(), cast.everyone, saves.moves)
pub live register = @game.register
pub live phase = @game.phase()
pub live visit = visits.caller(visitors.everyone, @game.today, @game.this_morning())
pub live promises = standing.judge(@game)
pub live stakes = standing.stakes(@game)
pub live pleas = queue.in_order(@game.pleas(), @visit?.person, @concerned, @stakes)

live concerned = @register.wet.map(wet => cast.concerned(wet.patch.event)) else []

pub live turns = turns_in(saves.moves)

// This changes with each turn, whichever tab it's taken in.
pub live turn = @turns.size

// Giving one's word or taking it back isn't a turn, so it leaves the clock and the page in place.
pub fn turns_in(moves: [Move]) -> List<Move> {
  moves.filter(move => move is not :give_word(_, _) | :take_back_word)
}

pub fn play(move: Move) {
  // Letting the fluid dry is left to drying/setting.stet, which knows when it may.
  proved require move != :let_dry

  saves.add_if(move, _ => true)
}

// Why the fluid wouldn't take, or none if it would.
pub fn refusal_of(event: Event) -> Refusal? {
  var trial = copy @game
  trial.play(:paint(event)) catch refusal { return refusal }
  none
}

// Returns false if the fluid wouldn't take.
pub fn paint(event: Event) -> Bool {
  if refusal_of(event) is not none { return false }
  play(:paint(event))
  true
}
