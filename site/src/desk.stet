// The state of the game: the moves that have been made, and how far the fluid has dried.
import json
import storage
import ./older_saves
import ./rules/queue
import ./rules/register { Refusal }
import ./rules/saving { Saved }
import ./rules/standing
import ./rules/visits
import ./rules/week { Move }
import ./story/cast
import ./story/events { Event }
import ./story/town
import ./story/visitors

const game_key = "withy-cross"
const kept_wet_key = "withy-cross-kept-wet"

// An older page's game, if the browser wouldn't let it be carried over. Play goes on from there.
var stranded_text: Text? = none

live stranded: Saved? = match @stranded_text {
  some(text) => json.try_decode<Saved>(text)
  none => Saved()
}

// Only the area :unsent outlasts a crash.
live saved = storage.slot(game_key, @stranded else Saved(), area: :unsent)

pub var is_loaded = false
pub live is_save_unreadable = @saved.is_unreadable or (@saved.found is none and @stranded is none)
pub live moves = @saved.value.moves
pub live game = week.replay(town.as_found(), cast.everyone, @moves)
pub live register = @game.register
pub live phase = @game.phase()
pub live visit = visits.caller(visitors.everyone, @game.today, @game.this_morning())
pub live promises = standing.judge(@game)
pub live at_stake = standing.at_stake(@game)
pub live pleas = queue.in_order(@game.pleas(), @visit?.person, @concerned, @at_stake)

live concerned = @register.wet.map(wet => cast.concerned(wet.patch.event)) else []

pub live turns = turns_in(@moves)

// This changes with each turn, whichever tab it's taken in.
pub live turn = @turns.size

// This is saved, so that a reload or another tab can't dry what the player is keeping wet.
live kept_wet = storage.slot(kept_wet_key, false, area: :unsent)
pub live is_kept_wet = @kept_wet.value

// Giving one's word or taking it back isn't a turn, so it leaves the clock and the page in place.
pub fn turns_in(played: [Move]) -> List<Move> {
  played.filter(move => move is not :give_word(_, _) | :take_back_word)
}

task load {
  // What a crash took is put back from the disk as the page opens, and a later read of the disk
  // waits its turn behind that. A disk that never answers mustn't stop the game.
  await race(() => { _ = await Storage.get_file(game_key) }, () => await sleep(5s))

  @stranded_text = older_saves.carry_over(game_key)
  if older_saves.carry_over(kept_wet_key) == "true" { keep_wet(true) }

  // The slots would hear of that only after the first draw, where it would look like a move.
  @saved.read_again()
  @kept_wet.read_again()

  // A reload can cut short the last move's copy to the disk. Saving anything copies it all again.
  if @saved.found is not none { keep_wet(@is_kept_wet) }

  @is_loaded = true
}

pub fn keep_wet(is_kept: Bool) { @kept_wet.set(is_kept) }

pub fn play(move: Move) {
  // Letting the fluid dry is left to drying/setting.stet, which knows when it may.
  proved require move != :let_dry

  play_if(move, _ => true)
}

// Makes a move if the newest saved moves allow it. Another window may have added to them just now.
pub fn play_if(move: Move, allows: pure fn([Move]) -> Bool) {
  @saved.change(it => if allows(it.moves) { it.add(move) })
}

// Forgets the game that has these moves. Another tab may have begun a newer one, which is kept.
pub fn begin_again(finished: [Move]) {
  @saved.change(it => if it.moves == finished { it = Saved() })
  if not @moves.is_empty() { return }

  // No copy is left to come back. A browser that won't save may still let one be removed.
  @stranded_text = none
  _ = Storage.set(:local, game_key, none)
  if @saved.has_failed { _ = Storage.set(:unsent, game_key, none) }
}

// Why the fluid wouldn't take, or none if it would.
pub fn refusal_of(event: Event) -> Refusal? {
  var trial = copy @game
  trial.play(:paint(event)) catch refusal { return refusal }
  none
}

// Returns false if the fluid wouldn't take.
pub fn paint(event: Event) -> Bool {
  if refusal_of(event) is not none { return false }
  play(:paint(event))
  true
}
