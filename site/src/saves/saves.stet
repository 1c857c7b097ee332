// What the browser keeps: the moves that have been made, and the tick in "Keep it wet".
import storage
import ../rules/saving { Saved }
import ../rules/week { Move }
import ./older_saves

const game_key = "withy-cross"
const kept_wet_key = "withy-cross-kept-wet"

// Only the area :unsent outlasts a crash.
live saved = storage.slot(game_key, older_saves.stranded else Saved(), area: :unsent)

// This is saved, so that a reload or another tab can't dry what the player is keeping wet.
live kept_wet = storage.slot(kept_wet_key, false, area: :unsent)

pub var is_loaded = false
pub live moves = @saved.value.moves
pub live is_kept_wet = @kept_wet.value

pub live is_unreadable =
  @saved.is_unreadable or (@saved.found is none and older_saves.stranded is none)

task load {
  // What a crash took is put back from the disk as the page opens, and a later read of the disk
  // waits its turn behind that. A disk that never answers mustn't stop the game.
  await race(() => { _ = await Storage.get_file(game_key) }, () => await sleep(5s))

  older_saves.carry_game_over(game_key)
  if older_saves.carry_over(kept_wet_key) == "true" { keep_wet(true) }

  // The slots would hear of that only after the first draw, where it would look like a move.
  @saved.read_again()
  @kept_wet.read_again()

  // A reload can cut short the last move's copy to the disk. Saving anything copies it all again.
  if @saved.found is not none { keep_wet(@is_kept_wet) }

  @is_loaded = true
}

// Adds a move if the newest saved moves allow it. Another window may have added to them just now.
pub fn add_if(move: Move, allows: pure fn([Move]) -> Bool) {
  @saved.change(it => if allows(it.moves) { it.add(move) })
}

pub fn keep_wet(is_kept: Bool) { @kept_wet.set(is_kept) }

// Forgets the game that has these moves. Another tab may have begun a newer one, which is kept.
pub fn begin_again(finished: [Move]) {
  @saved.change(it => if it.moves == finished { it = Saved() })
  if not @moves.is_empty() { return }

  // No copy is left to come back. A browser that won't save may still let one be removed.
  older_saves.forget_stranded()
  _ = Storage.set(:local, game_key, none)
  if @saved.has_failed { _ = Storage.set(:unsent, game_key, none) }
}
