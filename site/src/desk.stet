// The state of the game: the moves that have been made, and how far the fluid has dried.
import storage
import ./rules/lives
import ./rules/register { Refusal }
import ./rules/saving { Saved }
import ./rules/visits
import ./rules/week { Move }
import ./story/cast
import ./story/events { Event }
import ./story/town
import ./story/visitors

// A correction that changes more lives takes longer to dry, so that there's just time to hear them.
const least_drying_seconds = 30
const seconds_per_plea = 15

live saved = storage.slot("withy-cross", Saved())

pub live is_save_unreadable = @saved.is_unreadable
pub live moves = @saved.value.moves
pub live game = week.replay(town.as_found(), @moves)
pub live register = @game.register
pub live phase = @game.phase()
pub live visit = visits.caller(visitors.everyone, @game.today, @game.this_morning())

// The visitor is at the counter already, and those in the corrected entry are next to arrive.
pub live pleas = lives.pleas(cast.everyone, @register.ink, @register.entries())
  .sorted_by(plea => (plea.person != @visit?.person, not @first_concerned.has(plea.person)))

live first_concerned = @register.wet.map(wet => cast.concerned(wet.patch.event)) else []

// This changes with each move, whichever tab it's made in.
pub live turn = @moves.size

// This is saved, so that a reload or another tab can't dry what the player is keeping wet.
live kept_wet = storage.slot("withy-cross-kept-wet", false)
pub live is_kept_wet = @kept_wet.value

pub var is_rereading_letter = false
var seconds_dried = 0
pub live drying_seconds = least_drying_seconds + seconds_per_plea * @pleas.size
pub live seconds_left = @drying_seconds - @seconds_dried

task dry_slowly {
  run while @phase == :wet
  restart on @turn

  @seconds_dried = 0
  while @seconds_left > 0 {
    await sleep(1s)

    // Nothing should become permanent while the player is looking elsewhere.
    is_watching = Window.is_visible() and not @is_rereading_letter
    if is_watching and not @is_kept_wet { @seconds_dried += 1 }
  }

  play(:let_dry)
}

pub fn keep_wet(is_kept: Bool) { @kept_wet.set(is_kept) }

pub fn reread_letter(is_reading: Bool) { @is_rereading_letter = is_reading }

pub fn play(move: Move) { @saved.change(it => it.add(move)) }

// Forgets the game that has these moves. Another tab may have begun a newer one, which is kept.
pub fn begin_again(finished: [Move]) {
  @saved.change(it => if it.moves == finished { it = Saved() })
}

// Returns why the fluid wouldn't take, or none if it did.
pub fn paint(event: Event) -> Refusal? {
  var trial = copy @game
  trial.play(:paint(event)) catch refusal { return refusal }
  play(:paint(event))
  none
}
