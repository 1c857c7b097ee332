// The clock by which wet fluid sets if it's left alone.
import ../desk
import ../papers
import ../saves/saves
import ./last_used
import ./setting

// A correction that changes more lives takes longer to dry, so that there's just time to hear them.
const least_drying_seconds = 30
const seconds_per_plea = 15

var seconds_dried = 0
pub live drying_seconds = least_drying_seconds + seconds_per_plea * desk.pleas.size
pub live seconds_left = @drying_seconds - @seconds_dried

task dry_slowly {
  run while saves.is_loaded and desk.phase == :wet
  restart on desk.turns

  @seconds_dried = 0
  while @seconds_left > 0 {
    await sleep(1s)

    // Nothing should become permanent while the player is looking elsewhere.
    is_watching = last_used.is_this_window and Window.is_visible() and papers.in_hand is none
    if is_watching and not saves.is_kept_wet { @seconds_dried += 1 }
  }

  setting.let_dry_if_settled()
}
