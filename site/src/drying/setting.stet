// When fluid may set. "Let it set" can appear under the finger that has just painted, so the fluid
// has to settle for two seconds first.
import icons { Icon }
import ../desk
import ../rules/week { Move }
import ../saves/saves

const settling_time = 2s

// The turns that had been taken when the wait last ran out. Only that game's fluid may set.
var settled_turns: List<Move>? = none
live is_settled = @settled_turns == desk.turns

var is_opening = true

task settle {
  run while saves.is_loaded
  restart on desk.turns

  // Fluid that's wet as the page opens needn't wait.
  if not @is_opening {
    // Another week can come to the same turns, and they have to settle again.
    @settled_turns = none
    await sleep(settling_time)
  }

  (@settled_turns, @is_opening) = (desk.turns, false)
}

// Sets the fluid if it has settled, and otherwise does nothing. That's judged by the newest save,
// since another window may have painted only just now.
pub fn let_dry_if_settled() {
  settled = @settled_turns
  saves.add_if(:let_dry, newest => settled == desk.turns_in(newest))
}

// This isn't `disabled` while the fluid settles, so that it can still take the focus.
pub view LetItSet(...button) {
  // A click comes at the end of a press, which may have begun too soon.
  var began_too_soon = false

  fn begin_press() { @began_too_soon = not @is_settled }

  fn end_press() {
    if not @began_too_soon { let_dry_if_settled() }
    @began_too_soon = false
  }

  <button
    class="fluid"
    aria-disabled={not @is_settled}
    on.pointerdown={begin_press()}
    on.keydown={if event.key is "Enter" | " " and not event.repeat { begin_press() }}
    on.click={end_press()}
    ...
  >
    <Icon name={icons.wind}/>"Let it set"
  </button>
}
