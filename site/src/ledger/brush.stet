import icons { Icon }
import ../desk
import ../rules/register { Refusal }
import ../story/events { Event }

// A button that paints an event into the register, and says why if the fluid won't take.
pub view Brush(writes: Event, children: view()) {
  var refusal: Refusal? = none

  <button class="brush" on.click={@refusal = desk.paint(writes)}>
    <Icon name={icons.brush}/>
    <span>children()</span>
  </button>
  if @refusal is some(refusal) { <p class="refusal" role="alert">{explain(refusal)}</p> }
}

fn explain(refusal: Refusal) -> Text {
  match refusal {
    :still_wet => "Another correction is still wet."
    :already_dry => "That entry has been corrected, and has dried. Nothing will shift it now."
    :already_says_so => "The entry says that already."
    :impossible => "Nothing earlier in the book could have led to that."
    :would_undo(patch) => {
      text = desk.register.wording(patch.event).text
      "The fluid beads, and won’t take. It would undo a correction that has dried: “{text}”"
    }
  }
}
