import icons { Icon }
import ../desk
import ../rules/dates
import ../rules/register { Refusal }
import ../story/events { Event }

// A button that paints an event into the register. If the fluid won't take, it says why beforehand,
// and a press only has that read out.
pub view Brush(id: HtmlName, writes: Event, children: view()) {
  var was_refused = false
  live refusal = desk.refusal_of(writes)

  <button
    class="brush"
    class.refused={@refusal is not none}
    aria-describedby={if @refusal is not none { id } else { none }}
    on.click={@was_refused = not desk.paint(writes)}
  >
    <Icon name={if @refusal is none { icons.brush } else { icons.ban }}/>
    <span>children()</span>
  </button>
  if @refusal is some(refusal) {
    <p id={id} key={@was_refused} class="refusal" role={if @was_refused { "alert" } else { none }}>
      "The fluid won’t take. {explain(refusal)}"
    </p>
  }
}

fn explain(refusal: Refusal) -> Text {
  match refusal {
    :still_wet => "Another correction is still wet."
    :already_dry => "That entry has been corrected, and has dried. Nothing will shift it now."
    :already_says_so => "The entry says that already."
    :impossible => "Nothing earlier in the book could have led to that."
    :would_undo(patch) => {
      year = dates.year(desk.register.book[patch.at].date)
      text = desk.register.wording(patch.event).text
      "It would undo the entry of {year}, which has dried: “{text}”"
    }
  }
}
