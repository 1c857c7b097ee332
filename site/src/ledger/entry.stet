// One line of the register, which opens to show its causes and what else it could say.
import icons { Icon }
import ../desk
import ../rules/dates
import ../rules/reading { Reason, Row }
import ../story/cast
import ../story/events { Event }
import ./bookmark
import ./brush { Brush }

fn text_of(entry: Event?) -> Text {
  if entry is some(event) { desk.register.wording(event).text } else { "Nothing happens." }
}

// On Sunday a line may still have another wording, but the bottle is empty.
fn invites_correction(row: Row) -> Bool { row.mark == :correctable and desk.phase != :over }

pub view Entry(row: Row) {
  live is_open = bookmark.open_line == row.at

  <li id="line-{row.at}" class="entry mark-{row.mark.name}">
    <button
      id="entry-{row.at}"
      class="plain"
      aria-expanded={@is_open}
      on.click={bookmark.toggle(row.at)}
    >
      <span class="date"><b>"{dates.year(row.date)}"</b>" "{dates.day_and_month(row.date)}</span>
      <span class="wording">
        if row.underneath != row.entry and row.underneath is not none {
          <del>{text_of(row.underneath)}</del>
        }
        <span class="words" class.blank={row.entry is none}>{text_of(row.entry)}</span>
      </span>
      if invites_correction(row) {
        <span class="tag"><Icon name={icons.brush}/>"correct"</span>
      }
      if row.mark == :dry_patch { <span class="tag"><Icon name={icons.lock}/>"dry"</span> }
    </button>
    if @is_open { <Details row={row}/> }
  </li>
}

view Details(row: Row) {
  live reasons = reading.reasons(desk.register, row.at)
  live names = row.entry.map(event => cast.concerned(event).map(it => it.full_name())) else []

  <div class="details">
    if row.mark == :correctable { <Alternatives at={row.at}/> }
    if row.mark == :dry_patch { <p>"This has dried, and can never be changed."</p> }
    if @reasons.is_empty() {
      <p class="aside">"Nothing earlier in the book brought this about."</p>
    } else {
      <h3>"Because"</h3>
      <ul class="reasons">
        for reason in @reasons { <Because reason={reason}/> }
      </ul>
    }
    if not @names.is_empty() {
      <p class="aside names">"On the record of {@names.join(", ")}."</p>
    }
  </div>
}

view Alternatives(at: Size) {
  match desk.phase {
    :open => {
      <h3>"Paint over it, and write"</h3>
      for other in desk.register.alternatives(at) key other.event {
        <Brush id="brush-{other.event.name}" writes={other.event}>{other.text}</Brush>
      }
    }
    :wet => <p>"Another correction is still wet. Wipe that off, and you can try this."</p>
    :closed => <p>"The bottle is put away until the morning."</p>
    :over => <p>"The bottle is empty."</p>
  }
}

view Because(reason: Reason) {
  at = desk.register.line_of(reason.event)
  year = dates.year(desk.register.book[at].date)

  <li>
    <button class="plain" on.click={bookmark.turn_to(reason.event)}>
      <b>
        if reason.has_happened { "{year}: " } else { "{year}, never happened: " }
      </b>
      <span>{text_of(reason.event)}</span>
    </button>
  </li>
}
