// Where the clerk is in the register.
import ../rules/reading { Row }
import ../story/cast
import ../story/people { Person }

pub table Selection | label: Str {
  everything        | "All entries"
  correctable       | "Correctable"
}

pub var selection = Selection.everything
pub var person: Person? = none
pub var open_line: Size? = none

pub fn select(chosen: Selection) { @selection = chosen }

pub fn look_up(chosen: Person?) { @person = chosen }

pub fn toggle(at: Size) {
  @open_line = if @open_line == at { none } else { at }
}

pub action turn_to(at: Size) {
  restart if running

  (@selection, @person, @open_line) = (:everything, none, at)
  await next_draw()
  Window.focus("entry-{at}")
  Window.scroll_into_view("line-{at}")
}

pub fn shows(row: Row) -> Bool {
  events = [row.entry, row.underneath].filter_map(entry => entry)
  if @person is some(person) and not events.any(event => cast.concerned(event).has(person)) {
    return false
  }

  match @selection {
    // A blank line is left out, unless a reason has led to it.
    :everything => not events.is_empty() or @open_line == row.at
    :correctable => row.mark == :correctable
  }
}
