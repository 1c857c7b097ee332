// Where the clerk is in the register.
import page
import ../desk
import ../rules/reading { Row }
import ../story/cast
import ../story/events { Event }
import ../story/people { Person }

pub table Selection | label: Str {
  everything        | "All entries"
  correctable       | "Correctable"
  wet               | "Wet"
}

pub var selection = Selection.everything
pub var person: Person? = none
pub var open_line: Size? = none

pub live selections = Selection.all.filter(it => it != :wet or desk.phase == :wet)

// After each move, the book falls open at the line that matters now.
task follow_the_game {
  restart on desk.turn

  at = line_in_question()
  @person = none
  @selection = if desk.phase == :wet { :wet } else { :everything }
  @open_line = if desk.phase == :open { at } else { none }
  await next_draw()
  bring_to_top(at else 0)
}

fn line_in_question() -> Size? {
  match desk.phase {
    :open => desk.visit.map(visit => desk.register.line_of(visit.asks))
    :closed => desk.game.diary.last()?.correction?.at
    :wet | :over => none
  }
}

// This scrolls only the book, so that a phone's screen stays on the counter.
fn bring_to_top(at: Size) {
  list = page.rect("#lines") else return
  line = page.rect("#line-{at}") else list
  Window.scroll("pages", 0, (line.y - list.y).to_int_clamped(0, 100_000))
}

pub fn select(chosen: Selection) { @selection = chosen }

pub fn choose_person(chosen: Person?) { @person = chosen }

pub fn toggle(at: Size) {
  @open_line = if @open_line == at { none } else { at }
}

// Opens the line that has this event, or would have.
pub action turn_to(event: Event) {
  restart if running

  at = desk.register.line_of(event)
  (@selection, @person, @open_line) = (:everything, none, at)
  await next_draw()
  Window.focus("entry-{at}")
  Window.scroll_into_view("line-{at}")
}

pub fn shows(row: Row) -> Bool {
  events = [row.entry, row.underneath].filter_map(entry => entry)
  if @person is some(person) and not events.any(event => cast.concerned(event).has(person)) {
    return false
  }

  match @selection {
    // A blank line is left out, unless a reason has led to it.
    :everything => not events.is_empty() or @open_line == row.at
    :correctable => row.mark == :correctable
    :wet => row.mark is :wet_patch | :rewritten
  }
}
