// What the week came to.
import ../story/events { Event }
import ../story/people { Person }
import ./lives { Life }
import ./week { Week }

pub fn count_changed(before: [Event?], after: [Event?]) -> Int {
  require before.size == after.size

  var changed = 0
  for at, entry in before {
    if entry != after[at] { changed += 1 }
  }

  changed
}

// The people who were alive at some moment of the week, but neither before it nor after.
pub fn glimpsed(cast: [Life], found: [Event?], week: Week) -> List<Person> {
  seen = week.wiped + week.diary.map(day => day.evening)
  cast
    .filter(life => not life.is_alive(found) and not life.is_alive(week.register.ink))
    .filter(life => seen.any(history => life.is_alive(history)))
    .map(life => life.person)
}
