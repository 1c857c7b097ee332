// What a correction costs the people who plead, and whether another could make it up to them.
import ../story/events { Event }
import ../story/people { Person }
import ./history { rewrite }
import ./lives { Life, Memory, Plea }
import ./register { Register, will_take }

// A happy memory that the fluid takes from someone, or an unhappy one that it gives them.
pub data Loss { person: Person, memory: Memory }

pub spec fn is_told_in(plea: Plea, loss: Loss) -> Bool {
  loss.person == plea.person
    and ((loss.memory.joy > 0 and plea.before.memories.has(loss.memory))
      or (loss.memory.joy < 0 and plea.after.memories.has(loss.memory)))
}

pub fn told_in_any(pleas: [Plea]) -> List<Loss> {
  claim every loss: Loss {
    result.has(loss) == pleas.any(plea => is_told_in(plea, loss))
  }

  pleas.flat_map(told_in)
}

pub fn told_in(plea: Plea) -> List<Loss> {
  claim every loss: Loss { result.has(loss) == is_told_in(plea, loss) }

  taken = plea.before.memories.filter(item => item.joy > 0)
  given = plea.after.memories.filter(item => item.joy < 0)
  (taken + given).map(memory => Loss { person: plea.person, memory })
}

pub fn Loss.is_put_right(self, cast: [Life], history: [Event?]) -> Bool {
  claim result
    == (history.has(some(@memory.event)) == (@memory.joy > 0) and every life in cast {
      every item in life.memories {
        if item.event == @memory.event { life.whereabouts(history) is :in_town | :away }
      }
    })

  event = @memory.event
  history.has(some(event)) == (@memory.joy > 0)
    and cast.all(life => not life.can_remember(event) or life.is_alive(history))
}

pub spec fn is_mended_by(event: Event, loss: Loss, cast: [Life], register: Register) -> Bool {
  patch = register.patch_for(event)
  will_take(register, patch)
    and loss.is_put_right(cast, rewrite(register.book, register.ink, patch.at, event))
}

// The same, once the wet fluid has dried. This reads the wet register, since a claim on a type that
// built the dry one would have to assume that there's room for one more dry correction.
pub spec fn is_mended_once_dry(event: Event, loss: Loss, cast: [Life], register: Register) -> Bool {
  wet = register.wet else return false
  at = register.line_of(event)
  if at == register.book.size or not register.book[at].allows(event, wet.entries[..at]) {
    return false
  }

  later = rewrite(register.book, wet.entries, at, event)
  wet.entries[at] != some(event)
    and every dry in register.dried + [wet.patch] {
      dry.at != at and later[dry.at] == some(dry.event)
    }
    and loss.is_put_right(cast, later)
}

// Whether one correction that would take would put it right.
pub fn Loss.has_remedy(self, cast: [Life], register: Register) -> Bool {
  claim result == any event: Event { is_mended_by(event, self, cast, register) }

  for at, event in Event.all {
    invariant every tried: Event {
      if Int(tried) < at { not is_mended_by(tried, self, cast, register) }
    }

    entries = register.preview(register.patch_for(event)) catch _ { continue }
    if @is_put_right(cast, entries) { return true }
  }

  false
}
