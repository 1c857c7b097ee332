// How one entry leads to another. A book lists all that each of its lines could say, and a history
// is what they do say.
import ../story/events { Event }
import ./dates { Date }

// Something that has to be true of the earlier entries for an event to happen.
pub type Cause = given(Event) | either(Event, Event) | unless(Event)

pub data Wording { event: Event, causes: List<Cause>, text: Text }
pub data Line { date: Date, wordings: List<Wording> }

// There's one entry for each line of the book, which is none if the line is blank.
pub type History = List<Event?>

pub fn line(date: Date, wordings: List<Wording>) -> Line { Line { date, wordings } }

pub fn says(event: Event, causes: List<Cause>, text: Str) -> Wording {
  Wording { event, causes, text }
}

pub fn Cause.holds(self, earlier: [Event?]) -> Bool {
  match self {
    :given(event) => earlier.has(some(event))
    :either(one, other) => earlier.has(some(one)) or earlier.has(some(other))
    :unless(event) => not earlier.has(some(event))
  }
}

// The other claims lean on `can_follow` and `allows`, so this spells them out afresh.
spec fn has_its_causes(wording: Wording, earlier: [Event?]) -> Bool {
  every cause in wording.causes {
    match cause {
      :given(needed) => any entry in earlier { entry == needed }
      :either(one, other) => any entry in earlier { entry == one or entry == other }
      :unless(barred) => every entry in earlier { entry != barred }
    }
  }
}

pub fn Wording.can_follow(self, earlier: [Event?]) -> Bool {
  claim result == has_its_causes(self, earlier)

  @causes.all(cause => cause.holds(earlier))
}

// Whether the event belongs on this line, and has all its causes among the earlier entries.
pub fn Line.allows(self, event: Event, earlier: [Event?]) -> Bool {
  claim result
    == any wording in @wordings { wording.event == event and has_its_causes(wording, earlier) }

  @wordings.any(wording => wording.event == event and wording.can_follow(earlier))
}

pub spec fn has_wording(line: Line, event: Event) -> Bool {
  any wording in line.wordings { wording.event == event }
}

// Nothing has happened without its causes.
pub spec fn is_sound(book: [Line], history: [Event?]) -> Bool {
  history.size == book.size and every i in 0..book.size {
    if history[i] is some(event) { book[i].allows(event, history[..i]) }
  }
}

// The entry is the first of the line's wordings whose causes hold, or blank if there's no such.
pub spec fn is_first_choice(line: Line, entry: Event?, earlier: [Event?]) -> Bool {
  match entry {
    none => every wording in line.wordings { not wording.can_follow(earlier) }
    some(event) => any i in 0..line.wordings.size {
      line.wordings[i].event == event
        and line.wordings[i].can_follow(earlier)
        and every j in 0..i { not line.wordings[j].can_follow(earlier) }
    }
  }
}

// No line is blank while something could have happened on it.
pub spec fn is_complete(book: [Line], history: [Event?]) -> Bool {
  history.size == book.size and every i in 0..book.size {
    if history[i] is none {
      every wording in book[i].wordings { not wording.can_follow(history[..i]) }
    }
  }
}

// The past is stubborn, so a line keeps its entry for as long as the causes hold. Otherwise it
// takes the first wording that can follow, or goes blank.
fn Line.choose_entry(self, entry: Event?, earlier: [Event?]) -> Event? {
  claim if entry is some(event) { (result == entry) == @allows(event, earlier) }
  claim if result is some(event) { @allows(event, earlier) }
  claim if result is none {
    every wording in @wordings { not wording.can_follow(earlier) }
  }

  claim if entry is none or result != entry { is_first_choice(self, result, earlier) }

  if entry is some(event) and @allows(event, earlier) { return entry }
  @wordings.first_where(wording => wording.can_follow(earlier))?.event
}

// What happens if nobody interferes.
pub fn original(book: [Line]) -> History {
  claim is_sound(book, result) and is_complete(book, result)
  claim every i in 0..book.size { is_first_choice(book[i], result[i], result[..i]) }

  var entries = History()
  for next in book { entries.push(next.choose_entry(none, entries)) }
  entries
}

// Puts an event on one line, and works out all the later lines again.
pub fn rewrite(book: [Line], history: [Event?], at: Size, event: Event) -> History {
  proved require is_sound(book, history)
  proved require at < book.size and book[at].allows(event, history[..at])
  claim is_sound(book, result)
  claim result[..at] == history[..at] and result[at] == some(event)

  // A later event survives if its causes do, and only then.
  claim every i in at + 1..book.size {
    if history[i] is some(later) {
      (result[i] == history[i]) == book[i].allows(later, result[..i])
    }
  }

  // A line that was blank, or has lost its event, is filled afresh.
  claim every i in at + 1..book.size {
    if history[i] is none or result[i] != history[i] {
      is_first_choice(book[i], result[i], result[..i])
    }
  }

  claim if is_complete(book, history) { is_complete(book, result) }

  var entries: History = history[..at]
  entries.push(event)
  for i in at + 1..book.size { entries.push(book[i].choose_entry(history[i], entries)) }
  entries
}
