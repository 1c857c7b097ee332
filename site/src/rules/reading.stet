// The register as the clerk reads it: what each line says, and why.
import ../story/events { Event }
import ./dates { Date }
import ./history { Cause, Wording, original }
import ./register { Patch, Register, will_take }

pub type Mark =
  | plain
  | correctable
  | wet_patch
  | rewritten  // The wet patch has changed this later line.
  | dry_patch

// `underneath` is what the line says under any wet fluid.
pub data Row { key at: Size, date: Date, entry: Event?, underneath: Event?, mark: Mark }

// An earlier event that a line depends on, by its having happened or by its not having.
pub data Reason { key event: Event, has_happened: Bool }

pub fn rows(register: Register) -> List<Row> {
  // Every line is there, in order, with what it says now and what it says under the fluid.
  claim result.size == register.book.size
  claim every at, row in result {
    row.at == at
      and row.date == register.book[at].date
      and row.entry == register.entries()[at]
      and row.underneath == register.ink[at]
  }

  // Just the lines that the fluid changes are marked as wet, and just the dry ones as dry.
  claim every row in result {
    (row.mark is :wet_patch | :rewritten) == (row.entry != row.underneath)
  }

  claim every row in result {
    (row.mark == :dry_patch) == any dry in register.dried { dry.at == row.at }
  }

  // The page offers other wordings only where it sees this mark, so none that would take is hidden.
  claim every row in result {
    every event: Event {
      if will_take(register, Patch { at: row.at, event }) { row.mark == :correctable }
    }
  }

  var all = List<Row>()
  for at, entry in register.entries() {
    date = register.book[at].date
    all.push(Row { at, date, entry, underneath: register.ink[at], mark: mark(register, at) })
  }

  all
}

fn mark(register: Register, at: Size) -> Mark {
  if register.is_dry(at) { return :dry_patch }
  if register.wet is some(wet) {
    if wet.patch.at == at { return :wet_patch }
    if wet.entries[at] != register.ink[at] { return :rewritten }
  }

  if register.alternatives(at).is_empty() { :plain } else { :correctable }
}

// Why a line says what it does, or why it's blank.
pub fn reasons(register: Register, at: Size) -> List<Reason> {
  entries = register.entries()
  entry = entries[at]
  causes = match entry {
    some(event) =>
      register.wording(event).causes + lacking(passed_over(register, at, event), entries)
    none => lacking(register.book[at].wordings, entries)
  }

  var events = Set<Event>()
  for cause in causes {
    match cause {
      :given(event) | :unless(event) => events.add(event)
      :either(one, other) => {
        for event in [one, other] {
          if entry is none or entries.has(some(event)) { events.add(event) }
        }
      }
    }
  }

  events.keys().map(event => Reason { event, has_happened: entries.has(some(event)) })
}

fn lacking(wordings: [Wording], entries: [Event?]) -> List<Cause> {
  wordings.flat_map(wording => wording.causes).filter(cause => not cause.holds(entries))
}

// The wordings that an event is on its line for want of. There are none if the event needed a cause
// that the town didn't always have, since that cause is then reason enough.
fn passed_over(register: Register, at: Size, event: Event) -> List<Wording> {
  if not register.wording(event).can_follow(original(register.book)) { return [] }

  wordings = register.book[at].wordings
  place = wordings.find_where(it => it.event == event) else panic("an entry is on its own line")
  ahead = wordings[..place]

  // If one of them could have happened, this event is the clerk's own choice.
  if ahead.any(it => it.can_follow(register.entries())) { [] } else { ahead }
}
