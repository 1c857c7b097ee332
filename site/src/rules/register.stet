// The register on the clerk's desk, and the three things that can be done to it: painting over an
// entry, wiping the fluid off, and letting it dry.
import ../story/events { Event }
import ./history {
  History, Line, Wording, has_wording, is_complete, is_first_choice, is_sound, rewrite,
}

// A dab of fluid on one line, with a new event written on it.
pub data Patch { at: Size, event: Event }

// A patch that hasn't dried, and the history that follows from it.
pub data Wet { patch: Patch, entries: History }

pub type Refusal =
  | still_wet
  | already_dry
  | already_says_so
  | impossible
  // The correction would take away a cause of this dry one.
  | would_undo(Patch)

pub spec fn is_in_order(book: [Line]) -> Bool {
  every later in 0..book.size {
    every earlier in 0..later { book[earlier].date <= book[later].date }
  }
}

fn Patch.shows_in(self, entries: [Event?]) -> Bool {
  @at < entries.size and entries[@at] == some(@event)
}

pub type Register {
  pub readonly book: List<Line>,
  // The entries as they are under any wet fluid.
  pub readonly ink: History,
  pub readonly dried: List<Patch> = [],
  pub readonly wet: Wet? = none,
}
  claim is_in_order(@book)
  // No event is ever on the page without its causes.
  claim is_sound(@book, @ink)
  claim if @wet is some(wet) {
    is_sound(@book, wet.entries)
      and wet.patch.shows_in(wet.entries)
      and not wet.patch.shows_in(@ink)
  }
  // No line is ever blank if the causes of one of its events hold.
  claim is_complete(@book, @ink)
  claim if @wet is some(wet) { is_complete(@book, wet.entries) }
  // A dry correction is permanent. Not even a wet one can hide it.
  claim every patch in @dried { patch.shows_in(@ink) }
  claim if @wet is some(wet) {
    every patch in @dried { patch.shows_in(wet.entries) }
  }

pub fn Register.new(lines: [Line]) -> Register {
  claim is_permutation(result.book, lines)
  claim result.dried.is_empty() and result.wet is none
  claim every i in 0..lines.size {
    is_first_choice(result.book[i], result.ink[i], result.ink[..i])
  }

  book = lines.sorted_by(line => line.date)
  Register { ink: history.original(book), book }
}

// The entries as they read now.
pub fn Register.entries(self) -> [Event?] {
  claim if @wet is some(wet) { result == wet.entries } else { result == @ink }

  if @wet is some(wet) { wet.entries } else { @ink }
}

pub fn Register.is_dry(self, at: Size) -> Bool { @dried.any(patch => patch.at == at) }

fn Register.is_possible(self, patch: Patch) -> Bool {
  patch.at < @book.size and @book[patch.at].allows(patch.event, @ink[..patch.at])
}

// An event that isn't in the book is placed past its end, where `paint` refuses it.
pub fn Register.line_of(self, event: Event) -> Size {
  claim result <= @book.size
  claim result == @book.size or has_wording(@book[result], event)
  claim every i in 0..result { not has_wording(@book[i], event) }

  @book.find_where(line => line.wordings.any(wording => wording.event == event)) else @book.size
}

pub fn Register.patch_for(self, event: Event) -> Patch {
  claim result.event == event and result.at == @line_of(event)

  Patch { at: @line_of(event), event }
}

pub fn Register.wording(self, event: Event) -> Wording {
  claim result.event == event and any line in @book { line.wordings.has(result) }

  for line in @book {
    if line.wordings.first_where(it => it.event == event) is some(found) { return found }
  }

  panic("the event isn't in the book")
}

// The other things that a line could say, given all that came before it.
pub fn Register.alternatives(self, at: Size) -> List<Wording> {
  // The clerk is offered every correction that would take, and nothing on a line that's dry.
  claim every event: Event {
    if will_take(self, Patch { at, event }) {
      any other in result { other.event == event }
    }
  }

  claim every other in result {
    @book[at].allows(other.event, @ink[..at])
      and @ink[at] != some(other.event)
      and every dry in @dried { dry.at != at }
  }

  if @is_dry(at) { return [] }
  @book[at].wordings.filter(other => @ink[at] != other.event and other.can_follow(@ink[..at]))
}

// A correction is refused only for these reasons.
pub spec fn will_take(register: Register, patch: Patch) -> Bool {
  Patch { at, event } = patch
  register.wet is none
    and at < register.book.size
    and register.book[at].allows(event, register.ink[..at])
    and register.ink[at] != some(event)
    and every dry in register.dried {
      dry.at != at and rewrite(register.book, register.ink, at, event)[dry.at] == some(dry.event)
    }
}

pub fn Register.paint(edit self, patch: Patch) {
  claim succeeds == will_take(old self, patch)

  // The reason that it gives is true.
  claim if fails :still_wet { @wet is not none }
  claim if fails :already_dry {
    any dry in @dried { dry.at == patch.at }
  }

  claim if fails :already_says_so { @ink[patch.at] == some(patch.event) }
  claim if fails :impossible {
    patch.at >= @book.size or not @book[patch.at].allows(patch.event, @ink[..patch.at])
  }

  claim if fails :would_undo(dry) {
    @dried.has(dry) and rewrite(@book, @ink, patch.at, patch.event)[dry.at] != some(dry.event)
  }

  claim if fails { identical(self, old self) }
  claim identical(@book, old @book) and @ink == old @ink and @dried == old @dried
  claim if succeeds { @entries()[patch.at] == some(patch.event) }
  claim if succeeds { @wet?.patch == patch }
  claim if succeeds { @entries() == rewrite(@book, @ink, patch.at, patch.event) }

  // Nothing that's dated before the correction changes.
  claim if succeeds {
    every i in 0..@book.size {
      if @book[i].date < @book[patch.at].date { @entries()[i] == (old self).entries()[i] }
    }
  }

  // A later event survives if its causes do, and only then.
  claim if succeeds {
    every i in patch.at + 1..@book.size {
      if @ink[i] is some(event) {
        (@entries()[i] == some(event)) == @book[i].allows(event, @entries()[..i])
      }
    }
  }

  // A later line that was blank, or has lost its event, takes the first whose causes now hold.
  claim if succeeds {
    every i in patch.at + 1..@book.size {
      if @ink[i] is none or @entries()[i] != @ink[i] {
        is_first_choice(@book[i], @entries()[i], @entries()[..i])
      }
    }
  }

  @wet = Wet { patch, entries: @preview(patch) }
}

// The entries as they would read if a patch were painted on. It fails with the Refusal, if any.
pub fn Register.preview(self, patch: Patch) -> History {
  claim succeeds == will_take(self, patch)
  claim if succeeds { result == rewrite(@book, @ink, patch.at, patch.event) }

  Patch { at, event } = patch
  if @wet is not none { fail Refusal.still_wet }
  if @is_dry(at) { fail Refusal.already_dry }
  if patch.shows_in(@ink) { fail Refusal.already_says_so }
  if not @is_possible(patch) { fail Refusal.impossible }

  entries = rewrite(@book, @ink, at, event)
  if @dried.first_where(dry => not dry.shows_in(entries)) is some(dry) {
    fail Refusal.would_undo(dry)
  }

  entries
}

pub fn Register.wipe(edit self) {
  claim @wet is none and @entries() == old @ink and @dried == old @dried

  @wet = none
}

pub fn Register.let_dry(edit self) {
  // Drying changes nothing that's on the page.
  claim @wet is none and @entries() == (old self).entries()
  claim if old @wet is some(wet) {
    @dried == old @dried + [wet.patch]
  } else {
    @dried == old @dried
  }

  wet = @wet.take() else return
  @ink = wet.entries
  @dried.push(wet.patch)
}

// The register as it would be if any wet fluid were wiped off.
pub fn Register.once_wiped(self) -> Register {
  claim identical(result, Register { ..self, wet: none })

  var register = copy self
  register.wipe()
  register
}

// The register as it would be if any wet fluid dried.
pub fn Register.once_dry(self) -> Register {
  claim never panics
  claim result.wet is none and result.ink == @entries() and identical(result.book, @book)
  claim result.dried == if @wet is some(wet) { @dried + [wet.patch] } else { @dried }

  var register = copy self
  register.let_dry()
  register
}

pub proof fn wiping_restores_everything(register: Register, patch: Patch) {
  require register.wet is none
  claim identical(painted_and_wiped(register, patch), register)
}

fn painted_and_wiped(take register: Register, patch: Patch) -> Register {
  register.paint(patch) catch _ {}
  register.wipe()
  register
}
