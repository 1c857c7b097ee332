// The clerk's week. Each day has one visitor, and enough fluid for one correction to dry.
import json { Json }
import ../story/events { Event }
import ../story/people { Person }
import ./history { History, is_first_choice, rewrite }
import ./lives { Life, Plea }
import ./losses { Loss, is_mended_by, is_mended_once_dry, is_told_in }
import ./register { Patch, Register, will_take }

pub table Weekday | title: Str {
  monday          | "Monday"
  tuesday         | "Tuesday"
  wednesday       | "Wednesday"
  thursday        | "Thursday"
  friday          | "Friday"
  saturday        | "Saturday"
}

// A game is saved as its moves, so loading one can't make a register that the rules wouldn't.
pub type Move =
  | paint(Event)
  | wipe
  | let_dry
  | close_counter
  | go_home
  | give_word(to: Person, about: Event)
  | take_back_word

pub Move is Json

pub type Phase = open | wet | closed | over

// A day whose counter has closed.
pub data Day {
  key weekday: Weekday,
  morning: History,
  evening: History,
  correction: Patch?,
  // The loss that the clerk had promised to put right when the correction dried.
  promise: Loss?,
}

pub type Week {
  pub readonly register: Register,
  pub readonly cast: List<Life>,
  pub readonly today: Weekday = :monday,
  pub readonly diary: List<Day> = [],
  // The histories that were painted in and then wiped off.
  pub readonly wiped: List<History> = [],
  // The promise that the wet correction carries, which doesn't stand until that sets.
  pub readonly word: Loss? = none,
  is_over: Bool = false,
}
  // The clerk's word is only ever given to someone who's pleading, for a loss that can be mended.
  claim if @word is some(loss) { may_promise(loss, @cast, @register, @today) }
  // The counter never closes on wet fluid, which could then be neither wiped nor dried.
  claim if @is_over or @diary.size > Int(@today) { @register.wet is none }
  // The diary has one page for each day that has closed, in order.
  claim Int(@today) <= @diary.size <= Int(@today) + 1
  claim every i in 0..@diary.size { Int(@diary[i].weekday) == i }
  claim if @is_over { @diary.size == Weekday.all.size }

spec fn may_promise(loss: Loss, cast: [Life], register: Register, today: Weekday) -> Bool {
  register.wet is not none
    and lives.pleas(cast, register.ink, register.entries()).any(plea => is_told_in(plea, loss))
    and today != :saturday
    and any event: Event { is_mended_once_dry(event, loss, cast, register) }
}

spec fn is_named(loss: Loss, person: Person, event: Event) -> Bool {
  loss.person == person and loss.memory.event == event
}

spec fn is_on_offer(person: Person, event: Event, week: Week) -> Bool {
  any loss: Loss {
    is_named(loss, person, event) and may_promise(loss, week.cast, week.register, week.today)
  }
}

pub fn Week.new(take register: Register, cast: [Life]) -> Week {
  claim identical(result.register, register) and result.cast == cast
  claim result.today == :monday and result.diary.is_empty() and result.wiped.is_empty()

  Week { register, cast }
}

pub fn Week.phase(self) -> Phase {
  // The page offers to wipe in just this phase.
  claim (result == :wet) == (@register.wet is not none)
  claim (result is :closed | :over) == any day in @diary { day.weekday == @today }
  claim (result == :over) == @is_over

  if @is_over { return :over }
  if @diary.size > Int(@today) { return :closed }
  if @register.wet is none { :open } else { :wet }
}

// The entries as they were when today's visitor set out.
pub fn Week.this_morning(self) -> History {
  if @diary.get(Int(@today)) is some(day) { day.morning } else { @register.ink }
}

// Whether one correction on a later day could put a loss right, once the wet fluid had set.
pub fn Week.can_mend(self, loss: Loss) -> Bool {
  claim result
    == (@today != :saturday
      and any event: Event { is_mended_by(event, loss, @cast, @register.once_dry()) })

  // The claim on a week says the same in these words.
  claim if @register.wet is not none {
    result
      == (@today != :saturday
        and any event: Event { is_mended_once_dry(event, loss, @cast, @register) })
  }

  @today != :saturday and loss.has_remedy(@cast, @register.once_dry())
}

pub fn Week.pleas(self) -> List<Plea> { lives.pleas(@cast, @register.ink, @register.entries()) }

// What each standing promise is to put right, oldest first.
pub fn Week.promised_losses(self) -> List<Loss> { @diary.filter_map(day => day.promise) }

spec fn is_in_turn(move: Move, phase: Phase) -> Bool {
  match move {
    :paint(_) | :close_counter => phase == :open
    :wipe | :let_dry | :give_word(_, _) | :take_back_word => phase == :wet
    :go_home => phase == :closed
  }
}

// A move that's out of turn does nothing, and nor does a promise that can't be made. A correction
// that won't take fails with its Refusal.
pub fn Week.play(edit self, move: Move) {
  spec was = old @register

  // No move takes a dry correction off the page.
  claim every patch in old @register.dried {
    @register.dried.has(patch) and @register.entries()[patch.at] == some(patch.event)
  }

  // Only drying changes what's under the fluid, or makes anything permanent.
  claim move == :let_dry or @register.ink == old @register.ink
  claim move == :let_dry or @register.dried == was.dried
  claim identical(@register.book, was.book) and @cast == old @cast
  claim if fails or not is_in_turn(move, old @phase()) { identical(self, old self) }

  // A move is refused just if it's a correction that the register won't take.
  claim if move is :paint(event) and old @phase() == :open {
    succeeds == will_take(was, was.patch_for(event))
  } else {
    succeeds
  }

  claim if succeeds and move is :paint(event) and old @phase() == :open {
    @register.entries() == rewrite(was.book, was.ink, was.patch_for(event).at, event)
  }

  // Painting writes the event that was chosen, and leaves it wet.
  claim if succeeds and move is :paint(event) and old @phase() == :open {
    @phase() == :wet
      and @register.wet?.patch == was.patch_for(event)
      and @register.entries()[was.patch_for(event).at] == some(event)
  }

  // It changes nothing that's dated before that event.
  claim if succeeds and move is :paint(event) and old @phase() == :open {
    every i in 0..was.book.size {
      if was.book[i].date < was.book[was.patch_for(event).at].date {
        @register.entries()[i] == was.entries()[i]
      }
    }
  }

  // A later event survives just if its causes do. Any other later line is filled afresh.
  claim if succeeds and move is :paint(event) and old @phase() == :open {
    every i in was.patch_for(event).at + 1..was.book.size {
      if was.entries()[i] is some(later) and was.book[i].allows(later, @register.entries()[..i]) {
        @register.entries()[i] == some(later)
      } else {
        is_first_choice(was.book[i], @register.entries()[i], @register.entries()[..i])
      }
    }
  }

  // Wiping brings back what was under the fluid, and the clerk may try again.
  claim if move == :wipe and old @phase() == :wet { @register.entries() == old @register.ink }
  claim if move == :wipe and old @phase() == :wet {
    @register.wet is none and @phase() == :open and @wiped == old @wiped + [was.entries()]
  } else {
    @wiped == old @wiped
  }

  // Letting it set makes that correction dry, and the page stays as it read while it was wet.
  claim if move == :let_dry and was.wet is some(wet) {
    @register.dried == was.dried + [wet.patch]
      and @register.ink == wet.entries
      and @register.wet is none
      and @phase() == :closed
  }

  // Closing the counter records the day as it began and ended. Nothing else changes the diary.
  claim if move is :let_dry | :close_counter and is_in_turn(move, old @phase()) {
    day = Day {
      weekday: @today,
      morning: was.ink,
      evening: @register.ink,
      correction: was.wet?.patch,
      promise: old @word,
    }

    @diary == old @diary + [day] and @phase() == :closed
  } else {
    @diary == old @diary
  }

  // Setting is the only way for a promise to stand, and nothing takes one away after that.
  claim if move == :let_dry and old @word is some(loss) {
    @promised_losses() == old @promised_losses() + [loss]
  } else {
    @promised_losses() == old @promised_losses()
  }

  // Only going home brings the next day, or ends the week.
  claim if move != :go_home or old @phase() != :closed {
    @today == old @today and @is_over == old @is_over
  } else if old @today == :saturday {
    @phase() == :over
  } else {
    Int(@today) == Int(old @today) + 1 and @phase() == :open
  }

  // Giving one's word, or taking it back, changes nothing else.
  claim if move is :give_word(_, _) | :take_back_word {
    identical(self, Week { ..old self, word: @word })
  }

  // A promise that may be made replaces any other. One that may not leaves the other in place.
  claim if move is :give_word(person, event) {
    if is_on_offer(person, event, old self) {
      @word is some(given) and is_named(given, person, event)
    } else {
      @word == old @word
    }
  } else if is_in_turn(move, old @phase()) {
    @word is none
  }

  match (@phase(), move) {
    (:open, :paint(event)) => @register.paint(@register.patch_for(event))
    (:wet, :wipe) => {
      @wiped.push(@register.entries())
      @register.wipe()
      @word = none
    }
    (:wet, :give_word(person, event)) => {
      if @on_offer(person, event) is some(loss) { @word = loss }
    }
    (:wet, :take_back_word) => @word = none
    (:wet, :let_dry) => @dry_and_close()
    (:open, :close_counter) => @close_counter()
    (:closed, :go_home) => @go_home()
    else => {}
  }
}

// The loss that a promise names, if it's one that may be promised.
fn Week.on_offer(self, person: Person, event: Event) -> Loss? {
  proved require @phase() == :wet
  claim (result is not none) == is_on_offer(person, event, self)
  claim if result is some(loss) {
    is_named(loss, person, event) and may_promise(loss, @cast, @register, @today)
  }

  told = losses.told_in_any(@pleas())
  told.first_where(loss => loss.person == person and loss.memory.event == event and @can_mend(loss))
}

fn Week.dry_and_close(edit self) {
  proved require @phase() == :wet

  promise = @word.take()
  @diary.push(Day {
    weekday: @today,
    morning: @register.ink,
    evening: @register.entries(),
    correction: @register.wet?.patch,
    promise,
  })

  @register.let_dry()
}

fn Week.close_counter(edit self) {
  proved require @phase() == :open

  ink = @register.ink
  @diary.push(Day { weekday: @today, morning: ink, evening: ink, correction: none, promise: none })
}

fn Week.go_home(edit self) {
  proved require @phase() == :closed

  if Weekday.all.get(Int(@today) + 1) is some(tomorrow) {
    @today = tomorrow
  } else {
    @is_over = true
  }
}

pub fn replay(found: Register, cast: [Life], moves: [Move]) -> Week {
  // Every move is played, once and in order.
  claim Week.play.calls.size == moves.size
  claim before Week.play(_, move) { moves.get(Week.play.calls.size) == move }

  // Whatever was dry at the start, or after any move, is still dry at the end.
  claim every patch in found.dried { result.register.dried.has(patch) }
  claim every Week.play(so_far, _) returned _ {
    every patch in so_far.register.dried { result.register.dried.has(patch) }
  }

  // Sunday's account loses no day of the diary, and no history that was wiped off.
  claim every Week.play(so_far, _) returned _ {
    so_far.diary.all(day => result.diary.has(day))
      and so_far.wiped.all(history => result.wiped.has(history))
  }

  // However many moves are made, no more than one correction dries in a day.
  claim result.register.dried.size - found.dried.size <= result.diary.size <= Int(result.today) + 1

  var week = Week(found, cast)
  for move in moves {
    // A refused move changes nothing. One is only ever saved by hand, or by two tabs at once.
    week.play(move) catch _ { continue }
  }

  week
}
