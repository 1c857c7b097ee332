// The clerk's week. Each day has one visitor, and enough fluid for one correction to dry.
import json { Json }
import ../story/events { Event }
import ../story/people { Person }
import ./history { History, is_first_choice, rewrite }
import ./lives { Life, Plea }
import ./losses { Loss, is_mended_by, is_mended_once_dry, is_told_in }
import ./register { Patch, Register, will_take }

part move_claims

pub table Weekday | title: Str {
  monday          | "Monday"
  tuesday         | "Tuesday"
  wednesday       | "Wednesday"
  thursday        | "Thursday"
  friday          | "Friday"
  saturday        | "Saturday"
}

// A game is saved as its moves, so loading one can't make a register that the rules wouldn't.
pub type Move =
  | paint(Event)
  | wipe
  | let_dry
  | close_counter
  | go_home
  | give_word(to: Person, about: Event)
  | take_back_word

pub Move is Json

pub type Phase = open | wet | closed | over

// A day whose counter has closed.
pub data Day {
  key weekday: Weekday,
  morning: History,
  evening: History,
  correction: Patch?,
  // The loss that the clerk had promised to put right when the correction dried.
  promise: Loss?,
}

pub type Week {
  pub readonly register: Register,
  pub readonly cast: List<Life>,
  pub readonly today: Weekday = :monday,
  pub readonly diary: List<Day> = [],
  // The histories that were painted in and then wiped off.
  pub readonly wiped: List<History> = [],
  // The promise that the wet correction carries, which doesn't stand until that sets.
  pub readonly word: Loss? = none,
  is_over: Bool = false,
}
  // The clerk's word is only ever given to someone who's pleading, for a loss that can be mended.
  claim if @word is some(loss) { may_promise(loss, @cast, @register, @today) }
  // The counter never closes on wet fluid, which could then be neither wiped nor dried.
  claim if @is_over or @diary.size > Int(@today) { @register.wet is none }
  // The diary has one page for each day that has closed, in order.
  claim Int(@today) <= @diary.size <= Int(@today) + 1
  claim every i in 0..@diary.size { Int(@diary[i].weekday) == i }
  claim if @is_over { @diary.size == Weekday.all.size }

spec fn may_promise(loss: Loss, cast: [Life], register: Register, today: Weekday) -> Bool {
  register.wet is not none
    and lives.pleas(cast, register.ink, register.entries()).any(plea => is_told_in(plea, loss))
    and today != :saturday
    and any event: Event { is_mended_once_dry(event, loss, cast, register) }
}

spec fn is_named(loss: Loss, person: Person, event: Event) -> Bool {
  loss.person == person and loss.memory.event == event
}

spec fn is_on_offer(person: Person, event: Event, week: Week) -> Bool {
  any loss: Loss {
    is_named(loss, person, event) and may_promise(loss, week.cast, week.register, week.today)
  }
}

pub fn Week.new(take register: Register, cast: [Life]) -> Week {
  claim identical(result.register, register) and result.cast == cast
  claim result.today == :monday and result.diary.is_empty() and result.wiped.is_empty()

  Week { register, cast }
}

pub fn Week.phase(self) -> Phase {
  // The page offers to wipe in just this phase.
  claim (result == :wet) == (@register.wet is not none)
  claim (result is :closed | :over) == any day in @diary { day.weekday == @today }
  claim (result == :over) == @is_over

  if @is_over { return :over }
  if @diary.size > Int(@today) { return :closed }
  if @register.wet is none { :open } else { :wet }
}

// The entries as they were when today's visitor set out.
pub fn Week.this_morning(self) -> History {
  if @diary.get(Int(@today)) is some(day) { day.morning } else { @register.ink }
}

// Whether one correction on a later day could put a loss right, once the wet fluid had set.
pub fn Week.can_mend(self, loss: Loss) -> Bool {
  claim result
    == (@today != :saturday
      and any event: Event { is_mended_by(event, loss, @cast, @register.once_dry()) })

  // The claim on a week says the same in these words.
  claim if @register.wet is not none {
    result
      == (@today != :saturday
        and any event: Event { is_mended_once_dry(event, loss, @cast, @register) })
  }

  @today != :saturday and loss.has_remedy(@cast, @register.once_dry())
}

pub fn Week.pleas(self) -> List<Plea> { lives.pleas(@cast, @register.ink, @register.entries()) }

// What each standing promise is to put right, oldest first.
pub fn Week.promised_losses(self) -> List<Loss> { @diary.filter_map(day => day.promise) }

// A move that's out of turn does nothing, and nor does a promise that can't be made. A correction
// that won't take fails with its Refusal. The claims are spelled out in move_claims.stet.
pub fn Week.play(edit self, move: Move) {
  spec was = old @register

  claim identical(@register.book, was.book) and @cast == old @cast
  claim if fails or not is_in_turn(move, old @phase()) { identical(self, old self) }

  // A move is refused just if it's a correction that the register won't take.
  claim if move is :paint(event) and old @phase() == :open {
    succeeds == will_take(was, was.patch_for(event))
      and if succeeds {
        @phase() == :wet
          and writes_the_event(event, was, @register)
          and leaves_the_earlier_past(event, was, @register)
          and follows_the_causes(event, was, @register)
      }
  } else {
    succeeds
  }

  // Wiping and drying.
  claim wiping_is_exact(move, old self, self)
  claim setting_makes_it_dry(move, old self, self)
  claim dry_is_permanent(move, was, @register)

  // The days.
  claim closing_records_the_day(move, old self, self)
  claim going_home_ends_the_day(move, old self, self)

  // Promises.
  claim word_goes_only_where_it_may(move, old self, self)
  claim word_changes_nothing_else(move, old self, self)
  claim only_setting_binds(move, old self, self)

  match (@phase(), move) {
    (:open, :paint(event)) => @register.paint(@register.patch_for(event))
    (:wet, :wipe) => {
      @wiped.push(@register.entries())
      @register.wipe()
      @word = none
    }
    (:wet, :give_word(person, event)) => {
      if @on_offer(person, event) is some(loss) { @word = loss }
    }
    (:wet, :take_back_word) => @word = none
    (:wet, :let_dry) => @dry_and_close()
    (:open, :close_counter) => @close_counter()
    (:closed, :go_home) => @go_home()
    else => {}
  }
}

// The loss that a promise names, if it's one that may be promised.
fn Week.on_offer(self, person: Person, event: Event) -> Loss? {
  proved require @phase() == :wet
  claim (result is not none) == is_on_offer(person, event, self)
  claim if result is some(loss) {
    is_named(loss, person, event) and may_promise(loss, @cast, @register, @today)
  }

  told = losses.told_in_any(@pleas())
  told.first_where(loss => loss.person == person and loss.memory.event == event and @can_mend(loss))
}

fn Week.dry_and_close(edit self) {
  proved require @phase() == :wet

  promise = @word.take()
  @diary.push(Day {
    weekday: @today,
    morning: @register.ink,
    evening: @register.entries(),
    correction: @register.wet?.patch,
    promise,
  })

  @register.let_dry()
}

fn Week.close_counter(edit self) {
  proved require @phase() == :open

  ink = @register.ink
  @diary.push(Day { weekday: @today, morning: ink, evening: ink, correction: none, promise: none })
}

fn Week.go_home(edit self) {
  proved require @phase() == :closed

  if Weekday.all.get(Int(@today) + 1) is some(tomorrow) {
    @today = tomorrow
  } else {
    @is_over = true
  }
}

pub fn replay(found: Register, cast: [Life], moves: [Move]) -> Week {
  // Every move is played, once and in order.
  claim Week.play.calls.size == moves.size
  claim before Week.play(_, move) { moves.get(Week.play.calls.size) == move }

  // Whatever was dry at the start, or after any move, is still dry at the end.
  claim every patch in found.dried { result.register.dried.has(patch) }
  claim every Week.play(so_far, _) returned _ {
    every patch in so_far.register.dried { result.register.dried.has(patch) }
  }

  // Sunday's account loses no day of the diary, and no history that was wiped off.
  claim every Week.play(so_far, _) returned _ {
    so_far.diary.all(day => result.diary.has(day))
      and so_far.wiped.all(history => result.wiped.has(history))
  }

  // However many moves are made, no more than one correction dries in a day.
  claim result.register.dried.size - found.dried.size <= result.diary.size <= Int(result.today) + 1

  var week = Week(found, cast)
  for move in moves {
    // A refused move changes nothing. One is only ever saved by hand, or by two tabs at once.
    week.play(move) catch _ { continue }
  }

  week
}
