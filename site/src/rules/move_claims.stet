// What `Week.play` is proved to do, in the order of its claims. Each of these compares the week or
// its register before a move and after it.
part of week

spec fn is_in_turn(move: Move, phase: Phase) -> Bool {
  match move {
    :paint(_) | :close_counter => phase == :open
    :wipe | :let_dry | :give_word(_, _) | :take_back_word => phase == :wet
    :go_home => phase == :closed
  }
}

// Painting writes the event that was chosen, and leaves it wet.
spec fn writes_the_event(event: Event, was: Register, now: Register) -> Bool {
  patch = was.patch_for(event)
  now.entries() == rewrite(was.book, was.ink, patch.at, event)
    and now.wet?.patch == patch
    and now.entries()[patch.at] == some(event)
}

// Painting changes nothing that's dated before that event.
spec fn leaves_the_earlier_past(event: Event, was: Register, now: Register) -> Bool {
  every i in 0..was.book.size {
    if was.book[i].date < was.book[was.line_of(event)].date { now.entries()[i] == was.entries()[i] }
  }
}

// A later event survives just if its causes do. Any other later line is filled afresh.
spec fn follows_the_causes(event: Event, was: Register, now: Register) -> Bool {
  every i in was.line_of(event) + 1..was.book.size {
    if was.entries()[i] is some(later) and was.book[i].allows(later, now.entries()[..i]) {
      now.entries()[i] == some(later)
    } else {
      is_first_choice(was.book[i], now.entries()[i], now.entries()[..i])
    }
  }
}

// Wiping brings back what was under the fluid, and the clerk may try again.
spec fn wiping_is_exact(move: Move, was: Week, now: Week) -> Bool {
  if move == :wipe and was.phase() == :wet {
    now.register.entries() == was.register.ink
      and now.register.wet is none
      and now.phase() == :open
      and now.wiped == was.wiped + [was.register.entries()]
  } else {
    now.wiped == was.wiped
  }
}

// Letting it set makes that correction dry, and the page stays as it read while it was wet.
spec fn setting_makes_it_dry(move: Move, was: Week, now: Week) -> Bool {
  if move == :let_dry and was.register.wet is some(wet) {
    now.register.dried == was.register.dried + [wet.patch]
      and now.register.ink == wet.entries
      and now.register.wet is none
      and now.phase() == :closed
  }
}

// No move takes a dry correction off the page. Only drying changes what's under the fluid, or makes
// anything permanent.
spec fn dry_is_permanent(move: Move, was: Register, now: Register) -> Bool {
  (move == :let_dry or (now.ink == was.ink and now.dried == was.dried))
    and every patch in was.dried {
      now.dried.has(patch) and now.entries()[patch.at] == some(patch.event)
    }
}

// Closing the counter records the day as it began and ended. Nothing else changes the diary.
spec fn closing_records_the_day(move: Move, was: Week, now: Week) -> Bool {
  if move is :let_dry | :close_counter and is_in_turn(move, was.phase()) {
    day = Day {
      weekday: now.today,
      morning: was.register.ink,
      evening: now.register.ink,
      correction: was.register.wet?.patch,
      promise: was.word,
    }

    now.diary == was.diary + [day] and now.phase() == :closed
  } else {
    now.diary == was.diary
  }
}

// Only going home brings the next day, or ends the week.
spec fn going_home_ends_the_day(move: Move, was: Week, now: Week) -> Bool {
  if move != :go_home or was.phase() != :closed {
    now.today == was.today and now.is_over == was.is_over
  } else if was.today == :saturday {
    now.phase() == :over
  } else {
    Int(now.today) == Int(was.today) + 1 and now.phase() == :open
  }
}

// A promise that may be made replaces any other. One that may not leaves the other in place.
spec fn word_goes_only_where_it_may(move: Move, was: Week, now: Week) -> Bool {
  if move is :give_word(person, event) {
    if is_on_offer(person, event, was) {
      now.word is some(given) and is_named(given, person, event)
    } else {
      now.word == was.word
    }
  } else if is_in_turn(move, was.phase()) {
    now.word is none
  }
}

// Giving one's word, or taking it back, changes nothing else.
spec fn word_changes_nothing_else(move: Move, was: Week, now: Week) -> Bool {
  if move is :give_word(_, _) | :take_back_word { identical(now, Week { ..was, word: now.word }) }
}

// Setting is the only way for a promise to stand, and nothing takes one away after that.
spec fn only_setting_binds(move: Move, was: Week, now: Week) -> Bool {
  if move == :let_dry and was.word is some(loss) {
    now.promised_losses() == was.promised_losses() + [loss]
  } else {
    now.promised_losses() == was.promised_losses()
  }
}
