// The clerk's week. Each day has one visitor, and enough fluid for one correction to dry.
import json { Json }
import ../story/events { Event }
import ./history { Cause, History }
import ./register { Patch, Register }

pub table Weekday | title: Str {
  monday          | "Monday"
  tuesday         | "Tuesday"
  wednesday       | "Wednesday"
  thursday        | "Thursday"
  friday          | "Friday"
  saturday        | "Saturday"
}

// A game is saved as its moves, so loading one can't make a register that the rules wouldn't.
pub type Move = paint(Event) | wipe | let_dry | close_counter | go_home
pub Move is Json

pub type Phase = open | wet | closed | over

// A day whose counter has closed.
pub data Day { key weekday: Weekday, morning: History, evening: History, correction: Patch? }

pub type Week {
  pub readonly register: Register,
  pub readonly today: Weekday = :monday,
  pub readonly diary: List<Day> = [],
  // The histories that were painted in and then wiped off.
  pub readonly wiped: List<History> = [],
  is_over: Bool = false,
}

pub fn Week.new(take register: Register) -> Week { Week { register } }

pub fn Week.phase(self) -> Phase {
  if @is_over { return :over }
  if @diary.size > Int(@today) { return :closed }
  if @register.wet is none { :open } else { :wet }
}

// The entries as they were when today's visitor set out.
pub fn Week.this_morning(self) -> History {
  if @diary.get(Int(@today)) is some(day) { day.morning } else { @register.ink }
}

// A move that's out of turn does nothing. A correction that won't take fails with its Refusal.
pub fn Week.play(edit self, move: Move) {
  // No move takes a dry correction off the page.
  claim every patch in old @register.dried {
    @register.dried.has(patch) and @register.entries()[patch.at] == some(patch.event)
  }

  // Only drying changes what's under the fluid.
  claim move == :let_dry or @register.ink == old @register.ink
  claim if move == :wipe and old @phase() == :wet { @register.entries() == old @register.ink }

  match (@phase(), move) {
    (:open, :paint(event)) => @register.paint(@register.patch_for(event))
    (:wet, :wipe) => {
      @wiped.push(@register.entries())
      @register.wipe()
    }
    (:wet, :let_dry) | (:open, :close_counter) => @close_counter()
    (:closed, :go_home) => @go_home()
    else => {}
  }
}

fn Week.close_counter(edit self) {
  @diary.push(Day {
    weekday: @today,
    morning: @register.ink,
    evening: @register.entries(),
    correction: @register.wet?.patch,
  })

  @register.let_dry()
}

fn Week.go_home(edit self) {
  if Weekday.all.get(Int(@today) + 1) is some(tomorrow) {
    @today = tomorrow
  } else {
    @is_over = true
  }
}

pub fn replay(found: Register, moves: [Move]) -> Week {
  // Every move is played, once and in order.
  claim Week.play.calls.size == moves.size
  claim before Week.play(_, move) { moves.get(Week.play.calls.size) == move }

  // Whatever was dry at the start, or after any move, is still dry at the end.
  claim every patch in found.dried { result.register.dried.has(patch) }
  claim every Week.play(so_far, _) returned _ {
    every patch in so_far.register.dried { result.register.dried.has(patch) }
  }

  var week = Week(found)
  for move in moves {
    // A refused move changes nothing. One is only ever saved by hand, or by two tabs at once.
    week.play(move) catch _ { continue }
  }

  week
}
