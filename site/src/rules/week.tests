import ./register { Refusal }
import ./samples { small_book }

fn after(moves: [Move]) -> Week { replay(Register(small_book()), [], moves) }

test "wiping leaves the day open, and drying closes it" {
  expect after([:paint(:train_caught)]).phase() == :wet
  expect after([:paint(:train_caught), :wipe]).phase() == :open
  week = after([:paint(:train_caught), :wipe, :paint(:train_held), :let_dry])
  expect week.phase() == :closed and week.wiped.size == 1
  expect week.diary.map(day => day.correction?.event) == [some(Event.train_held)]
  expect week.this_morning() == after([]).register.ink
}

test "a move that's out of turn does nothing" {
  expect after([:wipe, :let_dry, :go_home]) == after([])
  wet: List<Move> = [:paint(:edith_steps_in)]
  expect after(wet + [:close_counter, :go_home, :paint(:train_held)]) == after(wet)
  closed: List<Move> = [:close_counter]
  expect after(closed + [:paint(:train_held), :let_dry, :close_counter]) == after(closed)
}

test "yesterday's correction is still permanent today" {
  var week = after([:paint(:train_caught), :let_dry, :go_home])
  expect week.today == :tuesday
  expect week.play(:paint(:train_missed)) fails Refusal.already_dry
}

test "the week is over after Saturday" {
  var week = after([])
  for day in Weekday.all {
    expect week.today == day and week.phase() == :open
    week.play(:close_counter)
    week.play(:go_home)
  }

  expect week.phase() == :over and week.diary.size == 6
}

test "whatever the moves, the diary has just the corrections that dried, one a day" (
  moves: List<Move>,
) {
  week = after(moves)
  expect week.diary.filter_map(day => day.correction) == week.register.dried
  expect week.diary.map(day => day.weekday) == Weekday.all[..week.diary.size]
}
