import ./history { line, says }
import ./samples { small_book }

const catch_train = Patch { at: 1, event: :train_caught }
const hold_train = Patch { at: 1, event: :train_held }
const step_in = Patch { at: 5, event: :edith_steps_in }

test "a wet correction shows until it's wiped off" {
  var register = Register(small_book())
  register.paint(catch_train)
  expect not register.entries().has(some(:june_born))
  register.wipe()
  expect register == Register(small_book())
}

test "only one correction is wet at a time" {
  var register = Register(small_book())
  register.paint(catch_train)
  expect register.paint(hold_train) fails Refusal.still_wet
}

test "a dry correction can't be wiped off or painted over" {
  var register = Register(small_book())
  register.paint(catch_train)
  register.let_dry()
  register.wipe()
  expect register.paint(hold_train) fails Refusal.already_dry
  expect register.entries()[1] == some(:train_caught)
}

test "a dry correction can't be undone by taking away its cause" {
  var register = Register(small_book())
  register.paint(step_in)
  register.let_dry()
  expect register.paint(catch_train) fails Refusal.would_undo(Patch { at: 5, .. })
}

test "a wording has to be new, on its own line, and possible" {
  var register = Register(small_book())
  expect register.paint(Patch { at: 1, event: :train_missed }) fails Refusal.already_says_so
  expect register.paint(Patch { at: 0, event: :train_caught }) fails Refusal.impossible
  expect register.paint(Patch { at: 2, event: :edith_scholar }) fails Refusal.impossible
  expect register.paint(Patch { at: 6, event: :train_caught }) fails Refusal.impossible
}

test "lines are put in order of date, and there may be none" {
  expect Register(small_book().reversed()) == Register(small_book())
  expect Register([]).entries().is_empty()
}

test "among lines with one date, a correction changes only those that are written after it" {
  var register = Register([
    line(1931_01_01, [says(:edith_teaches, [:unless(:train_caught)], "She teaches.")]),
    line(1931_01_01, [says(:train_missed, [], "Missed."), says(:train_caught, [], "Caught.")]),
    line(1931_01_01, [says(:edith_scholar, [:given(:train_caught)], "She studies.")]),
  ])
  register.paint(catch_train)
  expected: History = [:edith_teaches, :train_caught, :edith_scholar]
  expect register.entries() == expected
}
