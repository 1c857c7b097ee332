import ./register { Patch }
import ./samples { small_book }

fn painted(event: Event) -> Register {
  var register = Register(small_book())
  register.paint(Patch { at: 1, event })
  register
}

fn reasons_for(register: Register, at: Size) -> List<(Event, Bool)> {
  reasons(register, at).map(reason => (reason.event, reason.has_happened))
}

test "a wet patch marks just the lines that it has changed, until it dries" {
  var register = painted(:train_held)
  wet: List<Mark> = [:plain, :wet_patch, :rewritten, :rewritten, :plain, :rewritten]
  expect rows(register).map(row => row.mark) == wet
  register.let_dry()
  dry: List<Mark> = [:plain, :dry_patch, :plain, :plain, :plain, :plain]
  expect rows(register).map(row => row.mark) == dry
}

test "an entry's reasons are the causes that it really had" {
  expect reasons_for(painted(:train_held), 4) == [(Event.finches_wed_in_london, true)]
  expect reasons_for(painted(:train_held), 2) == [(Event.train_missed, false)]
}

test "a blank line's reasons are the causes that it lacks" {
  expect reasons_for(Register(small_book()), 2) == [(Event.train_missed, true)]
  expect reasons_for(painted(:train_caught), 3)
    == [(Event.train_missed, false), (Event.train_held, false)]
}
