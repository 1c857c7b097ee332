import ./history { Line, line, says }

// A book that's small enough to work out by hand.
pub fn small_book() -> List<Line> {
  [
    line(1930_01_01, [says(:peter_born, [], "Peter is born.")]),
    line(1931_01_01, [
      says(:train_missed, [], "She misses it."),
      says(:train_caught, [], "She catches it."),
      says(:train_held, [], "He holds it."),
    ]),
    line(1932_01_01, [says(:edith_scholar, [:unless(:train_missed)], "She studies.")]),
    line(1934_01_01, [
      says(:finches_wed, [:given(:train_missed)], "They marry."),
      says(:finches_wed_in_london, [:given(:train_held), :given(:edith_scholar)], "They elope."),
    ]),
    line(1937_01_01, [
      says(:june_born, [:either(:finches_wed, :finches_wed_in_london)], "June is born."),
    ]),
    line(1952_01_01, [
      says(:edith_declines, [:given(:finches_wed)], "She declines."),
      says(:edith_steps_in, [:given(:finches_wed)], "She plays."),
    ]),
  ]
}
