// Everything that can happen in Withy Cross, in any of its histories.
pub type Event =
  | train_missed
  | train_caught
  | train_held
  | edith_teaches
  | edith_scholar
  | finches_wed
  | finches_wed_in_london
  | june_born
  | peter_born
  | edith_declines
  | edith_steps_in
