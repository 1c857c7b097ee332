import ./samples { small_book }

test "left alone, each line takes the first wording whose causes hold" {
  expected: History = [:peter_born, :train_missed, none, :finches_wed, :june_born, :edith_declines]
  expect original(small_book()) == expected
}

test "an event goes when its cause goes, and so does all that it caused" {
  book = small_book()
  expected: History = [:peter_born, :train_caught, :edith_scholar, none, none, none]
  expect rewrite(book, original(book), 1, :train_caught) == expected
}

test "an event survives if it can come about in another way" {
  book = small_book()
  expected: History = [
    :peter_born, :train_held, :edith_scholar, :finches_wed_in_london, :june_born, none,
  ]
  expect rewrite(book, original(book), 1, :train_held) == expected
}
