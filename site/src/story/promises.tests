// Promises in Withy Cross itself, played straight on the rules.
import ../rules/week { Move, Week, replay }
import ./cast
import ./events { Event }
import ./people { Person }
import ./town

fn after(moves: [Move]) -> Week { replay(town.as_found(), cast.everyone, moves) }

fn promised(moves: [Move]) -> List<(Person, Event)> {
  after(moves).promises().map(loss => (loss.person, loss.memory.event))
}

const train = Move.paint(:train_caught)
const to_ruth = Move.give_word(to: :ruth, about: :josie_dies)
const to_clement = Move.give_word(to: :clement, about: :viaduct_built)

test "only the last promise on a correction stands, and only once that has set" {
  expect promised([train, to_ruth]) == []
  expect promised([train, to_ruth, :let_dry]) == [(Person.ruth, Event.josie_dies)]
  expect promised([train, to_ruth, to_clement, :let_dry]) == [(Person.clement, Event.viaduct_built)]
  expect promised([train, to_ruth, :take_back_word, :let_dry]) == []
  expect promised([train, to_ruth, :wipe, train, :let_dry]) == []
  expect promised([train, to_ruth, :wipe, :close_counter]) == []
}

test "a promise that the rules refuse is skipped, and leaves the one before it" {
  refused: List<Move> = [
    // It's for good.
    :give_word(to: :edith, about: :june_born),
    // It isn't a loss.
    :give_word(to: :ruth, about: :josie_saved),
    // It's someone else's.
    :give_word(to: :ruth, about: :viaduct_built),
    // She isn't pleading.
    :give_word(to: :nora, about: :peter_drowns),
  ]

  for move in refused {
    expect after([train, to_ruth, move]) == after([train, to_ruth])
  }

  expect after([to_ruth, train, :let_dry, to_ruth]) == after([train, :let_dry])
  expect after([train, to_ruth, :let_dry, :take_back_word]) == after([train, to_ruth, :let_dry])
}
