// Promises in Withy Cross itself, played straight on the rules.
import ../rules/standing { stakes, judge }
import ../rules/week { Move, Week, replay }
import ./cast
import ./events { Event }
import ./people { Person }
import ./town

fn after(moves: [Move]) -> Week { replay(town.as_found(), cast.everyone, moves) }

fn promised(moves: [Move]) -> List<(Person, Event)> {
  after(moves).promised_losses().map(loss => (loss.person, loss.memory.event))
}

const train = Move.paint(:train_caught)
const to_ruth = Move.give_word(to: :ruth, about: :josie_dies)
const to_clement = Move.give_word(to: :clement, about: :viaduct_built)

test "only the last promise on a correction stands, and only once that has set" {
  expect promised([train, to_ruth]) == []
  expect promised([train, to_ruth, :let_dry]) == [(Person.ruth, Event.josie_dies)]
  expect promised([train, to_ruth, to_clement, :let_dry]) == [(Person.clement, Event.viaduct_built)]
  expect promised([train, to_ruth, :take_back_word, :let_dry]) == []
  expect promised([train, to_ruth, :wipe, train, :let_dry]) == []
  expect promised([train, to_ruth, :wipe, :close_counter]) == []
}

test "a promise that the rules refuse is skipped, and leaves the one before it" {
  refused: List<Move> = [
    // It's for good.
    :give_word(to: :edith, about: :june_born),
    // It isn't a loss.
    :give_word(to: :ruth, about: :josie_saved),
    // It's someone else's.
    :give_word(to: :ruth, about: :viaduct_built),
    // She isn't pleading.
    :give_word(to: :nora, about: :peter_drowns),
  ]

  for move in refused {
    expect after([train, to_ruth, move]) == after([train, to_ruth])
  }

  expect after([to_ruth, train, :let_dry, to_ruth]) == after([train, :let_dry])
  expect after([train, to_ruth, :let_dry, :take_back_word]) == after([train, to_ruth, :let_dry])
}

test "a loss that comes back can be promised again, and both promises stand" {
  var moves: List<Move> = [train, to_clement, :let_dry, :go_home]
  moves += [
    :paint(:dora_weds_tomasz),
    :let_dry,
    :go_home,
    :paint(:house_kept),
    to_clement,
    :let_dry,
  ]
  expect judge(after(moves)).map(it => (it.given_on.name, it.standing.name))
    == [("monday", "owed"), ("wednesday", "owed")]
}

// What follows plays every week that has one promise, and judges it by a plain model. A day with no
// correction only leaves less time, so there are none.
data Plain { person: Person, event: Event, is_happy: Bool }

fn is_right(loss: Plain, week: Week) -> Bool {
  happened = week.register.ink.filter_map(entry => entry)
  if happened.has(loss.event) != loss.is_happy { return false }
  for life in cast.everyone.filter(it => it.memories.any(item => item.event == loss.event)) {
    var whereabouts = life.starts
    for item in life.memories.filter(it => happened.has(it.event)) {
      whereabouts = item.leaves_them else whereabouts
    }

    if whereabouts is :unborn | :dead { return false }
  }

  true
}

fn then(take week: Week, moves: [Move]) -> Week {
  for move in moves { week.play(move) }
  week
}

// The week with each correction that would take this morning, still wet.
fn painted(week: Week) -> List<Week> {
  if week.phase() != :open { return [] }
  var found = List<Week>()
  for at in 0..week.register.book.size {
    for wording in week.register.alternatives(at) {
      found.push(then(week, [:paint(wording.event)]) catch _ { continue })
    }
  }

  found
}

fn next_morning(wet: Week) -> Week { then(wet, [:let_dry, :go_home]) }

// Each promise that can be made on this fluid, having tried every memory that's told.
fn with_each_promise(wet: Week) -> List<(Week, Plain)> {
  tomorrows = painted(next_morning(wet)).map(it => next_morning(it))
  var made = List<(Week, Plain)>()
  for plea in wet.pleas() {
    for item in plea.before.memories + plea.after.memories {
      loss = Plain { person: plea.person, event: item.event, is_happy: item.joy > 0 }
      is_loss = loss.is_happy == plea.before.memories.has(item)
      given = then(wet, [:give_word(to: loss.person, about: loss.event)])
      can_mend = is_loss and tomorrows.any(it => is_right(loss, it))
      expect (loss, given.word is not none) == (loss, can_mend)
      if can_mend { made.push((given, loss)) }
    }
  }

  made
}

fn town_of(week: Week) -> (List<Event?>, List<Int>) {
  (week.register.ink, week.register.dried.map(patch => Int(patch.at)).sorted())
}

// Returns the mornings that can follow.
fn expect_true_standing(week: Week, loss: Plain) -> List<Week> {
  now = judge(week)[0].standing
  var tomorrows = List<Week>()
  for wet in painted(week) {
    tomorrow = next_morning(wet)
    later = judge(tomorrow)[0].standing
    expect judge(wet) == judge(week)
    expect stakes(wet).map(it => it.standing) == if later == now { [] } else { [later] }

    // The rules look only one correction ahead. That two never do better is a fact about this town.
    if now == :broken { expect (loss, later) == (loss, now) }
    tomorrows.push(tomorrow)
  }

  expect (now == :kept) == is_right(loss, week)
  expect (now == :owed) == (now != :kept and tomorrows.any(it => is_right(loss, it)))
  tomorrows
}

test "in every week, an owed promise can be kept, a broken one never is, and the stakes are true" {
  set_time_limit(300s)
  var free: List<Week> = [after([])], bound = List<(Week, Plain)>()
  var promises = Set<Plain>()
  while not free.is_empty() or not bound.is_empty() {
    var next_free = Map<(List<Event?>, List<Int>), Week>()
    var next_bound = Map<((List<Event?>, List<Int>), Plain), (Week, Plain)>()
    for wet in free.flat_map(week => painted(week)) {
      tomorrow = next_morning(wet)
      next_free[town_of(tomorrow)] = tomorrow
      for (given, loss) in with_each_promise(wet) {
        promises.add(loss)
        next_bound[(town_of(tomorrow), loss)] = (next_morning(given), loss)
      }
    }

    for (week, loss) in bound {
      for tomorrow in expect_true_standing(week, loss) {
        next_bound[(town_of(tomorrow), loss)] = (tomorrow, loss)
      }
    }

    (free, bound) = (next_free.values(), next_bound.values())
  }

  // This shows that the search went all the way.
  expect promises.size == 15
}
