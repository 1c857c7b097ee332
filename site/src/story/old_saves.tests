// A saved game is replayed through today's story, which skips any move that it refuses. So an edit
// to the story could change a player's town. This plays every game of the first edition on a plain
// model, which shares no code with the rules, and expects today's story to give the same town.
import ../rules/history { Cause }
import ../rules/week { Week }
import ./cast
import ./events { Event }
import ./first_edition { lines }
import ./town

const days = 6

data Game { corrections: List<Event>, events: List<Event>, week: Week }

fn is_met(cause: Cause, events: [Event]) -> Bool {
  match cause {
    :given(needed) => events.has(needed)
    :either(one, other) => events.has(one) or events.has(other)
    :unless(barred) => not events.has(barred)
  }
}

// Of the events whose causes are met, a line has the corrected one, or else the one that it had,
// or else the first.
fn model_town(corrections: [Event], before: [Event]) -> List<Event> {
  var events = List<Event>()
  for line in lines {
    possible = line.filter(it => it.1.all(cause => is_met(cause, events))).map(it => it.0)
    choices = possible.filter(event => corrections.has(event))
      + possible.filter(event => before.has(event))
      + possible
    if choices.first() is some(event) { events.push(event) }
  }

  events
}

// A later story may add events of its own.
fn expect_same_town(game: Game, known: Set<Event>) {
  register = game.week.register
  events = register.entries().filter_map(entry => entry).filter(event => known.has(event))
  expect (game.corrections, events) == (game.corrections, game.events)
  expect register.dried.map(patch => patch.event) == game.corrections
}

// The games that have one more dry correction, in the first edition.
fn next_days(game: Game) -> List<Game> {
  var games = List<Game>()
  for (event, causes) in lines.flat_map(line => line) {
    if game.events.has(event) or not causes.all(cause => is_met(cause, game.events)) { continue }
    events = model_town([event], game.events)
    if not game.corrections.all(dry => events.has(dry)) { continue }

    corrections = game.corrections + [event]
    var week = game.week
    week.play(:paint(event)) catch _ {
      panic("a saved game would lose the last of {corrections.map(it => it.name).join(", ")}")
    }

    week.play(:let_dry)
    week.play(:go_home)
    games.push(Game { corrections, events, week })
  }

  games
}

test "every week that could have been saved from the first edition still leaves the same town" {
  set_time_limit(120s)
  known = Set.of(lines.flat_map(line => line.map(it => it.0)))
  corrections: List<Event> = [:quill_appointed]
  monday = Game {
    corrections,
    events: model_town(corrections, []),
    week: Week(town.as_found(), cast.everyone),
  }

  expect_same_town(monday, known)

  // Games that reach one town, by the same corrections in another order, go on in the same way.
  var games: List<Game> = [monday], seen = Set<(List<Event>, List<Event>)>()
  for _ in 0..days {
    var distinct_games = List<Game>()
    for game in games {
      for next in next_days(game) {
        expect_same_town(next, known)
        state = (next.events, next.corrections.sorted_by(event => Int(event)))
        if not seen.has(state) { distinct_games.push(next) }
        seen.add(state)
      }
    }

    games = distinct_games
  }

  // This shows that the search went all the way. No edit to the story can change it.
  expect seen.size == 978
}
