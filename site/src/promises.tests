// No claim says what a view draws, so these read the spec's rules back from the page.
import json
import test_tabs { BrowserTab, css, wait }
import ./rules/saving { Saved }
import ./rules/week { Move, replay }
import ./steps {
  correct, dry_years, let_it_set, load, open_office, save_from_another_tab, saved_moves, words_for,
}
import ./story/cast
import ./story/events { Event }
import ./story/town

with test_tabs

fn names_of_the_changed(before: [Event?], after: [Event?]) -> List<Text> {
  changed = Event.all.filter(event => before.has(some(event)) != after.has(some(event)))
  Set.of(changed.flat_map(cast.concerned)).keys().map(person => Text(person.first_name)).sorted()
}

test "each of Monday's corrections shows its history and its whole queue, and wipes off exactly" {
  set_time_limit(240s)
  found = town.as_found()
  tab = open_office()
  (book, signs) = (tab.texts(css(".entry > button")), tab.texts(css(".street text")))
  var tried = 0
  for at, entry in found.ink {
    for wording in found.alternatives(at) {
      painted = replay(found, cast.everyone, [:paint(wording.event)]).register
      correct(tab, words_for([entry])[0], wording.text)
      expect tab.texts(css(".mark-wet_patch .words")) == [wording.text]
      expect tab.texts(css(".queue .name")).sorted()
        == names_of_the_changed(found.ink, painted.entries())

      tab.click("All entries")
      expect tab.texts(css(".entry .words:not(.blank)")) == words_for(painted.entries())
      expect tab.texts(css(".entry del"))
        == words_for(found.ink.filter(it => not painted.entries().has(it)))

      tab.click("Wipe it off")
      expect tab.texts(css(".entry > button")) == book and tab.texts(css(".street text")) == signs
      expect tab.count(css(".queue")) == 0
      tried += 1
    }
  }

  expect tried == 14
}

const monday: List<Move> = [:paint(:edith_steps_in), :let_dry, :go_home]

test "Monday's correction is still dry after a thousand moves, and Tuesday's can join it" {
  set_time_limit(120s)
  var moves = monday
  for _ in 0..500 { moves += [:paint(:frank_stays), :wipe] }
  tab = open_office()
  load(tab, moves)
  tab.click("Paint it in")
  let_it_set(tab)
  tab.reload()
  expect dry_years(tab) == ["1929", "1952", "1958"]
  expect saved_moves(tab) == moves + [:paint(:house_to_clement), :let_dry]
}

// Either tab's move may be saved first, and the other's then comes out of turn.
test "if one tab wipes just as another lets it set, the first to be saved wins" {
  tab = open_office()
  load(tab, [:paint(:train_caught), :let_dry, :wipe])
  expect dry_years(tab) == ["1929", "1931"]
  load(tab, [:paint(:train_caught), :wipe, :let_dry])
  expect dry_years(tab) == ["1929"] and tab.is_visible("Paint it in")
}

fn idle_days(count: Int) -> List<Move> {
  var moves = List<Move>()
  for _ in 0..count { moves += [:close_counter, :go_home] }
  moves
}

test "beginning again forgets the week that it asked about, and no other at any stage" {
  set_time_limit(120s)
  (asked_about, newer) = (idle_days(6), monday + idle_days(5))
  var games: List<List<Move>> = [asked_about]
  for size in 0..=newer.size { games.push(newer[..size]) }

  tab = open_office()
  for game in games {
    load(tab, asked_about)
    tab.click("Begin again")
    save_from_another_tab(tab, game)
    tab.click("Forget it all")
    expect saved_moves(tab) == if game == asked_about { [] } else { game }
  }
}
