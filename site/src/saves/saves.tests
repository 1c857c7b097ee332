import test_tabs { BrowserTab, TabStorageArea, css, open_tab, role, wait }
import ../steps {
  correct, dry_years, entries, grant, let_it_set, load, no_doctor, open_office, promise_ruth,
  refuse, save_from_another_tab, saved_moves, saved_text, set_and_go_home, your_word,
}

with test_tabs

const dry_monday: List<Move> = [:paint(:edith_steps_in), :let_dry, :go_home]

test "each move is saved after the others, and keeping the fluid wet leaves them alone" {
  tab = open_office()
  tab.click("Paint it in")
  tab.click("Wipe it off")
  correct(tab, "has the tea to get", "steps in")
  set_and_go_home(tab)
  refuse(tab)
  tab.click("Paint it in")
  expected = `{"moves":[{"paint":"train_caught"},"wipe",{"paint":"edith_steps_in"},`
    + `"let_dry","go_home","close_counter","go_home",{"paint":"dora_weds_tomasz"}]}`
  expect saved_text(tab) == expected

  for _ in 0..2 {
    tab.click("Keep it wet")
    tab.reload()
    expect saved_text(tab) == expected
  }
}

test "promises are saved as moves, and one that the rules refuse is skipped" {
  tab = promise_ruth()
  tab.click("Take it back")
  monday = `{"moves":[{"paint":"train_caught"},{"give_word":["ruth","josie_dies"]}`
  expect tab.stored(:unsent, "withy-cross") == monday + `,"take_back_word"]}`

  tab.store(:unsent, "withy-cross", monday + `,{"give_word":["edith","june_born"]},"let_dry"]}`)
  tab.reload()
  expect your_word(tab) == ["Ruth Sallow", no_doctor, "owed"] and tab.count(css(".unread")) == 0
}

test "a correction that won't take isn't saved" {
  tab = open_office()
  refuse(tab)
  grant(tab)
  refuse(tab)
  before = saved_text(tab)
  tab.click("Paint it in")
  expect tab.has_text(role(:alert), "won’t take") and saved_text(tab) == before
}

test "Monday's correction is still dry after a thousand moves, and Tuesday's can join it" {
  set_time_limit(120s)
  var played = dry_monday
  for _ in 0..500 { played += [:paint(:frank_stays), :wipe] }
  tab = open_office()
  load(tab, played)
  tab.click("Paint it in")
  let_it_set(tab)
  tab.reload()
  expect dry_years(tab) == ["1929", "1952", "1958"]
  expect saved_moves(tab) == played + [:paint(:house_to_clement), :let_dry]
}

test "two tabs share one register, and a reload leaves it wet" {
  set_time_limit(120s)
  (tab, other) = (open_office(), open_office())
  correct(tab, "want of a stamp", "reaches the Minister")
  tab.reload()
  expect tab.is_visible("Wipe it off") and entries(other) == entries(tab)
  wait(2m)
  expect tab.count(css(".mark-dry_patch")) == 2 and entries(other) == entries(tab)
}

test "two tabs that take turns add to one list of moves" {
  (tab, other) = (open_office(), open_office())
  tab.click("Paint it in")
  let_it_set(other)
  tab.click("Lock up for the night")
  other.click("Say it can’t be done")
  expect saved_text(tab)
    == `{"moves":[{"paint":"train_caught"},"let_dry","go_home","close_counter"]}`
}

// Either tab's move may be saved first, and the other's then comes out of turn.
test "if one tab wipes just as another lets it set, the first to be saved wins" {
  tab = open_office()
  load(tab, [:paint(:train_caught), :let_dry, :wipe])
  expect dry_years(tab) == ["1929", "1931"]
  load(tab, [:paint(:train_caught), :wipe, :let_dry])
  expect dry_years(tab) == ["1929"] and tab.is_visible("Paint it in")
}

test "a saved game that can't be read is a new game, and the player is told until they move" {
  tab = open_office()
  found = entries(tab)
  expect tab.count(css(".unread")) == 0
  tab.store(:unsent, "withy-cross", `{"moves": ["burn_it"]}`)
  tab.reload()
  expect entries(tab) == found and tab.count(css(".unread")) == 1
  correct(tab, "darts final", "stays at the mill")
  expect tab.count(css(".unread")) == 0
  expect tab.stored(:unsent, "withy-cross.unread") == `{"moves": ["burn_it"]}`
}

test "however a saved game is spoiled, its dry correction shows or the player is told" {
  set_time_limit(120s)
  area = each(TabStorageArea.local, TabStorageArea.unsent)
  monday = `{"moves":[{"paint":"train_caught"},"let_dry"`
  var spoiled = [`]}`, `],"new":1}`, `,"new"]}`, `,{"paint":"new"}]}`].map(end => "{monday}{end}")
  for size in 1..monday.size by 10 { spoiled.push(monday.first_bytes(size)) }

  tab = open_office()
  for text in spoiled {
    tab.store(:unsent, "withy-cross", none)
    tab.store(area, "withy-cross", text)
    tab.reload()
    is_lost = not dry_years(tab).has("1931")
    expect (text, tab.is_visible(css(".unread"))) == (text, is_lost)
  }
}

test "the game can be played in a browser that won't save it" {
  tab = open_office()
  tab.set_storage_full(true)
  tab.click("Paint it in")
  wait(2s)
  tab.press_in("Let it set", "enter")
  expect tab.is_visible("has forgotten asking")
}

fn idle_days(count: Int) -> List<Move> {
  var played = List<Move>()
  for _ in 0..count { played += [:close_counter, :go_home] }
  played
}

test "beginning again forgets the week that it asked about, and no other at any stage" {
  set_time_limit(120s)
  (asked_about, newer) = (idle_days(6), dry_monday + idle_days(5))
  var games: List<List<Move>> = [asked_about]
  for size in 0..=newer.size { games.push(newer[..size]) }

  tab = open_office()
  for game in games {
    load(tab, asked_about)
    tab.click("Begin again")
    save_from_another_tab(tab, game)
    tab.click("Forget it all")
    expect saved_moves(tab) == if game == asked_about { [] } else { game }
  }
}

test "Begin again, if its question was left open, doesn't forget the week that another tab has begun" {
  set_time_limit(120s)
  (tab, other) = (open_office(), open_office())
  refuse(tab, days: 6)
  tab.click("Begin again")
  other.click("Begin again")
  other.click("Forget it all")
  grant(other)
  tab.click("Forget it all")
  expect dry_years(other) == ["1929", "1931"]
}

test "a week whose last days couldn't be saved can still be begun again" {
  tab = open_office()
  refuse(tab, days: 4)
  tab.set_storage_full(true)
  for _ in 0..2 {
    tab.press_in("Say it can’t be done", "enter")
    tab.press_in("Lock up for the night", "enter")
  }

  tab.press_in("Begin again", "enter")
  tab.press_in("Forget it all", "enter")
  expect tab.has_text(css(".today"), "Monday, day 1 of 6")
}

// Another browser, which has only what Stet keeps through a crash. test/crashes.mjs kills a real
// one.
fn after_a_crash(tab: BrowserTab, name: Str) -> BrowserTab {
  reopened = open_tab("/", browser: name)
  for key in tab.stored_keys(:unsent) { reopened.store(:unsent, key, tab.stored(:unsent, key)) }
  reopened.reload()
  reopened
}

fn game_in(tab: BrowserTab) -> List<List<Text>> {
  shown = [".today", ".counter > footer button", ".countdown label:has(:checked)", ".remembered"]
  shown.map(selector => tab.texts(css(selector))) + [entries(tab)]
}

test "a crash after any press in a week, or in the next, loses nothing" {
  set_time_limit(240s)
  var presses: List<Text> = [
    "Paint it in",
    "Keep it wet",
    "Wipe it off",
    "Paint it in",
    "Keep it wet",
    "Let it set",
    "Lock up for the night",
  ]
  for _ in 0..5 { presses += ["Say it can’t be done", "Lock up for the night"] }
  presses += ["Begin again", "Forget it all", "Paint it in"]

  tab = open_office()
  for at, label in presses {
    if label == "Let it set" { let_it_set(tab) } else { tab.click(label) }
    reopened = after_a_crash(tab, "crash {at}")
    if reopened.is_visible("Open the counter") { reopened.click("Open the counter") }
    expect (label, game_in(reopened)) == (label, game_in(tab))
    reopened.close()
  }
}

test "a promise outlasts a crash, wet or standing, and so does taking one back" {
  set_time_limit(120s)
  tab = promise_ruth()
  wet = after_a_crash(tab, "wet")
  let_it_set(wet)
  expect your_word(after_a_crash(wet, "standing")) == ["Ruth Sallow", no_doctor, "owed"]

  tab.click("Take it back")
  taken_back = after_a_crash(tab, "taken back")
  let_it_set(taken_back)
  expect your_word(taken_back) == []
}
