// What's left of a game after a crash. test/crashes.mjs kills a real browser.
import test_tabs { BrowserTab, css, open_tab }
import ../steps { entries, let_it_set, no_doctor, open_office, promise_ruth, your_word }

with test_tabs

// Another browser, which has only what Stet keeps through a crash.
fn after_a_crash(tab: BrowserTab, name: Str) -> BrowserTab {
  reopened = open_tab("/", browser: name)
  for key in tab.stored_keys(:unsent) { reopened.store(:unsent, key, tab.stored(:unsent, key)) }
  reopened.reload()
  reopened
}

fn game_in(tab: BrowserTab) -> List<List<Text>> {
  shown = [".today", ".counter > footer button", ".countdown label:has(:checked)", ".remembered"]
  shown.map(selector => tab.texts(css(selector))) + [entries(tab)]
}

test "a crash after any press in a week, or in the next, loses nothing" {
  set_time_limit(240s)
  var presses: List<Text> = [
    "Paint it in",
    "Keep it wet",
    "Wipe it off",
    "Paint it in",
    "Keep it wet",
    "Let it set",
    "Lock up for the night",
  ]
  for _ in 0..5 { presses += ["Say it can’t be done", "Lock up for the night"] }
  presses += ["Begin again", "Forget it all", "Paint it in"]

  tab = open_office()
  for at, label in presses {
    if label == "Let it set" { let_it_set(tab) } else { tab.click(label) }
    reopened = after_a_crash(tab, "crash {at}")
    if reopened.is_visible("Open the counter") { reopened.click("Open the counter") }
    expect (label, game_in(reopened)) == (label, game_in(tab))
    reopened.close()
  }
}

test "a promise outlasts a crash, wet or standing, and so does taking one back" {
  set_time_limit(120s)
  tab = promise_ruth()
  wet = after_a_crash(tab, "wet")
  let_it_set(wet)
  expect your_word(after_a_crash(wet, "standing")) == ["Ruth Sallow", no_doctor, "owed"]

  tab.click("Take it back")
  taken_back = after_a_crash(tab, "taken back")
  let_it_set(taken_back)
  expect your_word(taken_back) == []
}

test "promises are saved as moves, and one that the rules refuse is skipped" {
  tab = promise_ruth()
  tab.click("Take it back")
  monday = `{"moves":[{"paint":"train_caught"},{"give_word":["ruth","josie_dies"]}`
  expect tab.stored(:unsent, "withy-cross") == monday + `,"take_back_word"]}`

  tab.store(:unsent, "withy-cross", monday + `,{"give_word":["edith","june_born"]},"let_dry"]}`)
  tab.reload()
  expect your_word(tab) == ["Ruth Sallow", no_doctor, "owed"] and tab.count(css(".unread")) == 0
}
