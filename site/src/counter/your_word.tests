import test_tabs { css }
import ../steps {
  colins_kit, correct, give_word, grant, let_it_set, listed, no_doctor, open_line, open_office,
  promise_ruth, refuse, set_and_go_home, viaduct, your_word,
}

with test_tabs

const shut_pub = "I shut the pub. I sit upstairs, on the side away from the river."

test "the promise that replaced another is the one that stands, and it opens its blank line" {
  tab = promise_ruth()
  give_word(tab, "Clement", viaduct)
  tab.reload()
  expect your_word(tab) == []
  let_it_set(tab)
  expect your_word(tab) == ["Clement Baptiste", viaduct, "owed"]

  tab.click("Your word")
  tab.click(viaduct)
  expect open_line(tab) == ["1970 10 Jul", "Nothing happens."] and tab.count(css("dialog")) == 0
  expect tab.is_focused(css(".entry:has(.details) > button"))
}

test "wiping takes the promise with it" {
  tab = promise_ruth()
  tab.click("Wipe it off")
  grant(tab)
  expect your_word(tab) == []
}

test "one promise is kept, and another is owed until Saturday's correction has gone" {
  set_time_limit(120s)
  tab = promise_ruth()
  set_and_go_home(tab)
  tab.click("Paint it in")
  give_word(tab, "Dora", colins_kit)
  expect your_word(tab) == ["Ruth Sallow", no_doctor, "owed"]
  let_it_set(tab)
  both: List<Text> = ["Ruth Sallow", no_doctor, "kept", "Dora Bell", colins_kit]
  expect your_word(tab) == both + ["owed"]

  tab.click("Lock up for the night")
  refuse(tab, days: 3)
  expect tab.has_text(css(".today"), "Saturday") and your_word(tab) == both + ["owed"]
  tab.click("Say it can’t be done")
  expect your_word(tab) == both + ["broken"]
  tab.click("Lock up for the night")
  expect tab.is_visible("You gave your word") and listed(tab) == both + ["broken"]

  tab.click("Begin again")
  tab.click("Forget it all")
  expect your_word(tab) == []
}

test "with no promise, Sunday says nothing of them" {
  tab = open_office()
  refuse(tab, days: 6)
  expect tab.is_visible("Begin again") and not tab.is_visible("You gave your word")
}

test "on a morning when nobody comes, the owed promises are on the counter" {
  tab = open_office()
  correct(tab, "darts final", "stays at the mill")
  give_word(tab, "Nora", shut_pub)
  set_and_go_home(tab)
  expect listed(tab) == []
  refuse(tab, days: 3)
  expect tab.is_visible("Close the counter") and listed(tab) == ["Nora Ash", shut_pub, "owed"]
  correct(tab, "is billeted", "at the Ferryman")
  let_it_set(tab)
  expect your_word(tab) == ["Nora Ash", shut_pub, "kept"]
}

test "a promise that's kept isn't on the counter when nobody comes" {
  tab = open_office()
  correct(tab, "darts final", "stays at the mill")
  give_word(tab, "Nora", shut_pub)
  set_and_go_home(tab)
  correct(tab, "is billeted", "at the Ferryman")
  set_and_go_home(tab)
  refuse(tab)
  expect tab.is_visible("Close the counter") and listed(tab) == []
}
