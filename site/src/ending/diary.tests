import test_tabs { BrowserTab, css, role }
import ../steps { correct, entries, grant, open_office, refuse, set_and_go_home }

with test_tabs

// Unlike `refuse`, this also gets through a morning when nobody comes.
fn change_nothing(tab: BrowserTab, days: Int) {
  for _ in 0..days {
    tab.click(css(".counter > footer > button:first-child"))
    tab.click("Lock up for the night")
  }
}

test "the ending tells what the week changed, and who was only glimpsed" {
  tab = open_office()
  refuse(tab, days: 3)
  tab.click("Paint it in")
  tab.click("Wipe it off")
  refuse(tab)
  grant(tab)
  grant(tab)

  // Frank's correction changes five lines, and Walter's another five.
  expect tab.texts(css(".total"))[0].starts_with("2 corrections changed 10 entries.")
  expect tab.texts(css(".diary li p"))[3..] == [
    "Nothing was changed. Nora went home without.",
    "Frank Sallow, night watchman, stays at the mill, and misses the darts. Frank went home content.",
    "Walter Finch’s petition to save the railway reaches the Minister. Walter wasn’t there to be told.",
  ]
  expect tab.texts(css(".remembered h3")) == [
    "Edith Marsh would not thank you", "Walter Finch is dead", "June Finch would not thank you",
    "Nora Ash would not thank you", "Clement Baptiste would not thank you",
    "Frank Sallow would thank you", "Peter Ash was here, for a little while",
    "Robin Ash was here, for a little while",
  ]
  expect tab.texts(css(".once"))[0].starts_with("Once Walter took me to Vienna.")
  expect tab.texts(css(".now"))[0] == "Now They brought me his cap. I still put out two cups."

  expect tab.is_visible(role(:img, "The mill, at work"))
  tab.click("Show it as it was")
  expect tab.is_visible(role(:img, "The mill, burnt out"))
}

test "a clerk who refuses everyone leaves the town as it was" {
  tab = open_office()
  found = entries(tab)
  refuse(tab, days: 6)
  expect tab.is_visible("The town as you found it") and tab.is_visible("Only that they asked.")
  expect entries(tab) == found
}

test "beginning again asks first, and then forgets everything" {
  tab = open_office()
  found = entries(tab)
  correct(tab, "father’s blessing", "marries Tomasz")
  set_and_go_home(tab)
  change_nothing(tab, days: 5)
  tab.click("Begin again")
  tab.click("Cancel")
  expect tab.texts(css(".diary li p"))[1..3]
    == ["Nothing was changed. Agnes went home without.", "Nothing was changed. Nobody came."]
  expect tab.texts(css(".remembered h3"))[3..6]
    == ["Colin Crake was never born", "Tomasz Wolny is alive", "Halina Wolny owes you a whole life"]
  tab.click("Begin again")
  tab.click("Forget it all")
  expect entries(tab) == found and tab.has_text(css(".today"), "Monday, day 1 of 6")
}

test "Sunday has a card for each life that was changed, and for each that was wiped off" {
  set_time_limit(120s)
  tab = open_office()
  correct(tab, "is billeted", "at the Ferryman")
  tab.click("Wipe it off")
  correct(tab, "darts final", "stays at the mill")
  set_and_go_home(tab)
  change_nothing(tab, days: 5)
  expect tab.texts(css(".total"))[0].starts_with("1 correction changed 5 entries.")
  expect tab.texts(css(".remembered h3")) == [
    "June Finch would thank you",
    "Nora Ash would not thank you",
    "Frank Sallow would thank you",
    "Tomasz Wolny was here, for a little while",
    "Peter Ash was here, for a little while",
    "Robin Ash was here, for a little while",
  ]
  expect tab.texts(css(".glimpsed p"))[2]
    == "You saw Robin alive at your counter. No record of it exists."
}
