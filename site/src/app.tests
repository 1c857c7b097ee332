import test_tabs { css, open_tab, role }
import ./steps { correct, dry_years, let_it_set, open_office, speaker }

with test_tabs

test "the street's signs follow from the register" {
  tab = open_tab("/")
  expect tab.texts(css(".street text")) == [
    "CLOSED", "SURGERY", "THE FERRYMAN", "CRAKE, BUILDER", "CRAKE MOTORS", "OIL", "BINGO",
    "EYES DOWN AT 7", "KEEP OUT",
  ]
}

test "a new clerk is met by the letter, but one who has begun isn't" {
  tab = open_tab("/")
  expect tab.is_visible("To the new clerk") and tab.has_text(css(".letter"), "give your word")
  tab.click("Open the counter")
  tab.click("Paint it in")
  tab.click("Wipe it off")
  tab.reload()
  expect not tab.is_visible("To the new clerk") and speaker(tab) == "Edith Marsh"
}

test "on a phone, nothing overflows, and the window turns toward what has changed" {
  tab = open_office()
  tab.resize(360, 740)
  expect not tab.overflows_horizontally(css("html"))
  correct(tab, "sells Pear Tree House", "Clement Baptiste")
  expect not tab.overflows_horizontally(css("html"))
  cross = tab.bounding_box(role(:img, "Colin’s cross"))
  expect 0.0 < cross.x < 300.0 and 0.0 < cross.y < 400.0
}

test "a clerk who presses things at random breaks nothing" {
  set_time_limit(120s)
  open_office().run_random_steps(120)
}

test "the first correction in README.md plays as it's shown there" {
  tab = open_tab("/")
  tab.click("Open the counter")
  expect speaker(tab) == "Edith Marsh" and tab.is_visible("wants to play to a full hall")

  tab.click("Paint it in")
  expect tab.count(css(".queue .name")) == 6 and tab.is_visible("Dries in 2:00")
  tab.click("Keep it wet")
  for _ in 0..2 { tab.click("Next, please") }
  expect speaker(tab) == "June Finch" and tab.is_visible("will never have been born")
  for _ in 0..3 { tab.click("Next, please") }
  expect speaker(tab) == "Josie Baptiste" and tab.is_visible("will be dead when it dries")

  tab.click("Wipe it off")
  correct(tab, "has the tea to get", "steps in")
  let_it_set(tab)
  expect dry_years(tab) == ["1929", "1952"] and tab.is_visible("has forgotten asking")
  expect tab.is_visible("The fluid is dry. It has always been this way.")
  tab.click("Lock up for the night")
  expect tab.has_text(css(".today"), "Tuesday")
}
