import test_tabs { css, open_tab, role, wait }
import ./steps { correct, open_office, speaker }

with test_tabs

test "the street's signs follow from the register" {
  tab = open_tab("/")
  expect tab.texts(css(".street text")) == [
    "CLOSED", "SURGERY", "THE FERRYMAN", "CRAKE, BUILDER", "CRAKE MOTORS", "OIL", "BINGO",
    "EYES DOWN AT 7", "KEEP OUT",
  ]
}

test "a new clerk is met by the letter, but one who has begun isn't" {
  tab = open_tab("/")
  expect tab.is_visible("To the new clerk") and tab.has_text(css(".letter"), "give your word")
  tab.click("Open the counter")
  tab.click("Paint it in")
  tab.click("Wipe it off")
  tab.reload()
  expect not tab.is_visible("To the new clerk") and speaker(tab) == "Edith Marsh"
}

test "the fluid waits while the letter is read again" {
  tab = open_office()
  tab.click("Paint it in")
  tab.click("How it works")
  wait(20.5s)
  tab.click("Back to work")
  wait(3s)
  expect tab.is_visible("Dries in 1:57")
}

test "on a phone, nothing overflows, and the window turns toward what has changed" {
  tab = open_office()
  tab.resize(360, 740)
  expect not tab.overflows_horizontally(css("html"))
  correct(tab, "sells Pear Tree House", "Clement Baptiste")
  expect not tab.overflows_horizontally(css("html"))
  cross = tab.bounding_box(role(:img, "Colin’s cross"))
  expect 0.0 < cross.x < 300.0 and 0.0 < cross.y < 400.0
}

test "a clerk who presses things at random breaks nothing" {
  set_time_limit(120s)
  open_office().run_random_steps(120)
}
