import test_tabs { css, open_tab }
import ./steps { correct, dry_years, let_it_set, open_office, speaker }

with test_tabs

test "a clerk who presses things at random breaks nothing" {
  set_time_limit(120s)
  open_office().run_random_steps(120)
}

test "the first correction in README.md plays as it's shown there" {
  tab = open_tab("/")
  tab.click("Open the counter")
  expect speaker(tab) == "Edith Marsh" and tab.is_visible("wants to play to a full hall")

  tab.click("Paint it in")
  expect tab.count(css(".queue .name")) == 6 and tab.is_visible("Dries in 2:00")
  tab.click("Keep it wet")
  for _ in 0..2 { tab.click("Next, please") }
  expect speaker(tab) == "June Finch" and tab.is_visible("will never have been born")
  for _ in 0..3 { tab.click("Next, please") }
  expect speaker(tab) == "Josie Baptiste" and tab.is_visible("will be dead when it dries")

  tab.click("Wipe it off")
  correct(tab, "has the tea to get", "steps in")
  let_it_set(tab)
  expect dry_years(tab) == ["1929", "1952"] and tab.is_visible("has forgotten asking")
  expect tab.is_visible("The fluid is dry. It has always been this way.")
  tab.click("Lock up for the night")
  expect tab.has_text(css(".today"), "Tuesday")
}
