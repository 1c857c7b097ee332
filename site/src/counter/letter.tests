import test_tabs { css, open_tab }
import ../steps { speaker }

with test_tabs

test "a new clerk is met by the letter, but one who has begun isn't" {
  tab = open_tab("/")
  expect tab.is_visible("To the new clerk") and tab.has_text(css(".letter"), "give your word")
  tab.click("Open the counter")
  tab.click("Paint it in")
  tab.click("Wipe it off")
  tab.reload()
  expect not tab.is_visible("To the new clerk") and speaker(tab) == "Edith Marsh"
}
