import test_tabs { BrowserTab, role, wait }
import ./steps { dry_years, open_office }

with test_tabs

fn clocks(windows: [BrowserTab]) -> List<Text> { windows.flat_map(tab => tab.texts(role(:timer))) }

test "another window doesn't dry the fluid while the letter is read in this one" {
  set_time_limit(240s)
  (a, b) = (open_office(), open_office())
  a.click("Paint it in")
  a.click("How it works")
  wait(5m)
  a.click("Back to work")
  expect clocks([a, b]) == ["Dries in 2:00", "Dries in 2:00"]
}

test "after a reload, the fluid dries by the reloaded window's clock alone" {
  set_time_limit(240s)
  (a, b) = (open_office(), open_office())
  a.click("Paint it in")
  wait(100s)
  a.reload()
  wait(30s)
  expect clocks([a, b]) == ["Dries in 1:30", "Dries in 2:00"]
  wait(89s)
  expect clocks([a, b]) == ["Dries in 0:01", "Dries in 2:00"]
  wait(1s)
  expect dry_years(a) == ["1929", "1931"] and dry_years(b) == ["1929", "1931"]
}

test "once the window that painted is closed, the other's clock stands until it's used" {
  set_time_limit(240s)
  (a, b) = (open_office(), open_office())
  a.click("Paint it in")
  a.close()
  wait(5m)
  expect clocks([b]) == ["Dries in 2:00"]
  b.click("Next, please")
  wait(119s)
  expect clocks([b]) == ["Dries in 0:01"]
  wait(1s)
  expect dry_years(b) == ["1929", "1931"]
}
