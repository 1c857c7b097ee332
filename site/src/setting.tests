// "Let it set" waits for two seconds after painting.
import test_tabs { BrowserTab, css, wait }
import ./steps { dry_years, open_entry, open_office, speaker, tuesday_owing_ruth }

with test_tabs

// Taps a point of the screen, where the target has to be.
fn tap_at(tab: BrowserTab, target: Str, x: F64, y: F64) {
  box = tab.bounding_box(target)
  expect 0.0 <= x - box.x <= box.width and 0.0 <= y - box.y <= box.height
  tab.finger_down(target, x - box.x, y - box.y)
  tab.finger_up()
}

test "a slow double tap on a wording at the foot of a phone leaves the fluid wet" {
  set_time_limit(120s)
  gap = each(600ms, 1200ms, 1800ms)
  tab = tuesday_owing_ruth()
  tab.resize(360, 640)
  open_entry(tab, "By one vote")
  baths = css(".details .brush", showing: "swimming baths")
  tab.focus(baths)
  box = tab.bounding_box(baths)
  tab.scroll_by(css(".ledger h2"), 0.0, box.y + box.height - 640.0)

  (x, y) = (box.x + box.width - 10.0, 640.0 - box.height / 2.0)
  tap_at(tab, baths, x, y)
  wait(gap)
  tap_at(tab, "Let it set", x, y)
  expect dry_years(tab) == [] and speaker(tab) == "Ruth Sallow"
  expect tab.is_visible("You gave Ruth your word on Monday. This would break it.")

  wait(3s - gap)
  tap_at(tab, "Let it set", x, y)
  expect dry_years(tab) == ["1929", "1931", "1950"]
}

test "while it's kept wet, wiping needn't wait, and Enter sets it only after the two seconds" {
  tab = open_office()
  tab.click("Paint it in")
  tab.click("Keep it wet")
  wait(1s)
  tab.click("Wipe it off")
  wait(5s)
  tab.click("Paint it in")
  wait(1s)
  tab.press_in("Let it set", "enter")
  expect tab.is_visible("Wipe it off") and tab.is_checked("Keep it wet")
  wait(2s)
  tab.press("enter")
  expect dry_years(tab) == ["1929", "1931"]
}
