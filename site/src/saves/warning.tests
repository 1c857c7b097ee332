// The warning that a move couldn't be saved.
import test_tabs { BrowserTab, css, role, wait }
import ../steps { dry_years, is_on_screen, let_it_set, open_office, paint_the_longest_notice }

with test_tabs

const warning = "Your changes couldn't be saved on this device."

// The warning and all of the blotter's clock and controls are in view, and none is under it.
fn expect_all_in_view(tab: BrowserTab, width: Int, height: Int) {
  shown = tab.bounding_box(css("[role=alert], [role=status]", showing: warning))
  expect is_on_screen(shown, width, height)
  for target in [role(:timer), css(".countdown label"), "Wipe it off", "Let it set"] {
    box = tab.bounding_box(target)
    expect (target, is_on_screen(box, width, height), box.overlaps(shown)) == (target, true, false)
  }
}

test "the warning leaves the clock in view, and its three controls can be pressed" {
  set_time_limit(120s)
  (width, height) = each((360, 640), (1366, 768))
  tab = open_office()
  tab.resize(width, height)
  tab.set_storage_full(true)
  tab.click("Paint it in")
  expect_all_in_view(tab, width, height)

  tab.click("Keep it wet")
  expect tab.is_checked("Keep it wet")
  tab.click("Wipe it off")
  tab.click("Paint it in")
  expect_all_in_view(tab, width, height)
  let_it_set(tab)
  expect dry_years(tab) == ["1929", "1931"]
}

const screens = [
  (320, 568), (360, 640), (640, 360), (768, 1024), (900, 600), (1366, 768), (1920, 950),
]

test "it does on any screen, at either end of the page, whichever save has failed" {
  set_time_limit(240s)
  tab = open_office()
  if each(false, true) {
    paint_the_longest_notice(tab)
    tab.set_storage_full(true)
    tab.click("Keep it wet")
  } else {
    tab.set_storage_full(true)
    tab.click("Paint it in")
  }

  for (width, height) in screens {
    tab.resize(width, height)
    for distance in [-5000.0, 5000.0] {
      tab.scroll_by(role(:timer), 0.0, distance)
      expect_all_in_view(tab, width, height)
    }
  }
}

test "the warning stays until it's dismissed" {
  tab = open_office()
  expect not tab.has_text(css("body"), warning)
  tab.set_storage_full(true)
  for label in ["Paint it in", "Next, please", "How it works", "Back to work"] { tab.click(label) }
  expect_all_in_view(tab, 1280, 800)
  tab.click("Dismiss")
  expect not tab.has_text(css("body"), warning)
}

test "a save warning that has been dismissed doesn't return when the next save fails" {
  tab = open_office()
  tab.set_storage_full(true)
  tab.click("Paint it in")
  for label in ["Dismiss", "Wipe it off", "Paint it in"] { tab.click(label) }
  wait(3.5s)
  expect tab.is_visible("Dries in 1:57") and not tab.has_text(css("body"), warning)
}
