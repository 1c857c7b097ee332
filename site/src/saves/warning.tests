// The warning that a move couldn't be saved.
import test_tabs { BrowserTab, css, role, wait }
import ../steps {
  click_each, dry_years, is_in_view, let_it_set, open_office, paint_with_four_stakes,
}

with test_tabs

const warning = "Your changes couldn't be saved on this device."

// The warning and all of the blotter's clock and controls are in view, and none is under it.
fn expect_warning_clear_of_clock(tab: BrowserTab, screen: (Int, Int)) {
  shown = tab.bounding_box(css("[role=alert], [role=status]", showing: warning))
  expect is_in_view(shown, screen)
  for target in [role(:timer), css(".countdown label"), "Wipe it off", "Let it set"] {
    expect (target, is_in_view(tab.bounding_box(target), screen, cover: shown)) == (target, true)
  }
}

test "the save warning leaves the clock in view, and the blotter's three controls can be pressed" {
  set_time_limit(120s)
  screen = each((360, 640), (1366, 768))
  tab = open_office()
  tab.resize(screen.0, screen.1)
  tab.set_storage_full(true)
  tab.click("Paint it in")
  expect_warning_clear_of_clock(tab, screen)

  tab.click("Keep it wet")
  expect tab.is_checked("Keep it wet")
  tab.click("Wipe it off")
  tab.click("Paint it in")
  expect_warning_clear_of_clock(tab, screen)
  let_it_set(tab)
  expect dry_years(tab) == ["1929", "1931"]
}

const screens = [
  (320, 568), (360, 640), (640, 360), (768, 1024), (900, 600), (1366, 768), (1920, 950),
]

test "the save warning leaves the clock in view on any screen, however scrolled, whichever save failed" {
  set_time_limit(240s)
  tab = open_office()
  if each(false, true) {
    paint_with_four_stakes(tab)
    tab.set_storage_full(true)
    tab.click("Keep it wet")
  } else {
    tab.set_storage_full(true)
    tab.click("Paint it in")
  }

  for screen in screens {
    tab.resize(screen.0, screen.1)
    for distance in [-5000.0, 5000.0] {
      tab.scroll_by(role(:timer), 0.0, distance)
      expect_warning_clear_of_clock(tab, screen)
    }
  }
}

test "the save warning stays until it's dismissed" {
  tab = open_office()
  expect not tab.has_text(css("body"), warning)
  tab.set_storage_full(true)
  click_each(tab, ["Paint it in", "Next, please", "How it works", "Back to work"])
  expect_warning_clear_of_clock(tab, (1280, 800))
  tab.click("Dismiss")
  expect not tab.has_text(css("body"), warning)
}

test "a save warning that has been dismissed doesn't return when the next save fails" {
  tab = open_office()
  tab.set_storage_full(true)
  tab.click("Paint it in")
  click_each(tab, ["Dismiss", "Wipe it off", "Paint it in"])
  wait(3.5s)
  expect tab.is_visible("Dries in 1:57") and not tab.has_text(css("body"), warning)
}
