// The counter's footer sticks to the foot of the window, over whatever of the counter is there.
import test_tabs { BrowserTab, css }
import ../steps {
  footer, grant, is_in_view, open_office, paint_baths, paint_with_four_stakes, refuse,
  tuesday_owing_ruth,
}

with test_tabs

test "Ruth's whole plea shows with the stakes, without scrolling" {
  set_time_limit(120s)
  screen = each((1280, 720), (1366, 768), (1920, 950))
  tab = tuesday_owing_ruth()
  tab.resize(screen.0, screen.1)
  paint_baths(tab)
  words = css(".said", text: "“This is the picture I’d sit through twice. Let it run.”")

  // Finding the wording may have scrolled the page, so this looks again from its very top.
  for _ in 0..2 {
    for target in [css(".reminders"), css(".two-lives"), words, "Next, please"] {
      expect (target, is_in_view(tab.bounding_box(target), screen, cover: footer(tab)))
        == (target, true)
    }

    for target in [css(".stakes"), "Let it set"] {
      expect is_in_view(tab.bounding_box(target), screen)
    }

    tab.scroll_by(css(".countdown"), 0.0, -5000.0)
  }
}

// Tabs from the window to the counter's footer, and gives the controls that stayed hidden.
fn hidden_stops(tab: BrowserTab, screen: (Int, Int)) -> List<Text> {
  var hidden = List<Text>()
  tab.press_in("Year", "tab")
  while tab.count(css(".counter > footer :focus")) == 0 {
    is_control = tab.count(css("[role=tabpanel]:focus")) == 0
    if is_control and not is_in_view(tab.bounding_box(css(":focus")), screen, cover: footer(tab)) {
      hidden += tab.texts(css(":focus"))
    }

    tab.press("tab")
  }

  hidden
}

test "whatever is tabbed to in a plea comes into view, on any screen and under any stakes" {
  set_time_limit(240s)
  promises = each(0, 1, 4)
  tab = if promises == 1 { tuesday_owing_ruth() } else { open_office() }
  match promises {
    0 => tab.click("Paint it in")
    1 => paint_baths(tab)
    else => paint_with_four_stakes(tab)
  }

  // Each screen has another speaker.
  for screen in [(900, 500), (900, 700), (1280, 600), (1280, 720), (1920, 950), (360, 640)] {
    tab.resize(screen.0, screen.1)
    tab.scroll_by(css(".countdown"), 0.0, -5000.0)
    expect (screen, hidden_stops(tab, screen)) == (screen, [])
    tab.press_in("Next, please", "enter")
  }
}

test "whatever is tabbed to in a request comes into view, even over a refusal" {
  set_time_limit(120s)
  tab = open_office()
  if each(false, true) {
    refuse(tab)
    grant(tab)
    refuse(tab)
  }

  for screen in [(900, 500), (1280, 600), (1280, 660), (360, 640), (360, 740)] {
    tab.resize(screen.0, screen.1)
    tab.scroll_by(css(".counter > footer"), 0.0, -5000.0)
    expect (screen, hidden_stops(tab, screen)) == (screen, [])
  }
}
