// On a desktop the blotter sticks to the foot of the window, over whatever of the plea is there.
import test_tabs { BrowserTab, css }
import ./steps { is_on_screen, paint_baths, tuesday_owing_ruth }

with test_tabs

fn is_in_view(tab: BrowserTab, target: Str, width: Int, height: Int) -> Bool {
  box = tab.bounding_box(target)
  is_on_screen(box, width, height) and not box.overlaps(tab.bounding_box(css(".blotter")))
}

test "Ruth's whole plea shows with the notice, without scrolling" {
  set_time_limit(120s)
  (width, height) = each((1280, 720), (1366, 768), (1920, 950))
  tab = tuesday_owing_ruth()
  tab.resize(width, height)
  paint_baths(tab)
  words = css(".said", text: "“This is the picture I’d sit through twice. Let it run.”")

  // Finding the wording may have scrolled the page, so this looks again from its very top.
  for _ in 0..2 {
    for target in [css(".reminders"), css(".two-lives"), words, "Next, please"] {
      expect (target, is_in_view(tab, target, width, height)) == (target, true)
    }

    for target in [css(".stakes"), "Let it set"] {
      expect is_on_screen(tab.bounding_box(target), width, height)
    }

    tab.scroll_by(css(".countdown"), 0.0, -5000.0)
  }
}
