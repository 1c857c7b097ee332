// "Let it set" waits for two seconds after painting.
import test_tabs { BrowserTab, css, wait }
import ../steps {
  click_each, dry_years, give_word, no_doctor, open_entry, open_office, refuse, speaker,
  tuesday_owing_ruth,
}

with test_tabs

// Taps a point of the screen, where the target has to be.
fn tap_at(tab: BrowserTab, target: Str, x: F64, y: F64) {
  box = tab.bounding_box(target)
  expect 0.0 <= x - box.x <= box.width and 0.0 <= y - box.y <= box.height
  tab.finger_down(target, x - box.x, y - box.y)
  tab.finger_up()
}

test "a slow double tap on a wording at the foot of a phone leaves the fluid wet" {
  set_time_limit(120s)
  gap = each(600ms, 1200ms, 1800ms)
  tab = tuesday_owing_ruth()
  tab.resize(360, 640)
  open_entry(tab, "By one vote")
  baths = css(".details .brush", showing: "swimming baths")
  tab.focus(baths)
  box = tab.bounding_box(baths)
  tab.scroll_by(css(".ledger h2"), 0.0, box.y + box.height - 640.0)

  (x, y) = (box.x + box.width - 10.0, 640.0 - box.height / 2.0)
  tap_at(tab, baths, x, y)
  wait(gap)
  tap_at(tab, "Let it set", x, y)
  expect dry_years(tab) == [] and speaker(tab) == "Ruth Sallow"
  expect tab.is_visible("You gave Ruth your word on Monday. This would break it.")

  wait(3s - gap)
  tap_at(tab, "Let it set", x, y)
  expect dry_years(tab) == ["1929", "1931", "1950"]
}

test "while fluid is kept wet, wiping needn't wait, and Enter sets it only after two seconds" {
  tab = open_office()
  tab.click("Paint it in")
  tab.click("Keep it wet")
  wait(1s)
  tab.click("Wipe it off")
  wait(5s)
  tab.click("Paint it in")
  wait(1s)
  tab.press_in("Let it set", "enter")
  expect tab.is_visible("Wipe it off") and tab.is_checked("Keep it wet")
  wait(2s)
  tab.press("enter")
  expect dry_years(tab) == ["1929", "1931"]
}

// How the fluid that's on the page came to be there.
type Painting = first | after_wiping | in_another_window | in_a_window_not_yet_heard

fn paint(tab: BrowserTab, painting: Painting) {
  if painting is :after_wiping | :in_a_window_not_yet_heard {
    tab.click("Paint it in")
    wait(3s)
  }

  match painting {
    :first => tab.click("Paint it in")
    :after_wiping => {
      tab.click("Wipe it off")
      tab.click("Paint it in")
    }
    :in_another_window => open_office().click("Paint it in")
    :in_a_window_not_yet_heard => {
      moves = `{"moves":[{"paint":"train_caught"},"wipe",{"paint":"train_caught"}]}`
      tab.store(:unsent, "withy-cross", moves, is_heard: false)
    }
  }
}

// A screen reader clicks with no pointer and no key.
type Press = mouse | finger | enter | space | screen_reader

fn press_let_it_set(tab: BrowserTab, way: Press, held_for: Duration = 0s) {
  match way {
    :mouse => {
      tab.hover("Let it set")
      tab.pointer_down()
      wait(held_for)
      tab.pointer_up()
    }
    :finger => {
      tab.finger_down("Let it set", 20.0, 20.0)
      wait(held_for)
      tab.finger_up()
    }
    :enter | :space => {
      tab.focus("Let it set")
      tab.key_down(way.name)
      wait(held_for)
      if held_for > 0s { tab.key_repeat(way.name) }
      tab.key_up(way.name)
    }
    :screen_reader => tab.fire_event("Let it set", "click")
  }
}

fn is_wet(tab: BrowserTab) -> Bool { tab.is_visible("Wipe it off") }

fn looks_unavailable(tab: BrowserTab) -> Bool {
  tab.attribute("Let it set", "aria-disabled") == "true"
}

test "however fluid was painted, no press sets it within two seconds, and any press does after that" {
  set_time_limit(240s)
  (painting, way) = (each(Painting.all), each(Press.all))
  tab = open_office()
  paint(tab, painting)
  for pause in [0ms, 700ms, 1250ms] {
    wait(pause)
    press_let_it_set(tab, way)
    expect is_wet(tab) and looks_unavailable(tab)
  }

  wait(100ms)
  expect not looks_unavailable(tab)
  press_let_it_set(tab, way)
  expect dry_years(tab) == ["1929", "1931"]
}

test "a press on Let it set that begins within two seconds does nothing, even if it ends after them" {
  set_time_limit(120s)
  way = each(Press.mouse, Press.finger, Press.enter, Press.space)
  tab = open_office()
  tab.click("Paint it in")
  wait(1900ms)
  press_let_it_set(tab, way, held_for: 200ms)
  expect is_wet(tab)
  press_let_it_set(tab, way)
  expect dry_years(tab) == ["1929", "1931"]
}

test "Let it set's two seconds run whatever stops the clock, and a promise doesn't start them over" {
  tab = open_office()
  tab.click("Paint it in")
  tab.click("Keep it wet")
  tab.click("How it works")
  wait(1900ms)
  tab.click("Back to work")
  give_word(tab, "Ruth", no_doctor)
  expect looks_unavailable(tab)
  wait(100ms)
  press_let_it_set(tab, :enter)
  expect dry_years(tab) == ["1929", "1931"]
}

test "Let it set doesn't wait after a reload, but does for the next correction" {
  tab = open_office()
  tab.click("Paint it in")
  tab.reload()
  press_let_it_set(tab, :enter)
  tab.click("Lock up for the night")
  tab.click("Paint it in")
  press_let_it_set(tab, :enter)
  expect is_wet(tab)
}

test "Let it set waits again for the same correction in the next week, however fast this one was played" {
  tab = open_office()
  tab.click("Paint it in")
  wait(2s)
  tab.click("Wipe it off")
  refuse(tab, days: 6)
  click_each(tab, ["Begin again", "Forget it all", "Paint it in"])
  press_let_it_set(tab, :enter)
  expect is_wet(tab)
}
