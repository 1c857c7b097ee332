import random
import test_tabs { BrowserTab, css, open_tab, role, wait }
import ../steps {
  correct, dry_years, give_word, let_it_set, no_doctor, open_entry, open_office, promise_ruth,
  saved_moves, your_word,
}

with test_tabs

fn clocks(windows: [BrowserTab]) -> List<Text> { windows.flat_map(tab => tab.texts(role(:timer))) }

test "left alone, a correction that changes four lives dries in ninety seconds, for good" {
  set_time_limit(120s)
  tab = open_office()
  correct(tab, "want of a stamp", "reaches the Minister")
  expect tab.is_visible("Dries in 1:30")
  wait(89.5s)
  expect tab.is_visible("Dries in 0:01")
  wait(1s)
  expect not tab.is_visible("Wipe it off")
  tab.reload()
  expect dry_years(tab) == ["1929", "1965"]
  open_entry(tab, "reaches the Minister")
  expect tab.is_visible("This has dried, and can never be changed.")
  expect tab.count(css(".details .brush")) == 0
}

test "the clock warns of its last fifteen seconds, and then the fluid sets by itself" {
  set_time_limit(120s)
  tab = open_office()
  correct(tab, "darts final", "stays at the mill")
  expect clocks([tab]) == ["Dries in 1:15"]
  wait(59.5s)
  expect clocks([tab]) == ["Dries in 0:16"] and tab.count(css(".hurry")) == 0
  expect not tab.has_text(role(:status), "The fluid is nearly dry.")
  wait(1s)
  expect tab.texts(css(".hurry [role=timer]")) == ["Dries in 0:15"]
  expect tab.has_text(role(:status), "The fluid is nearly dry.")
  wait(15s)
  expect tab.is_visible("The fluid is dry. It has always been this way.")
}

test "a correction that's painted after a wipe gets the whole of its own drying time" {
  tab = open_office()
  correct(tab, "want of a stamp", "reaches the Minister")
  wait(85s)
  tab.click("Wipe it off")
  wait(10s)
  correct(tab, "darts final", "stays at the mill")
  wait(10.5s)
  expect tab.texts(role(:timer)) == ["Dries in 1:05"]
}

test "the fluid doesn't dry while it's kept wet, or while the tab is hidden" {
  set_time_limit(120s)
  tab = open_office()
  correct(tab, "want of a stamp", "reaches the Minister")
  tab.click("Keep it wet")
  wait(2m)
  tab.click("Keep it wet")
  tab.hide()
  wait(2m)
  tab.show()
  expect tab.is_visible("Dries in 1:30")
}

test "the fluid waits while the letter is read again" {
  tab = open_office()
  tab.click("Paint it in")
  tab.click("How it works")
  wait(20.5s)
  tab.click("Back to work")
  wait(3s)
  expect tab.is_visible("Dries in 1:57")
}

test "the clock waits while my word is read, and a promise stands if the fluid dries by itself" {
  set_time_limit(120s)
  tab = promise_ruth()
  tab.click("Your word")
  expect tab.is_visible("Your word to Ruth will stand once the fluid sets.")
  wait(10s)
  tab.click("Back to work")
  expect tab.texts(role(:timer)) == ["Dries in 2:00"]
  wait(120.5s)
  expect your_word(tab) == ["Ruth Sallow", no_doctor, "owed"]
}

test "in a browser that won't save, the fluid still dries by itself" {
  set_time_limit(120s)
  tab = open_office()
  tab.set_storage_full(true)
  tab.reload()
  tab.click("Open the counter")
  tab.click("Paint it in")
  wait(120.5s)
  expect tab.is_visible("has forgotten asking")
}

test "what's kept wet in one tab is kept wet in the other, and after a reload" {
  (tab, other) = (open_office(), open_office())
  tab.click("Paint it in")
  tab.click("Keep it wet")
  tab.reload()
  expect tab.is_checked("Keep it wet") and other.is_checked("Keep it wet")
}

test "another window doesn't dry the fluid while the letter is read in this one" {
  set_time_limit(240s)
  (a, b) = (open_office(), open_office())
  a.click("Paint it in")
  a.click("How it works")
  wait(5m)
  a.click("Back to work")
  expect clocks([a, b]) == ["Dries in 2:00", "Dries in 2:00"]
}

test "after a reload, the fluid dries by the reloaded window's clock alone" {
  set_time_limit(240s)
  (a, b) = (open_office(), open_office())
  a.click("Paint it in")
  wait(100s)
  a.reload()
  wait(30s)
  expect clocks([a, b]) == ["Dries in 1:30", "Dries in 2:00"]
  wait(89s)
  expect clocks([a, b]) == ["Dries in 0:01", "Dries in 2:00"]
  wait(1s)
  expect dry_years(a) == ["1929", "1931"] and dry_years(b) == ["1929", "1931"]
}

test "once the window that painted is closed, the other's clock stands until it's used" {
  set_time_limit(240s)
  (a, b) = (open_office(), open_office())
  a.click("Paint it in")
  a.close()
  wait(5m)
  expect clocks([b]) == ["Dries in 2:00"]
  b.click("Next, please")
  wait(119s)
  expect clocks([b]) == ["Dries in 0:01"]
  wait(1s)
  expect dry_years(b) == ["1929", "1931"]
}

test "one tab's clock doesn't dry the correction that another has just painted in its place" {
  set_time_limit(120s)
  (tab, other) = (open_office(), open_office())
  correct(tab, "darts final", "stays at the mill")
  wait(72.5s)
  expect tab.is_visible("Dries in 0:03")
  other.store(
    :unsent,
    "withy-cross",
    `{"moves":[{"paint":"frank_stays"},"wipe",{"paint":"petition_arrives"}]}`,
  )
  wait(20.5s)
  expect tab.is_visible("Dries in 1:10") and saved_moves(tab).size == 3
}

// Two windows that paint at the same instant can leave this: as many moves, but another correction.
test "time that was counted against one correction doesn't dry the one that takes its place" {
  set_time_limit(120s)
  (a, b) = (open_office(), open_office())
  b.click("Paint it in")
  wait(80s)
  a.click("Next, please")
  a.store(:unsent, "withy-cross", `{"moves":[{"paint":"frank_stays"}]}`)
  wait(2s)
  expect clocks([a, b]) == ["Dries in 1:13", "Dries in 1:15"]
}

test "a promise that's given in one window starts neither clock over, and stands in both" {
  set_time_limit(120s)
  (a, b) = (open_office(), open_office())
  a.click("Paint it in")
  wait(20s)
  give_word(b, "Ruth", no_doctor)
  wait(5s)
  expect clocks([a, b]) == ["Dries in 1:40", "Dries in 1:55"]
  let_it_set(a)
  for tab in [a, b] { expect your_word(tab) == ["Ruth Sallow", no_doctor, "owed"] }
}

// What a player might do in a window, and whether that's using it.
table Step    | is_use: Bool {
  click       | true
  tap         | true
  press_a_key | true
  reload      | true
  open_afresh | true
  read_letter | true
  keep_wet    | true
  point       | false
  scroll      | false
  hide        | false
  close       | false
}

data Model { tab: BrowserTab, seconds_left: Int = 120, is_closed: Bool = false }

test "whatever is done in three windows, only the clock of the one last used runs" {
  set_time_limit(240s)
  var rng = random.new(each(0..4))
  var steps = Step.all[..] + Step.all
  rng.shuffle(edit steps)

  var windows = List.filled_by(3, _ => Model { tab: open_office() })
  var latest = 0
  windows[latest].tab.click("Paint it in")
  for step in steps {
    var at = rng.below(windows.size)
    while windows[at].is_closed and step != :open_afresh { at = rng.below(windows.size) }
    take_step(edit windows[at], step)
    if step.is_use { latest = at }
    wait(2s)

    is_stopped = step == :keep_wet or (at == latest and step is :read_letter | :hide)
    if not is_stopped { windows[latest].seconds_left -= 2 }
    finish_step(windows[at].tab, step)
    for model in windows.filter(it => not it.is_closed) {
      left = model.seconds_left
      expect (step, clocks([model.tab]))
        == (step, ["Dries in {left / 60}:{(left % 60).zero_pad(2)}"])
    }
  }
}

fn take_step(edit model: Model, step: Step) {
  match step {
    :click => model.tab.click(css("h1"))
    :tap => model.tab.tap(css("h1"))
    :press_a_key => model.tab.press("shift")
    :reload => {
      model.tab.reload()
      model.seconds_left = 120
    }
    :open_afresh => {
      if not model.is_closed { model.tab.close() }
      model = Model { tab: open_tab("/") }
    }
    :read_letter => model.tab.click("How it works")
    :keep_wet => model.tab.click("Keep it wet")
    :point => model.tab.hover("Let it set")
    :scroll => model.tab.scroll_by(css("h1"), 0.0, 40.0)
    :hide => model.tab.hide()
    :close => {
      model.tab.close()
      model.is_closed = true
    }
  }
}

fn finish_step(tab: BrowserTab, step: Step) {
  match step {
    :read_letter => tab.click("Back to work")
    :keep_wet => tab.click("Keep it wet")
    :hide => tab.show()
    else => {}
  }
}
