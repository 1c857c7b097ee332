// What has to fit on a phone's screen.
import test_tabs { BrowserTab, css, role, wait }
import ../steps {
  correct, day, footer, give_word, is_in_view, load, no_doctor, open_office, paint_baths,
  paint_with_four_stakes, set_and_go_home, tuesday_owing_ruth,
}
import ../story/town

with test_tabs

const phone = (360, 640)

fn open_on_a_phone() -> BrowserTab {
  tab = open_office()
  tab.resize(phone.0, phone.1)
  tab
}

fn expect_street_and_first_memory(tab: BrowserTab, case: Str, reminders: Int = 0) {
  memory = tab.bounding_boxes(css(".memory .citation"))[0]
  street = tab.bounding_box(css("#glass"))
  expect (case, is_in_view(memory, phone, cover: footer(tab))) == (case, true)
  expect (case, tab.count(css(".reminders li"))) == (case, reminders)
  if reminders > 0 {
    box = tab.bounding_box(css(".reminders"))
    expect (case, is_in_view(box, phone, cover: footer(tab))) == (case, true)
  }

  expect (case, street.y + street.height >= 80.0) == (case, true)
  expect not tab.overflows_horizontally(css("html"))
}

test "on a phone, each of Monday's corrections opens on its first memory and some of the street" {
  set_time_limit(240s)
  found = town.as_found()
  tab = open_on_a_phone()
  for at, entry in found.ink {
    event = entry else continue
    for wording in found.alternatives(at) {
      correct(tab, found.wording(event).text, wording.text)
      expect_street_and_first_memory(tab, wording.text)
      tab.reload()
      expect_street_and_first_memory(tab, "reloaded: {wording.text}")
      tab.click("Wipe it off")
    }
  }
}

test "a phone shows the first memory and the street with the longest queue, and four stakes" {
  set_time_limit(120s)
  tab = open_on_a_phone()
  load(tab, day(:dora_weds_tomasz, :june, :josie_saved))
  correct(tab, "By one vote", "river wall")
  expect tab.count(css(".waiting")) == 11 and tab.count(css(".stakes li")) == 1
  expect_street_and_first_memory(tab, "the longest queue", reminders: 1)

  // Whoever is speaking can be seen in the queue.
  for _ in 0..10 { tab.click("Next, please") }
  last = tab.bounding_box(css(".queue [aria-selected=true]"))
  expect 0.0 <= last.x and last.x + last.width <= 360.0

  paint_with_four_stakes(tab)
  expect_street_and_first_memory(tab, "four stakes", reminders: 1)
}

test "a phone shows Ruth's reminder with her first memory and the street" {
  tab = open_on_a_phone()
  tab.click("Paint it in")
  give_word(tab, "Ruth", no_doctor)
  set_and_go_home(tab)
  correct(tab, "By one vote", "swimming baths")
  expect_street_and_first_memory(tab, "painted", reminders: 1)
  tab.reload()
  expect_street_and_first_memory(tab, "reloaded", reminders: 1)
}

test "a phone has room for the longest reminder, and for the most that one person can bring" {
  set_time_limit(120s)
  tab = open_on_a_phone()
  var moves = day(:dora_weds_tomasz, :june, :josie_saved)
  load(tab, moves + [:paint(:house_kept), :let_dry, :go_home, :paint(:vote_for_wall)])
  expect_street_and_first_memory(tab, "the longest reminder", reminders: 1)

  moves = day(:train_caught, :clement, :viaduct_built)
  moves += day(:dora_bakes, :dora, :sidecar_to_the_sea)
  moves += day(:house_kept, :clement, :viaduct_built)
  moves += [:paint(:vote_for_baths), :let_dry, :go_home, :close_counter, :go_home]
  load(tab, moves + [:paint(:petition_arrives)])
  expect tab.count(css(".stakes li")) == 3
  expect_street_and_first_memory(tab, "two reminders", reminders: 2)
}

test "on a phone, the save warning leaves the reminder, the first memory and the street in sight" {
  tab = tuesday_owing_ruth()
  tab.resize(phone.0, phone.1)
  tab.set_storage_full(true)
  paint_baths(tab)
  wait(1s)
  expect tab.is_visible("Dismiss")
  expect_street_and_first_memory(tab, "painted", reminders: 1)
}

test "the answer to a promise shows on a phone" {
  tab = open_on_a_phone()
  tab.click("Paint it in")
  give_word(tab, "Ruth", no_doctor)
  expect is_in_view(tab.bounding_box(css(".answer")), phone, cover: footer(tab))
}

test "the letter is read again from its top on a phone" {
  tab = open_on_a_phone()
  tab.click("How it works")
  expect tab.bounding_box(css(".letter h2")).y >= tab.bounding_box(css("dialog")).y
}

test "on a phone, nothing overflows, and the window turns toward what has changed" {
  tab = open_office()
  tab.resize(360, 740)
  expect not tab.overflows_horizontally(css("html"))
  correct(tab, "sells Pear Tree House", "Clement Baptiste")
  expect not tab.overflows_horizontally(css("html"))
  cross = tab.bounding_box(role(:img, "Colin’s cross"))
  expect 0.0 < cross.x < 300.0 and 0.0 < cross.y < 400.0
}
