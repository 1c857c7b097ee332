// Facing the person whose promise the wet fluid would break.
import test_tabs { BrowserTab, css, role }
import ../steps {
  call, colins_kit, correct, give_word, no_doctor, open_line, open_office, paint_baths, refuse,
  set_and_go_home, speaker, tuesday_owing_ruth, viaduct,
}

with test_tabs

const sidecar = "Colin drove me to the sea at eighty. I told him faster."

fn queue(tab: BrowserTab) -> Text { tab.texts(css(".queue .name")).join(", ") }

// Calls the whole queue, and gives each reminder after the name of whoever was at the counter.
fn reminders(tab: BrowserTab) -> List<Text> {
  var found = List<Text>()
  for name in tab.texts(css(".queue .name")) {
    call(tab, name)
    found += tab.texts(css(".reminders li")).map(words => "{name}: {words}")
  }

  found
}

fn reminder(name: Str, day: Str, memory: Str) -> Text {
  "{name}: You gave {name} your word on {day}. This would break it. {memory}"
}

fn keep_house(tab: BrowserTab) { correct(tab, "sells Pear Tree House", "off the market") }

fn tuesday_owing_clement() -> BrowserTab {
  tab = open_office()
  tab.click("Paint it in")
  give_word(tab, "Clement", viaduct)
  set_and_go_home(tab)
  tab
}

fn expect_ruth_at_the_counter(tab: BrowserTab) {
  expect queue(tab) == "Ruth, Clement, Nora, Peter, Josie, Frank"
  expect tab.texts(role(:timer)) == ["Dries in 2:00"]
  expect speaker(tab) == "Ruth Sallow" and tab.texts(css(".queue .side")) == ["keep"]
  expect tab.texts(css(".said")) == ["“This is the picture I’d sit through twice. Let it run.”"]
  expect tab.is_visible("You gave Ruth your word on Monday. This would break it.")
  expect not tab.has_text(css(".speech"), "You gave")
  tab.click(css(".reminders .citation"))
  expect open_line(tab)[0] == "1963 22 Jan" and speaker(tab) == "Ruth Sallow"
  expect reminders(tab) == [reminder("Ruth", "Monday", no_doctor)]
}

test "Ruth comes before the visitor if her promise would break, and again after a reload" {
  tab = tuesday_owing_ruth()
  paint_baths(tab)
  expect_ruth_at_the_counter(tab)
  tab.reload()
  expect_ruth_at_the_counter(tab)
}

test "a promise that would be kept moves nobody, nor does a wet one, but a kept one can break" {
  set_time_limit(120s)
  tab = tuesday_owing_ruth()
  paint_baths(tab)
  tab.click("Wipe it off")
  tab.click("Paint it in")
  usual = "Clement, Agnes, Dora, Stanley, Colin, Ruth, Josie"
  expect queue(tab) == usual and reminders(tab) == []
  give_word(tab, "Dora", colins_kit)
  expect queue(tab) == usual and reminders(tab) == []
  set_and_go_home(tab)

  paint_baths(tab)
  expect queue(tab) == "Ruth, Nora, Peter, Clement, Josie, Frank"
  expect reminders(tab) == [reminder("Ruth", "Monday", no_doctor)]
  tab.click("Wipe it off")
  tab.click("Paint it in")
  expect queue(tab) == "Dora, Stanley, Colin, Clement"
  expect reminders(tab) == [reminder("Dora", "Tuesday", colins_kit)]
}

test "several people whose promises would break plead in the order of those promises" {
  set_time_limit(120s)
  tab = tuesday_owing_clement()
  keep_house(tab)
  give_word(tab, "Dora", sidecar)
  set_and_go_home(tab)
  refuse(tab, days: 3)
  correct(tab, "signs it over", "Dora inherits the bakery")
  expect queue(tab) == "Clement, Dora, Stanley"
  expect reminders(tab)
    == [reminder("Clement", "Monday", viaduct), reminder("Dora", "Tuesday", sidecar)]
}

test "a promise that would be owed again moves nobody, and two that would break bring one turn" {
  set_time_limit(120s)
  tab = tuesday_owing_clement()
  correct(tab, "father’s blessing", "marries Tomasz")
  set_and_go_home(tab)
  keep_house(tab)
  expect queue(tab) == "Agnes, Clement, Ruth, Josie"
  expect reminders(tab) == []

  give_word(tab, "Clement", viaduct)
  set_and_go_home(tab)
  tab.click("Paint it in")
  expect queue(tab) == "Clement, Nora, Stanley, Peter, Ruth, Josie, Frank"
  expect tab.texts(role(:timer)) == ["Dries in 2:15"]
  expect reminders(tab)
    == [reminder("Clement", "Monday", viaduct), reminder("Clement", "Wednesday", viaduct)]
}

test "someone whose record doesn't change isn't fetched, though the stakes say it would break" {
  set_time_limit(120s)
  tab = tuesday_owing_ruth()
  refuse(tab, days: 4)
  correct(tab, "darts final", "stays at the mill")
  expect tab.texts(css(".stakes li"))
    == ["If it sets, your word to Ruth would be broken: “{no_doctor}”"]
  expect queue(tab) == "Frank, Nora"
  expect reminders(tab) == []
  expect tab.texts(role(:timer)) == ["Dries in 1:00"]
}
