import test_tabs { BrowserTab, css, open_tab, role, wait }
import ../steps {
  call, correct, give_word, no_doctor, open_line, open_office, promise_ruth, refuse, speaker,
  viaduct,
}

with test_tabs

// The memories in the whole queue that have a mark, each after its teller's name. Just those
// that can be mended have to offer the clerk's word.
fn marked(tab: BrowserTab, mark: Str) -> List<Text> {
  var found = List<Text>()
  for name in tab.texts(css(".queue .name")) {
    call(tab, name)
    marks = tab.texts(css(".memory .mark"))
    expect tab.texts(css(".memory:has(.offer) .mark")) == marks.filter(it => it == "can be mended")
    for at, words in tab.texts(css(".memory:has(.mark) .citation")) {
      if marks[at] == mark { found.push("{name}: {words}") }
    }
  }

  found
}

// These are the losses if Edith catches her train.
const mendable: List<Text> = [
  "Clement: I built a viaduct. Seven spans. People stop their cars to look.",
  "Clement: I carried Josie four miles through the snow. I knew after the first.",
  "Clement: We went home to Trinidad. It was not home either.",
  "Ruth: There was no doctor. Josie had on her red cardigan.",
  "Ruth: I live where it never snows.",
  "Josie: It was snowing. Daddy was carrying me. I was two.",
]

const for_good: List<Text> = [
  "Edith: I married Walter. He warmed the cup first, every morning.",
  "Edith: I had a daughter. June. She slept in the music drawer.",
  "Walter: I married Edith. There was music in the house, every day.",
  "Walter: I taught our June her numbers out of the timetable.",
  "Walter: A girl left a shoe on my platform. I never handed it in.",
  "Walter: I kept pigeons. They come back, you see. That’s their appeal.",
  "June: I was born, and grew up under a piano.",
  "June: I dug my way to the Baptistes’ cellar with a tea tray, and the child lived.",
]

test "on Monday six losses can be mended, eight are for good, and nothing else is marked" {
  tab = open_office()
  tab.click("Paint it in")
  expect marked(tab, "can be mended") == mendable and marked(tab, "for good") == for_good
}

test "losses are marked on Friday as on Monday, but on Saturday every loss is for good" {
  set_time_limit(120s)
  tab = open_office()
  refuse(tab, days: 4)
  correct(tab, "misses the 8.14", "catches the 8.14")
  expect marked(tab, "can be mended") == mendable and marked(tab, "for good") == for_good
  tab.click("Wipe it off")
  refuse(tab)
  correct(tab, "misses the 8.14", "catches the 8.14")
  expect marked(tab, "can be mended") == []
  expect marked(tab, "for good").sorted() == (mendable + for_good).sorted()
}

test "Frank's hands are lost for good, since every way to undo that would kill him" {
  tab = open_office()
  correct(tab, "darts final", "stays at the mill")
  expect marked(tab, "for good")
    .has("Frank: I can’t do up a button, but I’ve not paid for a pint since.")
}

test "any memory opens its line in the register, even a blank one, and the speaker stays" {
  tab = open_office()
  tab.click("Paint it in")
  tab.click(css(".citation", showing: "I had a daughter"))
  expect open_line(tab) == ["1937 11 Feb", "Nothing happens."]
  tab.click(css(".citation", showing: "three thousand people"))
  expect open_line(tab)[0] == "1952 23 Feb" and speaker(tab) == "Edith Marsh"
}

fn holders_of_my_word(tab: BrowserTab) -> List<Text> {
  tab.texts(css(".waiting:has(.has-word) .name"))
}

test "giving my word and taking it back leave the clock, the queue and the book as they were" {
  set_time_limit(120s)
  tab = open_office()
  tab.click("Paint it in")
  wait(20s)
  call(tab, "Ruth")
  tab.click("All entries")
  tab.type("Year", "1963")
  shown = [".queue .side", ".citation", ".said", ".entry", ".years"]
  before = shown.map(it => tab.texts(css(it)))

  give_word(tab, "Ruth", no_doctor)
  expect tab.texts(role(:timer)) == ["Dries in 1:40"] and speaker(tab) == "Ruth Sallow"
  expect tab.texts(css(".answer"))
    == ["“Then this is only the interval. I’ll keep my seat. Don’t you be long.”"]
  expect shown.map(it => tab.texts(css(it))) == before and tab.is_focused("Take it back")

  // Nor is the second that's under way begun again.
  wait(5.5s)
  tab.click("Take it back")
  wait(0.7s)
  expect tab.texts(role(:timer)) == ["Dries in 1:34"] and speaker(tab) == "Ruth Sallow"
  expect shown.map(it => tab.texts(css(it))) == before
  expect tab.count(css(".answer")) == 0 and holders_of_my_word(tab) == []
}

test "another promise replaces the first, through a reload and in another window" {
  (tab, other) = (promise_ruth(), open_tab("/"))
  call(other, "Ruth")
  expect holders_of_my_word(other) == ["Ruth"] and other.is_visible("Take it back")
  give_word(tab, "Clement", viaduct)
  expect speaker(other) == "Ruth Sallow" and not other.is_visible("Take it back")
  tab.reload()
  expect holders_of_my_word(tab) == ["Clement"] and holders_of_my_word(other) == ["Clement"]
  call(tab, "Clement")
  expect tab.texts(css(".memory:has(.answer) .citation")) == [viaduct]
}

test "a double click gives my word, and doesn't take it back" {
  tab = open_office()
  tab.click("Paint it in")
  call(tab, "Josie")
  tab.double_click("Give my word")
  expect holders_of_my_word(tab) == ["Josie"]
}
