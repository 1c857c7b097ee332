import test_tabs { BrowserTab, css }
import ../steps { call, correct, open_line, open_office, refuse, speaker }

with test_tabs

// The memories in the whole queue that have a mark, each after its teller's name.
fn marked(tab: BrowserTab, mark: Str) -> List<Text> {
  var found = List<Text>()
  for name in tab.texts(css(".queue .name")) {
    call(tab, name)
    marks = tab.texts(css(".memory .mark"))
    for at, words in tab.texts(css(".memory:has(.mark) .citation")) {
      if marks[at] == mark { found.push("{name}: {words}") }
    }
  }

  found
}

// These are the losses if Edith catches her train.
const mendable: List<Text> = [
  "Clement: I built a viaduct. Seven spans. People stop their cars to look.",
  "Clement: I carried Josie four miles through the snow. I knew after the first.",
  "Clement: We went home to Trinidad. It was not home either.",
  "Ruth: There was no doctor. Josie had on her red cardigan.",
  "Ruth: I live where it never snows.",
  "Josie: It was snowing. Daddy was carrying me. I was two.",
]

const for_good: List<Text> = [
  "Edith: I married Walter. He warmed the cup first, every morning.",
  "Edith: I had a daughter. June. She slept in the music drawer.",
  "Walter: I married Edith. There was music in the house, every day.",
  "Walter: I taught our June her numbers out of the timetable.",
  "Walter: A girl left a shoe on my platform. I never handed it in.",
  "Walter: I kept pigeons. They come back, you see. That’s their appeal.",
  "June: I was born, and grew up under a piano.",
  "June: I dug my way to the Baptistes’ cellar with a tea tray, and the child lived.",
]

test "on Monday six losses can be mended, eight are for good, and nothing else is marked" {
  tab = open_office()
  tab.click("Paint it in")
  expect marked(tab, "can be mended") == mendable and marked(tab, "for good") == for_good
}

test "the marks are the same on Friday, but on Saturday every loss is for good" {
  set_time_limit(120s)
  tab = open_office()
  refuse(tab, days: 4)
  correct(tab, "misses the 8.14", "catches the 8.14")
  expect marked(tab, "can be mended") == mendable and marked(tab, "for good") == for_good
  tab.click("Wipe it off")
  refuse(tab)
  correct(tab, "misses the 8.14", "catches the 8.14")
  expect marked(tab, "can be mended") == []
  expect marked(tab, "for good").sorted() == (mendable + for_good).sorted()
}

test "Frank's hands are lost for good, since every way to undo that would kill him" {
  tab = open_office()
  correct(tab, "darts final", "stays at the mill")
  expect marked(tab, "for good")
    .has("Frank: I can’t do up a button, but I’ve not paid for a pint since.")
}

test "any memory opens its line in the register, even a blank one, and the speaker stays" {
  tab = open_office()
  tab.click("Paint it in")
  tab.click(css(".citation", showing: "I had a daughter"))
  expect open_line(tab) == ["1937 11 Feb", "Nothing happens."]
  tab.click(css(".citation", showing: "three thousand people"))
  expect open_line(tab)[0] == "1952 23 Feb" and speaker(tab) == "Edith Marsh"
}
