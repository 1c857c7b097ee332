import test_tabs { BrowserTab, css, role }
import ../steps {
  correct, entries, grant, let_it_set, open_entry, open_office, refuse, set_and_go_home, speaker,
}

with test_tabs

test "a visitor who's helped in another way forgets having asked" {
  tab = open_office()
  expect speaker(tab) == "Edith Marsh"
  correct(tab, "has the tea to get", "steps in")
  let_it_set(tab)
  expect tab.is_visible("has forgotten asking")
  tab.click("Lock up for the night")
  expect speaker(tab) == "Clement Baptiste" and tab.has_text(css(".said"), "My daughter died")
}

test "a visitor who's refused still wants the same, and the register can't be painted that night" {
  tab = open_office()
  expect tab.count(css(".brush")) == 3
  tab.click("Say it can’t be done")
  expect tab.is_visible("still wants to play to a full hall") and tab.count(css(".brush")) == 0
}

test "a visitor who has lost their reason to come doesn't come" {
  tab = open_office()
  correct(tab, "By one vote", "river wall")
  set_and_go_home(tab)
  expect speaker(tab) == ""
  tab.click("Close the counter")
  tab.click("Lock up for the night")
  expect speaker(tab) == "Dora Bell"
}

test "Walter can't have Monday's correction taken back" {
  tab = open_office()
  grant(tab)
  refuse(tab, days: 4)
  before = entries(tab)
  tab.click("Paint it in")
  expect tab.has_text(role(:alert), "Nothing will shift it") and entries(tab) == before
}

test "the river wall won't take once a house has gone to the man whom the flood brought" {
  tab = open_office()
  refuse(tab)
  grant(tab)
  refuse(tab)
  tab.click("Paint it in")
  expect tab.has_text(role(:alert), "sells Pear Tree House to Clement Baptiste")
  correct(tab, "is billeted", "at the Ferryman")
  let_it_set(tab)
  expect speaker(tab) == "Nora Ash" and tab.is_visible("has forgotten asking")
}

test "a wording that won't take says why before it's pressed, and the one beside it doesn't" {
  tab = open_office()
  expect tab.count(css(".refusal, .refused")) == 0
  refuse(tab)
  grant(tab)
  open_entry(tab, "By one vote")
  reason = "The fluid won’t take. It would undo the entry of 1958, which has dried: “Agnes Thorne "
    + "sells Pear Tree House to Clement Baptiste, for £1,400.”"
  expect tab.count(css(".details .brush")) == 2 and tab.texts(css(".refusal")) == [reason]
  expect tab.texts(css(".refused"))
    == ["By one vote, the council spends its bequest on a river wall."]

  // On Thursday it's what Nora asks for.
  refuse(tab)
  expect tab.texts(css(".counter .refused")) == ["Paint it in"]
  expect tab.texts(css(".counter .refusal")) == [reason]
  refuse(tab)
  expect tab.is_visible("Paint it in") and tab.count(css(".refusal, .refused")) == 0
}

test "a double click makes one move" {
  tab = open_office()
  tab.double_click("Paint it in")
  expect tab.is_visible("Wipe it off")
  tab.double_click("Wipe it off")
  expect tab.is_visible("Paint it in")
  tab.click("Say it can’t be done")
  tab.double_click("Lock up for the night")
  expect speaker(tab) == "Clement Baptiste" and tab.is_visible("Paint it in")
}

test "the form shows the wording that will be painted in" {
  tab = open_office()
  refuse(tab, days: 2)
  expect tab.has_text(css(".today"), "Wednesday, day 3 of 6")
  asked = tab.texts(css(".slip p"))
  expect asked == ["Dora Bell marries Tomasz Wolny. Her father does not attend."]
  tab.click("Paint it in")
  expect tab.texts(css(".mark-wet_patch .words")) == asked
}

test "once Tomasz is billeted at the inn, Dora doesn't remember five shillings that never came" {
  tab = open_office()
  refuse(tab, days: 2)
  expect tab.has_text(css(".said"), "Five shillings came from Canada")
  correct(tab, "is billeted", "at the Ferryman")
  let_it_set(tab)
  expect tab.texts(css(".said")) == ["Oh well. It’s liver tonight."]
}

test "once the river wall has set, Clement isn't at the counter of a town that he never came to" {
  tab = open_office()
  grant(tab)
  correct(tab, "By one vote", "river wall")
  let_it_set(tab)
  expect tab.texts(css(".speaker figcaption p")) == ["was never here today"]
}

fn farewell(tab: BrowserTab) -> List<Text> { tab.texts(css(".speaker :is(figcaption p, .said)")) }

test "Dora wants her son back if Wednesday's correction kills him, and Sunday says so" {
  set_time_limit(120s)
  (old_words, new_words) =
    each(("signs it over", "Dora inherits the bakery"), ("sells Pear Tree House", "off the market"))
  tab = open_office()
  refuse(tab, days: 2)
  correct(tab, old_words, new_words)
  let_it_set(tab)
  expect farewell(tab) == [
    "still wants not to have lost her son",
    "No. I suppose I’d rather have had him. I’ll go and do his flowers.",
  ]

  tab.click("Lock up for the night")
  refuse(tab, days: 3)
  expect tab.texts(css(".diary li i"))[2] == "Dora went home without."
}

test "if the mill has kept Colin at home, the bakery sends Dora home glad" {
  tab = open_office()
  correct(tab, "darts final", "stays at the mill")
  set_and_go_home(tab)
  refuse(tab)
  correct(tab, "signs it over", "Dora inherits the bakery")
  let_it_set(tab)
  expect farewell(tab)[0] == "has forgotten asking"
  expect farewell(tab)[1].starts_with("There’s your cottage loaf.")
}

fn note(tab: BrowserTab) -> List<Text> {
  tab.click("Miss Quill has left a note about this")
  tab.texts(css(".hint p"))
}

test "with no doctor and nobody else to blame, Miss Quill doesn't send me to the inquiry" {
  tab = open_office()
  for _ in 0..3 { grant(tab) }
  refuse(tab)
  expect speaker(tab) == "Frank Sallow"
  expect note(tab) == [
    "A man who stays with a fire will need a doctor, and this town has none. The inquiry has "
      + "nobody else to blame. I am sorry.",
  ]
}

test "Miss Quill sends me to the inquiry for Frank while it can blame Stanley's wiring" {
  tab = open_office()
  grant(tab)
  refuse(tab, days: 3)
  expect note(tab) == [
    "A man who stays with a fire will need a doctor. If the town has none, try the inquiry in 1964.",
  ]
  correct(tab, "Frank Sallow’s pipe", "Stanley Crake’s wiring")
  let_it_set(tab)
  expect farewell(tab)[0] == "has forgotten asking"
}

test "Miss Quill may point to a wording that a dry entry bars, and its line says so beforehand" {
  tab = open_office()
  correct(tab, "Frank Sallow’s pipe", "Stanley Crake’s wiring")
  wiring = tab.texts(css(".mark-wet_patch .words"))[0]
  set_and_go_home(tab)
  refuse(tab)
  expect speaker(tab) == "Dora Bell" and tab.is_visible("wants not to have lost her son")
  expect note(tab)[0].ends_with("There was a fine one at the mill, until 1963.")
  open_entry(tab, "darts final")
  expect tab.has_text(css(".details .refused"), "stays at the mill")
  expect tab.texts(css(".details .refusal"))
    == ["The fluid won’t take. It would undo the entry of 1964, which has dried: “{wiring}”"]
}
