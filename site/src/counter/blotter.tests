import test_tabs { BrowserTab, css }
import ../steps {
  colins_kit, correct, give_word, let_it_set, no_doctor, open_entry, open_office, promise_ruth,
  refuse, set_and_go_home, viaduct, your_word,
}

with test_tabs

fn stakes(tab: BrowserTab) -> List<Text> { tab.texts(css(".blotter .stakes li")) }

fn stakes_before_wiping(tab: BrowserTab) -> List<Text> {
  found = stakes(tab)
  tab.click("Wipe it off")
  found
}

test "the stakes say what each of Tuesday's corrections would do to Ruth's promise" {
  tab = promise_ruth()
  expect stakes(tab) == []
  set_and_go_home(tab)
  broken = "If it sets, your word to Ruth would be broken: “{no_doctor}”"
  correct(tab, "By one vote", "swimming baths")
  expect stakes_before_wiping(tab) == [broken]
    and your_word(tab) == ["Ruth Sallow", no_doctor, "owed"]
  correct(tab, "sells Pear Tree House", "off the market")
  expect stakes_before_wiping(tab) == [broken]
  correct(tab, "is billeted", "at the Ferryman")
  expect stakes_before_wiping(tab) == []
  tab.click("Paint it in")
  expect stakes(tab) == ["If it sets, your word to Ruth would be kept: “{no_doctor}”"]
}

test "the stakes judge each promise alone, and on Saturday warn of one that's left owing" {
  set_time_limit(120s)
  tab = promise_ruth()
  set_and_go_home(tab)
  tab.click("Paint it in")
  give_word(tab, "Dora", colins_kit)
  set_and_go_home(tab)
  open_entry(tab, "By one vote")
  expect tab.has_text(css(".refused + .refusal"), "It would undo the entry of 1958")

  broken = "If it sets, your word to Dora would be broken: “{colins_kit}”"
  tab.click("Paint it in")
  expect stakes_before_wiping(tab) == [broken]
  correct(tab, "darts final", "stays at the mill")
  expect stakes_before_wiping(tab)
    == ["If it sets, your word to Dora would be kept: “{colins_kit}”"]
  correct(tab, "is billeted", "at the Ferryman")
  expect stakes_before_wiping(tab) == []

  refuse(tab, days: 3)
  correct(tab, "is billeted", "at the Ferryman")
  expect stakes(tab) == [broken]
  let_it_set(tab)
  expect your_word(tab) == ["Ruth Sallow", no_doctor, "kept", "Dora Bell", colins_kit, "broken"]
}

test "a kept promise can be owed again, as the stakes say" {
  tab = open_office()
  tab.click("Paint it in")
  give_word(tab, "Clement", viaduct)
  set_and_go_home(tab)
  correct(tab, "father’s blessing", "marries Tomasz")
  set_and_go_home(tab)
  expect your_word(tab) == ["Clement Baptiste", viaduct, "kept"]

  correct(tab, "sells Pear Tree House", "off the market")
  expect stakes(tab) == ["If it sets, your word to Clement would be owed again: “{viaduct}”"]
  let_it_set(tab)
  expect your_word(tab) == ["Clement Baptiste", viaduct, "owed"]
}
