// No claim says what a view draws, so these read painting and wiping back from the page.
import test_tabs { css }
import ./steps { correct, entries, open_entry, open_office, words_for, years }

with test_tabs

test "painting shows the entries that change, and wiping restores every one" {
  tab = open_office()
  found = entries(tab)
  correct(tab, "want of a stamp", "reaches the Minister")
  expect years(tab) == ["1965", "1966", "1970", "1973", "1973"]
  expect entries(tab)[2] == "Nothing happens."
  expect tab.texts(css(".entry del"))[1] == "The last train leaves Withy Cross."
  tab.click("Wipe it off")
  expect entries(tab) == found and tab.count(css(".entry del")) == 0
}

test "nothing else can be painted while one correction is wet" {
  tab = open_office()
  correct(tab, "want of a stamp", "reaches the Minister")
  tab.click("All entries")
  open_entry(tab, "darts final")
  expect tab.count(css(".brush")) == 0
}

fn names_of_the_changed(before: [Event?], after: [Event?]) -> List<Text> {
  changed = Event.all.filter(event => before.has(some(event)) != after.has(some(event)))
  Set.of(changed.flat_map(cast.concerned)).keys().map(person => Text(person.first_name)).sorted()
}

test "each of Monday's corrections shows its history and its whole queue, and wipes off exactly" {
  set_time_limit(240s)
  found = town.as_found()
  tab = open_office()
  (book, signs) = (tab.texts(css(".entry > button")), tab.texts(css(".street text")))
  var tried = 0
  for at, entry in found.ink {
    for wording in found.alternatives(at) {
      painted = week.replay(found, cast.everyone, [:paint(wording.event)]).register
      correct(tab, words_for([entry])[0], wording.text)
      expect tab.texts(css(".mark-wet_patch .words")) == [wording.text]
      expect tab.texts(css(".queue .name")).sorted()
        == names_of_the_changed(found.ink, painted.entries())

      tab.click("All entries")
      expect tab.texts(css(".entry .words:not(.blank)")) == words_for(painted.entries())
      expect tab.texts(css(".entry del"))
        == words_for(found.ink.filter(it => not painted.entries().has(it)))

      tab.click("Wipe it off")
      expect tab.texts(css(".entry > button")) == book and tab.texts(css(".street text")) == signs
      expect tab.count(css(".queue")) == 0
      tried += 1
    }
  }

  expect tried == 14
}
