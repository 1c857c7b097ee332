import test_tabs { BrowserTab, css }
import ../rules/week { Move }
import ../steps {
  correct, grant, let_it_set, open_entry, open_line, open_office, refuse, save_from_another_tab,
  years,
}

with test_tabs

test "the register can be narrowed to one person, and to what can be corrected" {
  tab = open_office()
  tab.type("Whose record", "Colin Crake")
  expect years(tab) == ["1948", "1964", "1971"]
  tab.click("Correctable")
  expect tab.is_visible("There are no such entries.")
  tab.type("Whose record", "Dora Bell")
  expect years(tab) == ["1946", "1949"]
}

test "an entry's causes can be followed back, even through a blank line" {
  tab = open_office()
  tab.type("Whose record", "Nora Ash")
  open_entry(tab, "below the weir")
  expect tab.texts(css(".names")) == ["On the record of Nora Ash, Peter Ash."]
  expect tab.texts(css(".reasons li")) == [
    "1953: The river comes over in the night, and carries away the bridge.",
    "1952, never happened: Peter Ash is taught to swim.",
  ]
  tab.click("1952, never happened: Peter Ash is taught to swim.")
  expect tab.is_focused(css(".entry > button", showing: "Nothing happens."))
  expect tab.texts(css(".reasons b")) == ["1951, never happened:", "1947, never happened:"]
}

test "an entry that's there for want of another says what was wanting" {
  tab = open_office()
  correct(tab, "father’s blessing", "marries Tomasz")
  open_entry(tab, "own name painted")
  expect tab.texts(css(".reasons li"))
    == ["1946, never happened: Dora Bell marries Stanley Crake, with her father’s blessing."]
}

// The years of the entries that have a tag.
fn tagged(tab: BrowserTab, tag: Str) -> List<Text> {
  tab.texts(css(".entry > button"))
    .filter(row => row.ends_with(" {tag}"))
    .map(row => Text(row.first_bytes(4)))
}

test "on Sunday no entry is tagged correct, until the next week begins" {
  set_time_limit(120s)
  tab = open_office()
  grant(tab)
  refuse(tab, days: 4)
  expect tagged(tab, "correct") == ["1941", "1946", "1949", "1950", "1958", "1963", "1964", "1965"]
  refuse(tab)
  expect tagged(tab, "correct") == [] and tagged(tab, "dry") == ["1929", "1931"]

  open_entry(tab, "Frank Sallow’s pipe")
  expect tab.texts(css(".reasons li"))
    == ["1963: The mill burns down. Two hundred are put out of work."]
  tab.click("Begin again")
  tab.click("Forget it all")
  expect tagged(tab, "correct").size == 10
}

test "after each move of a week, the correctable entries are tagged until Sunday, and the dry ones always" {
  set_time_limit(120s)
  var moves: List<Move> = [:paint(:frank_stays), :wipe, :paint(:train_caught), :let_dry, :go_home]
  for _ in 0..4 { moves += [:close_counter, :go_home] }
  moves += [:paint(:petition_arrives), :let_dry, :go_home]

  tab = open_office()
  for size in 1..=moves.size {
    save_from_another_tab(tab, moves[..size])
    tab.click("Correctable")
    expected = if size == moves.size { [] } else { years(tab) }
    expect (size, tagged(tab, "correct")) == (size, expected)
    tab.click("All entries")
    expect (size, tagged(tab, "correct")) == (size, expected)
    expect tagged(tab, "dry").size == 1 + moves[..size].count(move => move == :let_dry)
  }
}

test "an entry says why it can't be painted while fluid is wet, and once the day's has set" {
  no_cause = "Nothing earlier in the book brought this about."
  tab = open_office()
  tab.click("Paint it in")
  tab.click("All entries")
  open_entry(tab, "darts final")
  expect tab.texts(css(".details p:not(.names)"))
    == ["Another correction is still wet. Wipe that off, and you can try this.", no_cause]
  let_it_set(tab)
  open_entry(tab, "darts final")
  expect tab.texts(css(".details p:not(.names)"))
    == ["The bottle is put away until the morning.", no_cause]
}

test "on Sunday, Correctable lists the entries that had another wording, but the bottle is empty" {
  set_time_limit(120s)
  tab = open_office()
  grant(tab)
  refuse(tab, days: 5)
  expect tab.texts(css(".total"))[0].starts_with("1 correction changed 13 entries.")
  tab.click("Correctable")
  expect years(tab) == ["1941", "1946", "1949", "1950", "1958", "1963", "1964", "1965"]
  expect tab.count(css(".entry .tag")) == 0
  open_entry(tab, "darts final")
  expect tab.is_visible("The bottle is empty.")
}

test "finding a request in the register clears the filters, and opens its entry with the focus" {
  tab = open_office()
  tab.click("Correctable")
  tab.type("Whose record", "Colin Crake")
  expect tab.is_visible("There are no such entries.")
  tab.click("Find it in the register")
  expect tab.texts(css(".ledger [aria-selected=true]")) == ["All entries"]
  expect tab.value("Whose record") == "" and open_line(tab)[0] == "1931 9 Mar"
  expect tab.is_focused(css(".entry:has(.details) > button"))
  expect tab.count(css(".details .brush")) == 2
  tab.click("Say it can’t be done")
  expect tab.is_visible("You screw the cap back on. The register stays as it was.")
}
