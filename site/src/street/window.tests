import test_tabs { BrowserTab, css, open_tab, role, wait }
import ../steps { correct, grant, open_office }

with test_tabs

fn shows(tab: BrowserTab, label: Str) -> Bool { tab.is_visible(role(:img, label)) }

test "the street's signs follow from the register" {
  tab = open_tab("/")
  expect tab.texts(css(".street text")) == [
    "CLOSED", "SURGERY", "THE FERRYMAN", "CRAKE, BUILDER", "CRAKE MOTORS", "OIL", "BINGO",
    "EYES DOWN AT 7", "KEEP OUT",
  ]
}

test "a correction redraws just the buildings and people that it changes" {
  tab = open_office()
  correct(tab, "is billeted", "at the Ferryman")
  expect shows(tab, "The Ferryman, with boats for hire") and tab.count(css(".bobbing")) == 3
  expect shows(tab, "Robin Ash") and not shows(tab, "A lifebelt and flowers, for Peter")
  expect tab.count(css(".whiteout")) == 2 and tab.count(css(".walker")) == 14

  tab.click("Show it as it was")
  expect shows(tab, "A lifebelt and flowers, for Peter") and not shows(tab, "Robin Ash")
  expect tab.count(css(".whiteout")) == 0 and tab.count(css(".walker")) == 11
}

test "the street is untouched in the years before a correction" {
  tab = open_office()
  correct(tab, "By one vote", "swimming baths")
  tab.type("Year", "1950")
  expect shows(tab, "Allotments") and tab.count(css(".whiteout")) == 0
  tab.type("Year", "1951")
  expect tab.count(css(".whiteout")) == 1
  expect tab.texts(css(".street text"))
    == ["WITHY CROSS", "PIANO 6d", "THE FERRYMAN", "CRAKE, BUILDER", "PUBLIC BATHS", "WITHY MILLS"]
}

test "a move brings the window back to the town as it is now" {
  tab = open_office()
  tab.click("Paint it in")
  tab.click("Show it as it was")
  tab.type("Year", "1940")
  tab.click("Wipe it off")
  tab.click("Paint it in")
  expect tab.is_visible("Bridge Street in 1974") and shows(tab, "No. 2, with a blue plaque")
}

test "the street as it was this morning has yesterday's correction in it" {
  tab = open_office()
  grant(tab)
  tab.click("Paint it in")
  tab.click("Show it as it was")
  expect shows(tab, "No. 2, with a blue plaque") and shows(tab, "The petrol station")
}

test "Ruth isn't in the street until the year that she's born" {
  tab = open_office()
  tab.type("Year", "1930")
  expect not shows(tab, "Ruth Sallow")
  tab.type("Year", "1931")
  expect shows(tab, "Ruth Sallow")
}

fn years_showing(tab: BrowserTab, label: Str, years: [Int]) -> List<Int> {
  var found = List<Int>()
  for year in years {
    tab.type("Year", "{year}")
    if shows(tab, label) { found.push(year) }
  }

  found
}

test "Frank isn't in the street while he's in prison" {
  years = [1963, 1964, 1965, 1966, 1967]
  tab = open_office()
  expect years_showing(tab, "Frank Sallow", years) == [1963, 1967]
  correct(tab, "The inquiry blames", "wiring")
  expect years_showing(tab, "Frank Sallow", years) == years
  tab.click("Show it as it was")
  expect years_showing(tab, "Frank Sallow", years) == [1963, 1967]
}

test "June isn't in the street if her parents married in London, but still comes to plead" {
  years = [1938, 1961, 1974]
  tab = open_office()
  correct(tab, "misses the 8.14", "holds the 8.14")
  expect years_showing(tab, "June Finch", years) == []
  tab.click("Show it as it was")
  expect years_showing(tab, "June Finch", years) == years
  expect tab.texts(css(".queue .name")) == ["Edith", "Walter", "June", "Clement", "Ruth", "Josie"]
  tab.click(css(".queue [role=tab]", showing: "June"))
  expect tab.is_visible("remembers both lives")
}

test "the keyboard can find out who is in the street" {
  tab = open_office()
  tab.focus("Year")
  tab.press("shift+tab")
  tab.press("end")
  wait(1s)
  expect tab.texts(role(:tooltip)) == ["Josie Baptiste, born 1960"]

  // In 1929 the hills are bare, so there's nothing there to stop at.
  tab.type("Year", "1929")
  tab.press("shift+tab")
  tab.press("right")
  wait(1s)
  expect tab.texts(role(:tooltip)) == ["The station, with a train in"]
}

test "Tab and the arrows reach every tooltip on the page" {
  set_time_limit(120s)
  tab = open_office()
  tab.click("Paint it in")
  tab.click("Keep it wet")
  tab.click("Show it as it was")
  tips = tab.count(css("[data-tip]"))
  var reached = Set<Text>()
  tab.focus("How it works")
  while not tab.is_focused(css(".entry:last-child > button")) {
    tab.press("tab")
    for _ in 0..=tips {
      if tab.count(css("[data-tip]:focus")) == 1 {
        reached.add(tab.attribute(css(":focus"), "data-tip") else panic("it has a tip"))
      }

      if tab.count(css("svg:focus-within")) == 0 { break }
      tab.press("right")
    }
  }

  expect reached.size == tips and tips >= 22
}
