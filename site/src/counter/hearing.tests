import test_tabs { css }
import ../steps { call, correct, grant, let_it_set, open_office, speaker }

with test_tabs

test "those whose lives change come to plead, and each one's side shows once they're heard" {
  tab = open_office()
  tab.click("Paint it in")
  expect tab.texts(css(".queue .name")) == ["Edith", "Walter", "June", "Clement", "Ruth", "Josie"]
  expect tab.texts(css(".queue .fading .name")) == ["June", "Josie"]
  expect tab.texts(css(".queue .side")) == ["keep"]
  for _ in 0..6 { tab.click("Next, please") }
  expect tab.texts(css(".queue .side")) == ["keep", "wipe", "wipe", "wipe", "wipe", "wipe"]
  expect speaker(tab) == "Edith Marsh"
}

test "a plea has each memory under the life that it belongs to" {
  tab = open_office()
  tab.click("Paint it in")
  tab.click(css(".queue [role=tab]", showing: "Josie"))
  expect tab.texts(css(".in-old_ink p")) == ["I’ve a bad chest, so I hold the coats at netball."]
  expect tab.texts(css(".in-wet_fluid p")) == ["It was snowing. Daddy was carrying me. I was two."]
  expect tab.is_visible("will be dead when it dries")
    and tab.is_visible("“But why? What did I do?”")
}

test "another correction brings its own queue, and nobody stays once it's dry" {
  tab = open_office()
  tab.click("Paint it in")
  tab.click(css(".queue [role=tab]", showing: "Josie"))
  tab.click("Wipe it off")
  correct(tab, "darts final", "stays at the mill")
  expect tab.texts(css(".queue .name")) == ["Frank", "June", "Nora"]
  expect speaker(tab) == "Frank Sallow"
  let_it_set(tab)
  expect tab.count(css(".queue")) == 0
}

test "those whom only yesterday's correction changed don't come today" {
  tab = open_office()
  grant(tab)
  tab.click("Paint it in")
  expect tab.texts(css(".queue .name"))
    == ["Clement", "Agnes", "Dora", "Stanley", "Colin", "Ruth", "Josie"]
}

test "a plea says so if its speaker is dead or unborn in one life, or remembers nothing of it" {
  no_me = "There’s no me. It isn’t even dark."
  tab = open_office()
  correct(tab, "is billeted", "at the Ferryman")
  expect speaker(tab) == "Tomasz Wolny" and tab.is_visible("was dead a minute ago")
  call(tab, "Robin")
  expect tab.is_visible("didn’t exist a minute ago")
  expect tab.texts(css(".in-old_ink :is(h3, p)")) == ["In the old ink", no_me]
  call(tab, "June")
  expect tab.is_visible("remembers both lives")
  expect tab.texts(css(".in-old_ink p")) == ["None of that ever happened to me."]

  tab.click("Wipe it off")
  tab.click("Paint it in")
  call(tab, "June")
  expect tab.is_visible("will never have been born")
  expect tab.texts(css(".in-wet_fluid :is(h3, p)")) == ["In the wet fluid", no_me]
}
