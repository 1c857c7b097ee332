import test_tabs { css, open_tab }

with test_tabs

test "the street's signs follow from the register" {
  tab = open_tab("/")
  expect tab.texts(css(".street text")) == [
    "CLOSED", "SURGERY", "THE FERRYMAN", "CRAKE, BUILDER", "CRAKE MOTORS", "55p", "BINGO",
    "EYES DOWN AT 7", "KEEP OUT",
  ]
}
