// What the page tests do and read again and again.
import json
import test_tabs { BoundingBox, BrowserTab, css, in_row, open_tab, wait }
import ./rules/saving { Saved }
import ./rules/week { Move }
import ./story/events { Event }
import ./story/people { Person }
import ./story/town

pub fn open_office() -> BrowserTab {
  tab = open_tab("/")
  tab.click("Open the counter")
  tab
}

pub fn click_each(tab: BrowserTab, labels: [Str]) {
  for label in labels { tab.click(label) }
}

pub fn open_entry(tab: BrowserTab, words: Str) { tab.click(css(".entry > button", showing: words)) }

pub fn years(tab: BrowserTab) -> List<Text> { tab.texts(css(".entry .date b")) }

pub fn dry_years(tab: BrowserTab) -> List<Text> { tab.texts(css(".mark-dry_patch .date b")) }

pub fn entries(tab: BrowserTab) -> List<Text> { tab.texts(css(".entry .words")) }

// How the register words these entries, leaving out the blank ones.
pub fn words_for(history: [Event?]) -> List<Text> {
  found = town.as_found()
  history.filter_map(entry => entry).map(event => found.wording(event).text)
}

// Paints over the entry that has some words, with the wording that has some others.
pub fn correct(tab: BrowserTab, old_words: Str, new_words: Str) {
  if tab.attribute(css(".entry > button", showing: old_words), "aria-expanded") == "false" {
    open_entry(tab, old_words)
  }

  tab.click(css(".details .brush", showing: new_words))
}

pub fn speaker(tab: BrowserTab) -> Text { tab.texts(css(".speaker h2")).join("") }

pub fn call(tab: BrowserTab, name: Str) { tab.click(css(".queue [role=tab]", showing: name)) }

// The date and the words of the line that's open in the register.
pub fn open_line(tab: BrowserTab) -> List<Text> {
  tab.texts(css(".entry:has(.details) > button :is(.date, .words)"))
}

pub const no_doctor = "There was no doctor. Josie had on her red cardigan."
pub const colins_kit = "They sent me Colin’s kit. There was a spanner in it."
pub const viaduct = "I built a viaduct. Seven spans. People stop their cars to look."

pub fn give_word(tab: BrowserTab, name: Str, memory: Str) {
  call(tab, name)
  tab.click(in_row(memory, "Give my word"))
}

// A new game, with Monday's correction still wet.
pub fn promise_ruth() -> BrowserTab {
  tab = open_office()
  tab.click("Paint it in")
  give_word(tab, "Ruth", no_doctor)
  tab
}

pub fn tuesday_owing_ruth() -> BrowserTab {
  tab = promise_ruth()
  set_and_go_home(tab)
  tab
}

pub fn paint_baths(tab: BrowserTab) { correct(tab, "By one vote", "swimming baths") }

// The promises that are showing, each as its person, its memory and its standing.
pub fn listed(tab: BrowserTab) -> List<Text> {
  tab.texts(css(".promises :is(b, .citation, .standing)"))
}

pub fn your_word(tab: BrowserTab) -> List<Text> {
  tab.click("Your word")
  found = tab.texts(css("dialog .promises :is(b, .citation, .standing)"))
  tab.click("Back to work")
  found
}

pub fn grant(tab: BrowserTab) {
  tab.click("Paint it in")
  set_and_go_home(tab)
}

pub fn let_it_set(tab: BrowserTab) {
  wait(2s)
  tab.click("Let it set")
}

pub fn set_and_go_home(tab: BrowserTab) {
  let_it_set(tab)
  tab.click("Lock up for the night")
}

pub fn refuse(tab: BrowserTab, days: Int = 1) {
  for _ in 0..days {
    tab.click("Say it can’t be done")
    tab.click("Lock up for the night")
  }
}

pub fn saved_text(tab: BrowserTab) -> Text? { tab.stored(:unsent, "withy-cross") }

pub fn saved_moves(tab: BrowserTab) -> List<Move> {
  json.decode<Saved>(saved_text(tab) else panic("nothing is saved")).moves
}

pub fn save_from_another_tab(tab: BrowserTab, moves: [Move]) {
  var saved = Saved()
  for move in moves { saved.add(move) }
  tab.store(:unsent, "withy-cross", json.encode(saved))
}

pub fn load(tab: BrowserTab, moves: [Move]) {
  save_from_another_tab(tab, moves)
  tab.reload()
}

pub fn day(event: Event, to: Person, about: Event) -> List<Move> {
  [:paint(event), :give_word(to: to, about: about), :let_dry, :go_home]
}

pub fn paint_with_four_stakes(tab: BrowserTab) {
  var moves: List<Move> = [:close_counter, :go_home]
  moves += day(:train_caught, :clement, :viaduct_built)
  moves += day(:dora_bakes, :dora, :sidecar_to_the_sea)
  moves += day(:house_kept, :clement, :viaduct_built)
  moves += day(:frank_stays, :nora, :inn_shuts)
  load(tab, moves)
  correct(tab, "father’s blessing", "marries Tomasz")
  expect tab.count(css(".stakes li")) == 4
}

// The counter's footer sticks to the foot of the window, over whatever else is there.
pub fn footer(tab: BrowserTab) -> BoundingBox { tab.bounding_box(css(".counter > footer")) }

// Whether all of a box is on a screen of this width and height, and none of it is under `cover`.
pub fn is_in_view(box: BoundingBox, screen: (Int, Int), cover: BoundingBox? = none) -> Bool {
  (width, height) = screen
  is_covered = cover is some(other) and box.overlaps(other)
  0.0 <= box.x
    and box.x + box.width <= F64(width)
    and 0.0 <= box.y
    and box.y + box.height <= F64(height)
    and not is_covered
}
