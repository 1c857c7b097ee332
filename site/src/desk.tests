import test_tabs { BrowserTab, TabStorageArea, css, role, wait }
import ./steps {
  correct, dry_years, entries, grant, let_it_set, open_entry, open_office, refuse, saved_text,
  set_and_go_home, words_for, years,
}

with test_tabs

test "painting shows the entries that change, and wiping restores every one" {
  tab = open_office()
  found = entries(tab)
  correct(tab, "want of a stamp", "reaches the Minister")
  expect years(tab) == ["1965", "1966", "1970", "1973", "1973"]
  expect entries(tab)[2] == "Nothing happens."
  expect tab.texts(css(".entry del"))[1] == "The last train leaves Withy Cross."
  tab.click("Wipe it off")
  expect entries(tab) == found and tab.count(css(".entry del")) == 0
}

test "nothing else can be painted while one correction is wet" {
  tab = open_office()
  correct(tab, "want of a stamp", "reaches the Minister")
  tab.click("All entries")
  open_entry(tab, "darts final")
  expect tab.count(css(".brush")) == 0
}

test "two tabs share one register, and a reload leaves it wet" {
  set_time_limit(120s)
  (tab, other) = (open_office(), open_office())
  correct(tab, "want of a stamp", "reaches the Minister")
  tab.reload()
  expect tab.is_visible("Wipe it off") and entries(other) == entries(tab)
  wait(2m)
  expect tab.count(css(".mark-dry_patch")) == 2 and entries(other) == entries(tab)
}

test "a saved game that can't be read is a new game, and the player is told until they move" {
  tab = open_office()
  found = entries(tab)
  expect tab.count(css(".unread")) == 0
  tab.store(:unsent, "withy-cross", `{"moves": ["burn_it"]}`)
  tab.reload()
  expect entries(tab) == found and tab.count(css(".unread")) == 1
  correct(tab, "darts final", "stays at the mill")
  expect tab.count(css(".unread")) == 0
  expect tab.stored(:unsent, "withy-cross.unread") == `{"moves": ["burn_it"]}`
}

test "however a saved game is spoiled, its dry correction shows or the player is told" {
  set_time_limit(120s)
  area = each(TabStorageArea.local, TabStorageArea.unsent)
  monday = `{"moves":[{"paint":"train_caught"},"let_dry"`
  var spoiled = [`]}`, `],"new":1}`, `,"new"]}`, `,{"paint":"new"}]}`].map(end => "{monday}{end}")
  for size in 1..monday.size by 10 { spoiled.push(monday.first_bytes(size)) }

  tab = open_office()
  for text in spoiled {
    tab.store(:unsent, "withy-cross", none)
    tab.store(area, "withy-cross", text)
    tab.reload()
    is_lost = not dry_years(tab).has("1931")
    expect (text, tab.is_visible(css(".unread"))) == (text, is_lost)
  }
}

test "the game can be played in a browser that won't save it" {
  tab = open_office()
  tab.set_storage_full(true)
  tab.click("Paint it in")
  wait(2s)
  tab.press_in("Let it set", "enter")
  expect tab.is_visible("has forgotten asking")
}

test "each move is saved after the others, and keeping the fluid wet leaves them alone" {
  tab = open_office()
  tab.click("Paint it in")
  tab.click("Wipe it off")
  correct(tab, "has the tea to get", "steps in")
  set_and_go_home(tab)
  refuse(tab)
  tab.click("Paint it in")
  expected = `{"moves":[{"paint":"train_caught"},"wipe",{"paint":"edith_steps_in"},`
    + `"let_dry","go_home","close_counter","go_home",{"paint":"dora_weds_tomasz"}]}`
  expect saved_text(tab) == expected

  for _ in 0..2 {
    tab.click("Keep it wet")
    tab.reload()
    expect saved_text(tab) == expected
  }
}

test "a correction that won't take isn't saved" {
  tab = open_office()
  refuse(tab)
  grant(tab)
  refuse(tab)
  before = saved_text(tab)
  tab.click("Paint it in")
  expect tab.has_text(role(:alert), "won’t take") and saved_text(tab) == before
}

test "two tabs that take turns add to one list of moves" {
  (tab, other) = (open_office(), open_office())
  tab.click("Paint it in")
  let_it_set(other)
  tab.click("Lock up for the night")
  other.click("Say it can’t be done")
  expect saved_text(tab)
    == `{"moves":[{"paint":"train_caught"},"let_dry","go_home","close_counter"]}`
}

test "a finished week that the first release saved still has its corrections, and its town" {
  tab = open_office()
  tab.store(
    :local,
    "withy-cross",
    `{"moves":[{"paint":"train_caught"},"wipe",{"paint":"edith_steps_in"},"let_dry","go_home",`
      + `{"paint":"house_to_clement"},"let_dry","go_home","close_counter","go_home",`
      + `{"paint":"billet_at_inn"},"let_dry","go_home",{"paint":"wiring_blamed"},"let_dry",`
      + `"go_home",{"paint":"petition_arrives"},"let_dry","go_home"]}`,
  )
  tab.reload()
  expect tab.has_text(css(".today"), "Sunday")
  expect tab.texts(css(".mark-dry_patch .words")) == words_for([
    :quill_appointed, :billet_at_inn, :edith_steps_in, :house_to_clement, :wiring_blamed,
    :petition_arrives,
  ])
  expect entries(tab) == words_for([
    :quill_appointed, :train_missed, :edith_teaches, :finches_wed, :june_born, :peter_born,
    :billet_at_inn, :inn_clock_mended, :walter_stationmaster, :dora_weds_stanley, :tomasz_weds_nora,
    :colin_born, :bakery_signed_over, :stanley_builds, :vote_for_cinema, :regal_opens,
    :edith_steps_in, :peter_swims, :flood, :peter_swims_home, :clement_arrives, :concrete_bridge,
    :june_keeps_house, :clement_weds_ruth, :house_to_clement, :agnes_in_attic, :yellow_door,
    :josie_born, :peter_hires_boats, :no_doctor, :josie_in_the_snow, :frank_plays_darts,
    :mill_burns, :wiring_blamed, :stanley_bankrupt, :petition_arrives, :station_saved,
    :colin_enlists, :peter_weds_june, :colin_killed, :robin_born, :ruth_buys_regal, :walter_dies,
    :edith_widowed,
  ])
}
