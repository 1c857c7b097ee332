import test_tabs { BrowserTab, css, open_blank_tab, role, wait }
import ../steps { click_each, dry_years, entries, open_office, words_for }

with test_tabs

const monday = `{"moves":[{"paint":"train_held"},"let_dry","go_home"]}`

fn open_older(game: Str, is_full: Bool = false, is_kept_wet: Bool = false) -> BrowserTab {
  tab = open_blank_tab()
  tab.store(:local, "withy-cross", game)
  tab.store(:local, "withy-cross-kept-wet", "{is_kept_wet}")
  tab.set_storage_full(is_full)
  tab.visit("/")
  tab
}

test "an older page's game carries over, and stays forgotten once it's begun again" {
  set_time_limit(120s)
  tab = open_older(monday, is_full: each(false, true))
  expect tab.has_text(css(".today"), "Tuesday") and dry_years(tab) == ["1929", "1931"]
  tab.reload()
  expect dry_years(tab) == ["1929", "1931"]
  tab.set_storage_full(each(false, true))
  for _ in 0..5 {
    click_each(tab, ["Say it can’t be done", "Lock up for the night"])
  }

  click_each(tab, ["Begin again", "Forget it all"])
  expect tab.has_text(css(".today"), "Monday") and dry_years(tab) == ["1929"]
  tab.reload()
  expect tab.has_text(css(".today"), "Monday") and dry_years(tab) == ["1929"]
  expect tab.stored(:local, "withy-cross") is none
}

test "a correction that an older page kept wet is still kept wet, until the box is unticked" {
  game = `{"moves":[{"paint":"train_caught"}]}`
  tab = open_older(game, is_full: each(false, true), is_kept_wet: true)
  wait(3s)
  expect tab.is_checked("Keep it wet") and tab.texts(role(:timer)) == ["Dries in 2:00"]
  tab.set_storage_full(false)
  tab.press_in("Keep it wet", "space")
  tab.reload()
  expect not tab.is_checked("Keep it wet")
}

test "carrying a game over isn't taken for a move, which would take the focus" {
  tab = open_older(monday)
  wait(1s)
  expect not tab.is_focused(css("#counter"))
  tab.click("Paint it in")
  expect tab.is_focused(css("#counter"))
}

test "Sunday remembers those whom an older page's player only glimpsed" {
  day = `"close_counter","go_home"`
  tab = open_older(`{"moves":[{"paint":"billet_at_inn"},"wipe",` + "{day},".repeat(5) + day + "]}")
  expect tab.texts(css(".remembered h3"))
    == ["Tomasz Wolny", "Peter Ash", "Robin Ash"].map(name => "{name} was here, for a little while")
}

test "an older page's game that can't be read is reported, until the player moves" {
  tab = open_older(`{"moves": ["burn_it"]}`, is_full: each(false, true))
  tab.reload()
  expect tab.is_visible(css(".unread"))
  click_each(tab, ["Open the counter", "Paint it in"])
  expect tab.count(css(".unread")) == 0
}

test "what an older page saves later never replaces this page's game, even an unreadable one" {
  tab = open_older(monday)
  tab.store(:unsent, "withy-cross", each(`{"moves":[]}`, "spoiled"))
  tab.store(:local, "withy-cross", monday)
  tab.reload()
  expect tab.has_text(css(".today"), "Monday") and dry_years(tab) == ["1929"]
}

test "a finished week that the first release saved still has its corrections, and its town" {
  tab = open_office()
  tab.store(
    :local,
    "withy-cross",
    `{"moves":[{"paint":"train_caught"},"wipe",{"paint":"edith_steps_in"},"let_dry","go_home",`
      + `{"paint":"house_to_clement"},"let_dry","go_home","close_counter","go_home",`
      + `{"paint":"billet_at_inn"},"let_dry","go_home",{"paint":"wiring_blamed"},"let_dry",`
      + `"go_home",{"paint":"petition_arrives"},"let_dry","go_home"]}`,
  )
  tab.reload()
  expect tab.has_text(css(".today"), "Sunday")
  expect tab.texts(css(".mark-dry_patch .words")) == words_for([
    :quill_appointed, :billet_at_inn, :edith_steps_in, :house_to_clement, :wiring_blamed,
    :petition_arrives,
  ])
  expect entries(tab) == words_for([
    :quill_appointed, :train_missed, :edith_teaches, :finches_wed, :june_born, :peter_born,
    :billet_at_inn, :inn_clock_mended, :walter_stationmaster, :dora_weds_stanley, :tomasz_weds_nora,
    :colin_born, :bakery_signed_over, :stanley_builds, :vote_for_cinema, :regal_opens,
    :edith_steps_in, :peter_swims, :flood, :peter_swims_home, :clement_arrives, :concrete_bridge,
    :june_keeps_house, :clement_weds_ruth, :house_to_clement, :agnes_in_attic, :yellow_door,
    :josie_born, :peter_hires_boats, :no_doctor, :josie_in_the_snow, :frank_plays_darts,
    :mill_burns, :wiring_blamed, :stanley_bankrupt, :petition_arrives, :station_saved,
    :colin_enlists, :peter_weds_june, :colin_killed, :robin_born, :ruth_buys_regal, :walter_dies,
    :edith_widowed,
  ])
}
