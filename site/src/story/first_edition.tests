// The story's events and causes as they were first published, which is what players' saved moves
// mean. Don't edit this to match a later story, since the games that they've saved won't change.
import ../rules/history { Cause }
import ./events { Event }

// For each line in order of date, the events that it could have, each with its causes.
pub const lines: List<List<(Event, List<Cause>)>> = [
  [(:quill_as_she_was, []), (:quill_appointed, [])],
  [(:train_missed, []), (:train_caught, []), (:train_held, [])],
  [
    (:edith_teaches, [:given(:train_missed)]),
    (:edith_scholar, [:either(:train_caught, :train_held)]),
  ],
  [
    (:finches_wed, [:given(:train_missed)]),
    (:finches_wed_in_london, [:given(:train_held), :given(:edith_scholar)]),
    (:walter_keeps_pigeons, [:given(:train_caught)]),
  ],
  [(:june_born, [:either(:finches_wed, :finches_wed_in_london)])],
  [(:peter_born, [])],
  [(:billet_at_bakery, []), (:billet_at_inn, [])],
  [(:roof_dance, [:given(:billet_at_bakery)]), (:inn_clock_mended, [:given(:billet_at_inn)])],
  [(:walter_stationmaster, [:unless(:train_held)])],
  [(:dora_weds_stanley, []), (:dora_weds_tomasz, [:given(:roof_dance)]), (:dora_weds_nobody, [])],
  [
    (:tomasz_sails, [:given(:roof_dance), :unless(:dora_weds_tomasz)]),
    (:tomasz_weds_nora, [:given(:inn_clock_mended)]),
  ],
  [(:colin_born, [:given(:dora_weds_stanley)]), (:halina_born, [:given(:dora_weds_tomasz)])],
  [(:bakery_signed_over, [:given(:dora_weds_stanley)]), (:dora_bakes, [])],
  [(:stanley_builds, [:given(:bakery_signed_over)]), (:stanley_mason, [:given(:dora_bakes)])],
  [(:bread_and_clocks, [:given(:dora_weds_tomasz), :given(:dora_bakes)])],
  [(:vote_for_cinema, []), (:vote_for_wall, []), (:vote_for_baths, [])],
  [
    (:regal_opens, [:given(:vote_for_cinema)]),
    (:wall_built, [:given(:vote_for_wall)]),
    (:baths_open, [:given(:vote_for_baths)]),
  ],
  [(:ruth_leaves, [:unless(:regal_opens)])],
  [
    (:edith_declines, [:given(:edith_teaches), :given(:regal_opens)]),
    (:edith_steps_in, [:given(:edith_teaches), :given(:regal_opens)]),
    (:edith_famous, [:given(:edith_scholar)]),
  ],
  [(:peter_swims, [:either(:baths_open, :tomasz_weds_nora)])],
  [(:flood, [:unless(:wall_built)]), (:wall_holds, [:given(:wall_built)])],
  [
    (:peter_drowns, [:given(:flood), :unless(:peter_swims)]),
    (:peter_swims_home, [:given(:flood), :given(:peter_swims)]),
    (:peter_sleeps, [:given(:wall_holds)]),
  ],
  [(:clement_arrives, [:given(:flood)]), (:clement_not_needed, [:given(:wall_holds)])],
  [
    (:concrete_bridge, [:given(:clement_arrives), :given(:stanley_builds)]),
    (:stone_bridge, [:given(:clement_arrives), :given(:stanley_mason)]),
  ],
  [
    (:june_studies, [:given(:june_born), :unless(:edith_steps_in)]),
    (:june_keeps_house, [:given(:june_born), :given(:edith_steps_in)]),
  ],
  [(:clement_weds_ruth, [:given(:clement_arrives), :given(:regal_opens)])],
  [
    (:house_to_stanley, [:given(:stanley_builds)]),
    (:house_to_clement, [:given(:clement_arrives)]),
    (:house_kept, []),
  ],
  [(:agnes_in_venice, [:given(:house_to_stanley)]), (:agnes_in_attic, [:given(:house_to_clement)])],
  [
    (:garage_built, [:given(:house_to_stanley)]),
    (:yellow_door, [:given(:house_to_clement)]),
    (:house_decays, [:given(:house_kept)]),
  ],
  [(:clement_lodges, [:given(:clement_arrives), :unless(:house_to_clement)])],
  [(:josie_born, [:given(:clement_weds_ruth)])],
  [(:peter_hires_boats, [:either(:peter_swims_home, :peter_sleeps)])],
  [
    (:surgery_opens, [:given(:june_studies), :given(:finches_wed)]),
    (:june_in_london, [:given(:june_studies), :given(:finches_wed_in_london)]),
  ],
  [(:no_doctor, [:unless(:surgery_opens)])],
  [
    (:josie_saved, [:given(:josie_born), :given(:clement_lodges), :given(:surgery_opens)]),
    (:josie_dies, [:given(:josie_born), :given(:clement_lodges), :given(:no_doctor)]),
    (:josie_in_the_snow, [:given(:josie_born), :given(:house_to_clement)]),
  ],
  [(:agnes_dies, [:given(:house_decays)])],
  [(:baptistes_leave, [:given(:josie_dies)])],
  [(:frank_plays_darts, []), (:frank_stays, [])],
  [(:mill_burns, [:given(:frank_plays_darts)]), (:mill_saved, [:given(:frank_stays)])],
  [
    (:frank_recovers, [:given(:mill_saved), :given(:surgery_opens)]),
    (:frank_dies, [:given(:mill_saved), :given(:no_doctor)]),
  ],
  [
    (:frank_blamed, [:given(:mill_burns)]),
    (:wiring_blamed, [:given(:mill_burns), :given(:stanley_builds)]),
  ],
  [
    (:colin_at_garage, [:given(:colin_born), :given(:garage_built), :unless(:wiring_blamed)]),
    (:colin_at_mill, [:given(:colin_born), :given(:mill_saved), :unless(:garage_built)]),
  ],
  [
    (:stanley_mayor, [:given(:garage_built), :unless(:wiring_blamed)]),
    (:stanley_bankrupt, [:given(:wiring_blamed)]),
  ],
  [
    (:petition_returned, [:given(:walter_stationmaster)]),
    (:petition_arrives, [:given(:walter_stationmaster)]),
  ],
  [(:station_closes, [:unless(:petition_arrives)]), (:station_saved, [:given(:petition_arrives)])],
  [(:colin_enlists, [:given(:colin_born), :unless(:colin_at_garage), :unless(:colin_at_mill)])],
  [(:peter_weds_june, [:given(:peter_hires_boats), :given(:june_born), :given(:finches_wed)])],
  [(:colin_killed, [:given(:colin_enlists)])],
  [(:robin_born, [:given(:peter_weds_june)])],
  [
    (:frank_weds_nora, [:given(:frank_blamed), :given(:peter_drowns)]),
    (:inn_shuts, [:given(:peter_drowns), :unless(:frank_blamed)]),
  ],
  [
    (
      :viaduct_built,
      [:given(:station_closes), :given(:clement_arrives), :unless(:baptistes_leave)],
    ),
  ],
  [(:ruth_buys_regal, [:given(:clement_weds_ruth), :given(:house_to_clement)])],
  [(:regal_turns_bingo, [:given(:regal_opens), :unless(:ruth_buys_regal)])],
  [
    (:sidecar_to_the_sea, [:either(:colin_at_garage, :colin_at_mill)]),
    (:town_clock, [:given(:halina_born), :given(:bread_and_clocks)]),
  ],
  [(:late_wedding, [:given(:ruth_leaves), :given(:clement_arrives)])],
  [
    (:edith_retires_alone, [:given(:edith_famous), :given(:train_caught)]),
    (:finches_retire, [:given(:edith_famous), :given(:finches_wed_in_london)]),
  ],
  [
    (:finches_in_vienna, [:given(:station_closes), :given(:finches_wed)]),
    (:walter_dies, [:given(:station_saved)]),
  ],
  [(:edith_widowed, [:given(:walter_dies), :given(:finches_wed)])],
  [(:tomasz_dies_abroad, [:given(:tomasz_sails)])],
]
