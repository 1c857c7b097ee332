// Everything that can happen in Withy Cross, in any of its histories.
pub type Event =
  // Up to the flood
  | quill_as_she_was
  | quill_appointed
  | train_missed
  | train_caught
  | train_held
  | edith_teaches
  | edith_scholar
  | finches_wed
  | finches_wed_in_london
  | walter_keeps_pigeons
  | june_born
  | peter_born
  | billet_at_bakery
  | billet_at_inn
  | roof_dance
  | inn_clock_mended
  | walter_stationmaster
  | dora_weds_stanley
  | dora_weds_tomasz
  | dora_weds_nobody
  | tomasz_sails
  | tomasz_weds_nora
  | colin_born
  | halina_born
  | bakery_signed_over
  | dora_bakes
  | stanley_builds
  | stanley_mason
  | bread_and_clocks
  | vote_for_cinema
  | vote_for_wall
  | vote_for_baths
  | regal_opens
  | wall_built
  | baths_open
  | ruth_leaves
  | edith_declines
  | edith_steps_in
  | edith_famous
  | peter_swims
  | flood
  | wall_holds
  | peter_drowns
  | peter_swims_home
  | peter_sleeps
  // After the flood
  | clement_arrives
  | clement_not_needed
  | concrete_bridge
  | stone_bridge
  | june_studies
  | june_keeps_house
  | clement_weds_ruth
  | house_to_stanley
  | house_to_clement
  | house_kept
  | agnes_in_venice
  | agnes_in_attic
  | garage_built
  | yellow_door
  | house_decays
  | clement_lodges
  | josie_born
  | peter_hires_boats
  | surgery_opens
  | june_in_london
  | no_doctor
  | josie_saved
  | josie_dies
  | josie_in_the_snow
  | agnes_dies
  | baptistes_leave
  | frank_plays_darts
  | frank_stays
  | mill_burns
  | mill_saved
  | frank_recovers
  | frank_dies
  | frank_blamed
  | wiring_blamed
  | colin_at_garage
  | colin_at_mill
  | stanley_mayor
  | stanley_bankrupt
  | petition_returned
  | petition_arrives
  | station_closes
  | station_saved
  | colin_enlists
  | peter_weds_june
  | colin_killed
  | robin_born
  | frank_weds_nora
  | inn_shuts
  | viaduct_built
  | ruth_buys_regal
  | regal_turns_bingo
  | sidecar_to_the_sea
  | town_clock
  | late_wedding
  | edith_retires_alone
  | finches_retire
  | finches_in_vienna
  | walter_dies
  | edith_widowed
  | tomasz_dies_abroad
