// What the street looks like, which follows from the register alone.
import ../rules/dates
import ../rules/history { Line }
import ./events { Event }

pub type Plot =
  | hills
  | station
  | cottage
  | inn
  | shop
  | square
  | house
  | corner
  | mill
  | bridge
  | bank

// The first look of each plot is how it stood when the register was opened.
pub table Look    | plot: Plot | description: Str {
  bare_hills      | :hills     | "Bare hills"
  viaduct         | :hills     | "Clement’s viaduct"
  steam_station   | :station   | "The station, with a train in"
  closed_station  | :station   | "The station, boarded up"
  saved_station   | :station   | "The station, with a railcar and geraniums"
  plain_cottage   | :cottage   | "No. 2"
  piano_cottage   | :cottage   | "No. 2, offering piano lessons"
  surgery         | :cottage   | "No. 2, the doctor’s surgery"
  famous_cottage  | :cottage   | "No. 2, with a blue plaque"
  open_inn        | :inn       | "The Ferryman"
  boating_inn     | :inn       | "The Ferryman, with boats for hire"
  flowery_inn     | :inn       | "The Ferryman, with Frank’s window boxes"
  shut_inn        | :inn       | "The Ferryman, shut"
  old_bakery      | :shop      | "Bell’s bakery"
  doras_bakery    | :shop      | "Dora’s bakery"
  clock_bakery    | :shop      | "The shop for bread and clocks"
  builders        | :shop      | "Crake’s, the builder’s"
  empty_shop      | :shop      | "An empty shop"
  pump            | :square    | "The old pump"
  cross           | :square    | "Colin’s cross"
  clock           | :square    | "Halina’s clock"
  old_house       | :house     | "Pear Tree House"
  yellow_house    | :house     | "Pear Tree House, with a yellow door"
  decayed_house   | :house     | "Pear Tree House, falling down"
  garage          | :house     | "The petrol station"
  allotments      | :corner    | "Allotments"
  cinema          | :corner    | "The Regal picture house"
  bingo           | :corner    | "The bingo hall"
  baths           | :corner    | "The public baths"
  working_mill    | :mill      | "The mill, at work"
  burnt_mill      | :mill      | "The mill, burnt out"
  timber_bridge   | :bridge    | "The old timber bridge"
  no_bridge       | :bridge    | "The flood, where the bridge was"
  concrete_bridge | :bridge    | "A concrete bridge"
  stone_bridge    | :bridge    | "A stone bridge"
  open_bank       | :bank      | "The open river bank"
  river_wall      | :bank      | "The river wall"
  lifebelt        | :bank      | "A lifebelt and flowers, for Peter"
}

table look_after(event: Event) -> Look? {
  :viaduct_built                           => :viaduct
  :station_closes                          => :closed_station
  :station_saved                           => :saved_station
  :edith_teaches                           => :piano_cottage
  :surgery_opens                           => :surgery
  :edith_steps_in or :edith_retires_alone or :finches_retire => :famous_cottage
  :peter_hires_boats                       => :boating_inn
  :frank_weds_nora                         => :flowery_inn
  :inn_shuts                               => :shut_inn
  :dora_bakes                              => :doras_bakery
  :bread_and_clocks                        => :clock_bakery
  :stanley_builds                          => :builders
  :bakery_signed_over or :stanley_bankrupt => :empty_shop
  :colin_killed                            => :cross
  :town_clock                              => :clock
  :yellow_door                             => :yellow_house
  :house_decays                            => :decayed_house
  :garage_built                            => :garage
  :regal_opens                             => :cinema
  :regal_turns_bingo                       => :bingo
  :baths_open                              => :baths
  :mill_burns                              => :burnt_mill
  :flood                                   => :no_bridge
  :concrete_bridge                         => :concrete_bridge
  :stone_bridge                            => :stone_bridge
  :wall_built                              => :river_wall
  :peter_drowns                            => :lifebelt
  else                                     => none
}

// Each plot looks as the latest event to touch it left it.
pub fn street(history: [Event?]) -> List<Look> {
  changes = history.filter_map(entry => look_after(try entry))
  Plot.all.map(plot => changes.last_where(look => look.plot == plot) else first_look(plot))
}

fn first_look(plot: Plot) -> Look {
  Look.all.first_where(look => look.plot == plot) else panic("every plot has a look")
}

// The part of a history that had happened by the end of a year.
pub fn up_to(year: Int, book: [Line], history: [Event?]) -> List<Event?> {
  history[..book.count(line => dates.year(line.date) <= year)]
}
