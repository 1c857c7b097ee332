// The register from the flood to the present day.
import ../rules/history { Line, line, says }

pub const lines: List<Line> = [
  line(1953_03_16, [
    says(
      :clement_arrives,
      [:given(:flood)],
      "Clement Baptiste, engineer, of Trinidad, is engaged to build a new bridge.",
    ),
    says(
      :clement_not_needed,
      [:given(:wall_holds)],
      "Clement Baptiste, engineer, of Trinidad, writes to ask for work. There is none.",
    ),
  ]),
  line(1954_10_02, [
    says(
      :concrete_bridge,
      [:given(:clement_arrives), :given(:stanley_builds)],
      "Clement Baptiste’s bridge is opened. Stanley Crake supplied the concrete.",
    ),
    says(
      :stone_bridge,
      [:given(:clement_arrives), :given(:stanley_mason)],
      "Clement Baptiste’s bridge is opened. Stanley Crake cut every stone.",
    ),
  ]),
  line(1955_09_26, [
    says(
      :june_studies,
      [:given(:june_born), :unless(:edith_steps_in)],
      "June Finch is given a county grant to study medicine.",
    ),
    says(
      :june_keeps_house,
      [:given(:june_born), :given(:edith_steps_in)],
      "June Finch gives up a place at medical school, to keep house while Edith tours.",
    ),
  ]),
  line(1956_04_21, [
    says(
      :clement_weds_ruth,
      [:given(:clement_arrives), :given(:regal_opens)],
      "Clement Baptiste marries Ruth Sallow, having seen the same film nineteen times.",
    ),
  ]),
  line(1958_05_12, [
    says(
      :house_to_stanley,
      [:given(:stanley_builds)],
      "Agnes Thorne sells Pear Tree House to Stanley Crake, for £3,000.",
    ),
    says(
      :house_to_clement,
      [:given(:clement_arrives)],
      "Agnes Thorne sells Pear Tree House to Clement Baptiste, for £1,400.",
    ),
    says(:house_kept, [], "Agnes Thorne takes Pear Tree House off the market."),
  ]),
  line(1958_10_20, [
    says(
      :agnes_in_venice,
      [:given(:house_to_stanley)],
      "Agnes Thorne goes to Venice for a fortnight, and sends for her things.",
    ),
    says(
      :agnes_in_attic,
      [:given(:house_to_clement)],
      "Agnes Thorne pays her debts, has nothing over, and stays on as the attic lodger.",
    ),
  ]),
  line(1959_04_06, [
    says(
      :garage_built,
      [:given(:house_to_stanley)],
      "Stanley Crake pulls down Pear Tree House, and the tree, for a petrol station.",
    ),
    says(
      :yellow_door,
      [:given(:house_to_clement)],
      "Clement Baptiste paints his front door yellow. Four neighbours object.",
    ),
    says(
      :house_decays,
      [:given(:house_kept)],
      "Agnes Thorne is served notice to mend her roof, and cannot afford to.",
    ),
  ]),
  line(1959_08_31, [
    says(
      :clement_lodges,
      [:given(:clement_arrives), :unless(:house_to_clement)],
      "No one else will sell to Clement Baptiste. He rents a cellar by the river.",
    ),
  ]),
  line(1960_03_03, [
    says(
      :josie_born,
      [:given(:clement_weds_ruth)],
      "A daughter, Josie, is born to Ruth and Clement.",
    ),
  ]),
  line(1961_05_20, [
    says(
      :peter_hires_boats,
      [:either(:peter_swims_home, :peter_sleeps)],
      "Peter Ash is licensed to hire out rowing boats from Nora’s yard.",
    ),
  ]),
  line(1962_09_03, [
    says(
      :surgery_opens,
      [:given(:june_studies), :given(:finches_wed)],
      "Dr June Finch opens a surgery in the front room of No. 2.",
    ),
    says(
      :june_in_london,
      [:given(:june_studies), :given(:finches_wed_in_london)],
      "Dr June Finch is appointed to Guy’s Hospital, in London.",
    ),
  ]),
  line(1962_11_19, [
    says(
      :no_doctor,
      [:unless(:surgery_opens)],
      "The post of town doctor is advertised for a third time. Nobody applies.",
    ),
  ]),
  line(1963_01_22, [
    says(
      :josie_saved,
      [:given(:josie_born), :given(:clement_lodges), :given(:surgery_opens)],
      "Snow shuts the roads. Josie Baptiste has pneumonia, and Dr June Finch pulls her through.",
    ),
    says(
      :josie_dies,
      [:given(:josie_born), :given(:clement_lodges), :given(:no_doctor)],
      "Snow shuts the roads. Josie Baptiste, aged two, dies of pneumonia.",
    ),
    says(
      :josie_in_the_snow,
      [:given(:josie_born), :given(:house_to_clement)],
      "Snow shuts the roads. Josie Baptiste’s snowman is reported as an obstruction.",
    ),
  ]),
  line(1963_02_09, [
    says(:agnes_dies, [:given(:house_decays)], "Agnes Thorne dies of the cold, in her own bed."),
  ]),
  line(1963_06_15, [
    says(:baptistes_leave, [:given(:josie_dies)], "Clement and Ruth sail for Trinidad."),
  ]),
  line(1963_11_08, [
    says(
      :frank_plays_darts,
      [],
      "Frank Sallow, night watchman, slips out of the mill to play in the darts final.",
    ),
    says(
      :frank_stays,
      [],
      "Frank Sallow, night watchman, stays at the mill, and misses the darts.",
    ),
  ]),
  line(1963_11_09, [
    says(
      :mill_burns,
      [:given(:frank_plays_darts)],
      "The mill burns down. Two hundred are put out of work.",
    ),
    says(
      :mill_saved,
      [:given(:frank_stays)],
      "Frank Sallow beats out a fire at the mill with his coat, and is badly burned.",
    ),
  ]),
  line(1963_11_12, [
    says(
      :frank_recovers,
      [:given(:mill_saved), :given(:surgery_opens)],
      "Dr June Finch saves Frank Sallow’s life, but not his hands.",
    ),
    says(:frank_dies, [:given(:mill_saved), :given(:no_doctor)], "Frank Sallow dies of his burns."),
  ]),
  line(1964_02_18, [
    says(
      :frank_blamed,
      [:given(:mill_burns)],
      "The inquiry blames the fire on Frank Sallow’s pipe. He is given three years.",
    ),
    says(
      :wiring_blamed,
      [:given(:mill_burns), :given(:stanley_builds)],
      "The inquiry blames the fire on Stanley Crake’s wiring, and clears Frank Sallow.",
    ),
  ]),
  line(1964_09_07, [
    says(
      :colin_at_garage,
      [:given(:colin_born), :given(:garage_built), :unless(:wiring_blamed)],
      "Colin Crake is apprenticed at his father’s petrol station.",
    ),
    says(
      :colin_at_mill,
      [:given(:colin_born), :given(:mill_saved), :unless(:garage_built)],
      "Colin Crake is apprenticed in the engine house at the mill.",
    ),
  ]),
  line(1965_05_13, [
    says(
      :stanley_mayor,
      [:given(:garage_built), :unless(:wiring_blamed)],
      "Stanley Crake is elected mayor, unopposed.",
    ),
    says(:stanley_bankrupt, [:given(:wiring_blamed)], "Stanley Crake is declared bankrupt."),
  ]),
  line(1965_10_25, [
    says(
      :petition_returned,
      [:given(:walter_stationmaster)],
      "Walter Finch’s petition to save the railway is returned, for want of a stamp.",
    ),
    says(
      :petition_arrives,
      [:given(:walter_stationmaster)],
      "Walter Finch’s petition to save the railway reaches the Minister.",
    ),
  ]),
  line(1966_03_05, [
    says(:station_closes, [:unless(:petition_arrives)], "The last train leaves Withy Cross."),
    says(
      :station_saved,
      [:given(:petition_arrives)],
      "The line is reprieved. Walter Finch declines to think of retiring.",
    ),
  ]),
  line(1966_05_02, [
    says(
      :colin_enlists,
      [:given(:colin_born), :unless(:colin_at_garage), :unless(:colin_at_mill)],
      "Colin Crake finds no work with engines, and joins the army.",
    ),
  ]),
  line(1966_08_27, [
    says(
      :peter_weds_june,
      [:given(:peter_hires_boats), :given(:june_born), :given(:finches_wed)],
      "Peter Ash marries June Finch, who had been hiring a great many boats.",
    ),
  ]),
  line(1967_06_20, [
    says(
      :colin_killed,
      [:given(:colin_enlists)],
      "Pte Colin Crake, aged nineteen, is killed at Aden. A cross is put up in the square.",
    ),
  ]),
  line(1968_01_14, [
    says(:robin_born, [:given(:peter_weds_june)], "A son, Robin, is born to June and Peter."),
  ]),
  line(1969_04_12, [
    says(
      :frank_weds_nora,
      [:given(:frank_blamed), :given(:peter_drowns)],
      "Nora Ash marries Frank Sallow, her potman, whom nobody else would employ.",
    ),
    says(
      :inn_shuts,
      [:given(:peter_drowns), :unless(:frank_blamed)],
      "Nora Ash cannot run the Ferryman alone, and gives up the licence.",
    ),
  ]),
  line(1970_07_10, [
    says(
      :viaduct_built,
      [:given(:station_closes), :given(:clement_arrives), :unless(:baptistes_leave)],
      "A road replaces the railway, and crosses the valley on Clement Baptiste’s viaduct.",
    ),
  ]),
  line(1971_02_15, [
    says(
      :ruth_buys_regal,
      [:given(:clement_weds_ruth), :given(:house_to_clement)],
      "Ruth borrows against Pear Tree House, and buys the Regal.",
    ),
  ]),
  line(1971_03_01, [
    says(
      :regal_turns_bingo,
      [:given(:regal_opens), :unless(:ruth_buys_regal)],
      "The Regal finds no buyer in town, and goes over to bingo.",
    ),
  ]),
  line(1971_08_30, [
    says(
      :sidecar_to_the_sea,
      [:either(:colin_at_garage, :colin_at_mill)],
      "Colin Crake is fined for doing eighty on the coast road, with Dora in the sidecar.",
    ),
    says(
      :town_clock,
      [:given(:halina_born), :given(:bread_and_clocks)],
      "Halina Wolny builds a clock for the square. Tomasz holds the ladder.",
    ),
  ]),
  line(1972_06_03, [
    says(
      :late_wedding,
      [:given(:ruth_leaves), :given(:clement_arrives)],
      "Ruth Sallow, home as headmistress, marries Clement Baptiste within the term.",
    ),
  ]),
  line(1972_10_09, [
    says(
      :edith_retires_alone,
      [:given(:edith_famous), :given(:train_caught)],
      "Dame Edith Marsh retires to No. 2, with a piano and no forwarding address.",
    ),
    says(
      :finches_retire,
      [:given(:edith_famous), :given(:finches_wed_in_london)],
      "Dame Edith Marsh retires to No. 2, with Walter carrying the cases.",
    ),
  ]),
  line(1973_05_07, [
    says(
      :finches_in_vienna,
      [:given(:station_closes), :given(:finches_wed)],
      "Walter Finch, with time on his hands, applies for two passports, and takes Edith to Vienna.",
    ),
    says(
      :walter_dies,
      [:given(:station_saved)],
      "Walter Finch sees out the 8.14, sits down on a trolley, and dies.",
    ),
  ]),
  line(1973_05_21, [
    says(
      :edith_widowed,
      [:given(:walter_dies), :given(:finches_wed)],
      "Edith is granted a railway widow’s pension, and one free journey a year.",
    ),
  ]),
  line(1974_09_30, [
    says(
      :tomasz_dies_abroad,
      [:given(:tomasz_sails)],
      "Tomasz Wolny dies in Winnipeg, unmarried. He leaves Dora five shillings.",
    ),
  ]),
]
