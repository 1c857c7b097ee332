// The register from its first page to the night of the flood. Where two wordings of a line can both
// follow from what came before, the first is what happened, and the clerk may write in the other.
// Saved games are replayed through these lines, so old_saves.tests stops any edit that would change
// one.
import ../rules/history { Line, line, says }

pub const lines: List<Line> = [
  line(1929_04_02, [
    // Miss Quill painted this out long ago, so no player ever sees it.
    says(:quill_as_she_was, [], "Mrs Ivy Thorne, mother of three, is appointed clerk of records."),
    says(:quill_appointed, [], "Miss Ivy Quill, of no family, is appointed clerk of records."),
  ]),
  line(1931_03_09, [
    says(
      :train_missed,
      [],
      "Edith Marsh misses the 8.14 to London. The porter, Walter Finch, makes her tea.",
    ),
    says(:train_caught, [], "Edith Marsh catches the 8.14 to London, with seconds to spare."),
    says(
      :train_held,
      [],
      "The porter, Walter Finch, holds the 8.14 for Edith Marsh, and is dismissed for it.",
    ),
  ]),
  line(1931_09_21, [
    says(
      :edith_teaches,
      [:given(:train_missed)],
      "Edith Marsh puts a card in the window of No. 2: piano lessons, sixpence.",
    ),
    says(
      :edith_scholar,
      [:either(:train_caught, :train_held)],
      "Edith Marsh takes up the piano scholarship at the Royal College.",
    ),
  ]),
  line(1934_06_16, [
    says(
      :finches_wed,
      [:given(:train_missed)],
      "Walter Finch and Edith Marsh are married at St Anne’s.",
    ),
    says(
      :finches_wed_in_london,
      [:given(:train_held), :given(:edith_scholar)],
      "Edith Marsh posts Walter Finch a single ticket to London. They are married there.",
    ),
    says(
      :walter_keeps_pigeons,
      [:given(:train_caught)],
      "Walter Finch, bachelor, is licensed to keep pigeons on the station roof.",
    ),
  ]),
  line(1937_02_11, [
    says(
      :june_born,
      [:either(:finches_wed, :finches_wed_in_london)],
      "A daughter, June, is born to Edith and Walter.",
    ),
  ]),
  line(1940_05_30, [
    says(:peter_born, [], "A son, Peter, is born to Nora Ash, widow, landlady of the Ferryman."),
  ]),
  line(1941_10_06, [
    says(
      :billet_at_bakery,
      [],
      "Sgt Tomasz Wolny of the Polish Air Force is billeted over Bell’s bakery.",
    ),
    says(
      :billet_at_inn,
      [],
      "Sgt Tomasz Wolny of the Polish Air Force is billeted at the Ferryman.",
    ),
  ]),
  line(1943_08_14, [
    says(
      :roof_dance,
      [:given(:billet_at_bakery)],
      "Dora Bell is fined five shillings for showing a light, while dancing on a roof with Tomasz.",
    ),
    says(
      :inn_clock_mended,
      [:given(:billet_at_inn)],
      "Tomasz Wolny mends Nora Ash’s bar clock, for the eleventh time.",
    ),
  ]),
  line(1945_11_01, [
    says(:walter_stationmaster, [:unless(:train_held)], "Walter Finch is made stationmaster."),
  ]),
  line(1946_06_08, [
    says(:dora_weds_stanley, [], "Dora Bell marries Stanley Crake, with her father’s blessing."),
    says(
      :dora_weds_tomasz,
      [:given(:roof_dance)],
      "Dora Bell marries Tomasz Wolny. Her father does not attend.",
    ),
    says(:dora_weds_nobody, [], "Dora Bell gets as far as the church gate, and keeps walking."),
  ]),
  line(1947_03_22, [
    says(
      :tomasz_sails,
      [:given(:roof_dance), :unless(:dora_weds_tomasz)],
      "Tomasz Wolny sails for Canada.",
    ),
    says(
      :tomasz_weds_nora,
      [:given(:inn_clock_mended)],
      "Nora Ash marries Tomasz Wolny. Peter carries the ring.",
    ),
  ]),
  line(1948_04_17, [
    says(:colin_born, [:given(:dora_weds_stanley)], "A son, Colin, is born to Dora and Stanley."),
    says(
      :halina_born,
      [:given(:dora_weds_tomasz)],
      "A daughter, Halina, is born to Dora and Tomasz.",
    ),
  ]),
  line(1949_09_29, [
    says(
      :bakery_signed_over,
      [:given(:dora_weds_stanley)],
      "Dora inherits the bakery, and signs it over to Stanley. He sells the ovens.",
    ),
    says(:dora_bakes, [], "Dora inherits the bakery, and has her own name painted over the door."),
  ]),
  line(1950_03_06, [
    says(
      :stanley_builds,
      [:given(:bakery_signed_over)],
      "Stanley Crake sets up as a builder, on the price of three ovens.",
    ),
    says(
      :stanley_mason,
      [:given(:dora_bakes)],
      "Stanley Crake, having no capital, is taken on by the parish stonemason.",
    ),
  ]),
  line(1950_07_01, [
    says(
      :bread_and_clocks,
      [:given(:dora_weds_tomasz), :given(:dora_bakes)],
      "Tomasz Wolny is licensed to mend clocks at one end of Dora’s counter.",
    ),
  ]),
  line(1950_11_14, [
    says(:vote_for_cinema, [], "By one vote, the council spends its bequest on a picture house."),
    says(:vote_for_wall, [], "By one vote, the council spends its bequest on a river wall."),
    says(:vote_for_baths, [], "By one vote, the council spends its bequest on swimming baths."),
  ]),
  line(1951_07_28, [
    says(
      :regal_opens,
      [:given(:vote_for_cinema)],
      "The Regal opens. Ruth Sallow is engaged as usherette.",
    ),
    says(
      :wall_built,
      [:given(:vote_for_wall)],
      "The river wall is finished. There are complaints about the view.",
    ),
    says(:baths_open, [:given(:vote_for_baths)], "The public baths open, unheated."),
  ]),
  line(1951_09_17, [
    says(
      :ruth_leaves,
      [:unless(:regal_opens)],
      "Ruth Sallow finds no work in town, and leaves for Leeds to train as a teacher.",
    ),
  ]),
  line(1952_02_23, [
    says(
      :edith_declines,
      [:given(:edith_teaches), :given(:regal_opens)],
      "A concert at the Regal loses its soloist. Edith is asked, but has the tea to get.",
    ),
    says(
      :edith_steps_in,
      [:given(:edith_teaches), :given(:regal_opens)],
      "A concert at the Regal loses its soloist. Edith steps in, and is engaged for the tour.",
    ),
    says(
      :edith_famous,
      [:given(:edith_scholar)],
      "Edith Marsh plays the Festival Hall. The town listens on the wireless.",
    ),
  ]),
  line(1952_08_09, [
    says(:peter_swims, [:either(:baths_open, :tomasz_weds_nora)], "Peter Ash is taught to swim."),
  ]),
  line(1953_01_31, [
    says(
      :flood,
      [:unless(:wall_built)],
      "The river comes over in the night, and carries away the bridge.",
    ),
    says(:wall_holds, [:given(:wall_built)], "The river rises nine feet. The wall holds."),
  ]),
  line(1953_02_01, [
    says(
      :peter_drowns,
      [:given(:flood), :unless(:peter_swims)],
      "Peter Ash, aged twelve, is found below the weir. He had gone back for the dog.",
    ),
    says(
      :peter_swims_home,
      [:given(:flood), :given(:peter_swims)],
      "Peter Ash, aged twelve, is found on the mill roof, with the dog.",
    ),
    says(
      :peter_sleeps,
      [:given(:wall_holds)],
      "Peter Ash, aged twelve, is marked late for Sunday school.",
    ),
  ]),
]
