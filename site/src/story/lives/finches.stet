import ../../rules/lives { Absence, Life, memory }

pub const edith = Life {
  person: :edith,
  memories: [
    memory(:train_missed, -3, "I watched it pull out, with my Schubert under my arm."),
    memory(:train_caught, 2, "I lost a shoe on the platform, and played without it."),
    memory(:train_held, 2, "A boy I didn’t know stood in front of a train for me."),
    memory(:edith_teaches, -1, "Other people’s children, playing Für Elise, for ever."),
    memory(
      :edith_scholar,
      5,
      "The examiners heard four bars, and put down their pencils.",
      then: :away,
    ),
    memory(:finches_wed, 6, "I married Walter. He warmed the cup first, every morning."),
    memory(:finches_wed_in_london, 6, "I sent for the porter, and he came."),
    memory(:june_born, 6, "I had a daughter. June. She slept in the music drawer."),
    memory(:edith_declines, -4, "I was asked, once. I said I had the tea to get."),
    memory(:edith_steps_in, 8, "I played the Regal in my apron, and they stood on the seats."),
    memory(:edith_famous, 9, "I played to three thousand people, and not one of them coughed."),
    memory(:june_keeps_house, -3, "June said she didn’t mind staying home. I chose to believe it."),
    memory(
      :edith_retires_alone,
      -4,
      "I came home, and there was nobody to tell I was back.",
      then: :in_town,
    ),
    memory(:finches_retire, 2, "We came home. I play for Walter, and he sleeps.", then: :in_town),
    memory(
      :finches_in_vienna,
      4,
      "Walter took me to Vienna. I touched Schubert’s piano when the guard wasn’t looking.",
    ),
    memory(:edith_widowed, -8, "They brought me his cap. I still put out two cups."),
  ],
  asks_to_keep: "I know what it costs. God forgive me, let it dry.",
  asks_to_wipe: "No. That’s a wrong note. Take it off, please, quickly.",
  answers_promise: "Then I shall count it as a rest, and not as the end of the piece.",
}

pub const walter = Life {
  person: :walter,
  memories: [
    memory(:train_missed, 3, "A girl was crying on my platform, so I put the kettle on."),
    memory(:train_caught, -1, "A girl left a shoe on my platform. I never handed it in."),
    memory(:train_held, -2, "Ninety seconds, I held it. They took my whistle off me."),
    memory(:finches_wed, 8, "I married Edith. There was music in the house, every day."),
    memory(
      :finches_wed_in_london,
      7,
      "I turned Edith’s pages in London. They called me Mr Marsh.",
      then: :away,
    ),
    memory(
      :walter_keeps_pigeons,
      -4,
      "I kept pigeons. They come back, you see. That’s their appeal.",
    ),
    memory(:june_born, 6, "I taught our June her numbers out of the timetable."),
    memory(:walter_stationmaster, 5, "Stationmaster. Gold braid, and my own geraniums."),
    memory(
      :edith_steps_in,
      -2,
      "Edith was always on tour. I mostly saw her through a carriage window.",
    ),
    memory(:petition_returned, -4, "Two thousand names, and I forgot the stamp."),
    memory(:petition_arrives, 3, "I licked that stamp twice."),
    memory(:station_closes, -6, "They shut the station. I still wake in time for the 8.14."),
    memory(:station_saved, 7, "We kept the trains. Seven more years, and every one on time."),
    memory(:finches_retire, 2, "We came home in the end. By bus, mind.", then: :in_town),
    memory(:finches_in_vienna, 3, "I took Edith to Vienna. Very fair trams."),
    memory(
      :walter_dies,
      -3,
      "I died on my own platform, with my cap on. There are worse ways.",
      then: :dead,
    ),
  ],
  asks_to_keep: "That’s the train for me, if it’s all the same to you. Let her go.",
  asks_to_wipe: "I’ve never made a complaint in my life. I should like to make one now.",
  answers_promise: "Delayed, then, and not cancelled. I’ll put it up on the board.",
}

pub const june = Life {
  person: :june,
  starts: :unborn,
  memories: [
    memory(:june_born, 12, "I was born, and grew up under a piano.", then: :in_town),
    memory(:june_studies, 4, "I held a human heart at nineteen, and wasn’t sick."),
    memory(:june_keeps_house, -6, "I kept house. I read Gray’s Anatomy over the ironing."),
    memory(:surgery_opens, 5, "I’m the doctor here. I know this town by its chests."),
    memory(:june_in_london, 3, "I’m a doctor in London, where they have plenty.", then: :away),
    memory(
      :josie_saved,
      6,
      "I dug my way to the Baptistes’ cellar with a tea tray, and the child lived.",
    ),
    memory(:frank_recovers, 2, "Three nights I sat up with Frank Sallow, and I kept him."),
    memory(:peter_weds_june, 6, "I married Peter Ash. I never did learn to row."),
    memory(:robin_born, 8, "I have a son. Robin. He has a loose tooth."),
    memory(:edith_widowed, -5, "I told Dad that the job would kill him. I do hate being right."),
  ],
  absences: [Absence { since: :finches_wed_in_london }],
  asks_to_keep: "In my opinion it should be left alone to heal.",
  asks_to_wipe: "First, do no harm. There’s a rag by your elbow.",
  answers_promise: "I never promise a cure, myself. But I’ll hold you to this one.",
}
