import ../../rules/lives { Life, memory }

pub const tomasz = Life {
  person: :tomasz,
  starts: :away,
  memories: [
    memory(
      :billet_at_bakery,
      1,
      "They put me over a bakery. I was warm for the first time since Lwów.",
      then: :in_town,
    ),
    memory(:billet_at_inn, 1, "They put me over a public house, next to a baby.", then: :in_town),
    memory(:roof_dance, 5, "I lit a match on the roof, only to see Dora’s face."),
    memory(:inn_clock_mended, 3, "There was nothing wrong with Nora’s clock. We both knew."),
    memory(:dora_weds_tomasz, 9, "I married Dora. In all these years I have not been cold."),
    memory(
      :tomasz_sails,
      -6,
      "I went to Winnipeg. It is a good place to not think of someone.",
      then: :away,
    ),
    memory(:tomasz_weds_nora, 8, "I married Nora, and her boy calls me Tata."),
    memory(:halina_born, 8, "I have a daughter with my mother’s name."),
    memory(:bread_and_clocks, 3, "Every watch that I mend has a little flour in it."),
    memory(:town_clock, 4, "Halina’s clock is better than any of mine. I tell strangers."),
    memory(
      :tomasz_dies_abroad,
      -7,
      "I died in a rented room, with forty clocks. They ran down one by one.",
      then: :dead,
    ),
  ],
  asks_to_keep: "For once the time is right. Please, do not touch the hands.",
  asks_to_wipe: "I have lost one country already to a man with a pen. Put it back.",
  answers_promise: "We had a guarantee in 1939 also. But you, I think, I will believe.",
}

pub const halina = Life {
  person: :halina,
  starts: :unborn,
  memories: [
    memory(
      :halina_born,
      12,
      "I was born over the bakery. You’ve known me for years. You owe me a pound.",
      then: :in_town,
    ),
    memory(:town_clock, 7, "That’s my clock in the square. Look out of the window. Go on, look."),
  ],
  asks_to_keep: "I make it twenty-six years, or about a minute. I’d like the rest.",
  asks_to_wipe: "It was keeping perfectly good time before. Set it back.",
  answers_promise: "I’ll give you till Saturday. I shall be timing you.",
}
