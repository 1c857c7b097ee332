import ../../rules/lives { Life, memory }

pub const clement = Life {
  person: :clement,
  starts: :away,
  memories: [
    memory(
      :clement_arrives,
      3,
      "I came for six months, with one suitcase and the wrong coat.",
      then: :in_town,
    ),
    memory(
      :clement_not_needed,
      -5,
      "I wrote to ninety towns. I am a bus conductor in Wolverhampton.",
    ),
    memory(:concrete_bridge, 1, "I built your bridge. I did not choose the concrete."),
    memory(:stone_bridge, 6, "I built the bridge that I drew, in stone, to the inch."),
    memory(:clement_weds_ruth, 9, "I married Ruth. I still could not tell you how that film ends."),
    memory(:house_to_clement, 6, "I have a front door, and a pear tree, and dry walls."),
    memory(:yellow_door, 2, "I painted it yellow. When they objected, I gave it a second coat."),
    memory(
      :clement_lodges,
      -6,
      "Eleven houses were just sold, the moment that they saw me. So, the cellar.",
    ),
    memory(:josie_born, 9, "I have a daughter, Josie. Her first word was “why”."),
    memory(:josie_saved, -4, "Josie lived. But I lie awake, and count her breaths."),
    memory(
      :josie_dies,
      -30,
      "I carried Josie four miles through the snow. I knew after the first.",
    ),
    memory(:baptistes_leave, -2, "We went home to Trinidad. It was not home either.", then: :away),
    memory(:viaduct_built, 7, "I built a viaduct. Seven spans. People stop their cars to look."),
    memory(:late_wedding, 5, "I met Ruth at forty-five. We try not to count what we missed."),
  ],
  asks_to_keep: "I have checked the sums twice. It will bear the weight. Let it stand.",
  asks_to_wipe: "You have taken out something that was holding us up. Put it back.",
  answers_promise: "I have been given many assurances in this country. I will put my weight on yours.",
}

pub const ruth = Life {
  person: :ruth,
  memories: [
    memory(:regal_opens, 2, "I had a torch, a pillbox hat, and every picture for nothing."),
    memory(
      :ruth_leaves,
      5,
      "I got out, and I taught. It turns out that I’m clever. Nobody had said.",
      then: :away,
    ),
    memory(:clement_weds_ruth, 8, "I showed Clement to the same seat nineteen times."),
    memory(:josie_born, 10, "I had Josie. I know the weight of her exactly."),
    memory(:josie_saved, -4, "I scrub the mould off that cellar every week, and still she coughs."),
    memory(:josie_dies, -30, "There was no doctor. Josie had on her red cardigan."),
    memory(:josie_in_the_snow, 4, "All I remember of that winter is drying mittens."),
    memory(:baptistes_leave, -2, "I live where it never snows.", then: :away),
    memory(:ruth_buys_regal, 6, "I own the Regal. I still do the ices myself."),
    memory(
      :late_wedding,
      5,
      "I came home at forty, and there was Clement. We’ve no children.",
      then: :in_town,
    ),
  ],
  asks_to_keep: "This is the picture I’d sit through twice. Let it run.",
  asks_to_wipe: "You’ve put on the wrong reel. Stop it. Stop it now.",
  answers_promise: "Then this is only the interval. I’ll keep my seat. Don’t you be long.",
}

pub const josie = Life {
  person: :josie,
  starts: :unborn,
  memories: [
    memory(:josie_born, 12, "I was born on a Thursday. It means I’ve far to go.", then: :in_town),
    memory(:josie_saved, -2, "I’ve a bad chest, so I hold the coats at netball."),
    memory(:josie_dies, -10, "It was snowing. Daddy was carrying me. I was two.", then: :dead),
    memory(:josie_in_the_snow, 6, "I’m the fastest girl in the county. I can run and run."),
  ],
  asks_to_keep: "I like this one. Can I stay in it?",
  asks_to_wipe: "But why? What did I do?",
  answers_promise: "Promise promise? Daddy says that a promise has to hold a lorry.",
}
