import ../../rules/lives { Life, memory }

pub const dora = Life {
  person: :dora,
  memories: [
    memory(:roof_dance, 11, "I danced on a roof once, in the blackout, with Tomasz."),
    memory(
      :dora_weds_stanley,
      -3,
      "I married Stanley. He has never been unkind. He has never been anything.",
    ),
    memory(:dora_weds_tomasz, 9, "I married Tomasz. We still go up on the roof."),
    memory(:dora_weds_nobody, 3, "I walked six miles in my wedding shoes, laughing."),
    memory(:tomasz_sails, -3, "I heard his train go, and carried on with the washing."),
    memory(:colin_born, 8, "I had Colin. He took my wireless to bits when he was four."),
    memory(:halina_born, 8, "I had Halina, with flour in her eyebrows."),
    memory(:bakery_signed_over, -6, "I signed. They took Dad’s ovens out through the wall."),
    memory(:dora_bakes, 7, "I kept the ovens. I’m up at four, and it’s my name over the door."),
    memory(:bread_and_clocks, 2, "Thirty clocks strike in my shop, and I’ve never burnt a loaf."),
    memory(:colin_killed, -20, "They sent me Colin’s kit. There was a spanner in it."),
    memory(:sidecar_to_the_sea, 4, "Colin drove me to the sea at eighty. I told him faster."),
    memory(
      :tomasz_dies_abroad,
      -4,
      "Five shillings came from Winnipeg. He’d always said he would pay the fine.",
    ),
  ],
  asks_to_keep: "Don’t open the oven now. Leave it be, and let it set.",
  asks_to_wipe: "Oh, no. No, not at that price. Wipe it off.",
  answers_promise: "I’ll leave it to prove, then. Mind you come back to it.",
}

pub const stanley = Life {
  person: :stanley,
  memories: [
    memory(
      :dora_weds_stanley,
      5,
      "I married Dora. I knew I was second choice. I was glad to be placed.",
    ),
    memory(:dora_weds_tomasz, -3, "She married the airman. I sent a toast rack."),
    memory(:dora_weds_nobody, -5, "I stood at that altar until the verger wanted to lock up."),
    memory(:colin_born, 8, "I had a boy. I never knew what to say to him, but I had him."),
    memory(:bakery_signed_over, -1, "I sold her ovens. She stopped singing about then."),
    memory(:stanley_builds, 2, "I built half this town, as cheap as it would stand."),
    memory(:stanley_mason, 4, "I’m a mason, on wages. Funny thing: I sleep at night."),
    memory(:concrete_bridge, -1, "I know what’s in that bridge. I go round by the ford."),
    memory(
      :stone_bridge,
      7,
      "I cut every stone of that bridge. It’ll be there in five hundred years.",
    ),
    memory(:house_to_stanley, 1, "I paid double for that house, fair and square."),
    memory(:garage_built, 3, "Two pumps and a canopy, and my name in lights."),
    memory(:wiring_blamed, -6, "They read out what I’d paid for that wire. It was all true."),
    memory(:stanley_mayor, 3, "I was mayor. I had the chain taken in."),
    memory(:stanley_bankrupt, -7, "The bailiffs took everything, down to the doormat."),
    memory(:colin_killed, -15, "I’d no job to give Colin, so the army gave him one."),
  ],
  asks_to_keep: "I know a sound job when I see one. Leave it to set.",
  asks_to_wipe: "Name your price. No? Then I’m asking. I don’t often ask.",
  answers_promise: "Nothing in writing? Well. I’ve built on less.",
}

pub const colin = Life {
  person: :colin,
  starts: :unborn,
  memories: [
    memory(
      :colin_born,
      12,
      "I was born. I liked it. I liked anything with a motor.",
      then: :in_town,
    ),
    memory(:colin_at_garage, 5, "I’m under a Cortina at Dad’s garage, happy as a pig."),
    memory(:colin_at_mill, 6, "I look after the mill engine. She’s called Victoria."),
    memory(:colin_enlists, -2, "The poster said the army would teach me a trade.", then: :away),
    memory(
      :colin_killed,
      -9,
      "I was nineteen. It was very hot, and I was mending a lorry, and that’s all.",
      then: :dead,
    ),
    memory(:sidecar_to_the_sea, 4, "I took Mum to the sea. I’d never heard her whoop."),
  ],
  asks_to_keep: "It’s running sweet now. Don’t touch it.",
  asks_to_wipe: "You’ve a part left over, and I think it’s mine. Put it back, eh?",
  answers_promise: "Right you are. I’ll leave her ticking over till you’re back.",
}
