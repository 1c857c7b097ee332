import ../../rules/lives { Life, memory }

pub const nora = Life {
  person: :nora,
  memories: [
    memory(:peter_born, 9, "I had Peter, three weeks after the telegram."),
    memory(:billet_at_inn, 1, "They sent me an airman. He got up to the baby before I did."),
    memory(:inn_clock_mended, 3, "I used to stop that clock with a hairpin."),
    memory(:tomasz_weds_nora, 7, "I married Tomasz. I hadn’t thought to be lucky twice."),
    memory(:peter_drowns, -30, "I had Peter by the sleeve. I still have the coat."),
    memory(
      :peter_swims_home,
      12,
      "He was on the mill roof, waving. I hit him, and then I couldn’t let go.",
    ),
    memory(:peter_sleeps, 12, "Peter slept right through it. I told him off for lying in."),
    memory(
      :peter_hires_boats,
      8,
      "He’s thirty-four. He’s going bald. Oh, look at him, he’s going bald.",
    ),
    memory(
      :frank_weds_nora,
      6,
      "I married Frank. Nobody knew what to say to either of us, so we suited.",
    ),
    memory(:inn_shuts, -6, "I shut the pub. I sit upstairs, on the side away from the river."),
  ],
  asks_to_keep: "If you touch that rag, I will come over this counter.",
  asks_to_wipe: "I’ve had enough taken off me. You put that back.",
  answers_promise: "I shan’t remember that you said it. You will. See that you do.",
}

pub const peter = Life {
  person: :peter,
  starts: :unborn,
  memories: [
    memory(:peter_born, 12, "I was born in the snug, at closing time.", then: :in_town),
    memory(:tomasz_weds_nora, 4, "I got a dad. He had a medal, and he let me lose it."),
    memory(:peter_swims, 2, "I learned to swim. I hated it, and I was good."),
    memory(
      :peter_drowns,
      -10,
      "I only went back for Biscuit. Did he get out? Nobody’s told me.",
      then: :dead,
    ),
    memory(:peter_swims_home, 5, "I swam it in the dark, with the dog on my head."),
    memory(:peter_sleeps, 6, "They say the river was high that night. I missed it."),
    memory(:peter_hires_boats, 4, "I’ve nine boats. I’ve always liked the river."),
    memory(:peter_weds_june, 7, "I married June. She’s far too clever for me."),
    memory(:robin_born, 8, "I’ve a boy of my own. I’m teaching him to swim."),
  ],
  asks_to_keep: "I’d like to see how it comes out, if nobody minds.",
  asks_to_wipe: "I was doing all right as I was. Can I go back?",
  answers_promise: "That’s good of you. I’ll hang on, then. I’m good at hanging on.",
}

pub const robin = Life {
  person: :robin,
  starts: :unborn,
  memories: [
    memory(
      :robin_born,
      12,
      "I’m six and three quarters, and I’ve got a wobbly tooth. Look.",
      then: :in_town,
    ),
  ],
  asks_to_keep: "Mum says I’ve got to say please. Please. What’s it for?",
  asks_to_wipe: "I can see the door through my hand. I don’t like this game.",
  answers_promise: "Cross your heart? You’ve got to do the actions, or it doesn’t count.",
}
