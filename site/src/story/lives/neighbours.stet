import ../../rules/lives { Absence, Life, memory }

pub const frank = Life {
  person: :frank,
  memories: [
    memory(:frank_plays_darts, 1, "Double top, to win. Then someone said, what’s that light?"),
    memory(:frank_stays, 1, "I stayed put, and sulked, and smelled smoke."),
    memory(:mill_burns, -7, "Two hundred out of work, for a game of darts."),
    memory(:mill_saved, 9, "I saved the mill. Me. Two hundred wage packets."),
    memory(:frank_recovers, -3, "I can’t do up a button, but I’ve not paid for a pint since."),
    memory(
      :frank_dies,
      -20,
      "It took three days, with no doctor. I’m told it was a lovely funeral.",
      then: :dead,
    ),
    memory(
      :frank_blamed,
      -9,
      "Three years inside, and they still cross the road. My pipe was in my pocket.",
    ),
    memory(:wiring_blamed, 5, "They said it in open court. It wasn’t me."),
    memory(:frank_weds_nora, 8, "Nora took me in when nobody would. I married her."),
  ],
  absences: [Absence { since: :frank_blamed, back_in_year: 1967 }],
  asks_to_keep: "I could look folk in the eye, in this one. Leave it.",
  asks_to_wipe: "I know I’ve no right to ask anything of this town. I’m asking.",
  answers_promise: "I gave my word to mind a mill once. It weighs more than you’d think.",
}

pub const agnes = Life {
  person: :agnes,
  memories: [
    memory(:house_to_stanley, 2, "That dreadful man paid me three thousand pounds."),
    memory(:house_to_clement, 1, "I sold to the one who asked what sort of pears they were."),
    memory(
      :house_kept,
      22,
      "I saw my pear tree flower four more times. I wouldn’t trade those for anything.",
    ),
    memory(
      :agnes_in_venice,
      9,
      "I am eighty-two, I live in Venice, and I have a friend called Aldo.",
      then: :away,
    ),
    memory(
      :agnes_in_attic,
      2,
      "I live in my own attic. Everyone is very kind. I have never been abroad.",
    ),
    memory(:garage_built, -3, "I’m told that he cut down the tree. I try not to be told."),
    memory(:house_decays, -4, "I had eleven buckets, and knew each by its note."),
    memory(
      :agnes_dies,
      -8,
      "I died in my hat and coat. It was a week before anyone called.",
      then: :dead,
    ),
  ],
  asks_to_keep: "I find that I prefer this. Kindly don’t fidget with it.",
  asks_to_wipe: "I dare say that others need it more. I should like mine back regardless.",
  answers_promise: "How gallant. I shall expect you, though I shan’t know that I do.",
}
