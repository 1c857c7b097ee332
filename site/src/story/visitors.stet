import ../rules/visits { Outcome, Visit }
import ./cast
import ./events { Event }

const edith = Visit {
  day: :monday,
  person: :edith,
  causes: [:given(:edith_teaches), :unless(:edith_steps_in)],
  speech: "You have me down as missing a train in 1931. I had an audition in London. I’ve been "
    + "perfectly happy, you understand. But I should have liked to play to a full hall, once.",
  asks: :train_caught,
  wish: "to play to a full hall",
  content_if: :either(:edith_famous, :edith_steps_in),
  hint: "Try it. You can always wipe it off. Then see what else that line could say, and look "
    + "at 1952.",
  if_content: "Now, what did I come in for? It’s quite gone. An autograph? Yes, of course. Who "
    + "shall I make it to?",
  if_not: "No. Well. It was a silly thing to ask. One can’t go about catching trains at my age.",
}

const clement = Visit {
  day: :tuesday,
  person: :clement,
  causes: [:given(:clement_lodges)],
  speech: "In 1958 I made a fair offer for Pear Tree House. I built this town’s bridge, and I "
    + "live in a cellar beside it. I would like the book to say that the house came to me.",
  asks: :house_to_clement,
  wish: "a dry house",
  content_if: :given(:house_to_clement),
  hint: "Whoever gets a house, somebody else doesn’t. If it costs a lad his job, the mill used "
    + "to take apprentices.",
  if_content: "I believe I came about the bins. No matter. Here, take some pears. We have more "
    + "than we can eat.",
  if_not: "Just sold, I suppose. Yes. They generally are.",
}

const clement_worried = Visit {
  ..clement,
  causes: [:given(:josie_saved)],
  speech: "In 1958 I made a fair offer for Pear Tree House. We ended in a cellar, and my Josie "
    + "has not drawn an easy breath since she was two. Write that the house came to me.",
}

const clement_bereaved = Visit {
  ..clement,
  causes: [:given(:josie_dies)],
  speech: "I have come from Trinidad to ask you this. My daughter died in a wet cellar, in a "
    + "town that never had a doctor. If I had got Pear Tree House, she would be fourteen.",
}

const agnes = Visit {
  day: :tuesday,
  person: :agnes,
  causes: [:given(:agnes_in_attic)],
  speech: "I am a lodger in the house that I was born in. They’re so nice about it that I could "
    + "scream. Put that I never sold.",
  asks: :house_kept,
  wish: "to be mistress of her own house",
  content_if: :given(:house_kept),
  hint: "She never could afford that roof, and the winter of 1963 was a hard one.",
  if_not: "Very well. I shall go home, and be made a fuss of.",
}

const dora = Visit {
  day: :wednesday,
  person: :dora,
  causes: [:given(:bakery_signed_over), :given(:tomasz_dies_abroad)],
  speech: "Five shillings came from Canada last week, and I haven’t slept since. I married the "
    + "wrong man, and he sold my ovens. Put Tomasz. Our Colin would be the same boy, wouldn’t "
    + "he?",
  asks: :dora_weds_tomasz,
  wish: "a life of her own",
  content_if: :given(:dora_bakes),
  hint: "He would not be the same boy. But she signed two things, and the second was in 1949.",
  if_content: "There’s your cottage loaf. Was there something else? I’ve a feeling I was going "
    + "to cry, and I can’t think why.",
  if_not: "I’ll put the five shillings in the meter, then. Stanley feels the cold.",
}

const dora_restless = Visit {
  ..dora,
  causes: [:given(:bakery_signed_over)],
  speech: "Nothing has ever happened to me. I’ve never so much as been asked to dance. I "
    + "married Stanley, and he sold my ovens. Put that I thought better of it.",
  asks: :dora_weds_nobody,
  if_not: "Oh well. It’s liver tonight.",
}

const dora_bereaved = Visit {
  day: :wednesday,
  person: :dora,
  causes: [:given(:colin_killed)],
  speech: "I pass that cross every day. If I’d never married, I’d never have had Colin, and I’d "
    + "never have had the telegram. I’ve thought about it for seven years. Take out the "
    + "wedding.",
  asks: :dora_weds_nobody,
  wish: "not to have lost her son",
  content_if: :unless(:colin_killed),
  hint: "He only joined up for want of an engine to look after. There was a fine one at the "
    + "mill, until 1963.",
  if_content: "Whatever am I doing in my black coat? And on such a lovely day.",
  if_not: "No. I suppose I’d rather have had him. I’ll go and do his flowers.",
  is_grief: true,
}

const nora = Visit {
  day: :thursday,
  person: :nora,
  causes: [:given(:peter_drowns)],
  speech: "One vote. They could have had a river wall, and they bought a picture house. My "
    + "Peter was twelve. I’m not asking you, I’m telling you.",
  asks: :vote_for_wall,
  wish: "her son back",
  content_if: :unless(:peter_drowns),
  hint: "The flood brought someone here, too. Must you stop the river? The boy only needed "
    + "somewhere to learn to swim, or someone to teach him. See 1941.",
  if_content: "Boat licence, for our Peter. Thirty-four, and I still do his forms. What are you "
    + "looking at me like that for?",
  if_not: "I’ll be back next Thursday. I’ve been every Thursday since 1953.",
}

const ruth = Visit {
  day: :thursday,
  person: :ruth,
  causes: [:given(:late_wedding)],
  speech: "If there’d been a picture house, I would have stayed, and met Clement at twenty-two. "
    + "I keep dreaming of a little girl in a red cardigan.",
  asks: :vote_for_cinema,
  wish: "the years that she missed",
  content_if: :given(:clement_weds_ruth),
  hint: "That one has dried. They come back, you know, without knowing that it was you.",
  if_not: "Somebody has been at this page already. I hope that they had a good reason.",
}

const frank = Visit {
  day: :friday,
  person: :frank,
  causes: [:given(:frank_blamed)],
  speech: "One hour, I was gone. One game of darts, and the mill burned down. I’ve served my "
    + "time, but this town hasn’t finished with me. Put that I stayed.",
  asks: :frank_stays,
  wish: "his good name",
  content_if: :unless(:frank_blamed),
  hint: "A man who stays with a fire will need a doctor. If the town has none, try the inquiry "
    + "in 1964.",
  if_content: "Three people said good morning to me on the way here. They always do. I don’t "
    + "know why I mention it.",
  if_not: "Fair enough. I’ll go out the back way. I generally do.",
}

// The inquiry can blame Stanley only if he was a builder.
const frank_past_helping = Visit {
  ..frank,
  causes: [:given(:frank_blamed), :given(:no_doctor), :unless(:stanley_builds)],
  hint: "A man who stays with a fire will need a doctor, and this town has none. The inquiry has "
    + "nobody else to blame. I am sorry.",
}

const june = Visit {
  day: :friday,
  person: :june,
  causes: [:given(:june_keeps_house)],
  speech: "I’m proud of Mother. Everyone says that I must be. But I had a place at medical "
    + "school, and this town has no doctor. Couldn’t she have said no, that night?",
  asks: :edith_declines,
  wish: "to have been a doctor",
  content_if: :given(:june_studies),
  hint: "That one has dried. All that you can do for her is listen.",
  if_not: "Never mind. You should get that cough seen to, by the way. Not that I’d know.",
}

const stanley = Visit {
  day: :friday,
  person: :stanley,
  causes: [:given(:stanley_bankrupt)],
  speech: "One bad length of wire, and I’m finished. If that watchman had been where he was "
    + "paid to be, nobody would ever have known. Put him back at his post.",
  asks: :frank_stays,
  wish: "his business back",
  content_if: :unless(:stanley_bankrupt),
  hint: "You can’t take away what a dry correction stands on. No fire, no inquiry.",
  if_not: "You wouldn’t have the bus fare on you, I suppose?",
}

const walter = Visit {
  day: :saturday,
  person: :walter,
  causes: [:given(:petition_returned)],
  speech: "Two thousand, one hundred and forty names, to save the railway, and I forgot the "
    + "stamp. It’s only a small correction. Fourpence. I don’t see who it could hurt.",
  asks: :petition_arrives,
  wish: "his trains back",
  content_if: :given(:station_saved),
  hint: "That job was wearing out his heart. Ask him whether he minds.",
  if_not: "Ah, well. I’ll walk up and wind the station clock. Somebody should.",
}

const walter_alone = Visit {
  ..walter,
  causes: [:given(:walter_keeps_pigeons), :unless(:walter_dies)],
  speech: "There was a girl once who very nearly missed the 8.14. I’ve still got her shoe. I’ve "
    + "often thought that if she had missed it, I might have made her a cup of tea.",
  asks: :train_missed,
  wish: "to have made a girl a cup of tea",
  content_if: :given(:train_missed),
  hint: "It has dried, and I am sorry. I had one of these too.",
  if_not: "No. I don’t suppose that anything would have come of it.",
}

const walter_homesick = Visit {
  ..walter,
  causes: [:given(:finches_retire)],
  speech: "I’d hold that train again for her. Only I might have been stationmaster, and then "
    + "perhaps they’d not have shut it. What if she had just missed it? Would she have minded "
    + "much?",
  asks: :train_missed,
  hint: "It has dried. And she did mind, though only you know it.",
  if_not: "Quite right. Don’t tell Edith that I asked.",
}

// Where several have reason to come on one day, the first is served.
pub const everyone: List<Visit> = [
  edith,
  clement_bereaved, clement_worried, clement, agnes,
  dora_bereaved, dora, dora_restless,
  nora, ruth,
  frank_past_helping, frank, june, stanley,
  walter_alone, walter_homesick, walter,
]

// What became of a visitor, on a day that began and ended with these histories.
pub fn outcome_of(visit: Visit, morning: [Event?], evening: [Event?]) -> Outcome {
  visit.outcome(everyone, cast.life_of(visit.person), morning, evening)
}
