import ./history { History }

fn life_of(person: Person, memories: List<Memory>, starts: Whereabouts = :in_town) -> Life {
  Life {
    person,
    starts,
    memories,
    asks_to_keep: "Keep it.",
    asks_to_wipe: "Wipe it.",
    answers_promise: "Thanks.",
  }
}

fn small_cast() -> List<Life> {
  [
    life_of(:edith, [
      memory(:train_missed, -2, "missed"),
      memory(:edith_scholar, 9, "studied", then: :away),
      memory(:finches_wed, 1, "married"),
      memory(:june_born, 3, "mother"),
    ]),
    life_of(:peter, [memory(:peter_born, 5, "born", then: :in_town)], starts: :unborn),
    life_of(:june, [memory(:june_born, 5, "born", then: :in_town)], starts: :unborn),
  ]
}

const missed: History = [:peter_born, :train_missed, none, :finches_wed, :june_born]
const caught: History = [:peter_born, :train_caught, :edith_scholar, none, none]

test "those whose records differ each ask for the happier life" {
  heard = pleas(small_cast(), missed, caught)
  expect heard.map(plea => plea.person) == [Person.edith, Person.june]
  expect heard.map(plea => plea.wants) == [Version.wet_fluid, Version.old_ink]
  expect heard.map(plea => plea.words) == ["Keep it.", "Wipe it."]
}

test "a plea has the two weightiest memories of each life, in order of date" {
  edith = pleas(small_cast(), missed, caught)[0]
  expect edith.before.memories.map(item => item.text) == ["missed", "mother"]
  expect edith.after.memories.map(item => item.text) == ["studied"]
  expect edith.before.whereabouts == :in_town and edith.after.whereabouts == :away
}

test "someone who was never born still comes, with nothing to remember" {
  june = pleas(small_cast(), missed, caught)[1]
  expect june.after == Account { whereabouts: :unborn, memories: [] }
}

test "between two lives that are as good as each other, people want the one that they know" {
  walter = life_of(:walter, [memory(:train_missed, 1, "tea"), memory(:train_caught, 1, "quiet")])
  expect pleas([walter], missed, caught)[0].wants == :old_ink
  expect pleas([walter], caught, missed)[0].wants == :old_ink
}

test "a death is told, however little it was minded" {
  walter = life_of(:walter, [
    memory(:train_missed, 4, "tea"),
    memory(:finches_wed, 5, "married"),
    memory(:june_born, 0, "died", then: :dead),
  ])
  told = pleas([walter], missed, caught)[0].before.memories
  expect told.map(item => item.text) == ["married", "died"]
}

test "people are where their latest birth, death or move left them" {
  june = life_of(
    :june,
    [
      memory(:june_born, 5, "born", then: :in_town),
      memory(:june_studies, 5, "left", then: :away),
      memory(:surgery_opens, 5, "came home", then: :in_town),
      memory(:june_in_london, 5, "promoted"),
    ],
    starts: :unborn,
  )
  expect june.whereabouts([]) == :unborn
  expect june.whereabouts([:june_born]) == :in_town
  expect june.whereabouts([:june_born, :june_studies, :june_in_london]) == :away
  expect june.whereabouts([:june_born, :june_studies, :surgery_opens]) == :in_town
}

test "pleas are worked out however great the joys and griefs" {
  (most, least) = (Int.max_value(), Int.min_value())
  walter = life_of(:walter, [
    memory(:train_missed, most, "tea"),
    memory(:train_caught, least, "quiet"),
    memory(:edith_scholar, -1, "alone"),
    memory(:finches_wed, 1, "married"),
    memory(:june_born, least, "father"),
    memory(:peter_born, most, "godfather"),
  ])
  plea = pleas([walter], missed, caught)[0]
  expect plea.wants == :old_ink and pleas([walter], caught, missed)[0].wants == :wet_fluid
  expect plea.before.memories.map(item => item.text) == ["tea", "father"]
}
