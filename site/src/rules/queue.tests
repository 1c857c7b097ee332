import ./lives { Account, memory }
import ./losses { Loss }
import ./standing { Standing }
import ./week { Weekday }

fn plea_of(person: Person) -> Plea {
  account = Account { whereabouts: :in_town, memories: [] }
  Plea { person, before: account, after: account, wants: :old_ink, words: "Wipe it." }
}

fn promise(given_on: Weekday, person: Person, standing: Standing) -> Judged {
  Judged { given_on, loss: Loss { person, memory: memory(:june_born, 1, "born") }, standing }
}

fn names(people: [Person], stakes: [Judged]) -> Text {
  let_down_first(people.map(plea_of), stakes).map(plea => plea.person.name).join(" ")
}

test "only a promise that would break moves someone up the queue, by each person's oldest" {
  stakes = [
    promise(:monday, :dora, :owed),
    promise(:tuesday, :ruth, :broken),
    promise(:wednesday, :dora, :broken),
    promise(:thursday, :ruth, :broken),
    promise(:friday, :edith, :kept),
  ]

  expect names([:nora, :dora, :edith, :ruth, :colin], stakes) == "ruth dora nora edith colin"
  expect reminders(:ruth, stakes) == [stakes[1], stakes[3]]
  expect reminders(:dora, stakes) == [stakes[2]] and reminders(:edith, stakes) == []
}

test "a promise brings nobody to plead who wasn't coming" {
  stakes = [promise(:monday, :ruth, :broken), promise(:tuesday, :dora, :broken)]
  expect names([:nora, :dora], stakes) == "dora nora"
  expect names([], stakes) == "" and names([:nora, :dora], []) == "nora dora"
}

test "the queue has those let down, then the visitor, then those in the entry, then the rest" {
  people: List<Person> = [:nora, :colin, :dora, :edith, :ruth, :frank]
  queue = in_order(people.map(plea_of), :edith, [:frank, :dora], [promise(:monday, :ruth, :broken)])
  expect queue.map(plea => plea.person.name).join(" ") == "ruth edith dora frank nora colin"
}
