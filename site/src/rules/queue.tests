import ./lives { Account, memory }
import ./losses { Loss }
import ./standing { Standing }
import ./week { Weekday }

fn plea_of(person: Person) -> Plea {
  account = Account { whereabouts: :in_town, memories: [] }
  Plea { person, before: account, after: account, wants: :old_ink, words: "Wipe it." }
}

fn promise(given_on: Weekday, person: Person, standing: Standing) -> Judged {
  Judged { given_on, loss: Loss { person, memory: memory(:june_born, 1, "born") }, standing }
}

fn names(people: [Person], notice: [Judged]) -> Text {
  let_down_first(people.map(plea_of), notice).map(plea => plea.person.name).join(" ")
}

test "only a promise that would break moves someone up the queue, by each person's oldest" {
  notice = [
    promise(:monday, :dora, :owed),
    promise(:tuesday, :ruth, :broken),
    promise(:wednesday, :dora, :broken),
    promise(:thursday, :ruth, :broken),
    promise(:friday, :edith, :kept),
  ]

  expect names([:nora, :dora, :edith, :ruth, :colin], notice) == "ruth dora nora edith colin"
  expect reminders(:ruth, notice) == [notice[1], notice[3]]
  expect reminders(:dora, notice) == [notice[2]] and reminders(:edith, notice) == []
}

test "a promise brings nobody to plead who wasn't coming" {
  notice = [promise(:monday, :ruth, :broken), promise(:tuesday, :dora, :broken)]
  expect names([:nora, :dora], notice) == "dora nora"
  expect names([], notice) == "" and names([:nora, :dora], []) == "nora dora"
}

test "the queue has those let down, then the visitor, then those in the entry, then the rest" {
  people: List<Person> = [:nora, :colin, :dora, :edith, :ruth, :frank]
  queue = in_order(people.map(plea_of), :edith, [:frank, :dora], [promise(:monday, :ruth, :broken)])
  expect queue.map(plea => plea.person.name).join(" ") == "ruth edith dora frank nora colin"
}
